// Turns a drawing into a sheet. Each arrow becomes the stream with the same number.
import ./diagram { Arrow, Diagram, End }
import ./figures { WrittenFigure }
import ./grid { Grid, Point, Problem }
import ./labels { Label, attach_labels, is_stacked }
import ./margins_line { Defaults }
import ./sheet { Reading, Sheet, Stream }
import ./stray_margins { refuse_margins_in_drawing }
import ./wording { read_lines }
import ./words { Line }

pub data Drawing { diagram: Diagram, labels: List<Label>, sheet: Sheet }

pub fn Drawing.new(take grid: Grid) -> Drawing {
  defaults = Defaults(grid)
  diagram = Diagram(grid)
  if diagram.steps.is_empty() {
    message = "there are no steps. Draw one like this: roots --> [Peel] --> peeled roots"
    fail Problem { at: Point { row: 0, column: 0 }, message }
  }

  refuse_margins_in_drawing(diagram)
  labels = attach_labels(diagram)
  var sheet = Sheet { steps: diagram.steps.map(step => copy step.name), streams: [], readings: [] }
  for index, arrow in diagram.arrows {
    own = labels.filter(label => label.contact.arrow == index)
    check_ends(diagram, arrow, own)
    add_stream(edit sheet, diagram, arrow, own, defaults)
  }

  check_steps(diagram, sheet)
  tell_names_apart(edit sheet)
  Drawing { diagram, labels, sheet }
}

// An arrow that just missed its step would otherwise pass for a feed or an outlet.
fn check_ends(diagram: Diagram, arrow: Arrow, labels: [Label]) {
  for end in [arrow.tail, arrow.head] {
    if end.step is none { check_loose_end(diagram, end, end == arrow.head, labels) }
  }

  if arrow.tail.step is none and arrow.head.step is none {
    fail Problem { at: arrow.tail.at, message: "this arrow doesn't touch a step" }
  }
}

fn check_loose_end(diagram: Diagram, end: End, is_head: Bool, labels: [Label]) {
  touched = diagram.beyond(end.at, end.facing)
  label = labels.first_where(label => label.span.points().has(touched)) else {
    message = "this end of an arrow has to touch a step, or words that say what it carries"
    fail Problem { at: end.at, message }
  }

  far_side = past_words(diagram, end, labels)
  if diagram.owners.get(far_side) is some(:step(_)) {
    message = "this label is between an arrow and a step. Put it beside the arrow"
    fail Problem { at: label.span.start, message }
  }

  onward = End { at: far_side, facing: end.facing.opposite(), step: none }
  if is_head and diagram.arrows.any(other => other.tail == onward) {
    message = "this label is between two arrows. Draw one unbroken arrow, with the label beside it"
    fail Problem { at: label.span.start, message }
  }
}

// Returns where a loose end would get to, if it went straight on through all the words in its way.
fn past_words(diagram: Diagram, end: End, labels: [Label]) -> Point {
  var at = diagram.beyond(end.at, end.facing)
  while diagram.is_text(at) or labels.any(label => label.span.points().has(at)) {
    at = diagram.beyond(at, end.facing)
  }

  at
}

fn add_stream(
  edit sheet: Sheet,
  diagram: Diagram,
  arrow: Arrow,
  labels: [Label],
  defaults: Defaults,
) {
  var stream = Stream { name: "", from: arrow.tail.step, to: arrow.head.step }, names = List<Text>()
  wordings = read_lines(labels.map(label => line_of(diagram, labels, label))) catch bad {
    fail Problem { at: labels[bad.line].span.start, message: bad.message }
  }

  for line, wording in wordings {
    if wording.is_product and stream.to is not none {
      at = labels[line].span.start
      fail Problem { at, message: "only an arrow that leaves the process can be the product" }
    }

    if wording.is_product { stream.is_product = true }
    if not wording.name.is_empty() { names.push(wording.name) }
    for WrittenFigure { kind, value, margin: own } in wording.figures {
      margin = own else defaults.margin_of(kind, value)
      sheet.readings.push(Reading { stream: sheet.streams.size, kind, value, margin })
    }
  }

  stream.name = if names.is_empty() { route(sheet, stream) } else { names.join(" ") }
  sheet.streams.push(stream)
}

fn line_of(diagram: Diagram, labels: [Label], label: Label) -> Line {
  var above = List<Size>()
  for at, other in labels {
    if other.span.start.row < label.span.start.row and is_stacked(other.span, label.span) {
      above.push(at)
    }
  }

  Line { text: diagram.grid.text_at(label.span), above }
}

// Says where a stream goes, as in "Peel to Grate".
pub fn route(sheet: Sheet, stream: Stream) -> Text {
  match (stream.from, stream.to) {
    (some(from), some(to)) => "{sheet.steps[from]} to {sheet.steps[to]}"
    (some(from), none) => "out of {sheet.steps[from]}"
    (none, some(to)) => "into {sheet.steps[to]}"
    (none, none) => panic("every arrow touches a step")
  }
}

fn check_steps(diagram: Diagram, sheet: Sheet) {
  for index, step in diagram.steps {
    if not sheet.streams.any(stream => stream.to == index) {
      fail Problem { at: step.span.start, message: "no arrow enters [{step.name}]" }
    }

    if not sheet.streams.any(stream => stream.from == index) {
      fail Problem { at: step.span.start, message: "no arrow leaves [{step.name}]" }
    }
  }
}

// Streams with the same name get their routes added, and then numbers if that isn't enough.
fn tell_names_apart(edit sheet: Sheet) {
  for at in namesakes(sheet.streams).flat_map(alike => copy alike) {
    way = route(sheet, sheet.streams[at])
    if sheet.streams[at].name != way { sheet.streams[at].name += " ({way})" }
  }

  for alike in namesakes(sheet.streams) {
    for index, at in alike { sheet.streams[at].name += " ({index + 1})" }
  }
}

fn namesakes(streams: [Stream]) -> List<List<Size>> {
  var by_name = Map<Text, List<Size>>()
  for at, stream in streams { by_name.get_or_insert(stream.name, []).push(at) }
  by_name.values().filter(alike => alike.size > 1)
}
