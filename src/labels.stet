// Decides which arrow each piece of text belongs to.
import ./diagram { Diagram }
import ./grid { Direction, Point, Problem, Span }
import ./margins { has_margin }
import ./words { is_numeral, mentions_figure }

// From the closest to the loosest. Text is beside an arrow if it's within a blank of an upright
// line, or wholly along a level one. It's near if it's two blanks off, or only partly along.
// Text that's only stacked touches no arrow, but goes on from a label that does.
pub type Closeness = at_end | beside | near | stacked

// `at` is the part of the arrow that's touched.
pub data Contact { arrow: Size, closeness: Closeness, at: Point }

pub data Label { span: Span, contact: Contact }

// Returns every way in which text in this span would touch an arrow.
pub fn contacts(diagram: Diagram, span: Span) -> List<Contact> {
  var found = List<Contact>()
  for (edge, direction) in [(span.start, Direction.left), (span.last(), Direction.right)] {
    at = diagram.grid.touched(edge, direction) else continue
    closeness: Closeness = if edge.is_within_one_space(at, direction) { :beside } else { :near }
    if contact(diagram, at, direction, closeness) is some(side) { found.push(side) }
  }

  for direction in [Direction.up, Direction.down] {
    row = span.points().filter_map(at => contact(diagram, at.moved(direction), direction, :near))
    is_along = row.size == span.width and row.all(other => other.arrow == row[0].arrow)
    for each in row {
      found.push(
        if is_along and each.closeness == :near {
          Contact { ..each, closeness: :beside }
        } else {
          each
        }
      )
    }
  }

  found
}

// Text that looks toward an arrow touches it at a loose end that faces back, or from the side.
fn contact(diagram: Diagram, at: Point, looking: Direction, closeness: Closeness) -> Contact? {
  :arrow(arrow) = try diagram.owners.get(at) else return none
  for end in [diagram.arrows[arrow].tail, diagram.arrows[arrow].head] {
    if end.at == at and end.facing == looking.opposite() {
      return Contact { arrow, closeness: :at_end, at }
    }
  }

  if diagram.runs(at, looking.turned(1)) { Contact { arrow, closeness, at } } else { none }
}

// Returns the runs of text in reading order. Two blanks end one.
pub fn phrases(diagram: Diagram) -> List<Span> {
  var spans = List<Span>()
  for at in diagram.grid.inked() {
    if diagram.owners.has(at) { continue }
    if edit spans.last() is some(span)
        and span.last().is_within_one_space(at, :right)
        and diagram.grid.touched(span.last(), :right) == at {
      span.width = at.column - span.start.column + 1
    } else {
      spans.push(Span { start: at, width: 1 })
    }
  }

  spans
}

pub fn is_stacked(a: Span, b: Span) -> Bool {
  (a.start.row - b.start.row).abs() == 1
    and a.start.column <= b.last().column
    and b.start.column <= a.last().column
}

// A phrase belongs to the arrow that it's closest to. If it touches none, it continues the label
// that's right above or below it. The labels are returned in reading order.
pub fn attach_labels(diagram: Diagram) -> List<Label> {
  var labels = List<Label>(), loose = List<Span>()
  for span in phrases(diagram) {
    found = contacts(diagram, span)
    if found.min_by(each => Int(each.closeness)) is some(closest) {
      rivals = found.filter(each => each.closeness == closest.closeness)
      refuse_overrun(diagram, span, found)
      labels.push(Label { span, contact: only_arrow(diagram, span, rivals) })
    } else {
      loose.push(span)
    }
  }

  loop {
    joining = loose.filter_map(span => {
      found = stacked_contacts(labels, span)
      if found.is_empty() {
        none
      } else {
        Label { span, contact: only_arrow(diagram, span, found) }
      }
    })

    if joining.is_empty() { break }
    loose.retain(span => not joining.any(label => label.span == span))
    labels.append(joining)
  }

  for label in labels {
    rivals = labels.filter(other => could_continue(label, other)).map(other => other.contact)
    _ = only_arrow(diagram, label.span, [label.contact] + rivals)
  }

  for span in loose { refuse_stray_figure(diagram, span) }
  labels.sorted_by(label => (label.span.start.row, label.span.start.column))
}

// Text grows to the right as it's typed. So a figure that ends at an upright line may have been
// meant for the level arrow that's above or below it, however little of that it touches.
fn refuse_overrun(diagram: Diagram, span: Span, found: [Contact]) {
  upright = found.first_where(each => {
    span.last().is_within_one_space(each.at, :right) and diagram.runs(each.at, :down)
  }) else return

  level = found.filter(each => each.at.row != span.start.row and diagram.runs(each.at, :right))
  if mentions_figure(diagram.grid.text_at(span)) {
    _ = only_arrow(diagram, span, [upright] + level)
  }
}

fn stacked_contacts(labels: [Label], span: Span) -> List<Contact> {
  labels
    .filter(label => is_stacked(label.span, span))
    .map(label => Contact { ..label.contact, closeness: :stacked })
}

// Whether a reader might take this label for one more line of the other, whichever arrow it
// touches.
fn could_continue(label: Label, other: Label) -> Bool {
  if not is_stacked(label.span, other.span) { return false }

  // The label at an upright arrow's end can only grow away from the arrow.
  is_past_end = other.contact.closeness == :at_end
    and other.span.start.row - other.contact.at.row == label.span.start.row - other.span.start.row
  match label.contact.closeness {
    :at_end => is_past_end
    :beside => is_past_end or label.span.start.column == other.span.start.column
    :near | :stacked => true
  }
}

fn only_arrow(diagram: Diagram, span: Span, found: [Contact]) -> Contact {
  if found.all(each => each.arrow == found[0].arrow) { return found[0] }

  text = diagram.grid.text_at(span)
  message = "\"{text}\" is as close to one arrow as to another. Move it, or if it's a step, "
    + "put it in [brackets]"
  fail Problem { at: span.start, message }
}

// Other text may stand anywhere, but a measurement must never be dropped.
fn refuse_stray_figure(diagram: Diagram, span: Span) {
  text = diagram.grid.text_at(span)
  if text.chars.any(is_numeral) {
    what = if has_margin(text) { "the margin in " } else { "" }
    message = "{what}\"{text}\" isn't beside an arrow. Move it closer, or start its line with #"
    fail Problem { at: span.start, message }
  }
}
