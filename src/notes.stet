// Notes are what this program writes into a drawing. They're in braces, and are rubbed out when the
// drawing is read again, so that a deduced figure never turns into a measurement.
import ./drawing { Drawing }
import ./grid { Direction, Grid, Point, Problem, Span }
import ./labels { contacts, is_stacked }
import ./ratio { Ratio }
import ./sheet { Kind }

pub data Note { arrow: Size, text: Text }

// How far a note may stick out past each end of a level line.
const overhang = 3

pub fn Note.braced(self) -> Text { "\{{@text}}" }

// Someone who types a measurement over a ? may leave the braces, and it mustn't be lost.
pub fn erase_notes(edit grid: Grid) {
  for at in grid.inked() {
    if grid.symbol(at) != '{' { continue }
    span = grid.bracketed(at, '}')
    text = grid.text_at(span)
    if not is_note(text[1..text.size - 1]) {
      message = "braces are for deduced figures. If you measured {text}, write just the figure"
      fail Problem { at, message }
    }

    grid.write(at, " ".repeat(span.width))
  }
}

// Whether this program could have written the text, letter for letter.
fn is_note(text: Str) -> Bool {
  if text.strip_prefix("conflict ") is some(numbers) {
    return numbers.split_text(", ").all(number => number.parse_digits(10) is not none)
  }

  Kind.all.any(kind => text.strip_suffix(kind.unit) is some(figure) and is_note_figure(figure))
}

fn is_note_figure(figure: Str) -> Bool {
  if figure.cut_text("..") is (from, some(to)) {
    return note_number(from) is some(low)
      and note_number(to) is some(high)
      and low.compare(high) < 0
  }

  number = (figure.strip_prefix("=") else figure.strip_prefix("~")) else return figure == "?"
  note_number(number) is not none
}

fn note_number(number: Str) -> Ratio? {
  value = try Ratio.parse(number)
  if value.rounded() == number { value } else { none }
}

// A drawing with notes written in. `text_owners` has the arrow of each cell of a label or a note.
pub data Annotated { grid: Grid, text_owners: Map<Point, Size>, unplaced: List<Note> }

// Each note goes where a measurement that's typed in its place would count for the same arrow.
pub fn place_notes(drawing: Drawing, notes: [Note]) -> Annotated {
  var page = Annotated { grid: drawing.diagram.grid, text_owners: Map(), unplaced: [] }
  for label in drawing.labels { page.claim_span(label.span, label.contact.arrow) }

  // An arrow's first note is best at its middle, and each of the others under the one before.
  var targets = drawing.diagram.arrows.map(arrow => arrow.points[(arrow.points.size - 1) / 2])
  for note in notes {
    text = note.braced()
    spans = candidates(drawing, note.arrow, text.size)
      .sorted_by(span => distance(span, targets[note.arrow]))
    span = spans.first_where(span => {
      page.has_room(drawing, span, note.arrow)
        and is_tied(drawing, span, note.arrow)
        and not would_bridge(drawing, span, note.arrow)
    }) else {
      page.unplaced.push(note)
      continue
    }

    page.grid.write(span.start, text)
    page.claim_span(span, note.arrow)
    targets[note.arrow] = span.start.moved(:right, span.width / 2).moved(:down)
  }

  page
}

fn Annotated.claim_span(edit self, span: Span, arrow: Size) {
  for at in span.points() { @text_owners[at] = arrow }
}

// A row is about as tall as three columns are wide.
fn distance(span: Span, target: Point) -> Int {
  3 * (span.start.row - target.row).abs()
    + (span.start.column + span.width / 2 - target.column).abs()
}

// Of those that are equally good, the earlier one wins: above before below, and right before left.
fn candidates(drawing: Drawing, arrow: Size, width: Int) -> List<Span> {
  var starts = List<Point>()
  for at in drawing.diagram.arrows[arrow].points {
    if drawing.diagram.runs(at, :right) {
      for side in [Direction.up, Direction.down] {
        starts.push(at.moved(side).moved(:left, width / 2))
      }
    }

    if drawing.diagram.runs(at, :down) {
      starts.extend([at.moved(:right, 2), at.moved(:left, width + 1)])
    }
  }

  for label in drawing.labels.filter(label => label.contact.arrow == arrow) {
    for side in [Direction.down, Direction.up] {
      starts.push(label.span.start.moved(side))
      starts.push(label.span.last().moved(side).moved(:left, width - 1))
    }
  }

  starts.filter(start => start.row >= 0 and start.column >= 0).map(start => Span { start, width })
}

// The span has to be blank, and clear of all text but its own arrow's above and below.
fn Annotated.has_room(self, drawing: Drawing, span: Span, arrow: Size) -> Bool {
  padded = Span { start: span.start.moved(:left), width: span.width + 2 }
  if not padded.points().all(at => @grid.is_blank(at) and not drawing.diagram.owners.has(at)) {
    return false
  }

  if drawing.diagram.is_text_in(@grid, padded.start.moved(:left)) { return false }
  if drawing.diagram.is_text_in(@grid, padded.last().moved(:right)) { return false }

  span.points().all(at => [at.moved(:up), at.moved(:down)].all(other => {
    if @text_owners.get(other) is some(owner) {
      owner == arrow
    } else {
      not drawing.diagram.is_text_in(@grid, other)
    }
  }))
}

// Whether the span plainly belongs to this arrow, and touches no other.
fn is_tied(drawing: Drawing, span: Span, arrow: Size) -> Bool {
  found = contacts(drawing.diagram, span)
  found.all(contact => contact.arrow == arrow)
    and (found.any(contact => contact.closeness == :beside)
      or (not found.is_empty() and found.size >= span.width - 2 * overhang)
      or drawing.labels.any(label => label.contact.arrow == arrow and is_stacked(label.span, span)))
}

// Words that reach from the end of an upright arrow to a step are refused, so a note leaves a gap.
fn would_bridge(drawing: Drawing, span: Span, arrow: Size) -> Bool {
  line = drawing.diagram.arrows[arrow]
  [line.tail, line.head].any(end => {
    at = Point { row: span.start.row, column: end.at.column }
    end.step is none
      and (at.row - end.at.row) * end.facing.rows > 0
      and span.points().has(at)
      and drawing.diagram.step_beyond(at, end.facing) is not none
  })
}
