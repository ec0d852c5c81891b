// Makes room for notes in a cramped drawing, by cutting it across or down and lengthening the
// arrows that were cut. A stretch is only a proposal: it's kept if the drawing still reads the
// same.
import ./diagram { Arrow, Diagram }
import ./drawing { Drawing }
import ./grid { Grid, Point }
import ./labels { phrases }
import ./notes { Annotated, Note, place_notes }

// This many rows or columns go in before the one at `before`.
data Cut { before: Int, count: Size }

data Stretch { rows: Cut?, columns: Cut? }

pub fn annotate(original: Drawing, notes: [Note]) -> Annotated {
  var drawing = copy original, page = place_notes(original, notes)

  // Each stretch places more notes than before, so this ends.
  loop {
    (roomier, fuller) = first_improvement(drawing, notes, page.unplaced) else return page
    drawing = roomier
    page = fuller
  }
}

fn first_improvement(drawing: Drawing, notes: [Note], unplaced: [Note]) -> (Drawing, Annotated)? {
  for note in unplaced {
    for stretch in proposals(drawing, note) {
      roomier = stretched(drawing, stretch) else continue
      page = place_notes(roomier, notes)
      if page.unplaced.size < unplaced.size { return (roomier, page) }
    }
  }

  none
}

// The smallest stretches come first, but those that would widen a step's brackets come last.
fn proposals(drawing: Drawing, note: Note) -> List<Stretch> {
  var rows = List<Int>(), columns = List<Int>()
  points = drawing.diagram.arrows[note.arrow].points
  for at in [points[points.size / 2], points[points.size - 1], points[0]] {
    // A cut right beside a level arrow may part a label from it, so try a row farther off as well.
    for offset in [0, 1, 2, -1] {
      if at.row + offset >= 0 { rows.push_unique(at.row + offset) }
    }

    for offset in [0, 1] { columns.push_unique(at.column + offset) }
  }

  // This leaves room for a neighbour's note too.
  widest = note.braced().size + 16
  var stretches = List<Stretch>()
  for (height, width) in [(1, 4), (2, 8), (3, 12), (4, widest)] {
    for before in columns {
      stretches.push(Stretch { rows: none, columns: Cut { before, count: width } })
    }

    for before in rows {
      stretches.push(Stretch { rows: Cut { before, count: height }, columns: none })
    }
  }

  for row in rows {
    for column in columns {
      stretches.push(Stretch {
        rows: Cut { before: row, count: 3 },
        columns: Cut { before: column, count: widest },
      })
    }
  }

  stretches.sorted_by(stretch => {
    stretch.columns is some(cut)
      and drawing.diagram.steps.any(
        step => cut.divides(step.span.start.column, step.span.last().column)
      )
  })
}

fn stretched(drawing: Drawing, stretch: Stretch) -> Drawing? {
  var roomier = copy drawing
  if stretch.rows is some(cut) { roomier = try reread(roomier, deepened(roomier, cut)) }
  if stretch.columns is some(cut) { roomier = try reread(roomier, widened(roomier, cut)) }
  roomier
}

// Returns none if the new grid can't be read, or says anything that the old one didn't.
fn reread(drawing: Drawing, take grid: Grid) -> Drawing? {
  claim if result is some(roomier) { roomier.sheet == drawing.sheet }

  roomier = Drawing(grid) catch _ { return none }
  if roomier.sheet == drawing.sheet { roomier } else { none }
}

// Returns each pair of neighbours on the arrow, starting with what its tail touches.
fn links(diagram: Diagram, arrow: Arrow) -> List<(Point, Point)> {
  points = [diagram.beyond(arrow.tail.at, arrow.tail.facing)] + arrow.points
  List.filled_by(points.size - 1, at => (points[at], points[at + 1]))
}

fn Cut.divides(self, a: Int, b: Int) -> Bool { min(a, b) < @before <= max(a, b) }

fn deepened(drawing: Drawing, cut: Cut) -> Grid {
  var grid = copy drawing.diagram.grid
  for _ in 0..cut.count { grid.insert_blank_row(cut.before) }
  for arrow in drawing.diagram.arrows {
    for (a, b) in links(drawing.diagram, arrow) {
      if not cut.divides(a.row, b.row) { continue }
      for row in cut.before..cut.before + cut.count {
        grid.write(Point { row, column: a.column }, "|")
      }
    }
  }

  grid
}

fn widened(drawing: Drawing, cut: Cut) -> Grid {
  diagram = drawing.diagram

  // Each row's column to open up, and what to fill it with.
  var seams = List.filled(diagram.grid.height(), (cut.before, u8(' ')))

  // Text stays whole, and on the same side of the cut as what it belongs to.
  for span in phrases(diagram) {
    label = drawing.labels.first_where(label => label.span == span)
    edit seam = seams[span.start.row]
    if (label?.contact.at.column else span.start.column) < cut.before {
      seam.0 = max(seam.0, span.last().column + 1)
    } else {
      seam.0 = min(seam.0, span.start.column)
    }
  }

  for step in diagram.steps {
    closing = step.span.last()
    if cut.divides(step.span.start.column, closing.column) {
      seams[closing.row] = (closing.column, ' ')
    }
  }

  for arrow in diagram.arrows {
    for (a, b) in links(diagram, arrow) {
      if cut.divides(a.column, b.column) { seams[b.row] = (behind(b, a.column < b.column), '-') }
    }

    head = arrow.head
    target = diagram.beyond(head.at, head.facing)
    if cut.divides(head.at.column, target.column) {
      seams[target.row] = (behind(head.at, head.facing == :right), '-')
    }
  }

  var grid = copy diagram.grid
  for row, (column, symbol) in seams { grid.insert_cells(Point { row, column }, cut.count, symbol) }
  grid
}

// Returns the column where more line can go in, just behind a point on a level arrow.
fn behind(at: Point, runs_right: Bool) -> Int {
  if runs_right { at.column } else { at.column + 1 }
}
