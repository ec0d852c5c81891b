// Everything between the text that's read and the text that's printed.
import ./audit { is_impossible }
import ./balance { solve }
import ./cone { Figure }
import ./conflicts { Conflict, find_conflicts, find_gaps }
import ./drawing { Drawing }
import ./grid { Grid }
import ./notes { Annotated, Note, erase_notes }
import ./report { Precision, conflict_report, deduced, gap_report, solution_report }
import ./sheet { Kind, Sheet }
import ./stretch { annotate }

// This line ends the drawing, so that a page that was printed can be read again.
const results_heading = "== Results =="

pub data Page { text: Text, has_conflicts: Bool }

fn read_drawing(input: Str) -> Drawing {
  lines = input.lines()
  end = lines.find_where(line => line.trim() == results_heading) else lines.size
  var grid = Grid.parse(lines[..end])
  erase_notes(edit grid)
  Drawing(grid)
}

pub fn make_page(input: Str, precision: Precision) -> Page {
  claim if succeeds and read_drawing(input) returns drawing {
    result.has_conflicts == is_impossible(drawing.sheet, drawing.sheet.readings)
  }

  drawing = read_drawing(input)
  sheet = drawing.sheet
  if solve(sheet) is some(solution) {
    notes = figure_notes(sheet, (stream, kind) => solution.figure(stream, kind))
    results =
      gap_report(sheet, find_gaps(solution), precision) + solution_report(solution, precision)
    return Page { text: page_text(sheet, annotate(drawing, notes), results), has_conflicts: false }
  }

  conflicts = find_conflicts(sheet)
  notes = conflict_notes(sheet, conflicts) + figure_notes(sheet, (_, _) => :unknown)
  text = page_text(sheet, annotate(drawing, notes), conflict_report(sheet, conflicts, precision))
  Page { text, has_conflicts: true }
}

// Returns a note for each figure that wasn't measured. An empty stream has no water figure.
fn figure_notes(sheet: Sheet, figure_of: fn(Size, Kind) -> Figure) -> List<Note> {
  var notes = List<Note>()
  for arrow in 0..sheet.streams.size {
    for kind in Kind.all {
      if sheet.reading(arrow, kind) is not none { continue }
      figure = figure_of(arrow, kind)
      if figure != :undefined {
        notes.push(Note { arrow, text: deduced(figure, kind, :rounded) })
      }
    }
  }

  notes
}

fn conflict_notes(sheet: Sheet, conflicts: [Conflict]) -> List<Note> {
  var notes = List<Note>()
  for arrow in 0..sheet.streams.size {
    var numbers = List<Text>()
    for at, conflict in conflicts {
      if conflict.suspects.any(suspect => suspect.reading.stream == arrow) {
        numbers.push("{at + 1}")
      }
    }

    if not numbers.is_empty() {
      notes.push(Note { arrow, text: "conflict {numbers.join(", ")}" })
    }
  }

  notes
}

fn page_text(sheet: Sheet, annotated: Annotated, results: Str) -> Text {
  var text = "{annotated.grid.text()}\n{results_heading}\n\n"
  for note in annotated.unplaced {
    text.add("There's no room for {note.braced()} beside {sheet.streams[note.arrow].name}.\n")
  }

  if not annotated.unplaced.is_empty() { text.add("\n") }
  text + results
}
