// Everything between the text that's read and the text that's printed.
import ./balance { solve }
import ./conflicts { find_conflicts }
import ./drawing { Drawing }
import ./grid { Grid }
import ./report { Precision, conflict_report, solution_report }

// This line ends the drawing, so that a page that was printed can be read again.
const results_heading = "== Results =="

pub data Page { text: Text, has_conflicts: Bool }

pub fn make_page(input: Str, precision: Precision) -> Page {
  lines = input.lines()
  end = lines.find_where(line => line.trim() == results_heading) else lines.size
  drawing = Drawing(Grid.parse(lines[..end]))
  picture = drawing.diagram.grid.text()

  if solve(drawing.sheet) is some(solution) {
    return Page {
      text: joined(picture, solution_report(solution, precision)),
      has_conflicts: false,
    }
  }

  conflicts = find_conflicts(drawing.sheet)
  Page {
    text: joined(picture, conflict_report(drawing.sheet, conflicts, precision)),
    has_conflicts: true,
  }
}

fn joined(picture: Str, results: Str) -> Text { "{picture}\n{results_heading}\n\n{results}" }
