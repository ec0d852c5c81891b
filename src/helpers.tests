// Helpers that the tests of several modules share. Those that make sheets are in model.tests.
import big { Integer }
import ./balance { Solution, solve }
import ./drawing { Drawing }
import ./grid { Grid }
import ./linear { Sum }
import ./sheet { Sheet }

// The lines may be Strs or Texts.
pub fn grid_of<T: Shown>(lines: [T]) -> Grid {
  texts = lines.map(line => "{line}")
  Grid.parse(texts.map(text => text[..]))
}

pub fn sheet_in<T: Shown>(lines: [T]) -> Sheet { Drawing(grid_of(lines)).sheet }

// Returns the row, the column and the reason, or else "accepted".
pub fn refusal<T: Shown>(lines: [T]) -> Text {
  _ = sheet_in(lines) catch problem {
    return "{problem.at.row},{problem.at.column}: {problem.message}"
  }

  "accepted"
}

// Returns a drawing whose outlet has these lines of label, with a / between them.
pub fn with_outlet(label: Str) -> List<Text> {
  lines: List<Text> = ["a --> [A]", "       v"]
  lines + label.split('/').map(line => "      {line}")
}

pub fn outlet_refusal(label: Str) -> Text { refusal(with_outlet(label)) }

pub fn solution_of(sheet: Sheet) -> Solution { solve(sheet) else panic("the readings agree") }

// Each factor is that of the variable with the same position.
pub fn sum_of(factors: [Int]) -> Sum {
  var sum = Sum.zero()
  for variable, factor in factors {
    sum = sum.plus(Sum.of(variable).times(Integer.from_int(factor)))
  }

  sum
}
