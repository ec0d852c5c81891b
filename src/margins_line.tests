import ./helpers { refusal, sheet_in }
import ./model { sheet_of }

fn margins_with(line: Str) -> Text {
  rows: List<Str> = ["8 kg 60% --> [A] --> 0 kg 100%", "", "7 ± 0 kg 50 ± 3% --> [B] --> b"]
  sheet = sheet_in(if each(true, false) { [line] + rows } else { rows + [line] })
  sheet.readings.map(reading => reading.margin.exact()).join(" ")
}

test "a margins line covers the figures that have no margin, and aren't always exact" {
  (line, margins) = each(
    ("margins: 0.5 kg, 0.1%", "0.5 0.1"),
    ("  Margins :\u{a0}± 0.1 % water,+/-500g ", "0.5 0.1"),
    ("margins: 1,000 g 2%", "1 2"),
    ("margins: 0.5 kg", "0.5 0"),
    ("margins: 2%", "0 2"),
    ("# margins: 1 kg", "0 0"),
  )
  expect margins_with(line) == "{margins} 0 0 0 3"
}

test "a margins line that can't be read is refused" {
  rest = each(
    "",
    "small",
    "5",
    "0",
    "5 lb",
    "-1 kg",
    "- 1 kg",
    "1 kg, -1%",
    "0,5 kg",
    "1 kg,",
    "1 kg, 2 kg",
    "1%, 1 kg, 2%",
    "1 kg water",
    "1% starch",
    "1 kg each",
    "1 kg # the big scale",
    "800 ± 5 kg",
    "[1 kg]",
  )
  message = refusal(["a --> [A] --> b", "margins: {rest}"])
  expect message.starts_with("1,0: ") and message.contains("margin")
}

test "a stream may still be called margins" {
  label = each("margins 5 kg", "margins: 5 kg")
  expect sheet_in(["{label} --> [Trim] --> out"])
    == sheet_of(["margins - Trim 5 -", "out Trim - - -"])
}

pub type Column = Int where 0 <= it <= 12

// Returns the weights and water figures in a drawing with their margins, or else its refusal.
pub fn figures_under(heading: [Text]) -> Text {
  lines = heading + ["a {"-".repeat(60)}> [A] --> b 9 kg 9%"]
  sheet = sheet_in(lines) catch problem { return problem.message }
  sheet.readings.map(reading => "{reading.value.exact()}±{reading.margin.exact()}").join(" ")
}

pub fn is_refused_as_margin(heading: [Text]) -> Bool {
  // The word has to be the program's own, and not just in the label that it quotes.
  figures_under(heading).split('"').list().chunks(2).any(parts => parts[0].contains("margin"))
}

test "a measurement that's apart from the margins on their row never becomes one" (gap: Column) {
  for (margin, figure) in [("1%", "780 kg"), ("1% water", "7 t"), ("1 kg", "45% water")] {
    for blank in [" ", "\u{a0}"] {
      expect is_refused_as_margin(["margins: {margin} {blank.repeat(gap + 1)}{figure}"])
    }
  }
}

test "a word for water doesn't bridge the space before a margin" {
  expect is_refused_as_margin(["margins: 1%{each("      water ", " water      ", "\t")}780 kg"])
}
