import ./grid { Direction }
import ./helpers { grid_of, refusal, sheet_in }
import ./model { sheet_of }

test "a drawing becomes steps, streams and readings" {
  drawing = [
    "1 t",
    "65%               meal",
    "roots --> [Mill] -----> [Sift] --> flour 12%",
    "            ^             |",
    "            +-------------+",
    "              back 20 kg",
  ]
  expected = sheet_of([
    "roots - Mill 1000 65",
    "meal Mill Sift - -",
    "flour Sift - - 12",
    "back Sift Mill 20 -",
  ])
  expect sheet_in(drawing) == expected
}

test "an arrow can be weighed twice, and both figures are kept" {
  sheet = sheet_in(["5 kg --> [A] --> 4 kg", "", "  9 kg  8 kg", "a -----------> [B] --> b"])
  expect sheet.readings.map(reading => "{reading.stream}={reading.value.exact()}")
    == ["0=5", "1=4", "2=9", "2=8"]
}

test "an arrow may point at the blank between two words" {
  sheet = sheet_in(["raw roots", "   v", "[Go on]", "   v", "wet mash"])
  expect sheet.streams == [
    Stream { name: "raw roots", from: none, to: 0 },
    Stream { name: "wet mash", from: 0, to: none },
  ]
}

test "every stream gets a name that no other has" {
  drawing = [
    "5 kg --> [Peel] --> [Sift and sort] --> product",
    "           v          v         v",
    "         waste      waste     waste",
  ]
  sheet = sheet_in(drawing)
  expect sheet.streams.map(stream => copy stream.name) == [
    "into Peel",
    "Peel to Sift and sort",
    "out of Sift and sort",
    "waste (out of Peel)",
    "waste (out of Sift and sort) (1)",
    "waste (out of Sift and sort) (2)",
  ]
  expect sheet.streams.map(stream => stream.is_product) == [false, false, true, false, false, false]
}

test "an arrow that misses its step isn't taken for a feed or an outlet" {
  expect refusal(["a --> [A] -->   [B] --> b"]).starts_with("0,12: this end of an arrow has to")
  expect refusal(["a --> [A] --> b", "", "       |", "       v", "       c"])
    .starts_with("2,7: this end")
  expect refusal(["a --> [A] 5 kg --> [B] --> b"]).starts_with("0,10: this label is between")
  expect refusal(["a ----> [A] --> b", "   ^", "   |", "   c"]).starts_with("1,3: this end")
}

test "a drawing that isn't a process is refused" {
  expect refusal<Str>([]).starts_with("0,0: there are no steps")
  expect refusal(["a --> [A]"]) == "0,6: no arrow leaves [A]"
  expect refusal(["[A] --> a"]) == "0,0: no arrow enters [A]"
  expect refusal(["a --> b", "", "[A]"]) == "0,2: this arrow doesn't touch a step"
  expect refusal(["product --> [A] --> b"]).starts_with("0,0: only an arrow that leaves")
  expect refusal(["a --> [A] --> 5 lb"]) == "0,14: 5 needs a unit: kg, g, t or %"
}

test "a weight under an outlet's name isn't given to the loop that runs below it" {
  drawing = [
    "a --> [Mill] --> [Dry] --> [Sift] --> flour",
    "        ^          v         |",
    "        |         dust       |",
    "        |         5 kg       |",
    "        +--------------------+",
  ]
  expect refusal(drawing).starts_with("3,18: \"5 kg\" is as close to one arrow as to another")
}

test "two lines of a label aren't shared between the arrows above and below them" {
  drawing = [
    "100 kg --> [Peel]",
    "             v",
    "           mash",
    "           80 kg",
    "             v",
    "           [Dry] --> flour",
  ]
  expect refusal(drawing).contains("is as close to one arrow as to another")
}

test "a stream that's drawn through its label isn't cut into an outlet and a feed" {
  expect refusal(["1000 kg --> [Peel] --> mash  800 kg --> [Dry] --> flour"])
    .starts_with("0,23: this label is between")

  drawing = [
    "100 kg --> [Peel]",
    "             v",
    "           mash",
    "           80 kg",
    "water ---> [Soak] --> pulp",
  ]
  expect refusal(drawing).starts_with("2,11: this label is between")
}

type WordCount = Int where 1 <= it <= 3
type Halves = before | after | both

// Draws a row or a column from [A] to [B], with words in the way of the arrow between them. Each
// step has a side arrow too, so that neither would miss that stream.
fn interrupted(direction: Direction, words: WordCount, halves: Halves) -> Grid {
  head = ["->", "v", "<-", "^"][Int(direction)]
  var stream = List.filled(words, "mash")
  if halves != :after { stream.insert(0, head) }
  if halves != :before { stream.push(head) }

  (a, b) = if direction.is_across() { ("[A]", "[B]") } else { ("[A] > c", "[B] < d") }
  var parts = ["a", head, a] + stream + [b, head, "b"]
  if direction is :left | :up { parts.reverse() }
  if not direction.is_across() { return grid_of(parts) }

  row = parts.join("  ")
  var grid = Grid.parse(["", "", row])
  for (step, side_arrow) in [(a, "^"), (b, "v")] {
    column = row.find_bytes(step) else panic("it's drawn")
    grid.write(Point { row: 0, column }, "c")
    grid.write(Point { row: 1, column }, side_arrow)
  }

  grid
}

test "whichever way it runs, a stream isn't lost in words that lie in its way" {
  grid = interrupted(each(Direction.all), each(1..4), each(Halves.all))
  message = {
    _ = Drawing(grid)
    "accepted"
  } catch problem {
    copy problem.message
  }

  expect message.contains("this label is between") or message.contains("is as close to one arrow")
}

test "two outlets or two feeds may be back to back" {
  expect refusal(["a --> [A] --> peels  juice <-- [B] <-- b"]) == "accepted"
  expect refusal(["a <-- [A] <-- roots  water --> [B] --> b"]) == "accepted"
}

test "the +/- of a margin is no part of a line, wherever it stands" {
  indent = " ".repeat(each(0..8))
  drawing = [
    "{indent}80 +/- 1 kg",
    "{indent}60 +/- 2%",
    "       |",
    "       v",
    "     [Peel] ------------------+",
    "       |     20+/-1 kg 9+/-1% |",
    "       v                      v",
    "{indent}55 +/- 3 kg".pad_end(28) + "peels",
  ]
  expect sheet_in(drawing).readings
    == sheet_of(["a - Peel 80±1 60±2", "b Peel - 20±1 9±1", "c Peel - 55±3 -"]).readings
}

fn margins_with(line: Str) -> Text {
  rows: List<Str> = ["8 kg 60% --> [A] --> 0 kg 100%", "", "7 ± 0 kg 50 ± 3% --> [B] --> b"]
  sheet = sheet_in(if each(true, false) { [line] + rows } else { rows + [line] })
  sheet.readings.map(reading => reading.margin.exact()).join(" ")
}

test "a margins line covers the figures that have no margin, and aren't always exact" {
  (line, margins) = each(
    ("margins: 0.5 kg, 0.1%", "0.5 0.1"),
    ("  Margins :\u{a0}± 0.1 % water,+/-500g ", "0.5 0.1"),
    ("margins: 1,000 g 2%", "1 2"),
    ("margins: 0.5 kg", "0.5 0"),
    ("margins: 2%", "0 2"),
    ("# margins: 1 kg", "0 0"),
  )
  expect margins_with(line) == "{margins} 0 0 0 3"
}

test "a margins line that can't be read is refused" {
  rest = each(
    "",
    "small",
    "5",
    "0",
    "5 lb",
    "-1 kg",
    "- 1 kg",
    "1 kg, -1%",
    "0,5 kg",
    "1 kg,",
    "1 kg, 2 kg",
    "1%, 1 kg, 2%",
    "1 kg water",
    "1% starch",
    "1 kg each",
    "1 kg # the big scale",
    "800 ± 5 kg",
    "[1 kg]",
  )
  message = refusal(["a --> [A] --> b", "margins: {rest}"])
  expect message.starts_with("1,0: ") and message.contains("margin")
}

test "a stream may still be called margins" {
  label = each("margins 5 kg", "margins: 5 kg")
  expect sheet_in(["{label} --> [Trim] --> out"])
    == sheet_of(["margins - Trim 5 -", "out Trim - - -"])
}

type Column = Int where 0 <= it <= 12

// Returns the weights and water figures in a drawing with their margins, or else its refusal.
fn figures_under(heading: [Text]) -> Text {
  lines = heading + ["a {"-".repeat(60)}> [A] --> b 9 kg 9%"]
  sheet = sheet_in(lines) catch problem { return problem.message }
  sheet.readings.map(reading => "{reading.value.exact()}±{reading.margin.exact()}").join(" ")
}

fn is_refused_as_margin(heading: [Text]) -> Bool {
  // The word has to be the program's own, and not just in the label that it quotes.
  figures_under(heading).split('"').list().chunks(2).any(parts => parts[0].contains("margin"))
}

test "a measurement that's apart from the margins on their row never becomes one" (gap: Column) {
  for (margin, figure) in [("1%", "780 kg"), ("1% water", "7 t"), ("1 kg", "45% water")] {
    for blank in [" ", "\u{a0}"] {
      expect is_refused_as_margin(["margins: {margin} {blank.repeat(gap + 1)}{figure}"])
    }
  }
}

test "a margin that's wrapped onto the next row never becomes a measurement" (
  indent: Column,
  offset: Column,
) {
  for (first, second) in [("0.5 kg", "0.5%"), ("0.5 kg", "1% water"), ("0.5%", "500 g")] {
    heading = [" ".repeat(indent) + "margins: {first}", " ".repeat(indent + offset) + second]
    expect is_refused_as_margin(heading)
  }
}

test "a margin in a mistyped margins line never becomes a measurement" (indent: Column) {
  for word in ["margin", "Margins", "MARGIN", "(margins", "margin of error"] {
    for rest in [" 5 kg", " = 0.5 kg, 1%", " - 1%", " are 5 kg"] {
      line = " ".repeat(indent) + word + rest
      expect is_refused_as_margin([line]) and is_refused_as_margin([line, ""])
    }
  }
}

test "a margin whose sign is the wrong way round never becomes a measurement" (indent: Column) {
  for label in ["80 kg -/+ 5 kg", "80-/+5 kg", "60% -/+ 1%", "-/+ 5 kg"] {
    line = " ".repeat(indent) + label
    expect is_refused_as_margin([line]) and is_refused_as_margin([line, ""])
    if indent < 8 and line.size > 7 {
      expect refusal([line, "       |", "       v", "      [A] --> b"]).contains("margin")
    }
  }
}

test "labels near the margins line, and margins that are spaced out, are read if they're clear" {
  expect figures_under(["margins:   1  kg,      2%"]) == "9±1 9±2"
  expect figures_under(["margins: 2% water   , 1 kg"]) == "9±1 9±2"
  expect figures_under(["  marginal 9 kg"]) == "9±0 9±0 9±0"
  expect figures_under(["  margin trim"]) == "9±0 9±0"
  for heading in [
    "margins: 1 kg\n  roots 9 kg",
    "margins: 1 kg\n  9 ± 1 kg",
    "margins: 1 kg\n\n  9 kg",
    "margins: 1 kg\n             9 kg",
    "      margins: 1 kg\n  9 kg",
  ] {
    expect figures_under(heading.lines().map(line => copy line)) == "9±1 9±1 9±0"
  }

  expect refusal(["a --> [A] --> b", "              9 kg", "            margins: 1 kg"])
    == "accepted"
}

test "a word for water doesn't bridge the space before a margin" {
  expect is_refused_as_margin(["margins: 1%{each("      water ", " water      ", "\t")}780 kg"])
}
