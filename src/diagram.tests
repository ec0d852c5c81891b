import ./helpers { grid_of }

fn traced<T: Shown>(lines: [T]) -> Text {
  diagram = Diagram(grid_of(lines)) catch problem {
    return "{problem.at.row},{problem.at.column}: {problem.message}"
  }

  diagram.arrows
    .map(arrow => {
      [arrow.tail, arrow.head]
        .map(end => end.step.map(at => diagram.steps[at].name) else "")
        .join(">")
    })
    .join(" ")
}

test "arrows run in all four directions" {
  drawing = [
    "         ^",
    "         |",
    "a ---> [Peel]<--[Sun-dry v 2]",
    "         |          v",
    "         V",
  ]
  expect traced(drawing) == "Peel> >Peel Sun-dry v 2>Peel Peel> Sun-dry v 2>"
}

test "a loop turns corners, and may have heads along the way" {
  drawing = [
    "[Mill] ---> [Sift]",
    "  ^           |",
    "  |           v",
    "  +----<------+",
  ]
  expect traced(drawing) == "Mill>Sift Sift>Mill"
  expect traced(["[Mill]", "  +--> [Sift]"]) == "Mill>Sift"
}

test "lines cross without joining" {
  drawing = [
    "      [A]  [B]",
    "       ||   |",
    "[C] ---||------> [D]",
    "       ||   |",
    "       |v   v",
    "       |",
    "       v",
    "      [E]",
  ]
  expect traced(drawing) == "A>E A> B> C>D"
}

test "punctuation and the letter v are text" {
  expect traced(["[Dry]", "vapour, sun-dried + sieved - v2"]) == ""
}

test "a step is within two blanks across, and none up or down" {
  expect traced(["[A]  -->  [B]   -->   [C]", " |", " v", "", "[D]"]) == "A>B > A>"
}

test "lines that can't be followed are refused" {
  expect traced(["[A] ---- [B]"]).starts_with("0,4: this line isn't part of an arrow")
  expect traced(["[A] -- 5 kg --> [B]"]).starts_with("0,4: this line isn't part of an arrow")
  expect traced(["+-+", "| |", "+-+"]).starts_with("0,0: this line isn't part of an arrow")
  expect traced(["[A] <--> [B]"]).starts_with("0,7: this line has heads that point both ways")
  expect traced(["[A] --+--> [B]", "      ^", "      |"]).starts_with("0,6: lines join or fork")
  expect traced(["+--> [B]"]) == "0,0: it isn't clear where this corner leads"
}

test "an arrow that's drawn some other way isn't skipped as text" {
  drawing = each("[A] ===> waste", "[A] → waste", "[A] ──► waste", "[A]\n :\n v\nwaste")
  expect traced(drawing.lines()).contains("this line isn't part of an arrow")
  expect traced(["a > [A] > b"]) == ">A A>"
}

test "a line with no head is refused on any side of a step" {
  stroke = each("\\", "/", ":", "!")
  indent = " ".repeat(each(1..9))
  upright: List<Text> = ["  [Peel]", "{indent}{stroke}", "{indent}peels"]
  drawing = if each(true, false) { upright } else { upright.reversed() }
  expect traced(drawing).contains("this line isn't part of an arrow")

  for symbol in ["-", "=", "~", "_", "."] {
    for line in [symbol, symbol.repeat(3)] {
      expect traced(["[Peel] {line} peels"]).contains("this line isn't part of an arrow")
      expect traced(["water {line}[Peel]"]).contains("this line isn't part of an arrow")
    }
  }
}

fn is_refused_as_line(lines: [Text]) -> Bool {
  traced(lines).contains("this line isn't part of an arrow")
}

// Returns drawings in which the stroke leads to words from each side of a step.
fn strokes_around(stroke: Str) -> List<List<Text>> {
  [
    ["[Peel] {stroke} peels"],
    ["water {stroke} [Peel]"],
    ["[Peel]", "  {stroke}", " peels"],
    [" water", "  {stroke}", "[Peel]"],
  ]
}

fn chars_in(ranges: [(Int, Int)]) -> List<Char> {
  ranges
    .flat_map(((first, last)) => List.filled_by(last - first + 1, at => first + at))
    .filter_map(code => Char.of(u32(code)))
    .filter(char => unicode.is_punctuation_or_symbol(char))
}

test "any dash or arrow sign that leads from a step is refused, even if it runs into its words" {
  dashes = chars_in([(0x21, 0xffff)]).filter(char => unicode.category(char) == :dash_punctuation)
  arrows = chars_in([(0x2190, 0x21ff), (0x2900, 0x297f), (0x2b60, 0x2bb9), (0x1f800, 0x1f8ad)])
  for sign in dashes + arrows + ['−', '…', '👉'] {
    for stroke in ["{sign}", "{sign}{sign}", "-{sign}"] {
      for drawing in strokes_around(stroke) { expect is_refused_as_line(drawing) }
      expect is_refused_as_line(["[Peel]{stroke}peels"])
      expect is_refused_as_line(["water{stroke}[Peel]"])
      expect is_refused_as_line(["[Peel]", "  {stroke} peels"])
    }
  }
}

test "a run of any punctuation that leads from a step is refused" {
  for mark in chars_in([(0x21, 0x7e), (0x2010, 0x205e)]) {
    if mark is '[' | '#' | '<' | '>' | '^' { continue }  // These have their own meanings.
    for drawing in strokes_around("{mark}{mark}") { expect is_refused_as_line(drawing) }
  }

  indent = " ".repeat(each(0..6))
  stroke = each("\\/", "\\__", "\\_", "__/", "'—", "`~~", ":..", "\\—")
  expect is_refused_as_line(["[Peel]", "{indent}{stroke}", "{indent}peels"])
  expect is_refused_as_line(["[Peel]", "{indent}{stroke} peels"])
  expect is_refused_as_line(["      [Peel]", "{indent}peels {stroke}"])
}

test "another label beside a stroke doesn't hide it" {
  stroke = each("  —", "  🡮", "  /", "  \\__", " \\__", " \\/", " __/")
  expect is_refused_as_line(["       [Peel]", "65% wet{stroke} peels"])
}

test "punctuation next to a step is still text" {
  above = each("8 kg / 65%", "TMS98/0505", "roots: ", "==========", "hot!")
  expect traced([above, "[Peel and wash]", "by hand"]) == ""
  expect traced(["etc. [Peel]"]) == ""
}

test "the punctuation of a label or a title is text, even right above or below a step" {
  text = each(
    "roots — fresh",
    "roots–fresh",
    "\"roots\" - (fresh)",
    "by-",
    "wait… 70%,",
    "70 % ? kg",
    "8 +/- 1 kg",
    "* washed",
    "== Flour ==",
    "roots 🡪 flour",
    "✓",
  )
  line = " ".repeat(each(0..8)) + text
  expect traced(["Title", line, "   [Peel and wash]", line]).is_empty()
}

test "a mark on a step's name, or in a label beside an arrow, is text" {
  expect traced([each("[Peel]*", "[Peel]: by hand", "[Peel] (by hand)", "[Peel] ✓ done")]) == ""

  label = each("- peels 200 kg", " – 200 kg", " peels —", " = 200 kg", " : 200 kg", " peels &")
  expect traced(["[Peel and wash]", " |{label}", " v"]) == "Peel and wash>"
}

test "a sign before a number isn't taken for an arrow" {
  line = "[A]{each("", " ", "  ")}{each("<", ">")}{each("", " ")}12%"
  expect traced([line]).contains("this line isn't part of an arrow")
  expect traced(["5 kg > [A] -> 5 kg"]) == ">A A>"
}

test "each step needs a name of its own" {
  expect traced(["[ ]"]) == "0,0: this step has no name"
  expect traced(["[Dry] --> [dry]"]) == "0,10: there's already a step called [dry]"
}
