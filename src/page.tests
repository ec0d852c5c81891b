// Draws random processes on a lattice of steps, and follows them from text to text.
import ./grid { Point }
import ./model { Route, Sampling, process_of, whole_model_of }
import ./notes { place_notes }
import ./ratio { Ratio }
import ./sheet { Reading }

type Gap = Int where 0 <= it <= 6

// Two rows of three steps. Each column is fed from above and drains below, and the steps of a row
// may be joined either way, which makes loops.
data Lattice { across: Gap, down: Gap, joins: [Bool?; 4], goes_up: [Bool; 3], weights: [u16?; 3] }

fn Lattice.text(self) -> Text {
  var grid = Grid.parse([])
  pitch = 13 + @across
  for column in 0..3 {
    left = column * pitch
    weight = @weights[column].map(kilograms => " {kilograms}kg") else ""
    grid.write(Point { row: 0, column: left }, "in{column}{weight}")

    // A column that's joined to nothing has to run downward, or its top step would have no way out.
    goes_up =
      @goes_up[column] and column < 2 and @joins[column] == true and @joins[column + 2] == false
    var row = 1
    for name in ["[A{column}]", "[B{column}]", "out{column}"] {
      for at in 0..=@down { grid.write(Point { row: row + at, column: left + 1 }, "|") }
      is_up = goes_up and name.starts_with("[B")
      head = Point { row: if is_up { row } else { row + @down }, column: left + 1 }
      grid.write(head, if is_up { "^" } else { "v" })
      grid.write(Point { row: row + @down + 1, column: left }, name)
      row += @down + 2
    }
  }

  for at, join in @joins {
    goes_right = join else continue
    line = "-".repeat(pitch - 7)
    start = Point { row: (at / 2 + 1) * (@down + 2), column: at % 2 * pitch + 5 }
    grid.write(start, if goes_right { "{line}>" } else { "<{line}" })
  }

  grid.text()
}

test "a page keeps its sheet, has room for every note, and reads back as itself" (
  lattice: Lattice,
) {
  set_time_limit(120s)
  input = lattice.text()
  page = make_page(input, :rounded)
  expect read_drawing(page.text).sheet == read_drawing(input).sheet
  expect not page.text.contains("no room")
  expect make_page(page.text, :rounded) == page
}

test "with margins, a page keeps its sheet and reads back as itself" (lattice: Lattice) {
  set_time_limit(120s)
  input = "margins:  0.5 kg, 1%\n{lattice.text()}"
  page = make_page(input, :rounded)
  expect page.text.starts_with("margins:  0.5 kg, 1%\n") and not page.text.contains("no room")
  expect read_drawing(page.text).sheet == read_drawing(input).sheet
  expect make_page(page.text, :rounded) == page
}

test "a weight that's typed over a note counts for that note's arrow" (lattice: Lattice) {
  set_time_limit(120s)
  drawing = read_drawing(lattice.text())
  notes = List.filled_by(drawing.sheet.streams.size, arrow => Note {
    arrow,
    text: "={arrow + 70_000} kg",
  })

  annotated = annotate(drawing, notes)
  expect annotated.unplaced.is_empty()

  for note in notes {
    added = Reading { stream: note.arrow, kind: :weight, value: Ratio.of(note.arrow + 70_000) }

    // A shorter label may no longer reach its arrow, but it never counts for another.
    for (label, is_short) in [("000{note.text[1..]}", false), ("{note.text[1..]}   ", true)] {
      typed = annotated.grid.text().replace(note.braced(), label)
      readings = read_drawing(typed).sheet.readings catch problem {
        expect is_short and problem.message.contains("isn't beside an arrow")
        continue
      }

      expect readings.has(added)
      expect readings.filter(other => other != added) == drawing.sheet.readings
    }
  }
}

test "a figure that's longer than its note counts for the same arrow, or has to be moved" (
  lattice: Lattice,
) {
  set_time_limit(120s)
  drawing = read_drawing(lattice.text())
  notes = List.filled_by(drawing.sheet.streams.size, arrow => Note { arrow, text: "={arrow}%" })
  grid = annotate(drawing, notes).grid
  for start in grid.inked().filter(at => grid.symbol(at) == '{') {
    span = grid.bracketed(start, '}')
    note = notes.first_where(note => note.braced() == grid.text_at(span)) else panic("it's a note")
    added = Reading { stream: note.arrow, kind: :moisture, value: Ratio.of(63) }

    // It's typed into blank space, so that nothing else moves.
    var room = span.width
    while room < 14 and grid.is_blank(start.moved(:right, room)) { room += 1 }
    for width in span.width..=room {
      var typed = copy grid
      typed.write(start, "63%".pad_start(width, '0'))
      readings = read_drawing(typed.text()).sheet.readings catch problem {
        expect problem.message.contains("Move it")
        continue
      }

      expect readings.has(added)
      expect readings.filter(other => other != added) == drawing.sheet.readings
    }
  }
}

test "a weight that's deduced is written beside its own arrow, and no other is" (lattice: Lattice) {
  set_time_limit(120s)
  sheet = read_drawing(lattice.text()).sheet
  slow = whole_model_of(sheet)

  // Taking the braces off makes each deduced weight a label of the same width.
  var text = make_page(lattice.text(), :rounded).text
  var expected = List<Reading>()
  for stream in 0..sheet.streams.size {
    :known(value) = slow.figure(stream, :weight) else continue
    expected.push(Reading { stream, kind: :weight, value })
    text = text.replace("\{={value.exact()} kg}", "000{value.exact()} kg")
  }

  expect not text.contains("\{=") and not text.contains("\{~")
  expect read_drawing(text).sheet.readings == expected
}

test "a conflict is marked on the arrows of its readings, and on no others" (
  routes: List<Route>,
  samplings: List<Sampling>,
) {
  sheet = process_of(routes).sheet(samplings, with_mistakes: true)
  conflicts = find_conflicts(sheet)
  var marked = Set<(Size, Text)>(), expected = Set<(Size, Text)>()
  for note in conflict_notes(sheet, conflicts) {
    for number in note.text.trim_prefix("conflict ").split_text(", ") {
      marked.add((note.arrow, number))
    }
  }

  for at, conflict in conflicts {
    for suspect in conflict.suspects { expected.add((suspect.reading.stream, "{at + 1}")) }
  }

  expect marked == expected
}

const sample: [u8] = embed "../examples/cassava.txt"

fn sample_text() -> Str { sample.utf8() else panic("it's text") }

// By hand: 290 kg of dry matter reaches the press, and 0.55 c + 0.05 (800 - c) = 290 gives 500 kg
// of cake. Its 275 kg of dry matter makes 312.5 kg of flour at 12% water, whatever is reworked.
test "the cassava example is solved but for its loop, and one weighing finishes it" {
  page = make_page(sample_text(), :rounded).text
  for part in [
    "\{=500 kg}",
    "\{=312.5 kg}",
    "~31.3% by weight, ~78.6% by dry",
    "1. Weigh rework.",
  ] {
    expect page.contains(part)
  }

  finished = make_page(page.replace("rework 12% water", "rework 40 kg 12%"), :rounded).text
  expect finished.contains("\{=352.5 kg}") and finished.contains("Every stream is settled")
}

test "a short weight of flour is a conflict, and there's room to mark it" {
  page = make_page(sample_text().replace("--> flour", "--> flour 300 kg"), :rounded)
  expect page.has_conflicts and not page.text.contains("\{=") and not page.text.contains("no room")
}

test "margins of nothing change nothing" {
  line = "margins: 0 kg, 0%\n"
  expect make_page(line + sample_text(), :rounded).text
    == line + make_page(sample_text(), :rounded).text
}

// Returns the comments and the words of a drawing, without its notes, brackets and lines.
fn writing(text: Str) -> List<Text> {
  var found = List<Text>()
  for line in read_drawing(text).diagram.grid.text().lines() {
    if line.starts_with("#") {
      found.push(line)
    } else {
      for word in line.split_in(ascii_set(" -|+<>^[]")) {
        if word is not ("" | "v") { found.push(word) }
      }
    }
  }

  found
}

test "titles, comments and labels all come back, in their order" (lattice: Lattice) {
  set_time_limit(120s)
  input = "# Batch 7, weighed  by Ada\nThe co-op's flour line, as it ran on Tuesday\n\n"
    + "{lattice.text()}\nChecked by Bo\n# 12 kg spilt?\n"
  page = make_page(input, :rounded).text
  expect writing(page) == writing(input)
  expect page.contains("# Batch 7, weighed  by Ada\n") and page.contains("\n# 12 kg spilt?\n")
  expect page.contains("The co-op's flour line, as it ran on Tuesday")
}

table Indent | text: Str {
  nothing    | ""
  space      | " "
  no_break   | "\u{a0}"
  wide       | "\u{3000}"
}

test "wherever a comment is added, it's refused or the sheet stays the same" {
  var lines = sample_text().lines().map(line => copy line)
  row = each(1..lines.size)
  comment = "{each(Indent.all).text}{each("# was 9 kg", "#was 9 kg", "## 9%, product")}"
  if each(true, false) { lines[row] += comment } else { lines.insert(row, comment) }

  sheet = read_drawing(lines.join("\n")).sheet catch _ { return }
  expect sheet == read_drawing(sample_text()).sheet
}

test "a note that finds no room is listed under the drawing" {
  drawing = read_drawing("#\na -> [A] -> b\n#")
  annotated = place_notes(drawing, [Note { arrow: 1, text: "=8 kg" }])
  expect page_text(drawing.sheet, annotated, "tables\n")
    == "#\na -> [A] -> b\n#\n\n== Results ==\n\nThere's no room for \{=8 kg} beside b.\n\ntables\n"
}

table Scribble | symbol: Str {
  blank        | " "
  dash         | "-"
  bar          | "|"
  corner       | "+"
  right        | ">"
  left         | "<"
  up           | "^"
  down         | "v"
  bracket      | "["
  brace        | "\{"
  hash         | "#"
  digit        | "9"
}

test "a damaged drawing is refused, or gives a page that reads back as itself" (
  scribbles: List<(u16, Scribble)>,
) {
  set_time_limit(120s)
  var grid = Grid.parse(sample_text().lines()[1..])
  inked = grid.inked()
  for (position, scribble) in scribbles.first_items(3) {
    at = inked[Int(position) * 7 % inked.size]
    grid.write(at.moved(:right, position % 2), scribble.symbol)
  }

  page = make_page(grid.text(), :rounded) catch _ { return }
  expect make_page(page.text, :rounded) == page
}

test "any text gives a page or is refused" (text: Text) {
  _ = make_page(text, :exact) catch _ { return }
}
