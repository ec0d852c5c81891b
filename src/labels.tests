import ./grid { Grid }

// Returns each label with the number of its arrow.
fn attached(lines: [Str]) -> Text {
  {
    diagram = Diagram(Grid.parse(lines))
    attach_labels(diagram)
      .map(label => "{diagram.grid.text_at(label.span)}={label.contact.arrow}")
      .join(", ")
  } catch problem {
    problem.message
  }
}

test "a label can be at an end, above, below or on either side" {
  drawing = [
    "         a",
    "roots -------> [Peel] -------> out",
    "         b       |        c",
    "              d  | e",
    "                 v",
    "               peels",
  ]
  expect attached(drawing) == "a=0, roots=0, out=1, b=0, c=1, d=2, e=2, peels=2"
}

test "a label can have several lines" {
  drawing = ["a", "b", "c --> [Peel]", "        v", "        d", "        e", "        f"]
  expect attached(drawing) == "a=0, b=0, c=0, d=1, e=1, f=1"
}

test "a label beside a side arrow may reach under the main line" {
  expect attached(["[Peel] ------>", "  | 200 kg", "  v"]) == "200 kg=1"
  expect attached(["[Peel] ------>", "  |     200 kg", "  v"]) == "200 kg=0"
}

test "a label that could belong to two arrows is refused" {
  drawing = each(
    "[Peel] ------>\n  |  200 kg\n  v",
    "[Peel] -------->\n     | 200 kg\n     v",
    "[Peel and wash]\n  | 200 kg |\n  v        v",
    "  200 kg\n--> [A]-->",
    "[A] --> 200 kg --> [B]",
    "--------->\n  peels\n 200 kg\n     ------>",
    "--------->\n  peels\n 200 kg\n  juice\n--------->",
  )
  expect attached(drawing.lines()).starts_with("\"200 kg\" is as close to one arrow as to another")
}

// Draws a level arrow above or below a label, and an upright one to the label's right.
fn before_upright(label: Str, blanks: Size, overlap: Size) -> Text {
  var grid = Grid.parse([])
  grid.write(Point { row: each(1, 3), column: overlap }, "--------->")
  grid.write(Point { row: 2, column: 10 }, label)
  for row in 1..=4 {
    grid.write(Point { row, column: 10 + label.size + blanks }, if row < 4 { "|" } else { "v" })
  }

  attached(grid.text().lines())
}

test "a figure that runs from a level arrow up to an upright one has to be moved" {
  label = each("63% water", "mash 8 kg", "80+/-5 kg")
  expect before_upright(label, blanks: each(0, 1), overlap: each(1..8))
    .starts_with("\"{label}\" is as close to one arrow as to another. Move it")
}

test "text may end at an upright arrow if it's clear of the level one, or isn't a figure" {
  (label, overlap) = each(("63% water", 0), ("wet juice", 4), ("TME419 ? kg", 4))
  expect before_upright(label, blanks: 1, overlap).starts_with("{label}=")
}

test "a figure under a level arrow may end at that arrow's upright, or two blanks from another's" {
  expect attached(["---------->  |", "  63% water  |", "             v"]) == "63% water=0"
  expect attached(["-----------+", " 63% water |", "           v"]) == "63% water=0"
}

test "a stray title is left alone, but a stray figure is refused" {
  expect attached(["Flour line", "", "--> [A]"]) == ""
  expect attached(["5 kg", "", "--> [A]"]).starts_with("\"5 kg\" isn't beside an arrow")
  expect attached(["peels 5 kg", "", "--> [A]"]).starts_with("\"peels 5 kg\" isn't beside an arrow")
  expect attached(["[A]", " |   5 kg", " v"]).starts_with("\"5 kg\" isn't beside an arrow")
}

// The ways to begin a label of several lines, which then grows down from row 11, column 11.
table Anchor  | row: Int | column: Int | line: Str {
  upright_end | 10       | 11          | "v"
  level_end   | 11       | 7           | "-->"
  level_side  | 10       | 11          | "------>"
}

type Offset = Int where 0 <= it <= 3

// Another arrow, which runs under the label, runs down beside it, or starts right under it.
type Neighbour = under(Offset) | beside(Offset) | onward

test "the lines of a label all count for one arrow, whatever runs past them" (
  anchor: Anchor,
  widths: [Offset; 4],
  extra_lines: Offset,
  neighbour: Neighbour,
) {
  lines = widths.first_items(extra_lines + 1).map(width => "x".repeat(2 * width + 1))
  var grid = Grid.parse([])
  grid.write(Point { row: anchor.row, column: anchor.column }, anchor.line)
  if anchor == :upright_end { grid.write(Point { row: 9, column: 11 }, "|") }
  for at, line in lines { grid.write(Point { row: 11 + at, column: 11 }, line) }

  below = 11 + lines.size
  match neighbour {
    :under(offset) => grid.write(Point { row: below, column: 10 + offset }, "------------>")
    :beside(gap) => {
      column = 11 + (lines.map(line => line.size).max() else panic("there's a line")) + gap
      for row in 12..20 {
        grid.write(Point { row, column }, if row < 19 { "|" } else { "v" })
      }
    }
    :onward => {
      grid.write(Point { row: below, column: 11 }, "|")
      grid.write(Point { row: below + 1, column: 11 }, "v")
    }
  }

  labels = attach_labels(Diagram(grid)) catch problem {
    expect problem.message.contains("is as close to one arrow as to another")
    expect neighbour != :beside(3)  // That one is out of reach.
    return
  }

  expect labels.size == lines.size
  expect labels.all(label => label.contact.arrow == labels[0].contact.arrow)
}

test "labels that are plainly separate may lie on each other" {
  expect attached(["a --> [A]", "b <----+"]) == "a=0, b=1"
  expect attached(["[A] --> flour", " | 200 kg, 70%", " v"]) == "flour=0, 200 kg, 70%=1"
  expect attached(["[A] ---------->", " v    800 kg", "peels 200 kg"]) == "800 kg=0, peels 200 kg=1"
}
