test "columns are counted as a screen shows them" {
  grid = Grid.parse(["se\u{301}che|", "木薯\u{a0}|"])
  expect grid.symbol(Point { row: 0, column: 5 }) == '|'
  expect grid.symbol(Point { row: 1, column: 5 }) == '|'
  expect grid.is_blank(Point { row: 1, column: 4 }) and grid.is_blank(Point { row: -1, column: 9 })
  expect grid.text() == "se\u{301}che|\n木薯 |\n"
}

test "a comment is kept, and isn't part of the drawing" {
  grid = Grid.parse([" # 3 [sacks]\t--> \u{1b}", "a", ""])
  expect grid.inked() == [Point { row: 1, column: 0 }]
  expect grid.text() == " # 3 [sacks]\t--> \u{fffd}\na\n"
}

test "a margins line is kept too, and is found again after a row is added above it" {
  var grid = Grid.parse(["a", "  Margins: 1 kg ", "# margins: 2 kg", "\u{c}margins: 3 kg"])
  expect grid.inked() == [Point { row: 0, column: 0 }]

  grid.insert_blank_row(1)
  span = Span { start: Point { row: 2, column: 2 }, width: 13 }
  expect grid.margins_lines() == [MarginsLine { span, parts: " 1 kg " }]
  expect grid.text() == "a\n\n  Margins: 1 kg \n# margins: 2 kg\n\u{fffd}margins: 3 kg\n"
}

test "characters with no sure width are refused" {
  line = each("ab\tc", "ab\u{1b}[0m", "ab\u{200b}c", "ab\u{202e}c")
  expect Grid.parse(["", line]) fails Problem { at: Point { row: 1, column: 2 }, .. }
}

test "a bracket has to be closed before the next one opens" {
  grid = Grid.parse(["[a [b] c"])
  expect grid.text_at(grid.bracketed(Point { row: 0, column: 3 }, ']')) == "[b]"
  expect grid.bracketed(Point { row: 0, column: 0 }, ']') fails Problem {
    message: "this [ has no ]",
    ..,
  }
}
