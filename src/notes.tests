import ./report { deduced }

fn annotated(lines: [Str], notes: [(Size, Str)]) -> Annotated {
  place_notes(Drawing(Grid.parse(lines)), notes.map(((arrow, text)) => Note { arrow, text }))
}

test "notes go above and below a level arrow, and beside an upright one" {
  drawing = [
    "",
    "a --> [Peel] ---------------> b",
    "        |",
    "        |",
    "        v",
    "        c",
  ]
  page = annotated(drawing, [(1, "=8 kg"), (1, "?%"), (2, "=2 kg"), (2, "?%")])
  expect page.unplaced.is_empty()
  expect page.grid.text().lines() == [
    "                 \{=8 kg}",
    "a --> [Peel] ---------------> b",
    "        |         \{?%}",
    "        | \{=2 kg}",
    "        v \{?%}",
    "        c",
  ]
}

test "a note that has no room is handed back, and nothing is written over" {
  drawing = ["# above", "a -> [A] -> [B] -> b", "# below"]
  page = annotated(drawing, [(1, "=8 kg")])
  expect page.unplaced.size == 1 and page.grid.text().lines() == drawing
}

test "a note doesn't join a loose end's label to the step that's past it" {
  drawing = [
    "a --> [Peel] --> b",
    "        v",
    "      peels",
    "",
    "c --> [Soak] --> d",
  ]
  page = annotated(drawing, [(2, "? kg"), (2, "? kg"), (2, "? kg")])
  typed = page.grid.text().replace("\{? kg}", "200 kg")
  expect Drawing(Grid.parse(typed.lines())).sheet.readings.size == 3 - page.unplaced.size
}

test "notes are rubbed out, and comments aren't" {
  var grid = Grid.parse(["\{=8 kg} a \{~1.33%} \{? kg}\{conflict 1, 2} b", "# \{=8 kg}"])
  erase_notes(edit grid)
  expect grid.text() == "        a{" ".repeat(32)}b\n# \{=8 kg}\n"
}

test "a measurement that's left in braces is refused" {
  typed = each(
    "812 kg",
    "? 950 kg",
    "?950 kg",
    "? kg 950 kg",
    "?60%",
    "?% 60%",
    "=1000 kg 950 kg",
    "=950 kg weighed",
    "=950kg",
    "=1,250 kg",
    "=950.25 kg",
    "~1 t",
    "~60% water",
    "805..795 kg",
    "800..800 kg",
    "795..805kg",
    "795..805.25 kg",
    "=795..805 kg",
    "795..805 kg 800 kg",
    "795.. kg",
    "800 ± 5 kg",
    "=800 ± 5 kg",
    "conflict 1 950 kg",
    "conflict 1, 60%",
    "",
  )
  var grid = Grid.parse(["a \{{typed}}"])
  expect erase_notes(edit grid) fails Problem { at: Point { row: 0, column: 2 }, .. }
}

test "any figure that's deduced is rubbed out again" (top: u32, bottom: u32, kind: Kind) {
  text = deduced(:known(Ratio.of(top, Int(bottom) + 1)), kind, :rounded)
  var grid = Grid.parse([Note { arrow: 0, text }.braced()])
  erase_notes(edit grid)
  expect grid.inked().is_empty()
}

test "any range that's deduced is rubbed out again" (top: u32, more: u16, bottom: u32, kind: Kind) {
  (low, high) = (Ratio.of(top, Int(bottom) + 1), Ratio.of(Int(top) + more + 1, Int(bottom) + 1))
  text = deduced(:range(low, high), kind, :rounded)
  var grid = Grid.parse([Note { arrow: 0, text }.braced()])
  erase_notes(edit grid)
  expect grid.inked().is_empty()
}
