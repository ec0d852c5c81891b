fn with_notes(lines: [Str], notes: [(Size, Str)]) -> Annotated {
  annotate(Drawing(Grid.parse(lines)), notes.map(((arrow, text)) => Note { arrow, text }))
}

test "a short arrow is lengthened, and what's beyond it moves along" {
  drawing = [
    "Title of the sheet",
    "",
    "",
    "a -> [A] -> [B] -> b",
    "             v",
    "           waste",
  ]
  expect with_notes(drawing, [(1, "=1000 kg")]).grid.text().lines() == [
    "Title of the sheet",
    "",
    "      \{=1000 kg}",
    "a -> [A] -----> [B] -> b",
    "                 v",
    "               waste",
  ]
}

test "a row is added under a comment" {
  drawing = ["# above", "a -> [A] ------> [B] -> b", "# below"]
  expect with_notes(drawing, [(1, "=8 kg")]).grid.text().lines()
    == ["# above", "         \{=8 kg}", "a -> [A] ------> [B] -> b", "# below"]
}

test "a cut keeps a loop and a crossing joined up" {
  drawing = [
    "     c",
    "  +--|----+",
    "  v  v    |",
    "[A and A] |",
    "    +--->[B]->b",
  ]
  page = with_notes(drawing, [(0, "? kg"), (1, "? kg"), (2, "? kg"), (3, "? kg")])
  expect page.unplaced.is_empty()
}
