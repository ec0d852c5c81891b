import ./grid { Grid }

// Returns each label with the number of its arrow.
fn attached(lines: [Str]) -> Text {
  {
    diagram = Diagram(Grid.parse(lines))
    attach_labels(diagram)
      .map(label => "{diagram.grid.text_at(label.span)}={label.contact.arrow}")
      .join(", ")
  } catch problem {
    problem.message
  }
}

test "a label can be at an end, above, below or on either side" {
  drawing = [
    "         a",
    "roots -------> [Peel] -------> out",
    "         b       |        c",
    "              d  | e",
    "                 v",
    "               peels",
  ]
  expect attached(drawing) == "a=0, roots=0, out=1, b=0, c=1, d=2, e=2, peels=2"
}

test "a label can have several lines" {
  drawing = ["a", "b", "c --> [Peel]", "        v", "        d", "        e", "        f"]
  expect attached(drawing) == "a=0, b=0, c=0, d=1, e=1, f=1"
}

test "a label beside a side arrow may reach under the main line" {
  expect attached(["[Peel] ------>", "  | 200 kg", "  v"]) == "200 kg=1"
  expect attached(["[Peel] ------>", "  |     200 kg", "  v"]) == "200 kg=0"
}

test "a label that could belong to two arrows is refused" {
  drawing = each(
    "[Peel] ------>\n  |  200 kg\n  v",
    "[Peel] -------->\n     | 200 kg\n     v",
    "[Peel and wash]\n  | 200 kg |\n  v        v",
    "  200 kg\n--> [A]-->",
    "[A] --> 200 kg --> [B]",
    "--------->\n  peels\n 200 kg\n     ------>",
    "--------->\n  peels\n 200 kg\n  juice\n--------->",
  )
  expect attached(drawing.lines()).starts_with("\"200 kg\" is as close to one arrow as to another")
}

test "a stray title is left alone, but a stray figure is refused" {
  expect attached(["Flour line", "", "--> [A]"]) == ""
  expect attached(["5 kg", "", "--> [A]"]).starts_with("\"5 kg\" isn't beside an arrow")
  expect attached(["peels 5 kg", "", "--> [A]"]).starts_with("\"peels 5 kg\" isn't beside an arrow")
  expect attached(["[A]", " |   5 kg", " v"]).starts_with("\"5 kg\" isn't beside an arrow")
}
