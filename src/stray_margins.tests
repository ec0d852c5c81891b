import ./helpers { refusal }
import ./margins_line { Column, figures_under, is_refused_as_margin }

test "a margin that's wrapped onto the next row never becomes a measurement" (
  indent: Column,
  offset: Column,
) {
  for (first, second) in [("0.5 kg", "0.5%"), ("0.5 kg", "1% water"), ("0.5%", "500 g")] {
    heading = [" ".repeat(indent) + "margins: {first}", " ".repeat(indent + offset) + second]
    expect is_refused_as_margin(heading)
  }
}

test "a margin in a mistyped margins line never becomes a measurement" (indent: Column) {
  for word in ["margin", "Margins", "MARGIN", "(margins", "margin of error"] {
    for rest in [" 5 kg", " = 0.5 kg, 1%", " - 1%", " are 5 kg"] {
      line = " ".repeat(indent) + word + rest
      expect is_refused_as_margin([line]) and is_refused_as_margin([line, ""])
    }
  }
}

test "a margin whose sign is the wrong way round never becomes a measurement" (indent: Column) {
  for label in ["80 kg -/+ 5 kg", "80-/+5 kg", "60% -/+ 1%", "-/+ 5 kg"] {
    line = " ".repeat(indent) + label
    expect is_refused_as_margin([line]) and is_refused_as_margin([line, ""])
    if indent < 8 and line.size > 7 {
      expect refusal([line, "       |", "       v", "      [A] --> b"]).contains("margin")
    }
  }
}

test "labels near the margins line, and margins that are spaced out, are read if they're clear" {
  expect figures_under(["margins:   1  kg,      2%"]) == "9±1 9±2"
  expect figures_under(["margins: 2% water   , 1 kg"]) == "9±1 9±2"
  expect figures_under(["  marginal 9 kg"]) == "9±0 9±0 9±0"
  expect figures_under(["  margin trim"]) == "9±0 9±0"
  for heading in [
    "margins: 1 kg\n  roots 9 kg",
    "margins: 1 kg\n  9 ± 1 kg",
    "margins: 1 kg\n\n  9 kg",
    "margins: 1 kg\n             9 kg",
    "      margins: 1 kg\n  9 kg",
  ] {
    expect figures_under(heading.lines().map(line => copy line)) == "9±1 9±1 9±0"
  }

  expect refusal(["a --> [A] --> b", "              9 kg", "            margins: 1 kg"])
    == "accepted"
}
