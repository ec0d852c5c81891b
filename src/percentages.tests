import ./helpers { outlet_refusal, refusal, sheet_in, with_outlet }
import ./wording { read_wording }

test "a share of something else isn't taken for water" {
  text = each(
    "25% starch",
    "20% of roots",
    "35% dry",
    "dry 35%",
    "dry matter",
    "DM 35%",
    "solids 35%",
    "14% moisture, dry basis",
    "350 kg dry",
    "loss 5%",
    "yield: 25%",
    "starch content 25%",
    "moisture loss 20%",
    "20% water removed",
    "20% water of roots",
  )
  expect read_wording(text) fails BadWording { .. }
}

test "a full recovery, or dry matter in quotes, isn't taken for water" {
  label = each("flour, recovery 100%", "yield 100%", "35 kg \"dry\"", "'DM' 35%", "solids* 35%")
  expect outlet_refusal(label) != "accepted"
}

type Letter = Int where 0 <= it < 26

// The letters stand for any substance, in any language.
test "a named stream's share of anything else isn't taken for its water" (letters: [Letter; 5]) {
  substance = letters.map(letter => "{Char(u8(97 + letter))}").join("")
  if substance == "water" { return }

  for joint in [" ", ": ", " = ", " - ", " at ", " (", "/"] {
    share = "{substance}{joint}25%"
    for label in ["roots, {share}", "roots 8 kg {share}", "roots/{share}", "{share}/8 kg roots"] {
      expect outlet_refusal(label) != "accepted"
    }
  }
}

test "a percentage is of water if it says so, or if nothing else is named" {
  label = each(
    "starch 25%",
    "8 kg wet starch: 25%",
    "wet starch 25%, product",
    "starch, washed 25% water",
    "starch, washed, 8 kg, 25%",
    "starch, moisture content 25%",
    "starch/MC 25%",
  )
  sheet = sheet_in(with_outlet(label))
  expect sheet.reading(1, :moisture)?.value.exact() == "25"
}

table Share | is_loss: Bool {
  yield     | false
  recovery  | false
  share     | false
  loss      | true
  losses    | true
  lost      | true
  removed   | true
}

table Spelling | before: Str  | after: Str {
  plain        | ""           | ""
  quoted       | "\""         | "\""
  hyphenated   | "peel-"      | ""
  in_phrase    | "total "     | " by weight"
  with_of      | ""           | " of"
  of_water     | "its water " | " is"
}

// The places for a label: on two lines above an arrow, below it, and at its end.
type Place = Int where 0 <= it <= 3

// Returns a drawing whose second arrow has these labels. Those in one place share a line.
fn labeled(labels: [(Place, Text)]) -> List<Text> {
  var texts: List<Text> = ["", "", "", ""]
  for (place, label) in labels {
    texts[place] += if texts[place].is_empty() { copy label } else { " {label}" }
  }

  indent = " ".repeat(12)
  [
    indent + texts[0],
    indent + (if texts[1].is_empty() { "meal" } else { texts[1] }),
    "a --> [A] {"-".repeat(50)}> {if texts[3].is_empty() { "b" } else { texts[3] }}",
    indent + texts[2],
  ]
}

test "wherever a yield or a loss is named on an arrow, a bare percentage isn't its water" (
  share: Share,
  spelling: Spelling,
  is_capital: Bool,
  places: [Place; 2],
) {
  word = if is_capital { share.name.upper_ascii() } else { copy share.name }
  for percentage in ["40%", "5 ± 1%"] + List.filled(if share.is_loss { 0 } else { 1 }, "100%") {
    drawing =
      labeled([(places[0], spelling.before + word + spelling.after), (places[1], percentage)])
    expect refusal(drawing) != "accepted"
  }
}

test "a percentage that says it's of water is read, even beside a yield or a loss" {
  label = each(
    "loss 25% water",
    "loss 25 ± 1% Moisture",
    "loss, moisture: 25%",
    "losses, moisture content of 25%",
    "share of water 25%",
    "lost 8 kg/25%/water",
    "lost peel/moisture/25%",
    "high-yield roots 25% water",
    "lossless shared floss 25%",
  )
  sheet = sheet_in(with_outlet(label))
  expect sheet.reading(1, :moisture)?.value.exact() == "25"
}

test "a word for water speaks for just one percentage, which it has to be next to" {
  label = each(
    "yield of 40%, water 12%",
    "yield is 12% water, 40%",
    "yield of 40%, water ?%",
    "yield of/40%/moisture 12%",
  )
  expect outlet_refusal(label).contains("\"yield\" makes it unclear what 40% is of")

  drawing = labeled([(1, "yield"), (3, "wash water"), (2, "40%")])
  expect refusal(drawing) != "accepted"
}

test "a loss may be marked 100%, or have no percentage yet" {
  label = each("lost 100%", "loss of 100%", "steam removed/8 kg/100.0%", "loss of 8 kg, ?%")
  expect outlet_refusal(label) == "accepted"
}
