import unicode
import ./helpers { outlet_refusal, refusal, sheet_in, with_outlet }
import ./words { BadWording }

pub fn understood(text: Str) -> Text {
  wording = read_wording(text) catch bad { return bad.message }
  figures = wording.figures
    .map(figure => {
      margin = figure.margin.map(size => "±{size.exact()}") else ""
      "|{figure.value.exact()}{margin}{figure.kind.unit}"
    })
    .join("")
  "{wording.name}{figures}{if wording.is_product { "|product" } else { "" }}"
}

test "a label can have a name, a weight and a water figure" {
  expect understood("fresh roots 1,000 kg, 65% water") == "fresh roots|1000 kg|65%"
  expect understood("roots: 1.5t @ 62.5 % Moisture") == "roots|1500 kg|62.5%"
  expect understood("200KG,70%") == "|200 kg|70%"
  expect understood("250 g of salt") == "salt|0.25 kg"
  expect understood("peels - 20 kg at 70%") == "peels|20 kg|70%"
  expect understood("farine séchée (product)") == "farine séchée|product"
  expect understood("dry flour 12%, product") == "dry flour|12%|product"
  expect understood("grade2") == "grade2"
}

test "every unit is worth what it says" {
  expect understood(each("2000000 g", "2000 kg", "2000 kgs", "2 t", "2 tonne", "2 Tonnes"))
    == "|2000 kg"
}

test "water is a name only if it's all that the stream is" {
  expect understood("water 65%") == "|65%"
  expect understood("wash water 100%") == "wash water|100%"
  expect understood("500 kg water") == "water|500 kg"
}

test "a question mark stands for no figure" {
  expect understood("mash ? kg, ?% water") == "mash"
  expect understood("? mash") == "mash"
}

test "a number that isn't one exact weight or water figure is refused" {
  text = each(
    "-5 kg",
    "<5 kg",
    "< 5 kg",
    "~5 kg",
    "5-6 kg",
    "5 kg to 6 kg",
    "900 g - 1 kg",
    "60% - 65%",
    "60% – 65%",
    "12,5 kg",
    "1 000 kg",
    "2 x 50 kg",
    "5 kg + 6 kg",
    "5",
    "5 lb",
    "5 kg/h",
    "roots5 kg",
    "w65%",
    "100.1%",
    "−5 kg",
    "1e3 kg",
  )
  expect read_wording(text) fails BadWording { .. }
}

table Piece | text: Str | is_figure: Bool {
  name      | "roots"   | false
  variety   | "TME419"  | false
  unknown   | "?"       | false
  kilograms | "7kg"     | true
  tonnes    | "7 t"     | true
  grams     | "7G"      | true
  percent   | "7%"      | true
}

table Joint | text: Str {
  nothing   | ""
  space     | " "
  comma     | ","
  dash      | "-"
  slash     | "/"
  colon     | ":"
  stop      | "."
}

test "however a label is run together, no figure is dropped" (pieces: [(Piece, Joint); 3]) {
  // A one-letter unit with a word run on to it, as in x7Groots, is past telling from a name.
  text = pieces
    .map(((piece, joint)) => {
      is_short = piece is :tonnes | :grams
      "{piece.text}{if is_short and joint == :nothing { " " } else { joint.text }}"
    })
    .join("")
  wording = read_wording(text) catch _ { return }
  expect wording.figures.size == pieces.count(((piece, _)) => piece.is_figure)
}

test "no numeral is passed over, in a label or astray" {
  for code in 0x30..0x10000 {
    numeral = Char.of(u32(code)) else continue
    if unicode.category(numeral) is not (:decimal_number | :other_number) { continue }
    for label in ["roots {numeral}", "roots{numeral} t", "roots//{numeral} t"] {
      expect outlet_refusal(label) != "accepted"
    }
  }
}

test "a name and its figures may be stacked in any order" {
  label = each(
    "roots/8 kg/65%",
    "8 kg/65%/roots",
    "65%/8 kg/roots",
    "8 kg/65%/dry flour",
    "8 kg/65% water/fresh/roots",
    "roots 8 kg 65%/water",
    "moisture/65%/roots 8 kg",
    "8 kg/of roots/65%",
    "TME419/8 kg/65%/product",
  )
  sheet = sheet_in(with_outlet(label))
  expect sheet.readings.map(reading => "{reading.value.exact()}{reading.kind.unit}").sorted()
    == ["65%", "8 kg"]
}

test "a label that goes on in the next line is refused as it would be in one" {
  expect outlet_refusal("35%/solids").starts_with("3,6: give the whole weight and its share")
  expect outlet_refusal("peels 20%/of roots").starts_with("3,6: a percentage has to be of water")

  label = each(
    "solids/35%",
    "35%/dry",
    "350 kg/dry/roots",
    "roots 350 kg/dry weight",
    "dry/weight/350 kg",
    "350 kg/roots/(dry)",
    "20%/of roots",
    "20% water/of roots",
    "20%/by weight",
    "roots 25%/starch",
    "25%/starch/roots",
    "roots/25%/starch",
    "loss/5%",
    "20% water/removed",
    "60% to/65%",
    "at least/500 kg",
    "50 kg/roots/x20",
    "roots1/t",
  )
  expect outlet_refusal(label) != "accepted"
}

test "a label that goes on across its arrow is refused as it would be in one line" {
  (above, below) = each(("35%", "solids"), ("350 kg", "dry"), ("peels 20%", "of roots"))
  drawing = ["          {above}", "a --> [A] -----------> b", "          {below}"]
  expect refusal(drawing).starts_with("2,10: ")
}

test "of two faults on an arrow, it's always the same one that's reported" {
  (label, reason) = each(
    ("60% to 65%, loss 5%", "2,6: a range can't be used"),
    ("loss 5%, 60% to 65%", "2,6: a percentage has to be the share of water in its own stream"),
    ("25% starch, loss 5%", "2,6: a percentage has to be the share of water in its own stream"),
    ("about 8 kg, loss 5%", "2,6: \"about\" can't be used"),
    ("roots, starch 25%/5% ash", "3,6: a percentage has to be of water"),
    ("yield of 40%, 8 kg/roots, starch 25%", "3,6: this could be the share of \"starch\""),
    ("roots, starch 25%/water", "2,6: this could be the share of \"starch\""),
  )
  expect outlet_refusal(label).starts_with(reason)
}

test "any text is read as a label or refused" (text: Text) { _ = understood(text) }
