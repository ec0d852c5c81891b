import unicode
import ./words { BadWording }

fn understood(text: Str) -> Text {
  wording = read_wording(text) catch bad { return bad.message }
  figures = wording.figures
    .map(figure => {
      margin = figure.margin.map(size => "±{size.exact()}") else ""
      "|{figure.value.exact()}{margin}{figure.kind.unit}"
    })
    .join("")
  "{wording.name}{figures}{if wording.is_product { "|product" } else { "" }}"
}

test "a label can have a name, a weight and a water figure" {
  expect understood("fresh roots 1,000 kg, 65% water") == "fresh roots|1000 kg|65%"
  expect understood("roots: 1.5t @ 62.5 % Moisture") == "roots|1500 kg|62.5%"
  expect understood("200KG,70%") == "|200 kg|70%"
  expect understood("250 g of salt") == "salt|0.25 kg"
  expect understood("peels - 20 kg at 70%") == "peels|20 kg|70%"
  expect understood("farine séchée (product)") == "farine séchée|product"
  expect understood("dry flour 12%, product") == "dry flour|12%|product"
  expect understood("grade2") == "grade2"
}

test "every unit is worth what it says" {
  expect understood(each("2000000 g", "2000 kg", "2000 kgs", "2 t", "2 tonne", "2 Tonnes"))
    == "|2000 kg"
}

test "water is a name only if it's all that the stream is" {
  expect understood("water 65%") == "|65%"
  expect understood("wash water 100%") == "wash water|100%"
  expect understood("500 kg water") == "water|500 kg"
}

test "a question mark stands for no figure" {
  expect understood("mash ? kg, ?% water") == "mash"
  expect understood("? mash") == "mash"
}

test "a number that isn't one exact weight or water figure is refused" {
  text = each(
    "-5 kg",
    "<5 kg",
    "< 5 kg",
    "~5 kg",
    "5-6 kg",
    "5 kg to 6 kg",
    "900 g - 1 kg",
    "60% - 65%",
    "60% – 65%",
    "12,5 kg",
    "1 000 kg",
    "2 x 50 kg",
    "5 kg + 6 kg",
    "5",
    "5 lb",
    "5 kg/h",
    "roots5 kg",
    "w65%",
    "100.1%",
    "−5 kg",
    "1e3 kg",
  )
  expect read_wording(text) fails BadWording { .. }
}

test "a weight that runs into a name is refused" {
  text = each(
    "roots1000kg",
    "roots1000KG",
    "roots1,000kg",
    "roots1.5t",
    "roots500g, 65%",
    "roots-1000kg",
    "roots_1000_kg",
    "roots/2tonnes",
    "roots1000kg.",
    "roots1000kgwet",
    "roots1000kilos",
    "roots2000lb",
    "roots１０００kg",
    "TME4191000kg",
    "roots1 t",
    "roots-7 t.",
    "roots500 g",
    "roots1000 KG",
  )
  expect read_wording(text) fails BadWording { .. }
}

test "a variety's name stays a name" {
  name =
    each("TME419", "TMS30572", "TMS98/0505", "TMS-IBA980581", "NR8082a", "TME419 tubers", "H2O")
  expect understood(name) == name
  expect understood("{name} 1000kg 65%") == "{name}|1000 kg|65%"
  expect understood("1 t of {name}") == "{name}|1000 kg"
}

table Piece | text: Str | is_figure: Bool {
  name      | "roots"   | false
  variety   | "TME419"  | false
  unknown   | "?"       | false
  kilograms | "7kg"     | true
  tonnes    | "7 t"     | true
  grams     | "7G"      | true
  percent   | "7%"      | true
}

table Joint | text: Str {
  nothing   | ""
  space     | " "
  comma     | ","
  dash      | "-"
  slash     | "/"
  colon     | ":"
  stop      | "."
}

test "however a label is run together, no figure is dropped" (pieces: [(Piece, Joint); 3]) {
  // A one-letter unit with a word run on to it, as in x7Groots, is past telling from a name.
  text = pieces
    .map(((piece, joint)) => {
      is_short = piece is :tonnes | :grams
      "{piece.text}{if is_short and joint == :nothing { " " } else { joint.text }}"
    })
    .join("")
  wording = read_wording(text) catch _ { return }
  expect wording.figures.size == pieces.count(((piece, _)) => piece.is_figure)
}

test "a share of something else isn't taken for water" {
  text = each(
    "25% starch",
    "20% of roots",
    "35% dry",
    "dry 35%",
    "dry matter",
    "DM 35%",
    "solids 35%",
    "14% moisture, dry basis",
    "350 kg dry",
    "loss 5%",
    "yield: 25%",
    "starch content 25%",
    "moisture loss 20%",
    "20% water removed",
    "20% water of roots",
  )
  expect read_wording(text) fails BadWording { .. }
}

test "a weight of dry matter isn't taken for the whole weight" {
  text = each(
    "roots 350 kg dry weight, 65%",
    "350 kg dry weight",
    "dry weight 350 kg",
    "Dry Wt. 350 kg",
    "350 kg dry-mass",
    "350 kg dryweight",
    "350 kg dry_weight",
    "350 kg (dry) roots",
    "350 kg dry, roots",
    "350 kg roots, dry",
    "roots 350 kg dry stuff",
    "roots 350 kg oven-dry",
    "350 kg of solids",
    "solids content 350 kg",
    "solid content 350 kg",
    "roots 350 kg d.m.",
    "roots 350 kg DW",
  )
  expect read_wording(text) fails BadWording { .. }
}

test "words such as dry, solid and loss are still allowed in a name" {
  expect understood("350 kg dry flour") == "dry flour|350 kg"
  expect understood("350 kg of dry flour, 12.5%") == "dry flour|350 kg|12.5%"
  expect understood("12% water, dry flour") == "dry flour|12%"
  expect understood("sun-dried chips 350 kg") == "sun-dried chips|350 kg"
  expect understood("solid waste 20 kg") == "solid waste|20 kg"
  expect understood("to dryer 20 kg") == "to dryer|20 kg"
  expect understood("loss 20 kg, 100% water") == "loss|20 kg|100%"
  expect understood("loss 100% water") == "loss|100%"
  expect understood("peels - 20 kg - 70%") == "peels|20 kg|70%"
  expect understood("solids") == "solids"
}

test "a name that has the word product in it never marks the product" {
  word = each("waste", "by", "side", "spilt", "not", "loss", "off-spec", "TME419")
  name = each("{word} product", "product {word}", "{word} of product", "{word} Product.")
  text = each("{name}", "{name} 200 kg", "200 kg {name}", "peels, {name}, 70%")
  expect read_wording(text) fails BadWording { .. }
}

test "the word product marks it wherever it stands by itself" {
  mark = each("product", "Product.", "(product)", "\"product\"", "*PRODUCT*")
  text = each("flour, 8 kg 12%, {mark}", "flour 8 kg {mark} 12%", "flour 8 kg 12% {mark}")
  expect understood(text) == "flour|8 kg|12%|product"
  expect understood("8 kg of {mark}") == "|8 kg|product"
  expect understood("by-product") == "by-product"
}

test "no mathematical sign beside a figure is passed over" {
  for code in 0x21..0x2c00 {
    sign = Char.of(u32(code)) else continue
    if unicode.category(sign) != :math_symbol or sign == '=' { continue }
    for text in [
      "roots {sign} 50 kg",
      "roots 50 kg {sign} bags",
      "{sign} 12% water",
      "5 t {sign}",
    ] {
      expect read_wording(text) fails BadWording { .. }
    }
  }
}

table Qualifier | before: Str  | after: Str {
  times         | "x20 "       | " x20"
  capital_times | "X2 "        | " (X2 bags)"
  count         | "two "       | " twice"
  rate          | "each "      | " per bag"
  slash         | "dozen "     | " / bag"
  floor         | "at least "  | " or more"
  ceiling       | "up to "     | " at most"
  short         | "Max. "      | " min"
  comparison    | "less than " | " or less"
  bound         | "under "     | " maximum"
  estimate      | "about "     | " approx."
}

test "no count, limit or estimate beside a figure is passed over" {
  (qualifier, figure) = (each(Qualifier.all), each("50 kg", "2t", "12% water"))
  text = each("{qualifier.before}{figure}", "{figure}{qualifier.after}")
  expect read_wording(each("{text}", "roots, {text}")) fails BadWording { .. }
}

test "words such as over and two are names if no figure comes next" {
  expect understood("left over, 20 kg") == "left over|20 kg"
  expect understood("grade two, 20 kg") == "grade two|20 kg"
  expect understood("20 kg over size") == "over size|20 kg"
  expect understood("peels+stones 20 kg") == "peels+stones|20 kg"
  expect understood("grade A+ 20 kg") == "grade A+|20 kg"
  expect understood("20 kg / 70%").ends_with("|20 kg|70%")
}

test "a margin follows its figure" {
  sign = each(" ± ", "±", " +/- ", "+/-", " ±")
  expect understood("roots 800{sign}5 kg") == "roots|800±5 kg"
  expect understood("1 t{sign}5kg of roots") == "roots|1000±5 kg"
  expect understood("1,250{sign}1,000 G") == "|1.25±1 kg"
  expect understood("65%{sign}0.5% water") == "|65±0.5%"
  expect understood("65% water{sign}0.5 %, product") == "|65±0.5%|product"
  expect understood("TME419 ? kg, 9 kg, 8{sign}1 kg 0{sign}2%") == "TME419|9 kg|8±1 kg|0±2%"
  expect understood("800 kg{sign}0, 60{sign}0%") == "|800±0 kg|60±0%"
  expect understood("800 kg ({sign}5 kg) roots") == "roots|800±5 kg"
}

test "a margin that makes no sense is refused as one" {
  text = each(
    "0 ± 1 kg",
    "0.0 t ± 0",
    "steam 100 ± 1%",
    "100% water ± 1%",
    "800 ± -5 kg",
    "800 kg ± - 5 kg",
    "800 kg ± −5 kg",
    "800 kg ± 1%",
    "65% ± 1 kg",
    "800 kg 65% ± 5 kg",
    "± 5 kg",
    "roots ± 5 kg",
    "800 kg roots ± 5 kg",
    "TME419 ± 5 kg",
    "? ± 5 kg",
    "? kg ± 5 kg",
    "roots ±",
    "800 kg ±",
    "800 ± ± 5 kg",
    "800 ± 5",
    "800 ± 0",
    "1 t ± 5",
    "800 ± 5 lb",
    "800 ± 0,5 kg",
    "800 ± ½ kg",
    "800 ± 5 kg ± 2 kg",
  )
  written = text.replace("±", each("±", "+/-"))
  expect read_wording(written) fails BadWording { .. }
  expect understood(written).contains("margin")
}

test "a margin doesn't get a figure past any other rule" {
  label = each(
    "loss 5#%",
    "25#% starch",
    "roots, starch 25#%",
    "20#% water of roots",
    "about 500# kg",
    "50# kg each",
    "50# kg/h",
    "5# kg to 6# kg",
    "60#% - 65%",
    "350# kg dry",
    "35#%|solids",
    "roots|20#%|of feed",
    "101#%",
  )
  lines = label.replace("#", each("", " ± 1", "+/-1")).split('|').list()
  stacked = List.filled_by(lines.size, at => {
    Line { text: lines[at], above: if at == 0 { [] } else { [at - 1] } }
  })

  expect read_lines(stacked) fails BadLine { .. }
}

test "any text is read as a label or refused" (text: Text) { _ = understood(text) }
