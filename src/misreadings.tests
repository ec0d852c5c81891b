import ./helpers { outlet_refusal }
import ./wording { read_wording, understood }

test "a weight of dry matter isn't taken for the whole weight" {
  text = each(
    "roots 350 kg dry weight, 65%",
    "350 kg dry weight",
    "dry weight 350 kg",
    "Dry Wt. 350 kg",
    "350 kg dry-mass",
    "350 kg dryweight",
    "350 kg dry_weight",
    "350 kg (dry) roots",
    "350 kg dry, roots",
    "350 kg roots, dry",
    "roots 350 kg dry stuff",
    "roots 350 kg oven-dry",
    "350 kg of solids",
    "solids content 350 kg",
    "solid content 350 kg",
    "roots 350 kg d.m.",
    "roots 350 kg DW",
  )
  expect read_wording(text) fails BadWording { .. }
}

test "words such as dry, solid and loss are still allowed in a name" {
  expect understood("350 kg dry flour") == "dry flour|350 kg"
  expect understood("350 kg of dry flour, 12.5%") == "dry flour|350 kg|12.5%"
  expect understood("12% water, dry flour") == "dry flour|12%"
  expect understood("sun-dried chips 350 kg") == "sun-dried chips|350 kg"
  expect understood("solid waste 20 kg") == "solid waste|20 kg"
  expect understood("to dryer 20 kg") == "to dryer|20 kg"
  expect understood("loss 20 kg, 100% water") == "loss|20 kg|100%"
  expect understood("loss 100% water") == "loss|100%"
  expect understood("peels - 20 kg - 70%") == "peels|20 kg|70%"
  expect understood("solids") == "solids"
}

table Qualifier | before: Str  | after: Str {
  times         | "x20 "       | " x20"
  capital_times | "X2 "        | " (X2 bags)"
  count         | "two "       | " twice"
  rate          | "each "      | " per bag"
  slash         | "dozen "     | " / bag"
  floor         | "at least "  | " or more"
  ceiling       | "up to "     | " at most"
  short         | "Max. "      | " min"
  comparison    | "less than " | " or less"
  bound         | "under "     | " maximum"
  estimate      | "about "     | " approx."
}

test "no count, limit or estimate beside a figure is passed over" {
  (qualifier, figure) = (each(Qualifier.all), each("50 kg", "2t", "12% water"))
  text = each("{qualifier.before}{figure}", "{figure}{qualifier.after}")
  expect read_wording(each("{text}", "roots, {text}")) fails BadWording { .. }
}

test "words such as over and two are names if no figure comes next" {
  expect understood("left over, 20 kg") == "left over|20 kg"
  expect understood("grade two, 20 kg") == "grade two|20 kg"
  expect understood("20 kg over size") == "over size|20 kg"
  expect understood("peels+stones 20 kg") == "peels+stones|20 kg"
  expect understood("grade A+ 20 kg") == "grade A+|20 kg"
  expect understood("20 kg / 70%").ends_with("|20 kg|70%")
}

test "a name that has the word product in it never marks the product" {
  word = each("waste", "by", "side", "spilt", "not", "loss", "off-spec", "TME419")
  name = each("{word} product", "product {word}", "{word} of product", "{word} Product.")
  text = each("{name}", "{name} 200 kg", "200 kg {name}", "peels, {name}, 70%")
  expect read_wording(text) fails BadWording { .. }
}

test "the word product marks it wherever it stands by itself" {
  mark = each("product", "Product.", "(product)", "\"product\"", "*PRODUCT*")
  text = each("flour, 8 kg 12%, {mark}", "flour 8 kg {mark} 12%", "flour 8 kg 12% {mark}")
  expect understood(text) == "flour|8 kg|12%|product"
  expect understood("8 kg of {mark}") == "|8 kg|product"
  expect understood("by-product") == "by-product"
}

test "a unit whose number is in words is refused" {
  expect outlet_refusal("one {each("kg", "kgs", "tonne", "Tonnes", "%")}") != "accepted"
}

test "no mathematical sign beside a figure is passed over" {
  for code in 0x21..0x2c00 {
    sign = Char.of(u32(code)) else continue
    if unicode.category(sign) != :math_symbol or sign == '=' { continue }
    for text in [
      "roots {sign} 50 kg",
      "roots 50 kg {sign} bags",
      "{sign} 12% water",
      "5 t {sign}",
    ] {
      expect read_wording(text) fails BadWording { .. }
    }
  }
}

test "a weight that runs into a name is refused" {
  text = each(
    "roots1000kg",
    "roots1000KG",
    "roots1,000kg",
    "roots1.5t",
    "roots500g, 65%",
    "roots-1000kg",
    "roots_1000_kg",
    "roots/2tonnes",
    "roots1000kg.",
    "roots1000kgwet",
    "roots1000kilos",
    "roots2000lb",
    "roots１０００kg",
    "TME4191000kg",
    "roots1 t",
    "roots-7 t.",
    "roots500 g",
    "roots1000 KG",
  )
  expect read_wording(text) fails BadWording { .. }
}

test "a variety's name stays a name" {
  name =
    each("TME419", "TMS30572", "TMS98/0505", "TMS-IBA980581", "NR8082a", "TME419 tubers", "H2O")
  expect understood(name) == name
  expect understood("{name} 1000kg 65%") == "{name}|1000 kg|65%"
  expect understood("1 t of {name}") == "{name}|1000 kg"
}
