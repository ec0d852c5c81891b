import ./helpers { sheet_in }
import ./model { sheet_of }
import ./wording { read_lines, read_wording, understood }
import ./words { BadLine, Line }

test "a margin follows its figure" {
  sign = each(" ± ", "±", " +/- ", "+/-", " ±")
  expect understood("roots 800{sign}5 kg") == "roots|800±5 kg"
  expect understood("1 t{sign}5kg of roots") == "roots|1000±5 kg"
  expect understood("1,250{sign}1,000 G") == "|1.25±1 kg"
  expect understood("65%{sign}0.5% water") == "|65±0.5%"
  expect understood("65% water{sign}0.5 %, product") == "|65±0.5%|product"
  expect understood("TME419 ? kg, 9 kg, 8{sign}1 kg 0{sign}2%") == "TME419|9 kg|8±1 kg|0±2%"
  expect understood("800 kg{sign}0, 60{sign}0%") == "|800±0 kg|60±0%"
  expect understood("800 kg ({sign}5 kg) roots") == "roots|800±5 kg"
}

test "the +/- of a margin is no part of a line, wherever it stands" {
  indent = " ".repeat(each(0..8))
  drawing = [
    "{indent}80 +/- 1 kg",
    "{indent}60 +/- 2%",
    "       |",
    "       v",
    "     [Peel] ------------------+",
    "       |     20+/-1 kg 9+/-1% |",
    "       v                      v",
    "{indent}55 +/- 3 kg".pad_end(28) + "peels",
  ]
  expect sheet_in(drawing).readings
    == sheet_of(["a - Peel 80±1 60±2", "b Peel - 20±1 9±1", "c Peel - 55±3 -"]).readings
}

test "a margin that makes no sense is refused as one" {
  text = each(
    "0 ± 1 kg",
    "0.0 t ± 0",
    "steam 100 ± 1%",
    "100% water ± 1%",
    "800 ± -5 kg",
    "800 kg ± - 5 kg",
    "800 kg ± −5 kg",
    "800 kg ± 1%",
    "65% ± 1 kg",
    "800 kg 65% ± 5 kg",
    "± 5 kg",
    "roots ± 5 kg",
    "800 kg roots ± 5 kg",
    "TME419 ± 5 kg",
    "? ± 5 kg",
    "? kg ± 5 kg",
    "roots ±",
    "800 kg ±",
    "800 ± ± 5 kg",
    "800 ± 5",
    "800 ± 0",
    "1 t ± 5",
    "800 ± 5 lb",
    "800 ± 0,5 kg",
    "800 ± ½ kg",
    "800 ± 5 kg ± 2 kg",
  )
  written = text.replace("±", each("±", "+/-"))
  expect read_wording(written) fails BadWording { .. }
  expect understood(written).contains("margin")
}

test "a margin doesn't get a figure past any other rule" {
  label = each(
    "loss 5#%",
    "25#% starch",
    "roots, starch 25#%",
    "20#% water of roots",
    "about 500# kg",
    "50# kg each",
    "50# kg/h",
    "5# kg to 6# kg",
    "60#% - 65%",
    "350# kg dry",
    "35#%|solids",
    "roots|20#%|of feed",
    "101#%",
  )
  lines = label.replace("#", each("", " ± 1", "+/-1")).split('|').list()
  stacked = List.filled_by(lines.size, at => {
    Line { text: lines[at], above: if at == 0 { [] } else { [at - 1] } }
  })

  expect read_lines(stacked) fails BadLine { .. }
}
