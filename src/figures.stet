// Reads a number and its unit as a weight in kilograms, or as a percentage of water.
import ./ratio { Ratio }
import ./sheet { Kind }
import ./words { BadWording, kilograms_in }

pub data WrittenFigure { kind: Kind, value: Ratio, margin: Ratio? }

pub fn read_figure(number: Str, unit: Str) -> (Kind, Ratio) {
  value = Ratio.parse(number)
    else fail BadWording { message: "can't read \"{number}\": write a number such as 1250 or 12.5" }
  if unit == "%" {
    if value.compare(Ratio.of(100)) > 0 { fail BadWording { message: "{number}% is over 100%" } }
    return (:moisture, value)
  }

  factor = kilograms_in(unit)
    else fail BadWording { message: "{number} needs a unit: kg, g, t or %" }
  (:weight, value.times(factor))
}
