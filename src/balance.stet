// Balances dry matter and water at every step of a sheet, all at once, so that loops need no
// special care. The variables are laid out as audit.stet describes.
import big { Integer }
import ./audit { Matter }
import ./cone { Cone, Figure, Quotient }
import ./linear { Equations, Sum }
import ./sheet { Kind, Reading, Sheet }

pub fn kilogram(sheet: Sheet) -> Sum { Sum.of(2 * sheet.streams.size) }

pub fn amount(stream: Size, matter: Matter) -> Sum { Sum.of(audit.position(stream, matter)) }

pub fn weight(stream: Size) -> Sum { amount(stream, :dry).plus(amount(stream, :water)) }

pub fn percentage(part: Sum, take whole: Sum) -> Quotient {
  Quotient { part: part.times(Integer.from_int(100)), whole }
}

// Returns what a reading of this kind measures.
pub fn measured(sheet: Sheet, stream: Size, kind: Kind) -> Quotient {
  match kind {
    :weight => Quotient { part: weight(stream), whole: kilogram(sheet) }
    :moisture => percentage(amount(stream, :water), weight(stream))
  }
}

// Returns what enters each step, less what leaves it.
fn gains(sheet: Sheet, matter: Matter) -> List<Sum> {
  var sums = List.filled(sheet.steps.size, Sum.zero())
  for at, stream in sheet.streams {
    if stream.to is some(step) { sums[step] = sums[step].plus(amount(at, matter)) }
    if stream.from is some(step) { sums[step] = sums[step].minus(amount(at, matter)) }
  }

  sums
}

// Returns the flows that the steps and these readings allow, or none if the readings conflict.
pub fn possible_flows(sheet: Sheet, readings: [Reading]) -> Cone? {
  claim if result is some(flows) { audit.fits(sheet, readings, flows.inside) }

  var equations = Equations(2 * sheet.streams.size + 1)
  for reading in readings {
    equations.add(measured(sheet, reading.stream, reading.kind).excess_over(reading.value))
  }

  for gain in gains(sheet, :dry) + gains(sheet, :water) { equations.add(gain) }

  flows = Cone(equations)
  has_empty_sample = readings.any(reading => {
    sheet.is_sample(reading) and weight(reading.stream).at(flows.inside).is_zero()
  })

  if has_empty_sample or kilogram(sheet).at(flows.inside).is_zero() { return none }
  if not audit.passes(sheet, readings, flows.inside) {
    panic("the solver's flow doesn't fit the sheet")
  }

  flows
}

// Every known figure is read from one flow, and that flow has passed the audit.
pub type Solution { pub readonly sheet: Sheet, pub readonly flows: Cone }
  claim audit.fits(@sheet, @sheet.readings, @flows.inside)

// Returns none if the sheet's readings conflict.
pub fn solve(sheet: Sheet) -> Solution? {
  claim if result is some(solution) { solution.sheet == sheet }

  flows = try possible_flows(sheet, sheet.readings)
  Solution { sheet, flows }
}

pub fn Solution.figure(self, stream: Size, kind: Kind) -> Figure {
  @flows.figure(measured(@sheet, stream, kind))
}

pub fn Solution.in_kilograms(self, sum: Sum) -> Figure {
  @flows.figure(Quotient { part: sum, whole: kilogram(@sheet) })
}
