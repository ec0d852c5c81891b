// Balances dry matter and water at every step of a sheet, all at once, so that loops need no
// special care. The variables are laid out as audit.stet describes.
import big { Integer }
import ./audit {
  Matter, entering, fits, has_figure, keeps, kilogram_in, leaving, part_and_whole, whole_amount,
}
import ./cone { Cone, Figure, Quotient, is_allowed, solves }
import ./corner { Corner }
import ./linear { Equations, Sum, Values, values_of }
import ./ranges { Ranges }
import ./ratio { Ratio }
import ./settled { Settled }
import ./sheet { Kind, Reading, Sheet, Stream }

pub fn kilogram(sheet: Sheet) -> Sum {
  claim every flow: List<Integer> {
    if flow.size == 2 * sheet.streams.size + 1 { result.value(flow) == kilogram_in(flow) }
  }

  Sum.of(2 * sheet.streams.size)
}

pub fn amount(stream: Size, matter: Matter) -> Sum {
  claim every flow: List<Integer> { result.value(flow) == audit.amount(flow, stream, matter) }

  Sum.of(audit.position(stream, matter))
}

pub fn weight(stream: Size) -> Sum {
  claim every flow: List<Integer> { result.value(flow) == whole_amount(flow, stream) }

  amount(stream, :dry).plus(amount(stream, :water))
}

pub fn percentage(part: Sum, take whole: Sum) -> Quotient {
  Quotient { part: part.times(Integer.from_int(100)), whole }
}

// Returns what a reading of this kind measures.
pub fn measured(sheet: Sheet, stream: Size, kind: Kind) -> Quotient {
  claim every flow: List<Integer> {
    if flow.size == 2 * sheet.streams.size + 1 {
      every value: Ratio {
        result.equals(value, flow) == has_figure(flow, stream, kind, value)
      }
    }
  }

  claim every flow: List<Integer> {
    if flow.size == 2 * sheet.streams.size + 1 {
      (result.part.value(flow), result.whole.value(flow)) == part_and_whole(flow, stream, kind)
    }
  }

  match kind {
    :weight => Quotient { part: weight(stream), whole: kilogram(sheet) }
    :moisture => percentage(amount(stream, :water), weight(stream))
  }
}

spec fn are_gains(sums: [Sum], streams: [Stream], count: Int, matter: Matter) -> Bool {
  every flow: List<Integer> {
    every step, sum in sums {
      sum.value(flow)
        == entering(streams, count, flow, step, matter)
          - leaving(streams, count, flow, step, matter)
    }
  }
}

// Returns what enters each step, less what leaves it.
fn gains(sheet: Sheet, matter: Matter) -> List<Sum> {
  claim result.size == sheet.steps.size
  claim are_gains(result, sheet.streams, sheet.streams.size, matter)

  var sums = List.filled(sheet.steps.size, Sum.zero())
  for at, stream in sheet.streams {
    if stream.to is some(step) { sums[step] = sums[step].plus(amount(at, matter)) }
    if stream.from is some(step) { sums[step] = sums[step].minus(amount(at, matter)) }
  }

  sums
}

// Returns what goes into a step and what comes out.
fn step_sums(sheet: Sheet, step: Size, matter: Matter) -> (Sum, Sum) {
  claim every flow: List<Integer> {
    result.0.value(flow) == entering(sheet.streams, sheet.streams.size, flow, step, matter)
      and result.1.value(flow) == leaving(sheet.streams, sheet.streams.size, flow, step, matter)
  }

  var input = Sum.zero(), output = Sum.zero()
  for at, stream in sheet.streams {
    invariant every flow: List<Integer> {
      input.value(flow) == entering(sheet.streams, at, flow, step, matter)
        and output.value(flow) == leaving(sheet.streams, at, flow, step, matter)
    }

    if stream.to == step { input = input.plus(amount(at, matter)) }
    if stream.from == step { output = output.plus(amount(at, matter)) }
  }

  (input, output)
}

// Whether every possible flow solves these equations.
pub spec fn allows_all(equations: Equations, sheet: Sheet, readings: [Reading]) -> Bool {
  every flow: List<Integer> {
    if fits(sheet, readings, flow) { equations.hold(values_of(flow)) }
  }
}

// Whether every possible flow is in the cone.
pub spec fn covers_all(flows: Cone, sheet: Sheet, readings: [Reading]) -> Bool {
  every flow: List<Integer> {
    if fits(sheet, readings, flow) { flows.covers(flow) }
  }
}

fn equations_of(sheet: Sheet, readings: [Reading]) -> Equations {
  claim result.rows.size == 2 * sheet.streams.size + 1 and allows_all(result, sheet, readings)

  var equations = Equations(2 * sheet.streams.size + 1)
  for reading in readings {
    if not reading.margin.is_zero() { continue }
    quotient = measured(sheet, reading.stream, reading.kind)
    prove every flow: List<Integer> {
      if fits(sheet, readings, flow) { quotient.equals(reading.value, flow) }
    } by {
      reading.value.is_exact_without(
        reading.margin,
        quotient.part.value(flow),
        quotient.whole.value(flow),
      )
    }

    equations.add(quotient.excess_over(reading.value))
  }

  for matter in Matter.all {
    invariant allows_all(equations, sheet, readings)

    for gain in gains(sheet, matter) { equations.add(gain) }
  }

  equations
}

spec fn are_kept_by_all(limits: [Sum], sheet: Sheet, readings: [Reading]) -> Bool {
  every flow: List<Integer> {
    if fits(sheet, readings, flow) {
      every limit in limits { limit.value(flow) >= 0 }
    }
  }
}

// A reading that has a margin gives two limits in place of an equation.
fn limits_of(sheet: Sheet, readings: [Reading]) -> List<Sum> {
  claim are_kept_by_all(result, sheet, readings)

  var limits = List<Sum>()
  for reading in readings {
    if reading.margin.is_zero() { continue }
    quotient = measured(sheet, reading.stream, reading.kind)
    limits.extend(quotient.limits(reading.value, reading.margin))
  }

  limits
}

fn is_always_empty(flows: Cone, stream: Size) -> Bool {
  claim every flow: List<Integer> {
    if result and flows.covers(flow) { whole_amount(flow, stream) == 0 }
  }

  flows.inside[audit.position(stream, :dry)].is_zero()
    and flows.inside[audit.position(stream, :water)].is_zero()
}

// Returns the flows that the steps and these readings allow, or none if the readings conflict.
pub fn possible_flows(sheet: Sheet, readings: [Reading]) -> Cone? {
  claim match result {
    some(flows) => fits(sheet, readings, flows.inside) and covers_all(flows, sheet, readings)
    none => audit.is_impossible(sheet, readings)
  }

  flows = Cone(equations_of(sheet, readings), limits_of(sheet, readings))
  if kilogram(sheet).at(flows.inside).is_zero() { return none }
  for reading in readings {
    if sheet.is_sample(reading) and is_always_empty(flows, reading.stream) { return none }
  }

  if not audit.passes(sheet, readings, flows.inside) {
    panic("the solver's flow doesn't fit the sheet")
  }

  flows
}

pub fn first_corner(sheet: Sheet, flows: Cone) -> Corner { Corner(flows, 2 * sheet.streams.size) }

// `flows` has one flow that passed the audit, and equations that every other possible flow solves.
pub type Solution {
  pub readonly sheet: Sheet,
  pub readonly flows: Cone,
  pub readonly settled: Settled,
  ranges: Ranges,
}
  claim fits(@sheet, @sheet.readings, @flows.inside)
  claim covers_all(@flows, @sheet, @sheet.readings)
  claim every values: Values {
    if solves(values, @flows.equations) { @ranges.covers(values) }
  }

// Returns none if the sheet's readings conflict.
pub fn solve(sheet: Sheet) -> Solution? {
  claim if result is some(solution) { solution.sheet == sheet }
  claim (result is none) == audit.is_impossible(sheet, sheet.readings)

  flows = try possible_flows(sheet, sheet.readings)
  loose = sheet.readings
    .filter(reading => not reading.margin.is_zero())
    .map(reading => measured(sheet, reading.stream, reading.kind))
  settled = Settled(flows, loose)
  likely = if loose.is_empty() { [] } else { tabled_figures(sheet) }
  ranged = likely.filter(quotient => flows.figure(quotient) == :unknown and settled.has(quotient))
  ranges = Ranges(first_corner(sheet, flows), ranged)
  Solution { sheet, flows, settled, ranges }
}

// Returns the figures of the streams and the steps, with like ones together.
fn tabled_figures(sheet: Sheet) -> List<Quotient> {
  var figures = List<Quotient>(), sums = List<Sum>()
  for kind in Kind.all {
    for stream in 0..sheet.streams.size { figures.push(measured(sheet, stream, kind)) }
  }

  for stream in 0..sheet.streams.size { sums.push(amount(stream, :dry)) }
  for matter in Matter.all {
    for step in 0..sheet.steps.size {
      (input, output) = step_sums(sheet, step, matter)
      sums.extend([input, output])
    }
  }

  figures + sums.map(part => Quotient { part, whole: kilogram(sheet) })
}

pub spec fn Solution.allows(self, flow: [Integer]) -> Bool { fits(@sheet, @sheet.readings, flow) }

// Returns the quotient's one value, or else its range if it's settled and has an upper limit.
pub fn Solution.figure_of(self, quotient: Quotient) -> Figure {
  claim (result == :undefined) == (quotient.whole.value(@flows.inside) == 0)
  claim every flow: List<Integer> {
    if @allows(flow) {
      result.admits(quotient.part.value(flow), quotient.whole.value(flow))
    }
  }

  figure = @flows.figure(quotient)
  if figure != :unknown or not @settled.has(quotient) { return figure }

  proof @flows.keeps(quotient)
  @ranges.of(quotient)
}

pub fn Solution.figure(self, stream: Size, kind: Kind) -> Figure {
  // A known figure is that of the audited flow, where all the steps balance at once.
  claim if result is :known(value) {
    has_figure(@flows.inside, stream, kind, value)
      and (kind == :weight or whole_amount(@flows.inside, stream) > 0)
  }

  // Nothing is guessed: no possible flow has another value.
  claim if result is :known(value) {
    every flow: List<Integer> {
      if @allows(flow) { has_figure(flow, stream, kind, value) }
    }
  }

  // Every value that the figures and their margins allow is inside the range.
  claim every flow: List<Integer> {
    if @allows(flow) {
      result.admits(part_and_whole(flow, stream, kind).0, part_and_whole(flow, stream, kind).1)
    }
  }

  // Only a stream that has to be empty goes without a water figure.
  claim if result == :undefined {
    kind == :moisture and every flow: List<Integer> {
      if @allows(flow) { whole_amount(flow, stream) == 0 }
    }
  }

  @figure_of(measured(@sheet, stream, kind))
}

pub fn Solution.dry_matter(self, stream: Size) -> Figure {
  claim every flow: List<Integer> {
    if @allows(flow) {
      result.admits(audit.amount(flow, stream, :dry), kilogram_in(flow))
    }
  }

  @in_kilograms(amount(stream, :dry))
}

// Returns what goes into a step and what comes out, each added up on its own.
pub fn Solution.step_totals(self, step: Size, matter: Matter) -> (Figure, Figure) {
  require step < @sheet.steps.size

  spec streams = @sheet.streams
  claim every flow: List<Integer> {
    if @allows(flow) {
      result.0.admits(entering(streams, streams.size, flow, step, matter), kilogram_in(flow))
    }
  }

  claim every flow: List<Integer> {
    if @allows(flow) {
      result.1.admits(leaving(streams, streams.size, flow, step, matter), kilogram_in(flow))
    }
  }

  // No step is shown with a loss or a gain, however small.
  claim if result is (:known(input), :known(output)) {
    input.is_quotient(output.numerator.value(), output.denominator.value())
  }

  (input, output) = step_sums(@sheet, step, matter)

  // The audited flow balances, so two totals that are both known are equal.
  spec inside = @flows.inside
  prove @allows(inside) and input.value(inside) == output.value(inside)

  (@in_kilograms(input), @in_kilograms(output))
}

fn Solution.in_kilograms(self, sum: Sum) -> Figure {
  claim every flow: List<Integer> {
    if @allows(flow) { result.admits(sum.value(flow), kilogram_in(flow)) }
  }

  @figure_of(Quotient { part: sum, whole: kilogram(@sheet) })
}
