// Checks the solver's answer against the sheet itself, without using the solver's equations.
//
// A flow is a list of whole numbers: each stream's dry matter and then its water, and last of all
// the number that stands for one kilogram.
import big { Integer }
import ./ratio { Ratio }
import ./sheet { Kind, Reading, Sheet, Stream }

pub type Matter = dry | water

pub fn position(stream: Size, matter: Matter) -> Int { 2 * stream + Int(matter) }

pub spec fn amount(flow: [Integer], stream: Int, matter: Matter) -> Int {
  at = if matter == :dry { 2 * stream } else { 2 * stream + 1 }
  if 0 <= at < flow.size { flow[at].value() } else { 0 }
}

pub spec fn whole_amount(flow: [Integer], stream: Int) -> Int {
  amount(flow, stream, :dry) + amount(flow, stream, :water)
}

// The total that the first `count` streams bring into a step.
pub spec fn entering(
  streams: [Stream],
  count: Int,
  flow: [Integer],
  step: Int,
  matter: Matter,
) -> Int {
  if not 0 < count <= streams.size { return 0 }
  enters = streams[count - 1].to is some(to) and to == step
  last = if enters { amount(flow, count - 1, matter) } else { 0 }
  entering(streams, count - 1, flow, step, matter) + last
}

pub spec fn leaving(
  streams: [Stream],
  count: Int,
  flow: [Integer],
  step: Int,
  matter: Matter,
) -> Int {
  if not 0 < count <= streams.size { return 0 }
  leaves = streams[count - 1].from is some(from) and from == step
  last = if leaves { amount(flow, count - 1, matter) } else { 0 }
  leaving(streams, count - 1, flow, step, matter) + last
}

spec fn is_conserved(streams: [Stream], flow: [Integer], step: Int, matter: Matter) -> Bool {
  entering(streams, streams.size, flow, step, matter)
    == leaving(streams, streams.size, flow, step, matter)
}

pub spec fn kilogram_in(flow: [Integer]) -> Int { flow.last()?.value() else 0 }

// Whether a stream has this weight or water figure. An empty stream has any water figure.
pub spec fn has_figure(flow: [Integer], stream: Int, kind: Kind, value: Ratio) -> Bool {
  weight = whole_amount(flow, stream)
  match kind {
    :weight => value.is_quotient(weight, kilogram_in(flow))
    :moisture => value.is_quotient(100 * amount(flow, stream, :water), weight)
  }
}

// A stream's weight or water figure is the first of these over the second.
pub spec fn part_and_whole(flow: [Integer], stream: Int, kind: Kind) -> (Int, Int) {
  weight = whole_amount(flow, stream)
  match kind {
    :weight => (weight, kilogram_in(flow))
    :moisture => (100 * amount(flow, stream, :water), weight)
  }
}

// Whether a stream's weight or water figure is within the reading's margin of it, ends included.
pub spec fn keeps(flow: [Integer], reading: Reading) -> Bool {
  (part, whole) = part_and_whole(flow, reading.stream, reading.kind)
  reading.value.is_within(reading.margin, part, whole)
}

// A water figure below 100% was taken from a sample, unless its stream is weighed at 0 kg.
pub spec fn needs_material(sheet: Sheet, reading: Reading) -> Bool {
  reading.kind == :moisture
    and reading.value.numerator.value() != 100 * reading.value.denominator.value()
    and not any other in sheet.readings {
      other.stream == reading.stream
        and other.kind == :weight
        and other.value.numerator.value() == 0
    }
}

// What it means for a flow to be possible, given some of the sheet's readings. The claims about
// figures and conflicts all rest on this, so it's written from NOTES.md and uses none of the code.
pub spec fn fits(sheet: Sheet, readings: [Reading], flow: [Integer]) -> Bool {
  flow.size == 2 * sheet.streams.size + 1
    and kilogram_in(flow) > 0
    and every value in flow { value.value() >= 0 }
    and every step in 0..sheet.steps.size {
      is_conserved(sheet.streams, flow, step, :dry)
        and is_conserved(sheet.streams, flow, step, :water)
    }
    and every reading in readings {
      keeps(flow, reading)
        and (not needs_material(sheet, reading) or whole_amount(flow, reading.stream) != 0)
    }
}

// Whether these readings can't all be true.
pub spec fn is_impossible(sheet: Sheet, readings: [Reading]) -> Bool {
  every flow: List<Integer> { not fits(sheet, readings, flow) }
}

fn step_balances(streams: [Stream], flow: [Integer], step: Size, matter: Matter) -> Bool {
  claim result == is_conserved(streams, flow, step, matter)

  var gain = Integer.from_int(0)
  for at, stream in streams {
    invariant gain.value()
      == entering(streams, at, flow, step, matter) - leaving(streams, at, flow, step, matter)

    if stream.to == step { gain = gain.add(flow[position(at, matter)]) }
    if stream.from == step { gain = gain.sub(flow[position(at, matter)]) }
  }

  gain.is_zero()
}

fn matches(reading: Reading, flow: [Integer]) -> Bool {
  claim result == keeps(flow, reading)

  kilogram = flow[flow.size - 1]
  water = flow[position(reading.stream, :water)]
  weight = flow[position(reading.stream, :dry)].add(water)
  (part, whole) = match reading.kind {
    :weight => (weight, copy kilogram)
    :moisture => (water.mul_int(100), weight)
  }

  Reading { value, margin, .. } = reading
  error = part.mul(value.denominator).sub(value.numerator.mul(whole)).mul(margin.denominator)
  error.abs().compare(whole.mul(margin.numerator.mul(value.denominator))) <= 0
}

fn is_empty_sample(sheet: Sheet, reading: Reading, flow: [Integer]) -> Bool {
  claim result == (needs_material(sheet, reading) and whole_amount(flow, reading.stream) == 0)

  dry = flow[position(reading.stream, :dry)]
  dry.add(flow[position(reading.stream, :water)]).is_zero() and sheet.is_sample(reading)
}

fn is_negative(number: Integer) -> Bool {
  claim result == (number.value() < 0)

  number.compare(Integer.from_int(0)) < 0
}

// Whether every step balances, every reading is kept within its margin, no sample is of an empty
// stream, and no amount is negative.
pub fn passes(sheet: Sheet, readings: [Reading], flow: [Integer]) -> Bool {
  claim result == fits(sheet, readings, flow)

  if flow.size != 2 * sheet.streams.size + 1 { return false }
  if flow[flow.size - 1].sign() <= 0 or flow.any(is_negative) { return false }

  for step in 0..sheet.steps.size {
    if not step_balances(sheet.streams, flow, step, :dry) { return false }
    if not step_balances(sheet.streams, flow, step, :water) { return false }
  }

  readings.all(reading => matches(reading, flow) and not is_empty_sample(sheet, reading, flow))
}
