// Finds the readings that can't all be true. It never picks which of them is wrong.
//
// A clash is a list of such readings. It becomes a Conflict once each of them has been given what
// the others allow. A group is always a group of steps, as in groups.stet.
import big { Integer }
import ./audit { fits, has_figure, is_impossible, whole_amount }
import ./balance { Solution, first_corner, measured, possible_flows }
import ./corner { Side }
import ./groups { unbalanced_weights }
import ./ratio { Ratio }
import ./sheet { Reading, Sheet }

// What the other readings of a conflict allow for one of them.
pub type Allowed = exactly(Ratio) | at_most(Ratio) | at_least(Ratio) | empty_stream

pub data Suspect { reading: Reading, allowed: Allowed }

// These readings disagree, and would agree without any one of them.
pub data Conflict { suspects: List<Suspect> }

spec fn Conflict.readings(self) -> [Reading] { @suspects.map(suspect => suspect.reading) }

spec fn are_among(few: [Reading], readings: [Reading]) -> Bool {
  every reading in few { readings.has(reading) }
}

// Whether each step whose figures can't all be true has a conflict among them, and likewise each
// group of steps whose weights were found not to add up.
spec fn hides_none(sheet: Sheet, conflicts: [Conflict]) -> Bool {
  every step in 0..sheet.steps.size { is_listed(sheet, conflicts, around(sheet, step)) }
    and if unbalanced_weights(sheet) returns unbalanced {
      every weights in unbalanced { is_listed(sheet, conflicts, weights) }
    }
}

spec fn is_listed(sheet: Sheet, conflicts: [Conflict], readings: [Reading]) -> Bool {
  not is_impossible(sheet, readings)
    or any conflict in conflicts { are_among(conflict.readings(), readings) }
}

// Whether these are readings of the sheet, and can't all be true.
spec fn is_clash(sheet: Sheet, clash: [Reading]) -> Bool {
  is_impossible(sheet, clash) and are_among(clash, sheet.readings)
}

// If some of these readings can't all be true, then nor can all of them.
proof fn spreads(sheet: Sheet, clash: [Reading], readings: [Reading]) {
  require are_among(clash, readings)

  claim if is_impossible(sheet, clash) { is_impossible(sheet, readings) }
}

// Whether the rest of the clash agree, and allow what the suspect says. Limits are only tested.
spec fn is_explained(sheet: Sheet, clash: [Reading], suspect: Suspect) -> Bool {
  reading = suspect.reading
  others = clash.filter(other => other != reading)
  not is_impossible(sheet, others) and every flow: List<Integer> {
    if fits(sheet, others, flow) {
      match suspect.allowed {
        :exactly(value) => has_figure(flow, reading.stream, reading.kind, value)
        :empty_stream => whole_amount(flow, reading.stream) == 0
        :at_most(_) | :at_least(_) => true
      }
    }
  }
}

pub fn find_conflicts(sheet: Sheet) -> List<Conflict> {
  claim result.is_empty() == not is_impossible(sheet, sheet.readings)
  claim every conflict in result {
    is_clash(sheet, conflict.readings())
      and every each in conflict.suspects { is_explained(sheet, conflict.readings(), each) }
  }

  claim hides_none(sheet, result)

  // The readings that aren't in any of the conflicts agree with each other.
  claim not is_impossible(
    sheet,
    sheet.readings.filter(reading => not result.any(conflict => conflict.readings().has(reading))),
  )

  clashes = find_clashes(sheet)
  prove if not clashes.is_empty() { is_impossible(sheet, sheet.readings) } by {
    spreads(sheet, clashes[0], sheet.readings)
  }

  clashes.map(clash => explained(sheet, clash))
}

// Returns the conflicts that a solved sheet would have with no margins.
pub fn find_gaps(solution: Solution) -> List<Conflict> {
  // A margin never hides a loss.
  claim if solution.sheet.without_margins() returns written {
    result.is_empty() == not is_impossible(written, written.readings)
      and hides_none(written, result)
  }

  exact = solution.sheet.without_margins()
  if exact == solution.sheet or agree(exact, exact.readings) { [] } else { find_conflicts(exact) }
}

spec fn outside_clashes(readings: [Reading], clashes: [List<Reading>]) -> [Reading] {
  readings.filter(reading => not clashes.any(clash => clash.has(reading)))
}

spec fn has_clash_among(clashes: [List<Reading>], readings: [Reading]) -> Bool {
  any clash in clashes { are_among(clash, readings) }
}

fn find_clashes(sheet: Sheet) -> List<List<Reading>> {
  claim every clash in result { is_clash(sheet, clash) }
  claim not is_impossible(sheet, outside_clashes(sheet.readings, result))
  claim every step in 0..sheet.steps.size {
    if is_impossible(sheet, around(sheet, step)) { has_clash_among(result, around(sheet, step)) }
  }

  claim if unbalanced_weights(sheet) returns unbalanced {
    every weights in unbalanced {
      if is_impossible(sheet, weights) { has_clash_among(result, weights) }
    }
  }

  // Look around each step first. That gives the clashes that are easiest to follow, and finds both
  // of two neighbouring losses, which share a reading.
  var clashes = List<List<Reading>>()
  for step in 0..sheet.steps.size {
    invariant every clash in clashes { is_clash(sheet, clash) }
    invariant every done in 0..step {
      if is_impossible(sheet, around(sheet, done)) { has_clash_among(clashes, around(sheet, done)) }
    }

    add_clashes(edit clashes, sheet, around(sheet, step))
  }

  // These are for the last search. They're picked before the groups are searched, so that they
  // still have the weights in a group's clash. Water figures may disagree only given those weights,
  // and without them a small loss in the group would hide that.
  rest = sheet.readings.filter(reading => not clashes.any(clash => clash.has(reading)))

  // Then look among the weights around each group, which may share a reading as steps do.
  for weights in unbalanced_weights(sheet) {
    invariant every clash in clashes { is_clash(sheet, clash) }

    add_clashes(edit clashes, sheet, weights)
  }

  // Last, look for what only shows across the whole sheet.
  add_clashes(edit clashes, sheet, rest)
  proof spreads(sheet, outside_clashes(sheet.readings, clashes), outside_clashes(rest, clashes))
  clashes
}

// Returns the readings on the arrows into and out of a step.
fn around(sheet: Sheet, step: Int) -> List<Reading> {
  sheet.readings.filter(reading => {
    stream = sheet.streams[reading.stream]
    stream.from == step or stream.to == step
  })
}

// Adds the clashes among these readings, unless they're listed already.
fn add_clashes(edit clashes: List<List<Reading>>, sheet: Sheet, readings: [Reading]) {
  claim every clash in old clashes { clashes.has(clash) }
  claim every clash in clashes {
    (old clashes).has(clash) or (is_impossible(sheet, clash) and are_among(clash, readings))
  }

  claim not is_impossible(sheet, outside_clashes(readings, clashes))
  claim if is_impossible(sheet, readings) { has_clash_among(clashes, readings) }

  found = separate_clashes(sheet, readings)
  for clash in found { clashes.push_unique(clash) }
  prove every clash in found { clashes.has(clash) }
  proof spreads(sheet, outside_clashes(readings, clashes), outside_clashes(readings, found))
}

fn agree(sheet: Sheet, readings: [Reading]) -> Bool {
  claim result == not is_impossible(sheet, readings)

  possible_flows(sheet, readings) is not none
}

// Takes out one clash after another, until the rest agree.
fn separate_clashes(sheet: Sheet, take readings: List<Reading>) -> List<List<Reading>> {
  claim every clash in result {
    is_impossible(sheet, clash) and every reading in clash { (old readings).has(reading) }
  }

  claim not is_impossible(sheet, outside_clashes(old readings, result))

  var clashes = List<List<Reading>>()
  while not agree(sheet, readings) {
    invariant every reading in readings { (old readings).has(reading) }
    invariant every reading in old readings {
      readings.has(reading) or clashes.any(clash => clash.has(reading))
    }

    clash = needed_for_clash(sheet, [], readings)
    readings.retain(reading => not clash.has(reading))
    clashes.push(clash)
  }

  clashes
}

// Given that `kept` and `candidates` clash, returns just enough of the candidates for that, by
// halves (Junker's QuickXplain).
fn needed_for_clash(sheet: Sheet, kept: [Reading], candidates: [Reading]) -> List<Reading> {
  claim every reading in result { candidates.has(reading) }
  claim if is_impossible(sheet, kept + candidates) { is_impossible(sheet, kept + result) }

  if not agree(sheet, kept) { return [] }
  if candidates.size <= 1 { return copy candidates }

  middle = candidates.size / 2
  late = needed_for_clash(sheet, kept + candidates[..middle], candidates[middle..])
  needed_for_clash(sheet, kept + late, candidates[..middle]) + late
}

fn explained(sheet: Sheet, clash: [Reading]) -> Conflict {
  claim result.readings() == clash
  claim every each in result.suspects { is_explained(sheet, clash, each) }

  Conflict { suspects: clash.map(reading => suspect(sheet, clash, reading)) }
}

fn suspect(sheet: Sheet, clash: [Reading], reading: Reading) -> Suspect {
  claim result.reading == reading and is_explained(sheet, clash, result)

  flows = possible_flows(sheet, clash.filter(other => other != reading))
    else panic("a conflict needs every one of its readings")
  quotient = measured(sheet, reading.stream, reading.kind)
  allowed: Allowed = match flows.figure(quotient) {
    :known(value) => :exactly(value)
    :undefined => :empty_stream
    :unknown | :range(_, _) => {
      typical = quotient.at(flows.inside) else panic("an unknown figure is defined")
      side: Side = if typical.compare(reading.value) < 0 { :high } else { :low }
      var corner = first_corner(sheet, flows)
      limit = corner.extreme(quotient, side) else panic("the figure stops short of the reading")
      if side == :high { :at_most(limit) } else { :at_least(limit) }
    }
  }

  Suspect { reading, allowed }
}
