// Finds the readings that can't all be true. It never picks which of them is wrong.
import big { Integer }
import ./audit { fits, has_figure, is_impossible, whole_amount }
import ./balance { Solution, first_corner, measured, possible_flows }
import ./corner { Side }
import ./groups { unbalanced_weights }
import ./ratio { Ratio }
import ./sheet { Reading, Sheet }

// What the other readings of a conflict allow for one of them.
pub type Allowed = exactly(Ratio) | at_most(Ratio) | at_least(Ratio) | empty_stream

pub data Suspect { reading: Reading, allowed: Allowed }

// These readings disagree, and would agree without any one of them.
pub data Conflict { suspects: List<Suspect> }

spec fn Conflict.readings(self) -> [Reading] { @suspects.map(suspect => suspect.reading) }

spec fn are_among(group: [Reading], readings: [Reading]) -> Bool {
  every reading in group { readings.has(reading) }
}

// Whether each step whose figures can't all be true has a conflict among them, and likewise each
// group of steps whose weights were found not to add up.
spec fn hides_none(sheet: Sheet, conflicts: [Conflict]) -> Bool {
  every step in 0..sheet.steps.size { is_listed(sheet, conflicts, around(sheet, step)) }
    and if unbalanced_weights(sheet) returns unbalanced {
      every weights in unbalanced { is_listed(sheet, conflicts, weights) }
    }
}

spec fn is_listed(sheet: Sheet, conflicts: [Conflict], readings: [Reading]) -> Bool {
  not is_impossible(sheet, readings)
    or any conflict in conflicts { are_among(conflict.readings(), readings) }
}

// Whether these are readings of the sheet, and can't all be true.
spec fn is_conflict(sheet: Sheet, group: [Reading]) -> Bool {
  is_impossible(sheet, group) and are_among(group, sheet.readings)
}

// If some of these readings can't all be true, then nor can all of them.
proof fn spreads(sheet: Sheet, group: [Reading], readings: [Reading]) {
  require are_among(group, readings)

  claim if is_impossible(sheet, group) { is_impossible(sheet, readings) }
}

// Whether the rest of the group agree, and allow what the suspect says. Limits are only tested.
spec fn is_explained(sheet: Sheet, group: [Reading], suspect: Suspect) -> Bool {
  reading = suspect.reading
  others = group.filter(other => other != reading)
  not is_impossible(sheet, others) and every flow: List<Integer> {
    if fits(sheet, others, flow) {
      match suspect.allowed {
        :exactly(value) => has_figure(flow, reading.stream, reading.kind, value)
        :empty_stream => whole_amount(flow, reading.stream) == 0
        :at_most(_) | :at_least(_) => true
      }
    }
  }
}

pub fn find_conflicts(sheet: Sheet) -> List<Conflict> {
  claim result.is_empty() == not is_impossible(sheet, sheet.readings)
  claim every conflict in result {
    is_conflict(sheet, conflict.readings())
      and every each in conflict.suspects { is_explained(sheet, conflict.readings(), each) }
  }

  claim hides_none(sheet, result)

  // The readings that aren't in any of the conflicts agree with each other.
  claim not is_impossible(
    sheet,
    sheet.readings.filter(reading => not result.any(conflict => conflict.readings().has(reading))),
  )

  groups = conflicting_groups(sheet)
  prove if not groups.is_empty() { is_impossible(sheet, sheet.readings) } by {
    spreads(sheet, groups[0], sheet.readings)
  }

  groups.map(group => explained(sheet, group))
}

// Returns the conflicts that a solved sheet would have with no margins.
pub fn find_gaps(solution: Solution) -> List<Conflict> {
  // A margin never hides a loss.
  claim if solution.sheet.without_margins() returns written {
    result.is_empty() == not is_impossible(written, written.readings)
      and hides_none(written, result)
  }

  exact = solution.sheet.without_margins()
  if exact == solution.sheet or agree(exact, exact.readings) { [] } else { find_conflicts(exact) }
}

spec fn ungrouped(readings: [Reading], groups: [List<Reading>]) -> [Reading] {
  readings.filter(reading => not groups.any(group => group.has(reading)))
}

spec fn has_group_among(groups: [List<Reading>], readings: [Reading]) -> Bool {
  any group in groups { are_among(group, readings) }
}

fn conflicting_groups(sheet: Sheet) -> List<List<Reading>> {
  claim every group in result { is_conflict(sheet, group) }
  claim not is_impossible(sheet, ungrouped(sheet.readings, result))
  claim every step in 0..sheet.steps.size {
    if is_impossible(sheet, around(sheet, step)) { has_group_among(result, around(sheet, step)) }
  }

  claim if unbalanced_weights(sheet) returns unbalanced {
    every weights in unbalanced {
      if is_impossible(sheet, weights) { has_group_among(result, weights) }
    }
  }

  // Look around each step first. That gives the groups that are easiest to follow, and finds both
  // of two neighbouring losses, which share a reading.
  var groups = List<List<Reading>>()
  for step in 0..sheet.steps.size {
    invariant every group in groups { is_conflict(sheet, group) }
    invariant every done in 0..step {
      if is_impossible(sheet, around(sheet, done)) { has_group_among(groups, around(sheet, done)) }
    }

    add_groups(edit groups, sheet, around(sheet, step))
  }

  // Then look around the steps that only unweighed arrows join, for the same reason. What's found
  // there stays among the rest, or a small loss could hide a large gap in the water figures.
  rest = sheet.readings.filter(reading => not groups.any(group => group.has(reading)))
  for weights in unbalanced_weights(sheet) {
    invariant every group in groups { is_conflict(sheet, group) }

    add_groups(edit groups, sheet, weights)
  }

  add_groups(edit groups, sheet, rest)
  proof spreads(sheet, ungrouped(sheet.readings, groups), ungrouped(rest, groups))
  groups
}

// Returns the readings on the arrows into and out of a step.
fn around(sheet: Sheet, step: Int) -> List<Reading> {
  sheet.readings.filter(reading => {
    stream = sheet.streams[reading.stream]
    stream.from == step or stream.to == step
  })
}

// Adds the conflicting groups among these readings, unless they're listed already.
fn add_groups(edit groups: List<List<Reading>>, sheet: Sheet, readings: [Reading]) {
  claim every group in old groups { groups.has(group) }
  claim every group in groups {
    (old groups).has(group) or (is_impossible(sheet, group) and are_among(group, readings))
  }

  claim not is_impossible(sheet, ungrouped(readings, groups))
  claim if is_impossible(sheet, readings) { has_group_among(groups, readings) }

  found = separate_groups(sheet, readings)
  for group in found { groups.push_unique(group) }
  prove every group in found { groups.has(group) }
  proof spreads(sheet, ungrouped(readings, groups), ungrouped(readings, found))
}

fn agree(sheet: Sheet, readings: [Reading]) -> Bool {
  claim result == not is_impossible(sheet, readings)

  possible_flows(sheet, readings) is not none
}

// Takes out one conflicting group after another, until the rest agree.
fn separate_groups(sheet: Sheet, take readings: List<Reading>) -> List<List<Reading>> {
  claim every group in result {
    is_impossible(sheet, group) and every reading in group { (old readings).has(reading) }
  }

  claim not is_impossible(sheet, ungrouped(old readings, result))

  var groups = List<List<Reading>>()
  while not agree(sheet, readings) {
    invariant every reading in readings { (old readings).has(reading) }
    invariant every reading in old readings {
      readings.has(reading) or groups.any(group => group.has(reading))
    }

    group = needed_for_conflict(sheet, [], readings)
    readings.retain(reading => not group.has(reading))
    groups.push(group)
  }

  groups
}

// Given that `kept` and `candidates` conflict, returns just enough of the candidates for that, by
// halves (Junker's QuickXplain).
fn needed_for_conflict(sheet: Sheet, kept: [Reading], candidates: [Reading]) -> List<Reading> {
  claim every reading in result { candidates.has(reading) }
  claim if is_impossible(sheet, kept + candidates) { is_impossible(sheet, kept + result) }

  if not agree(sheet, kept) { return [] }
  if candidates.size <= 1 { return copy candidates }

  middle = candidates.size / 2
  late = needed_for_conflict(sheet, kept + candidates[..middle], candidates[middle..])
  needed_for_conflict(sheet, kept + late, candidates[..middle]) + late
}

fn explained(sheet: Sheet, group: [Reading]) -> Conflict {
  claim result.readings() == group
  claim every each in result.suspects { is_explained(sheet, group, each) }

  Conflict { suspects: group.map(reading => suspect(sheet, group, reading)) }
}

fn suspect(sheet: Sheet, group: [Reading], reading: Reading) -> Suspect {
  claim result.reading == reading and is_explained(sheet, group, result)

  flows = possible_flows(sheet, group.filter(other => other != reading))
    else panic("a conflict needs every one of its readings")
  quotient = measured(sheet, reading.stream, reading.kind)
  allowed: Allowed = match flows.figure(quotient) {
    :known(value) => :exactly(value)
    :undefined => :empty_stream
    :unknown | :range(_, _) => {
      typical = quotient.at(flows.inside) else panic("an unknown figure is defined")
      side: Side = if typical.compare(reading.value) < 0 { :high } else { :low }
      var corner = first_corner(sheet, flows)
      limit = corner.extreme(quotient, side) else panic("the figure stops short of the reading")
      if side == :high { :at_most(limit) } else { :at_least(limit) }
    }
  }

  Suspect { reading, allowed }
}
