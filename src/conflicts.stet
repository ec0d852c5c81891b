// Finds the readings that can't all be true. It never picks which of them is wrong.
import ./balance { measured, possible_flows }
import ./ratio { Ratio }
import ./sheet { Reading, Sheet }

// What the other readings of a conflict allow for one of them.
pub type Allowed = exactly(Ratio) | at_most(Ratio) | at_least(Ratio) | empty_stream

pub data Suspect { reading: Reading, allowed: Allowed }

// These readings disagree, and would agree without any one of them.
pub data Conflict { suspects: List<Suspect> }

// The readings that aren't in any of the conflicts agree with each other.
pub fn find_conflicts(sheet: Sheet) -> List<Conflict> {
  // Look around each step first. That gives the groups that are easiest to follow, and finds both
  // of two neighbouring losses, which share a reading.
  var groups = List<List<Reading>>()
  for step in 0..sheet.steps.size {
    nearby = sheet.readings.filter(reading => {
      stream = sheet.streams[reading.stream]
      stream.from == step or stream.to == step
    })

    for group in separate_groups(sheet, nearby) { groups.push_unique(group) }
  }

  rest = sheet.readings.filter(reading => not groups.any(group => group.has(reading)))
  groups.append(separate_groups(sheet, rest))
  groups.map(group => Conflict { suspects: group.map(reading => suspect(sheet, group, reading)) })
}

fn agree(sheet: Sheet, readings: [Reading]) -> Bool { possible_flows(sheet, readings) is not none }

// Takes out one conflicting group after another, until the rest agree.
fn separate_groups(sheet: Sheet, take readings: List<Reading>) -> List<List<Reading>> {
  var groups = List<List<Reading>>()
  while not agree(sheet, readings) {
    group = needed_for_conflict(sheet, [], readings)
    readings.retain(reading => not group.has(reading))
    groups.push(group)
  }

  groups
}

// Given that `kept` and `candidates` conflict, returns just enough of the candidates for that, by
// halves (Junker's QuickXplain).
fn needed_for_conflict(sheet: Sheet, kept: [Reading], candidates: [Reading]) -> List<Reading> {
  if not agree(sheet, kept) { return [] }
  if candidates.size <= 1 { return copy candidates }

  middle = candidates.size / 2
  late = needed_for_conflict(sheet, kept + candidates[..middle], candidates[middle..])
  needed_for_conflict(sheet, kept + late, candidates[..middle]) + late
}

fn suspect(sheet: Sheet, group: [Reading], reading: Reading) -> Suspect {
  flows = possible_flows(sheet, group.filter(other => other != reading))
    else panic("a conflict needs every one of its readings")
  quotient = measured(sheet, reading.stream, reading.kind)
  allowed: Allowed = match flows.figure(quotient) {
    :known(value) => :exactly(value)
    :undefined => :empty_stream
    :unknown => {
      limit = flows.nearest(quotient, reading.value)
      typical = quotient.at(flows.inside) else panic("an unknown figure is defined")
      if typical.compare(limit) < 0 { :at_most(limit) } else { :at_least(limit) }
    }
  }

  Suspect { reading, allowed }
}
