// Steps that are joined by unweighed arrows form a group. Nothing says which of them a loss is in,
// but it shows in the weights around them all.
import ./ratio { Ratio }
import ./sheet { Reading, Sheet }

// Returns the weights into and out of each group of two or more steps, where they're all given and
// don't add up as they're written.
pub fn unbalanced_weights(sheet: Sheet) -> List<List<Reading>> {
  claim every weights in result {
    every weight in weights { sheet.readings.has(weight) }
  }

  groups_of(sheet).filter(steps => steps.size > 1).filter_map(steps => imbalance(sheet, steps))
}

// The groups are in the order of their first steps.
fn groups_of(sheet: Sheet) -> List<List<Size>> {
  steps = List.filled_by(sheet.steps.size, step => Size(step))
  var leaders = copy steps
  for at, stream in sheet.streams {
    (some(from), some(to)) = (stream.from, stream.to) else continue
    if sheet.reading(at, :weight) is not none { continue }
    (kept, merged) = (leaders[from], leaders[to])
    for edit leader in leaders {
      if leader == merged { leader = kept }
    }
  }

  steps.group_by(step => leaders[step]).values()
}

// An arrow that's weighed twice counts with its first weight, as it does in the table.
fn imbalance(sheet: Sheet, steps: [Size]) -> List<Reading>? {
  claim if result is some(weights) {
    every weight in weights { sheet.readings.has(weight) }
  }

  var weights = List<Reading>(), input = Ratio.of(0), output = Ratio.of(0)
  for at, stream in sheet.streams {
    enters = steps.any(step => stream.to == step)
    if enters == steps.any(step => stream.from == step) { continue }
    weight = try sheet.reading(at, :weight)
    if enters { input = input.plus(weight.value) } else { output = output.plus(weight.value) }
    weights.push(weight)
  }

  if input == output { none } else { weights }
}
