import random
import ./helpers { solution_of }
import ./model {
  Doubt, LongRoute, Route, Sampling, large_process, model_of, process_of, sheet_of, with_margins,
}

fn shown(figure: Figure) -> Text {
  match figure {
    :known(value) => value.exact()
    :range(low, high) => "{low.exact()}..{high.exact()}"
    :unknown => "?"
    :undefined => "-"
  }
}

// Returns each stream's kilograms and percent.
fn solved(rows: [Str]) -> Text {
  solution = solve(sheet_of(rows)) else return "conflict"
  List
    .filled_by(rows.size, at => {
      "{shown(solution.figure(at, :weight))} {shown(solution.figure(at, :moisture))}"
    })
    .join(", ")
}

test "two balances settle two weights" {
  expect solved(["cake - Dry 500 45", "flour Dry - - 12", "vapour Dry - - 100"])
    == "500 45, 312.5 12, 187.5 100"
}

test "thirds stay exact" {
  expect solved(["cake - Dry 100 50", "flour Dry - - 25", "vapour Dry - - 100"])
    == "100 50, 200/3 25, 100/3 100"
}

test "what goes round a loop is unknown until something on the loop is weighed" {
  expect solved(["in - Mill 90 10", "meal Mill Sift - -", "back Sift Mill - 20", "out Sift - - -"])
    == "90 10, ? ?, ? 20, 90 10"
  expect solved(["in - Mill 90 10", "meal Mill Sift - -", "back Sift Mill 10 20", "out Sift - - -"])
    == "90 10, 100 11, 10 20, 90 10"
}

test "moisture can be known with no weight at all" {
  expect solved(["in - Grate - 65", "out Grate - - -"]) == "? 65, ? 65"
}

test "side streams are empty if nothing is left for them" {
  expect solved(["in - Peel 9 -", "out Peel - 9 -", "a Peel - - -", "b Peel - - -"])
    == "9 ?, 9 ?, 0 -, 0 -"
  expect solved(["in - Dry 9 20", "out Dry - 9 -", "vapour Dry - - 100"]) == "9 20, 9 20, 0 -"
  expect solved(["in - Sift 9 20", "out Sift - - -", "back Sift - 0 20"]) == "9 20, 9 20, 0 -"
}

test "a loss is a conflict, however small" {
  expect solved(["in - Grate 800 -", "out Grate - 799.99999999999999999999 -"]) == "conflict"
}

test "no stream is made negative, even an unknown one" {
  expect solved(["in - Peel 9 -", "out Peel - 10 -", "a Peel - - -", "b Peel - - -"]) == "conflict"
  expect solved(["in - Press 100 60", "cake Press - 90 40", "juice Press - - -"]) == "conflict"
}

test "a disagreement in moisture isn't explained by saying that nothing flows" {
  expect solved(["in - Grate - 65", "out Grate - - 60"]) == "conflict"
}

test "two water figures that differ conflict, unless their arrow is weighed at 0 kg" {
  weight = each("9", "-", "0")
  var sheet = sheet_of(["in - Grate {weight} 65", "out Grate - - -"])
  sheet.readings.push(Reading { stream: 0, kind: :moisture, value: Ratio.of(60) })
  expect (solve(sheet) is none) == (weight != "0")
}

test "a margin excuses a loss as far as its end, and no farther" {
  expect solved(["in - Grate 800±5 60", "out Grate - 790±5 -"]) == "795 60, 795 60"
  expect solved(["in - Grate 800±5 60", "out Grate - 789.99999999999999999999±5 -"]) == "conflict"
  expect solved(["in - Grate 9 60±1", "out Grate - - 62±1"]) == "9 61, 9 61"
  expect solved(["in - Grate - 60±1", "out Grate - - 62.1±1"]) == "conflict"
}

test "a range is as tight as all the figures together allow" {
  expect solved(["in - Peel 100±5 60", "out Peel - - -", "peels Peel - 20±1 60"])
    == "95..105 60, 74..86 60, 19..21 60"
  expect solved(["in - Peel 100±5 60", "out Peel - 70±5 -", "peels Peel - 20±1 60"])
    == "95..96 60, 74..75 60, 20..21 60"
  expect solved(["in - Grate 2±5 99±3", "out Grate - - -"]) == "0..7 96..100, 0..7 96..100"
}

test "a figure that isn't settled stays unknown, though it has limits" {
  expect solved(["in - Sift 50±1 10", "fine Sift - - 10", "coarse Sift - - -"])
    == "49..51 10, ? 10, ? 10"
}

test "figures that are written alike aren't counted on to be equal, unless they have to be" {
  expect solved(["in - Sift 50 10±1", "fine Sift - - 10±1", "coarse Sift - - -"])
    == "50 9..11, ? 9..11, ? ?"
  expect solved(["in - Sift 50 10±1", "fine Sift - - 10±1", "coarse Sift - - 10±1"])
    == "50 9..11, 0..50 9..11, 0..50 9..11"
  expect solved(["in - Sift 50 10±1", "fine Sift - - 12±1", "coarse Sift - - 12±1"])
    == "50 11, ? 11, ? 11"
}

test "a settled figure with no upper limit stays unknown" {
  expect solved(["chips - Soak 10 10", "rinse - Soak - 100", "mash Soak - - 99±1"])
    == "10 10, ? 100, ? 98..100"
}

test "agrees with the model on every figure and every conflict" (
  routes: List<Route>,
  samplings: List<Sampling>,
  with_mistakes: Bool,
) {
  check_figures(process_of(routes).sheet(samplings, with_mistakes), with_mistakes)
}

test "with margins, agrees with the model on every range and every conflict" (
  routes: List<Route>,
  samplings: List<Sampling>,
  doubts: List<Doubt>,
  with_mistakes: Bool,
) {
  set_time_limit(120s)
  sheet = with_margins(process_of(routes).sheet(samplings, with_mistakes), doubts)
  check_figures(sheet, with_mistakes)
}

fn check_figures(sheet: Sheet, with_mistakes: Bool) {
  expected = model_of(sheet, sheet.readings)
  solution = solve(sheet) else {
    expect expected is none and with_mistakes
    return
  }

  slow = expected else panic("the solver missed a conflict")
  for stream in 0..sheet.streams.size {
    for kind in Kind.all {
      expect solution.figure(stream, kind) == slow.figure(stream, kind)
    }
  }
}

// Returns a flow a little way from the solution's own, in each direction that's left free.
fn nearby_flows(solution: Solution) -> List<List<Integer>> {
  inside = solution.flows.inside
  var flows = List<List<Integer>>()
  for variable, row in solution.flows.equations.rows {
    if row is not none { continue }
    direction = solution.flows.equations.solution_along(variable)
    var scale = Integer.from_int(1)
    for value in direction { scale = scale.add(value.abs()) }
    flows.push(List.filled_by(inside.size, at => inside[at].mul(scale).add(direction[at])))
  }

  flows
}

test "on a large sheet, a figure is unknown only if two flows that pass the audit differ on it" (
  routes: [LongRoute; 6],
  samples: [(u8, Kind); 40],
  count: u8,
) {
  set_time_limit(120s)
  (_, sheet) = large_process(routes, samples, count)
  solution = solution_of(sheet)
  others = nearby_flows(solution)
  expect others.all(flow => audit.passes(sheet, sheet.readings, flow))

  for stream in 0..sheet.streams.size {
    for kind in Kind.all {
      quotient = measured(sheet, stream, kind)
      value = quotient.at(solution.flows.inside)
      expect (solution.figure(stream, kind) == :unknown)
        == others.any(flow => quotient.at(flow) != value)
    }
  }
}

// Returns a possible flow with no coincidence in it.
fn random_flow(solution: Solution) -> List<Integer> {
  var rng = random.new(3), total = copy solution.flows.inside
  for flow in nearby_flows(solution) {
    share = rng.between(1, 1 << 40)
    for at, value in flow { total[at] = total[at].add(value.mul_int(share)) }
  }

  total
}

test "on a large sheet, knowing the true values leaves one value for just what's settled, in its range" (
  routes: [LongRoute; 6],
  samples: [(u8, Kind); 40],
  count: u8,
  doubts: [Doubt; 12],
) {
  set_time_limit(120s)
  var sheet = large_process(routes, samples, count).1
  for few in doubts.chunks(4) { sheet = with_margins(sheet, few) }
  solution = solution_of(sheet)
  truth = random_flow(solution)
  expect audit.passes(sheet, sheet.readings, truth)

  readings = sheet.readings.map(reading => {
    value = measured(sheet, reading.stream, reading.kind).at(truth) else reading.value
    Reading { stream: reading.stream, kind: reading.kind, value }
  })

  certain = solution_of(Sheet { ..sheet, readings })
  for stream in 0..sheet.streams.size {
    for kind in Kind.all {
      actual = certain.figure(stream, kind)
      expect solution.settled.has(measured(sheet, stream, kind)) == (actual != :unknown)
      if solution.figure(stream, kind) is :range(low, high) {
        expect actual is :known(value) and low.compare(value) < 0 and value.compare(high) < 0
      }
    }
  }
}
