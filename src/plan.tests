import ./helpers { solution_of }
import ./model {
  Doubt, LongRoute, Model, Route, Sampling, large_process, process_of, sheet_of, whole_model_of,
  with_margins, with_products,
}

fn solved(rows: [Str]) -> Solution { solution_of(sheet_of(rows)) }

fn in_words(sheet: Sheet, plan: [Advice]) -> List<Text> {
  plan.map(advice => {
    ([advice.measure] + advice.settles)
      .map(quantity => "{sheet.streams[quantity.stream].name} {quantity.kind.name}")
      .join(", ")
  })
}

fn planned(rows: [Str]) -> List<Text> { in_words(sheet_of(rows), plan_measurements(solved(rows))) }

// The plan as it is when the product isn't put first.
fn usual(rows: [Str]) -> List<Text> { in_words(sheet_of(rows), plan_for(solved(rows), none)) }

test "a solved sheet needs nothing" {
  expect planned(["cake - Dry 500 45", "flour Dry - - 12", "vapour Dry - - 100"]) == []
}

test "the weighing that settles the most comes first, unless the product does" {
  rows = [
    "roots - Peel 100 60",
    "peels Peel - - 60",
    "stones Peel - - 60",
    "white Peel Grate - 60",
    "mash Grate - - -",
  ]
  expect usual(rows) == ["white weight, mash weight", "peels weight, stones weight"]
  expect planned(rows) == ["mash weight, white weight", "peels weight, stones weight"]
}

test "steam isn't put on the scale" {
  expect planned(["vapour Dry - - 100", "cake - Dry 500 45", "flour Dry - - -"])
    == ["flour weight, vapour weight, flour moisture"]
}

test "wash water that goes in may be weighed like anything else" {
  rows = ["rinse - Soak - 100", "chips - Soak 80 10", "mash Soak - - -"]
  expect usual(rows) == ["rinse weight, mash weight, mash moisture"]
  expect planned(rows) == ["mash weight, rinse weight, mash moisture"]
}

test "a weighing comes before a water test that would settle more" {
  rows = ["a - Grate 9 -", "b Grate Sift - -", "c Sift - - -", "d - Dry - 20", "e Dry - - -"]
  expect planned(rows) == ["d weight, e weight", "a moisture, b moisture, c moisture"]
}

test "a water test is asked for when weighing can't help" {
  expect planned(["in - Grate 9 -", "out Grate - - -"]) == ["in moisture, out moisture"]
}

test "a figure that has a range is settled, and so is one that only lacks an upper limit" {
  expect planned(["cake - Dry 500±1 45±1", "flour Dry - - 12±1", "vapour Dry - - 100"]) == []
  expect planned(["cake - Dry 500±1 45±1", "flour Dry - - -", "vapour Dry - - 100"])
    == ["flour weight, flour moisture, vapour weight"]
  expect planned(["chips - Soak 10 10", "rinse - Soak - 100", "mash Soak - - 99±1"]) == []
}

test "a product is weighed first even if it's pure water" {
  rows = ["mash - Boil 90 60", "paste Boil - - -", "condensate Boil - - 100"]
  sheet = with_products(sheet_of(rows), [1])
  expect in_words(sheet, plan_measurements(solution_of(sheet)))
    == ["condensate weight, paste weight, paste moisture"]
}

test "a product whose weight is settled isn't weighed, and nor is one whose yield has a range" {
  expect planned([
    "roots - Peel - 60",
    "peels Peel - - 60",
    "white Peel Dry - 60",
    "chips Dry - 9±1 -",
  ]) == ["roots weight, peels weight"]
  expect planned(["cake - Dry - 45±1", "flour Dry - - 12", "vapour Dry - - 100"])
    == ["cake weight, flour weight, vapour weight"]
}

test "a feed that could be nothing still gives a yield, if no water is added" {
  rows = ["roots - Peel 1±2 -", "peels Peel - - -", "white Peel Dry - -", "chips Dry - - -"]
  expect plan_measurements(solved(rows))[0].settles_yield
}

test "the yield isn't promised if it would still be shown as unknown, for want of an upper limit" {
  (chips, rinse, water, is_promised) = each(
    ("1±2 -", "-", "-", false),
    ("1±1 -", "-", "-", false),
    ("1±0.9 -", "-", "-", true),
    ("- 10", "-", "99±1", false),
    ("- -", "20", "-", true),
    ("- -", "20±1", "-", true),
  )
  rows = ["chips - Soak {chips}", "rinse - Soak {rinse} 100"]
  first = plan_measurements(solved(rows + ["mash Soak - - {water}"]))[0]
  expect first.measure == Quantity { stream: 2, kind: :weight }
  expect first.settles_yield == is_promised

  after = solved(rows + ["mash Soak - 50 {water}"])
  expect (find_yields(after.sheet)[0].by_weight(after) != :unknown) == is_promised
}

test "by the model, following the plan settles what it says, and in the end everything" (
  routes: List<Route>,
  samplings: List<Sampling>,
) {
  set_time_limit(120s)
  process = process_of(routes.first_items(3))  // The model is run again after each measurement.
  var sheet = process.sheet(samplings, with_mistakes: false)
  plan = plan_measurements(solution_of(sheet))
  for advice in plan {
    // A reading of zero can settle more than was promised, and so make a later weighing needless.
    if advice.measure.kind == :weight and process.amounts.all(((dry, water)) => dry * water > 0) {
      before = whole_model_of(sheet)
      expect before.figure(advice.measure.stream, :weight) == :unknown
    }

    if process.measure(advice.measure.stream, advice.measure.kind) is some(reading) {
      sheet.readings.push(reading)
    }

    after = whole_model_of(sheet)
    expect advice.settles.all(settled => after.figure(settled.stream, settled.kind) != :unknown)
    if advice.settles_yield {
      Yield { products, feeds } = find_yields(sheet)[0]
      expect after.percentage(products, feeds, :both) != :unknown
    }
  }

  last = whole_model_of(sheet)
  for stream in 0..sheet.streams.size {
    expect Kind.all.all(kind => last.figure(stream, kind) != :unknown)
  }
}

test "with margins, each measurement is needed and settles just what the plan says" (
  routes: List<Route>,
  samplings: List<Sampling>,
  doubts: List<Doubt>,
) {
  set_time_limit(120s)
  sheet = with_margins(process_of(routes).sheet(samplings, with_mistakes: false), doubts)
  var slow = whole_model_of(sheet)
  var open = unsettled(sheet, slow)
  for advice in plan_measurements(solution_of(sheet)) {
    slow.learn(advice.measure.stream, advice.measure.kind)
    still_open = unsettled(sheet, slow)
    expect open.difference(still_open) == Set.of([advice.measure] + advice.settles)
    open = still_open
  }

  expect open.is_empty()
}

fn unsettled(sheet: Sheet, slow: Model) -> Set<Quantity> {
  var open = Set<Quantity>()
  for stream in 0..sheet.streams.size {
    for kind in Kind.all {
      if not slow.is_settled(stream, kind) { open.add(Quantity { stream, kind }) }
    }
  }

  open
}

// The stream that the owner wants weighed first, going by the model's figures.
fn expected_first(sheet: Sheet, slow: Model) -> Quantity? {
  yields = find_yields(sheet)
  if yields.size != 1 or yields[0].products.size != 1 { return none }
  Yield { products, feeds } = yields[0]
  if slow.percentage(products, feeds, :both) != :unknown { return none }
  if slow.is_settled(products[0], :weight) { return none }
  Quantity { stream: products[0], kind: :weight }
}

// Tries each measurement on the model, to see which leaves the fewest figures open.
fn expected_next(sheet: Sheet, slow: Model) -> Quantity? {
  open = unsettled(sheet, slow).keys()
  copy try open.min_by(quantity => {
    var trial = copy slow
    trial.learn(quantity.stream, quantity.kind)
    (quantity.kind != :weight, sheet.is_lost_water(quantity.stream), unsettled(sheet, trial).size)
  })
}

test "the product comes first just when it should, the rest is as usual, and it's no longer" (
  routes: List<Route>,
  samplings: List<Sampling>,
  doubts: List<Doubt>,
  marks: List<u8>,
) {
  set_time_limit(120s)
  written = process_of(routes).sheet(samplings, with_mistakes: false)
  sheet = with_products(with_margins(written, doubts), marks)
  solution = solution_of(sheet)
  var slow = whole_model_of(sheet)

  plan = plan_measurements(solution)
  first = expected_first(sheet, slow)
  expect plan.size == plan_for(solution, none).size
  if first is none { expect plan == plan_for(solution, none) }

  for at, advice in plan {
    expect advice.measure
      == if at == 0 and first is not none { first } else { expected_next(sheet, slow) }
    slow.learn(advice.measure.stream, advice.measure.kind)
    expect advice.settles_yield == (at == 0 and first is not none and has_yield(sheet, slow))
  }

  expect unsettled(sheet, slow).is_empty()
}

// Whether the yield is settled, and some weight of the product would need a feed.
fn has_yield(sheet: Sheet, slow: Model) -> Bool {
  Yield { products, feeds } = find_yields(sheet)[0]
  unfed = Model {
    flows: slow.flows.filter(flow => feeds.all(at => flow[2 * at] + flow[2 * at + 1] == 0)),
  }

  slow.has_settled_percentage(products, feeds)
    and ends(unfed, products[0]) != ends(slow, products[0])
}

// Returns a stream's least and greatest weights, and whether it can go on past those.
fn ends(slow: Model, stream: Size) -> (Ratio?, Ratio?, Bool) {
  weights = slow.extremes(stream, :weight)
  var finite = weights.filter_map(value => value)
  finite.sort_with((a, b) => a.compare(b) < 0)
  is_endless = finite.size < weights.size
  (finite.first(), if is_endless { none } else { finite.last() }, is_endless)
}

// The solver can be the judge here, as what it calls known is proved to be settled.
test "on a large sheet, the plan keeps its promises, with the weighings first" (
  routes: [LongRoute; 6],
  samples: [(u8, Kind); 40],
  count: u8,
  marks: List<u8>,
) {
  set_time_limit(120s)
  (process, start) = large_process(routes, samples, count)
  var sheet = with_products(start, marks)
  var solution = solution_of(sheet)
  plan = plan_measurements(solution)
  expect plan.map(advice => advice.measure.kind == :moisture).is_sorted()
  expect plan.size == plan_for(solution, none).size
  for advice in plan {
    if process.measure(advice.measure.stream, advice.measure.kind) is some(reading) {
      sheet.readings.push(reading)
    }

    solution = solution_of(sheet)
    expect advice.settles.all(settled => solution.figure(settled.stream, settled.kind) != :unknown)
    if advice.settles_yield { expect find_yields(sheet)[0].by_weight(solution) != :unknown }
  }

  expect unknown_quantities(solution).is_empty()
}
