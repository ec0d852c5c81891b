import ./helpers { solution_of }
import ./model { Route, Sampling, process_of, sheet_of, whole_model_of, with_products }
import ./ratio { Ratio }
import ./sheet { Reading }

fn named(sheet: Sheet) -> List<Text> {
  find_yields(sheet).map(found => {
    products = found.products.map(at => sheet.streams[at].name).join("+")
    "{products}/{found.feeds.map(at => sheet.streams[at].name).join("+")}"
  })
}

test "the product leaves the last step, and pure water is neither feed nor product" {
  sheet = sheet_of([
    "roots - Peel - -",
    "rinse - Peel - 100",
    "peels Peel - - -",
    "mash Peel Dry - -",
    "scraps - Peel - -",
    "back Dry Peel - -",
    "vapour Dry - - 100",
    "flour Dry - - -",
  ])
  expect named(sheet) == ["flour/roots+scraps"]
}

test "outlets of the last step get a yield each, until the product is marked" {
  sheet = sheet_of(["meal - Sift - -", "fine Sift - - -", "coarse Sift - - -"])
  expect named(sheet) == ["fine/meal", "coarse/meal"]
  expect named(with_products(sheet, [1])) == ["coarse/meal"]
  expect named(with_products(sheet, [0, 1])) == ["fine+coarse/meal"]
}

test "a feed in the middle of a loop leaves it open which step is last" {
  rows = ["roots - A - -", "peels A - - -", "mash A B - -", "salt - B - -", "flour B - - -"]
  expect named(sheet_of(rows)) == ["flour/roots+salt"]
  expect named(sheet_of(rows + ["back B A - -"])) == ["peels/roots+salt", "flour/roots+salt"]
}

test "there's no yield without a feed or a product" {
  expect named(sheet_of(["in - Boil - 100", "out Boil - - -"])) == []
  expect named(sheet_of(["in - Boil - -", "out Boil - - 100"])) == []
}

test "a yield can be known with nothing weighed" {
  sheet = sheet_of(["cake - Dry - 45", "flour Dry - - 12", "vapour Dry - - 100"])
  solution = solution_of(sheet)
  found = find_yields(sheet)[0]
  expect found.by_weight(solution) == :known(Ratio.of(125, 2))
  expect found.of_dry_matter(solution) == :known(Ratio.of(100))
}

test "wash water isn't a feed, so the yield by weight can pass 100%" {
  sheet = sheet_of(["chips - Soak 80 10", "water - Soak 20 100", "mash Soak - - -"])
  solution = solution_of(sheet)
  found = find_yields(sheet)[0]
  expect found.by_weight(solution) == :known(Ratio.of(125))
  expect found.of_dry_matter(solution) == :known(Ratio.of(100))
}

test "a feed of nothing has no yield" {
  sheet = sheet_of(["chips - Soak 0 -", "water - Soak 20 100", "mash Soak - - -"])
  solution = solution_of(sheet)
  expect find_yields(sheet)[0].by_weight(solution) == :undefined
}

// Returns how many arrows lie between a step and each of the others, if there's a way at all.
fn distances_from(sheet: Sheet, start: Size) -> List<Int?> {
  var distances = List<Int?>.filled(sheet.steps.size, none)
  distances[start] = 0
  for _ in sheet.steps {
    for stream in sheet.streams {
      (some(from), some(to)) = (stream.from, stream.to) else continue
      distance = distances[from] else continue
      distances[to] = min(distance + 1, distances[to] else distance + 1)
    }
  }

  distances
}

// The yields that NOTES.md and README.md describe, worked out another way.
fn expected_yields(sheet: Sheet) -> List<Yield> {
  all = List.filled_by(sheet.streams.size, at => Size(at))
  material = all.filter(stream => {
    not sheet.readings.has(Reading { stream, kind: :moisture, value: Ratio.of(100) })
  })

  feeds = material.filter(at => sheet.streams[at].from is none)
  marked = all.filter(at => sheet.streams[at].is_product)
  if feeds.is_empty() { return [] }
  if not marked.is_empty() { return [Yield { products: marked, feeds }] }

  outlets = material.filter(at => sheet.streams[at].to is none)
  var is_farthest = List.filled(outlets.size, false)
  for feed in feeds {
    steps = distances_from(sheet, sheet.streams[feed].to else panic("a feed enters a step"))
    distances = outlets.map(at => steps[sheet.streams[at].from else panic("an outlet leaves one")])
    longest = distances.filter_map(distance => distance).max() else continue
    for at, distance in distances {
      if distance == longest { is_farthest[at] = true }
    }
  }

  var yields = List<Yield>()
  for at, outlet in outlets {
    if is_farthest[at] { yields.push(Yield { products: [outlet], feeds }) }
  }

  yields
}

test "agrees with the model on which yields there are, and on their figures" (
  routes: List<Route>,
  samplings: List<Sampling>,
  marks: List<u8>,
) {
  sheet = process_of(routes).sheet(samplings, with_mistakes: false)
  check_yields(sheet)
  check_yields(with_products(sheet, marks))
}

fn check_yields(sheet: Sheet) {
  yields = find_yields(sheet)
  expect yields == expected_yields(sheet)

  solution = solution_of(sheet)
  slow = whole_model_of(sheet)
  for found in yields {
    expect found.by_weight(solution) == slow.percentage(found.products, found.feeds, :both)
    dry = found.of_dry_matter(solution)
    expect dry == slow.percentage(found.products, found.feeds, :dry)

    // However the product is chosen, no more dry matter comes out than went in.
    if dry is :known(percent) { expect percent.compare(Ratio.of(100)) <= 0 }
  }
}
