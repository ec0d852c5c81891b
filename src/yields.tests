import ./balance { solve }
import ./model { sheet_of }
import ./ratio { Ratio }

fn named(sheet: Sheet) -> List<Text> {
  find_yields(sheet).map(found => {
    products = found.products.map(at => sheet.streams[at].name).join("+")
    "{products}/{found.feeds.map(at => sheet.streams[at].name).join("+")}"
  })
}

test "the product leaves the last step, and pure water is neither feed nor product" {
  sheet = sheet_of([
    "roots - Peel - -",
    "rinse - Peel - 100",
    "peels Peel - - -",
    "mash Peel Dry - -",
    "scraps - Peel - -",
    "back Dry Peel - -",
    "vapour Dry - - 100",
    "flour Dry - - -",
  ])
  expect named(sheet) == ["flour/roots+scraps"]
}

test "outlets of the last step get a yield each, until the product is marked" {
  var sheet = sheet_of(["meal - Sift - -", "fine Sift - - -", "coarse Sift - - -"])
  expect named(sheet) == ["fine/meal", "coarse/meal"]
  sheet.streams[2].is_product = true
  expect named(sheet) == ["coarse/meal"]
  sheet.streams[1].is_product = true
  expect named(sheet) == ["fine+coarse/meal"]
}

test "a feed in the middle of a loop leaves it open which step is last" {
  rows = ["roots - A - -", "peels A - - -", "mash A B - -", "salt - B - -", "flour B - - -"]
  expect named(sheet_of(rows)) == ["flour/roots+salt"]
  expect named(sheet_of(rows + ["back B A - -"])) == ["peels/roots+salt", "flour/roots+salt"]
}

test "there's no yield without a feed or a product" {
  expect named(sheet_of(["in - Boil - 100", "out Boil - - -"])) == []
  expect named(sheet_of(["in - Boil - -", "out Boil - - 100"])) == []
}

test "a yield can be known with nothing weighed" {
  sheet = sheet_of(["cake - Dry - 45", "flour Dry - - 12", "vapour Dry - - 100"])
  solution = solve(sheet) else panic("the readings agree")
  found = find_yields(sheet)[0]
  expect solution.flows.figure(found.by_weight()) == :known(Ratio.of(125, 2))
  expect solution.flows.figure(found.of_dry_matter()) == :known(Ratio.of(100))
}
