import ./helpers { sum_of }

// The variables are x, y and the number 1.
fn ends(limits: [[Int; 3]], part: [Int], whole: [Int]) -> Text {
  var corner = Corner(Cone(Equations(3), limits.map(limit => sum_of(limit))), anchor: 2)
  quotient = Quotient { part: sum_of(part), whole: sum_of(whole) }
  Side.all.map(side => corner.extreme(quotient, side)?.exact() else "none").join("..")
}

test "sums and ratios are taken to the corners of a box" {
  box = [[1, 0, -1], [-1, 0, 3], [0, 1, -2], [0, -1, 5]]  // x is 1 to 3, and y is 2 to 5.
  expect ends(box, [1, 1, 0], [0, 0, 1]) == "3..8"
  expect ends(box, [1, 0, 0], [1, 1, 0]) == "1/6..0.6"
}

test "a quotient may have no limit, or one that it only approaches" {
  strip = [[1, 0, -1], [0, 1, -2], [0, -1, 5]]  // x is at least 1.
  expect ends(strip, [1, 0, 0], [0, 0, 1]) == "1..none"
  expect ends(strip, [1, 0, 0], [1, 1, 0]) == "1/6..1"
}

test "a corner where the whole is nothing is passed through" {
  wedge = [[2, -1, 0], [-1, 3, 0], [-1, 0, 4]]  // y is from a third of x to twice it.
  expect ends(wedge, [0, 1, 0], [1, 0, 0]) == "1/3..2"
  expect ends(wedge, [0, 0, 1], [1, 0, 0]) == "0.25..none"
}
