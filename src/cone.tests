import ./helpers { sum_of }
import ./ratio

type Factor = Int where -2 <= it <= 2

fn cone_of(rows: [[Int; 4]]) -> Cone {
  var equations = Equations(4)
  for row in rows { equations.add(sum_of(row)) }
  Cone(equations)
}

fn quotient(part: Size, whole: Size) -> Quotient {
  Quotient { part: Sum.of(part), whole: Sum.of(whole) }
}

test "amounts that add up to nothing are each zero" {
  cone = cone_of([[1, -1, -1, -1], [1, -1, 0, 0]])
  expect cone.inside.map(value => value.sign()) == [1, 1, 0, 0]
  expect cone.figure(quotient(1, 0)) == :known(Ratio.of(1))
  expect cone.figure(quotient(2, 0)) == :known(Ratio.of(0))
  expect cone.figure(quotient(2, 3)) == :undefined
}

test "a ratio can be known while other amounts are free" {
  cone = cone_of([[2, -3, 0, 0], [0, 1, -1, -1]])
  expect cone.figure(quotient(1, 0)) == :known(Ratio.of(2, 3))
  expect cone.figure(quotient(2, 0)) == :unknown
}

// With two equations and factors this small, a variable that can be positive is so in some solution
// whose values are at most 8, which is the largest 2 by 2 determinant.
test "finds the variables that a search of all small solutions does" (
  first: [Factor; 4],
  second: [Factor; 4],
) {
  rows = [first, second].map(row => [Int(row[0]), row[1], row[2], row[3]])
  var can_be_positive = [false; 4]
  for code in 0..9 * 9 * 9 * 9 {
    x = [code % 9, code / 9 % 9, code / 81 % 9, code / 729]
    if rows.all(row => row[0] * x[0] + row[1] * x[1] + row[2] * x[2] + row[3] * x[3] == 0) {
      for at, value in x {
        if value > 0 { can_be_positive[at] = true }
      }
    }
  }

  inside = cone_of(rows).inside
  expect inside.map(value => value.sign()) == can_be_positive.map(can => if can { 1 } else { 0 })
  expect rows.all(row => sum_of(row).at(inside).is_zero())
}
