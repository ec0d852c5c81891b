import ./helpers { sum_of }

type Factor = Int where -3 <= it <= 3

test "equations imply their combinations, and nothing else" {
  var equations = Equations(4)
  equations.add(sum_of([1, -1, -1, 0]))
  equations.add(sum_of([0, 2, 0, -3]))

  expect equations.implies(sum_of([2, 0, -2, -3]))
  expect not equations.implies(sum_of([1, 0, -1, 0]))
  expect equations.solution_along(3).map(value => "{value}") == ["3", "3", "0", "2"]
}

test "solutions meet every equation, whichever variables are free" (
  rows: List<[Factor; 5]>,
  exchanges: List<u8>,
) {
  sums = rows.first_items(4).map(row => sum_of(row.map(factor => Int(factor))))
  var equations = Equations(5)
  for sum in sums { equations.add(sum) }
  for choice in exchanges {
    row = copy equations.rows[choice % 5] else continue
    equations.exchange(choice % 5, row.terms[choice / 5 % row.terms.size].variable)
  }

  expect sums.all(sum => equations.implies(sum))
  expect equations.rows.count(row => row is not none) <= sums.size
  for variable, row in equations.rows {
    if row is not none { continue }
    values = equations.solution_along(variable)
    expect values[variable].sign() > 0 and sums.all(sum => sum.at(values).is_zero())
  }
}
