// The solutions of some equations in which no variable is negative, and nor is any of some sums,
// which are called limits. They form a cone: the sum of two of them is another, and so is any
// positive multiple of one.
import big { Integer }
import ./linear { Equations, Sum, Values, value_of, values_of }
import ./ratio { Ratio }

pub type Cone {
  // These have one more variable for each limit, which is its slack. They include "x is zero" for
  // each variable that can't be positive, so they imply every equation that holds throughout the
  // cone.
  pub readonly equations: Equations,
  // Each slack as a sum of the other variables. It has the sign of its limit.
  pub readonly slacks: List<Sum>,
  // A solution in which every variable and limit that can be positive is. It leaves out the slack.
  pub readonly inside: List<Integer>,
}
  // What's zero inside the cone is zero throughout it.
  claim every values: Values {
    if @equations.hold(values) {
      every variable, value in @inside {
        if value.value() == 0 { value_of(variable, values) == 0 }
      }
    }
  }

pub spec fn solves(values: Values, equations: Equations) -> Bool {
  equations.hold(values) and values.are_amounts()
}

pub spec fn with_slack(values: [Integer], slacks: [Sum]) -> Values {
  claim values_of(values).numbers.is_prefix_of(result.numbers)

  Values { numbers: values_of(values).numbers + slacks.map(slack => slack.value(values)) }
}

pub spec fn Cone.covers(self, values: [Integer]) -> Bool {
  values.size == @inside.size and solves(with_slack(values, @slacks), @equations)
}

// Gives the equations a variable for the slack of each limit, and returns the sums that those
// equal.
fn add_slacks(edit equations: Equations, limits: [Sum]) -> List<Sum> {
  claim equations.rows.size >= (old equations).rows.size
  claim every values: List<Integer> {
    if is_allowed(values, old equations, limits) { solves(with_slack(values, result), equations) }
  }

  count = equations.rows.size
  slacks = limits.map(limit => equations.simplified(limit))
  if not slacks.all(slack => slack.has_only_first(count))
      or not equations.rows.all(row => row?.has_only_first(count) != false) {
    panic("the sums are of the given variables")
  }

  spec given = equations
  prove every values: List<Integer> {
    if is_allowed(values, given, limits) { solves(with_slack(values, slacks), given) }
  } by {
    prove every row in given.rows {
      if row is some(sum) { sum.value_in(with_slack(values, slacks)) == 0 }
    } by {
      if row is some(sum) {
        sum.ignores_the_rest(values_of(values), with_slack(values, slacks))
      }
    }
  }

  for at, slack in slacks {
    invariant equations.rows.size == count + at

    equations.add_variable(slack)
  }

  slacks
}

pub spec fn is_allowed(values: [Integer], equations: Equations, limits: [Sum]) -> Bool {
  values.size == equations.rows.size
    and solves(values_of(values), equations)
    and every limit in limits { limit.value(values) >= 0 }
}

pub fn Cone.new(take equations: Equations, limits: [Sum] = []) -> Cone {
  claim result.inside.size == (old equations).rows.size
  claim every values: List<Integer> {
    if is_allowed(values, old equations, limits) { result.covers(values) }
  }

  variable_count = equations.rows.size
  slacks = add_slacks(edit equations, limits)

  // The last of the given variables goes first. For a sheet that's the kilogram, and a solution
  // that has it makes most of the others positive too.
  var inside = List.filled(equations.rows.size, Integer.from_int(0))
  for turn in 0..inside.size {
    variable = if turn < variable_count { variable_count - 1 - turn } else { turn }
    if not inside[variable].is_zero() { continue }
    direction = raising_solution(edit equations, variable, inside) else continue
    inside = moved_along(inside, direction)
  }

  for variable, value in inside {
    if value.is_zero() and not equations.implies(Sum.of(variable)) {
      panic("a variable that's left at zero could be positive")
    }
  }

  inside.truncate(variable_count)
  Cone { equations, slacks, inside }
}

// Adds the direction to so large a multiple of the solution that what was positive stays so.
fn moved_along(solution: [Integer], direction: [Integer]) -> List<Integer> {
  var doublings: Size = 0
  for at, change in direction {
    if not change.negative { continue }
    needed = change.magnitude.bit_length() - solution[at].magnitude.bit_length() + 1
    if needed > doublings { doublings = needed }
  }

  List.filled_by(solution.size, at => solution[at].shl(doublings).add(direction[at]))
}

// Looks for a solution in which `target` is positive, and nothing is negative unless it's positive
// in `spare`. If there's none, it adds equations which say that `target` is zero. This is the dual
// simplex method. It always picks the lowest variable (Bland's rule), because any other choice
// might go round in circles.
pub fn raising_solution(
  edit equations: Equations,
  target: Size,
  spare: [Integer] = [],
) -> List<Integer>? {
  claim every values: Values {
    if solves(values, old equations) { equations.hold(values) }
  }

  if equations.rows[target] is not none and not free_or_zero(edit equations, target) { return none }

  loop {
    negative = first_negative(equations, target, spare) else return equations.solution_along(target)
    if not free_or_zero(edit equations, negative) { return none }
  }
}

fn first_negative(equations: Equations, target: Size, spare: [Integer]) -> Size? {
  for variable, row in equations.rows {
    has_spare = spare.get(variable)?.is_zero() == false
    if not has_spare and row?.factor_of(target)?.negative == false { return variable }
  }

  none
}

// Frees a variable that has a row, in exchange for one that can raise it. If nothing can, the row
// says that a sum of amounts is zero, so this records that each of them is, and returns false.
fn free_or_zero(edit equations: Equations, variable: Size) -> Bool {
  claim every values: Values {
    if solves(values, old equations) { equations.hold(values) }
  }

  row = copy equations.rows[variable] else panic("the variable has a row")
  if row.terms.first_where(term => term.factor.negative) is some(raiser) {
    equations.exchange(variable, raiser.variable)
    return true
  }

  proof row.has_only_zeros()
  for term in row.terms { equations.add(Sum.of(term.variable)) }

  false
}

// Something that can be measured, such as a weight or a share of water. `whole` is never negative.
pub data Quotient { part: Sum, whole: Sum }

pub spec fn Quotient.equals(self, value: Ratio, values: [Integer]) -> Bool {
  value.is_quotient(@part.value(values), @whole.value(values))
}

// Returns a sum that's zero where the quotient equals `value`, and positive where it's greater.
pub fn Quotient.excess_over(self, value: Ratio) -> Sum {
  claim every values: Values {
    result.value_in(values)
      == @part.value_in(values) * value.denominator.value()
        - value.numerator.value() * @whole.value_in(values)
  }

  @part.times(value.denominator).minus(@whole.times(value.numerator))
}

// Returns two sums, of which neither is negative where the quotient is within `margin` of `value`.
pub fn Quotient.limits(self, value: Ratio, margin: Ratio) -> [Sum; 2] {
  claim every values: List<Integer> {
    value.is_within(margin, @part.value(values), @whole.value(values))
      == (result[0].value(values) >= 0 and result[1].value(values) >= 0)
  }

  error = @excess_over(value).times(margin.denominator)
  allowed = @whole.times(margin.numerator.mul(value.denominator))
  [allowed.plus(error), allowed.minus(error)]
}

// Returns a sum that's zero where the quotient is what it is at `values`.
pub fn Quotient.change_from(self, values: [Integer]) -> Sum {
  @part.times(@whole.at(values)).minus(@whole.times(@part.at(values)))
}

pub fn Quotient.at(self, values: [Integer]) -> Ratio? {
  whole = @whole.at(values)
  if whole.is_zero() { none } else { Ratio(@part.at(values), whole) }
}

// A quotient is undefined if its `whole` is zero in every solution.
pub type Figure = known(Ratio) | range(low: Ratio, high: Ratio) | unknown | undefined

// Whether `part` over `whole` is the figure's value, or is in its range.
pub spec fn Figure.admits(self, part: Int, whole: Int) -> Bool {
  match self {
    :known(value) => value.is_quotient(part, whole)
    :range(low, high) => low.is_at_most(part, whole) and high.is_at_least(part, whole)
    :unknown | :undefined => true
  }
}

// Slack makes no difference to a quotient of the cone's own variables.
pub proof fn Cone.keeps(self, quotient: Quotient) {
  require every term in quotient.part.terms { term.variable < @inside.size }
  require every term in quotient.whole.terms { term.variable < @inside.size }

  claim every values: List<Integer> {
    if @covers(values) {
      quotient.part.value_in(with_slack(values, @slacks)) == quotient.part.value(values)
        and quotient.whole.value_in(with_slack(values, @slacks)) == quotient.whole.value(values)
    }
  }
}

// This never gives a range, since it can't tell what's settled.
pub fn Cone.figure(self, quotient: Quotient) -> Figure {
  claim (result == :undefined) == (quotient.whole.value(@inside) == 0)
  claim result is not :range(_, _)
  claim if result != :undefined {
    every term in quotient.part.terms { term.variable < @inside.size }
      and every term in quotient.whole.terms { term.variable < @inside.size }
  }

  claim if result is :known(value) {
    quotient.equals(value, @inside) and every values: List<Integer> {
      if @covers(values) { quotient.equals(value, values) }
    }
  }

  value = quotient.at(@inside) else return :undefined
  proof @keeps(quotient)
  if @equations.implies(quotient.excess_over(value)) { :known(value) } else { :unknown }
}
