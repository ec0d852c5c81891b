// Linear equations in whole numbers, each of the form "this sum is zero". With no constant term,
// an equation can be multiplied through, so elimination needs no fractions.
//
// The claims say that no solution is ever lost, so whatever `implies` reports is true of them all.
// That none is gained is only tested.
import big { Integer }
import ./ratio { divide_exactly, gcd }

pub data Term { variable: Size, factor: Integer }

// The terms are in order of their variables, and none has a factor of zero.
pub type Sum { pub readonly terms: List<Term> = [] }
  claim every term in @terms { term.factor.value() != 0 }

// Values for the variables. They're of any size, so a proof can add some that the code never works
// out.
pub spec data Values { numbers: List<Int> }

pub spec fn values_of(integers: [Integer]) -> Values {
  Values { numbers: integers.map(integer => integer.value()) }
}

pub spec fn value_of(variable: Int, values: Values) -> Int {
  if 0 <= variable < values.numbers.size { values.numbers[variable] } else { 0 }
}

pub spec fn Values.are_amounts(self) -> Bool {
  every number in @numbers { number >= 0 }
}

spec fn Term.value_in(self, values: Values) -> Int { @factor.value() * value_of(@variable, values) }

spec fn total_of(terms: [Term], values: Values) -> Int { terms.sum(term => term.value_in(values)) }

// What the sum comes to when the variables have these values.
pub spec fn Sum.value_in(self, values: Values) -> Int { total_of(@terms, values) }

pub spec fn Sum.value(self, values: [Integer]) -> Int { @value_in(values_of(values)) }

// Whether all of the sum's variables are among the first `count`.
pub fn Sum.has_only_first(self, count: Size) -> Bool { @terms.all(term => term.variable < count) }

pub proof fn Sum.ignores_the_rest(self, values: Values, longer: Values) {
  require values.numbers.is_prefix_of(longer.numbers)
  require every term in @terms { term.variable < values.numbers.size }

  claim @value_in(longer) == @value_in(values)
}

spec fn have_same_sign(a: Int, b: Int) -> Bool { (a == 0) == (b == 0) and (a > 0) == (b > 0) }

pub fn Sum.zero() -> Sum { Sum {} }

pub fn Sum.of(variable: Size) -> Sum {
  claim every values: Values { result.value_in(values) == value_of(variable, values) }

  Sum { terms: [Term { variable, factor: Integer.from_int(1) }] }
}

pub fn Sum.is_zero(self) -> Bool { @terms.is_empty() }

pub fn Sum.factor_of(self, variable: Size) -> read Integer? {
  term = try @terms.get(@terms.partition_point(term => term.variable < variable))
  if term.variable == variable { term.factor } else { none }
}

pub fn Sum.total(sums: [Sum]) -> Sum {
  claim every values: Values {
    result.value_in(values) == sums.sum(sum => sum.value_in(values))
  }

  var terms = List<Term>()
  for sum in sums { terms.extend(sum.terms) }

  collected(terms)
}

pub fn Sum.plus(self, other: Sum) -> Sum {
  claim every values: Values {
    result.value_in(values) == @value_in(values) + other.value_in(values)
  }

  collected(copy @terms + other.terms)
}

// Adds up the terms that have the same variable.
fn collected(take loose: List<Term>) -> Sum {
  claim every values: Values { result.value_in(values) == total_of(old loose, values) }

  loose.sort_by(term => term.variable)
  spec sorted = loose
  var terms = List<Term>()
  for at, term in take loose {
    invariant every values: Values { total_of(terms, values) == total_of(sorted[..at], values) }

    if edit terms.last() is some(last) and last.variable == term.variable {
      last.factor = last.factor.add(term.factor)
    } else {
      terms.push(term)
    }
  }

  terms.retain(term => not term.factor.is_zero())
  Sum { terms }
}

pub fn Sum.times(self, factor: Integer) -> Sum {
  claim every values: Values {
    result.value_in(values) == factor.value() * @value_in(values)
  }

  if factor.is_zero() { return Sum.zero() }
  terms = @terms.map(term => Term { ..term, factor: term.factor.mul(factor) })
  proof scaled_total(terms, @terms, factor.value())
  Sum { terms }
}

pub fn Sum.negated(self) -> Sum { @times(Integer.from_int(-1)) }

pub fn Sum.minus(self, other: Sum) -> Sum {
  claim every values: Values {
    result.value_in(values) == @value_in(values) - other.value_in(values)
  }

  @plus(other.negated())
}

pub fn Sum.at(self, values: [Integer]) -> Integer {
  claim result.value() == @value(values)
  claim every term in @terms { term.variable < values.size }

  var total = Integer.from_int(0)
  for term in @terms { total = total.add(term.factor.mul(values[term.variable])) }
  total
}

// If amounts that can't be negative add up to nothing, then each of them is zero.
pub proof fn Sum.has_only_zeros(self) {
  require every term in @terms { term.factor.value() > 0 }

  claim every values: Values {
    if @value_in(values) == 0 and values.are_amounts() {
      every term in @terms { value_of(term.variable, values) == 0 }
    }
  }
}

// Divides out what the factors have in common, so that they don't grow with every elimination.
fn Sum.reduced(take self) -> Sum {
  claim every values: Values {
    have_same_sign(result.value_in(values), (old self).value_in(values))
  }

  var common = Integer.from_int(0)
  for term in @terms {
    common = gcd(common, term.factor)
    if common.to_int() == 1 { return self }
  }

  terms = @terms.map(term => Term { ..term, factor: divide_exactly(term.factor, common) })
  proof scaled_total(@terms, terms, common.value())
  Sum { terms }
}

proof fn scaled_total(large: [Term], small: [Term], factor: Int) {
  require large.size == small.size
  require every at, term in large {
    term.variable == small[at].variable and term.factor.value() == factor * small[at].factor.value()
  }

  claim every values: Values { total_of(large, values) == factor * total_of(small, values) }

  if large.size > 0 {
    scaled_total(large[..large.size - 1], small[..small.size - 1], factor)
  }
}

// Returns the multiple of this sum that's in lowest terms, with a positive factor for `variable`.
pub fn Sum.solved_for(self, variable: Size) -> Sum {
  claim every values: Values { (result.value_in(values) == 0) == (@value_in(values) == 0) }

  factor = @factor_of(variable) else panic("the variable is in the sum")
  if factor.negative { @negated().reduced() } else { @reduced() }
}

// Uses an equation that's solved for `variable` to take that variable out. Wherever the equation
// holds, the result is a positive multiple of this sum.
fn Sum.eliminate(edit self, variable: Size, equation: Sum) {
  claim every values: Values {
    if equation.value_in(values) == 0 {
      have_same_sign(@value_in(values), (old self).value_in(values))
    }
  }

  factor = @factor_of(variable) else return
  lead = equation.factor_of(variable) else panic("the equation is solved for the variable")
  if lead.sign() <= 0 { panic("that variable's factor is positive") }
  self = collected(@times(lead).terms + equation.times(factor.neg()).terms).reduced()
}

// A set of equations in solved form. A variable is either free, or has a row, which is an equation
// between it and free variables only.
pub type Equations { pub readonly rows: List<Sum?> }

pub spec fn Equations.hold(self, values: Values) -> Bool {
  every row in @rows {
    if row is some(sum) { sum.value_in(values) == 0 }
  }
}

pub fn Equations.new(variable_count: Size) -> Equations {
  claim every values: Values { result.hold(values) }

  Equations { rows: List<Sum?>.filled(variable_count, none) }
}

// Adds a variable that's equal to a sum of free variables.
pub fn Equations.add_variable(edit self, sum: Sum) {
  claim @rows.size == (old @rows).size + 1
  claim every values: Values {
    if (old self).hold(values) and value_of((old @rows).size, values) == sum.value_in(values) {
      @hold(values)
    }
  }

  @rows.push(Sum.of(@rows.size).minus(sum))
}

// Rewrites a sum in terms of the free variables, up to a positive multiple.
pub fn Equations.simplified(self, sum: Sum) -> Sum {
  claim every values: Values {
    if @hold(values) {
      have_same_sign(result.value_in(values), sum.value_in(values))
    }
  }

  var rest = copy sum
  for term in sum.terms {
    if @rows[term.variable] is some(row) { rest.eliminate(term.variable, row) }
  }

  rest
}

// Whether the sum is zero in every solution.
pub fn Equations.implies(self, sum: Sum) -> Bool {
  claim every values: Values {
    if result and @hold(values) { sum.value_in(values) == 0 }
  }

  @simplified(sum).is_zero()
}

pub fn Equations.add(edit self, sum: Sum) {
  claim every values: Values {
    if (old self).hold(values) and sum.value_in(values) == 0 { @hold(values) }
  }

  equation = @simplified(sum)
  first = equation.terms.first() else return
  @solve_for(first.variable, equation)
}

// Frees a variable that has a row, and solves that row for another of its variables. The solutions
// stay the same.
pub fn Equations.exchange(edit self, freed: Size, solved: Size) {
  claim every values: Values {
    if (old self).hold(values) { @hold(values) }
  }

  row = @rows[freed].take() else panic("the variable has a row")
  @solve_for(solved, row)
}

fn Equations.solve_for(edit self, variable: Size, equation: Sum) {
  claim every values: Values {
    if (old self).hold(values) and equation.value_in(values) == 0 { @hold(values) }
  }

  row = equation.solved_for(variable)
  for edit slot in @rows {
    if edit slot is some(other) { other.eliminate(variable, row) }
  }

  @rows[variable] = row
}

// Returns a solution in which the free variable `chosen` is positive, and the other free variables
// are zero.
pub fn Equations.solution_along(self, chosen: Size) -> List<Integer> {
  require @rows[chosen] is none

  // Choose a value that every row can divide by its leading factor.
  var multiple = Integer.from_int(1)
  dependents = @dependents(chosen)
  for (_, lead, _) in dependents {
    multiple = multiple.mul(divide_exactly(lead, gcd(lead, multiple)))
  }

  var values = List.filled(@rows.size, Integer.from_int(0))
  for (variable, lead, factor) in dependents {
    values[variable] = divide_exactly(multiple, lead).mul(factor).neg()
  }

  values[chosen] = multiple
  values
}

// Returns each variable whose row mentions `free`, with its own factor and that of `free`.
fn Equations.dependents(self, free: Size) -> List<(Size, Integer, Integer)> {
  var found = List<(Size, Integer, Integer)>()
  for variable, slot in @rows {
    row = slot else continue
    factor = row.factor_of(free) else continue
    lead = row.factor_of(variable) else panic("a row mentions its own variable")
    found.push((variable, lead, factor))
  }

  found
}
