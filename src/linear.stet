// Linear equations in whole numbers, each of the form "this sum is zero". With no constant term,
// an equation can be multiplied through, so elimination needs no fractions.
import big { Integer }
import ./ratio { divide, gcd }

pub data Term { variable: Size, factor: Integer }

// The terms are in order of their variables, and none has a factor of zero.
pub type Sum { pub readonly terms: List<Term> = [] }

pub fn Sum.zero() -> Sum { Sum {} }

pub fn Sum.of(variable: Size) -> Sum {
  Sum { terms: [Term { variable, factor: Integer.from_int(1) }] }
}

pub fn Sum.is_zero(self) -> Bool { @terms.is_empty() }

pub fn Sum.factor_of(self, variable: Size) -> read Integer? {
  term = try @terms.get(@terms.partition_point(term => term.variable < variable))
  if term.variable == variable { term.factor } else { none }
}

pub fn Sum.total(sums: [Sum]) -> Sum { collected(sums.flat_map(sum => copy sum.terms)) }

pub fn Sum.plus(self, other: Sum) -> Sum { collected(copy @terms + other.terms) }

// Adds up the terms that have the same variable.
fn collected(take loose: List<Term>) -> Sum {
  loose.sort_by(term => term.variable)
  var terms = List<Term>()
  for term in take loose {
    if edit terms.last() is some(last) and last.variable == term.variable {
      last.factor = last.factor.add(term.factor)
    } else {
      terms.push(term)
    }
  }

  terms.retain(term => not term.factor.is_zero())
  Sum { terms }
}

pub fn Sum.times(self, factor: Integer) -> Sum {
  if factor.is_zero() { return Sum.zero() }
  Sum { terms: @terms.map(term => Term { ..term, factor: term.factor.mul(factor) }) }
}

pub fn Sum.negated(self) -> Sum { @times(Integer.from_int(-1)) }

pub fn Sum.minus(self, other: Sum) -> Sum { @plus(other.negated()) }

pub fn Sum.at(self, values: [Integer]) -> Integer {
  var total = Integer.from_int(0)
  for term in @terms { total = total.add(term.factor.mul(values[term.variable])) }
  total
}

// Divides out what the factors have in common, so that they don't grow with every elimination.
fn Sum.reduced(take self) -> Sum {
  var common = Integer.from_int(0)
  for term in @terms {
    common = gcd(common, term.factor)
    if common.to_int() == 1 { return self }
  }

  Sum { terms: @terms.map(term => Term { ..term, factor: divide(term.factor, common) }) }
}

// Returns the multiple of this sum that's in lowest terms, with a positive factor for `variable`.
pub fn Sum.solved_for(self, variable: Size) -> Sum {
  factor = @factor_of(variable) else panic("the variable is in the sum")
  if factor.negative { @negated().reduced() } else { @reduced() }
}

// Uses an equation that's solved for `variable` to take that variable out. Wherever the equation
// holds, the result is a positive multiple of this sum.
fn Sum.eliminate(edit self, variable: Size, equation: Sum) {
  factor = @factor_of(variable) else return
  lead = equation.factor_of(variable) else panic("the equation is solved for the variable")
  self = collected(@times(lead).terms + equation.times(factor.neg()).terms).reduced()
}

// A set of equations in solved form. A variable is either free, or has a row, which is an equation
// between it and free variables only.
pub type Equations { pub readonly rows: List<Sum?> }

pub fn Equations.new(variable_count: Size) -> Equations {
  Equations { rows: List<Sum?>.filled(variable_count, none) }
}

pub fn Equations.new_variable(edit self) -> Size {
  @rows.push(none)
  @rows.size - 1
}

// Rewrites a sum in terms of the free variables, up to a positive multiple.
pub fn Equations.simplified(self, sum: Sum) -> Sum {
  var rest = copy sum
  for term in sum.terms {
    if @rows[term.variable] is some(row) { rest.eliminate(term.variable, row) }
  }

  rest
}

// Whether the sum is zero in every solution.
pub fn Equations.implies(self, sum: Sum) -> Bool { @simplified(sum).is_zero() }

pub fn Equations.add(edit self, sum: Sum) {
  equation = @simplified(sum)
  first = equation.terms.first() else return
  @solve_for(first.variable, equation)
}

// Frees a variable that has a row, and solves that row for another of its variables. The solutions
// stay the same.
pub fn Equations.exchange(edit self, freed: Size, solved: Size) {
  row = @rows[freed].take() else panic("the variable has a row")
  @solve_for(solved, row)
}

fn Equations.solve_for(edit self, variable: Size, equation: Sum) {
  row = equation.solved_for(variable)
  for edit slot in @rows {
    if edit slot is some(other) { other.eliminate(variable, row) }
  }

  @rows[variable] = row
}

// Returns a solution in which the free variable `chosen` is positive, and the other free variables
// are zero.
pub fn Equations.solution_along(self, chosen: Size) -> List<Integer> {
  require @rows[chosen] is none

  // Choose a value that every row can divide by its leading factor.
  var multiple = Integer.from_int(1)
  dependents = @dependents(chosen)
  for (_, lead, _) in dependents { multiple = multiple.mul(divide(lead, gcd(lead, multiple))) }

  var values = List.filled(@rows.size, Integer.from_int(0))
  for (variable, lead, factor) in dependents {
    values[variable] = divide(multiple, lead).mul(factor).neg()
  }

  values[chosen] = multiple
  values
}

// Returns each variable whose row mentions `free`, with its own factor and that of `free`.
fn Equations.dependents(self, free: Size) -> List<(Size, Integer, Integer)> {
  var found = List<(Size, Integer, Integer)>()
  for variable, slot in @rows {
    row = slot else continue
    factor = row.factor_of(free) else continue
    lead = row.factor_of(variable) else panic("a row mentions its own variable")
    found.push((variable, lead, factor))
  }

  found
}
