// Finds how large or small a quotient gets in a cone, by walking from corner to corner. This is the
// primal simplex method. Ties go to the lowest variable (Bland's rule), so it can't go round in
// circles.
import ./cone { Cone, Quotient, solves }
import ./linear { Equations, Sum, Values }
import ./ratio { Ratio }

// The solution in which `anchor` is the only free variable that isn't zero. Nothing in it is
// negative.
pub type Corner { equations: Equations, anchor: Size }

pub spec fn Corner.covers(self, values: Values) -> Bool { solves(values, @equations) }

pub type Side = low | high

// Returns a corner at which `anchor` is positive. It has to be so somewhere in the cone.
pub fn Corner.new(flows: Cone, anchor: Size) -> Corner {
  claim every values: Values {
    if solves(values, flows.equations) { result.covers(values) }
  }

  var equations = copy flows.equations
  _ = cone.raising_solution(edit equations, anchor) else panic("the anchor can be positive")
  Corner { equations, anchor }
}

// Moves to the least or the most that a quotient can be or approach, and returns that, or none if
// it has no limit. Neither its part nor its whole may be negative in the cone.
pub fn Corner.extreme(edit self, quotient: Quotient, side: Side) -> Ratio? {
  claim every values: Values {
    if (old self).covers(values) { @covers(values) }
  }

  // No solution is past the end.
  claim every values: Values {
    if (old self).covers(values) and result is some(end) {
      match side {
        :low => end.is_at_most(quotient.part.value_in(values), quotient.whole.value_in(values))
        :high => end.is_at_least(quotient.part.value_in(values), quotient.whole.value_in(values))
      }
    }
  }

  loop {
    invariant every values: Values {
      if (old self).covers(values) { @covers(values) }
    }

    here = @equations.solution_along(@anchor)
    value = quotient.at(here) else {
      if side == :high and not quotient.part.at(here).is_zero() { return none }
      if not @raise(quotient.whole) { panic("the quotient is defined") }
      continue
    }

    excess = quotient.excess_over(value)
    if not @raise(if side == :high { excess } else { excess.negated() }) { return value }
  }
}

// Takes one step toward a corner where the sum is larger. Returns false if it's positive nowhere.
fn Corner.raise(edit self, sum: Sum) -> Bool {
  claim every values: Values {
    if (old self).covers(values) { @covers(values) and (result or sum.value_in(values) <= 0) }
  }

  // No free variable is negative, so the sum can only be positive if one has a positive factor.
  rest = @equations.simplified(sum)
  raiser = rest.terms.first_where(term => term.factor.sign() > 0)?.variable else return false

  match @first_to_run_out(raiser) {
    some(spent) => @equations.exchange(spent, raiser)
    none => @anchor = raiser
  }

  true
}

// Returns the variable that gets to zero first, as the free variable `raiser` goes up.
fn Corner.first_to_run_out(self, raiser: Size) -> Size? {
  var first: (Size, Ratio)? = none
  for variable, slot in @equations.rows {
    row = slot else continue
    rate = row.factor_of(raiser) else continue
    if rate.negative { continue }
    room = if row.factor_of(@anchor) is some(stock) {
      Ratio(stock.neg(), rate)
    } else {
      Ratio.of(0)
    }

    if first is some((_, least)) and room.compare(least) >= 0 { continue }
    first = (variable, room)
  }

  first?.0
}
