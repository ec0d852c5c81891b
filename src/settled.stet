// Finds what would have one value once the true values of the measured figures were known.
//
// That can turn on a coincidence, such as two streams that are equally wet. So the true values are
// taken from a solution that's drawn at random from a vast number. Any coincidence in it is forced
// by the equations, but for a chance of less than one in a trillion. The seed is fixed, so that a
// sheet always gets the same answer.
import big { Integer }
import random
import ./cone { Cone, Quotient }
import ./linear { Equations }

// `equations` are the cone's, with every measured figure held at the value that it has in `truth`.
pub type Settled { pub readonly equations: Equations, truth: List<Integer> }

// `loose` are the figures that were measured with a margin.
pub fn Settled.new(flows: Cone, loose: [Quotient]) -> Settled {
  truth = if loose.is_empty() { copy flows.inside } else { random_solution(flows.equations) }
  var equations = copy flows.equations
  for quotient in loose { equations.add(quotient.change_from(truth)) }
  Settled { equations, truth }
}

// Its amounts may be negative. That does no harm, since only equations are asked about it.
fn random_solution(equations: Equations) -> List<Integer> {
  var rng = random.new(1), total = List.filled(equations.rows.size, Integer.from_int(0))
  for free, row in equations.rows {
    if row is not none { continue }
    share = rng.between(1, 1 << 62)
    for at, value in equations.solution_along(free) {
      total[at] = total[at].add(value.mul_int(share))
    }
  }

  total
}

pub fn Settled.has(self, quotient: Quotient) -> Bool {
  @equations.implies(quotient.change_from(@truth))
}
