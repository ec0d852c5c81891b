// Chooses the measurements that would settle what's still unknown.
//
// What's unknown is how far the flow could be moved along each of a few directions. A measurement
// pins down one direction, whatever it turns out to read, and that settles every figure which
// depends on no other.
import ./balance { Solution, amount, first_corner, kilogram, measured, weight }
import ./cone { Cone }
import ./linear { Equations, Sum }
import ./ratio { Ratio }
import ./sheet { Kind, Sheet }
import ./yields { Yield, find_yields, total_weight }

pub data Quantity { stream: Size, kind: Kind }

// `settles` is what becomes known once this and all the earlier measurements are in.
pub data Advice { measure: Quantity, settles: List<Quantity>, settles_yield: Bool }

pub fn plan_measurements(solution: Solution) -> List<Advice> {
  plan_for(solution, wanted_yield(solution))
}

// Returns the yield whose product is to be weighed first, if there is one.
fn wanted_yield(solution: Solution) -> Yield? {
  [found] = find_yields(solution.sheet) else return none
  [product] = found.products else return none
  if solution.settled.has(measured(solution.sheet, product, :weight)) { return none }
  if found.by_weight(solution) == :unknown { found } else { none }
}

// Weighings come first, and then water tests for whatever no weighing can settle. Any order takes
// one measurement for each direction, so beginning with the product makes the plan no longer.
fn plan_for(solution: Solution, wanted: Yield?) -> List<Advice> {
  var open = Unsettled(solution), plan = List<Advice>()
  if wanted is some(found) { plan.push(weigh_product(edit open, solution, found)) }
  while not open.quantities.is_empty() { plan.push(open.measure(best_choice(solution, open))) }
  plan
}

// What the measurements that are planned so far leave unknown. The solutions of `changes` are the
// ways in which the flow could still move, and `directions` has each quantity's sole direction.
type Unsettled { quantities: List<Quantity>, directions: List<Sum?>, changes: Equations }

fn Unsettled.new(solution: Solution) -> Unsettled {
  // With the kilogram held at zero, the solutions are the differences between two possible flows
  // in which the measured figures have the same true values.
  var changes = copy solution.settled.equations
  changes.add(kilogram(solution.sheet))

  quantities = unknown_quantities(solution)
  directions = quantities.map(quantity => sole_direction(changes, quantity))
  Unsettled { quantities, directions, changes }
}

// Plans to measure the quantity at this position, and takes out all that it settles.
fn Unsettled.measure(edit self, chosen: Size) -> Advice {
  direction = @directions[chosen] else panic("what's chosen has one direction")
  @changes.add(direction)

  var settles = List<Quantity>(), still_open = List<Quantity>()
  for at, quantity in @quantities {
    if @directions[at] != direction {
      still_open.push(quantity)
    } else if at != chosen {
      settles.push(quantity)
    }
  }

  advice = Advice { measure: @quantities[chosen], settles, settles_yield: false }
  @directions = still_open.map(quantity => sole_direction(@changes, quantity))
  @quantities = still_open
  advice
}

fn weigh_product(edit open: Unsettled, solution: Solution, found: Yield) -> Advice {
  product = Quantity { stream: found.products[0], kind: :weight }
  advice = open.measure(open.quantities.find(product) else panic("it's unsettled"))

  // The product's weight only gives the yield if the feeds' total is settled by then.
  settles_yield =
    open.changes.implies(total_weight(found.feeds)) and not stays_unlimited(solution, found)
  Advice { ..advice, settles_yield }
}

// Whether the product could come from no feed at all, whatever it weighs. Margins can allow that if
// wash water goes in, and then the yield has no upper limit and is still shown as unknown.
fn stays_unlimited(solution: Solution, found: Yield) -> Bool {
  sheet = solution.sheet
  var equations = copy solution.flows.equations
  equations.add(total_weight(found.feeds))
  unfed = Cone(equations)
  needs_feed = kilogram(sheet).at(unfed.inside).is_zero()
  if needs_feed { return false }

  // The flows with no feed are some of the possible ones, and in either set the product can have
  // any weight between its limits. So if the limits are the same, no weight of it rules out a flow
  // with no feed. If they differ, some weights do, and so give the yield a limit.
  product = found.products[0]
  weight_limits(sheet, unfed, product) == weight_limits(sheet, solution.flows, product)
}

// Returns the least and the most that a stream could weigh, or none where there's no limit.
fn weight_limits(sheet: Sheet, flows: Cone, stream: Size) -> (Ratio?, Ratio?) {
  quotient = measured(sheet, stream, :weight)
  var corner = first_corner(sheet, flows)
  low = corner.extreme(quotient, :low)
  (low, corner.extreme(quotient, :high))
}

fn unknown_quantities(solution: Solution) -> List<Quantity> {
  var unknown = List<Quantity>()
  for stream in 0..solution.sheet.streams.size {
    for kind in Kind.all {
      is_settled = solution.settled.has(measured(solution.sheet, stream, kind))
      if not is_settled { unknown.push(Quantity { stream, kind }) }
    }
  }

  unknown
}

// Returns the direction that an unknown quantity depends on, or none if it depends on several. The
// same direction is always written the same way.
fn sole_direction(changes: Equations, quantity: Quantity) -> Sum? {
  var sums: List<Sum> = [weight(quantity.stream)]
  if quantity.kind == :moisture { sums.push(amount(quantity.stream, :water)) }

  var directions = List<Sum>()
  for sum in sums {
    rest = changes.simplified(sum)
    if rest.terms.first() is some(first) { directions.push_unique(rest.solved_for(first.variable)) }
  }

  if directions.size == 1 { directions[0] } else { none }
}

// Picks the weighing that settles the most figures. Pure water that leaves is only picked if no
// other weighing is left.
fn best_choice(solution: Solution, open: Unsettled) -> Size {
  var counts = Map<Sum?, Int>()
  for direction in open.directions { counts.increment(direction) }

  ranks = List.filled_by(open.quantities.size, at => {
    (
      open.quantities[at].kind != :weight,
      solution.sheet.is_lost_water(open.quantities[at].stream),
      -(counts.get(open.directions[at]) else panic("it's counted")),
    )
  })

  ranks.find_min_by(rank => rank) else panic("something is open")
}

// Returns the unweighed stream whose weight has the widest range, or the first of those that tie.
// It's for when everything is settled, so a weight that's unknown is one with no upper limit.
pub fn widest_unweighed(solution: Solution) -> Size? {
  sheet = solution.sheet
  var widest: (Size, Ratio)? = none
  for stream in 0..sheet.streams.size {
    if sheet.reading(stream, :weight) is not none or sheet.is_lost_water(stream) { continue }
    width = match solution.figure(stream, :weight) {
      :unknown => return stream
      :range(low, high) => high.distance(low)
      :known(_) | :undefined => continue
    }

    if widest is some((_, most)) and width.compare(most) <= 0 { continue }
    widest = (stream, width)
  }

  widest?.0
}
