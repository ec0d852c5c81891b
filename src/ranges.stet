// The ranges of quotients in a cone. Neighbouring figures peak at neighbouring corners, so it's
// many times quicker to find them all in one walk than to set out afresh for each.
import ./cone { Figure, Quotient }
import ./corner { Corner }
import ./linear { Values }

pub type Ranges { start: Corner, found: Map<Quotient, Figure> }
  claim every quotient, figure in @found { is_range_of(figure, quotient, @start) }

pub spec fn Ranges.covers(self, values: Values) -> Bool { @start.covers(values) }

spec fn is_range_of(figure: Figure, quotient: Quotient, start: Corner) -> Bool {
  figure is :range(_, _) | :unknown and every values: Values {
    if start.covers(values) {
      figure.admits(quotient.part.value_in(values), quotient.whole.value_in(values))
    }
  }
}

// `likely` are the quotients that will be asked about.
pub fn Ranges.new(take start: Corner, likely: [Quotient]) -> Ranges {
  claim every values: Values { result.covers(values) == (old start).covers(values) }

  var lowest = copy start, highest = copy start, found = Map<Quotient, Figure>()
  for quotient in likely {
    invariant every values: Values {
      if start.covers(values) { lowest.covers(values) and highest.covers(values) }
    }

    invariant every earlier, figure in found { is_range_of(figure, earlier, start) }

    found[quotient] = range_of(quotient, edit lowest, edit highest)
  }

  Ranges { start, found }
}

// A quotient that has no upper limit is unknown.
pub fn Ranges.of(self, quotient: Quotient) -> Figure {
  claim is_range_of(result, quotient, @start)

  if @found.get(quotient) is some(figure) { return figure }

  var lowest = copy @start, highest = copy @start
  range_of(quotient, edit lowest, edit highest)
}

fn range_of(quotient: Quotient, edit lowest: Corner, edit highest: Corner) -> Figure {
  high = highest.extreme(quotient, :high) else return :unknown
  low = lowest.extreme(quotient, :low) else panic("no figure is below zero")
  :range(low, high)
}
