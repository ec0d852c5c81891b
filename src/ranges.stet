// The ranges of quotients in a cone. Neighbouring figures peak at neighbouring corners, so it's
// many times quicker to find them all in one walk than to set out afresh for each.
import ./cone { Figure, Quotient }
import ./corner { Corner }

pub type Ranges { start: Corner, found: Map<Quotient, Figure> }

// `likely` are the quotients that will be asked about.
pub fn Ranges.new(take start: Corner, likely: [Quotient]) -> Ranges {
  var lowest = copy start, highest = copy start, found = Map<Quotient, Figure>()
  for quotient in likely {
    found[quotient] = range_of(quotient, edit lowest, edit highest)
  }

  Ranges { start, found }
}

// A quotient that has no upper limit is unknown.
pub fn Ranges.of(self, quotient: Quotient) -> Figure {
  if @found.get(quotient) is some(figure) { return figure }

  var lowest = copy @start, highest = copy @start
  range_of(quotient, edit lowest, edit highest)
}

fn range_of(quotient: Quotient, edit lowest: Corner, edit highest: Corner) -> Figure {
  high = highest.extreme(quotient, :high) else return :unknown
  low = lowest.extreme(quotient, :low) else panic("no figure is below zero")
  :range(low, high)
}
