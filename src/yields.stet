// The overall yield: how much product comes out for the raw material that goes in.
import big { Integer }
import ./audit { whole_amount }
import ./balance { Solution, amount, percentage, weight }
import ./cone { Figure }
import ./linear { Sum }
import ./sheet { Sheet }

pub data Yield { products: List<Size>, feeds: List<Size> }

pub fn Yield.by_weight(self, solution: Solution) -> Figure {
  claim every flow: List<Integer> {
    if solution.allows(flow) {
      result.admits(
        100 * @products.sum(stream => whole_amount(flow, stream)),
        @feeds.sum(stream => whole_amount(flow, stream)),
      )
    }
  }

  solution.figure_of(percentage(total_weight(@products), total_weight(@feeds)))
}

pub fn Yield.of_dry_matter(self, solution: Solution) -> Figure {
  claim every flow: List<Integer> {
    if solution.allows(flow) {
      result.admits(
        100 * @products.sum(stream => audit.amount(flow, stream, :dry)),
        @feeds.sum(stream => audit.amount(flow, stream, :dry)),
      )
    }
  }

  solution.figure_of(percentage(total_dry_matter(@products), total_dry_matter(@feeds)))
}

pub fn total_weight(streams: [Size]) -> Sum {
  claim every flow: List<Integer> {
    result.value(flow) == streams.sum(stream => whole_amount(flow, stream))
  }

  Sum.total(streams.map(weight))
}

fn total_dry_matter(streams: [Size]) -> Sum {
  claim every flow: List<Integer> {
    result.value(flow) == streams.sum(stream => audit.amount(flow, stream, :dry))
  }

  Sum.total(streams.map(stream => amount(stream, :dry)))
}

// Returns one yield for the streams that are marked as the product. If none is, the product is
// the outlet farthest from the feed, and where that could be several, each gets its own yield.
pub fn find_yields(sheet: Sheet) -> List<Yield> {
  var feeds = List<Size>(), outlets = List<Size>(), marked = List<Size>()
  for at, stream in sheet.streams {
    if stream.is_product { marked.push(at) }
    if sheet.is_pure_water(at) { continue }
    if stream.from is none { feeds.push(at) }
    if stream.to is none { outlets.push(at) }
  }

  if feeds.is_empty() { return [] }
  if not marked.is_empty() { return [Yield { products: marked, feeds }] }

  likely = feeds.flat_map(feed => farthest_outlets(sheet, feed, outlets))
  outlets.filter(outlet => likely.has(outlet)).map(outlet => Yield { products: [outlet], feeds })
}

// Distance is counted along the shortest way from the feed, so that a rework loop adds nothing.
fn farthest_outlets(sheet: Sheet, feed: Size, outlets: [Size]) -> List<Size> {
  var reached = Set<Size>(), frontier: List<Size> = [feed], farthest = List<Size>()
  while not frontier.is_empty() {
    steps = frontier.filter_map(at => sheet.streams[at].to).filter(step => not reached.has(step))
    reached.extend(steps)

    frontier.clear()
    for at, stream in sheet.streams {
      if stream.from is some(step) and steps.has(step) { frontier.push(at) }
    }

    if frontier.any(at => outlets.has(at)) { farthest = frontier.filter(at => outlets.has(at)) }
  }

  farthest
}
