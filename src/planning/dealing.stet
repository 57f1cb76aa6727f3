// Gives each line its pieces, from the shelf and then from what's bought.
import ../parts { Code }
import ./lots { Lots }
import ./market { Market }
import ./plan { Line, Need, Pick }
import ./purchasing
import ./wants { share_out, Want }

// The needs, in the order that settles which of them gets a piece on the shelf that fits several.
pub type ShelfQueue {
  pub readonly wanted: List<Want>,
  // Each want's position among the needs.
  lines: List<Int>,
}

pub fn ShelfQueue.new(needs: [Need], market: Market) -> ShelfQueue {
  from needs

  lines =
    needs.map(need => claim_on_shelf(need, market)).sorted_indexes((one, other) => one < other)
  wanted = lines.map(at => Want { fits: needs[at].fits, count: needs[at].quantity })
  ShelfQueue { wanted, lines }
}

// Ranks a need as a shop that opened no kits would. A piece goes first to one that nobody sells,
// then to one that isn't sold loose, and then to the one that costs most.
fn claim_on_shelf(need: Need, market: Market) -> (Int, Int) {
  if market.find_loose(need.fits) is some(at) { return (2, -market.offers[at].price.units) }
  if market.sells_any(need.fits) { (1, 0) } else { (0, 0) }
}

// Returns a line for each need. `bought` has the copies of each of the market's offers, and the
// picks name those positions.
pub fn deal(
  needs: [Need],
  queue: ShelfQueue,
  shelf: Map<Code, Size>,
  bought: [Size],
  market: Market,
  dealing_order: [Size],
) -> List<Line> {
  var pieces = Map<Code, Size>(), ordered = Lots()
  for at in dealing_order {
    if bought[at] == 0 { continue }
    purchasing.add_pieces(edit pieces, market.offers[at], bought[at])
    ordered.add(at, market.offers[at].pieces(bought[at]))
  }

  var lines = needs.map(need => Line { need })
  for place, share in share_out(queue.wanted, shelf, reserve: pieces) {
    edit line = lines[queue.lines[place]]
    for (part, count) in share.got { line.picks.push(Pick { source: :shelf, part, count }) }
    for (part, count) in share.from_reserve { ordered.deal(part, count, edit line) }
    line.unavailable = share.unmet
  }

  lines
}
