// A shop's offers come in the order of their suppliers' names, and then of each catalog. Planning
// settles ties by position, so it's given them in an order that owes nothing to either.
import ../parts { Code }
import ./market { Market }

pub data Ranking {
  // By price, and then by contents, which settles ties in choosing what to buy.
  market: Market,
  // Those offers' positions as the catalogs have them, which settles how an order's rows and the
  // sheet's packages are listed.
  paperwork_order: List<Size>,
}

// Leaves out the offers that hold none of the `wanted` parts.
pub fn rank(all: Market, wanted: Set<Code>) -> Ranking {
  var keys = List<(Int, List<(Text, Int)>, Size)>()
  for at, offer in all.offers {
    if offer.contents.any(piece => wanted.has(piece.part)) {
      contents = offer.contents.map(piece => (Text(piece.part), Int(piece.quantity)))
      keys.push((offer.price.units, contents.sorted(), at))
    }
  }

  keys.sort()
  var ranked = Market()
  for (_, _, at) in keys { ranked.add(all.offers[at]) }
  paperwork_order = List.filled_by(keys.size, at => Size(at)).sorted_by(at => keys[at].2)
  Ranking { market: ranked, paperwork_order }
}

// Returns the offers' positions in the order that settles which of two gives a line its piece, and
// so which is left with a spare. That affects what's trimmed, so it follows the catalogs only for
// the cheapest choice, where trimming has nothing to save.
pub fn Ranking.dealing_order(self, is_cheapest: Bool) -> List<Size> {
  if is_cheapest { @paperwork_order } else { List.filled_by(@market.offers.size, at => Size(at)) }
}
