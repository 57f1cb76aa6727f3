// A shop's offers come in the order of their suppliers' names, and then of each catalog. Planning
// settles ties by position, so it's given them in an order that owes nothing to either.
import ../parts { Code }
import ./market { Market }

pub data Ranking {
  // By price, and then by contents.
  market: Market,
  // Those offers' positions, in the catalogs' order.
  as_listed: List<Size>,
}

// Leaves out the offers that hold none of the `wanted` parts.
pub fn rank(all: Market, wanted: Set<Code>) -> Ranking {
  var keys = List<(Int, List<(Text, Int)>, Size)>()
  for at, offer in all.offers {
    if offer.contents.any(piece => wanted.has(piece.part)) {
      contents = offer.contents.map(piece => (Text(piece.part), Int(piece.quantity)))
      keys.push((offer.price.units, contents.sorted(), at))
    }
  }

  keys.sort()
  var ranked = Market()
  for (_, _, at) in keys { ranked.add(all.offers[at]) }
  as_listed = List.filled_by(keys.size, at => Size(at)).sorted_by(at => keys[at].2)
  Ranking { market: ranked, as_listed }
}
