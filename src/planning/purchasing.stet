// Decides what to buy. The shelf's pieces count as free, and aren't tied to any want yet, so one
// that fits several goes where the kits would leave a gap.
import ../parts { Code }
import ./basket { Basket, Demand, Kit }
import ./kit_search
import ./market { Market, Offer }
import ./wants { Want }

// `bought` has the copies of each of the market's offers. `is_cheapest` is true if the search ruled
// out every other way to cover the wants.
pub data Choice { bought: List<Size>, is_cheapest: Bool }

// Buys enough to cover all that the shelf can't and someone sells.
pub fn choose(wanted: [Want], shelf: Map<Code, Size>, market: Market, effort: Int) -> Choice {
  numbers = wanted.map(want => in_order_of_preference(want.fits))
  dearest_first = buying_order(wanted, market).map(at => Want { ..wanted[at], fits: numbers[at] })

  var bought = List.filled(market.offers.size, Size(0))
  is_cheapest = buy_kits(dearest_first, shelf, market, effort, edit bought)

  var pieces = copy shelf
  for at, count in bought {
    if count > 0 { add_pieces(edit pieces, market.offers[at], count) }
  }

  shares = wants.share_out(dearest_first, pieces)
  rest = List.filled_by(shares.size, at => Want { ..dearest_first[at], count: shares[at].unmet })
  buy_rest(rest.filter(want => market.sells_any(want.fits)), market, edit bought)

  Choice { bought, is_cheapest }
}

// Settles which of a want's numbers is tried first: the listed one, and then the rest by name. They
// come in the catalogs' order, which mustn't settle ties.
fn in_order_of_preference(fits: [Code]) -> List<Code> {
  fits[..1] + fits[1..].sorted_by(part => Text(part))
}

// What one piece of a want costs, in cents. If it's sold loose, that price counts as both.
data PieceCost { singly: Int, in_bulk: Int }

// The price in bulk breaks a tie, since a search that's cut short may leave a want that's only in
// kits to buy a kit for each piece.
fn PieceCost.is_dearer_than(self, other: PieceCost) -> Bool {
  if @singly != other.singly { @singly > other.singly } else { @in_bulk > other.in_bulk }
}

// Returns the wants' positions in the order that settles which are covered by the shelf and the
// kits, and which are left to be bought. The dearest come first, and equal ones stay in order.
fn buying_order(wanted: [Want], market: Market) -> List<Int> {
  in_bulk = bulk_prices(market)
  costs = wanted.map(want => {
    singly = market.piece_price(want.fits)
    if market.find_loose(want.fits) is not none { return PieceCost { singly, in_bulk: singly } }
    PieceCost { singly, in_bulk: want.fits.filter_map(part => in_bulk.get(part)).min() else singly }
  })

  costs.sorted_indexes((one, other) => one.is_dearer_than(other))
}

// Returns the least that a piece of each part costs, in cents, in a kit that's bought just for it.
fn bulk_prices(market: Market) -> Map<Code, Int> {
  var prices = Map<Code, Int>()
  for part, packs in packs_by_part(market) {
    prices[part] = packs.map(it => market.offers[it.offer].price.units / it.quantity).min()
      else panic("each of these parts is in some kit")
  }

  prices
}

// Compares kits with loose parts, over all the wants together. Returns whether it finished.
fn buy_kits(
  wanted: [Want],
  shelf: Map<Code, Size>,
  market: Market,
  effort: Int,
  edit bought: List<Size>,
) -> Bool {
  var positions = Map<Code, Size>()            // Of the wanted parts in a kit or on the shelf.
  var totals = Map<(List<Size>, Int), Size>()  // Wants with the same parts and price are added up.
  for want in wanted {
    var parts = List<Size>()
    for part in want.fits {
      if not shelf.has(part) and market.find_kit([part]) is none { continue }
      next = positions.size
      parts.push(positions.get_or_insert(part, next))
    }

    if parts.is_empty() { continue }
    totals.get_or_insert((parts.sorted(), market.piece_price(want.fits)), 0) += want.count
  }

  offers = useful_kits(market, positions)
  demands = totals.map(((parts, price), count) => Demand { parts, count, price })
  kits = offers.map((contents, at) => Kit { price: market.offers[at].price.units, contents })
  var cart = Basket(demands, kits, positions.keys().map(part => shelf.get(part) else 0))
  is_complete = kit_search.fill(edit cart, effort)
  for kit, at in offers.values() { bought[at] = cart.counts[kit] }
  is_complete
}

// Returns the cheapest kit for each set of wanted pieces that some kit holds.
fn useful_kits(market: Market, positions: Map<Code, Size>) -> Map<List<(Size, Size)>, Size> {
  var cheapest = Map<List<(Size, Size)>, Size>()
  for at, offer in market.offers {
    if offer.is_loose() { continue }
    contents =
      offer.contents.filter_map(piece => (try positions.get(piece.part), Size(piece.quantity)))
    if contents.is_empty() { continue }
    edit best = cheapest.get_or_insert(contents.sorted(), at)
    if offer.price < market.offers[best].price { best = at }
  }

  cheapest
}

// Buys loose what the chosen kits don't cover, or in a kit if it isn't sold loose.
fn buy_rest(wanted: [Want], market: Market, edit bought: List<Size>) {
  packs = packs_by_part(market)
  var spare = Map<Code, Size>()
  for want in wanted {
    uncovered = use_spares(edit spare, want.fits, want.count)
    if uncovered == 0 { continue }

    pack = market.find_loose(want.fits).map(offer => Pack { offer, quantity: 1 })
      else want.fits
        .flat_map(part => packs.get(part) else [])
        .min_by(it => market.offers[it.offer].price * uncovered.ceil_div(it.quantity))
      else panic("someone sells what's wanted")
    copies = uncovered.ceil_div(pack.quantity)
    bought[pack.offer] += copies
    add_pieces(edit spare, market.offers[pack.offer], copies)
    _ = use_spares(edit spare, want.fits, uncovered)
  }
}

// An offer's position, and how many pieces of some part it has.
data Pack { offer: Size, quantity: Size }

fn packs_by_part(market: Market) -> Map<Code, List<Pack>> {
  var packs = Map<Code, List<Pack>>()
  for at, offer in market.offers {
    if offer.is_loose() { continue }
    for piece in offer.contents {
      packs.get_or_insert(piece.part, []).push(Pack { offer: at, quantity: piece.quantity })
    }
  }

  packs
}

// Returns how many of the `count` pieces are still uncovered.
fn use_spares(edit spare: Map<Code, Size>, fits: [Code], count: Size) -> Size {
  var uncovered = count
  for part in fits {
    edit left = spare.get(part) else continue
    used = min(left, uncovered)
    left -= used
    uncovered -= used
  }

  uncovered
}

pub fn add_pieces(edit pieces: Map<Code, Size>, offer: Offer, copies: Size) {
  for piece in offer.contents {
    pieces.get_or_insert(piece.part, 0) += piece.quantity * copies
  }
}
