// Decides what to buy, for wants that some supplier can meet.
import ../parts { Code }
import ./market { Market, Offer }
import ./plan { Purchase }
import ./wants { Want }

// Returns purchases that cover every want, in the order of the market's offers.
pub fn choose(wanted: [Want], market: Market) -> List<Purchase> {
  var bought = List.filled(market.offers.size, Size(0))
  buy_rest(wanted, market, edit bought)

  var purchases = List<Purchase>()
  for at, count in bought {
    if count > 0 { purchases.push(Purchase { offer: market.offers[at], count }) }
  }

  purchases
}

// The offer that a want falls back on, which is a kit only if it isn't sold loose.
fn fallback_offer(market: Market, fits: [Code]) -> Size {
  market.find_loose(fits) else market.find_kit(fits) else panic("someone sells what's wanted")
}

// Covers each want in the plainest way, without comparing kits with loose parts.
fn buy_rest(wanted: [Want], market: Market, edit bought: List<Size>) {
  var spare = Map<Code, Size>()
  for want in wanted {
    missing = use_spares(edit spare, want.fits, want.count)
    if missing == 0 { continue }

    at = fallback_offer(market, want.fits)
    offer = market.offers[at]
    useful = offer.contents.sum(piece => if want.fits.has(piece.part) { piece.quantity } else { 0 })
    copies = missing.ceil_div(useful)
    bought[at] += copies
    add_pieces(edit spare, offer, copies)
    _ = use_spares(edit spare, want.fits, missing)
  }
}

// Returns how many of the `count` pieces are still missing.
fn use_spares(edit spare: Map<Code, Size>, fits: [Code], count: Size) -> Size {
  var missing = count
  for part in fits {
    edit left = spare.get(part) else continue
    used = min(left, missing)
    left -= used
    missing -= used
  }

  missing
}

pub fn add_pieces(edit pieces: Map<Code, Size>, offer: Offer, copies: Size) {
  for piece in offer.contents {
    pieces.get_or_insert(piece.part, 0) += piece.quantity * copies
  }
}
