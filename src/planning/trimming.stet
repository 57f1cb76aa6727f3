// Takes the plain waste out of an order. A search that's cut short can leave a kit that later ones
// have made useless, or a loose piece that a kit has to spare. Trimming never raises the cost, and
// leaves the shelf's pieces where they are.
import ../parts { Code }
import ./lots { Lots }
import ./market { Market, Offer }
import ./plan { Line, Pick }

// Pieces of one offer that a line was dealt. Each would cost it `price` cents if bought singly.
data Use { line: Size, part: Code, count: Size, price: Int }

// `bought` has the copies of each of the market's offers, and the picks name those positions.
pub fn trim(
  edit lines: List<Line>,
  edit bought: List<Size>,
  market: Market,
  dealing_order: [Size],
) {
  by_offer = take_back(edit lines, market)
  var spares = Lots()
  for at in dealing_order {
    if bought[at] == 0 { continue }
    dealt = by_offer[at]
    bought[at] = copies_to_keep(market.offers[at], bought[at], dealt)
    var left = market.offers[at].pieces(bought[at])
    for Use { line, part, count, .. } in served(dealt, edit left) {
      lines[line].add(Pick { source: :purchase(at), part, count })
    }

    spares.add(at, left)
  }

  // What's only sold in kits comes first, since the other lines may use those kits' spares.
  for is_sold_loose in [false, true] {
    for edit line in lines {
      if line.uncovered() > 0 and (market.find_loose(line.need.fits) is not none) == is_sold_loose {
        top_up(edit line, edit spares, edit bought, market)
      }
    }
  }
}

// Removes the lines' ordered pieces, and returns them by offer, dearest first.
fn take_back(edit lines: List<Line>, market: Market) -> List<List<Use>> {
  var by_offer = List.filled(market.offers.size, List<Use>())
  for line in 0..lines.size {
    price = market.piece_price(lines[line].need.fits)
    for Pick { source, part, count } in lines[line].picks {
      if source is :purchase(at) { by_offer[at].push(Use { line, part, count, price }) }
    }

    lines[line].picks.retain(pick => pick.source is :shelf)
  }

  for edit dealt in by_offer { dealt.sort_by_int(it => -it.price) }
  by_offer
}

// Cuts each use in turn to the pieces that are left, and takes those.
fn served(dealt: [Use], edit left: Map<Code, Size>) -> List<Use> {
  var kept = List<Use>()
  for it in dealt {
    count = min(it.count, left[it.part])
    left[it.part] -= count
    if count > 0 { kept.push(Use { ..it, count }) }
  }

  kept
}

// What the pieces that these copies serve would cost singly.
fn worth(offer: Offer, copies: Size, dealt: [Use]) -> Int {
  var left = offer.pieces(copies)
  served(dealt, edit left).sum(it => it.count * it.price)
}

// Returns how many copies are used, and cost no more than their pieces would singly. No copy is
// worth more than the one before it, so each step halves the range.
fn copies_to_keep(offer: Offer, most: Size, dealt: [Use]) -> Size {
  if offer.is_loose() { return 0 }  // It's bought again if no kit has one to spare.

  var low: Size = 0, high = most
  while low < high {
    middle = (low + high) / 2
    next = worth(offer, middle + 1, dealt) - worth(offer, middle, dealt)
    if next > 0 and next >= offer.price.units { low = middle + 1 } else { high = middle }
  }

  low
}

// Gives the line any spares that fit, and buys the rest.
fn top_up(edit line: Line, edit spares: Lots, edit bought: List<Size>, market: Market) {
  fits = copy line.need.fits
  for part in fits { spares.deal(part, line.uncovered(), edit line) }
  if line.uncovered() == 0 { return }

  at = market.find_single(fits) else panic("someone sells what was ordered")
  in_each = market.offers[at].contents.filter(it => fits.has(it.part)).sum(it => Int(it.quantity))
  copies = line.uncovered().ceil_div(in_each)
  bought[at] += copies
  spares.add(at, market.offers[at].pieces(copies))
  for part in fits { spares.deal(part, line.uncovered(), edit line) }
}
