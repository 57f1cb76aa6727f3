// Plans a batch: the shelf first, and then purchases for whatever is still missing.
import ../parts { Code, Money }
import ./audit
import ./market { Market }
import ./plan { Line, Need, Pick, Plan, Purchase }
import ./purchasing
import ./wants { share_out, Want }

// The budget of the search for kits, which comes to a second or two.
const full_effort = 100_000_000

pub fn make_plan(
  needs: [Need],
  shelf: Map<Code, Size>,
  market: Market,
  effort: Int = full_effort,
) -> Plan {
  claim audit.keeps_rules(result, needs, shelf, market)

  made = draft(needs, shelf, market, effort)
  if not audit.passes(made, needs, shelf, market) { panic("the plan breaks a rule") }
  made
}

fn draft(needs: [Need], shelf: Map<Code, Size>, market: Market, effort: Int) -> Plan {
  order =
    List.filled_by(needs.size, at => Size(at)).sorted_by(at => claim_on_shelf(needs[at], market))
  wanted = order.map(at => Want { fits: needs[at].fits, count: needs[at].quantity })
  purchasing.Choice { purchases, is_cheapest } = purchasing.choose(wanted, shelf, market, effort)

  var pieces = Map<Code, Size>()
  for purchase in purchases {
    purchasing.add_pieces(edit pieces, purchase.offer, purchase.count)
  }

  var lines = needs.map(need => Line { need }), lots = lots_by_part(purchases)
  for rank, share in share_out(wanted, shelf, reserve: pieces) {
    edit line = lines[order[rank]]
    for (part, count) in share.got { line.picks.push(Pick { source: :shelf, part, count }) }
    for (part, count) in share.from_reserve { deal(edit lots[part], count, edit line.picks) }
    line.unavailable = share.unmet
  }

  Plan { lines, purchases, loose_total: loose_total(wanted, shelf, market), is_cheapest }
}

// Ranks the needs for a piece on the shelf that fits several, as a shop that bought no kits would.
// It goes first to one that nobody sells, then to one that isn't sold loose, and then to the one
// that costs most.
fn claim_on_shelf(need: Need, market: Market) -> (Int, Int) {
  if market.find_loose(need.fits) is some(at) { return (2, -market.offers[at].price.units) }
  if market.sells_any(need.fits) { (1, 0) } else { (0, 0) }
}

// Each lot is all of one purchase's pieces of a part.
fn lots_by_part(purchases: [Purchase]) -> Map<Code, Deque<Pick>> {
  var lots = Map<Code, Deque<Pick>>()
  for at, purchase in purchases {
    for piece in purchase.offer.contents {
      lot = Pick { source: :purchase(at), part: piece.part, count: piece.quantity * purchase.count }
      lots.get_or_insert(piece.part, Deque()).push_back(lot)
    }
  }

  lots
}

// Moves `count` pieces from the first of these lots to `picks`.
fn deal(edit lots: Deque<Pick>, count: Size, edit picks: List<Pick>) {
  var missing = count
  while missing > 0 {
    dealt = min(missing, lots[0].count)
    picks.push(Pick { ..lots[0], count: dealt })
    lots[0].count -= dealt
    missing -= dealt
    if lots[0].count == 0 { _ = lots.pop_front() }
  }
}

// What the order would cost with no kits, or none if it can't do without them.
fn loose_total(wanted: [Want], shelf: Map<Code, Size>, market: Market) -> Money? {
  var total: Money = 0
  for at, share in share_out(wanted, shelf) {
    if share.unmet > 0 and market.sells_any(wanted[at].fits) {
      total += market.offers[try market.find_loose(wanted[at].fits)].price * share.unmet
    }
  }

  total
}
