// Plans a batch: the shelf first, and then purchases for whatever is still missing.
import ../parts { Code, Money }
import ./audit
import ./market { Market }
import ./plan { Line, Need, Pick, Plan, Purchase }
import ./purchasing
import ./wants { share_out, Want }

// The budget of the search for kits, which comes to a second or two.
const full_effort = 100_000_000

pub fn make_plan(
  needs: [Need],
  shelf: Map<Code, Size>,
  market: Market,
  effort: Int = full_effort,
) -> Plan {
  claim audit.keeps_rules(result, needs, shelf, market)

  made = draft(needs, shelf, market, effort)
  if not audit.passes(made, needs, shelf, market) { panic("the plan breaks a rule") }
  made
}

fn draft(needs: [Need], shelf: Map<Code, Size>, market: Market, effort: Int) -> Plan {
  var lines = needs.map(need => Line { need })
  var buyers = List<Size>(), to_buy = List<Want>()

  order =
    List.filled_by(needs.size, at => Size(at)).sorted_by(at => claim_on_shelf(needs[at], market))
  shares =
    share_out(order.map(at => Want { fits: needs[at].fits, count: needs[at].quantity }), shelf)
  for rank, share in shares {
    at = order[rank]
    for (part, count) in share.got { lines[at].picks.push(Pick { source: :shelf, part, count }) }
    if not needs[at].fits.any(part => market.sells(part)) {
      lines[at].unavailable = share.unmet
    } else if share.unmet > 0 {
      buyers.push(at)
      to_buy.push(Want { fits: needs[at].fits, count: share.unmet })
    }
  }

  purchasing.Choice { purchases, is_cheapest } = purchasing.choose(to_buy, market, effort)
  for rank, picks in divide(purchases, to_buy) { lines[buyers[rank]].picks.extend(picks) }
  Plan { lines, purchases, loose_total: loose_total(to_buy, market), is_cheapest }
}

// Ranks the needs for a piece on the shelf that fits several. It goes first to one that nobody
// sells, then to one that's only sold in kits, and then to the one that costs most.
fn claim_on_shelf(need: Need, market: Market) -> (Int, Int) {
  if market.find_loose(need.fits) is some(at) { return (2, -market.offers[at].price.units) }
  if market.find_kit(need.fits) is some(at) { return (1, -market.offers[at].price.units) }
  (0, 0)
}

// Returns the pieces of the purchases that go to each want.
fn divide(purchases: [Purchase], wanted: [Want]) -> List<List<Pick>> {
  var pieces = Map<Code, Size>(), lots = Map<Code, Deque<Pick>>()
  for at, purchase in purchases {
    purchasing.add_pieces(edit pieces, purchase.offer, purchase.count)
    for piece in purchase.offer.contents {
      lot = Pick { source: :purchase(at), part: piece.part, count: piece.quantity * purchase.count }
      lots.get_or_insert(piece.part, Deque()).push_back(lot)
    }
  }

  var divided = List<List<Pick>>()
  for share in share_out(wanted, pieces) {
    var picks = List<Pick>()
    for (part, count) in share.got { deal(edit lots[part], count, edit picks) }
    divided.push(picks)
  }

  divided
}

// Moves `count` pieces from the first of these lots to `picks`.
fn deal(edit lots: Deque<Pick>, count: Size, edit picks: List<Pick>) {
  var missing = count
  while missing > 0 {
    dealt = min(missing, lots[0].count)
    picks.push(Pick { ..lots[0], count: dealt })
    lots[0].count -= dealt
    missing -= dealt
    if lots[0].count == 0 { _ = lots.pop_front() }
  }
}

fn loose_total(wanted: [Want], market: Market) -> Money? {
  var total: Money = 0
  for want in wanted {
    total += market.offers[try market.find_loose(want.fits)].price * want.count
  }

  total
}
