// Plans a batch: the shelf first, and then purchases for whatever that doesn't cover.
import ../parts { Code, Money }
import ./audit
import ./dealing { ShelfQueue }
import ./market { Market }
import ./plan { Line, Need, Plan, Purchase }
import ./purchasing
import ./ranking { Ranking }
import ./trimming
import ./wants { share_out, Want }

// The budget of the search for kits, which comes to a second or two.
const full_effort = 100_000_000

pub fn make_plan(
  needs: [Need],
  shelf: Map<Code, Size>,
  market: Market,
  effort: Int = full_effort,
) -> Plan {
  claim audit.keeps_rules(result, needs, shelf, market)

  made = draft(needs, shelf, market, effort)
  if not audit.passes(made, needs, shelf, market) { panic("the plan breaks a rule") }
  made
}

fn draft(needs: [Need], shelf: Map<Code, Size>, all: Market, effort: Int) -> Plan {
  ranked = ranking.rank(all, Set.of(needs.flat_map(need => need.fits)))
  market = ranked.market
  queue = ShelfQueue(needs, market)
  var choice = purchasing.choose(queue.wanted, shelf, market, effort)

  dealing_order = ranked.dealing_order(choice.is_cheapest)
  var lines = dealing.deal(needs, queue, shelf, choice.bought, market, dealing_order)
  trimming.trim(edit lines, edit choice.bought, market, dealing_order)

  purchases = list_purchases(edit lines, choice.bought, ranked)
  Plan {
    lines,
    purchases,
    loose_total: loose_total(queue.wanted, shelf, market),
    is_cheapest: choice.is_cheapest,
  }
}

// Returns the offers that are bought, and has the picks name them by their positions in that list.
fn list_purchases(edit lines: List<Line>, bought: [Size], ranked: Ranking) -> List<Purchase> {
  var purchases = List<Purchase>(), positions = List.filled(bought.size, Size(0))
  for at in ranked.paperwork_order {
    positions[at] = purchases.size
    if bought[at] > 0 {
      purchases.push(Purchase { offer: ranked.market.offers[at], count: bought[at] })
    }
  }

  for edit line in lines {
    for edit pick in line.picks {
      if pick.source is :purchase(at) { pick.source = :purchase(positions[at]) }
    }
  }

  purchases
}

// What the order would cost with no kit opened, or none if some piece is only sold inside one.
fn loose_total(wanted: [Want], shelf: Map<Code, Size>, market: Market) -> Money? {
  var total: Money = 0
  for at, share in share_out(wanted, shelf) {
    if share.unmet > 0 and market.sells_any(wanted[at].fits) {
      total += market.offers[try market.find_loose(wanted[at].fits)].price * share.unmet
    }
  }

  total
}
