// Plans a batch: the shelf first, and then purchases for whatever that doesn't cover.
import ../parts { Code, Money }
import ./audit
import ./lots { Lots }
import ./market { Market }
import ./plan { Line, Need, Pick, Plan, Purchase }
import ./purchasing
import ./ranking { Ranking }
import ./trimming
import ./wants { share_out, Want }

// The budget of the search for kits, which comes to a second or two.
const full_effort = 100_000_000

pub fn make_plan(
  needs: [Need],
  shelf: Map<Code, Size>,
  market: Market,
  effort: Int = full_effort,
) -> Plan {
  claim audit.keeps_rules(result, needs, shelf, market)

  made = draft(needs, shelf, market, effort)
  if not audit.passes(made, needs, shelf, market) { panic("the plan breaks a rule") }
  made
}

fn draft(needs: [Need], shelf: Map<Code, Size>, all: Market, effort: Int) -> Plan {
  Ranking { market, as_listed } = ranking.rank(all, Set.of(needs.flat_map(need => need.fits)))
  order =
    needs.map(need => claim_on_shelf(need, market)).sorted_indexes((one, other) => one < other)
  wanted = order.map(at => Want { fits: needs[at].fits, count: needs[at].quantity })
  choice = purchasing.choose(wanted, shelf, market, effort)

  // The order of dealing affects what's trimmed, so it follows the catalogs only when trimming has
  // nothing to save.
  in_turn = if choice.is_cheapest { copy as_listed } else { as_listed.sorted() }
  var pieces = Map<Code, Size>(), ordered = Lots()
  for at in in_turn {
    copies = choice.bought[at]
    if copies == 0 { continue }
    purchasing.add_pieces(edit pieces, market.offers[at], copies)
    ordered.add(at, market.offers[at].pieces(copies))
  }

  var lines = needs.map(need => Line { need })
  for rank, share in share_out(wanted, shelf, reserve: pieces) {
    edit line = lines[order[rank]]
    for (part, count) in share.got { line.picks.push(Pick { source: :shelf, part, count }) }
    for (part, count) in share.from_reserve { ordered.deal(part, count, edit line) }
    line.unavailable = share.unmet
  }

  var bought = copy choice.bought
  trimming.trim(edit lines, edit bought, market, in_turn)
  (purchases, is_cheapest) =
    (list_purchases(edit lines, bought, market, as_listed), choice.is_cheapest)
  Plan { lines, purchases, loose_total: loose_total(wanted, shelf, market), is_cheapest }
}

// Ranks the needs for a piece on the shelf that fits several, as a shop that opened no kits would.
// It goes first to one that nobody sells, then to one that isn't sold loose, and then to the one
// that costs most.
fn claim_on_shelf(need: Need, market: Market) -> (Int, Int) {
  if market.find_loose(need.fits) is some(at) { return (2, -market.offers[at].price.units) }
  if market.sells_any(need.fits) { (1, 0) } else { (0, 0) }
}

// Returns the offers that are bought, and has the picks name them by their positions in that list.
fn list_purchases(
  edit lines: List<Line>,
  bought: [Size],
  market: Market,
  as_listed: [Size],
) -> List<Purchase> {
  var purchases = List<Purchase>(), positions = List.filled(bought.size, Size(0))
  for at in as_listed {
    positions[at] = purchases.size
    if bought[at] > 0 {
      purchases.push(Purchase { offer: market.offers[at], count: bought[at] })
    }
  }

  for edit line in lines {
    for edit pick in line.picks {
      if pick.source is :purchase(at) { pick.source = :purchase(positions[at]) }
    }
  }

  purchases
}

// What the order would cost with no kit opened, or none if some piece is only sold inside one.
fn loose_total(wanted: [Want], shelf: Map<Code, Size>, market: Market) -> Money? {
  var total: Money = 0
  for at, share in share_out(wanted, shelf) {
    if share.unmet > 0 and market.sells_any(wanted[at].fits) {
      total += market.offers[try market.find_loose(wanted[at].fits)].price * share.unmet
    }
  }

  total
}
