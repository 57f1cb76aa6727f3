// Checks a finished plan against the rules, with none of the planner's reasoning. The spec
// functions say what the rules are, and the checks are faster ways to tell.
import ../parts { Code }
import ./floor { is_another_way, Values }
import ./market { Market }
import ./plan { Line, Need, Plan, Purchase, Source }
import ./promises { promised, Promises }
import ./wants { Share, Want }
import ./waste

pub fn passes(made: Plan, needs: [Need], shelf: Map<Code, Size>, market: Market) -> Bool {
  claim if result { keeps_rules(made, needs, shelf, market) }

  counts = promises.tally(made.lines)
  covers(made.lines, needs, market)
    and are_on_offer(made.purchases, market)
    and has_every_piece(counts, shelf, made.purchases)
    and made.lines.all(line => tried_shelf(line, counts, shelf))
    and buys_fewest(made.lines, shelf)
    and waste.copies_pay(made, counts, market)
    and waste.spares_are_used(made, counts)
    and waste.whole_copies_are_used(made, counts)
    and is_worth_it(made, shelf, market)
    and made.total() <= (made.loose_total else made.total())
}

pub spec fn keeps_rules(made: Plan, needs: [Need], shelf: Map<Code, Size>, market: Market) -> Bool {
  every_need_is_covered(made.lines, needs, market)
    and every_purchase_is_on_offer(made.purchases, market)
    and nothing_is_promised_twice(made, shelf)
    and shelf_comes_first(made.lines, shelf)
    and shelf_covers_all_it_can(made.lines, shelf)
    and waste.every_copy_pays(made, market)
    and waste.spares_come_first(made)
    and waste.no_whole_copy_is_spare(made)
    and loose_is_no_cheaper(made, shelf, market)
    and (if made.loose_total is some(shown) { cost(made) <= shown.units })
}

// Each need gets just its quantity, in parts that fit, apart from pieces that nobody sells.
spec fn every_need_is_covered(lines: [Line], needs: [Need], market: Market) -> Bool {
  lines.size == needs.size and every at, line in lines {
    line.need == needs[at]
      and line.is_covered()
      and (line.unavailable == 0 or every part in line.need.fits { not market.sells(part) })
  }
}

// Its supplier, item number, price and contents are all as some offer has them. The sheet
// relies on each part being listed once.
spec fn every_purchase_is_on_offer(purchases: [Purchase], market: Market) -> Bool {
  every purchase in purchases {
    purchase.count > 0
      and market.offers.has(purchase.offer)
      and purchase.offer.contents.all_distinct(piece => piece.part)
  }
}

spec fn nothing_is_promised_twice(made: Plan, shelf: Map<Code, Size>) -> Bool {
  every source: Source, part: Code {
    promised(made.lines, source, part) <= provided(shelf, made.purchases, source, part)
  }
}

// No need is ordered or goes without while a piece that fits it is left on the shelf.
spec fn shelf_comes_first(lines: [Line], shelf: Map<Code, Size>) -> Bool {
  every line in lines {
    if line.unavailable > 0 or any pick in line.picks { pick.source is not :shelf } {
      every part in line.need.fits { promised(lines, :shelf, part) >= (shelf.get(part) else 0) }
    }
  }
}

// Nor would moving the shelf's pieces between lines leave fewer to buy.
spec fn shelf_covers_all_it_can(lines: [Line], shelf: Map<Code, Size>) -> Bool {
  every other: List<Line> {
    if is_another_way(other, lines, shelf) {
      floor.cost_of(lines, _ => 1) <= floor.cost_of(other, _ => 1)
    }
  }
}

// However the shelf is shared out, buying the rest piece by piece costs at least as much. A piece
// that isn't sold loose counts as the cheapest kit that has it.
spec fn loose_is_no_cheaper(made: Plan, shelf: Map<Code, Size>, market: Market) -> Bool {
  every other: List<Line> {
    if is_another_way(other, made.lines, shelf) {
      cost(made) <= floor.cost_of(other, need => market.piece_price(need.fits))
    }
  }
}

spec fn cost(made: Plan) -> Int {
  made.purchases.sum(purchase => purchase.offer.price.units * purchase.count)
}

spec fn provided(shelf: Map<Code, Size>, purchases: [Purchase], source: Source, part: Code) -> Int {
  :purchase(at) = source else return shelf.get(part) else 0
  purchase = purchases.get(at) else return 0
  purchase.count
    * purchase.offer.contents.sum(piece => if piece.part == part { piece.quantity } else { 0 })
}

fn covers(lines: [Line], needs: [Need], market: Market) -> Bool {
  claim result == every_need_is_covered(lines, needs, market)

  if lines.size != needs.size { return false }
  for at, Line { need, picks, unavailable } in lines {
    if need != needs[at] or picks.sum(pick => pick.count) + unavailable != need.quantity {
      return false
    }

    if picks.any(pick => not need.fits.has(pick.part)) { return false }
    if unavailable > 0 and need.fits.any(part => market.sells(part)) { return false }
  }

  true
}

fn are_on_offer(purchases: [Purchase], market: Market) -> Bool {
  claim result == every_purchase_is_on_offer(purchases, market)

  skus = Set.of(purchases.map(purchase => purchase.offer.sku))
  offered = Set.of(market.offers.filter(offer => skus.has(offer.sku)))
  purchases.all(
    purchase => purchase.count > 0
      and offered.has(purchase.offer)
      and parts.find_repeat(purchase.offer.contents, piece => piece.part) is none
  )
}

fn has_every_piece(counts: Promises, shelf: Map<Code, Size>, purchases: [Purchase]) -> Bool {
  claim if result {
    every source: Source, part: Code {
      (counts.get((source, part)) else 0) <= provided(shelf, purchases, source, part)
    }
  }

  for (source, part), count in counts {
    held = match source {
      :shelf => shelf.get(part) else 0
      :purchase(at) => {
        purchase = purchases.get(at) else return false
        purchase.count * purchase.offer.contents.sum(piece => if piece.part == part {
          piece.quantity
        } else {
          0
        })
      }
    }

    if count > held { return false }
  }

  true
}

fn tried_shelf(line: Line, counts: Promises, shelf: Map<Code, Size>) -> Bool {
  (line.unavailable == 0 and line.picks.all(pick => pick.source is :shelf))
    or line.need.fits.all(part => (counts.get((:shelf, part)) else 0) >= (shelf.get(part) else 0))
}

// The parts' values, with the shelf shared out as these lines have it.
fn own_values(lines: [Line], price: fn(Want) -> Size) -> Values {
  shares = lines.map(line => Share {
    got: line.picks.filter(pick => pick.source is :shelf).map(pick => (pick.part, pick.count)),
    unmet: line.ordered(),
  })

  wants.values_of(wants_of(lines), shares, price)
}

// The parts' values, with the shelf's pieces where they save most.
fn best_values(lines: [Line], shelf: Map<Code, Size>, price: fn(Want) -> Size) -> Values {
  wanted = wants_of(lines).sorted_by(want => -price(want))
  wants.values_of(wanted, wants.share_out(wanted, shelf), price)
}

fn wants_of(lines: [Line]) -> List<Want> {
  lines.map(line => Want { fits: line.need.fits, count: line.need.quantity - line.unavailable })
}

fn buys_fewest(lines: [Line], shelf: Map<Code, Size>) -> Bool {
  claim if result { shelf_covers_all_it_can(lines, shelf) }

  lines.sum(line => line.ordered())
    <= floor.least_cost(lines, shelf, own_values(lines, _ => 1), _ => 1)
}

// Sharing out a tangled shelf again can take seconds, and the plan's own values usually do.
fn is_worth_it(made: Plan, shelf: Map<Code, Size>, market: Market) -> Bool {
  is_under_floor(made, shelf, market, own_values(made.lines, it => market.piece_price(it.fits)))
    or is_under_floor(
      made,
      shelf,
      market,
      best_values(made.lines, shelf, it => market.piece_price(it.fits)),
    )
}

fn is_under_floor(made: Plan, shelf: Map<Code, Size>, market: Market, values: Values) -> Bool {
  claim if result { loose_is_no_cheaper(made, shelf, market) }

  made.total().units
    <= floor.least_cost(made.lines, shelf, values, need => market.piece_price(need.fits))
}
