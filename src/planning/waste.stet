// The audit's rules about each purchase by itself. They apply whether or not all the parts are sold
// loose.
import ../parts { Code }
import ./market { Market }
import ./plan { Line, Plan, Purchase, Source }
import ./promises { promised, Promises }

// No item's last copy costs more than the pieces that are taken from it would singly. A piece is
// priced for the dearest line that gets that part from the item.
pub spec fn every_copy_pays(made: Plan, market: Market) -> Bool {
  every at, purchase in made.purchases {
    purchase.offer.price.units <= purchase.offer.contents.sum(piece => {
      max(
        promised(made.lines, :purchase(at), piece.part) - (purchase.count - 1) * piece.quantity,
        0,
      ) * top_price(made.lines, :purchase(at), piece.part, market)
    })
  }
}

// No line gets a loose piece while one that fits it is spare in the same order.
pub spec fn spares_come_first(made: Plan) -> Bool {
  every line in made.lines {
    if gets_loose(line, made.purchases) {
      every part in line.need.fits { not is_spare(part, made) }
    }
  }
}

// Each whole copy goes to a line. So an item's spares are all in its opened copies, which are the
// first to go missing.
pub spec fn no_whole_copy_is_spare(made: Plan) -> Bool {
  every at, purchase in made.purchases {
    if purchase.offer.sells_loose(purchase.offer.sku) {
      promised(made.lines, :purchase(at), purchase.offer.sku) == purchase.count
    }
  }
}

spec fn top_price(lines: [Line], source: Source, part: Code, market: Market) -> Int {
  last = lines.last() else return 0
  earlier = top_price(lines[..lines.size - 1], source, part, market)
  if last.picks.any(pick => pick.source == source and pick.part == part) {
    max(earlier, market.piece_price(last.need.fits))
  } else {
    earlier
  }
}

spec fn is_spare(part: Code, made: Plan) -> Bool {
  any at, purchase in made.purchases {
    any piece in purchase.offer.contents {
      piece.part == part
        and promised(made.lines, :purchase(at), part) < purchase.count * piece.quantity
    }
  }
}

fn gets_loose(line: Line, purchases: [Purchase]) -> Bool {
  line.picks.any(
    pick => pick.source is :purchase(at)
      and purchases.get(at) is some(purchase)
      and purchase.offer.is_loose()
  )
}

pub fn copies_pay(made: Plan, counts: Promises, market: Market) -> Bool {
  proved require promises.is_tally(counts, made.lines)
  claim if result { every_copy_pays(made, market) }

  prices = top_prices(made.lines, market)
  for at, purchase in made.purchases {
    worth = purchase.offer.contents.sum(piece => {
      key = (Source.purchase(at), piece.part)
      max((counts.get(key) else 0) - (purchase.count - 1) * piece.quantity, 0)
        * (prices.get(key) else 0)
    })

    if worth < purchase.offer.price.units { return false }
  }

  true
}

fn top_prices(lines: [Line], market: Market) -> Map<(Source, Code), Int> {
  claim every source: Source, part: Code {
    (result.get((source, part)) else 0) == top_price(lines, source, part, market)
  }

  var prices = Map<(Source, Code), Int>()
  for at, line in lines {
    price = market.piece_price(line.need.fits)
    for done, pick in line.picks {
      invariant every source: Source, part: Code {
        (prices.get((source, part)) else 0)
          == if line.picks[..done].any(it => it.source == source and it.part == part) {
            max(top_price(lines[..at], source, part, market), price)
          } else {
            top_price(lines[..at], source, part, market)
          }
      }

      edit top = prices.get_or_insert((pick.source, pick.part), 0)
      top = max(top, price)
    }
  }

  prices
}

pub fn spares_are_used(made: Plan, counts: Promises) -> Bool {
  proved require promises.is_tally(counts, made.lines)
  claim if result { spares_come_first(made) }

  spare = spare_parts(made, counts)
  made.lines.all(
    line => not (gets_loose(line, made.purchases) and line.need.fits.any(part => spare.has(part)))
  )
}

fn spare_parts(made: Plan, counts: Promises) -> Set<Code> {
  proved require promises.is_tally(counts, made.lines)
  claim every part: Code {
    if is_spare(part, made) { result.has(part) }
  }

  var spare = Set<Code>()
  for at, purchase in made.purchases {
    for piece in purchase.offer.contents {
      if (counts.get((:purchase(at), piece.part)) else 0) < purchase.count * piece.quantity {
        _ = spare.add(piece.part)
      }
    }
  }

  spare
}

pub fn whole_copies_are_used(made: Plan, counts: Promises) -> Bool {
  proved require promises.is_tally(counts, made.lines)
  claim if result { no_whole_copy_is_spare(made) }

  for at, Purchase { offer, count } in made.purchases {
    if offer.is_whole() and (counts.get((:purchase(at), offer.sku)) else 0) != count {
      return false
    }
  }

  true
}
