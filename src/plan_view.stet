// A plan as the owner sees it: an order for each supplier, and where each listed part comes from.
import json { Json }
import ./parts { Code, Label, Money }
import ./planning/plan { Line, Need, Pick, Plan, Purchase }

pub data OrderLine { sku: Code, count: Int, price: Money, cost: Money }
pub data Order { supplier: Label, total: Money, lines: List<OrderLine> }

pub data FromShelf { part: Code, count: Int }
pub data OnOrder { part: Code, count: Int, supplier: Label, sku: Code }

pub data Coverage {
  job: Label,
  listed: Code,
  quantity: Int,
  from_shelf: List<FromShelf> = [],
  ordered: List<OnOrder> = [],
  unavailable: Int,
}

// `numbers` are all those that would do, for asking around.
pub data Shortage { job: Label, bench: Text, listed: Code, count: Int, numbers: List<Code> }

pub data PlanView {
  total: Money,
  loose_total: Money?,
  is_cheapest: Bool,
  orders: List<Order>,
  unavailable: List<Shortage>,
  needs: List<Coverage>,
}

pub PlanView is Json { writes_null = true }

pub fn view_of(made: Plan) -> PlanView {
  claim are_orders_of(result.orders, made) and are_shortages_of(result.unavailable, made)
  claim result.total.units == result.orders.sum(order => order.total.units)
  claim result.loose_total == made.loose_total

  PlanView {
    total: made.total(),
    loose_total: made.loose_total,
    is_cheapest: made.is_cheapest,
    orders: orders_of(made),
    unavailable: shortages_of(made),
    needs: made.lines.map(line => coverage_of(line, made)),
  }
}

// Each supplier in the plan has one order, which has just its own purchases.
spec fn are_orders_of(orders: [Order], made: Plan) -> Bool {
  orders.all_distinct(order => order.supplier)
    and (every purchase in made.purchases {
      any order in orders { order.supplier == purchase.offer.supplier }
    })
    and every order in orders {
      is_order_for(
        order,
        made.purchases.filter(purchase => purchase.offer.supplier == order.supplier),
      )
    }
}

spec fn is_order_for(order: Order, purchases: [Purchase]) -> Bool {
  0 < order.lines.size
    and order.total.units == purchases.sum(it => it.offer.price.units * it.count)
    and order.lines.all_distinct(line => line.sku)
    and (every purchase in purchases {
      any line in order.lines { line.sku == purchase.offer.sku }
    })
    and every line in order.lines {
      is_line_for(line, purchases.filter(it => it.offer.sku == line.sku))
    }
}

spec fn is_line_for(line: OrderLine, purchases: [Purchase]) -> Bool {
  0 < purchases.size
    and line.price == purchases[0].offer.price
    and line.count == purchases.sum(it => it.count)
    and line.cost.units == purchases.sum(it => it.offer.price.units * it.count)
}

pub fn orders_of(made: Plan) -> List<Order> {
  claim are_orders_of(result, made)
  claim result.sum(order => order.total.units)
    == made.purchases.sum(it => it.offer.price.units * it.count)

  groups = made.purchases.group_by(purchase => purchase.offer.supplier)
  proof sum_by_groups(
    made.purchases,
    purchase => purchase.offer.supplier,
    groups,
    it => it.offer.price.units * it.count,
  )
  groups.map((supplier, purchases) => order_for(supplier, purchases))
}

fn order_for(supplier: Label, purchases: [Purchase]) -> Order {
  claim result.supplier == supplier and (purchases.is_empty() or is_order_for(result, purchases))

  // An item's whole and opened copies share a line.
  lines = purchases.group_by(it => it.offer.sku).map((sku, own) => OrderLine {
    sku,
    count: own.sum(it => it.count),
    price: own[0].offer.price,
    cost: own.sum(it => it.cost()),
  })

  Order { supplier, total: purchases.sum(it => it.cost()), lines }
}

pub spec fn are_shortages_of(shortages: [Shortage], made: Plan) -> Bool {
  short = made.lines.filter(line => line.unavailable > 0)
  shortages.size == short.size and every at, shown in shortages {
    shown.count == short[at].unavailable
      and shown.job == short[at].need.job
      and shown.bench == short[at].need.bench
      and shown.listed == short[at].need.listed
      and shown.numbers == short[at].need.fits
  }
}

pub fn shortages_of(made: Plan) -> List<Shortage> {
  claim are_shortages_of(result, made)

  made.lines.filter(line => line.unavailable > 0).map(line => {
    Need { job, bench, listed, fits, .. } = line.need
    Shortage { job, bench, listed, count: line.unavailable, numbers: fits }
  })
}

fn coverage_of(line: Line, made: Plan) -> Coverage {
  Need { job, listed, quantity, .. } = line.need
  var coverage = Coverage { job, listed, quantity, unavailable: line.unavailable }
  for Pick { source, part, count } in line.picks {
    match source {
      :shelf => coverage.from_shelf.push(FromShelf { part, count })
      :purchase(at) => {
        offer = made.purchases[at].offer
        coverage.ordered.push(OnOrder { part, count, supplier: offer.supplier, sku: offer.sku })
      }
    }
  }

  coverage
}
