// A plan as the owner sees it: an order for each supplier, and where each listed part comes from.
import json { Json }
import ./parts { Code, Label, Money }
import ./planning/plan { Line, Need, Pick, Plan }

pub data OrderLine { sku: Code, count: Int, price: Money, cost: Money }
pub data Order { supplier: Label, total: Money, lines: List<OrderLine> }

pub data FromShelf { part: Code, count: Int }
pub data OnOrder { part: Code, count: Int, supplier: Label, sku: Code }

pub data Coverage {
  job: Label,
  listed: Code,
  quantity: Int,
  from_shelf: List<FromShelf> = [],
  ordered: List<OnOrder> = [],
  unavailable: Int,
}

// `numbers` are all those that would do, for asking around.
pub data Shortage { job: Label, bench: Text, listed: Code, count: Int, numbers: List<Code> }

pub data PlanView {
  total: Money,
  loose_total: Money?,
  is_cheapest: Bool,
  orders: List<Order>,
  unavailable: List<Shortage>,
  needs: List<Coverage>,
}

pub PlanView is Json { writes_null = true }

pub fn view_of(made: Plan) -> PlanView {
  PlanView {
    total: made.total(),
    loose_total: made.loose_total,
    is_cheapest: made.is_cheapest,
    orders: orders_of(made),
    unavailable: shortages_of(made),
    needs: made.lines.map(line => coverage_of(line, made)),
  }
}

pub fn orders_of(made: Plan) -> List<Order> {
  made.purchases.group_by(purchase => purchase.offer.supplier).map((supplier, purchases) => {
    lines = purchases.map(it => OrderLine {
      sku: it.offer.sku,
      count: it.count,
      price: it.offer.price,
      cost: it.cost(),
    })

    Order { supplier, total: lines.sum(line => line.cost), lines }
  })
}

pub fn shortages_of(made: Plan) -> List<Shortage> {
  made.lines.filter(line => line.unavailable > 0).map(line => {
    Need { job, bench, listed, fits, .. } = line.need
    Shortage { job, bench, listed, count: line.unavailable, numbers: fits }
  })
}

fn coverage_of(line: Line, made: Plan) -> Coverage {
  Need { job, listed, quantity, .. } = line.need
  var coverage = Coverage { job, listed, quantity, unavailable: line.unavailable }
  for Pick { source, part, count } in line.picks {
    match source {
      :shelf => coverage.from_shelf.push(FromShelf { part, count })
      :purchase(at) => {
        offer = made.purchases[at].offer
        coverage.ordered.push(OnOrder { part, count, supplier: offer.supplier, sku: offer.sku })
      }
    }
  }

  coverage
}
