import ./catalog { Item, Piece }
import ./parts { Quantity }
import ./planning/market { Market }
import ./planning/plan { Need }
import ./planning/planner
import ./planning/samples { market_of, needs_of }
import ./teardown { Bench }

// Each job wants this many As at this bench, and they only come in threes.
fn plan_for(wanted: [(Bench, Quantity)]) -> Plan {
  var needs = needs_of(wanted.map(it => (Text("A"), it.1)))
  for at, it in wanted { needs[at].bench = it.0 }
  planner.make_plan(needs, Map(), market_of([("AAA", 5)]))
}

fn losing(made: Plan, copies: Size, supplier: Label = "ACME") -> List<Loss> {
  losses_of(made, Map.of_pairs([(supplier, Map.of_pairs([(Code("AAA"), copies)]))]))
}

test "spares are lost first, and then portions from the last on the sheet" {
  made = plan_for([("Right", 2), ("Left", 3), ("Right", 2)])
  (copies, lost) = each((1, "2:1"), (2, "0:2 2:2"), (3, "1:3 0:2 2:2"))
  expect losing(made, copies).map(it => "{it.job}:{it.count}").join(" ") == lost
  expect losing(made, copies, "OTHER") == []
}

test "an item's missing copies are divided between its opened and its whole purchase" {
  var offers = Market()
  offers.add_items("ACME", [
    Item { sku: "K", price: 5, contents: [Piece { part: "A", quantity: 3 }] },
  ])
  made = planner.make_plan(needs_of([("A", 4), ("K", 2)]), Map(), offers)
  expect made.purchases.map(it => it.offer.is_whole()) == [false, true]

  (copies, opened, whole) = each((1, 1, 0), (2, 2, 0), (3, 2, 1), (4, 2, 2))
  missing = Map.of_pairs([(Code("K"), Size(copies))])
  expect copies_lost(made, Map.of_pairs([(Label("ACME"), missing)])) == [opened, whole]
  expect copies_lost(made, Map.of_pairs([(Label("OTHER"), missing)])) == [0, 0]
}

type Few = Int where 1 <= it <= 9

test "the benches keep all the pieces that came, and no others" (wanted: [Few; 3], gone: Few) {
  made = plan_for([("B", wanted[0]), ("C", wanted[1]), ("A", wanted[2])])
  ordered = made.purchases[0].count
  copies = min(gone, ordered)
  losses = losing(made, copies)
  expect wanted.sum() - losses.sum(it => it.count) == min(wanted.sum(), 3 * (ordered - copies))
  for line in made.lines {
    expect losses.filter(it => it.job == line.need.job).sum(it => it.count) <= line.need.quantity
  }
}
