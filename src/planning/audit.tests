import ../parts { Quantity }
import ./planner
import ./samples { counts, market_of, needs_of }

// A is both on the shelf and sold, B comes in a kit with C, and nobody has U.
fn passes_after(spoil: fn(edit Plan)) -> Bool {
  wanted: List<(Text, Quantity)> = [("A", 1), ("A", 1), ("B", 1), ("B", 1), ("U", 1)]
  (needs, shelf) = (needs_of(wanted), counts("A"))
  offers = market_of([("A", 5), ("B", 4), ("BBC", 7)])
  var made = planner.make_plan(needs, shelf, offers)
  spoil(edit made)
  passes(made, needs, shelf, offers)
}

expect passes_after(_ => {})

test "a need can't be dropped, cut short, given the wrong part or wrongly called unavailable" {
  expect not passes_after(made => { _ = made.lines.pop() })
  expect not passes_after(made => made.lines[2].picks.clear())
  expect not passes_after(made => made.lines[2].picks[0].part = "C")
  expect not passes_after(made => made.lines[2] = Line { need: made.lines[2].need, unavailable: 1 })
}

test "a piece can't be promised twice, or come from nowhere" {
  expect not passes_after(made => made.lines[1].picks[0].source = :shelf)
  expect not passes_after(made => made.purchases[1].offer.contents[0].quantity = 1)
  expect not passes_after(made => made.lines[1].picks[0].source = :purchase(each(1, 2)))
}

test "a piece can't be bought while it's on the shelf" {
  expect not passes_after(made => {
    made.lines[0].picks[0].source = :purchase(0)
    made.purchases[0].count = 2
  })
}

expect not passes_after(made => made.purchases[1].offer.price = 8.01)  // It's 8.00 loose.
expect not passes_after(made => made.loose_total = 11.99)              // The order costs 12.00.
