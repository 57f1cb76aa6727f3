import ./parts { Quantity }
import ./planning/planner
import ./planning/samples { counts, market_of, needs_of }

type Few = Int where 1 <= it <= 9

test "the sheet gives each job all that it listed, and no more than there is" (wanted: [Few; 4]) {
  fits = ["A", "AB", "BC", "U"]
  needs = needs_of(List.filled_by(4, at => (Text(fits[at]), Quantity(wanted[at]))))
  offers = market_of([("A", 5), ("B", 6), ("AAAB", 12), ("ACC", 9)])
  sheet = sheet_of(planner.make_plan(needs, counts("AU"), offers))

  divisions = (sheet.kits + sheet.loose).flat_map(bought => bought.parts)
  expect divisions.all(division => division.spare >= 0)
  portions = sheet.shelf.flat_map(it => it.portions) + divisions.flat_map(it => it.portions)
  for need in needs {
    given = portions.filter(it => it.job == need.job).sum(it => it.count)
    missing = sheet.unavailable.filter(it => it.job == need.job).sum(it => it.count)
    expect given + missing == need.quantity
  }
}

test "a pack of one part is divided as a kit, and several loose pieces aren't" {
  made = planner.make_plan(needs_of([("A", 3), ("B", 2)]), Map(), market_of([("AA", 5), ("B", 6)]))
  sheet = sheet_of(made)
  expect sheet.kits.map(it => "{it.count} {it.sku}") == ["2 AA"]
  expect sheet.loose.map(it => "{it.count} {it.sku}") == ["2 B"]
}
