import ../parts { Price, Quantity }
import ./samples { counts, market_of, needs_of }

fn plan_for(wanted: [(Text, Quantity)], shelf: Str, prices: [(Text, Price)]) -> Plan {
  make_plan(needs_of(wanted), counts(shelf), market_of(prices))
}

fn Plan.order(self) -> Text {
  @purchases.map(purchase => "{purchase.count} {purchase.offer.sku}").join(", ")
}

test "the shelf is used first, then the cheapest number that fits, and the rest is unavailable" {
  made = plan_for([("AB", 3), ("C", 2)], "ACD", [("A", 9), ("B", 7), ("D", 1)])
  expect made.lines[0].picks == [
    Pick { source: :shelf, part: "A", count: 1 },
    Pick { source: :purchase(0), part: "B", count: 2 },
  ]
  expect made.lines[1].picks == [Pick { source: :shelf, part: "C", count: 1 }]
  expect made.lines.map(line => line.unavailable) == [0, 1]
  expect made.order() == "2 B" and made.total() == 14 and made.loose_total == 14
}

test "a piece on the shelf goes where it's hardest to replace" {
  wanted: List<(Text, Quantity)> = [("AS", 1), ("BS", 1), ("KS", 1), ("US", 1)]
  prices: List<(Text, Price)> = [("A", 1), ("B", 50), ("KK", 5)]
  expect plan_for(wanted, "S", prices).order() == "1 A, 1 B, 1 KK"
  expect plan_for(wanted, "SS", prices).order() == "1 A, 1 B"
  expect plan_for(wanted, "SSS", prices).order() == "1 A"
}

test "a part that's only sold in a kit is bought in one, which jobs share" {
  made = plan_for([("A", 1), ("A", 2), ("B", 1)], "", [("AAB", 30)])
  expect made.order() == "2 AAB" and made.loose_total is none
  expect made.lines.map(line => line.ordered()) == [1, 2, 1]
}

expect plan_for([], "A", [("A", 1)]) == Plan { lines: [], purchases: [], loose_total: 0 }
