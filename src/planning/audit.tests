import ../parts { Price, Quantity }
import ./plan { Pick }
import ./planner
import ./samples { counts, market_of, needs_of }

// The plan buys the first and the third of these.
fn sample_market() -> Market {
  market_of([("A", 5), ("B", 4), ("BBC", 7), ("BC", 7), ("BBD", 8.01), ("BBE", 8)])
}

// A is both on the shelf and sold, B comes in a kit with C, and nobody has U.
fn passes_after(spoil: fn(edit Plan)) -> Bool {
  wanted: List<(Text, Quantity)> = [("A", 1), ("A", 1), ("B", 1), ("B", 1), ("U", 1)]
  (needs, shelf) = (needs_of(wanted), counts("A"))
  offers = sample_market()
  var made = planner.make_plan(needs, shelf, offers)
  spoil(edit made)
  passes(made, needs, shelf, offers)
}

expect passes_after(_ => {})

test "a need can't be dropped, cut short, given the wrong part or wrongly called unavailable" {
  expect not passes_after(made => { _ = made.lines.pop() })
  expect not passes_after(made => made.lines[2].picks.clear())
  expect not passes_after(made => made.lines[2].picks[0].part = "C")
  expect not passes_after(made => made.lines[2] = Line { need: made.lines[2].need, unavailable: 1 })
}

test "a piece can't be promised twice, or come from nowhere" {
  expect not passes_after(made => made.lines[1].picks[0].source = :shelf)
  expect not passes_after(made => made.purchases[1].offer = sample_market().offers[3])
  expect not passes_after(made => made.lines[1].picks[0].source = :purchase(each(1, 2)))
}

test "a piece can't be bought while it's on the shelf" {
  expect not passes_after(made => {
    made.lines[0].picks[0].source = :purchase(0)
    made.purchases[0].count = 2
  })
}

test "a purchase has to be just what a supplier offers" {
  expect not passes_after(made => made.purchases[1].offer.price = 6.99)
  expect not passes_after(made => made.purchases[1].offer.contents[0].quantity = 3)
  expect not passes_after(made => made.purchases[1].offer.contents[1].part = "D")
  expect not passes_after(made => made.purchases[1].offer.supplier = "OTHER")
  expect not passes_after(made => made.purchases[1].offer.sku = "BC")
  expect not passes_after(made => made.purchases.push(Purchase { ..made.purchases[0], count: 0 }))
}

test "a kit can cost as much as its pieces would loose, but no more" {
  expect passes_after(made => made.purchases[1].offer = sample_market().offers[5])
  expect not passes_after(made => made.purchases[1].offer = sample_market().offers[4])
}

expect not passes_after(made => made.loose_total = 11.99)  // The order costs 12.00.

// The first need gets the only S on the shelf, and the second is bought from the first offer.
fn passes_sharing(wanted: [(Text, Quantity)], prices: [(Text, Price)], shelf: Str) -> Bool {
  (needs, offers) = (needs_of(wanted), market_of(prices))
  lines: List<Line> = [
    Line { need: needs[0], picks: [Pick { source: :shelf, part: "S", count: 1 }] },
    Line {
      need: needs[1],
      picks: [Pick { source: :purchase(0), part: needs[1].listed, count: 1 }],
    },
  ]

  purchases: List<Purchase> = [Purchase { offer: offers.offers[0], count: 1 }]
  passes(
    Plan { lines, purchases, loose_total: none, is_cheapest: false },
    needs,
    counts(shelf),
    offers,
  )
}

test "the shelf's piece can't go to the cheaper need, whether or not the other is sold loose" {
  price: Price = each(5, 5.01)
  prices: List<(Text, Price)> = [(each("B", "BC"), price), ("A", 5)]
  expect passes_sharing([("AS", 1), ("BS", 1)], prices, "S") == (price == 5)
}

test "a piece isn't bought if moving another need would free one on the shelf" {
  shelf = each("S", "ST")
  expect passes_sharing([("ST", 1), ("S", 1)], [("S", 0)], shelf) == (shelf == "S")
}

// Each need gets all its pieces of the number that it lists, from the offer at that position in
// `sources`. The plan buys the first offers, with these copies.
fn passes_with(
  wanted: [(Text, Quantity)],
  prices: [(Text, Price)],
  copies: [Size],
  sources: [Size],
) -> Bool {
  (needs, offers) = (needs_of(wanted), market_of(prices))
  lines = List.filled_by(needs.size, at => Line {
    need: needs[at],
    picks: [
      Pick { source: :purchase(sources[at]), part: needs[at].listed, count: needs[at].quantity },
    ],
  })

  purchases =
    List.filled_by(copies.size, at => Purchase { offer: offers.offers[at], count: copies[at] })
  passes(Plan { lines, purchases, loose_total: none, is_cheapest: false }, needs, Map(), offers)
}

// In the rest of these, K is only sold in kits.
test "a part that's only in kits doesn't excuse a dear kit for another part" {
  price: Price = each(8, 8.01)
  expect passes_with(
    [("K", 9), ("B", 2)],
    [("KKKKKKKKK", 50), ("BB", price), ("B", 4)],
    [1, 1],
    [0, 1],
  ) == (price == 8)
}

test "a part that's only in kits doesn't excuse a spare copy, or a dear kit for one piece of it" {
  copies: Size = each(2, 3)
  expect passes_with([("K", 4)], [("KK", 5)], [copies], [0]) == (copies == 2)
  expect not passes_with([("K", 1)], [("KB", 6), ("KC", 5)], [1], [0])
}

test "a piece isn't bought loose while a kit has one to spare" {
  prices: List<(Text, Price)> = [("KA", 9), ("A", 50)]
  expect passes_with([("K", 1), ("A", 1), ("A", 1)], prices, [1, 1], [0, 0, 1])
  expect not passes_with([("K", 1), ("A", 1)], prices, [1, 1], [0, 1])
}

test "a whole copy is never spare, even if it's free" {
  copies: Size = each(1, 2)
  expect passes_with([("A", 1)], [("A", 0)], [copies], [0]) == (copies == 1)
}
