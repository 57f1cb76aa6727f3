// Part 0 stands alone. Parts 1 and 2 both fit one demand, and only 1 fits another, dearer one.
fn sample() -> Basket {
  demands = [
    Demand { parts: [0], count: 5, price: 10 },
    Demand { parts: [1, 2], count: 1, price: 7 },
    Demand { parts: [1], count: 1, price: 20 },
  ]

  kits = [Kit { price: 15, contents: [(0, 2), (1, 1)] }, Kit { price: 3, contents: [(2, 1)] }]
  Basket(demands, kits, [0, 0, 0])
}

test "a kit's pieces go to the dearest demands, and the rest are paid for loose" {
  var basket = sample()
  expect basket.cost == 50 + 7 + 20
  basket.set_count(0, 1)
  expect basket.cost == 15 + 30 + 7
  basket.set_count(1, 1)
  expect basket.cost == 15 + 3 + 30
}

type Few = Int where 0 <= it <= 6

test "the best move is the cheapest of all the counts" (first: Few, second: Few) {
  var basket = sample()
  basket.set_count(0, first)
  basket.set_count(1, second)

  kit = each(0..2)
  cost = basket.cost
  best = try basket.best_move(kit, 1_000_000)
  var costs = List<Int>()
  for count in 0..10 {
    basket.set_count(kit, count)
    costs.push(basket.cost)
  }

  expect costs.find_min_by(it => it) == best.count and cost - best.saving == costs[best.count]
}
