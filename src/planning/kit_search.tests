import ./basket { Demand, Kit }

// Four parts at 10 each. The large kit saves most alone, but the two small ones save more together.
fn trap() -> Basket {
  demands = List.filled_by(4, part => Demand { parts: [part], count: 1, price: 10 })
  kits = [
    Kit { price: 20, contents: [(0, 1), (1, 1), (2, 1)] },
    Kit { price: 13, contents: [(0, 1), (1, 1)] },
    Kit { price: 13, contents: [(2, 1), (3, 1)] },
  ]

  Basket(demands, kits, [0, 0, 0, 0])
}

test "the search gives up the best single kit for a better pair" {
  var cart = trap()
  expect fill(edit cart, 1_000_000) and cart.counts == [0, 1, 1] and cart.cost == 26
}

test "`improve` and `try_all` each find a pair that beats the best single kit" {
  var cart = trap()
  if each(true, false) {
    improve(edit cart, [0, 1, 2], [[0, 1], [0, 1], [0, 2], [2]], 1_000_000)
  } else {
    expect try_all(edit cart, [0, 1, 2], 1_000_000)
  }

  expect cart.cost == 26
}

test "a search that's cut short says so, and is no worse than buying loose" {
  var cart = trap()
  is_complete = fill(edit cart, each(0..400))
  expect cart.cost <= 40
  if is_complete { expect cart.cost == 26 }
}
