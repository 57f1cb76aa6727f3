import ./samples { codes, counts }

test "the only piece that fits one want isn't spent on another that has a choice" {
  (either, only_a) = (codes("AB"), codes("A"))
  wants = [Want { fits: either, count: 1 }, Want { fits: only_a, count: 2 }]
  expect share_out(wants, counts("ABC"))
    == [Share { got: [("B", 1)], unmet: 0 }, Share { got: [("A", 1)], unmet: 1 }]
}

test "a part is worth the dearest unmet want that it could make room for" {
  (only_a, either, only_c) = (codes("A"), codes("AB"), codes("C"))
  wants = [
    Want { fits: either, count: 3 },
    Want { fits: only_a, count: 2 },
    Want { fits: only_c, count: 1 },
  ]
  values = values_of(wants, share_out(wants, counts("AABC")), want => 10 * want.count)
  expect values.get("A") == 20 and values.get("B") == 20 and values.get("C") is none
}
