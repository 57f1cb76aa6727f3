import ./samples { codes, counts }

test "the only piece that fits one want isn't spent on another that has a choice" {
  (either, only_a) = (codes("AB"), codes("A"))
  wants = [Want { fits: either, count: 1 }, Want { fits: only_a, count: 2 }]
  expect share_out(wants, counts("ABC"))
    == [Share { got: [("B", 1)], unmet: 0 }, Share { got: [("A", 1)], unmet: 1 }]
}
