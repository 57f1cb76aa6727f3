import ./samples { codes, market_of }

test "the cheapest offer is found among all the numbers that fit" {
  all = market_of([("A", 5), ("B", 4), ("B", 4), ("A", 6), ("AC", 3), ("CC", 2)])
  expect all.find_loose(codes("A")) == 0 and all.find_loose(codes("AB")) == 1
  expect all.find_loose(codes("CD")) is none
  expect all.find_kit(codes("A")) == 4 and all.find_kit(codes("AC")) == 5
  expect all.find_kit(codes("B")) is none
  expect all.sells("B") and all.sells("C") and not all.sells("D")
}
