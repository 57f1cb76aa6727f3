import ../parts { Price, Quantity }
import ./samples { market_of, needs_of }

// Each need starts with all its pieces from the first offer. Returns the copies after trimming.
fn trimmed(
  wanted: [(Text, Quantity)],
  prices: [(Text, Price)],
  take bought: List<Size>,
) -> List<Size> {
  var lines = needs_of(wanted).map(need => Line {
    need,
    picks: [Pick { source: :purchase(0), part: need.listed, count: need.quantity }],
  })

  trim(edit lines, edit bought, market_of(prices), List.filled_by(prices.size, at => Size(at)))
  expect lines.all(line => line.uncovered() == 0)
  bought
}

test "a kit that nothing is taken from is dropped, even if it's free" {
  expect trimmed([("A", 1), ("B", 1)], [("AB", 9), ("AC", each(0, 8))], [3, 1]) == [1, 0]
}

test "a pack's last copy is kept only if its pieces would cost more loose" {
  prices: List<(Text, Price)> = [("AAAAAAAAAA", 9), ("A", 2)]
  expect trimmed([("A", 24)], prices, [3, 0]) == [2, 4]
  expect trimmed([("A", 25)], prices, [3, 0]) == [3, 0]
}

test "the copies that trimming keeps go to the dearest lines" {
  expect trimmed([("AB", 2), ("A", 2)], [("AA", 9), ("A", 8), ("B", 1)], [2, 0, 0]) == [1, 0, 2]
}

test "a part that's only in kits moves to a cheaper one, whose spares are used" {
  expect trimmed([("B", 1), ("A", 1)], [("ABC", 30), ("AB", 9), ("B", 4)], [1, 0, 0]) == [0, 1, 0]
}
