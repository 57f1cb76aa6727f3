import random
import ../parts { Price }
import ./samples { codes, market_of }

// A listed number's replacements also come in the order of their suppliers' names and catalogs.
test "the kits that are chosen don't depend on the order of a line's replacements" (seed: u32) {
  var rng = random.new(seed), numbers = codes("ABCDEFGH")
  families = List.filled_by(14, _ => {
    rng.shuffle(edit numbers)
    copy numbers[..2 + rng.below(3)]
  })

  offers = market_of(families[4..].map(held => {
    (held.map(part => Text(part)).join(""), Price.units(1 + rng.below(3)))
  }))

  (forward, backward) = (families[..4], families[..4].map(fits => fits[..1] + fits[1..].reversed()))
  effort = rng.below(3_000)
  expect choose(forward.map(fits => Want { fits, count: 3 }), Map(), offers, effort)
    == choose(backward.map(fits => Want { fits, count: 3 }), Map(), offers, effort)
}
