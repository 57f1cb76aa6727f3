// Where every piece of a batch comes from, and what has to be bought.
import ../parts { Code, Label, Money, Quantity }
import ../teardown { Bench }
import ./market { Offer }

// One line of one job's list. `fits` has the numbers that may be used for it.
pub data Need { job: Label, bench: Bench, listed: Code, quantity: Quantity, fits: List<Code> }

// A purchase is known by its position in the plan.
pub type Source = shelf | purchase(Size)

// Pieces that are promised to one need.
pub data Pick { source: Source, part: Code, count: Size }

pub data Line { need: Need, picks: List<Pick> = [], unavailable: Size = 0 }

// An item's whole copies are a purchase apart from its opened ones, so no copy can be both.
pub data Purchase { offer: Offer, count: Size }

pub data Plan {
  lines: List<Line>,
  purchases: List<Purchase>,
  // What the order would cost if each piece were bought loose. A kit that goes whole to a line is
  // one loose piece. It's none if some piece can only be had by opening a kit.
  loose_total: Money?,
  // Whether every other way to cover the same needs was ruled out.
  is_cheapest: Bool,
}

pub fn Purchase.cost(self) -> Money { @offer.price * @count }

pub fn Plan.total(self) -> Money {
  claim result.units == @purchases.sum(purchase => purchase.offer.price.units * purchase.count)

  @purchases.sum(purchase => purchase.cost())
}

// Each that fits a line, each that it gets, and each in an ordered item.
pub fn Plan.part_number_count(self) -> Int {
  @lines.sum(line => line.need.fits.size + line.picks.size)
    + @purchases.sum(purchase => purchase.offer.contents.size)
}

// It gets just its quantity, in parts that fit, apart from the pieces that are unavailable.
pub spec fn Line.is_covered(self) -> Bool {
  @picks.sum(pick => pick.count) + @unavailable == @need.quantity
    and every pick in @picks { @need.fits.has(pick.part) }
}

pub fn Line.ordered(self) -> Int {
  @picks.sum(pick => if pick.source is :shelf { 0 } else { pick.count })
}

// The pieces that are neither promised nor known to be unavailable.
pub fn Line.uncovered(self) -> Size {
  @need.quantity - @unavailable - @picks.sum(pick => pick.count)
}

// A line has one pick for each source and part.
pub fn Line.add(edit self, pick: Pick) {
  edit same = @picks.first_where(it => it.source == pick.source and it.part == pick.part)
    else return @picks.push(pick)
  same.count += pick.count
}
