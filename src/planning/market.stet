// Everything that the shop's suppliers sell, and the cheapest way to get one piece of each part.
import ../catalog { Contents, Item, Piece }
import ../parts { Code, Label, max_price, Price }

// One way to buy an item. If its contents don't include its sku, it has two: opened, for those
// contents, and whole, as one piece with that number.
pub data Offer { supplier: Label, sku: Code, price: Price, contents: Contents }

// Whether it's a single piece. Anything else is a kit to divide, even a pack of one part.
pub fn Offer.is_loose(self) -> Bool { @contents.size == 1 and @contents[0].quantity == 1 }

// Whether each copy goes to a job as it is, under its own sku. That's true of a kit that's sold
// whole, and also of any plain loose part, which has no other offer.
pub fn Offer.is_whole(self) -> Bool { @is_loose() and @contents[0].part == @sku }

// The pieces of each part in this many copies.
pub fn Offer.pieces(self, copies: Size) -> Map<Code, Size> {
  Map.of(@contents, piece => (piece.part, Size(piece.quantity * copies)))
}

pub spec fn Offer.sells_loose(self, part: Code) -> Bool {
  @contents.size == 1 and @contents[0].quantity == 1 and @contents[0].part == part
}

pub spec fn Offer.holds(self, part: Code) -> Bool {
  any piece in @contents { piece.part == part }
}

pub spec fn Offer.is_among(self, items: [Item]) -> Bool {
  any item in items {
    @sku == item.sku
      and @price == item.price
      and (@contents == item.contents
        or (@sells_loose(item.sku) and every piece in item.contents { piece.part != item.sku }))
  }
}

// The maps hold positions in `offers`. Of two offers at one price, they have the first.
pub type Market {
  pub readonly offers: List<Offer> = [],
  cheapest_loose: Map<Code, Size> = Map(),
  cheapest_kit: Map<Code, Size> = Map(),
}
  claim every part, at in @cheapest_loose { at < @offers.size and @offers[at].sells_loose(part) }
  claim every offer in @offers {
    if offer.is_loose() {
      @cheapest_loose.get(offer.contents[0].part) is some(at) and @offers[at].price <= offer.price
    }
  }
  claim every part, at in @cheapest_kit {
    at < @offers.size and not @offers[at].is_loose() and @offers[at].holds(part)
  }
  claim every offer in @offers {
    if not offer.is_loose() {
      every piece in offer.contents {
        @cheapest_kit.get(piece.part) is some(at) and @offers[at].price <= offer.price
      }
    }
  }

pub fn Market.new() -> Market { Market {} }

pub fn Market.add(edit self, offer: Offer) {
  claim @offers == old @offers + [offer]

  if offer.is_loose() {
    index(edit @cheapest_loose, offer, @offers)
  } else {
    index(edit @cheapest_kit, offer, @offers)
  }

  @offers.push(offer)
}

// Points each of the offer's parts at it, unless an earlier offer is as cheap.
fn index(edit cheapest: Map<Code, Size>, offer: Offer, earlier: [Offer]) {
  proved require every _, at in cheapest { at < earlier.size }
  claim every part: Code {
    cheapest.get(part)
      == if offer.holds(part) and undercuts(offer, earlier, (old cheapest).get(part)) {
        some(earlier.size)
      } else {
        (old cheapest).get(part)
      }
  }

  for done, piece in offer.contents {
    invariant every part: Code {
      cheapest.get(part)
        == if offer.contents[..done].any(it => it.part == part)
            and undercuts(offer, earlier, (old cheapest).get(part)) {
              some(earlier.size)
            } else {
              (old cheapest).get(part)
            }
    }

    if undercuts(offer, earlier, cheapest.get(piece.part)) { cheapest[piece.part] = earlier.size }
  }
}

pub fn Market.add_items(edit self, supplier: Label, items: [Item]) {
  claim every offer: Offer {
    @offers.has(offer)
      == ((old @offers).has(offer) or (offer.supplier == supplier and offer.is_among(items)))
  }

  for Item { sku, price, contents } in items {
    @add(Offer { supplier, sku, price, contents })
    if contents.all(piece => piece.part != sku) {
      @add(Offer { supplier, sku, price, contents: [Piece { part: sku }] })
    }
  }
}

fn undercuts(offer: Offer, offers: [Offer], best: Size?) -> Bool {
  offer.price < offers[best else return true].price
}

pub fn Market.sells(self, part: Code) -> Bool {
  claim result == any offer in @offers { offer.holds(part) }

  @cheapest_loose.has(part) or @cheapest_kit.has(part)
}

pub fn Market.sells_any(self, fits: [Code]) -> Bool { fits.any(part => @sells(part)) }

// Returns the position of the cheapest loose offer of any of these parts.
pub fn Market.find_loose(self, fits: [Code]) -> Size? {
  claim if result is some(at) {
    at < @offers.size and any part in fits { @offers[at].sells_loose(part) }
  }

  claim every offer in @offers {
    every part in fits {
      if offer.sells_loose(part) { result is some(at) and @offers[at].price <= offer.price }
    }
  }

  find_cheapest(@offers, @cheapest_loose, fits)
}

// Returns the position of the cheapest kit that has any of these parts.
pub fn Market.find_kit(self, fits: [Code]) -> Size? { find_cheapest(@offers, @cheapest_kit, fits) }

// A piece that's bought singly comes loose, or if it can't, in the cheapest kit that has it.
pub fn Market.find_single(self, fits: [Code]) -> Size? { @find_loose(fits) else @find_kit(fits) }

// What one piece costs singly, in cents. If nobody sells it, that's more than any price, so it has
// the first claim on the shelf.
pub fn Market.piece_price(self, fits: [Code]) -> Int {
  claim 0 <= result <= max_price.units + 1
  claim if @find_loose(fits) is some(at) { result == @offers[at].price.units }
  claim if @sells_any(fits) {
    any offer in @offers {
      offer.price.units == result and any part in fits { offer.holds(part) }
    }
  }

  claim if @find_loose(fits) is none {
    every offer in @offers {
      every part in fits {
        if offer.holds(part) { result <= offer.price.units }
      }
    }
  }

  @offers[@find_single(fits) else return max_price.units + 1].price.units
}

fn find_cheapest(offers: [Offer], by_part: Map<Code, Size>, fits: [Code]) -> Size? {
  proved require every _, at in by_part { at < offers.size }
  claim if result is some(best) {
    any part in fits { by_part.get(part) == best }
  }

  claim every part in fits {
    if by_part.get(part) is some(at) {
      result is some(best) and offers[best].price <= offers[at].price
    }
  }

  var best: Size? = none
  for part in fits {
    at = by_part.get(part) else continue
    if undercuts(offers[at], offers, best) { best = at }
  }

  best
}
