// Adds up the pieces that a plan promises, by their source and part.
import ../parts { Code, Label }
import ./plan { Line, Pick, Plan, Purchase, Source }

pub spec fn promised(lines: [Line], source: Source, part: Code) -> Int {
  lines.sum(line => promised_to(line.picks, source, part))
}

pub spec fn promised_to(picks: [Pick], source: Source, part: Code) -> Int {
  picks.sum(pick => if pick.source == source and pick.part == part { pick.count } else { 0 })
}

pub type Promises = Map<(Source, Code), Int>

pub spec fn is_tally(counts: Promises, lines: [Line]) -> Bool {
  every source: Source, part: Code {
    (counts.get((source, part)) else 0) == promised(lines, source, part)
  }
}

pub fn tally(lines: [Line]) -> Promises {
  claim is_tally(result, lines)

  var counts = Promises()
  for at, line in lines {
    for done, pick in line.picks {
      invariant every source: Source, part: Code {
        (counts.get((source, part)) else 0)
          == promised(lines[..at], source, part) + promised_to(line.picks[..done], source, part)
      }

      counts.get_or_insert((pick.source, pick.part), 0) += pick.count
    }
  }

  counts
}

// The copies of one order's items that didn't come, by sku.
pub type Missing = Map<Code, Size>

// The pieces of a part that came from this supplier, and aren't promised to any line.
pub spec fn spares(made: Plan, supplier: Label, missing: Missing, part: Code) -> Int {
  range_list(0, made.purchases.size).sum(at => spares_in(made, at, supplier, missing, part))
}

// This charges all of an item's missing copies to both of its purchases, where the routes divide
// them, and still gets the same spares. The opened copies are lost first, so they do bear all that
// they can. The whole ones have no spares, however many are lost (`waste.no_whole_copy_is_spare`).
pub spec fn spares_in(made: Plan, at: Int, supplier: Label, missing: Missing, part: Code) -> Int {
  Purchase { offer, count } = made.purchases.get(at) else return 0
  if offer.supplier != supplier { return 0 }
  came = count - (missing.get(offer.sku) else 0)
  offer.contents.sum(piece => if piece.part == part {
    max(piece.quantity * came - promised(made.lines, :purchase(at), part), 0)
  } else {
    0
  })
}

// The pieces of a part in the copies that came from this supplier. It charges missing copies as
// `spares_in` does, so it may count too few whole ones, which only makes it a tighter bound.
pub spec fn arrived(made: Plan, supplier: Label, missing: Missing, part: Code) -> Int {
  range_list(0, made.purchases.size).sum(at => arrived_in(made, at, supplier, missing, part))
}

spec fn arrived_in(made: Plan, at: Int, supplier: Label, missing: Missing, part: Code) -> Int {
  Purchase { offer, count } = made.purchases.get(at) else return 0
  if offer.supplier != supplier { return 0 }
  copies = max(count - (missing.get(offer.sku) else 0), 0)
  offer.contents.sum(piece => if piece.part == part { piece.quantity * copies } else { 0 })
}

pub proof fn spares_arrived(made: Plan, supplier: Label, missing: Missing) {
  claim every part: Code {
    spares(made, supplier, missing, part) <= arrived(made, supplier, missing, part)
  }

  prove every at: Int, part: Code {
    spares_in(made, at, supplier, missing, part) <= arrived_in(made, at, supplier, missing, part)
  }
}
