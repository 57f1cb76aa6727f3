// Works out which benches go without when some copies of an item don't come.
import json { Json }
import ./parts { Code, Label }
import ./planning/plan { Plan, Purchase }
import ./planning/promises { Missing }
import ./sheet { Portion }

// The pieces that one portion on the sheet lost.
pub data Loss is Json {
  supplier: Label,
  sku: Code,
  part: Code,
  job: Label,
  bench: Text,
  listed: Code,
  count: Int,
}

// Returns how many pieces each portion loses, if they're `short` by this many between them.
fn counts_lost(portions: [Portion], short: Int) -> List<Int> {
  // A portion loses pieces only once all those after it have lost theirs.
  claim result.size == portions.size and every at, portion in portions {
    result[at] == max(0, min(portion.count, short - portions[at + 1..].sum(it => it.count)))
  }

  var counts = List.filled(portions.size, 0), left = short
  for at, portion in reverse portions {
    counts[at] = max(0, min(portion.count, left))
    left -= portion.count
  }

  counts
}

// `missing` is by supplier. An item's opened copies are lost before its whole ones, and a part's
// spares before any of its portions.
pub fn losses_of(made: Plan, missing: Map<Label, Missing>) -> List<Loss> {
  var opened = Map<(Label, Code), Size>()
  for Purchase { offer, count } in made.purchases {
    if not offer.is_whole() { opened[(offer.supplier, offer.sku)] = count }
  }

  var losses = List<Loss>()
  for at, bought in sheet.packages_of(made) {
    (supplier, sku) = (bought.supplier, bought.sku)
    offer = made.purchases[at].offer
    var copies: Int = missing.get(supplier)?.get(sku) else continue
    if offer.is_whole() { copies -= opened.get((supplier, sku)) else 0 }
    for place, piece in offer.contents {
      division = bought.parts[place]
      for rank, count in counts_lost(division.portions, piece.quantity * copies - division.spare) {
        Portion { job, bench, listed, .. } = division.portions[rank]
        if count > 0 {
          losses.push(Loss { supplier, sku, part: piece.part, job, bench, listed, count })
        }
      }
    }
  }

  losses
}
