// Works out what's lost when some copies of an item don't come. Its opened copies are lost before
// its whole ones. For each part in those, its spares are lost first, and then its portions.
import json { Json }
import ./parts { Code, Label }
import ./planning/market { Offer }
import ./planning/plan { Plan, Purchase }
import ./planning/promises { Missing }
import ./sheet { Portion }

// Returns how many copies each of the plan's purchases lost. `missing` is by supplier.
pub fn copies_lost(made: Plan, missing: Map<Label, Missing>) -> List<Size> {
  // No purchase loses more than was ordered or is missing, and an opened one loses all that it can.
  claim result.size == made.purchases.size and every at, purchase in made.purchases {
    most = min(purchase.count, copies_missing(missing, purchase.offer))
    if purchase.offer.is_whole() { result[at] <= most } else { result[at] == most }
  }

  var opened = Map<(Label, Code), Size>()
  for Purchase { offer, count } in made.purchases {
    if not offer.is_whole() and copies_missing(missing, offer) > 0 {
      opened[(offer.supplier, offer.sku)] = count
    }
  }

  made.purchases.map(purchase => {
    Purchase { offer, count } = purchase
    var left = copies_missing(missing, offer)
    if left > 0 and offer.is_whole() {
      left -= min(left, opened.get((offer.supplier, offer.sku)) else 0)
    }

    min(left, count)
  })
}

// Of the offer's item, whether they were to be opened or not.
fn copies_missing(missing: Map<Label, Missing>, offer: Offer) -> Size {
  missing.get(offer.supplier)?.get(offer.sku) else 0
}

// The pieces that one portion on the sheet lost.
pub data Loss is Json {
  supplier: Label,
  sku: Code,
  part: Code,
  job: Label,
  bench: Text,
  listed: Code,
  count: Int,
}

// Returns how many pieces each portion loses, if they're `short` by this many between them.
fn counts_lost(portions: [Portion], short: Size) -> List<Int> {
  // A portion loses pieces only once all those after it have lost theirs.
  claim result.size == portions.size and every at, portion in portions {
    result[at] == max(0, min(portion.count, short - portions[at + 1..].sum(it => it.count)))
  }

  var counts = List.filled(portions.size, 0), left: Int = short
  for at, portion in reverse portions {
    counts[at] = max(0, min(portion.count, left))
    left -= portion.count
  }

  counts
}

// `missing` is by supplier.
pub fn losses_of(made: Plan, missing: Map<Label, Missing>) -> List<Loss> {
  lost = copies_lost(made, missing)
  var losses = List<Loss>()
  for at, bought in sheet.packages_of(made) {
    (supplier, sku) = (bought.supplier, bought.sku)
    for place, piece in made.purchases[at].offer.contents {
      (division, pieces_lost) = (bought.parts[place], piece.quantity * lost[at])
      if pieces_lost <= division.spare { continue }
      for rank, count in counts_lost(division.portions, pieces_lost - division.spare) {
        Portion { job, bench, listed, .. } = division.portions[rank]
        if count > 0 {
          losses.push(Loss { supplier, sku, part: piece.part, job, bench, listed, count })
        }
      }
    }
  }

  losses
}
