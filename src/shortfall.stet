// Works out which benches go without when some copies of an item don't come.
import json { Json }
import ./parts { Code, Label }
import ./planning/plan { Plan }
import ./planning/promises { Missing }
import ./sheet { Portion }

// The pieces that one portion on the sheet lost.
pub data Loss is Json {
  supplier: Label,
  sku: Code,
  part: Code,
  job: Label,
  bench: Text,
  listed: Code,
  count: Int,
}

// Returns how many pieces each portion loses, if they're `short` by this many between them.
fn counts_lost(portions: [Portion], short: Int) -> List<Int> {
  // A portion loses pieces only once all those after it have lost theirs.
  claim result.size == portions.size and every at, portion in portions {
    result[at] == max(0, min(portion.count, short - portions[at + 1..].sum(it => it.count)))
  }

  var counts = List.filled(portions.size, 0), left = short
  for at, portion in reverse portions {
    counts[at] = max(0, min(portion.count, left))
    left -= portion.count
  }

  counts
}

// `missing` is by supplier. A part's spares are lost before any of its portions.
pub fn losses_of(made: Plan, missing: Map<Label, Missing>) -> List<Loss> {
  var losses = List<Loss>()
  for at, bought in sheet.packages_of(made) {
    (supplier, sku) = (bought.supplier, bought.sku)
    copies = missing.get(supplier)?.get(sku) else continue
    for place, piece in made.purchases[at].offer.contents {
      division = bought.parts[place]
      for rank, count in counts_lost(division.portions, piece.quantity * copies - division.spare) {
        Portion { job, bench, listed, .. } = division.portions[rank]
        if count > 0 {
          losses.push(Loss { supplier, sku, part: piece.part, job, bench, listed, count })
        }
      }
    }
  }

  losses
}
