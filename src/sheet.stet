// The sheet that says which bench gets each piece of a batch. It has no prices.
import json { Json }
import ./parts { Code, Label }
import ./plan_view { Shortage }
import ./planning/plan { Plan, Purchase, Source }

// `listed` is the number on the job's list, which the piece may replace.
pub data Portion { bench: Text, job: Label, listed: Code, count: Int }

pub data ShelfPart { part: Code, portions: List<Portion> }

// `pieces` counts those in all the copies of the item. The spare ones go on the shelf.
pub data Division { part: Code, pieces: Int, portions: List<Portion>, spare: Int }

pub data Package { supplier: Label, sku: Code, count: Int, parts: List<Division> }

pub data Sheet is Json {
  shelf: List<ShelfPart> = [],
  kits: List<Package> = [],
  loose: List<Package> = [],
  unavailable: List<Shortage>,
}

fn portions_of(made: Plan) -> Map<(Source, Code), List<Portion>> {
  var portions = Map<(Source, Code), List<Portion>>()
  for line in made.lines.sorted_by(it => it.need.bench) {
    (bench, job, listed) = (line.need.bench, line.need.job, line.need.listed)
    for pick in line.picks {
      portion = Portion { bench, job, listed, count: pick.count }
      portions.get_or_insert((pick.source, pick.part), []).push(portion)
    }
  }

  portions
}

pub fn sheet_of(made: Plan) -> Sheet {
  by_source = portions_of(made)
  var sheet = Sheet { unavailable: plan_view.shortages_of(made) }
  for (source, part), portions in by_source {
    if source is :shelf { sheet.shelf.push(ShelfPart { part, portions }) }
  }

  sheet.shelf.sort_by(it => Text(it.part))
  for at, Purchase { offer, count } in made.purchases {
    divisions = offer.contents.map(piece => {
      portions = by_source.get((:purchase(at), piece.part)) else []
      pieces = piece.quantity * count
      Division { part: piece.part, pieces, portions, spare: pieces - portions.sum(it => it.count) }
    })

    bought = Package { supplier: offer.supplier, sku: offer.sku, count, parts: divisions }
    if offer.is_loose() { sheet.loose.push(bought) } else { sheet.kits.push(bought) }
  }

  sheet
}
