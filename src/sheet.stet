// The sheet that says which bench gets each piece of a batch. It has no prices.
import json { Json }
import ./parts { Code, Label }
import ./plan_view { Shortage }
import ./planning/audit
import ./planning/market { Market }
import ./planning/plan { Line, Need, Plan, Purchase, Source }
import ./planning/promises { promised, promised_to }

// `listed` is the number on the job's list, which the piece may replace.
pub data Portion { bench: Text, job: Label, listed: Code, count: Int }

pub data ShelfPart { part: Code, portions: List<Portion> }

// `pieces` counts those in all the copies of the item. The spare ones go on the shelf.
pub data Division { part: Code, pieces: Int, portions: List<Portion>, spare: Int }

pub data Package { supplier: Label, sku: Code, count: Int, parts: List<Division> }

pub data Sheet is Json {
  shelf: List<ShelfPart> = [],
  kits: List<Package> = [],
  loose: List<Package> = [],
  unavailable: List<Shortage>,
}

// The sheet has each purchase once, and hands out just what the plan promises.
spec fn is_sheet_of(sheet: Sheet, made: Plan) -> Bool {
  is_shelf_of(sheet.shelf, made)
    and plan_view.are_shortages_of(sheet.unavailable, made)
    and any packages: List<Package> {
      are_packages_of(packages, made)
        and sheet.kits == packages.filter(it => not it.is_loose())
        and sheet.loose == packages.filter(it => it.is_loose())
    }
}

spec fn is_shelf_of(shelf: [ShelfPart], made: Plan) -> Bool {
  shelf.all_distinct(it => it.part)
    and (every it in shelf { hand_out(it.portions, made.lines, :shelf, it.part) })
    and every part: Code {
      promised(made.lines, :shelf, part) == 0 or any it in shelf { it.part == part }
    }
}

pub spec fn are_packages_of(packages: [Package], made: Plan) -> Bool {
  packages.size == made.purchases.size
    and every at, bought in packages { is_package_of(bought, made, at) }
}

pub spec fn is_package_of(bought: Package, made: Plan, at: Int) -> Bool {
  Purchase { offer, count } = made.purchases.get(at) else return false
  bought.supplier == offer.supplier
    and bought.sku == offer.sku
    and bought.count == count
    and bought.parts.size == offer.contents.size
    and every place, division in bought.parts {
      division.part == offer.contents[place].part
        and division.pieces == offer.contents[place].quantity * count
        and division.spare == division.pieces - promised(made.lines, :purchase(at), division.part)
        and hand_out(division.portions, made.lines, :purchase(at), division.part)
    }
}

// Who a portion is for, which is one listed part of one job, at its bench.
data Taker { bench: Text, job: Label, listed: Code }

spec fn Taker.listed_it(self, line: Line) -> Bool {
  line.need.bench == @bench and line.need.job == @job and line.need.listed == @listed
}

spec fn given(portions: [Portion], taker: Taker) -> Int {
  portions.sum(
    it => if it.bench == taker.bench and it.job == taker.job and it.listed == taker.listed {
      it.count
    } else {
      0
    }
  )
}

// Everyone gets as many of these pieces as they're promised, and nobody else gets any.
spec fn hand_out(portions: [Portion], lines: [Line], source: Source, part: Code) -> Bool {
  portions.sum(it => it.count) == promised(lines, source, part) and every taker: Taker {
    given(portions, taker) == lines.sum(line => if taker.listed_it(line) {
      promised_to(line.picks, source, part)
    } else {
      0
    })
  }
}

// For an audited plan, no part is on a package twice, and none is handed out beyond what it holds.
pub proof fn no_package_runs_short(
  bought: Package,
  at: Size,
  made: Plan,
  needs: [Need],
  shelf: Map<Code, Size>,
  market: Market,
) {
  require audit.keeps_rules(made, needs, shelf, market), is_package_of(bought, made, at)
  claim bought.parts.all_distinct(it => it.part)
  claim every division in bought.parts { division.portions.sum(it => it.count) <= division.pieces }
}

type Portions = Map<(Source, Code), List<Portion>>

spec fn are_portions_of(by_source: Portions, lines: [Line]) -> Bool {
  every source: Source, part: Code {
    hand_out(by_source.get((source, part)) else [], lines, source, part)
  }
}

fn portions_of(made: Plan) -> Portions {
  claim are_portions_of(result, made.lines)

  var by_source = Portions()
  by_bench = made.lines.sorted_by(it => it.need.bench)
  for done, line in by_bench {
    invariant are_portions_of(by_source, by_bench[..done])

    add_portions(edit by_source, line)
  }

  by_source
}

fn add_portions(edit by_source: Portions, line: Line) {
  claim every source: Source, part: Code {
    grows_by(
      (old by_source).get((source, part)) else [],
      by_source.get((source, part)) else [],
      line,
      promised_to(line.picks, source, part),
    )
  }

  (bench, job, listed) = (line.need.bench, line.need.job, line.need.listed)
  for done, pick in line.picks {
    invariant every source: Source, part: Code {
      grows_by(
        (old by_source).get((source, part)) else [],
        by_source.get((source, part)) else [],
        line,
        promised_to(line.picks[..done], source, part),
      )
    }

    portion = Portion { bench, job, listed, count: pick.count }
    by_source.get_or_insert((pick.source, pick.part), []).push(portion)
  }
}

// `after` has `count` more pieces, which are all for this line.
spec fn grows_by(before: [Portion], after: [Portion], line: Line, count: Int) -> Bool {
  after.sum(it => it.count) == before.sum(it => it.count) + count and every taker: Taker {
    given(after, taker) == given(before, taker) + if taker.listed_it(line) { count } else { 0 }
  }
}

pub fn sheet_of(made: Plan) -> Sheet {
  claim is_sheet_of(result, made)

  by_source = portions_of(made)
  packages = List.filled_by(made.purchases.size, at => package_of(made, at, by_source))
  Sheet {
    shelf: shelf_of(by_source),
    kits: packages.filter(it => not it.is_loose()),
    loose: packages.filter(it => it.is_loose()),
    unavailable: plan_view.shortages_of(made),
  }
}

// The sheet's kits and loose parts together, in the order of the plan's purchases.
pub fn packages_of(made: Plan) -> List<Package> {
  claim are_packages_of(result, made)

  by_source = portions_of(made)
  List.filled_by(made.purchases.size, at => package_of(made, at, by_source))
}

fn shelf_of(by_source: Portions) -> List<ShelfPart> {
  claim result.all_distinct(it => it.part)
  claim every it in result { by_source.get((:shelf, it.part)) == it.portions }
  claim every part: Code {
    if by_source.has((:shelf, part)) {
      any it in result { it.part == part }
    }
  }

  var shelf = List<ShelfPart>()
  for (source, part), portions in by_source {
    invariant every it in shelf {
      by_source.get((:shelf, it.part)) == it.portions and not _rest.has((:shelf, it.part))
    }

    invariant every done: Code {
      if by_source.has((:shelf, done)) and not _rest.has((:shelf, done)) {
        any it in shelf { it.part == done }
      }
    }

    if source is :shelf { shelf.push(ShelfPart { part, portions }) }
  }

  shelf.sort_by(it => Text(it.part))
  shelf
}

fn package_of(made: Plan, at: Size, by_source: Portions) -> Package {
  proved require are_portions_of(by_source, made.lines)
  claim is_package_of(result, made, at)

  Purchase { offer, count } = made.purchases[at]
  divisions = offer.contents.map(piece => {
    portions = by_source.get((:purchase(at), piece.part)) else []
    pieces = piece.quantity * count
    Division { part: piece.part, pieces, portions, spare: pieces - portions.sum(it => it.count) }
  })

  Package { supplier: offer.supplier, sku: offer.sku, count, parts: divisions }
}

fn Package.is_loose(self) -> Bool { @parts is [only] and only.pieces == @count }
