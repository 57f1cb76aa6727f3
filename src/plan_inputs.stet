// Reads all that a shop's plan is worked out from. The audit takes these values on trust, so the
// claims here tie them to the stored rows.
import error
import server/private_rows { Private }
import server/store
import ./access { Viewer }
import ./backorders
import ./catalog { Catalog, Item, Piece, Replacement }
import ./parts { Code, Label }
import ./planning/decisions { Decisions }
import ./planning/fitting { Replacements }
import ./planning/market { Market, Offer }
import ./planning/plan { Need }
import ./planning/review { Findings }
import ./planning/years { Years }
import ./refusals { about_job }
import ./state { ShopTable, State }
import ./stock
import ./teardown { Teardown }
import ./waiting_jobs

pub data Inputs {
  shelf: Map<Code, Size>,
  market: Market,
  replacements: Replacements,
  found: Findings,
}

pub fn read_inputs(state: State, viewer: Viewer) -> Inputs {
  claim if succeeds { result.are_as_stored(state, viewer) }

  shelf = stock.read_shelf(state, viewer)
  (offers, replacements) = (read_market(state, viewer), read_replacements(state, viewer))
  found = read_needs(state, viewer, replacements, part => shelf.has(part) or offers.sells(part))
  Inputs { shelf, market: offers, replacements, found }
}

pub spec fn Inputs.are_as_stored(self, state: State, viewer: Viewer) -> Bool {
  (every part: Code { (@shelf.get(part) else 0) == stock.free(state, viewer, part) })
    and (every offer: Offer {
      @market.offers.has(offer) == is_offered(offer, state, viewer)
    })
    and (every replacement: Replacement {
      @replacements.has(replacement) == is_announced(replacement, state, viewer)
    })
    and every job: Label {
      has_needs_of(@found.needs, job, @replacements, state, viewer)
        and (@found.year_conflicts.has(job)
          or has_one_year(@found.needs, job, @replacements, state, viewer))
    }
}

// Some catalog has this number, whether loose, in a kit or as a kit's own sku.
pub spec fn is_sold(part: Code, state: State, viewer: Viewer) -> Bool {
  any supplier: Label {
    viewer.row_of(state.catalogs, Text(supplier)) is some(stored) and any item in stored.items {
      item.sku == part or any piece in item.contents { piece.part == part }
    }
  }
}

pub proof fn market_has_all_that_is_sold(inputs: Inputs, state: State, viewer: Viewer) {
  require inputs.are_as_stored(state, viewer)
  claim every part: Code {
    if is_sold(part, state, viewer) { inputs.market.sells(part) }
  }

  prove every supplier: Label, item: Item {
    if viewer.row_of(state.catalogs, Text(supplier)) is some(stored) and stored.items.has(item) {
      inputs.market.sells(item.sku)
        and every piece in item.contents { inputs.market.sells(piece.part) }
    }
  } by {
    opened = Offer { supplier, sku: item.sku, price: item.price, contents: item.contents }
    whole = Offer { ..opened, contents: [Piece { part: item.sku }] }
    prove inputs.market.offers.has(opened)
    prove opened.holds(item.sku) or (whole.holds(item.sku) and inputs.market.offers.has(whole))
  }
}

spec fn is_offered(offer: Offer, state: State, viewer: Viewer) -> Bool {
  viewer.row_of(state.catalogs, Text(offer.supplier)) is some(stored)
    and offer.is_among(stored.items)
}

spec fn is_announced(replacement: Replacement, state: State, viewer: Viewer) -> Bool {
  any supplier: Text { announces(supplier, replacement, state, viewer) }
}

spec fn announces(supplier: Text, replacement: Replacement, state: State, viewer: Viewer) -> Bool {
  viewer.row_of(state.catalogs, supplier) is some(stored) and stored.replacements.has(replacement)
}

// What one job is planned from, which is its open list, or else its back orders.
data Listing { teardown: Teardown, answers: Map<Code, Decisions>, years_left: Years }

spec fn listing_of(job: Label, state: State, viewer: Viewer) -> Listing? {
  if viewer.row_of(state.open_jobs, Text(job)) is some(open) {
    return Listing { teardown: open.teardown, answers: open.answers, years_left: years.all_years() }
  }

  owed = try viewer.row_of(state.backorders, Text(job))
  waiting = try viewer.row_of(state.waiting_jobs, Text(job))
  teardown = Teardown { bench: waiting.bench, unit: waiting.unit, lines: owed.lines }
  Listing { teardown, answers: waiting.answers, years_left: waiting.years_left }
}

// The job has a need for each line of its open list or each of its back orders, and no others.
spec fn has_needs_of(
  needs: [Need],
  job: Label,
  replacements: Replacements,
  state: State,
  viewer: Viewer,
) -> Bool {
  own = needs.filter(need => need.job == job)
  listing = listing_of(job, state, viewer) else return own.is_empty()
  review.are_needs_of(own, job, listing.teardown, listing.answers, replacements)
}

// The job's unit has a year, or else all of its needs fit it in some one year that it has left.
spec fn has_one_year(
  needs: [Need],
  job: Label,
  replacements: Replacements,
  state: State,
  viewer: Viewer,
) -> Bool {
  listing = listing_of(job, state, viewer) else return true
  unit = listing.teardown.unit
  unit.year is not none
    or years.fit_one_year(
      needs.filter(need => need.job == job),
      unit.model,
      listing.years_left,
      replacements,
    )
}

fn read_market(state: State, viewer: Viewer) -> Market {
  claim every offer: Offer { result.offers.has(offer) == is_offered(offer, state, viewer) }

  var offers = Market()
  for row in state.catalogs.all().under(viewer.shop()) {
    invariant every offer: Offer {
      offers.offers.has(offer)
        == (is_offered(offer, state, viewer)
          and not _rest.rows_left().has(viewer.key(Text(offer.supplier))))
    }

    // allow(slow-guard): a key is at most 40 bytes.
    (supplier, stored) = (Label(row.key().1), row.value())
    offers.add_items(supplier, viewer.open(stored).items)
  }

  offers
}

fn read_replacements(state: State, viewer: Viewer) -> Replacements {
  claim every replacement: Replacement {
    result.has(replacement) == is_announced(replacement, state, viewer)
  }

  var replacements = Replacements()
  for row in state.catalogs.all().under(viewer.shop()) {
    invariant every replacement: Replacement {
      if replacements.has(replacement) { is_announced(replacement, state, viewer) }
    }

    invariant every supplier: Text, replacement: Replacement {
      if announces(supplier, replacement, state, viewer) {
        replacements.has(replacement) or _rest.rows_left().has(viewer.key(supplier))
      }
    }

    stored = row.value()
    announced = viewer.open(stored).replacements
    prove every replacement in announced { announces(row.key().1, replacement, state, viewer) }
    replacements.add_all(announced)
  }

  replacements
}

// They're in the order of their numbers, so that neither lists nor back orders come first.
fn jobs_to_plan(state: State, viewer: Viewer) -> List<Label> {
  claim result.all_distinct(job => job)
  claim every job: Label {
    result.has(job)
      == (state.open_jobs.has(viewer.key(Text(job))) or state.backorders.has(viewer.key(Text(job))))
  }

  jobs = jobs_in(state.open_jobs, viewer).union(jobs_in(state.backorders, viewer))
  jobs.keys().sorted_by(job => Text(job))
}

fn jobs_in<T: Copy + Owned, By: store.Indexes<(Text, Text), Private<T>>>(
  rows: ShopTable<T, By>,
  viewer: Viewer,
) -> Set<Label> {
  claim every job: Label { result.has(job) == rows.has(viewer.key(Text(job))) }

  var jobs = Set<Label>()
  for row in rows.all().under(viewer.shop()) {
    invariant every job: Label {
      jobs.has(job)
        == (rows.has(viewer.key(Text(job))) and not _rest.rows_left().has(viewer.key(Text(job))))
    }

    // allow(slow-guard): a key is at most 40 bytes.
    jobs.add(Label(row.key().1))
  }

  jobs
}

fn read_listing(state: State, viewer: Viewer, job: Label) -> Listing {
  claim if state.open_jobs.has(viewer.key(Text(job)))
      or state.backorders.has(viewer.key(Text(job))) {
    listing_of(job, state, viewer) is some(stored) and identical(stored, result)
  }

  if state.open_jobs.get(viewer.key(Text(job))) is some(stored) {
    open = viewer.open(stored)
    return Listing { teardown: open.teardown, answers: open.answers, years_left: years.all_years() }
  }

  waiting = waiting_jobs.find(state, viewer, job)
  Listing {
    teardown: waiting.list_of(backorders.of_job(state, viewer, job)),
    answers: waiting.answers,
    years_left: waiting.years_left,
  }
}

// Follows the replacements for each open list and each job's back orders.
fn read_needs(
  state: State,
  viewer: Viewer,
  replacements: Replacements,
  is_supplied: fn(Code) -> Bool,
) -> Findings {
  claim if succeeds {
    every job: Label { has_needs_of(result.needs, job, replacements, state, viewer) }
  }

  claim if succeeds {
    every job: Label {
      result.year_conflicts.has(job) or has_one_year(result.needs, job, replacements, state, viewer)
    }
  }

  var found = Findings()
  jobs = jobs_to_plan(state, viewer)
  for done, job in jobs {
    invariant every other: Label {
      if jobs[..done].has(other) {
        has_needs_of(found.needs, other, replacements, state, viewer)
      } else {
        found.needs.filter(need => need.job == other).is_empty()
      }
    }

    invariant every other in jobs[..done] {
      found.year_conflicts.has(other)
        or has_one_year(found.needs, other, replacements, state, viewer)
    }

    listing = read_listing(state, viewer, job)
    spec earlier = found.needs
    found.add_job(
      job, listing.teardown, listing.answers, listing.years_left, replacements, is_supplied,
    ) catch e {
      fail about_job(job, match e {
        fitting.TooManyNumbers(_) => error.new(
          422,
          "a part leads to over {fitting.max_numbers_per_line} numbers",
          code: "too_large",
        )
        review.BatchTooLarge(_) =>
          error.new(422, "the lists up to this one are too much for one batch", code: "too_large")
      })
    }

    spec added = found.needs[earlier.size..]
    prove found.needs == earlier + added
    prove every need in added { need.job == job }
    prove every other: Label {
      found.needs.filter(need => need.job == other)
        == if other == job { added } else { earlier.filter(need => need.job == other) }
    }
  }

  found
}
