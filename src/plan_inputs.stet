// Reads all that a shop's plan is worked out from. The audit takes these values on trust, so the
// claims here tie them to the stored rows.
import error
import ./access { Viewer }
import ./catalog { Catalog, Item, Replacement }
import ./parts { Code, Label }
import ./planning/fitting { Replacements }
import ./planning/market { Market, Offer }
import ./planning/plan { Need }
import ./planning/review { Findings }
import ./planning/years
import ./refusals { about_job }
import ./state { State }
import ./stock

pub data Inputs {
  shelf: Map<Code, Size>,
  market: Market,
  replacements: Replacements,
  found: Findings,
}

pub fn read_inputs(state: State, viewer: Viewer) -> Inputs {
  claim if succeeds { result.are_as_stored(state, viewer) }

  shelf = stock.read_shelf(state, viewer)
  (offers, replacements) = (read_market(state, viewer), read_replacements(state, viewer))
  found = read_lists(state, viewer, replacements, part => shelf.has(part) or offers.sells(part))
  Inputs { shelf, market: offers, replacements, found }
}

pub spec fn Inputs.are_as_stored(self, state: State, viewer: Viewer) -> Bool {
  (every part: Code { (@shelf.get(part) else 0) == stock.free(state, viewer, part) })
    and (every offer: Offer {
      @market.offers.has(offer) == is_offered(offer, state, viewer)
    })
    and (every replacement: Replacement {
      @replacements.has(replacement) == is_announced(replacement, state, viewer)
    })
    and every job: Label {
      has_needs_of(@found.needs, job, @replacements, state, viewer)
        and (@found.year_conflicts.has(job)
          or has_one_year(@found.needs, job, @replacements, state, viewer))
    }
}

spec fn is_offered(offer: Offer, state: State, viewer: Viewer) -> Bool {
  viewer.row_of(state.catalogs, Text(offer.supplier)) is some(stored)
    and offer.is_among(stored.items)
}

spec fn is_announced(replacement: Replacement, state: State, viewer: Viewer) -> Bool {
  any supplier: Text { announces(supplier, replacement, state, viewer) }
}

spec fn announces(supplier: Text, replacement: Replacement, state: State, viewer: Viewer) -> Bool {
  viewer.row_of(state.catalogs, supplier) is some(stored) and stored.replacements.has(replacement)
}

// The job has a need for each line of its open list, and no others.
spec fn has_needs_of(
  needs: [Need],
  job: Label,
  replacements: Replacements,
  state: State,
  viewer: Viewer,
) -> Bool {
  own = needs.filter(need => need.job == job)
  open = viewer.row_of(state.open_jobs, Text(job)) else return own.is_empty()
  review.are_needs_of(own, job, open.teardown, open.answers, replacements)
}

// The job's unit has a year, or else all of its needs fit it in some one year.
spec fn has_one_year(
  needs: [Need],
  job: Label,
  replacements: Replacements,
  state: State,
  viewer: Viewer,
) -> Bool {
  open = viewer.row_of(state.open_jobs, Text(job)) else return true
  unit = open.teardown.unit
  unit.year is not none
    or years.fit_one_year(needs.filter(need => need.job == job), unit.model, replacements)
}

fn read_market(state: State, viewer: Viewer) -> Market {
  claim every offer: Offer { result.offers.has(offer) == is_offered(offer, state, viewer) }

  var offers = Market()
  for row in state.catalogs.all().under(viewer.shop()) {
    invariant every offer: Offer {
      offers.offers.has(offer)
        == (is_offered(offer, state, viewer)
          and not _rest.rows_left().has(viewer.key(Text(offer.supplier))))
    }

    // allow(slow-guard): a key is at most 40 bytes.
    (supplier, stored) = (Label(row.key().1), row.value())
    offers.add_items(supplier, viewer.open(stored).items)
  }

  offers
}

fn read_replacements(state: State, viewer: Viewer) -> Replacements {
  claim every replacement: Replacement {
    result.has(replacement) == is_announced(replacement, state, viewer)
  }

  var replacements = Replacements()
  for row in state.catalogs.all().under(viewer.shop()) {
    invariant every replacement: Replacement {
      if replacements.has(replacement) { is_announced(replacement, state, viewer) }
    }

    invariant every supplier: Text, replacement: Replacement {
      if announces(supplier, replacement, state, viewer) {
        replacements.has(replacement) or _rest.rows_left().has(viewer.key(supplier))
      }
    }

    stored = row.value()
    announced = viewer.open(stored).replacements
    prove every replacement in announced { announces(row.key().1, replacement, state, viewer) }
    replacements.add_all(announced)
  }

  replacements
}

fn read_lists(
  state: State,
  viewer: Viewer,
  replacements: Replacements,
  is_supplied: fn(Code) -> Bool,
) -> Findings {
  claim if succeeds {
    every job: Label { has_needs_of(result.needs, job, replacements, state, viewer) }
  }

  claim if succeeds {
    every job: Label {
      result.year_conflicts.has(job) or has_one_year(result.needs, job, replacements, state, viewer)
    }
  }

  var found = Findings()
  for row in state.open_jobs.all().under(viewer.shop()) {
    invariant every job: Label {
      if _rest.rows_left().has(viewer.key(Text(job))) {
        found.needs.filter(need => need.job == job).is_empty()
      } else {
        has_needs_of(found.needs, job, replacements, state, viewer)
      }
    }

    invariant every job: Label {
      _rest.rows_left().has(viewer.key(Text(job)))
        or found.year_conflicts.has(job)
        or has_one_year(found.needs, job, replacements, state, viewer)
    }

    // allow(slow-guard): a key is at most 40 bytes.
    (job, stored) = (Label(row.key().1), row.value())
    open = viewer.open(stored)
    spec earlier = found.needs
    found.add_job(job, open.teardown, open.answers, replacements, is_supplied) catch e {
      fail about_job(job, match e {
        fitting.TooManyNumbers(_) => error.new(
          422,
          "a part leads to over {fitting.max_numbers_per_line} numbers",
          code: "too_large",
        )
        review.BatchTooLarge(_) =>
          error.new(422, "the lists up to this one are too much for one batch", code: "too_large")
      })
    }

    spec added = found.needs[earlier.size..]
    prove found.needs == earlier + added
    prove every need in added { need.job == job }
    prove every other: Label {
      found.needs.filter(need => need.job == other)
        == if other == job { added } else { earlier.filter(need => need.job == other) }
    }
  }

  found
}
