// The proposed order for all of a shop's open lists and back orders. A shop has one proposal at a
// time.
import error
import tasks
import server/http { Created, Reply, Request, Response, SignedIn }
import server/verbs { Verbs }
import ./access { Viewer }
import ./plan_inputs { Inputs }
import ./planning/audit
import ./planning/planner
import ./proposal_view { ProposalView }
import ./state { database, Proposal, State }

// This leaves the rest of 30 seconds to save and send the largest plan.
const max_planning_time = 25s

// For a route that reads a whole proposal. With the most doubts, its JSON can be 165 MB.
pub const limits = http.Options { max_body: 1 << 20, time_limit: 120s, cpu: 5s, memory: 768 << 20 }

pub fn add_routes(edit router: http.Router<Text>) {
  router.with(limits, group => {
    group.write("POST /proposal", create)
    group.read("GET /proposal", show)
  })
}

fn work_out(state: State, viewer: Viewer) -> Proposal {
  // The plan keeps the rules for the shop's own lists, back orders, stock and catalogs, as they are
  // now.
  claim if succeeds {
    state.is_current(viewer.shop(), result) and any stored: Inputs {
      stored.are_as_stored(state, viewer)
        and audit.keeps_rules(result.plan, stored.found.needs, stored.shelf, stored.market)
        and result.questions == stored.found.questions
        and result.year_conflicts == stored.found.year_conflicts
        and identical(result.years_left, stored.found.years_left)
    }
  }

  // No job goes without a piece that it could have been sold.
  claim if succeeds {
    every line in result.plan.lines {
      every part in line.need.fits {
        if plan_inputs.is_sold(part, state, viewer) { line.unavailable == 0 }
      }
    }
  }

  inputs = plan_inputs.read_inputs(state, viewer)
  proof plan_inputs.market_has_all_that_is_sold(inputs, state, viewer)
  found = inputs.found
  if found.needs.is_empty() {
    fail error.conflict("there are no open lists or back orders", code: "no_lists")
  }

  made = planner.make_plan(found.needs, inputs.shelf, inputs.market)
  Proposal {
    revision: state.revision(viewer.shop()),
    plan: made,
    questions: found.questions,
    year_conflicts: found.year_conflicts,
    years_left: found.years_left,
  }
}

// The limits on a week's size don't bound every step's time, so this covers them all together.
fn work_out_in_time(caller: SignedIn<Text>, request: Request) -> Proposal {
  tasks.limit_waits(max_planning_time, () => {
    database.read(request, state => work_out(state, access.owner(state, caller))) catch e {
      if tasks.cancel_reason() is not some(:timed_out) { fail e }
      fail error.new(
        422,
        "the week takes over {max_planning_time} to plan, so withdraw some lists or cancel back orders",
        code: "too_large",
      )
    }
  })
}

// Planning can take seconds, so it's done before the change, which only checks that it still holds.
fn create(caller: SignedIn<Text>, request: Request) -> Response {
  proposal = work_out_in_time(caller, request)
  database.write(request, caller, (state, tx) => {
    viewer = access.writing_owner(state, tx)
    if not state.is_current(viewer.shop(), proposal) {
      fail error.conflict("the shop's data changed meanwhile, so ask again", code: "stale")
    }

    id = tx.new_id()
    _ = state.proposals.remove_range(:under(viewer.shop()))
    state.proposals.insert(viewer.key(id), viewer.seal(proposal))
    Created(proposal_view.view_of(id, proposal, true)).respond()
  })
}

fn show(caller: SignedIn<Text>, request: Request) -> ProposalView {
  database.read(request, state => {
    viewer = access.owner(state, caller)
    for row in state.proposals.all().under(viewer.shop()) {
      stored = row.value()
      proposal = viewer.open(stored)
      return proposal_view.view_of(row.key().1, proposal, state.is_current(viewer.shop(), proposal))
    }

    fail error.not_found()
  })
}

// Returns a copy of the proposal with this id, which may be stale.
pub fn find(state: State, viewer: Viewer, id: Str) -> Proposal {
  stored = state.proposals.get(viewer.key(id))
    else fail error.not_found("that isn't the shop's latest proposal")
  copy viewer.open(stored)
}
