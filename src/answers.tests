import server/scenarios { TestClient }
import ./helpers { answer, busy_shop, hire, propose, week, with_server }

// The solenoid that a new proposal orders for job 101.
fn proposed_solenoid(owner: TestClient) -> Text {
  propose(owner).text_at("plan.needs.0.ordered.0.part")
}

test "an approved fit is used, until the owner changes their mind" with scenarios {
  with_server(() => {
    ann = busy_shop("ann")
    expect answer(ann, propose(ann), approve: [0]).status() == 204
    expect proposed_solenoid(ann) == "SOL-3"
    expect ann.get("/proposal").json_at("uncertain_fits.0.is_approved") == "true"

    expect answer(ann, ann.get("/proposal"), reject: [0]).status() == 204
    expect proposed_solenoid(ann) == "SOL-2"
  })
}

test "an approval outlasts a new list, but not a different unit" with scenarios {
  with_server(() => {
    ann = busy_shop("ann")
    _ = answer(ann, propose(ann), approve: [0])
    _ = ann.post("/lists", week.replace("BAND,1", "BAND,2"), :text)
    expect proposed_solenoid(ann) == "SOL-3"

    about_1999 = ann.get("/proposal")
    _ = ann.post("/lists", week.replace("1999", "2001"), :text)
    expect answer(ann, about_1999, approve: [0]).text_at("error") == "stale"
    expect proposed_solenoid(ann) == "SOL-2"
  })
}

test "a unit with no year is asked about, and doesn't get the replacement meanwhile"
    with scenarios {
  with_server(() => {
    ann = busy_shop("ann")
    _ = ann.post("/lists", week.replace("1999", ""), :text)
    proposal = propose(ann)
    expect proposal.text_at("uncertain_fits.0.reason") == "year_unknown"
    expect proposal.int_at("plan.needs.0.unavailable") == 1
    _ = answer(ann, proposal, approve: [0], reject: [1])
    expect proposed_solenoid(ann) == "SOL-2"
  })
}

test "answers are refused whole if one is unclear, or they aren't the owner's" with scenarios {
  with_server(() => {
    ann = busy_shop("ann")
    (replaced, proposal) = (propose(ann), propose(ann))
    expect answer(ann, replaced, approve: [0]).status() == 404
    expect answer(ann, proposal, approve: [0], reject: [0]).status() == 400
    expect answer(ann, proposal, approve: [0, 1]).status() == 400
    expect answer(hire(ann, "bo"), proposal, approve: [0]).status() == 403
    expect proposed_solenoid(ann) == "SOL-2"
  })
}

test "answers for several jobs are each stored with their own" with scenarios {
  with_server(() => {
    ann = busy_shop("ann")
    _ = ann.post("/lists", week.replace("1999", "").replace("1995", ""), :text)
    expect answer(ann, propose(ann), approve: [3, 0, 2], reject: [1]).status() == 204
    proposal = propose(ann)
    expect proposal.text_at("plan.needs.0.ordered.0.part") == "SOL-2"
    expect proposal.text_at("plan.needs.2.ordered.0.part") == "SOL-3"
  })
}
