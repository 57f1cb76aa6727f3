import tasks
import server/scenarios
import ./helpers { accept_proposal, busy_shop, hire, reviewed_proposal, week, with_server }

const one_seal = `{"bench":"Left","model":"48RE","lines":[{"part":"SEAL"}]}`

test "a batch is what was proposed, and next week can't have its pieces or jobs" with scenarios {
  with_server(() => {
    ann = busy_shop("ann")
    proposal = reviewed_proposal(ann)
    batch = accept_proposal(ann, proposal)
    expect batch.status() == 201 and batch.json_at("plan") == proposal.json_at("plan")
    expect ann.get("/lists").int_at("lists.size") == 0
    expect accept_proposal(ann, proposal).text_at("error") == "accepted"
    expect ann.post("/lists", week, :text).text_at("error") == "already_ordered"

    _ = ann.put("/lists/103", one_seal)
    _ = ann.put("/suppliers/acme", `{"items":[{"sku":"SEAL","price":5}]}`)
    next = accept_proposal(ann, ann.post("/proposal", ""))
    expect next.int_at("plan.needs.0.from_shelf.size") == 0 and next.json_at("plan.total") == "5.00"
    expect ann.get("/batches/{batch.text_at("id")}").body == batch.body
    expect ann.get("/batches").json_at("batches.0.jobs") == `["103"]`
    expect ann.get("/batches").json_at("batches.1.jobs") == `["101","102"]`
  })
}

test "only the owner accepts, and only a proposal that's reviewed and current" with scenarios {
  with_server(() => {
    ann = busy_shop("ann")
    expect accept_proposal(ann, ann.post("/proposal", "")).text_at("error") == "unreviewed"
    proposal = reviewed_proposal(ann)
    expect accept_proposal(hire(ann, "bo"), proposal).status() == 403
    _ = ann.patch("/stock", `{"stock":[{"part":"SEAL","count":0}]}`)
    expect accept_proposal(ann, proposal).text_at("error") == "stale"
    expect ann.get("/batches").int_at("batches.size") == 0
  })
}

test "when two acceptances race with a changed list, only one of the three wins" with scenarios {
  with_server(() => {
    ann = busy_shop("ann")
    _ = ann.patch("/stock", `{"stock":[{"part":"SEAL","count":10}]}`)
    proposal = reviewed_proposal(ann)
    statuses = simulate(only: [], () => tasks.map_index(3, i => {
      (if i == 0 {
        ann.put("/lists/102", one_seal)
      } else {
        accept_proposal(ann, proposal)
      }).status()
    }))

    expect statuses.count(status => status == 409) == 2
    expect ann.get("/stock").int_at("stock.0.count") == if statuses.has(201) { 7 } else { 10 }
  })
}

test "a proposal that races with a recount never promises a piece that's gone" with scenarios {
  with_server(() => {
    ann = busy_shop("ann")
    _ = reviewed_proposal(ann)
    replies = simulate(only: [], () => tasks.map_index(2, i => {
      if i == 0 {
        ann.post("/proposal", "")
      } else {
        ann.patch("/stock", `{"stock":[{"part":"SEAL","count":0}]}`)
      }
    }))

    expect replies[1].status() == 204
    latest = ann.get("/proposal")
    uses_seal = latest.int_at("plan.needs.3.from_shelf.size") > 0
    expect accept_proposal(ann, latest).status() == if uses_seal { 409 } else { 201 }
  })
}

// This runs many times, with a crash, a power loss or a disk fault at each write in turn.
test "whatever fails, a batch is saved whole, and a retry doesn't save it twice" with scenarios {
  with_server(() => {
    ann = busy_shop("ann")
    _ = ann.patch("/stock", `{"stock":[{"part":"SEAL","count":10}]}`)
    proposal = reviewed_proposal(ann)
    retrying = ann.with_header("idempotency-key", "k")
    first = simulate(() => accept_proposal(retrying, proposal))

    saved = ann.get("/batches").int_at("batches.size")
    if first.end is :status(201) { expect saved == 1 }
    expect ann.get("/stock").int_at("stock.0.count") == 10 - 3 * saved
    expect ann.get("/lists").int_at("lists.size") == 2 - 2 * saved

    expect accept_proposal(retrying, proposal).status() == 201
    expect ann.get("/stock").int_at("stock.0.count") == 7
  })
}
