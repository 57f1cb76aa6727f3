import tasks
import server/scenarios { kill, start, TestClient }
import ./main
import ./helpers {
  accept_latest, accept_proposal, accept_week, backorders_of, busy_shop, cancel_backorder,
  deliver_in_full, deliver_short, hire, is_refused, open_shop, path_of, propose, reviewed_proposal,
  upload_lists, week, with_server,
}

const one_seal = `{"bench":"Left","model":"48RE","lines":[{"part":"SEAL"}]}`

test "a batch is what was proposed, and next week can't have its pieces or lists" with scenarios {
  with_server(() => {
    ann = busy_shop("ann")
    proposal = reviewed_proposal(ann)
    batch = accept_proposal(ann, proposal)
    expect batch.status() == 201 and batch.json_at("plan") == proposal.json_at("plan")
    expect ann.get("/lists").int_at("lists.size") == 0
    expect accept_proposal(ann, proposal).text_at("error") == "accepted"
    expect ann.post("/lists", week, :text).text_at("error") == "already_ordered"

    _ = ann.put("/lists/103", one_seal)
    _ = ann.put("/suppliers/acme", `{"items":[{"sku":"SEAL","price":5}]}`)
    next = accept_latest(ann)
    expect next.int_at("plan.needs.size") == 2 and next.text_at("plan.needs.0.listed") == "SOL-1"
    expect next.int_at("plan.needs.1.from_shelf.size") == 0 and next.json_at("plan.total") == "5.00"
    expect ann.get(path_of(batch)).body == batch.body
    expect ann.get("/batches").json_at("batches.0.jobs") == `["102","103"]`
    expect ann.get("/batches").json_at("batches.1.jobs") == `["101","102"]`
  })
}

test "only the owner accepts, and only a proposal that's reviewed and current" with scenarios {
  with_server(() => {
    ann = busy_shop("ann")
    expect accept_latest(ann).text_at("error") == "unreviewed"
    proposal = reviewed_proposal(ann)
    expect accept_proposal(hire(ann, "bo"), proposal).status() == 403
    _ = ann.patch("/stock", `{"stock":[{"part":"SEAL","count":0}]}`)
    expect accept_proposal(ann, proposal).text_at("error") == "stale"
    expect ann.get("/batches").int_at("batches.size") == 0
  })
}

test "when two acceptances race with a changed list, only one of the three wins" with scenarios {
  with_server(() => {
    ann = busy_shop("ann")
    _ = ann.patch("/stock", `{"stock":[{"part":"SEAL","count":10}]}`)
    proposal = reviewed_proposal(ann)
    statuses = simulate(only: [], () => tasks.map_index(3, i => {
      (if i == 0 {
        ann.put("/lists/102", one_seal)
      } else {
        accept_proposal(ann, proposal)
      }).status()
    }))

    expect statuses.count(status => status == 409) == 2
    expect ann.get("/stock").int_at("stock.0.count") == if statuses.has(201) { 7 } else { 10 }
  })
}

test "a proposal that races with a recount never promises a piece that's gone" with scenarios {
  with_server(() => {
    ann = busy_shop("ann")
    _ = reviewed_proposal(ann)
    replies = simulate(only: [], () => tasks.map_index(2, i => {
      if i == 0 {
        propose(ann)
      } else {
        ann.patch("/stock", `{"stock":[{"part":"SEAL","count":0}]}`)
      }
    }))

    expect replies[1].status() == 204
    latest = ann.get("/proposal")
    uses_seal = latest.int_at("plan.needs.3.from_shelf.size") > 0
    expect accept_proposal(ann, latest).status() == if uses_seal { 409 } else { 201 }
  })
}

// This runs many times, with a crash, a power loss or a disk fault at each write in turn.
test "whatever fails, a batch is saved whole, and a retry doesn't save it twice" with scenarios {
  with_server(() => {
    ann = busy_shop("ann")
    _ = ann.patch("/stock", `{"stock":[{"part":"SEAL","count":10}]}`)
    proposal = reviewed_proposal(ann)
    retrying = ann.with_header("idempotency-key", "k")
    first = simulate(() => accept_proposal(retrying, proposal))

    saved = ann.get("/batches").int_at("batches.size")
    if first.end is :status(201) { expect saved == 1 }
    expect ann.get("/stock").int_at("stock.0.count") == 10 - 3 * saved
    expect ann.get("/lists").int_at("lists.size") == 2 - 2 * saved

    expect accept_proposal(retrying, proposal).status() == 201
    expect ann.get("/stock").int_at("stock.0.count") == 7
  })
}

// The ways that a batch can be large.
type Bulk = lines | numbers | shelf_picks | kit_contents

// Readies a shop whose batches each keep 50 part numbers or more, and returns the parts to list.
fn Bulk.set_up(self, owner: TestClient) -> List<Text> {
  many = List.filled_by(50, n => "P{n}")
  replacements = many.map(part => `{"old_part":"OLD","new_part":"#"}`.replace("#", part)).join(",")
  contents = many.map(part => `{"part":"#"}`.replace("#", part)).join(",")
  _ = owner.put("/suppliers/a", `{"replacements":[#]}`.replace("#", replacements))
  match self {
    :lines => many
    :numbers => ["OLD"]
    :shelf_picks => {
      _ = owner.patch("/stock", `{"stock":[#]}`.replace("#", contents.replace("}", `,"count":1}`)))
      ["OLD"]
    }
    :kit_contents => {
      _ = owner.put(
        "/suppliers/a",
        `{"items":[{"sku":"K","price":1,"contents":[#]}]}`.replace("#", contents),
      )
      ["P0"]
    }
  }
}

// How often a batch stores a part number, other than as a line's listed one or an item's own. Fifty
// lines count for their 16 KB of memory instead, since that's more.
table entries_in(bulk: Bulk) -> Int {
  :lines        => 112
  :numbers      => 51
  :shelf_picks  => 101
  :kit_contents => 52
}

test "a shop's batches stop at their quota, whatever makes them large" with scenarios {
  bulk = each(Bulk.all)
  scenarios.run(main.main, settings: ["BATCH_ENTRIES={3 * entries_in(bulk) + each(0, 49)}"], () => {
    ann = open_shop("ann")
    for job in 0..4 {
      upload_lists(ann, bulk.set_up(ann).map(part => "{job},Left,48RE,2004,{part},50"))
      reply = accept_latest(ann)
      if job < 3 { expect reply.status() == 201 } else { expect reply.text_at("error") == "quota" }

      // These would make the next batch larger.
      for owed in backorders_of(ann) {
        expect cancel_backorder(ann, "{job}", owed.words().list()[1]).status() == 204
      }
    }

    expect ann.get("/lists").int_at("lists.size") == 1
    cy = busy_shop("cy")
    expect accept_week(cy).status() == 201
  })
}

test "a shop that's over its quota still opens, and records its deliveries" with scenarios {
  with_server(() => {
    ann = busy_shop("ann")
    batch = accept_week(ann)
    kill()
    start(["BATCH_ENTRIES=1"])
    expect deliver_short(ann, batch, [("SOL-2", 1)]).status() == 204
    expect deliver_in_full(ann, batch, "kitco").status() == 204
    expect backorders_of(ann) == ["101 SOL-1 1", "102 SOL-1 1"]
    expect is_refused(accept_latest(ann), "quota")
  })
}
