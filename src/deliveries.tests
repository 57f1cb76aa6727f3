import tasks
import server/scenarios { kill, Reply, start, TestClient }
import ./helpers {
  accept_latest, accept_proposal, accept_week, busy_shop, deliver_in_full, deliveries_of, hire,
  open_shop, propose, sell, shelf_of, upload_lists, with_server,
}

test "a kit's spares join the stock when its own supplier delivers" with scenarios {
  with_server(() => {
    ann = busy_shop("ann")
    batch = accept_week(ann)
    expect deliver_in_full(ann, batch, "other").status() == 404
    expect deliver_in_full(hire(ann, "bo"), batch, "kitco").status() == 403
    expect deliver_in_full(ann, batch, "acme").status() == 204
    expect shelf_of(ann) == "[]"

    expect deliver_in_full(ann, batch, "kitco").status() == 204
    expect shelf_of(ann) == `[{"part":"SEAL","count":1}]`
    expect deliveries_of(ann, batch).json_at("suppliers") == `["ACME","KITCO"]`
  })
}

test "a delivery that's recorded twice at once adds its spares once" with scenarios {
  with_server(() => {
    ann = busy_shop("ann")
    batch = accept_week(ann)
    statuses = simulate(
      only: [],
      () => tasks.map_index(2, _ => deliver_in_full(ann, batch, "kitco").status()),
    )
    expect statuses.sorted() == [204, 409] and ann.get("/stock").int_at("stock.0.count") == 1
  })
}

test "spares that are still on their way are bought again" with scenarios {
  with_server(() => {
    ann = open_shop("ann")
    sell(ann, [`{"sku":"TEN","price":90,"contents":[{"part":"SEAL","quantity":10}]}`])
    accepted = ["101", "102"].map(job => {
      upload_lists(ann, ["{job},Left,4L60E,1999,SEAL,1"])
      accept_latest(ann)
    })

    for batch in accepted {
      expect batch.json_at("plan.total") == "90.00" and deliver_in_full(ann, batch).status() == 204
    }

    expect shelf_of(ann) == `[{"part":"SEAL","count":18}]`
  })
}

// The rest of this file follows one part through several weeks, beside a plain count of it.
type Few = Int where 1 <= it <= 7
type Action = list(Few) | recount(Few) | propose | accept | whole_week(Few) | deliver(Few) | crash
type Actions = List<Action> where it.size <= 16

data ModelBatch { reply: Reply, packs: Int, spare: Int, is_delivered: Bool = false }

type Model {
  shelf: Int = 0,
  listed: Int = 0,
  jobs: Int = 0,
  proposal: Reply? = none,
  is_current: Bool = false,
  batches: List<ModelBatch> = [],
}

// Seals only come in packs of four.
const seal_packs = `{"items":[{"sku":"PACK","price":10,"contents":[{"part":"SEAL","quantity":4}]}]}`

fn Model.act(edit self, action: Action, owner: TestClient) {
  match action {
    :list(seals) => @list(seals, owner)
    :recount(seals) => {
      expect owner.patch("/stock", `{"stock":[{"part":"SEAL","count":#}]}`.replace("#", "{seals}"))
          .status()
        == 204
      if seals != @shelf { @is_current = false }
      @shelf = seals
    }
    :propose => @propose(owner)
    :accept => @accept(owner)
    :whole_week(seals) => {
      @list(seals, owner)
      @propose(owner)
      @accept(owner)
    }
    :deliver(which) => if @batches.size > 0 { @deliver(which % @batches.size, owner) }
    :crash => {
      kill()
      start([])
    }
  }
}

fn Model.list(edit self, seals: Few, owner: TestClient) {
  upload_lists(owner, ["{@jobs},Left,48RE,2004,SEAL,{seals}"])
  (@jobs, @listed, @is_current) = (@jobs + 1, @listed + seals, false)
}

fn Model.propose(edit self, owner: TestClient) {
  reply = propose(owner)
  expect reply.status() == if @listed > 0 { 201 } else { 409 }
  if @listed > 0 { (@proposal, @is_current) = (reply, true) }
}

fn Model.accept(edit self, owner: TestClient) {
  reply = accept_proposal(owner, @proposal else return)
  expect reply.status() == if @is_current { 201 } else { 409 }
  if not @is_current { return }

  missing = max(@listed - @shelf, 0)
  packs = missing.ceil_div(4)
  expect reply.json_at("plan.total") == "{10 * packs}.00"
  @batches.push(ModelBatch { reply, packs, spare: 4 * packs - missing })
  (@shelf, @listed, @is_current) = (max(@shelf - @listed, 0), 0, false)
}

fn Model.deliver(edit self, which: Size, owner: TestClient) {
  edit batch = @batches[which]
  status = deliver_in_full(owner, batch.reply).status()
  expect status == if batch.packs == 0 { 404 } else if batch.is_delivered { 409 } else { 204 }
  if not batch.is_delivered { @shelf += batch.spare }
  batch.is_delivered = true
}

test "the stock agrees with a plain count, week after week" (actions: Actions) with scenarios {
  with_server(() => {
    ann = open_shop("ann")
    _ = ann.put("/suppliers/acme", seal_packs)
    var model = Model {}
    for action in actions {
      model.act(action, ann)
      expect shelf_of(ann)
        == if model.shelf == 0 {
          "[]"
        } else {
          `[{"part":"SEAL","count":#}]`.replace("#", "{model.shelf}")
        }
    }
  })
}
