import server/scenarios { TestClient }
import ./helpers {
  accept_latest, accept_proposal, backorders_of, cancel_backorder, hire, is_refused, kit_shop,
  propose, sell, upload_lists, with_server,
}

test "unavailable pieces go on back order, which all the staff can read" with scenarios {
  with_server(() => {
    ann = kit_shop("ann")
    _ = ann.patch("/stock", `{"stock":[{"part":"DRUM","count":1}]}`)
    upload_lists(ann, [
      "101,Left,4L60E,1999,DRUM,3", "101,Left,4L60E,1999,BAND,1", "102,Right,48RE,,HUB,1",
    ])
    _ = propose(ann)
    expect backorders_of(ann) == []

    _ = accept_latest(ann)
    page = hire(ann, "bo").get("/backorders")
    expect page.int_at("backorders.size") == 2
    expect page.json_at("backorders.0")
      == `{"job":"101","bench":"Left","model":"4L60E","year":1999,"listed":"DRUM","count":2}`
    expect page.json_at("backorders.1")
      == `{"job":"102","bench":"Right","model":"48RE","year":null,"listed":"HUB","count":1}`
    expect backorders_of(kit_shop("cy")) == []
  })
}

data Shown { job: Text, listed: Text }
data Page is Json { backorders: List<Shown>, next: Text? }

fn page_of(staff: TestClient, limit: Int, cursor: Str) -> Page {
  json.decode<Page>(staff.get("/backorders?limit={limit}&from={cursor}").body)
}

test "back orders come in pages, by job and then by listed part" with scenarios {
  limit = each(1..=7)
  with_server(() => {
    ann = kit_shop("ann")
    sorted = [("1", "A/B"), ("1", "Z &#"), ("1 A", "A"), ("10", "A"), ("10", "B"), ("9", "A")]
    upload_lists(ann, sorted.reversed().map(((job, part)) => "{job},Left,48RE,,{part},1"))
    _ = accept_latest(ann)

    var cursor: Text? = ""
    for due in sorted.chunks(limit) {
      page = page_of(ann, limit, cursor else panic("a page is missing"))
      expect page.backorders.map(it => "{it.job}:{it.listed}") == due.map(it => "{it.0}:{it.1}")
      expect (page.next is none) == (due.last() == sorted.last())
      cursor = page.next
    }

    for other in ["zz", "ff", "39"] { expect page_of(ann, limit, other) == page_of(ann, limit, "") }
  })
}

test "only the owner cancels a back order, whole, which makes the proposal stale" with scenarios {
  with_server(() => {
    ann = kit_shop("ann")
    upload_lists(ann, ["101,Left,48RE,,DRUM,3", "101,Left,48RE,,HUB,1", "102,Left,48RE,,DRUM,1"])
    _ = accept_latest(ann)
    upload_lists(ann, ["103,Left,48RE,,BAND,1"])
    proposal = propose(ann)

    expect cancel_backorder(hire(ann, "bo"), "101", "DRUM").status() == 403
    expect cancel_backorder(kit_shop("cy"), "101", "DRUM").status() == 404
    expect cancel_backorder(ann, "102", "HUB").status() == 404
    expect cancel_backorder(ann, "103", "BAND").status() == 404
    expect ann.get("/proposal").json_at("is_current") == "true"

    expect cancel_backorder(ann, "101", "drum").status() == 204
    expect cancel_backorder(ann, "101", "DRUM").status() == 404
    expect backorders_of(ann) == ["101 HUB 1", "102 DRUM 1"]
    expect is_refused(accept_proposal(ann, proposal), "stale")
  })
}

test "a back order is counted once, until it's ordered with the open lists" with scenarios {
  with_server(() => {
    ann = kit_shop("ann")
    _ = ann.patch("/stock", `{"stock":[{"part":"DRUM","count":1}]}`)
    upload_lists(ann, ["101,Left,4L60E,1999,DRUM,3"])
    for _ in 0..2 {
      expect accept_latest(ann).status() == 201 and backorders_of(ann) == ["101 DRUM 2"]
    }

    again = ann.put("/lists/101", `{"bench":"Left","model":"4L60E","lines":[{"part":"DRUM"}]}`)
    expect is_refused(again, "already_ordered") and ann.get("/lists").json_at("lists") == "[]"

    sell(ann, [`{"sku":"DRUM","price":50}`])
    upload_lists(ann, ["103,Left,4L60E,1999,DRUM,1"])
    batch = accept_latest(ann)
    expect batch.json_at("plan.total") == "150.00" and batch.int_at("plan.needs.size") == 2
    expect batch.text_at("plan.needs.0.job") == "101" and batch.int_at("plan.needs.0.quantity") == 2
    expect batch.text_at("plan.needs.1.job") == "103" and batch.int_at("plan.needs.1.quantity") == 1
    expect ann.get("/batches").json_at("batches.0.jobs") == `["101","103"]`
    expect backorders_of(ann) == [] and is_refused(propose(ann), "no_lists")
  })
}

test "a back order has no priority for the shelf, and nor has an open list" with scenarios {
  (waiting, open) = each(("101", "102"), ("102", "101"))
  with_server(() => {
    ann = kit_shop("ann")
    upload_lists(ann, ["{waiting},Left,48RE,,DRUM,2"])
    _ = accept_latest(ann)
    upload_lists(ann, ["{open},Left,48RE,,DRUM,2"])
    _ = ann.patch("/stock", `{"stock":[{"part":"DRUM","count":3}]}`)
    expect accept_latest(ann).status() == 201 and backorders_of(ann) == ["102 DRUM 1"]
  })
}
