// Deliveries with something missing, and the back orders that come of them.
import tasks
import server/scenarios { kill, Reply, start, TestClient }
import ./helpers {
  accept_latest, accept_proposal, backorders_of, cancel_backorder, deliver_in_full, deliver_short,
  deliveries_of, hire, is_refused, kit_item, kit_shop, open_shop, path_of, propose, sell, shelf_of,
  upload_lists, with_server,
}

// It orders two kits, with two seals to spare.
fn accept_two_kits(owner: TestClient) -> Reply {
  upload_lists(owner, [
    "101,Left,4L60E,1999,BAND,1",
    "101,Left,4L60E,1999,SEAL,2",
    "102,Right,4L60E,1999,BAND,1",
    "102,Right,4L60E,1999,SEAL,2",
  ])

  batch = accept_latest(owner)
  expect batch.json_at("plan.total") == "64.00"
  batch
}

const two_seals = `[{"part":"SEAL","count":2}]`

test "a kit that doesn't come shelves no spares, and is ordered again" with scenarios {
  with_server(() => {
    ann = kit_shop("ann")
    expect deliver_short(ann, accept_two_kits(ann), [("KIT", 1)]).status() == 204
    expect shelf_of(ann) == "[]" and backorders_of(ann) == ["102 BAND 1", "102 SEAL 1"]
    kill()
    start([])
    expect backorders_of(ann) == ["102 BAND 1", "102 SEAL 1"]

    next = accept_latest(ann)
    expect next.json_at("plan.orders.0.lines")
      == `[{"sku":"KIT","count":1,"price":32.00,"cost":32.00}]`
    expect next.json_at("plan.total") == "32.00" and next.json_at("plan.loose_total") == "35.00"
    expect ann.get("/batches").json_at("batches.0.jobs") == `["102"]` and backorders_of(ann) == []
    expect deliver_in_full(ann, next).status() == 204
    expect shelf_of(ann) == two_seals and is_refused(propose(ann), "no_lists")
  })
}

test "only what was ordered can be missing, and an order is still delivered once" with scenarios {
  with_server(() => {
    ann = kit_shop("ann")
    batch = accept_two_kits(ann)
    for (sku, count) in [("KIT", 3), ("KIT", 0), ("KIT", -1), ("BAND", 1)] {
      expect deliver_short(ann, batch, [(sku, count)]).status() == 400
    }

    expect deliver_short(ann, batch, [("KIT", 1), ("kit", 1)]).status() == 400
    expect deliver_short(ann, batch, [("KIT", 1), ("BAND", 1)]).status() == 400
    expect backorders_of(ann) == []

    expect deliver_short(ann, batch, [("KIT", 2)]).status() == 204
    everything: List<Text> = ["101 BAND 1", "101 SEAL 2", "102 BAND 1", "102 SEAL 2"]
    expect shelf_of(ann) == "[]" and backorders_of(ann) == everything
    expect is_refused(deliver_short(ann, batch, [("KIT", 2)]), "delivered")
    expect is_refused(deliver_in_full(ann, batch), "delivered")
    expect shelf_of(ann) == "[]" and backorders_of(ann) == everything
  })
}

test "the spares that came are shelved, and the shelf can cover a back order" with scenarios {
  with_server(() => {
    ann = kit_shop("ann")
    sell(ann, [kit_item])
    upload_lists(ann, ["101,Left,4L60E,1999,BAND,2", "101,Left,4L60E,1999,SEAL,1"])
    expect deliver_short(ann, accept_latest(ann), [("KIT", 1)]).status() == 204
    expect shelf_of(ann) == two_seals and backorders_of(ann) == ["101 BAND 1"]

    _ = ann.patch("/stock", `{"stock":[{"part":"BAND","count":1}]}`)
    expect accept_latest(ann).json_at("plan.total") == "0.00"
    expect shelf_of(ann) == two_seals and backorders_of(ann) == []
  })
}

test "one line's losses add up, and make the proposal stale" with scenarios {
  with_server(() => {
    ann = kit_shop("ann")
    upload_lists(ann, ["101,Left,4L60E,1999,BAND,1", "101,Left,4L60E,1999,SEAL,4"])
    batch = accept_latest(ann)
    expect batch.json_at("plan.total") == "37.00"
    upload_lists(ann, ["103,Left,4L60E,1999,BAND,1"])
    proposal = propose(ann)

    expect deliver_short(ann, batch, [("KIT", 1), ("SEAL", 1)]).status() == 204
    expect is_refused(accept_proposal(ann, proposal), "stale")
    bo = hire(ann, "bo")
    expect deliveries_of(bo, batch).int_at("short.size") == 3
    expect backorders_of(bo) == ["101 BAND 1", "101 SEAL 4"]
    expect cancel_backorder(bo, "101", "SEAL").status() == 403
    expect cancel_backorder(ann, "101", "SEAL").status() == 204
    expect cancel_backorder(ann, "101", "SEAL").status() == 404
    expect propose(ann).json_at("plan.orders")
      == `[{"supplier":"ACME","total":60.00,"lines":[{"sku":"BAND","count":2,"price":30.00,"cost":60.00}]}]`
  })
}

test "a whole delivery with no spares leaves the proposal current" with scenarios {
  with_server(() => {
    ann = kit_shop("ann")
    upload_lists(ann, ["101,Left,48RE,,BAND,1", "102,Left,48RE,,BAND,1", "102,Left,48RE,,DRUM,1"])
    batch = accept_latest(ann)
    proposal = propose(ann)
    expect deliver_in_full(ann, batch).status() == 204
    expect accept_proposal(ann, proposal).status() == 201
  })
}

test "the staff see which bench goes without, and the rest of the batch stays" with scenarios {
  with_server(() => {
    ann = kit_shop("ann")
    batch = accept_two_kits(ann)
    path = path_of(batch)
    fixed: List<Text> = [path, "{path}/sheet", "{path}/orders/acme", "/suppliers/acme"]
    (before, printed_before) =
      (fixed.map(it => ann.get(it).body), ann.get("{path}/sheet.html").body)
    expect deliveries_of(ann, batch).body == `{"suppliers":[],"short":[]}`
    expect not printed_before.contains("come")

    _ = deliver_short(ann, batch, [("KIT", 1)])
    bo = hire(ann, "bo")
    loss = `{"supplier":"ACME","sku":"KIT","part":"#","job":"102","bench":"Right","listed":"#","count":1}`
    expect deliveries_of(bo, batch).json_at("short")
      == "[{loss.replace("#", "BAND")},{loss.replace("#", "SEAL")}]"
    expect fixed.map(it => ann.get(it).body) == before

    sections = bo.get("{path}/sheet.html").body.split_text("<h2>").list()
    expect sections.size == 3 and sections[1].starts_with("Didn't come</h2>")
    expect sections[1].count("<tr>") == 3 and printed_before.ends_with(sections[2])
    for part in ["BAND", "SEAL"] {
      expect sections[1].contains(
        "<td>{part}</td><td>1</td><td>Right</td><td>102</td><td></td><td>KIT, from ACME</td>"
      )
    }
  })
}

test "when two accounts of one delivery race, only one counts" with scenarios {
  with_server(() => {
    ann = kit_shop("ann")
    batch = accept_two_kits(ann)
    statuses = simulate(only: [], () => tasks.map_index(2, i => match i {
      0 => deliver_short(ann, batch, [("KIT", 1)]).status()
      else => deliver_in_full(ann, batch).status()
    }))

    expect statuses.sorted() == [204, 409]
    expect backorders_of(ann).size == if statuses[0] == 204 { 2 } else { 0 }
    expect shelf_of(ann) == if statuses[0] == 204 { "[]" } else { two_seals }
  })
}

test "an acceptance that races with a loss and a cancellation drops no piece" with scenarios {
  with_server(() => {
    ann = kit_shop("ann")
    upload_lists(ann, ["101,Left,48RE,,BAND,1", "101,Left,48RE,,DRUM,1"])
    batch = accept_latest(ann)
    sell(ann, [`{"sku":"DRUM","price":50}`], "best")
    proposal = propose(ann)
    statuses = simulate(only: [], () => tasks.map_index(3, i => match i {
      0 => accept_proposal(ann, proposal).status()
      1 => cancel_backorder(ann, "101", "DRUM").status()
      else => deliver_short(ann, batch, [("BAND", 1)]).status()
    }))

    // The drum is ordered or cancelled, and never both.
    expect statuses == [201, 404, 204] or statuses == [409, 204, 204]
    expect backorders_of(ann) == ["101 BAND 1"]
  })
}

test "whatever fails, a short delivery is saved whole, and a retry adds nothing" with scenarios {
  with_server(() => {
    ann = kit_shop("ann")
    sell(ann, [kit_item])
    upload_lists(ann, ["101,Left,4L60E,1999,BAND,2"])
    (batch, retrying) = (accept_latest(ann), ann.with_header("idempotency-key", "k"))
    first = simulate(() => deliver_short(retrying, batch, [("KIT", 1)]))

    saved = deliveries_of(ann, batch).int_at("suppliers.size")
    if first.end is :status(204) { expect saved == 1 }
    expect deliveries_of(ann, batch).int_at("short.size") == saved
    expect backorders_of(ann).size == saved and ann.get("/stock").int_at("stock.size") == saved

    expect deliver_short(retrying, batch, [("KIT", 1)]).status() == 204
    expect backorders_of(ann) == ["101 BAND 1"] and ann.get("/stock").int_at("stock.0.count") == 3
  })
}

test "a tie goes to the first supplier by name, even one whose item didn't come" with scenarios {
  with_server(() => {
    ann = open_shop("ann")
    for supplier in ["zenith", "acme"] { sell(ann, [`{"sku":"BAND","price":30}`], supplier) }
    upload_lists(ann, ["101,Left,4L60E,1999,BAND,1"])
    batch = accept_latest(ann)
    expect batch.text_at("plan.orders.0.supplier") == "ACME"

    expect deliver_short(ann, batch, [("BAND", 1)]).status() == 204
    expect propose(ann).text_at("plan.orders.0.supplier") == "ACME"
    expect ann.delete("/suppliers/acme").status() == 204
    expect propose(ann).text_at("plan.orders.0.supplier") == "ZENITH"
  })
}

test "another kit's spare doesn't make up a loss until the next batch" with scenarios {
  with_server(() => {
    ann = open_shop("ann")
    sell(ann, [
      `{"sku":"KA","price":10,"contents":[{"part":"A"},{"part":"SEAL"}]}`,
      `{"sku":"KB","price":12,"contents":[{"part":"B"},{"part":"SEAL"}]}`,
    ])

    upload_lists(ann, ["A", "B", "SEAL"].map(part => "101,Left,4L60E,1999,{part},1"))
    batch = accept_latest(ann)
    expect batch.json_at("plan.total") == "22.00"

    expect deliver_short(ann, batch, [("KA", 1)]).status() == 204
    expect backorders_of(ann) == ["101 A 1", "101 SEAL 1"]
    expect shelf_of(ann) == `[{"part":"SEAL","count":1}]`
    expect accept_latest(ann).json_at("plan.total") == "10.00"
    expect backorders_of(ann) == [] and shelf_of(ann) == "[]"
  })
}
