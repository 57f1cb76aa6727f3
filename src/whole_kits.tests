// A kit that's asked for by its own number.
import server/scenarios { Reply, TestClient }
import ./helpers {
  accept_latest, backorders_of, deliver_in_full, deliver_short, open_shop, path_of, sell, shelf_of,
  upload_lists, with_server,
}

const catalog = `
  {
    "items": [
      {"sku": "SOL-KIT", "price": 50, "contents": [{"part": "SOL-2"}, {"part": "PLUG"}]},
      {"sku": "SEAL", "price": 90, "contents": [{"part": "SEAL", "quantity": 10}]}
    ],
    "replacements": [{"old_part": "SOL", "new_part": "SOL-KIT"}]
  }
  `

// Jobs from 101 on each list one of these parts.
fn list_parts(owner: TestClient, listed: [Str]) {
  upload_lists(
    owner,
    List.filled_by(listed.size, at => "{101 + at},Left,4L60E,1999,{listed[at]},1"),
  )
}

fn solenoid_shop() -> TestClient {
  owner = open_shop("ann")
  expect owner.put("/suppliers/acme", catalog).status() == 204
  owner
}

fn orders_two_kits(reply: Reply) -> Bool {
  reply.json_at("plan.unavailable") == "[]"
    and reply.json_at("plan.orders")
      == `[{"supplier":"ACME","total":100.00,"lines":[{"sku":"SOL-KIT","count":2,"price":50.00,"cost":100.00}]}]`
}

test "a kit is sold under its own number, and goes whole to its job" with scenarios {
  with_server(() => {
    ann = solenoid_shop()
    if each(false, true) { sell(ann, [`{"sku":"SOL-KIT","price":80}`], "zenith") }
    list_parts(ann, ["SOL-KIT", "SOL"])
    batch = accept_latest(ann)
    expect orders_two_kits(batch)
    expect batch.json_at("plan.total") == "100.00" and batch.json_at("plan.loose_total") == "100.00"

    sheet = ann.get("{path_of(batch)}/sheet")
    expect sheet.json_at("kits") == "[]" and sheet.text_at("loose.0.parts.0.part") == "SOL-KIT"
    expect sheet.json_at("loose.0.parts.0.portions")
      == `[{"bench":"Left","job":"101","listed":"SOL-KIT","count":1},{"bench":"Left","job":"102","listed":"SOL","count":1}]`
    expect deliver_in_full(ann, batch).status() == 204
    expect shelf_of(ann) == "[]" and backorders_of(ann) == []
  })
}

test "back orders for a kit's own number are ordered once it's sold" with scenarios {
  with_server(() => {
    ann = open_shop("ann")
    list_parts(ann, ["SOL-KIT", "SOL"])
    expect accept_latest(ann).int_at("plan.unavailable.size") == 2
    expect ann.put("/suppliers/acme", catalog).status() == 204
    expect orders_two_kits(accept_latest(ann)) and backorders_of(ann) == []
  })
}

test "whole and opened copies share a row of the order, and are apart on the sheet" with scenarios {
  with_server(() => {
    ann = solenoid_shop()
    list_parts(ann, ["SOL-KIT", "PLUG"])
    batch = accept_latest(ann)
    path = path_of(batch)
    expect orders_two_kits(batch)
    expect ann.get("{path}/orders/acme").body.lines()[1..] == ["SOL-KIT,2,50.00,100.00"]

    printed = ann.get("{path}/sheet.html").body
    [_, opened, whole] = printed.split_text("<h2>").list() else panic("it has two tables")
    expect opened.starts_with("1 × kit SOL-KIT") and opened.count("☐") == 2
    expect opened.contains("<td>PLUG</td><td>1</td><td>Left</td><td>102</td>")
    expect opened.contains("<td>SOL-2</td><td>1</td><td>Spare, to the shelf</td>")
    expect whole.starts_with("Loose parts") and whole.count("☐") == 1
    expect whole.contains("<td>SOL-KIT</td><td>1</td><td>Left</td><td>101</td>")
  })
}

test "opened copies are lost before whole ones" with scenarios {
  with_server(() => {
    ann = solenoid_shop()
    list_parts(ann, ["SOL-KIT", "PLUG"])
    batch = accept_latest(ann)
    expect deliver_short(ann, batch, [("SOL-KIT", 3)]).status() == 400

    (copies, shelf, owed) = each(
      (0, `[{"part":"SOL-2","count":1}]`, ""),
      (1, "[]", "102 PLUG 1"),
      (2, "[]", "101 SOL-KIT 1, 102 PLUG 1"),
    )

    delivery = match copies {
      0 => deliver_in_full(ann, batch)
      else => deliver_short(ann, batch, [("SOL-KIT", copies)])
    }

    expect delivery.status() == 204
    expect shelf_of(ann) == shelf and backorders_of(ann).join(", ") == owed
  })
}

test "whole copies are lost from the last on the sheet backward" with scenarios {
  with_server(() => {
    ann = solenoid_shop()
    upload_lists(ann, [
      "101,Right,4L60E,1999,SOL-KIT,2", "102,Left,4L60E,1999,SOL,2", "103,Left,4L60E,1999,PLUG,1",
    ])

    expect deliver_short(ann, accept_latest(ann), [("SOL-KIT", 4)]).status() == 204
    expect backorders_of(ann) == ["101 SOL-KIT 2", "102 SOL 1", "103 PLUG 1"]
  })
}

test "a kit on the shelf or inside another kit is never opened" with scenarios {
  with_server(() => {
    ann = solenoid_shop()
    expect ann.patch("/stock", `{"stock":[{"part":"SOL-KIT","count":1}]}`).status() == 204
    sell(ann, [`{"sku":"MASTER","price":1,"contents":[{"part":"SOL-KIT"},{"part":"B"}]}`], "zenith")
    list_parts(ann, ["PLUG"])
    expect accept_latest(ann).json_at("plan.orders")
      == `[{"supplier":"ACME","total":50.00,"lines":[{"sku":"SOL-KIT","count":1,"price":50.00,"cost":50.00}]}]`
  })
}

test "an item that holds its own number is a pack of that part" with scenarios {
  with_server(() => {
    ann = solenoid_shop()
    upload_lists(ann, ["101,Left,4L60E,1999,SEAL,11"])
    batch = accept_latest(ann)
    expect batch.json_at("plan.orders.0.lines")
      == `[{"sku":"SEAL","count":2,"price":90.00,"cost":180.00}]`
    expect batch.json_at("plan.loose_total") == "null"
    expect deliver_in_full(ann, batch).status() == 204
    expect shelf_of(ann) == `[{"part":"SEAL","count":9}]`
  })
}

test "an item that holds one other part is loose either way, and lost opened first" with scenarios {
  (copies, owed) = each((1, "102 Y 1"), (2, "101 X 1, 102 Y 1"))
  with_server(() => {
    ann = open_shop("ann")
    sell(ann, [`{"sku":"X","price":7,"contents":[{"part":"Y"}]}`])
    list_parts(ann, ["X", "Y"])
    batch = accept_latest(ann)
    expect batch.json_at("plan.orders.0.lines")
      == `[{"sku":"X","count":2,"price":7.00,"cost":14.00}]`
    expect batch.json_at("plan.total") == "14.00" and batch.json_at("plan.loose_total") == "14.00"
    sheet = ann.get("{path_of(batch)}/sheet")
    expect sheet.int_at("loose.size") == 2 and sheet.json_at("kits") == "[]"

    expect deliver_short(ann, batch, [("X", copies)]).status() == 204
    expect backorders_of(ann).join(", ") == owed and shelf_of(ann) == "[]"
  })
}

test "a listed kit comes from inside a larger one, unless it's on the shelf" with scenarios {
  (is_on_shelf, ordered, loose_total) = each(
    (false, `[{"sku":"MASTER","count":1,"price":25.00,"cost":25.00}]`, "44.00"),
    (true, `[{"sku":"BAND","count":1,"price":24.00,"cost":24.00}]`, "24.00"),
  )

  with_server(() => {
    ann = open_shop("ann")
    sell(ann, [
      `{"sku":"MASTER","price":25,"contents":[{"part":"BAND"},{"part":"SEAL-KIT"}]}`,
      `{"sku":"SEAL-KIT","price":20,"contents":[{"part":"S1"},{"part":"S2"}]}`,
      `{"sku":"BAND","price":24}`,
    ])

    if is_on_shelf {
      _ = ann.patch("/stock", `{"stock":[{"part":"SEAL-KIT","count":1}]}`)
    }

    upload_lists(ann, ["101,Left,4L60E,1999,BAND,1", "101,Left,4L60E,1999,SEAL-KIT,1"])
    batch = accept_latest(ann)
    expect batch.json_at("plan.orders.0.lines") == ordered
    expect batch.json_at("plan.loose_total") == loose_total and shelf_of(ann) == "[]"
  })
}
