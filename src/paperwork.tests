import json
import server/scenarios
import ./helpers {
  accept_latest, accept_week, busy_shop, deliver_short, hire, open_shop, path_of, sell,
  upload_lists, week, with_server,
}

test "each supplier's order has only its own items, and is for the owner" with scenarios {
  with_server(() => {
    ann = busy_shop("ann")
    path = path_of(accept_week(ann))
    header = "\u{feff}sku,quantity,price,cost\r\n"
    expect ann.get("{path}/orders/acme").body == header + "SOL-2,1,60.00,60.00\r\n"
    expect ann.get("{path}/orders/kitco").body == header + "KIT,1,33.00,33.00\r\n"
    expect ann.get("{path}/orders/other").status() == 404

    bo = hire(ann, "bo")
    expect bo.get("{path}/orders/acme").status() == 403 and bo.get(path).status() == 403
  })
}

test "an order has each item's copies, at the price that was accepted" with scenarios {
  with_server(() => {
    ann = busy_shop("ann")
    _ = ann.delete("/suppliers/kitco")
    path = path_of(accept_week(ann))
    expect ann.put("/suppliers/acme", `{"items":[{"sku":"SEAL","price":9}]}`).status() == 204
    expect ann.get("{path}/orders/acme").body.lines()[1..]
      == ["BAND,1,30.00,30.00", "SEAL,2,4.50,9.00", "SOL-2,1,60.00,60.00"]
  })
}

test "an order's file keeps the catalog's order, and marks skus for a spreadsheet" with scenarios {
  with_server(() => {
    ann = open_shop("ann")
    skus: List<Text> = ["007", "12-345", "=A1", "MAR1"]
    items = skus.map(sku => json.object().put("sku", sku).put("price", 1).finish())
    sell(ann, [items.join(",")])
    upload_lists(ann, skus.reversed().map(sku => "101,Left,4L60E,1999,{sku},1"))
    batch = accept_latest(ann)
    rows = ann.get("{path_of(batch)}/orders/acme").body.replace(`"`, "")
    expect rows.lines()[1..].map(row => Text(row.cut(',').0)) == ["'007", "'12-345", "'=A1", "MAR1"]
    for at, sku in skus { expect batch.text_at("plan.orders.0.lines.{at}.sku") == sku }
  })
}

test "a rebuilder's sheet divides the kit between the benches" with scenarios {
  with_server(() => {
    ann = busy_shop("ann")
    divided = hire(ann, "bo").get("{path_of(accept_week(ann))}/sheet")
    expect divided.json_at("shelf")
      == `[{"part":"SEAL","portions":[{"bench":"Right","job":"102","listed":"SEAL","count":1}]}]`
    expect divided.json_at("kits.0.parts.0")
      == `{"part":"BAND","pieces":1,"portions":[{"bench":"Left","job":"101","listed":"BAND","count":1}],"spare":0}`
    expect divided.json_at("kits.0.parts.1")
      == `{"part":"SEAL","pieces":3,"portions":[{"bench":"Right","job":"102","listed":"SEAL","count":2}],"spare":1}`
    expect divided.text_at("loose.0.parts.0.portions.0.listed") == "SOL-1"
    expect divided.text_at("unavailable.0.job") == "102"
  })
}

test "the printed sheet has every piece, and escapes what people typed" with scenarios {
  with_server(() => {
    ann = busy_shop("ann")
    _ = ann.post("/lists", week.replace("Left", "<Left>"), :text)
    printed = ann.get("{path_of(accept_week(ann))}/sheet.html").body
    expect printed.contains("<h2>1 × kit KIT, from KITCO</h2>")
    expect printed.contains(
      "<td>SOL-2</td><td>1</td><td>&lt;Left&gt;</td><td>101</td><td>SOL-1</td>"
    )
    expect printed.contains("<td>SEAL</td><td>1</td><td>Spare, to the shelf</td>")
    expect printed.count("☐") == 6
  })
}

test "the printed sheet has each supplier's losses, and what they replaced" with scenarios {
  with_server(() => {
    ann = busy_shop("ann")
    _ = ann.post("/lists", week.replace("Left", "<Left>"), :text)
    batch = accept_week(ann)
    expect deliver_short(ann, batch, [("KIT", 1)], "acme").status() == 400
    expect deliver_short(ann, batch, [("SOL-2", 1)], "acme").status() == 204
    expect deliver_short(ann, batch, [("KIT", 1)], "kitco").status() == 204

    printed = ann.get("{path_of(batch)}/sheet.html").body
    expect printed.contains(
      "<td>SOL-2</td><td>1</td><td>&lt;Left&gt;</td><td>101</td><td>SOL-1</td><td>SOL-2, from ACME</td>"
    )
    expect printed.count("<td>KIT, from KITCO</td>") == 2
    expect printed.split_text("<h2>").list()[1].starts_with("Didn't come")
  })
}
