import server/scenarios
import ./helpers { hire, open_shop, with_server }

test "an upload replaces a supplier's whole catalog" with scenarios {
  with_server(() => {
    ann = open_shop("ann")
    _ = ann.put("/suppliers/acme", `{"replacements":[{"old_part":"a","new_part":"b"}]}`)
    expect ann.put("/suppliers/Acme", `{"items":[{"sku":"seal","price":4.5}]}`).status() == 204
    expect ann.get("/suppliers").json_at("suppliers")
      == `[{"supplier":"ACME","items":1,"replacements":0}]`
    expect ann.get("/suppliers/acme").json_at("items")
      == `[{"sku":"SEAL","price":4.50,"contents":[{"part":"SEAL","quantity":1}]}]`

    expect hire(ann, "bo").get("/suppliers/acme").status() == 403
    expect ann.delete("/suppliers/acme").status() == 204
    expect ann.get("/suppliers/acme").status() == 404
  })
}

const bad_catalogs: List<Text> = [
  `{"items":[{"sku":"a","price":-1}]}`,
  `{"items":[{"sku":"a","price":0.001}]}`,
  `{"items":[{"sku":"a","price":1},{"sku":"A","price":2}]}`,
  `{"items":[{"sku":"a","price":1,"contents":[]}]}`,
  `{"items":[{"sku":"a","price":1,"contents":[{"part":"b"},{"part":"b"}]}]}`,
  `{"replacements":[{"old_part":"a","new_part":"a"}]}`,
  `{"replacements":[{"old_part":"a","new_part":"b","first_year":2001,"last_year":2000}]}`,
  // A limit that's blank or misspelled mustn't turn into no limit.
  `{"replacements":[{"old_part":"a","new_part":"b","model":""}]}`,
  `{"replacements":[{"old_part":"a","new_part":"b","models":"4L60E"}]}`,
]

test "a catalog that's unclear is refused" with scenarios {
  with_server(() => {
    ann = open_shop("ann")
    for body in bad_catalogs { expect ann.put("/suppliers/acme", body).status() == 400 }
  })
}

test "a shop has at most 100 suppliers" with scenarios {
  with_server(() => {
    ann = open_shop("ann")
    for n in 0..100 { expect ann.put("/suppliers/{n}", `{}`).status() == 204 }
    expect ann.put("/suppliers/another", `{}`).text_at("error") == "quota"
    expect ann.put("/suppliers/0", `{}`).status() == 204
  })
}
