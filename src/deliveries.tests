import tasks
import server/scenarios
import ./helpers { accept_week, busy_shop, hire, with_server }

test "a kit's spares join the stock when its own supplier delivers" with scenarios {
  with_server(() => {
    ann = busy_shop("ann")
    path = "{accept_week(ann)}/deliveries"
    expect ann.post(path, `{"supplier":"other"}`).status() == 404
    expect hire(ann, "bo").post(path, `{"supplier":"kitco"}`).status() == 403
    expect ann.post(path, `{"supplier":"acme"}`).status() == 204
    expect ann.get("/stock").json_at("stock") == "[]"

    expect ann.post(path, `{"supplier":"kitco"}`).status() == 204
    expect ann.get("/stock").json_at("stock") == `[{"part":"SEAL","count":1}]`
    expect ann.get(path).json_at("suppliers") == `["ACME","KITCO"]`
  })
}

test "a delivery that's recorded twice at once adds its spares once" with scenarios {
  with_server(() => {
    ann = busy_shop("ann")
    path = "{accept_week(ann)}/deliveries"
    statuses = simulate(
      only: [],
      () => tasks.map_index(2, _ => ann.post(path, `{"supplier":"kitco"}`).status()),
    )
    expect statuses.sorted() == [204, 409] and ann.get("/stock").int_at("stock.0.count") == 1
  })
}
