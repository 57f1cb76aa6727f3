import server/scenarios { kill, start }
import ./helpers { open_shop, with_server }

test "a member opens one shop, which outlasts a crash" with scenarios {
  with_server(() => {
    ann = open_shop("ann")
    kill()
    start([])
    expect ann.get("/shop").text_at("name") == "ann's shop"
    expect ann.post("/shop", `{"name":"Another"}`).text_at("error") == "has_shop"
  })
}
