import server/scenarios
import ./helpers { hire, open_shop, with_server }

test "a recount changes only the parts that it names" with scenarios {
  with_server(() => {
    ann = open_shop("ann")
    _ = ann.patch("/stock", `{"stock":[{"part":"a","count":2},{"part":"b","count":1}]}`)
    _ = ann.patch("/stock", `{"stock":[{"part":"B","count":0},{"part":"c","count":5}]}`)
    expect ann.get("/stock").body == `{"stock":[{"part":"A","count":2},{"part":"C","count":5}]}`

    next = ann.get("/stock?limit=1").text_at("next")
    expect ann.get("/stock?from={next}").body == `{"stock":[{"part":"C","count":5}]}`
  })
}

test "a recount is refused if it's unclear, or isn't the owner's" with scenarios {
  with_server(() => {
    ann = open_shop("ann")
    twice = `{"stock":[{"part":"a","count":2},{"part":"A ","count":1}]}`
    expect ann.patch("/stock", twice).text_at("message") == "stock[1] repeats a part"
    expect ann.patch("/stock", `{"stock":[{"part":"a","count":-1}]}`).status() == 400
    expect hire(ann, "bo").patch("/stock", `{"stock":[{"part":"a","count":1}]}`).status() == 403
    expect ann.get("/stock").int_at("stock.size") == 0
  })
}
