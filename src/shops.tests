import tasks
import server/scenarios { day, kill, start, wait }
import ./helpers { hire, new_invitation, open_shop, redeem, sign_up, with_server }

test "a member opens one shop, which outlasts a crash" with scenarios {
  with_server(() => {
    ann = open_shop("ann")
    kill()
    start([])
    expect ann.get("/shop").text_at("name") == "ann's shop"
    expect ann.post("/shop", `{"name":"Another"}`).text_at("error") == "has_shop"
  })
}

test "an invitation lets in one person, even if two race for it" with scenarios {
  with_server(() => {
    ann = open_shop("ann")
    (code, people) = (new_invitation(ann), [sign_up("bo"), sign_up("cy")])
    statuses = simulate(only: [], () => tasks.map_index(2, i => redeem(people[i], code).status()))
    expect statuses.sorted() == [204, 404]
    expect ann.get("/shop").int_at("rebuilders.size") == 1
  })
}

test "an invitation lasts a week" with scenarios {
  with_server(() => {
    ann = open_shop("ann")
    (first, second) = (new_invitation(ann), new_invitation(ann))
    wait(day * 6)
    expect redeem(sign_up("bo"), first).status() == 204
    wait(day)
    expect redeem(sign_up("cy"), second).status() == 404
  })
}

test "a rebuilder can't invite, dismiss others or open a shop, but may leave" with scenarios {
  with_server(() => {
    ann = open_shop("ann")
    bo = hire(ann, "bo")
    bo_id = ann.get("/shop").text_at("rebuilders.0.id")
    expect bo.get("/shop").text_at("your_role") == "rebuilder"
    expect bo.post("/invitations", "").text_at("error") == "owner_only"
    expect bo.post("/shop", `{"name":"Mine"}`).text_at("error") == "has_shop"
    expect hire(ann, "cy").delete("/rebuilders/{bo_id}").status() == 404
    expect bo.delete("/rebuilders/{bo_id}").status() == 204
  })
}

test "a dismissed rebuilder can't come back with a spare code" with scenarios {
  with_server(() => {
    ann = open_shop("ann")
    (bo, spare) = (hire(ann, "bo"), new_invitation(ann))
    expect ann.delete("/rebuilders/{ann.get("/shop").text_at("rebuilders.0.id")}").status() == 204
    expect redeem(bo, spare).status() == 404
    expect bo.get("/shop").text_at("error") == "no_shop"
  })
}

test "when an owner deletes their account, their rebuilders are free to open a shop"
    with scenarios {
  with_server(() => {
    ann = open_shop("ann")
    bo = hire(ann, "bo")
    expect ann.delete("/me").status() == 204
    wait(1m)
    expect bo.get("/stock").text_at("error") == "no_shop"
    expect bo.post("/shop", `{"name":"Mine"}`).status() == 201
  })
}
