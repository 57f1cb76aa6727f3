// Scenes about the whole server. Those about one module's routes are beside that module.
import server/access_test { Customer }
import server/request_search
import server/scenarios { day, wait }
import server/two_worlds
import ./helpers {
  accept_latest, accept_week, acme_catalog, answer, busy_shop, cancel_backorder, deliver_in_full,
  give_year, hire, open_shop, path_of, propose, redeem, sign_up, upload_lists, with_server,
}

const sample_catalog = `
  {
    "items": [
      {"sku": "NAME-band", "price": 20},
      {"sku": "NAME-kit", "price": 25, "contents": [{"part": "NAME-seal", "quantity": 2}]}
    ],
    "replacements": [{"old_part": "NAME-old", "new_part": "NAME-band", "is_uncertain": true}]
  }
  `

const sample_list = `
  {"bench": "NAME", "model": "4L60E", "lines": [{"part": "NAME-old"}, {"part": "NAME-seal"}]}
  `

const sample_delivery = `
  {
    "supplier": "NAME-parts",
    "missing": [{"sku": "NAME-band", "count": 1}, {"sku": "NAME-kit", "count": 1}]
  }
  `

// Creates one shop, for the next two tests, which find each route by themselves.
fn set_up_customer(name: Str) -> Customer {
  owner = open_shop(name)
  spare = hire(owner, "{name}-spare")
  dismissal = "/rebuilders/{owner.get("/shop").text_at("rebuilders.0.id")}"
  rebuilder = hire(owner, "{name}-rebuilder")
  _ = owner.patch("/stock", `{"stock":[{"part":"NAME-seal","count":2}]}`.replace("NAME", name))
  _ = owner.put("/suppliers/{name}-parts", sample_catalog.replace("NAME", name))
  _ = rebuilder.put("/lists/{name}-1", sample_list.replace("NAME", name))
  upload_lists(rebuilder, [
    "{name}-2,{name},48RE,2004,{name}-seal,3",
    "{name}-2,{name},48RE,2004,{name}-drum,1",
    "{name}-2,{name},48RE,2004,{name}-hub,1",
  ])

  _ = answer(owner, propose(owner), approve: [0])
  batch = accept_latest(owner)
  _ = owner.get("{path_of(batch)}/orders/{name}-parts")
  _ = owner.post("{path_of(batch)}/deliveries", sample_delivery.replace("NAME", name))
  _ = cancel_backorder(owner, "{name}-2", "{name}-hub")
  _ = give_year(owner, "{name}-1", 1999)
  _ = rebuilder.put("/lists/{name}-3", sample_list.replace("NAME", name))
  _ = answer(owner, propose(owner), reject: [0])
  _ = propose(owner)
  Customer {
    people: [owner, rebuilder],
    leavers: [(spare, owner.new_request("DELETE", dismissal, ""))],
  }
}

test "each route keeps shops apart" with scenarios {
  set_time_limit(5m)

  // Only someone with no shop may redeem an invitation, and shops.tests covers that.
  access_test.run(with_server, set_up_customer, [:untested("POST /rebuilders")])
}

// This fails if a generated request breaks a rule in state.stet, causes a panic or gets a 500.
test "no sequence of requests breaks a rule" (seed: request_search.Seed) with scenarios {
  request_search.run(with_server, seed, set_up_customer)
}

test "a rebuilder can't tell what the shop pays" with scenarios {
  set_time_limit(5m)
  two_worlds.run(with_server, worlds => {
    ann = busy_shop("ann")
    bo = hire(ann, "bo")
    _ = worlds.secretly_either(
      owner: ann,
      outsiders: [bo],
      () => ann.put("/suppliers/acme", acme_catalog.replace("60}", "61}")),
      () => ann.put("/suppliers/acme", acme_catalog.replace("60}", "62}")),
    )

    _ = bo.put("/lists/103", `{"bench":"Left","model":"48RE","lines":[{"part":"SEAL"}]}`)
    expect accept_week(ann).status() == 201
    _ = give_year(bo, "102", 1995)
  })
}

test "another shop can't tell that the same jobs and parts were ordered for" with scenarios {
  set_time_limit(5m)
  two_worlds.run(with_server, worlds => {
    (ann, cy) = (busy_shop("ann"), busy_shop("cy"))
    _ = propose(cy)
    _ = worlds.secretly(owner: ann, outsiders: [cy], () => {
      deliver_in_full(ann, accept_week(ann), "kitco")
    })

    _ = redeem(cy, "a guess")
  })
}

test "an old session needs the password to delete the account" with scenarios {
  with_server(() => {
    ann = sign_up("ann")
    wait(day)
    expect ann.delete("/me").status() == 403
    expect ann.call("DELETE", "/me", `{"password":"ann password"}`).status() == 204
  })
}
