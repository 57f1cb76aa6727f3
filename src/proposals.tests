import json
import server/scenarios
import ./helpers { acme_catalog, busy_shop, hire, open_shop, propose, week, with_server }

test "a proposal follows replacements, uses the shelf and shares a kit" with scenarios {
  with_server(() => {
    ann = busy_shop("ann")
    proposal = propose(ann)
    expect proposal.status() == 201 and ann.get("/proposal").body == proposal.body
    expect proposal.body.contains(`"total":93.00,"loose_total":99.00,"is_cheapest":true`)
    expect proposal.json_at("plan.orders.0")
      == `{"supplier":"ACME","total":60.00,"lines":[{"sku":"SOL-2","count":1,"price":60.00,"cost":60.00}]}`
    expect proposal.text_at("plan.orders.1.lines.0.sku") == "KIT"
    expect proposal.json_at("plan.needs.3.from_shelf") == `[{"part":"SEAL","count":1}]`
    expect proposal.json_at("plan.needs.3.ordered")
      == `[{"part":"SEAL","count":2,"supplier":"KITCO","sku":"KIT"}]`
    expect proposal.json_at("plan.unavailable")
      == `[{"job":"102","bench":"Right","listed":"SOL-1","count":1,"numbers":["SOL-1"]}]`

    expect proposal.int_at("uncertain_fits.size") == 1
    expect proposal.text_at("uncertain_fits.0.new_part") == "SOL-3"
    expect proposal.text_at("uncertain_fits.0.note") == "Check the plug"
    expect ann.get("/stock").int_at("stock.0.count") == 1  // Nothing is promised yet.
  })
}

test "a change to the lists, the stock or a catalog makes a proposal stale" with scenarios {
  with_server(() => {
    ann = busy_shop("ann")
    _ = propose(ann)
    bo = hire(ann, "bo")
    _ = busy_shop("cy")
    expect ann.get("/proposal").json_at("is_current") == "true"

    _ = match each(0..4) {
      0 => bo.put("/lists/103", `{"bench":"Left","model":"48RE","lines":[{"part":"SEAL"}]}`)
      1 => ann.delete("/lists/101")
      2 => ann.patch("/stock", `{"stock":[{"part":"SEAL","count":0}]}`)
      else => ann.delete("/suppliers/kitco")
    }

    expect ann.get("/proposal").json_at("is_current") == "false"
  })
}

test "a proposal needs the owner, and some lists" with scenarios {
  with_server(() => {
    ann = open_shop("ann")
    expect propose(ann).text_at("error") == "no_lists"
    expect ann.get("/proposal").status() == 404
    expect propose(hire(ann, "bo")).status() == 403
  })
}

test "a chain of replacements that's too long is reported with its job" with scenarios {
  with_server(() => {
    ann = busy_shop("ann")
    links = List.filled_by(
      100,
      n => json.object().put("old_part", "SEAL").put("new_part", "S{n}").finish(),
    )
    _ = ann.put("/suppliers/long", `{"replacements":[LINKS]}`.replace("LINKS", links.join(",")))
    refusal = propose(ann)
    expect refusal.status() == 422 and refusal.text_at("job") == "102"
  })
}

test "the owner sees a replacement's years, even if its supplier has another doubt" with scenarios {
  with_server(() => {
    ann = busy_shop("ann")
    _ = ann.put("/suppliers/acme", acme_catalog.replace("1997", `1997, "is_uncertain": true`))
    _ = ann.post("/lists", week.replace("1999", ""), :text)
    proposal = propose(ann)
    expect proposal.text_at("uncertain_fits.0.reason") == "supplier_unsure"
    expect proposal.json_at("uncertain_fits.0.first_year") == "1997"
  })
}

test "a question shows its replacement's years and note, whatever the doubt is" with scenarios {
  (first, last) = (each("null", "1997"), each("null", "2003"))
  (is_uncertain, year) = (each(true, false), each("", "1999"))
  replacement = `"first_year":` + first + `,"last_year":` + last + `,"note":"Long","is_uncertain":`
  with_server(() => {
    ann = busy_shop("ann")
    catalog = acme_catalog.replace(`"first_year": 1997`, "{replacement}{is_uncertain}")
    expect ann.put("/suppliers/acme", catalog).status() == 204
    _ = ann.post("/lists", week.replace("1999", year), :text)

    proposal = propose(ann)
    is_in_doubt = is_uncertain or (year == "" and (first != "null" or last != "null"))
    expect (proposal.text_at("uncertain_fits.0.new_part") == "SOL-2") == is_in_doubt
    if is_in_doubt {
      expect proposal.json_at("uncertain_fits.0.first_year") == first
      expect proposal.json_at("uncertain_fits.0.last_year") == last
      expect proposal.text_at("uncertain_fits.0.note") == "Long"
    }
  })
}
