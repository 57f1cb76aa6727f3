// The people in the scenes, which run the real server on a simulated network, disk and clock.
import json
import server/scenarios { Reply, TestClient, anonymous, as_user }
import ./main

pub fn with_server(scene: fn()) { scenarios.run(main.main, scene) }

pub fn sign_up(name: Str) -> TestClient {
  as_user(name).with_login(anonymous().post("/join", "name={name}&password={name}+password", :form))
}

// Returns the owner of a new shop.
pub fn open_shop(name: Str) -> TestClient {
  owner = sign_up(name)
  expect owner.post("/shop", `{"name":"NAME's shop"}`.replace("NAME", name)).status() == 201
  owner
}

pub fn new_invitation(owner: TestClient) -> Text { owner.post("/invitations", "").text_at("code") }

pub fn redeem(member: TestClient, code: Str) -> Reply {
  member.post("/rebuilders", json.object().put("code", code).finish())
}

// Returns a new rebuilder in this owner's shop.
pub fn hire(owner: TestClient, name: Str) -> TestClient {
  rebuilder = sign_up(name)
  expect redeem(rebuilder, new_invitation(owner)).status() == 204
  rebuilder
}

// The old solenoid became SOL-2 in units from 1997 on, and SOL-3 may fit too.
pub const acme_catalog = `
  {
    "items": [
      {"sku": "BAND", "price": 30},
      {"sku": "SEAL", "price": 4.50},
      {"sku": "SOL-2", "price": 60},
      {"sku": "SOL-3", "price": 40}
    ],
    "replacements": [
      {"old_part": "SOL-1", "new_part": "SOL-2", "model": "4L60E", "first_year": 1997},
      {"old_part": "SOL-2", "new_part": "SOL-3", "is_uncertain": true, "note": "Check the plug"}
    ]
  }
  `

const kitco_catalog = `
  {"items": [{"sku": "KIT", "price": 33, "contents": [{"part": "BAND"}, {"part": "SEAL", "quantity": 3}]}]}
  `

pub const week = """
  job,bench,model,year,part,quantity
  101,Left,4L60E,1999,SOL-1,1
  101,Left,4L60E,1999,BAND,1
  102,Right,4L60E,1995,SOL-1,1
  102,Right,4L60E,1995,SEAL,3
  """

// Returns the owner of a shop with those catalogs and that week's lists, and one seal on its shelf.
pub fn busy_shop(name: Str) -> TestClient {
  owner = open_shop(name)
  expect owner.put("/suppliers/acme", acme_catalog).status() == 204
  expect owner.put("/suppliers/kitco", kitco_catalog).status() == 204
  expect owner.patch("/stock", `{"stock":[{"part":"SEAL","count":1}]}`).status() == 204
  expect owner.post("/lists", week, :text).status() == 200
  owner
}

pub fn propose(owner: TestClient) -> Reply { owner.post("/proposal", "") }

pub fn answer(
  owner: TestClient,
  proposal: Reply,
  approve: List<Int> = [],
  reject: List<Int> = [],
) -> Reply {
  body = json.object()
    .put("proposal", proposal.text_at("id"))
    .put("approve", approve)
    .put("reject", reject)
  owner.post("/proposal/answers", body.finish())
}

pub fn accept_proposal(owner: TestClient, proposal: Reply) -> Reply {
  owner.post("/batches", json.object().put("proposal", proposal.text_at("id")).finish())
}

// Rejects the busy shop's uncertain fit, and returns a proposal that's ready to accept.
pub fn reviewed_proposal(owner: TestClient) -> Reply {
  expect answer(owner, propose(owner), reject: [0]).status() == 204
  propose(owner)
}

// Accepts the busy shop's week, and returns the batch.
pub fn accept_week(owner: TestClient) -> Reply { accept_proposal(owner, reviewed_proposal(owner)) }

// Accepts a new proposal.
pub fn accept_latest(owner: TestClient) -> Reply { accept_proposal(owner, propose(owner)) }

pub fn path_of(batch: Reply) -> Text { "/batches/{batch.text_at("id")}" }

pub fn is_refused(reply: Reply, code: Str) -> Bool {
  reply.status() == 409 and reply.text_at("error") == code
}

pub const kit_item = `
  {"sku": "KIT", "price": 32, "contents": [{"part": "BAND"}, {"part": "SEAL", "quantity": 3}]}
  `

pub fn sell(owner: TestClient, items: [Str], supplier: Str = "acme") {
  expect owner.put("/suppliers/{supplier}", `{"items":[` + items.join(",") + "]}").status() == 204
}

// Returns the owner of a shop with an empty shelf, whose supplier sells that kit and its parts.
pub fn kit_shop(name: Str) -> TestClient {
  owner = open_shop(name)
  sell(owner, [`{"sku":"BAND","price":30}`, `{"sku":"SEAL","price":5}`, kit_item])
  owner
}

// Each row has a job, its bench, model and year, a part and a quantity.
pub fn upload_lists(staff: TestClient, rows: List<Text>) {
  file = "job,bench,model,year,part,quantity\n" + rows.join("\n")
  expect staff.post("/lists", file, :text).status() == 200
}

pub fn shelf_of(staff: TestClient) -> Text { staff.get("/stock").json_at("stock") }

// Returns each back order's job, listed part and count.
pub fn backorders_of(staff: TestClient) -> List<Text> {
  page = staff.get("/backorders")
  List.filled_by(page.int_at("backorders.size"), at => {
    ["job", "listed", "count"].map(field => page.text_at("backorders.{at}.{field}")).join(" ")
  })
}

pub fn cancel_backorder(owner: TestClient, job: Str, listed: Str) -> Reply {
  body = json.object().put("job", job).put("listed", listed).finish()
  owner.post("/backorders/cancellations", body)
}

pub fn give_year(owner: TestClient, job: Str, year: Int) -> Reply {
  owner.post("/backorders/years", json.object().put("job", job).put("year", year).finish())
}

pub fn deliver_in_full(owner: TestClient, batch: Reply, supplier: Str = "acme") -> Reply {
  owner.post("{path_of(batch)}/deliveries", json.object().put("supplier", supplier).finish())
}

// Each pair is a sku, and how many of its copies didn't come.
pub fn deliver_short(
  owner: TestClient,
  batch: Reply,
  missing: List<(Text, Int)>,
  supplier: Str = "acme",
) -> Reply {
  items = missing.map(((sku, count)) => json.object().put("sku", sku).put("count", count).finish())
  body = `{"supplier":` + json.quote(supplier) + `,"missing":[` + items.join(",") + "]}"
  owner.post("{path_of(batch)}/deliveries", body)
}

pub fn deliveries_of(staff: TestClient, batch: Reply) -> Reply {
  staff.get("{path_of(batch)}/deliveries")
}
