// The people in the scenes, which run the real server on a simulated network, disk and clock.
import json
import server/scenarios { Reply, TestClient, anonymous, as_user }
import ./main

pub fn with_server(scene: fn()) { scenarios.run(main.main, scene) }

pub fn sign_up(name: Str) -> TestClient {
  as_user(name).with_login(anonymous().post("/join", "name={name}&password={name}+password", :form))
}

// Returns the owner of a new shop.
pub fn open_shop(name: Str) -> TestClient {
  owner = sign_up(name)
  expect owner.post("/shop", `{"name":"NAME's shop"}`.replace("NAME", name)).status() == 201
  owner
}

pub fn new_invitation(owner: TestClient) -> Text { owner.post("/invitations", "").text_at("code") }

pub fn redeem(member: TestClient, code: Str) -> Reply {
  member.post("/rebuilders", json.object().put("code", code).finish())
}

// Returns a new rebuilder in this owner's shop.
pub fn hire(owner: TestClient, name: Str) -> TestClient {
  rebuilder = sign_up(name)
  expect redeem(rebuilder, new_invitation(owner)).status() == 204
  rebuilder
}
