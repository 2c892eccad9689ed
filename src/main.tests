// These tests run the real server on a simulated network, disk and clock.
import json
import server/scenarios { Reply, TestClient, anonymous, as_user, kill, start }

fn with_server(scenario: fn()) {
  settings = ["MAINTAINER_NAME=founder", "MAINTAINER_PASSWORD=founder password"]
  scenarios.run(main, settings: settings, scenario)
}

fn enter(path: Str, name: Str) -> TestClient {
  as_user(name).with_login(anonymous().post(path, "name={name}&password={name}+password", :form))
}

fn founder() -> TestClient { enter("/login", "founder") }

fn reader(name: Str) -> TestClient { enter("/join", name) }

fn set_role(client: TestClient, name: Str, role: Str) -> Int {
  client.put("/members/{name}/role", json.object().put("role", role).finish()).status()
}

fn member(name: Str, role: Str) -> TestClient {
  client = reader(name)
  expect set_role(founder(), name, role) == 204
  client
}

fn contributor(name: Str) -> TestClient { member(name, "contributor") }

fn state_theorem(client: TestClient, name: Str, statement: Str) -> Reply {
  client.post("/theorems", json.object().put("name", name).put("statement", statement).finish())
}

test "a theorem's name stays taken after a crash" with scenarios {
  with_server(() => {
    ann = contributor("ann")
    expect state_theorem(ann, "Same!", "A -> A").status() == 400
    expect state_theorem(ann, "same", "A -> A").status() == 201

    kill()
    start([])
    expect state_theorem(ann, "same", "B -> B").status() == 409
  })
}

test "a member may contribute only while a maintainer allows it" with scenarios {
  with_server(() => {
    (ann, mo) = (reader("ann"), member("mo", "maintainer"))
    expect state_theorem(anonymous(), "one", "A -> A").status() == 401
    expect state_theorem(ann, "one", "A -> A").status() == 403

    expect set_role(mo, "ann", "contributor") == 204
    expect state_theorem(ann, "one", "A -> A").status() == 201
    expect set_role(ann, "ann", "maintainer") == 403

    expect set_role(mo, "ann", "reader") == 204
    expect state_theorem(ann, "two", "A -> A").status() == 403
    expect set_role(mo, "nobody", "reader") == 404
  })
}

test "only the founder can demote a maintainer" with scenarios {
  with_server(() => {
    (mo, _) = (member("mo", "maintainer"), member("max", "maintainer"))
    for name in ["max", "mo", "founder"] { expect set_role(mo, name, "reader") == 403 }
    expect set_role(founder(), "max", "reader") == 204
  })
}

test "a statement that can't be read is refused, with the place" with scenarios {
  with_server(() => {
    refused = state_theorem(contributor("ann"), "same", "A -> -> A")
    expect refused.status() == 400 and refused.text_at("error") == "bad_formula"
    expect refused.text_at("field") == "statement" and refused.contains("column 6")
  })
}
