// Starts the server, and signs its members in. Each one's password is their name and " password",
// and the first maintainer is mo.
import json
import server/scenarios { Reply, TestClient, anonymous, as_user, kill, start }
import /src/main

pub fn with_server(scenario: fn()) {
  settings = ["MAINTAINER_NAME=mo", "MAINTAINER_PASSWORD=mo password"]
  scenarios.run(main.main, settings: settings, scenario)
}

pub fn crash_and_restart() {
  kill()
  start([])
}

// Runs `check` twice, so that it's also tried on what the server reads back from its disk.
pub fn before_and_after_crash(check: fn()) {
  check()
  crash_and_restart()
  check()
}

pub fn start_with_first_maintainer(name: Str) {
  start(["MAINTAINER_NAME={name}", "MAINTAINER_PASSWORD={name} password"])
}

pub fn send_login(path: Str, name: Str, password: Str) -> Reply {
  anonymous().post(path, json.object().put("name", name).put("password", password).finish())
}

pub fn logs_in(name: Str, password: Str) -> Bool {
  status = send_login("/login", name, password).status()
  expect status is 200 | 401
  status == 200
}

fn enter(path: Str, name: Str) -> TestClient {
  as_user(name).with_login(send_login(path, name, "{name} password"))
}

pub fn log_in(name: Str) -> TestClient { enter("/login", name) }

pub fn first_maintainer() -> TestClient { log_in("mo") }

pub fn reader(name: Str) -> TestClient { enter("/join", name) }

pub fn contributor(name: Str) -> TestClient { member(name, "contributor") }

pub fn member(name: Str, role: Str) -> TestClient {
  client = reader(name)
  expect set_role(first_maintainer(), name, role) == 204
  client
}

pub fn change_password(client: TestClient, was: Str, now: Str) -> Reply {
  client.post("/password", json.object().put("old_password", was).put("new_password", now).finish())
}

pub fn set_role(client: TestClient, name: Str, role: Str) -> Int {
  client.put("/members/{name}/role", json.object().put("role", role).finish()).status()
}

// Each member that `GET /members` lists, as in "mo maintainer".
pub fn staff(client: TestClient) -> List<Text> {
  shown = client.get("/members")
  List.filled_by(shown.int_at("members.size"), at => {
    "{shown.text_at("members.{at}.name")} {shown.text_at("members.{at}.role")}"
  })
}
