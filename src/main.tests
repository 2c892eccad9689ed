// These tests run the real server on a simulated network, disk and clock.
import server/scenarios { TestClient, anonymous, as_user, kill, start }

fn with_server(scenario: fn()) { scenarios.run(main, scenario) }

fn sign_up(name: Str) -> TestClient {
  as_user(name).with_login(anonymous().post("/join", "name={name}&password={name}+password", :form))
}

test "a theorem's name stays taken after a crash" with scenarios {
  with_server(() => {
    ann = sign_up("ann")
    expect ann.post("/theorems", `{"name":"Same!","statement":"A -> A"}`).status() == 400
    expect ann.post("/theorems", `{"name":"same","statement":"A -> A"}`).status() == 201

    kill()
    start([])
    expect ann.post("/theorems", `{"name":"same","statement":"B -> B"}`).status() == 409
  })
}
