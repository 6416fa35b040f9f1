// These tests run the real server on a simulated network, disk and clock.
import server/scenarios { TestClient, anonymous, as_user, kill, start }

fn with_server(scenario: fn()) { scenarios.run(main, scenario) }

fn sign_up(name: Str) -> TestClient {
  as_user(name).with_login(anonymous().post("/join", "name={name}&password={name}+password", :form))
}

test "a paper is created once for each idempotency key, even across a crash" with scenarios {
  with_server(() => {
    ann = sign_up("ann").with_header("idempotency-key", "k")
    first = ann.post("/papers", `{"title":"Knots"}`)
    expect first.status() == 201

    kill()
    start([])
    expect ann.post("/papers", `{"title":"Knots"}`).text_at("id") == first.text_at("id")
  })
}

test "a paper needs a title and someone who is signed in" with scenarios {
  with_server(() => {
    expect sign_up("ann").post("/papers", `{"title":""}`).status() == 400
    expect anonymous().post("/papers", `{"title":"Knots"}`).status() == 401
  })
}
