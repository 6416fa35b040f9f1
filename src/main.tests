// These tests run the real server on a simulated network, disk and clock.
import json
import server/scenarios { TestClient, anonymous, as_user, kill, start }

fn with_server(scenario: fn()) { scenarios.run(main, scenario) }

fn sign_up(name: Str) -> TestClient {
  as_user(name).with_login(anonymous().post("/join", "name={name}&password={name}+password", :form))
}

test "a paper is created once for each idempotency key, even across a crash" with scenarios {
  with_server(() => {
    ann = sign_up("ann").with_header("idempotency-key", "k")
    first = ann.post("/papers", `{"title":"Knots"}`)
    expect first.status() == 201

    kill()
    start([])
    expect ann.post("/papers", `{"title":"Knots"}`).text_at("id") == first.text_at("id")
  })
}

test "a paper needs a title and someone who is signed in" with scenarios {
  with_server(() => {
    expect sign_up("ann").post("/papers", `{"title":""}`).status() == 400
    expect anonymous().post("/papers", `{"title":"Knots"}`).status() == 401
  })
}

// Returns the new paper's address.
fn new_paper(lead: TestClient, title: Str = "Knots") -> Text {
  "/papers/{lead.post("/papers", json.object().put("title", title).finish()).text_at("id")}"
}

test "a change of settings keeps those that it doesn't name" with scenarios {
  with_server(() => {
    ann = sign_up("ann")
    paper = new_paper(ann)
    expect ann.get(paper).text_at("settings.main") == "main.tex"
    expect ann.patch(paper, `{"settings":{"main":"paper/knots.tex"}}`).status() == 200
    expect ann.patch(paper, `{"settings":{"commands":[{"name":"fig","format":"raw"}]}}`).status()
      == 200
    expect ann.patch(paper, `{"settings":{"main":"../knots.tex"}}`).status() == 400

    saved = ann.get(paper)
    expect saved.text_at("title") == "Knots" and saved.text_at("role") == "lead"
    expect saved.text_at("settings.main") == "paper/knots.tex"
    expect saved.int_at("settings.commands.size") == 1
  })
}

test "a member's papers are listed in pages, and a stranger finds none of them" with scenarios {
  with_server(() => {
    (ann, bo) = (sign_up("ann"), sign_up("bo"))
    papers = List.filled_by(3, _ => new_paper(ann))
    first = ann.get("/papers?limit=2")
    expect first.int_at("papers.size") == 2
    expect ann.get("/papers?from={first.text_at("next")}").int_at("papers.size") == 1
    expect bo.get("/papers").int_at("papers.size") == 0
    expect bo.get(papers[0]).status() == 404
    expect bo.patch(papers[0], `{"title":"Mine"}`).status() == 404
  })
}
