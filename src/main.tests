// These tests run the real server on a simulated network, disk and clock.
import codec
import json
import sha256
import tasks
import server/access_test { Customer }
import server/request_search
import server/scenarios { Reply, TestClient, anonymous, as_user, kill, power_loss, start, wait }
import server/two_worlds

fn with_server(scenario: fn()) { scenarios.run(main, scenario) }

fn sign_up(name: Str) -> TestClient {
  as_user(name).with_login(anonymous().post("/join", "name={name}&password={name}+password", :form))
}

test "a paper is created once for each idempotency key, even across a crash" with scenarios {
  with_server(() => {
    ann = sign_up("ann").with_header("idempotency-key", "k")
    first = ann.post("/papers", `{"title":"Knots"}`)
    expect first.status() == 201

    kill()
    start([])
    expect ann.post("/papers", `{"title":"Knots"}`).text_at("id") == first.text_at("id")
  })
}

test "a paper needs a title and someone who is signed in" with scenarios {
  with_server(() => {
    expect sign_up("ann").post("/papers", `{"title":""}`).status() == 400
    expect anonymous().post("/papers", `{"title":"Knots"}`).status() == 401
  })
}

// Returns the new paper's address.
fn new_paper(lead: TestClient, title: Str = "Knots") -> Text {
  "/papers/{lead.post("/papers", json.object().put("title", title).finish()).text_at("id")}"
}

test "a change of settings keeps those that it doesn't name" with scenarios {
  with_server(() => {
    ann = sign_up("ann")
    paper = new_paper(ann)
    expect ann.get(paper).text_at("settings.main") == "main.tex"
    expect ann.patch(paper, `{"settings":{"main":"paper/knots.tex"}}`).status() == 200
    expect ann.patch(paper, `{"settings":{"commands":[{"name":"fig","format":"raw"}]}}`).status()
      == 200
    expect ann.patch(paper, `{"settings":{"main":"../knots.tex"}}`).status() == 400

    saved = ann.get(paper)
    expect saved.text_at("title") == "Knots" and saved.text_at("role") == "lead"
    expect saved.text_at("settings.main") == "paper/knots.tex"
    expect saved.int_at("settings.commands.size") == 1
  })
}

test "only a real change of settings makes a new revision" with scenarios {
  with_server(() => {
    ann = sign_up("ann")
    paper = new_paper(ann)
    (change, revision) = each(
      (`{"title":"Links"}`, 0),
      (`{"settings":{"main":"main.tex"}}`, 0),
      (`{"settings":{"main":"other.tex"}}`, 1),
      (`{"settings":{"commands":[]}}`, 1),
      (`{"settings":{"external":["xy"]}}`, 1),
      (`{"settings":{"verbatim":[]}}`, 1),
      (`{"settings":{"cut_unprinted":false}}`, 1),
      (`{"settings":{"private_environments":[]}}`, 1),
      (`{"settings":{"private_commands":[{"name":"todo"}]}}`, 1),
    )

    expect ann.patch(paper, change).status() == 200
    expect ann.get("{paper}/files").int_at("revision") == revision
  })
}

test "a bad number of arguments leaves the settings for private passages as they were"
    with scenarios {
  with_server(() => {
    ann = sign_up("ann")
    paper = new_paper(ann)
    for count in [0, 10] {
      command = json.object().put("name", "todo").put("arguments", count).finish()
      change = `{"settings":{"cut_unprinted":false,"private_commands":[` + command + "]}}"
      expect ann.patch(paper, change).status() == 400
    }

    saved = ann.get(paper)
    expect saved.json_at("settings.cut_unprinted") == "true"
    expect saved.json_at("settings.private_environments") == `["comment"]`
    expect saved.json_at("settings.private_commands") == "[]"
    expect ann.get("{paper}/files").int_at("revision") == 0
  })
}

test "a member's papers are listed in pages, and a stranger finds none of them" with scenarios {
  with_server(() => {
    (ann, bo) = (sign_up("ann"), sign_up("bo"))
    papers = List.filled_by(3, _ => new_paper(ann))
    first = ann.get("/papers?limit=2")
    expect first.int_at("papers.size") == 2
    expect ann.get("/papers?from={first.text_at("next")}").int_at("papers.size") == 1
    expect bo.get("/papers").int_at("papers.size") == 0
    expect bo.get(papers[0]).status() == 404
    expect bo.patch(papers[0], `{"title":"Mine"}`).status() == 404
  })
}

fn give_role(by: TestClient, paper: Str, name: Str, role: Str) -> Reply {
  by.post("{paper}/people", json.object().put("name", name).put("role", role).finish())
}

// Ann leads the paper, Bo is her coauthor, and Ed is the editor.
data Team { paper: Text, ann: TestClient, bo: TestClient, ed: TestClient }

fn new_team() -> Team {
  (ann, bo, ed) = (sign_up("ann"), sign_up("bo"), sign_up("ed"))
  paper = new_paper(ann)
  expect give_role(ann, paper, "bo", "coauthor").status() == 200
  expect give_role(ann, paper, "ed", "editor").status() == 200
  Team { paper, ann, bo, ed }
}

test "only the lead author gives roles, and her own stays" with scenarios {
  with_server(() => {
    Team { paper, ann, bo, ed } = new_team()
    expect bo.get("{paper}/people").int_at("people.size") == 3
    expect give_role(bo, paper, "ed", "coauthor").status() == 403
    expect give_role(ed, paper, "ed", "coauthor").status() == 403
    expect give_role(ann, paper, "bo", "lead").status() == 400
    expect give_role(ann, paper, "ann", "editor").status() == 409
    expect give_role(ann, paper, "nobody", "editor").status() == 422
  })
}

test "an editor sees a paper's title, but not its settings or its people" with scenarios {
  with_server(() => {
    Team { paper, ed, .. } = new_team()
    expect ed.get(paper).text_at("title") == "Knots" and not ed.get(paper).contains("main.tex")
    expect ed.get("{paper}/people").status() == 403
    expect ed.patch(paper, `{"title":"Mine"}`).status() == 403
  })
}

test "people lose a paper when they're removed or they leave" with scenarios {
  with_server(() => {
    Team { paper, ann, bo, ed } = new_team()
    bo_address = "{paper}/people/{give_role(ann, paper, "bo", "coauthor").text_at("id")}"
    ed_address = "{paper}/people/{give_role(ann, paper, "ed", "editor").text_at("id")}"
    expect bo.delete(ed_address).status() == 403
    expect ann.delete(bo_address).status() == 204 and bo.get(paper).status() == 404
    expect ed.delete(ed_address).status() == 204 and ed.get(paper).status() == 404
    expect ann.delete(bo_address).status() == 404
    expect ann.delete("{paper}/people/{ann.get("{paper}/people").text_at("people.0.id")}").status()
      == 409
  })
}

fn upload(by: TestClient, paper: Str, path: Str, bytes: [u8]) -> Reply {
  by.call_with_bytes("PUT", "{paper}/files/{path}", bytes)
}

test "a file comes back byte for byte, even after a crash" with scenarios {
  with_server(() => {
    Team { paper, ann, bo, .. } = new_team()
    path = each("text/Poincar%C3%A9%20map.tex", "figures/knot.PDF")
    bytes: List<u8> = [0xe9, '%', 0, '\r', '\n']
    expect upload(ann, paper, path, "abc").status() == 201
    expect ann.get("{paper}/files").text_at("files.0.sha256").starts_with("ba7816bf")
    expect upload(bo, paper, path, bytes).status() == 200

    kill()
    start([])
    expect ann.get("{paper}/files/{path}").bytes() == bytes
    listed = ann.get("{paper}/files")
    expect listed.int_at("revision") == 2 and listed.int_at("files.size") == 1
    expect listed.text_at("files.0.path").bytes == path.percent_decode()
  })
}

test "a file can be empty, and can be removed" with scenarios {
  with_server(() => {
    Team { paper, bo, .. } = new_team()
    path = each("a.tex", "a.png")
    expect upload(bo, paper, path, "").status() == 201
    expect bo.get("{paper}/files/{path}").body == ""
    expect bo.delete("{paper}/files/{path}").status() == 204
    expect bo.get("{paper}/files/{path}").status() == 404
    expect bo.delete("{paper}/files/{path}").status() == 404
  })
}

test "a path that TeX couldn't name is refused" with scenarios {
  with_server(() => {
    Team { paper, ann, .. } = new_team()
    for path in [
      "a/../b.tex", "%2e%2e/b.tex", "a//b.tex", "a%5Cb.tex", "50%25.tex", "a%00", "%ff", "a/",
    ] {
      expect upload(ann, paper, path, "a").status() == 400
    }

    expect ann.get("{paper}/files").int_at("files.size") == 0
  })
}

test "part of a text doesn't replace the whole" with scenarios {
  with_server(() => {
    ann = sign_up("ann")
    paper = new_paper(ann)
    expect upload(ann, paper, "a.tex", "headtail").status() == 201
    _ = upload(ann.with_header("content-range", "bytes 4-7/8"), paper, "a.tex", "tail")
    expect ann.get("{paper}/files/a.tex").body == "headtail"
  })
}

test "a text or a figure is replaced only by a body that's the whole file" with scenarios {
  (header, value, status) = each(
    ("content-range", "bytes 3-5/6", 400),
    ("content-encoding", "gzip", 415),
    ("content-type", "Multipart/Form-Data; boundary=a", 415),
    ("content-encoding", "Identity", 200),
    ("content-type", "application/x-www-form-urlencoded", 200),
  )

  with_server(() => {
    ann = sign_up("ann")
    paper = new_paper(ann)
    for path in ["a.png", "a.tex"] {
      expect upload(ann, paper, path, "old").status() == 201
      expect upload(ann.with_header(header, value), paper, path, "new").status() == status
      expect ann.get("{paper}/files/{path}").body == if status == 200 { "new" } else { "old" }
    }
  })
}

test "an editor can't see or change the originals" with scenarios {
  with_server(() => {
    Team { paper, ann, ed, .. } = new_team()
    path = each("a.tex", "a.png")
    expect upload(ann, paper, path, "a").status() == 201
    expect ed.get("{paper}/files").status() == 403
    expect ed.get("{paper}/files/{path}").status() == 403
      and ed.get("{paper}/files/b").status() == 403
    expect upload(ed, paper, path, "b").status() == 403
    expect ed.delete("{paper}/files/{path}").status() == 403
  })
}

test "the last upload wins, whatever idempotency key it has" with scenarios {
  with_server(() => {
    Team { paper, ann, bo, .. } = new_team()
    (path, keyed) = (each("a.tex", "a.png"), ann.with_header("idempotency-key", "k"))
    expect upload(keyed, paper, path, "a").status() == 201
    expect upload(bo, paper, path, "b").status() == 200
    expect upload(keyed, paper, path, "a").status() == 200
    expect ann.get("{paper}/files/{path}").body == "a"
  })
}

const sample = [
  (
    "main.tex",
    "\\usepackage\{amsmath}\\input\{text/intro} % Is this true?\n\\verbatiminput\{code/run.m}",
  ),
  ("text/intro.tex", `\includegraphics{old/knot}\includegraphics{new/knot}`),
  ("old/knot.pdf", "%PDF old"),
  ("new/knot.pdf", "%PDF new"),
  ("code/run.m", "% Printed in the paper"),
  ("referee.tex", "Not for the journal"),
]

fn upload_sample(by: TestClient, paper: Str) {
  for (path, text) in sample { expect upload(by, paper, path, text).status() == 201 }
}

test "a preview shows authors what would be submitted, or what's in the way" with scenarios {
  with_server(() => {
    Team { paper, bo, ed, .. } = new_team()
    upload_sample(bo, paper)
    ready = bo.get("{paper}/preview")
    expect ready.json_at("ready") == "true" and ready.int_at("files.size") == 5
    expect ready.text_at("files.4.name") == "knot-2.pdf"
      and ready.text_at("files.4.source") == "new/knot.pdf"
    expect ready.json_at("left_alone") == `["amsmath"]`
    expect ed.get("{paper}/preview").status() == 403

    expect bo.delete("{paper}/files/old/knot.pdf").status() == 204
    blocked = bo.get("{paper}/preview")
    expect blocked.json_at("ready") == "false" and blocked.int_at("problems.size") == 1
    expect blocked.text_at("problems.0.kind") == "missing"
      and blocked.int_at("problems.0.line") == 1
    expect blocked.text_at("problems.0.file") == "text/intro.tex"
    expect blocked.text_at("problems.0.written") == "old/knot"
  })
}

fn freeze(by: TestClient, paper: Str) -> Reply { by.post("{paper}/submissions", "") }

// The sample's submission, in the order of its names.
const flat_sample = [
  ("intro.tex", `\includegraphics{knot.pdf}\includegraphics{knot-2.pdf}`),
  ("knot-2.pdf", "%PDF new"),
  ("knot.pdf", "%PDF old"),
  ("main.tex", "\\usepackage\{amsmath}\\input\{intro.tex} %\n\\verbatiminput\{run.m}"),
  ("run.m", "% Printed in the paper"),
]

fn expect_flat_sample(reader: TestClient, submission: Str) {
  listed = reader.get(submission)
  expect listed.text_at("main") == "main.tex" and listed.int_at("files.size") == flat_sample.size
  for i, (name, text) in flat_sample {
    expect listed.text_at("files.{i}.name") == name and listed.int_at("files.{i}.size") == text.size
    expect listed.text_at("files.{i}.sha256") == codec.hex(sha256.sha256(text))
    expect reader.get("{submission}/files/{name}").body == text
  }
}

test "an editor downloads a frozen submission file by file, and the originals stay" with scenarios {
  with_server(() => {
    Team { paper, ann, bo, ed } = new_team()
    upload_sample(bo, paper)
    expect freeze(bo, paper).status() == 403 and freeze(ed, paper).status() == 403
    expect freeze(ann, paper).int_at("number") == 1
    expect_flat_sample(ed, "{paper}/submissions/1")
    expect ed.get("{paper}/submissions/1/files/referee.tex").status() == 404
    expect ed.get("{paper}/submissions/2").status() == 404
    expect not ed.get("{paper}/submissions/1").contains("text/intro")
    expect bo.get("{paper}/submissions/1").text_at("files.0.source") == "text/intro.tex"
    for (path, text) in sample { expect bo.get("{paper}/files/{path}").body == text }
  })
}

test "the preview lists the .bbl, and the editor downloads it" with scenarios {
  with_server(() => {
    Team { paper, ann, ed, .. } = new_team()
    bib = "@book\{k,title=\{Knots}}\n"
    bbl = "\\begin\{thebibliography}\{1}\n\\bibitem\{k} Knots.\n\\end\{thebibliography}\n"
    expect upload(ann, paper, "main.tex", "\\bibliography\{bib/refs}\n").status() == 201
    expect upload(ann, paper, "bib/refs.bib", bib).status() == 201
    expect upload(ann, paper, "main.bbl", bbl).status() == 201
    preview = ann.get("{paper}/preview")
    expect preview.int_at("files.size") == 3 and preview.text_at("files.2.source") == "main.bbl"

    expect freeze(ann, paper).status() == 201
    expect ed.get("{paper}/submissions/1").int_at("files.size") == 3
    flat = [("main.tex", "\\bibliography\{refs}\n"), ("refs.bib", bib), ("main.bbl", bbl)]
    for i, (name, text) in flat {
      expect preview.text_at("files.{i}.name") == name
      expect ed.get("{paper}/submissions/1/files/{name}").body == text
    }
  })
}

test "a submission outlasts its originals and a power failure" with scenarios {
  with_server(() => {
    Team { paper, ann, bo, ed } = new_team()
    upload_sample(bo, paper)
    expect freeze(ann, paper).status() == 201
    for (path, _) in sample { expect bo.delete("{paper}/files/{path}").status() == 204 }
    expect upload(bo, paper, "main.tex", "Rewritten").status() == 201
    expect freeze(ann, paper).int_at("number") == 2

    wait(25h)
    power_loss()
    start([])
    expect ed.get("{paper}/submissions").int_at("submissions.size") == 2
    expect_flat_sample(ed, "{paper}/submissions/1")
    expect ed.get("{paper}/submissions/2/files/main.tex").body == "Rewritten"
  })
}

test "cutting passages changes no original, and no earlier submission" with scenarios {
  with_server(() => {
    Team { paper, ann, ed, .. } = new_team()
    text = "\\end\{document}\nmine\n"
    expect upload(ann, paper, "main.tex", text).status() == 201
    for is_cut in [false, true] {
      expect ann.patch(paper, `{"settings":{"cut_unprinted":` + "{is_cut}}}").status() == 200
      expect freeze(ann, paper).status() == 201
    }

    expect ed.get("{paper}/submissions/1/files/main.tex").body == text
    expect ed.get("{paper}/submissions/2/files/main.tex").body == "\\end\{document}\n"
    expect ann.get("{paper}/files/main.tex").body == text
  })
}

const with_notes =
  `{"settings":{"private_commands":[{"name":"todo"},{"name":"says","arguments":2}]}}`

// Each passage's file, kind and lines.
fn passages_in(preview: Reply) -> List<Text> {
  List.filled_by(preview.int_at("passages.size"), i => {
    place = "{preview.text_at("passages.{i}.file")} {preview.text_at("passages.{i}.kind")}"
    "{place} {preview.int_at("passages.{i}.line")}-{preview.int_at("passages.{i}.last_line")}"
  })
}

test "a preview lists the passages that would go" with scenarios {
  cases: List<(List<Text>, List<Text>)> = [
    (["a"], []),
    (
      [
        `a \iffalse old \input{gone} % \fi`,
        `\ifx\p\q $p \iff q$ \else \input{old} \fi`,
        `\else b\fi`,
      ],
      ["main.tex skipped 1-3"],
    ),
    (
      [`\input{n}`, `\end{document} mine`, `\includegraphics{gone}`],
      ["main.tex ending 2-3", "n.tex ending 2-3"],
    ),
    (
      [
        `\newcommand\todo[1]{\marginpar{#1}}`,
        `$\alpha\todo{a {b} \}}x$ \says{Ann}{one`,
        `two} y`,
        `  \todo[inline]{\input{gone}}`,
        "z",
      ],
      ["main.tex note 2-2", "main.tex note 2-3", "main.tex note 4-4"],
    ),
    ([`\begin{comment}`, `\todo{a}\begin{verbatim} }`, `\end{comment}`], ["main.tex note 1-3"]),
  ]

  with_server(() => {
    ann = sign_up("ann")
    paper = new_paper(ann)
    expect ann.patch(paper, with_notes).status() == 200
    other = [`\ifdefined\N\endinput\fi`, `\def\N{1}\endinput\relax`, "mine\n"].join("\n")
    expect upload(ann, paper, "n.tex", other).status() == 201
    for (lines, expected) in cases {
      _ = upload(ann, paper, "main.tex", lines.join("\n") + "\n")
      preview = ann.get("{paper}/preview")
      expect preview.json_at("ready") == "true" and passages_in(preview) == expected
    }
  })
}

test "a blocked paper's preview lists its clear passages too" with scenarios {
  with_server(() => {
    ann = sign_up("ann")
    paper = new_paper(ann)
    expect ann.patch(paper, with_notes).status() == 200
    expect passages_in(ann.get("{paper}/preview")).is_empty()

    main = `\input{z/a}\input{gone}\says{a} b` + "\n" + `\todo{c}`
    expect upload(ann, paper, "main.tex", main).status() == 201
    expect upload(ann, paper, "z/a.tex", `\iffalse a\fi`).status() == 201
    preview = ann.get("{paper}/preview")
    expect preview.int_at("problems.size") == 2
    expect passages_in(preview) == ["main.tex note 2-2", "z/a.tex skipped 1-1"]
  })
}

test "it blocks freezing if it isn't clear what's private" with scenarios {
  with_server(() => {
    ann = sign_up("ann")
    paper = new_paper(ann)
    expect ann.patch(paper, with_notes).status() == 200
    for line in [
      `\iffalse \ifdraft b\fi`,
      `\def\hide{\iffalse} \def\unhide{\fi}`,
      `\begin{comment}\begin{comment}\end{comment}`,
      `\says{Ann} b`,
      `\newtheorem{comment}{Comment}`,
    ] {
      _ = upload(ann, paper, "main.tex", "a\n{line}\n")
      refused = freeze(ann, paper)
      expect refused.status() == 409 and refused.int_at("problems.size") == 1
      expect refused.text_at("problems.0.kind") == "unclear"
      expect refused.text_at("problems.0.file") == "main.tex"
      expect refused.int_at("problems.0.line") == 2
    }

    expect ann.patch(paper, `{"settings":{"private_environments":[]}}`).status() == 200
    expect freeze(ann, paper).status() == 201
    expect ann.get("{paper}/submissions/1/files/main.tex").body
      == "a\n\\newtheorem\{comment}\{Comment}\n"
  })
}

test "an ending after a brace that's never closed blocks freezing, if it has scraps"
    with scenarios {
  with_server(() => {
    ann = sign_up("ann")
    paper = new_paper(ann)
    printed = "\{\\small text\n\\end\{document}\n"
    expect upload(ann, paper, "main.tex", "{printed}mine\n").status() == 201
    refused = freeze(ann, paper)
    expect refused.status() == 409 and refused.int_at("problems.size") == 1
    expect refused.text_at("problems.0.kind") == "unclear"
      and refused.int_at("problems.0.line") == 2

    expect upload(ann, paper, "main.tex", printed).status() == 200
    expect freeze(ann, paper).status() == 201
    expect ann.get("{paper}/submissions/1/files/main.tex").body == printed

    expect upload(ann, paper, "main.tex", "{printed}mine\n").status() == 200
    expect ann.patch(paper, `{"settings":{"cut_unprinted":false}}`).status() == 200
    expect freeze(ann, paper).status() == 201
    expect ann.get("{paper}/submissions/2/files/main.tex").body == "{printed}mine\n"
  })
}

test "a missing file or a circle blocks freezing" with scenarios {
  with_server(() => {
    Team { paper, ann, ed, .. } = new_team()
    (kind, text) = each(("missing", `\input{nowhere}`), ("circular", `\input{main}`))
    upload_sample(ann, paper)
    expect upload(ann, paper, "text/intro.tex", text).status() == 200
    refused = freeze(ann, paper)
    expect refused.status() == 409 and refused.text_at("problems.0.kind") == kind
    expect ed.get("{paper}/submissions").int_at("submissions.size") == 0
  })
}

test "a figure is looked up under each graphicspath, and two answers block freezing"
    with scenarios {
  with_server(() => {
    Team { paper, ann, ed, .. } = new_team()
    lines = [
      `\graphicspath{{../a/}}\includegraphics{x}`,
      `\graphicspath{{../b/}}\includegraphics{y}`,
    ]

    expect ann.patch(paper, `{"settings":{"main":"paper/main.tex"}}`).status() == 200
    expect upload(ann, paper, "paper/main.tex", lines.join("\n")).status() == 201
    for path in ["a/x.pdf", "b/y.pdf"] { expect upload(ann, paper, path, path).status() == 201 }
    expect freeze(ann, paper).status() == 201

    expect upload(ann, paper, "a/y.pdf", "a/y.pdf").status() == 201
    refused = freeze(ann, paper)
    expect refused.status() == 409 and refused.int_at("problems.size") == 1
    expect refused.text_at("problems.0.kind") == "ambiguous"
    expect refused.text_at("problems.0.file") == "paper/main.tex"
    expect refused.int_at("problems.0.line") == 2 and refused.text_at("problems.0.written") == "y"
    expect ed.get("{paper}/submissions/1/files/x.pdf").body == "a/x.pdf"
    expect ed.get("{paper}/submissions/1/files/y.pdf").body == "b/y.pdf"
  })
}

test "the lead author can insist on the revision that she previewed" with scenarios {
  with_server(() => {
    Team { paper, ann, bo, .. } = new_team()
    upload_sample(bo, paper)
    seen = ann.get("{paper}/preview").int_at("revision")
    expect bo.patch(paper, `{"settings":{"main":"referee.tex"}}`).status() == 200
    expect ann.post("{paper}/submissions?revision={seen}", "").text_at("error") == "paper_changed"
    expect ann.post("{paper}/submissions?revision={seen + 1}", "").text_at("main") == "referee.tex"
  })
}

test "a freeze follows the paper's own commands, and no others" with scenarios {
  with_server(() => {
    Team { paper, ann, ed, .. } = new_team()
    command =
      `{"name":"fig","format":"raw","extensions":[".pdf"],"folders":["new"],"adds_extension":true}`
    expect ann.patch(paper, `{"settings":{"commands":[` + command + "]}}").status() == 200
    expect upload(ann, paper, "main.tex", `\fig{./knot}\input{nowhere}`).status() == 201
    expect upload(ann, paper, "new/knot.pdf", "%PDF new").status() == 201
    expect freeze(ann, paper).status() == 201
    expect ed.get("{paper}/submissions/1/files/main.tex").body == `\fig{knot}\input{nowhere}`
    expect ed.get("{paper}/submissions/1/files/knot.pdf").body == "%PDF new"
  })
}

// `simulate` runs these many times. With `only: []`, just the order of the server's tasks changes.
test "a freeze during coauthors' edits takes one whole revision, or nothing" with scenarios {
  with_server(() => {
    Team { paper, ann, bo, ed } = new_team()
    upload_sample(bo, paper)

    // With a pause, the second freeze comes between the two edits.
    pause = each(0s, 1s)
    replies = simulate(only: [], () => tasks.map_index(4, i => match i {
      0 => upload(bo, paper, "new/knot.pdf", "%PDF newer")
      1 => {
        wait(pause * 2)
        bo.delete("{paper}/files/text/intro.tex")
      }
      else => {
        wait(pause * (i - 2))
        freeze(ann, paper)
      }
    }))

    expect replies[0].status() == 200 and replies[1].status() == 204
    frozen = replies[2..].filter(reply => reply.status() == 201)
    expect replies[2..].all(reply => reply.status() is 201 | 409)
    expect ed.get("{paper}/submissions").int_at("submissions.size") == frozen.size
    for reply in frozen {
      submission = "{paper}/submissions/{reply.int_at("number")}"
      if reply.int_at("revision") == sample.size {
        expect_flat_sample(ed, submission)
      } else {
        expect reply.int_at("revision") == sample.size + 1
        expect ed.get("{submission}/files/knot-2.pdf").body == "%PDF newer"
        expect ed.get("{submission}/files/intro.tex").status() == 200
      }
    }
  })
}

test "whatever fails, a freeze is whole, and a retry doesn't make a second" with scenarios {
  set_time_limit(120s)
  with_server(() => {
    Team { paper, ann, ed, .. } = new_team()
    upload_sample(ann, paper)
    keyed = ann.with_header("idempotency-key", "k")
    reply = simulate(() => freeze(keyed, paper))
    if reply.end is :status(201) { expect_flat_sample(ed, "{paper}/submissions/1") }

    expect freeze(keyed, paper).int_at("number") == 1
    expect ed.get("{paper}/submissions").int_at("submissions.size") == 1
    expect_flat_sample(ed, "{paper}/submissions/1")
  })
}

test "whatever fails, a replaced file is the old one or the new one" with scenarios {
  with_server(() => {
    ann = sign_up("ann")
    (paper, path) = (new_paper(ann), each("a.tex", "a.png"))
    expect upload(ann, paper, path, "old").status() == 201
    reply = simulate(() => upload(ann, paper, path, "new"))
    saved = ann.get("{paper}/files/{path}").body
    expect saved == "new" or (saved == "old" and reply.end is not :status(200))
  })
}

// The main file names the other three, which clash in the flat folder or are of different kinds.
table Original | path: Str    | flat_name: Str {
  main_file    | "main.tex"   | "main.tex"
  section      | "a/main.tex" | "main-2.tex"
  figure       | "a/knot.pdf" | "knot.pdf"
  listing      | "a/run.m"    | "run.m"
}

// Each upload has its own `version`, so a stale file can't pass for a new one.
fn Original.uploaded(self, version: Int) -> Text {
  body = `\input{a/main}\includegraphics{a/knot}\verbatiminput{a/run.m}`
  "{version}{if self is :main_file { body } else { "" }}% secret"
}

fn Original.submitted(self, version: Int) -> Text {
  match self {
    :main_file => "{version}" + `\input{main-2.tex}\includegraphics{knot.pdf}\verbatiminput{run.m}%`
    :section => "{version}%"
    :figure | :listing => "{version}% secret"
  }
}

type Step = upload(Original) | remove(Original) | freeze | rename | crash
type Steps = List<Step> where it.size <= 10

test "after any steps, the originals are as uploaded and each submission is as frozen" (
  steps: Steps,
) with scenarios {
  set_time_limit(120s)
  with_server(() => {
    Team { paper, ann, bo, ed } = new_team()
    var versions = Map<Original, Int>(), frozen = List<Map<Original, Int>>(), revision = 0
    for step in Original.all.map(file => Step.upload(file)) + steps {
      match step {
        :upload(file) => {
          revision += 1
          expect upload(bo, paper, file.path, file.uploaded(revision)).status()
            == if versions.has(file) { 200 } else { 201 }
          versions[file] = revision
        }
        :remove(file) => {
          existed = versions.swap_remove(file) is not none
          expect bo.delete("{paper}/files/{file.path}").status() == if existed { 204 } else { 404 }
          if existed { revision += 1 }
        }
        :freeze => {
          is_whole = versions.size == Original.all.size
          expect ann.post("{paper}/submissions?revision={revision}", "").status()
            == if is_whole { 201 } else { 409 }
          if is_whole { frozen.push(versions) }
        }
        :rename => expect bo.patch(paper, `{"title":"Links"}`).status() == 200
        :crash => {
          power_loss()
          start([])
        }
      }
    }

    expect bo.get("{paper}/files").int_at("files.size") == versions.size
    for file, version in versions {
      expect bo.get("{paper}/files/{file.path}").body == file.uploaded(version)
    }

    expect ed.get("{paper}/submissions").int_at("submissions.size") == frozen.size
    for at, files in frozen {
      submission = "{paper}/submissions/{at + 1}"
      expect ed.get(submission).int_at("files.size") == files.size
      for file, version in files {
        expect ed.get("{submission}/files/{file.flat_name}").body == file.submitted(version)
      }
    }
  })
}

// The comments and passages differ in their words, their lengths and the files that they name. The
// scene is small because each of its words is then tried in every input of every route.
test "an editor can't tell what the comments and passages say" with scenarios {
  set_time_limit(5m)
  two_worlds.run(with_server, worlds => {
    (ann, ed) = (sign_up("ann"), sign_up("ed"))
    paper = new_paper(ann)
    expect give_role(ann, paper, "ed", "editor").status() == 200
    _ = worlds.secretly_either(
      owner: ann,
      outsiders: [ed],
      () => upload_with_comment(ann, paper, "wrong"),
      () => upload_with_comment(ann, paper, `\input{a}`),
    )

    expect freeze(ann, paper).status() == 201
    expect ed.delete("{paper}/files/main.tex").status() == 403
    for name in ["main.tex", "a.bib", "main.bbl"] {
      worlds.also_get(["{paper}/files/{name}", "{paper}/submissions/1/files/{name}"])
    }
  })
}

fn upload_with_comment(by: TestClient, paper: Str, comment: Str) -> Reply {
  for path in ["a.bib", "main.bbl"] { expect upload(by, paper, path, "%{comment}").status() == 201 }
  passages =
    "\\iffalse {comment}\\fi\\begin\{comment}{comment}\\end\{comment}\\end\{document}{comment}"
  upload(by, paper, "main.tex", "\\bibliography\{a}%{comment}\n{passages}")
}

// A customer is one paper, with a person in each role and a spare coauthor to remove.
fn set_up_customer(name: Str) -> Customer {
  (lead, coauthor) = (sign_up(name), sign_up("{name}_coauthor"))
  (editor, spare) = (sign_up("{name}_editor"), sign_up("{name}_spare"))
  paper = new_paper(lead, "Knots by {name}")
  _ = give_role(lead, paper, "{name}_coauthor", "coauthor")
  _ = give_role(lead, paper, "{name}_editor", "editor")
  spare_id = give_role(lead, paper, "{name}_spare", "coauthor").text_at("id")
  _ = upload(lead, paper, "main.tex", "By {name} \\includegraphics\{figures/knot}")
  _ = upload(lead, paper, "figures/knot.pdf", "Drawn by {name}")
  _ = upload(lead, paper, "draft.tex", "A draft by {name}")
  _ = lead.delete("{paper}/files/draft.tex")
  _ = freeze(lead, paper)
  _ = lead.get("{paper}/files/main.tex")
  _ = lead.get("{paper}/submissions/1/files/main.tex")
  Customer {
    people: [lead, coauthor, editor],
    leavers: [(spare, lead.new_request("DELETE", "{paper}/people/{spare_id}", ""))],
    refused: [
      (coauthor, "POST /papers/:paper/submissions"),
      (coauthor, "POST /papers/:paper/people"),
      (editor, "POST PUT PATCH /papers/:paper/*"),
      (editor, "/papers/:paper/files/*"),
      (editor, "/papers/:paper/preview"),
    ],
  }
}

test "each route keeps papers apart" with scenarios {
  set_time_limit(5m)

  // Accounts belong to no paper, so a lead author may add anyone whose name she knows.
  access_test.run(with_server, set_up_customer, [
    :shared_input("POST /papers/:paper/people", "name"),
  ])
}

test "no sequence of requests breaks a rule" (seed: request_search.Seed) with scenarios {
  set_time_limit(5m)
  request_search.run(with_server, seed, set_up_customer)
}
