// These break each rule in `State.rules` on purpose. The routes never do, so nothing else would
// notice if one were weakened.

// Returns whether the rules let `user` make this edit. In paper "p", Ann leads, Bo is a coauthor
// and Ed is an editor. It has two files and one submission.
fn is_allowed(user: Str, make_edit: fn(edit State)) -> Bool {
  var before = State {}
  add_paper(edit before, "p", "ann")
  before.roles.put(("p", "bo"), :coauthor)
  before.roles.put(("p", "ed"), :editor)
  add_source(edit before, "main.tex")
  before.sources.put(("p", "knot.pdf"), Private("p", figure_of("knot")))
  add_submission(edit before, 1)
  var after = copy before, tx = saved_state.fake_tx(user, Moment.epoch())
  make_edit(edit after)
  saved_state.run_rules(before, after, edit tx)
  tx.broken_rule is none
}

fn figure_of(contents: Str) -> StoredFile {
  StoredFile { ..StoredFile.of_text(contents), figure: attachments.fake_file(contents) }
}

fn add_paper(edit state: State, paper: Str, lead: Str) {
  state.papers.put(paper, Private(paper, Paper { title: "Knots" }))
  state.roles.put((paper, lead), :lead)
}

test "only its authors change a paper, and nobody removes it" {
  user = each("ann", "bo", "ed", "stranger")
  renamed = Private("p", Paper { title: "Links" })
  expect is_allowed(user, state => state.papers.put("p", renamed)) == (user is "ann" | "bo")
  expect not is_allowed(user, state => state.papers.remove("p"))
}

test "a paper's lead author is whoever created it" {
  expect is_allowed("bo", state => add_paper(edit state, "q", "bo"))
  expect not is_allowed("bo", state => add_paper(edit state, "q", "ann"))
  expect not is_allowed(each("ann", "bo"), state => state.roles.put(("p", "bo"), :lead))
  expect not is_allowed("ann", state => state.roles.remove(("p", "ann")))
}

test "a member leads at most 1,000 papers" {
  expect is_allowed("bo", state => for i in 0..1_000 { add_paper(edit state, "{i}", "bo") })
  expect not is_allowed("bo", state => for i in 0..1_001 { add_paper(edit state, "{i}", "bo") })
}

test "only the lead author gives roles, though anyone may leave" {
  user = each("ann", "bo", "ed", "stranger")
  expect is_allowed(user, state => state.roles.put(("p", "ed"), :coauthor)) == (user == "ann")
  expect is_allowed(user, state => state.roles.remove(("p", "ed"))) == (user is "ann" | "ed")
}

test "a paper has at most 100 people" {
  expect is_allowed("ann", state => for i in 3..100 { state.roles.put(("p", "{i}"), :editor) })
  expect not is_allowed("ann", state => for i in 3..101 { state.roles.put(("p", "{i}"), :editor) })
}

fn add_source(edit state: State, path: Str) {
  state.sources.put(("p", path), Private("p", StoredFile.of_text("")))
  state.revise("p")
}

test "only its authors change a paper's files, in a new revision" {
  user = each("ann", "bo", "ed", "stranger")
  expect is_allowed(user, state => add_source(edit state, "a")) == (user is "ann" | "bo")
  expect not is_allowed(
    user,
    state => state.sources.put(("p", "a"), Private("p", StoredFile.of_text(""))),
  )
  expect not is_allowed(user, state => state.source_texts.put(("p", "a"), Private("p", StoredText {
    bytes: [],
  })))
}

test "a change of settings makes a new revision" {
  moved = Private("p", Paper { title: "Knots", settings: Settings { main: "other.tex" } })
  expect not is_allowed("ann", state => state.papers.put("p", moved))
  expect is_allowed("ann", state => {
    state.papers.put("p", moved)
    state.revise("p")
  })
}

test "a revision's number is never used again" {
  expect not is_allowed("ann", state => state.revisions.put("p", 0))
  expect not is_allowed("ann", state => state.revisions.remove("p"))
}

test "a paper has at most 2,000 files" {
  expect is_allowed("bo", state => for i in 2..2_000 { add_source(edit state, "{i}") })
  expect not is_allowed("bo", state => for i in 2..2_001 { add_source(edit state, "{i}") })
}

fn add_submitted(edit state: State, number: Int, name: Str, source: Str = "main.tex") {
  file = SubmittedFile { source, stored: StoredFile.of_text("") }
  state.submitted.put(("p", number, name), Private("p", file))
  state.submitted_texts.put(("p", number, name), Private("p", StoredText { bytes: [] }))
}

fn add_submission(edit state: State, number: Int, main: Str = "main.tex", revision: Int = 1) {
  submission = Submission { revision, frozen_at: Moment.epoch(), main }
  state.submissions.put(("p", number), Private("p", submission))
  add_submitted(edit state, number, "main.tex")
}

test "only the lead author freezes a submission" {
  user = each("ann", "bo", "ed", "stranger")
  expect is_allowed(user, state => add_submission(edit state, 2)) == (user == "ann")
}

test "freezing leaves the originals alone" {
  expect not is_allowed("ann", state => {
    add_submission(edit state, 2)
    add_source(edit state, "main.tex")
  })
}

test "a frozen submission never changes" {
  text = Private("p", StoredText { bytes: ['a'] })
  later = Submission { revision: 1, frozen_at: Moment.epoch() + 1s, main: "main.tex" }
  expect not is_allowed("ann", state => state.submissions.put(("p", 1), Private("p", later)))
  expect not is_allowed("ann", state => add_submission(edit state, 1, "other.tex"))
  expect not is_allowed("ann", state => state.submissions.remove(("p", 1)))
  expect not is_allowed("ann", state => add_submitted(edit state, each(1, 2), "late.tex"))
  expect not is_allowed("ann", state => state.submitted.remove(("p", 1, "main.tex")))
  expect not is_allowed("ann", state => state.submitted_texts.put(("p", 1, "main.tex"), text))
}

test "a submission records the revision that it's frozen from" {
  revision = each(0..3)
  expect is_allowed("ann", state => add_submission(edit state, 2, revision: revision))
    == (revision == 1)
}

test "a submission is whole, and each of its files has an original" {
  expect not is_allowed("ann", state => add_submission(edit state, 2, "other.tex"))
  expect not is_allowed("ann", state => {
    add_submission(edit state, 2)
    state.submitted_texts.remove(("p", 2, "main.tex"))
  })

  source = each("main.tex", "nowhere.tex")
  expect (source == "main.tex") == is_allowed("ann", state => {
    add_submission(edit state, 2)
    add_submitted(edit state, 2, "other.tex", source)
  })
}

test "a submitted figure is its original" {
  (source, contents) = (each("knot.pdf", "main.tex"), each("knot", "link"))
  file = Private("p", SubmittedFile { source, stored: figure_of(contents) })
  expect (source == "knot.pdf" and contents == "knot") == is_allowed("ann", state => {
    add_submission(edit state, 2)
    state.submitted.put(("p", 2, "knot.pdf"), file)
  })
}

test "a paper has at most 100 submissions" {
  expect is_allowed("ann", state => for i in 2..=100 { add_submission(edit state, i) })
  expect not is_allowed("ann", state => for i in 2..=101 { add_submission(edit state, i) })
}
