// The routes that freeze a submission, and hand it out.
import error
import json { Json }
import server/http { Created, Reply, Request, Response, SignedIn }
import server/private_rows { Private }
import server/verbs { Verbs }
import ./access { Viewer }
import ./files
import ./preview { FileResponse, ProblemResponse, Ready, ReadyFile }
import ./problems { Problem }
import ./state { database, State, StoredText, Submission, SubmittedFile }

pub fn add_routes(edit router: http.Router<Text>) {
  router.with(preview.limits, group => group.write("POST /papers/:paper/submissions", freeze))
  router.read("GET /papers/:paper/submissions", list)
  router.read("GET /papers/:paper/submissions/:number", show)
  router.stream("GET /papers/:paper/submissions/:number/files/:name", download)
}

// `files` is sent only when one submission is asked for.
data SubmissionResponse is Json {
  number: Int,
  revision: Int,
  frozen_at: Moment,
  main: Text,
  files: List<FileResponse>? = none,
}

fn summary(number: Int, submission: Submission) -> SubmissionResponse {
  Submission { revision, frozen_at, main } = submission
  SubmissionResponse { number, revision, frozen_at, main }
}

// The lead author can name the revision that she previewed, so as not to freeze a later one.
data Previewed { revision: Int? = none }
Previewed is http.Query { null_is_none = false }

data BlockedResponse is Json { error: Text, message: Text, problems: List<ProblemResponse> }

fn freeze(caller: SignedIn<Text>, request: Request, paper: Str, previewed: Previewed) -> Response {
  // Gathering can take seconds, so it's done before the change, which other writers wait for.
  (revision, verdict) = database.read(request, state => {
    viewer = access.viewer_for(state, caller, paper)
    viewer.permit(:freeze)
    (state.revision(paper), preview.prepare(state, viewer).verdict)
  })

  database.write(request, caller, (state, tx) => {
    viewer = access.writer_for(state, tx, paper, :freeze)
    if state.revision(paper) != revision
        or (previewed.revision is some(seen) and seen != revision) {
      fail error.conflict(
        "The paper has changed. Preview it, and try again.",
        code: "paper_changed",
      )
    }

    match verdict {
      :ready(ready) => Created(save(edit state, viewer, ready, tx.now)).respond()
      :blocked(problems) => refusal(problems)
    }
  })
}

fn refusal(problems: [Problem]) -> Response {
  blocked = BlockedResponse {
    error: "blocked",
    message: "The paper can't be frozen until these problems are fixed.",
    problems: preview.problem_responses(problems),
  }

  http.json(409, json.encode(blocked))
}

fn save(edit state: State, viewer: Viewer, ready: Ready, now: Moment) -> SubmissionResponse {
  // The paper hasn't changed since it was gathered.
  require ready.paper == viewer.paper() and ready.revision == state.revision(viewer.paper())

  // The submission gets each file that was gathered, and no other.
  claim every file in ready.files { is_saved(state, viewer, result.number, file) }
  claim every name: Text {
    key = (viewer.paper(), result.number, name)
    state.submitted.row(key) == (old state).submitted.row(key)
      or any file in ready.files { file.name == name }
  }

  paper = viewer.paper()
  number = state.submissions.count_under(paper) + 1
  submission = Submission {
    revision: state.revision(paper),
    frozen_at: now,
    main: ready.files[0].name,
  }

  state.submissions.insert((paper, number), Private(paper, submission))
  for at, file in ready.files {
    invariant every earlier in ready.files[..at] { is_saved(state, viewer, number, earlier) }

    key = (paper, number, file.name)
    state.submitted.insert(key, Private(paper, SubmittedFile {
      source: file.source,
      stored: file.stored,
    }))

    if file.text is some(bytes) {
      state.submitted_texts.insert(key, Private(paper, StoredText { bytes }))
    }
  }

  summary(number, submission)
}

spec fn is_saved(state: State, viewer: Viewer, number: Int, file: ReadyFile) -> Bool {
  access.frozen(state, viewer, number, file.name) is some(saved)
    and saved.source == file.source
    and saved.stored == file.stored
    and (file.text is none or access.frozen_text(state, viewer, number, file.name) == file.text)
}

data SubmissionsResponse is Json { submissions: List<SubmissionResponse> }

fn list(caller: SignedIn<Text>, request: Request, paper: Str) -> SubmissionsResponse {
  database.read(request, state => {
    all = access.submissions(state, access.viewer_for(state, caller, paper))
    SubmissionsResponse {
      submissions: all.map(((number, submission)) => summary(number, submission)),
    }
  })
}

fn show(caller: SignedIn<Text>, request: Request, paper: Str, number: Int) -> SubmissionResponse {
  database.read(request, state => {
    viewer = access.viewer_for(state, caller, paper)
    submission = error.found(access.submission(state, viewer, number))
    listed = access.submitted_files(state, viewer, number)
    SubmissionResponse {
      ..summary(number, submission),
      files: listed.map(file => preview.file_response(file.name, file.stored, file.source)),
    }
  })
}

fn download(
  caller: SignedIn<Text>,
  edit out: http.Stream,
  request: Request,
  paper: Str,
  number: Int,
  name: Str,
) {
  body = database.read(request, state => {
    error.found(access.submitted_body(state, access.viewer_for(state, caller, paper), number, name))
  })

  files.send(request, edit out, name, body)
}
