// Who may do what. Handlers look inside rows only through these functions.
import error
import server/attachments
import server/http
import server/private_rows { Private, Reader }
import server/saved_state { Tx }
import ./paper_settings { Settings }
import ./state { Paper, Role, State, StoredFile, Submission, SubmittedFile, Title }

pub type Action = see_sources | edit_sources | see_people | manage_people | freeze | leave

table may(role: Role, action: Action) -> Bool {
  :lead     | _      => true
  :coauthor | :see_sources or :edit_sources or :see_people => true
  _         | :leave => true
  _         | _      => false
}

// Someone who has a role in one paper.
pub check Viewer { reader: Reader, pub readonly role: Role }

// A stranger gets 404, as if the paper didn't exist.
pub fn viewer_for(state: State, caller: http.SignedIn<Text>, paper: Str) -> Viewer {
  claim if succeeds {
    result.reader.owner == paper and state.role(paper, caller.id) == result.role
  }

  role = error.found(state.role(paper, caller.id))
  Viewer { reader: private_rows.read_as(paper), role }
}

// The same for whoever a change is made for. It also fails unless they may do `action`.
pub fn writer_for(state: State, tx: Tx, paper: Str, action: Action) -> Viewer {
  claim if succeeds {
    result.reader.owner == paper and state.role(paper, tx.user_id) == result.role
  }

  role = error.found(state.role(paper, tx.user_id))
  viewer = Viewer { reader: private_rows.read_as(paper), role }
  viewer.permit(action)
  viewer
}

pub fn Viewer.paper(self) -> Str { @reader.owner }

pub fn Viewer.can(self, action: Action) -> Bool { may(@role, action) }

pub fn Viewer.permit(self, action: Action) {
  if not @can(action) { fail not_allowed() }
}

fn not_allowed() -> error.Error {
  error.forbidden("Your role in this paper doesn't allow that.", code: "not_allowed")
}

fn Viewer.open<T: Copy>(self, row: Private<T>) -> T {
  row.read(@reader) else panic("a row is stored under another paper's key")
}

fn stored_paper(state: State, viewer: Viewer) -> Paper {
  viewer.open(state.papers.get(viewer.paper()) else panic("a role has no paper"))
}

pub fn title(state: State, viewer: Viewer) -> Title { stored_paper(state, viewer).title }

// The settings name the authors' folders, so an editor gets only the title.
pub fn paper(state: State, viewer: Viewer) -> Paper {
  claim if viewer.role is :editor { fails refusal and identical(refusal, not_allowed()) }
  claim if succeeds { result.settings == settings_of(state, viewer) }

  viewer.permit(:see_sources)
  stored_paper(state, viewer)
}

// The paper's files, in the order of their paths.
pub fn sources(state: State, viewer: Viewer) -> List<(Text, StoredFile)> {
  claim if viewer.role is :editor { fails refusal and identical(refusal, not_allowed()) }
  claim if succeeds {
    every (path, file) in result { original(state, viewer, path) == file }
  }

  claim if succeeds {
    every path: Text {
      if state.sources.row((viewer.paper(), path)) is not none {
        any listed in result { listed.0 == path }
      }
    }
  }

  viewer.permit(:see_sources)
  state.sources.all()
    .under(viewer.paper())
    .to_list()
    .map((((_, path), row)) => (path, viewer.open(row)))
}

pub type Body = text(List<u8>) | figure(attachments.File)

pub fn source_body(state: State, viewer: Viewer, path: Str) -> Body? {
  claim if viewer.role is :editor { fails refusal and identical(refusal, not_allowed()) }
  claim if succeeds {
    is_body(result, original(state, viewer, path), original_text(state, viewer, path))
  }

  viewer.permit(:see_sources)
  key = (viewer.paper(), path)
  if viewer.open(try state.sources.get(key)).figure is some(figure) { return :figure(figure) }
  :text(viewer.open(state.source_texts.get(key) else panic("a file has lost its text")).bytes)
}

// Everyone who has a role may see the paper's submissions.
pub fn submissions(state: State, viewer: Viewer) -> List<(Int, Submission)> {
  rows = state.submissions.all().under(viewer.paper()).to_list()
  rows.map((((_, number), row)) => (number, viewer.open(row)))
}

pub fn submission(state: State, viewer: Viewer, number: Int) -> Submission? {
  viewer.open(try state.submissions.get((viewer.paper(), number)))
}

// The names of the authors' folders are private too, so `source` is none for an editor.
pub data ListedFile { name: Text, stored: StoredFile, source: Text? }

pub fn submitted_files(state: State, viewer: Viewer, number: Int) -> List<ListedFile> {
  claim if succeeds and viewer.role is :editor {
    every file in result { file.source is none }
  }

  rows = state.submitted.all().under((viewer.paper(), number)).to_list()
  rows.map((((_, _, name), row)) => {
    SubmittedFile { source, stored } = viewer.open(row)
    ListedFile { name, stored, source: if viewer.can(:see_sources) { source } else { none } }
  })
}

pub fn submitted_body(state: State, viewer: Viewer, number: Int, name: Str) -> Body? {
  claim is_body(
    result,
    frozen(state, viewer, number, name)?.stored,
    frozen_text(state, viewer, number, name),
  )

  key = (viewer.paper(), number, name)
  if viewer.open(try state.submitted.get(key)).stored.figure is some(figure) {
    return :figure(figure)
  }

  :text(viewer.open(state.submitted_texts.get(key) else panic("a file has lost its text")).bytes)
}

// What's stored for the viewer's paper, for claims to use.
pub spec fn settings_of(state: State, viewer: Viewer) -> Settings? {
  (try state.papers.row(viewer.paper())).read(viewer.reader)?.settings
}

pub spec fn original(state: State, viewer: Viewer, path: Str) -> StoredFile? {
  (try state.sources.row((viewer.paper(), path))).read(viewer.reader)
}

pub spec fn original_text(state: State, viewer: Viewer, path: Str) -> List<u8>? {
  (try state.source_texts.row((viewer.paper(), path))).read(viewer.reader)?.bytes
}

pub spec fn frozen(state: State, viewer: Viewer, number: Int, name: Str) -> SubmittedFile? {
  (try state.submitted.row((viewer.paper(), number, name))).read(viewer.reader)
}

pub spec fn frozen_text(state: State, viewer: Viewer, number: Int, name: Str) -> List<u8>? {
  (try state.submitted_texts.row((viewer.paper(), number, name))).read(viewer.reader)?.bytes
}

spec fn is_body(body: Body?, file: StoredFile?, text: List<u8>?) -> Bool {
  match body {
    none => file is none
    some(:figure(figure)) => file is some(stored) and stored.figure == figure
    some(:text(bytes)) => file is some(stored) and stored.figure is none and text == bytes
  }
}
