// Proves that nothing an editor can ask for depends on the originals, which have the private
// comments. Nothing calls this code.
import error
import server/private_rows { Private }
import ./access { Body, ListedFile, Viewer }
import ./preview { Prepared }
import ./state { Paper, State, StoredFile, StoredText, Submission, Title }

// Every way that a route reads a paper's private rows. Add a case for each new one.
pub type Read =
  | title
  | paper
  | sources
  | source(path: Text)
  | preview
  | submissions
  | submission(number: Int)
  | submitted_files(number: Int)
  | submitted_file(number: Int, name: Text)

type Answer =
  | title(Title)
  | paper(Paper)
  | sources(List<(Text, StoredFile)>)
  | body(Body?)
  | prepared(Prepared)
  | submissions(List<(Int, Submission)>)
  | submission(Submission?)
  | listed(List<ListedFile>)
  | refused(error.Error)

fn answer(state: State, viewer: Viewer, wanted: Read) -> Answer {
  match wanted {
    :title => Answer.title(access.title(state, viewer))
    :paper => :paper(access.paper(state, viewer))
    :sources => :sources(access.sources(state, viewer))
    :source(path) => :body(access.source_body(state, viewer, path))
    :preview => :prepared(preview.prepare(state, viewer))
    :submissions => :submissions(access.submissions(state, viewer))
    :submission(number) => :submission(access.submission(state, viewer, number))
    :submitted_files(number) => :listed(access.submitted_files(state, viewer, number))
    :submitted_file(number, name) => :body(access.submitted_body(state, viewer, number, name))
  } catch refusal {
    :refused(refusal)
  }
}

// Adding or replacing an original changes no answer that an editor gets, and no refusal.
pub fn editor_sees_no_original(
  edit state: State,
  viewer: Viewer,
  wanted: Read,
  key: (Text, Text),
  file: Private<StoredFile>,
  text: Private<StoredText>,
) -> ProofOnly<Bool> fails nothing {
  claim result

  if viewer.role is not :editor { return proof_only(true) }
  before = answer(state, viewer, wanted)
  state.sources.put(key, file)
  state.source_texts.put(key, text)
  after = answer(state, viewer, wanted)

  // Each kind of read is proved by itself, which is quicker.
  prove identical(before, after) by { cases wanted }
  proof_only(identical(before, after))
}
