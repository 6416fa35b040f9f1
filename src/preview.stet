// Works out what a paper's submission would be now, and has the route that shows that.
import format
import json { Json }
import server/http { Request, SignedIn }
import server/verbs { Verbs }
import ./access { Viewer }
import ./gather { FilePassages, FlatFile }
import ./passages { Passage }
import ./problems { Problem }
import ./source_files { Content, Sources }
import ./state { database, State, StoredFile }

// For a route that gathers a paper, which holds its text a few times over.
pub const limits = http.Options { cpu: 20s, time_limit: 2m, memory: 512 << 20 }

pub fn add_routes(edit router: http.Router<Text>) {
  router.with(limits, group => group.read("GET /papers/:paper/preview", show))
}

// `text` is none for a figure, which a submission shares with the original.
pub data ReadyFile { name: Text, source: Text, stored: StoredFile, text: List<u8>? }

// One revision of a paper, gathered. Only `prepare` makes one. The main file is first.
pub type Ready {
  pub readonly paper: Text,
  pub readonly revision: Int,
  pub readonly files: List<ReadyFile>,
  left_alone: List<Text>,
}

pub type Verdict = ready(Ready) | blocked(List<Problem>)
pub data Prepared { verdict: Verdict, private: List<FilePassages> }

pub fn prepare(state: State, viewer: Viewer) -> Prepared {
  claim before gather.gather(settings, sources) {
    access.settings_of(state, viewer) == settings and are_originals(state, viewer, sources)
  }

  claim if succeeds {
    any gather.gather(_, _) returned gathered { is_prepared_from(state, viewer, gathered, result) }
  }

  originals = Map.of_pairs(access.sources(state, viewer))
  sources = read_sources(state, viewer, originals)
  gathered = gather.gather(access.paper(state, viewer).settings, sources)
  verdict: Verdict = match gathered.verdict {
    :blocked(problems) => :blocked(problems)
    :ready(flat) => :ready(Ready {
      paper: viewer.paper(),
      revision: state.revision(viewer.paper()),
      files: flat.files.map(file => ready_file(file, originals[file.source], sources[file.source])),
      left_alone: flat.left_alone,
    })
  }

  Prepared { verdict, private: take gathered.private }
}

// `sources` has each of the paper's files as it's stored, and no others.
spec fn are_originals(state: State, viewer: Viewer, sources: Sources) -> Bool {
  every path: Text { is_original(state, viewer, path, sources.get(path)) }
}

spec fn is_original(state: State, viewer: Viewer, path: Str, content: Content?) -> Bool {
  stored = access.original(state, viewer, path) else return content is none
  match content {
    none => false
    some(:figure) => stored.figure is not none
    some(:text(bytes)) =>
      stored.figure is none and access.original_text(state, viewer, path) == bytes
  }
}

spec fn is_prepared_from(
  state: State,
  viewer: Viewer,
  gathered: gather.Gathered,
  prepared: Prepared,
) -> Bool {
  prepared.private == gathered.private and match gathered.verdict {
    :blocked(problems) => prepared.verdict is :blocked(reported) and reported == problems
    :ready(flat) => prepared.verdict is :ready(ready)
      and ready.paper == viewer.paper()
      and ready.revision == state.revision(viewer.paper())
      and ready.files.size == flat.files.size
      and every at, file in flat.files { is_made_from(state, viewer, file, ready.files[at]) }
  }
}

// A file has the text that was gathered, or else is a copy of its original.
spec fn is_made_from(state: State, viewer: Viewer, flat: FlatFile, file: ReadyFile) -> Bool {
  file.name == flat.name
    and file.source == flat.source
    and if flat.text is some(text) {
      file.text == text and file.stored.size == text.size and file.stored.figure is none
    } else {
      access.original(state, viewer, flat.source) == file.stored
        and file.text
          == if file.stored.figure is none {
            access.original_text(state, viewer, flat.source)
          } else {
            none
          }
    }
}

fn read_sources(state: State, viewer: Viewer, originals: Map<Text, StoredFile>) -> Sources {
  claim if succeeds {
    every path: Text { result.has(path) == originals.has(path) }
  }

  claim if succeeds {
    every path, content in result { is_original(state, viewer, path, content) }
  }

  var sources = Sources()
  for path, _ in originals {
    sources[path] = match take access.source_body(state, viewer, path)
        else panic("a listed file is gone") {
      :text(bytes) => :text(bytes)
      :figure(_) => :figure
    }
  }

  sources
}

fn ready_file(file: FlatFile, original: StoredFile, content: Content) -> ReadyFile {
  (name, source) = (file.name, file.source)
  if file.text is some(text) {
    return ReadyFile { name, source, stored: StoredFile.of_text(text), text }
  }

  match content {
    :text(text) => ReadyFile { name, source, stored: original, text }
    :figure => ReadyFile { name, source, stored: original, text: none }
  }
}

// `source` is the original's path, which an editor isn't sent.
pub data FileResponse is Json { name: Text, size: Int, sha256: Text, source: Text? }

pub fn file_response(name: Str, stored: StoredFile, source: Str?) -> FileResponse {
  FileResponse { name, size: stored.size, sha256: stored.sha256, source }
}

pub data ProblemResponse is Json { problem: format.Flat<Problem>, message: Text }

pub fn problem_responses(problems: [Problem]) -> List<ProblemResponse> {
  problems.map(problem => ProblemResponse {
    problem: format.Flat(problem),
    message: problem.kind.advice,
  })
}

data PassageResponse is Json { file: Text, kind: passages.Kind, line: Int, last_line: Int }

// An unclear passage is among the problems instead.
fn passage_responses(private: [FilePassages]) -> List<PassageResponse> {
  var listed = List<PassageResponse>()
  for file in private {
    for passage in file.passages {
      Passage { kind, line, last_line, is_unclear, .. } = passage
      if not is_unclear {
        listed.push(PassageResponse { file: file.path, kind, line, last_line })
      }
    }
  }

  listed
}

data PreviewResponse is Json {
  revision: Int,
  ready: Bool,
  files: List<FileResponse> = [],
  left_alone: List<Text> = [],
  problems: List<ProblemResponse> = [],
  passages: List<PassageResponse>,
}

fn show(caller: SignedIn<Text>, request: Request, paper: Str) -> PreviewResponse {
  database.read(request, state => {
    revision = state.revision(paper)
    prepared = prepare(state, access.viewer_for(state, caller, paper))
    listed = passage_responses(prepared.private)
    match prepared.verdict {
      :blocked(problems) => PreviewResponse {
        revision,
        ready: false,
        problems: problem_responses(problems),
        passages: listed,
      }
      :ready(ready) => PreviewResponse {
        revision,
        ready: true,
        files: ready.files.map(file => file_response(file.name, file.stored, file.source)),
        left_alone: ready.left_alone,
        passages: listed,
      }
    }
  })
}
