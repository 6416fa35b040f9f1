// The routes for a paper's source files.
import error
import json { Json }
import server/attachments
import server/http { Request, Response, SignedIn }
import server/private_rows { Private }
import server/rules
import server/verbs { Verbs }
import ./access { Viewer }
import ./paths { FilePath }
import ./state { database, State, StoredFile, StoredText }

const max_figure_bytes = 100 << 20

// For all of a paper's text, since a freeze saves that in one change, which other writers wait for.
const max_text_bytes = 16 << 20

// These are kept as files and never read. Anything else might be TeX, so it's kept in a table.
const figure_extensions = [
  ".pdf", ".eps", ".ps", ".png", ".jpg", ".jpeg", ".gif", ".tif", ".tiff", ".bmp", ".webp", ".svg",
]

pub fn add_routes(edit router: http.Router<Text>) {
  router.read("GET /papers/:paper/files", list)
  router.stream("GET /papers/:paper/files/*", download)
  router.write("DELETE /papers/:paper/files/*", remove)
  router.with(
    http.Options { max_body: max_figure_bytes, stream_body: true, time_limit: 30m, cpu: 5s },
    group => { group.write_stream("PUT /papers/:paper/files/*", upload) },
  )
}

data FileResponse is Json { path: Text, size: Int, sha256: Text }
data FilesResponse is Json { revision: Int, files: List<FileResponse> }

fn list(caller: SignedIn<Text>, request: Request, paper: Str) -> FilesResponse {
  database.read(request, state => {
    files = access.sources(state, access.viewer_for(state, caller, paper))
    FilesResponse {
      revision: state.revision(paper),
      files: files.map(((path, file)) => FileResponse {
        path,
        size: file.size,
        sha256: file.sha256,
      }),
    }
  })
}

fn upload(
  caller: SignedIn<Text>,
  edit out: http.Stream,
  request: Request,
  paper: Str,
  rest: http.Rest,
) {
  // This is checked again in the change. Checking now saves reading a stranger's body.
  database.read(request, state => access.viewer_for(state, caller, paper).permit(:edit_sources))
  path = FilePath.of(rest.text)
    else fail error.bad_request("A file can't have that path.", code: "bad_path")
  check_body_is_the_file(request)
  extension = paths.split_extension(paths.name_of(path)).1
  if figure_extensions.any(known => extension.equals_no_case_ascii(known)) {
    upload_figure(caller, edit out, request, paper, path)
  } else {
    upload_text(caller, edit out, request, paper, path)
  }
}

// The body is stored as it comes, so it can't be part of a file, or have anything around it.
fn check_body_is_the_file(request: Request) {
  if request.header("content-range") is not none {
    fail error.bad_request("Send the whole file, and not a range of it.")
  }

  encoding = request.header("content-encoding") else ""
  is_encoded = encoding != "" and not encoding.equals_no_case_ascii("identity")
  if is_encoded or request.media_type() == "multipart/form-data" {
    fail error.new(415, "Send the file itself, with no form or encoding.", code: "bad_type")
  }
}

// The library can't keep an idempotency key for a text that's streamed. So every upload runs each
// time that it's sent, as a PUT may.
fn uploader(caller: SignedIn<Text>) -> rules.Actor<Text> {
  rules.caller(caller).ignore_idempotency_key()
}

fn upload_figure(
  caller: SignedIn<Text>,
  edit out: http.Stream,
  request: Request,
  paper: Str,
  path: FilePath,
) {
  attachments.receive(
    request,
    uploader(caller),
    database.upload_folder(),
    max_figure_bytes,
    edit out,
    database,
    (state, tx) => copy access.writer_for(state, tx, paper, :edit_sources).paper(),
    (state, tx, figure) => {
      _ = access.writer_for(state, tx, paper, :edit_sources)
      save(edit state, paper, path, StoredFile {
        size: figure.blob.size,
        sha256: figure.sha256,
        figure,
      })
    },
  )
}

fn upload_text(
  caller: SignedIn<Text>,
  edit out: http.Stream,
  request: Request,
  paper: Str,
  path: FilePath,
) {
  out.reduce_body_limit(max_text_bytes)
  bytes = out.body()
  file = request.compute(() => StoredFile.of_text(bytes))
  out.send(database.write(request, uploader(caller), (state, tx) => {
    viewer = access.writer_for(state, tx, paper, :edit_sources)
    if text_bytes_beside(state, viewer, path) + file.size > max_text_bytes {
      fail error.conflict("A paper can have at most 16 MiB of text.", code: "too_much_text")
    }

    state.source_texts.put((paper, path), Private(paper, StoredText { bytes }))
    save(edit state, paper, path, file)
  }))
}

fn text_bytes_beside(state: State, viewer: Viewer, path: Str) -> Int {
  access.sources(state, viewer).sum(((other, file)) => {
    if other != path and file.figure is none { file.size } else { 0 }
  })
}

fn save(edit state: State, paper: Str, path: Str, file: StoredFile) -> Response {
  status: u16 = if state.sources.has((paper, path)) { 200 } else { 201 }
  state.sources.put((paper, path), Private(paper, file))
  state.revise(paper)
  http.json_of(status, FileResponse { path, size: file.size, sha256: file.sha256 })
}

fn download(
  caller: SignedIn<Text>,
  edit out: http.Stream,
  request: Request,
  paper: Str,
  rest: http.Rest,
) {
  body = database.read(request, state => {
    error.found(access.source_body(state, access.viewer_for(state, caller, paper), rest.text))
  })

  send(request, edit out, paths.name_of(rest.text), body)
}

// Sends a file as a download, so that a browser never runs it as part of this site.
pub fn send(request: Request, edit out: http.Stream, name: Str, take body: access.Body) {
  media_type = "application/octet-stream"
  match take body {
    :text(bytes) => out.send(http.user_file_download(media_type, name, bytes))
    :figure(file) =>
      attachments.send(request, database.upload_folder(), file, media_type, name, edit out)
  }
}

fn remove(caller: SignedIn<Text>, request: Request, paper: Str, rest: http.Rest) -> Response {
  database.write(request, caller, (state, tx) => {
    _ = access.writer_for(state, tx, paper, :edit_sources)
    if not state.sources.has((paper, rest.text)) { fail error.not_found() }
    state.sources.remove((paper, rest.text))
    state.source_texts.remove((paper, rest.text))
    state.revise(paper)
    http.empty(204)
  })
}
