// Sends the largest paper that the limits allow through the built server: 2,000 files, 20,000
// references, nearly 16 MiB of text and a figure of 100 MiB, in the last of 1,996 listed folders.
// It has to survive a kill. Three more papers are all private passages, two are nearly all .bbl,
// and one is a program's output.
import exec
import json { Json }
import settings
import web

data Joined is Json { token: Text }
data Paper is Json { id: Text }
data File is Json { name: Text }
data Listed is Json { files: List<File> }
data Passage is Json { last_line: Int }
data Preview is Json { passages: List<Passage> }

const sections = 1_996

fn start() -> exec.Child {
  program = settings.program("PROGRAM") else panic("PROGRAM isn't set")
  options = exec.Start { output: :pipe, overrides: exec.any_environment() }
  :started(server) = exec.start(program, options) else panic("the server didn't start")
  if Exec.stream(server, :output)?.next() is none { panic("the server didn't start") }
  server
}

fn upload(api: web.Client, paper: Str, folder: Str, name: Str, bytes: [u8], status: u16 = 201) {
  request = web.Request { method: "PUT", body: :bytes("application/octet-stream", bytes) }
  :response(reply) =
    api.send("/papers/{paper}/files/{folder}/{name}", request) else panic("no reply to {name}")
  if reply.status != status { panic("{name} got {reply.status}") }
}

fn expect_file(api: web.Client, paper: Str, name: Str, bytes: [u8]) {
  request = web.Request { max_body: 128 << 20 }
  reply = api.request("/papers/{paper}/submissions/1/files/{name}", request)
  if reply.body != bytes { panic("{name} is wrong") }
}

// 64 bytes a line.
fn prose(lines: Int, comment: Str) -> Text { "{"x".repeat(56)}%{comment}\n".repeat(lines) }

fn new_paper(api: web.Client) -> Text {
  body = `{"title":"Knots","settings":{"main":"top/main.tex","private_commands":[{"name":"todo"}]}}`
  api.post_json<Paper>("/papers", body).id
}

// `text` has `count` passages, and the last ends on `last_line`.
fn expect_cut(api: web.Client, text: Str, count: Int, last_line: Int, submitted: Str) {
  paper = new_paper(api)
  upload(api, paper, "top", "main.tex", text)
  reply = api.request("/papers/{paper}/preview", web.Request { max_body: 128 << 20 })
  listed = json.decode<Preview>(reply.body).passages
  if listed.size != count or listed.last()?.last_line != last_line { panic("passages are wrong") }
  _ = api.post("/papers/{paper}/submissions", :empty)
  expect_file(api, paper, "main.tex", submitted)
}

fn expect_long_bbl(api: web.Client) {
  signature = "% $ biblatex auxiliary file $\n% $ biblatex bbl format version 3.2 $\n"
  entry = "\\verb\{url}%mine\n\\verb a%20bcdef\n"
  bbl = signature + entry.repeat((1 << 19) - 3)
  paper = new_paper(api)
  upload(api, paper, "top", "main.tex", `\addbibresource{a.bib}`)
  upload(api, paper, "top", "a.bib", "")
  upload(api, paper, "top", "main.bbl", bbl)
  _ = api.post("/papers/{paper}/submissions", :empty)
  expect_file(api, paper, "main.bbl", bbl.replace("mine", ""))
}

// The main file names a/`name`, which is `text` and is submitted whole.
fn expect_kept(api: web.Client, main_text: Str, name: Str, text: Str) {
  paper = new_paper(api)
  upload(api, paper, "top", "main.tex", main_text)
  upload(api, paper, "a", name, text)
  _ = api.post("/papers/{paper}/submissions", :empty)
  expect_file(api, paper, name, text)
}

fn main() {
  url = settings.url("URL") else panic("URL isn't set")
  var api = web.Client { site: web.site(url), timeout: 120s }, server = start()
  token = api.post_json<Joined>("/join", `{"name":"ann","password":"a long password"}`).token
  api.auth = web.bearer_from_secret(copy token, url)
  paper = new_paper(api)

  // One file may have all of the text, and is then replaced by a smaller one.
  upload(api, paper, "top", "long.tex", prose(1 << 18, "secret"))
  upload(api, paper, "top", "long.tex", prose(1 << 17, "secret"), 200)

  var main_text = `\input{long}\input{notation}` + `\includegraphics{knot}`.repeat(38)
  for i in 0..sections {
    main_text.add("\\input\{../part{i}/text}")
    upload(api, paper, "part{i}", "text.tex", `\input{notation}`.repeat(9) + prose(61, "secret"))
  }

  folders = List.filled_by(sections, i => "\{../part{i}/}").join("")
  main_text.add("\\graphicspath\{{folders}}")
  figure = List.filled(100 << 20, u8('%'))
  upload(api, paper, "top", "main.tex", main_text)
  upload(api, paper, "top", "notation.tex", "")
  upload(api, paper, "part{sections - 1}", "knot.pdf", figure)
  upload(api, paper, "top", "one-too-many.tex", "", 409)
  upload(api, paper, "top", "notation.tex", prose(1 << 13, "secret"), 409)

  if api.get_json<Listed>("/papers/{paper}/preview").files.size != 2_000 {
    panic("the preview is wrong")
  }

  _ = api.post("/papers/{paper}/submissions", :empty)
  _ = exec.stop(server, :kill, 0s)
  server = start()

  if api.get_json<Listed>("/papers/{paper}/submissions/1").files.size != 2_000 {
    panic("files are lost")
  }

  expect_file(api, paper, "long.tex", prose(1 << 17, ""))
  expect_file(api, paper, "text-{sections}.tex", `\input{notation.tex}`.repeat(9) + prose(61, ""))
  expect_file(api, paper, "knot.pdf", figure)

  lines = 1 << 20
  expect_cut(
    api,
    "\\iffalse abc\\fi\n".repeat(lines),
    lines,
    lines,
    "\\iffalse\\fi\n".repeat(lines),
  )

  // Cutting doubles the size of this one.
  ends = (16 << 20) - 11
  expect_cut(
    api,
    "\\iffalse{"\n".repeat(ends)}\\fi",
    1,
    ends + 1,
    "\\iffalse{"%\n".repeat(ends)}\\fi",
  )
  expect_cut(
    api,
    "knot%\n\\todo\{ab}\n".repeat(lines),
    lines,
    2 * lines,
    "knot%\n\{}\n".repeat(lines),
  )
  expect_long_bbl(api)
  expect_kept(api, `\input{../a/refs.bbl}`, "refs.bbl", "\\doi\{{"a%3C".repeat((4 << 20) - 8)}}")
  expect_kept(
    api,
    `\begin{alltt}\input{../a/gp.txt}\end{alltt}`,
    "gp.txt",
    prose((1 << 18) - 1, "1 = 6 "),
  )
  if exec.stop(server, :term, 30s) is not :exited(0) { panic("the server didn't stop cleanly") }
}
