// The routes for papers and their settings.
import json { Json }
import server/http { Created, Reply, Request, Response, SignedIn }
import server/private_rows { Private }
import server/verbs { Verbs }
import ./access { Viewer }
import ./paper_settings { Settings }
import ./state { database, Paper, Role, State, Title }

pub fn add_routes(edit router: http.Router<Text>) {
  router.write("POST /papers", create)
  router.read("GET /papers", list)
  router.read("GET /papers/:paper", show)
  router.write("PATCH /papers/:paper", change)
}

// `settings` is left out of a list, and is never sent to an editor.
data PaperResponse is Json { id: Text, title: Text, role: Role, settings: Settings? = none }

fn summary(state: State, viewer: Viewer) -> PaperResponse {
  PaperResponse { id: viewer.paper(), title: access.title(state, viewer), role: viewer.role }
}

fn details(state: State, viewer: Viewer) -> PaperResponse {
  if not viewer.can(:see_sources) { return summary(state, viewer) }
  PaperResponse { ..summary(state, viewer), settings: access.paper(state, viewer).settings }
}

data Editable is Json { title: Title, settings: Settings = Settings {} }

fn create(caller: SignedIn<Text>, request: Request, new: Editable) -> Response {
  database.write(request, caller, (state, tx) => {
    paper = tx.new_id()
    state.papers.insert(paper, Private(paper, Paper { title: new.title, settings: new.settings }))
    state.roles.insert((paper, tx.user_id), :lead)
    Created(details(state, access.writer_for(state, tx, paper, :edit_sources))).respond()
  })
}

type PageSize = Int where 1 <= it <= 200
data Wanted is http.Query { from: Text = "", limit: PageSize = 50 }

data PapersResponse is Json { papers: List<PaperResponse>, next: Text? }

fn list(caller: SignedIn<Text>, request: Request, wanted: Wanted) -> PapersResponse {
  database.read(request, state => {
    rows = state.roles.all_with_key(it => it.member, caller.id)
    page = rows.page(wanted.from, wanted.limit, ((paper, _), _) => {
      some(summary(state, access.viewer_for(state, caller, paper)))
    })

    PapersResponse { papers: page.items, next: page.next }
  })
}

fn show(caller: SignedIn<Text>, request: Request, paper: Str) -> PaperResponse {
  database.read(request, state => details(state, access.viewer_for(state, caller, paper)))
}

fn change(
  caller: SignedIn<Text>,
  request: Request,
  paper: Str,
  patch: http.Patch<Editable>,
) -> Response {
  database.write(request, caller, (state, tx) => {
    viewer = access.writer_for(state, tx, paper, :edit_sources)
    current = access.paper(state, viewer)
    new = patch.applied_to(Editable { title: current.title, settings: current.settings })
    state.papers.put(paper, Private(paper, Paper {
      ..current,
      title: new.title,
      settings: new.settings,
    }))

    if new.settings != current.settings { state.revise(paper) }
    http.json_of(200, details(state, viewer))
  })
}
