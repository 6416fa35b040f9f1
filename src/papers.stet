// The routes that create papers.
import json { Json }
import server/http { Created, Reply, Request, Response, SignedIn }
import server/private_rows { Private }
import server/verbs { Verbs }
import ./state { database, Paper, Title }

pub fn add_routes(edit router: http.Router<Text>) { router.write("POST /papers", create) }

data NewPaper is Json { title: Title }
data PaperResponse is Json { id: Text, title: Text }

fn create(caller: SignedIn<Text>, request: Request, new: NewPaper) -> Response {
  database.write(request, caller, (state, tx) => {
    id = tx.new_id()
    state.papers.insert(id, Private(id, Paper { title: new.title }))
    Created(PaperResponse { id, title: new.title }).respond()
  })
}
