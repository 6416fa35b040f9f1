// The routes for a paper's coauthors and editors.
import error
import json { Json }
import server/http { Request, Response, SignedIn }
import server/verbs { Verbs }
import ./access
import ./state { database, Role }

pub fn add_routes(edit router: http.Router<Text>) {
  router.read("GET /papers/:paper/people", list)
  router.write("POST /papers/:paper/people", add)
  router.write("DELETE /papers/:paper/people/:member", remove)
}

data Person is Json { id: Text, name: Text, role: Role }
data PeopleResponse is Json { people: List<Person> }

fn list(caller: SignedIn<Text>, request: Request, paper: Str) -> PeopleResponse {
  roles = database.read(request, state => {
    access.viewer_for(state, caller, paper).permit(:see_people)
    state.roles.all().under(paper).to_list()
  })

  members = database.members()
  people = roles.map((((_, id), role)) => {
    member = members.get(id) else panic("accounts are never removed")
    Person { id, name: member.name, role }
  })

  PeopleResponse { people }
}

type GivenRole = Role where it is not :lead, "must be coauthor or editor"
data NewPerson is Json { name: Text, role: GivenRole }

// Also changes the role of someone who already has one.
fn add(caller: SignedIn<Text>, request: Request, paper: Str, new: NewPerson) -> Response {
  database.write(request, caller, (state, tx) => {
    _ = access.writer_for(state, tx, paper, :manage_people)
    member = tx.members.by_name(new.name)
      else fail error.new(422, "Nobody has signed up with that name.", code: "unknown_member")

    old_role = state.role(paper, member.id)
    if old_role is some(:lead) { fail lead_must_stay() }
    state.roles.put((paper, member.id), new.role)
    if old_role is some(:coauthor) and new.role is :editor {
      tx.withhold_stored_responses(member.id)
    }

    http.json_of(200, Person { id: member.id, name: member.name, role: new.role })
  })
}

fn remove(caller: SignedIn<Text>, request: Request, paper: Str, member: Str) -> Response {
  database.write(request, caller, (state, tx) => {
    _ = access.writer_for(
      state,
      tx,
      paper,
      if member == tx.user_id { :leave } else { :manage_people },
    )
    if error.found(state.role(paper, member)) is :lead { fail lead_must_stay() }
    state.roles.remove((paper, member))
    tx.withhold_stored_responses(member)
    http.empty(204)
  })
}

fn lead_must_stay() -> error.Error {
  error.conflict("The lead author can't be removed or given another role.", code: "is_lead")
}
