// The administrator's routes.
import json { Json }
import server/http { Request, Response }
import server/verbs { Verbs }
import ./access { Administrator }
import ./id { Id }
import ./state { database }
import ./verb { Verb }

pub fn add_routes(edit router: http.Router<Text>) {
  // allow(mass-assignment): the administrator sets every field of a verb
  router.write("PUT /verbs/:name", define_verb)
  router.read("GET /verbs", list_verbs)
}

fn define_verb(admin: Administrator, request: Request, name: Id, verb: Verb) -> Response {
  database.write(request, admin.caller, (state, _) => {
    status: u16 = if state.verbs.has(name) { 200 } else { 201 }
    state.verbs.put(name, verb)
    http.json_of(status, verb)
  })
}

data VerbList is Json { verbs: Map<Text, Verb> }

fn list_verbs(_: Administrator, request: Request) -> VerbList {
  database.read(request, state => VerbList { verbs: state.verbs.all().to_map() })
}
