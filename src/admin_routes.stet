// The administrator's routes.
import error
import json { Json }
import server/http { Request, Response }
import server/verbs { Verbs }
import ./access { Administrator }
import ./id { Id }
import ./sentence
import ./state { database }
import ./verb { Verb }

pub fn add_routes(edit router: http.Router<Text>) {
  // allow(mass-assignment): the administrator sets every field of a verb
  router.write("PUT /verbs/:name", define_verb)
  router.read("GET /verbs", list_verbs)
}

fn define_verb(admin: Administrator, request: Request, name: Id, verb: Verb) -> Response {
  check_words("phrase", verb.phrase)
  check_words("things", verb.things)
  if verb.collections and verb.grouping is :by_actor | :separate {
    fail error.with_field(error.bad_request("needs by_target or either"), "collections")
  }

  database.write(request, admin.caller, (state, _) => {
    status: u16 = if state.verbs.has(name) { 200 } else { 201 }
    state.verbs.put(name, verb)
    http.json_of(status, verb)
  })
}

// This isn't part of the type `Words`, which verbs that are already stored have to fit.
fn check_words(field: Str, words: Str) {
  if not sentence.is_visible(words) {
    fail error.with_field(error.bad_request("must have a visible character"), field)
  }
}

data VerbList is Json { verbs: Map<Text, Verb> }

fn list_verbs(_: Administrator, request: Request) -> VerbList {
  database.read(request, state => VerbList { verbs: state.verbs.all().to_map() })
}
