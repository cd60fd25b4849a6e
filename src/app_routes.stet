// The application's routes.
import codec
import error
import json { Json }
import server/auth
import server/http { Request, Response }
import server/verbs { Verbs }
import ./access { Application }
import ./action { Action }
import ./bundling
import ./id { Id }
import ./state { database, Closeness, State, Token }
import ./ties

const max_tokens_per_reader = 1000

pub fn add_routes(edit router: http.Router<Text>) {
  // One of these may read all of a lone person's lines in a collection, however many there are.
  router.with(http.Options { cpu: 60s }, group => {
    // allow(mass-assignment): the application sets every field of an action
    group.write("PUT /actions/:id", submit_action)
    group.write("DELETE /actions/:id", undo_action)
  })

  router.read("GET /actions/:id", show_action)
  router.write("PUT /readers/:reader/ties/:person", set_tie)
  router.write("POST /readers/:reader/tokens", issue_token)
  router.write("DELETE /readers/:reader/tokens", revoke_tokens)
}

data ActionReply is Json { action: Action, at: Moment, bundle: Text }

fn action_reply(state: State, id: Str) -> ActionReply {
  standing = error.found(state.actions.get(id))
  bundle = state.entry(standing.entry_key()).bundle
  ActionReply { action: standing.action, at: standing.at, bundle: bundle.id() }
}

fn submit_action(app: Application, request: Request, id: Id, action: Action) -> Response {
  database.write(request, app.caller, (state, tx) => {
    status: u16 = match bundling.submit(edit state, id, action, tx.now) {
      :added => 201
      :repeated => 200
      :unknown_verb => fail error.new(422, "That verb isn't defined.", code: "unknown_verb")
      :id_taken => fail error.conflict("A different action has that id.", code: "id_taken")
    }

    http.json_of(status, action_reply(state, id))
  })
}

fn show_action(_: Application, request: Request, id: Id) -> ActionReply {
  database.read(request, state => action_reply(state, id))
}

fn undo_action(app: Application, request: Request, id: Id) -> Response {
  database.write(request, app.caller, (state, tx) => {
    tx.allow_when_full()
    if not bundling.undo(edit state, id) { fail error.not_found() }
    http.empty(204)
  })
}

data NewTie is Json { closeness: Closeness }

fn set_tie(app: Application, request: Request, reader: Id, person: Id, tie: NewTie) -> Response {
  database.write(request, app.caller, (state, _) => {
    ties.set_closeness(edit state, reader, person, tie.closeness)
    http.empty(204)
  })
}

fn issue_token(app: Application, request: Request, reader: Id) -> Response {
  database.write(request, app.caller, (state, _) => {
    if state.tokens.count_by(it => it.reader, reader) >= max_tokens_per_reader {
      fail error.conflict("Revoke this reader's tokens first.", code: "too_many_tokens")
    }

    token = auth.new_token()
    state.tokens.insert(codec.hex(token.hash), Token { reader })
    http.json(201, json.object().put("reader", reader).finish()).with_token("token", token)
  })
}

fn revoke_tokens(app: Application, request: Request, reader: Id) -> Response {
  database.write(request, app.caller, (state, tx) => {
    tx.allow_when_full()
    for hash in state.tokens.all_with_key(it => it.reader, reader).keys() {
      state.tokens.remove(hash)
    }

    http.empty(204)
  })
}
