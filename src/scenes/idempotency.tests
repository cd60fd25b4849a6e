// Retries under an idempotency key.
import json
import random
import server/scenarios { checkpoint, kill, start, stored_rows, TestClient }
import /src/main { with_server }
import ./helpers {
  act, action_object, admin, admin_token, app, badge_of, define_like, mute_for, muted_by, reader,
  reply_verb, see_through, sentences, undo, unmute_for, verb_json, with_token,
}

with scenarios

// A token of the application's, under this name.
fn token_of(name: Str) -> Text { "{name}-0123456789abcdef" }

fn restart_with_tokens(names: [Text]) {
  kill()
  start(["APP_TOKENS={names.map(name => "{name}:{token_of(name)}").join(",")}"])
}

fn through(name: Str, key: Str) -> TestClient {
  with_token(name, token_of(name)).with_header("idempotency-key", key)
}

// The application's tokens are named web and worker.
fn with_two_tokens(scene: fn(TestClient)) {
  with_server(() => {
    _ = define_like(collections: true)
    rae = reader("rae")
    restart_with_tokens(["web", "worker"])
    scene(rae)
  })
}

// Every write that the application can make.
table Write | method: Str | path: Str {
  like      | "PUT"       | "/actions/b"
  unlike    | "DELETE"    | "/actions/b"
  befriend  | "PUT"       | "/readers/rae/ties/bo"
  sign_in   | "POST"      | "/readers/sam/tokens"
  sign_out  | "DELETE"    | "/readers/sam/tokens"
}

fn Write.send(self, client: TestClient) -> Int {
  body: Text = match self {
    :like => action_object("bo", "dog").finish()
    :befriend => `{"closeness":9}`
    :unlike | :sign_in | :sign_out => ""
  }

  client.call(@method, @path, body).status()
}

fn written_rows() -> List<scenarios.StoredRow> {
  ["actions", "inboxes", "ties", "tokens"].flat_map(name => stored_rows(name))
}

test "a late retry under its idempotency key doesn't bring back what was undone" {
  with_server(() => {
    _ = define_like()
    client = app().with_header("idempotency-key", "first-like")
    expect act("ann", "cat", client: client).status() == 201
    _ = undo("ann-cat")
    _ = act("ann", "cat", client: client)
    expect app().get("/actions/ann-cat").status() == 404
  })
}

test "an unlike that's retried through another token doesn't undo the next like" {
  with_two_tokens(rae => {
    expect act("bo", "dog", id: "b", client: through("web", "k3")).status() == 201
    expect undo("b", through("web", "k4")).status() == 204
    expect act("bo", "dog", id: "b", client: through("web", "k5")).status() == 201
    expect undo("b", through("worker", "k4")).status() == 204
    expect with_token("web", token_of("web")).get("/actions/b").status() == 200
    expect sentences(rae) == ["BO liked DOG"] and badge_of(rae) == 1
  })
}

test "a like that's retried through another token, or a renamed one, stays undone" {
  with_two_tokens(rae => {
    web = with_token("web", token_of("web"))
    first = act("bo", "dog", id: "b", client: through("web", "k3"))
    expect undo("b", web).status() == 204
    retry = act("bo", "dog", id: "b", client: through("worker", "k3"))
    expect retry.status() == 201 and retry.body == first.body
    expect web.get("/actions/b").status() == 404
    expect sentences(rae).is_empty() and badge_of(rae) == 0

    expect act("cy", "dog", id: "c", client: through("worker", "k3")).status() == 409
    expect admin().with_header("idempotency-key", "k3").put("/verbs/reply", reply_verb).status()
      == 201

    restart_with_tokens(["web-2027"])
    expect act("bo", "dog", id: "b", client: through("web-2027", "k3")).status() == 201
    expect sentences(rae).is_empty()
  })
}

test "a key takes effect once, whichever token sends it and whatever that's called by then" {
  set_time_limit(120s)
  var rng = random.new(each(0..5))
  with_two_tokens(_ => {
    var names: List<Text> = ["web", "worker"], used = List<(Write, Int)>()
    for step in 0..60 {
      if rng.below(15) == 0 {
        names = List.filled_by(1 + rng.below(3), i => "token-{step}-{i}")
        restart_with_tokens(names)
      }

      // Keys are numbered as they're used, so the last of these is new.
      key = if rng.below(2) == 0 { used.size } else { rng.below(used.size + 1) }
      client = through(names[rng.below(names.size)], "k{key}")
      any_write = Write.all[rng.below(Write.all.size)]
      (first, status) = used.get(key) else {
        answer = any_write.send(client)
        expect answer < 300 or any_write is :unlike and answer == 404
        if answer < 300 { used.push((any_write, answer)) }
        continue
      }

      // A reader's token isn't kept to be shown again.
      (write, before) = (if rng.below(4) == 0 { any_write } else { first }, written_rows())
      expect write.send(client) == if write != first or write is :sign_in { 409 } else { status }
      expect written_rows() == before
    }
  })
}

test "each administrator has keys of their own" {
  with_server(() => {
    _ = define_like(collections: true)
    start(["ADMIN_TOKENS=root:{admin_token},ops:{token_of("ops")}"])
    (root, ops) = (admin().with_header("idempotency-key", "k"), through("ops", "k"))
    expect root.put("/verbs/reply", reply_verb).status() == 201
    expect ops.put("/verbs/follow", reply_verb).status() == 201
    expect root.put("/verbs/share", reply_verb).status() == 409
    verbs = json.decode<Map<Text, json.RawJson>>(admin().get("/verbs").json_at("verbs"))
    expect verbs.keys() == ["follow", "like", "reply"]
  })
}

test "a refusal doesn't use up its key, and a retry under a key needs the same names" {
  with_server(() => {
    keyed = app().with_header("idempotency-key", "k")
    wave = action_object("ann", "cat", verb: "wave").finish()
    expect keyed.put("/actions/a", wave).status() == 422
    _ = admin().put("/verbs/wave", verb_json("either", "waved at", "of your photos"))
    expect keyed.put("/actions/a", wave).status() == 201

    renamed = wave.replace("ANN", "Annie")
    expect keyed.put("/actions/a", renamed).status() == 409
    repeat = app().put("/actions/a", renamed)
    expect repeat.status() == 200 and repeat.text_at("action.actor.name") == "ANN"
  })
}

test "the log names the token behind each write" {
  with_two_tokens(_ => {
    for name in ["web", "worker"] {
      since = checkpoint()
      _ = act("bo", "dog", id: name, client: through(name, name))
      expect since.was_logged("PUT /actions/:id caller {name} ")
    }
  })
}

// Nothing caps a caller's keys, so a reader could fill the store if theirs were kept.
test "a reader's idempotency keys aren't kept" {
  with_server(() => {
    _ = define_like()
    rae = reader("rae").with_header("idempotency-key", "same")
    _ = [act("ann", "cat"), act("bo", "dog")]
    expect see_through(rae, 1).int_at("badge") == 1
    expect see_through(rae, 2).int_at("badge") == 0
    for _ in 0..2 {
      mute_for(rae, "cat")
      expect muted_by(rae) == ["cat"]
      unmute_for(rae, "cat")
      expect muted_by(rae).is_empty()
    }
  })
}
