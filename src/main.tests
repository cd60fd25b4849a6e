// These tests run the real server on a simulated network, disk and clock.
import json
import server/scenarios { Reply, TestClient, anonymous, as_user, kill, start }

with scenarios

const admin_token = "admin-0123456789abcdef"
const app_token = "app-0123456789abcdef"

fn with_server(scene: fn()) {
  scenarios.run(
    main,
    settings: ["ADMIN_TOKENS=root:{admin_token}", "APP_TOKENS=photos:{app_token}"],
    scene,
  )
}

fn with_token(name: Str, token: Str) -> TestClient {
  as_user(name).with_header("authorization", "Bearer {token}")
}

fn admin() -> TestClient { with_token("admin", admin_token) }
fn app() -> TestClient { with_token("app", app_token) }

fn verb_json(grouping: Str, phrase: Str, things: Str, window_seconds: Int = 3600) -> Text {
  json.object()
    .put("grouping", grouping)
    .put("window_seconds", window_seconds)
    .put("phrase", phrase)
    .put("things", things)
    .finish()
}

fn define_like(grouping: Str = "either") -> Reply {
  admin().put("/verbs/like", verb_json(grouping, "liked", "of your photos"))
}

// Everything is named by its id in capitals, so a sentence shows whether it has the names.
fn named_json(id: Str) -> json.Writer { json.object().put("id", id).put("name", id.upper_ascii()) }

fn action_json(actor: Str, target: Str, verb: Str = "like", recipient: Str = "rae") -> Text {
  json.object()
    .put("recipient", recipient)
    .object("actor", named_json(actor))
    .put("verb", verb)
    .object("target", named_json(target))
    .finish()
}

fn like(actor: Str, target: Str) -> Reply {
  app().put("/actions/{actor}-{target}", action_json(actor, target))
}

fn unlike(actor: Str, target: Str) -> Reply { app().delete("/actions/{actor}-{target}") }

// ## Verbs

test "a verb survives a crash, and can be redefined" {
  with_server(() => {
    expect define_like().status() == 201
    kill()
    start([])
    expect define_like("by_actor").status() == 200
  })
}

test "a verb needs a known grouping, a window and words" {
  with_server(() => {
    for body in [
      verb_json("sideways", "liked", "photos"),
      verb_json("either", " ", "photos"),
      verb_json("either", "liked", "photos", window_seconds: 0),
    ] {
      expect admin().put("/verbs/like", body).status() == 400
    }
  })
}

test "a stranger can't define a verb" {
  with_server(() => {
    for stranger in [anonymous(), with_token("eve", "wrong-0123456789abcdef")] {
      expect stranger.put("/verbs/like", verb_json("either", "liked", "photos")).status() == 401
    }
  })
}

// ## Actions

test "an action stands until it's undone" {
  with_server(() => {
    _ = define_like()
    expect like("ann", "cat").status() == 201
    expect app().get("/actions/ann-cat").text_at("action.actor.name") == "ANN"
    expect unlike("ann", "cat").status() == 204
    expect app().get("/actions/ann-cat").status() == 404
    expect unlike("ann", "cat").status() == 404
    expect like("ann", "cat").status() == 201
  })
}

test "an id can be sent again for the same action, but not for another" {
  with_server(() => {
    _ = define_like()
    first = like("ann", "cat")
    renamed = app().put("/actions/ann-cat", action_json("ann", "cat").replace("ANN", "Annie"))
    expect renamed.status() == 200 and renamed.body == first.body
    for other in [
      action_json("bo", "cat"),
      action_json("ann", "dog"),
      action_json("ann", "cat", verb: "reply"),
      action_json("ann", "cat", recipient: "sam"),
    ] {
      expect app().put("/actions/ann-cat", other).text_at("error") == "id_taken"
    }
  })
}

test "an action needs a defined verb and plain ids" {
  with_server(() => {
    expect like("ann", "cat").text_at("error") == "unknown_verb"
    _ = define_like()
    for id in ["", "a/b", "a~b", "..", "a".repeat(201)] {
      expect app().put("/actions/1", action_json(id, "cat")).text_at("field") == "actor.id"
    }
  })
}

test "a late retry under its idempotency key doesn't bring back what was undone" {
  with_server(() => {
    _ = define_like()
    client = app().with_header("idempotency-key", "first-like")
    expect client.put("/actions/ann-cat", action_json("ann", "cat")).status() == 201
    _ = unlike("ann", "cat")
    _ = client.put("/actions/ann-cat", action_json("ann", "cat"))
    expect app().get("/actions/ann-cat").status() == 404
  })
}
