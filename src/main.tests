// These tests run the real server on a simulated network, disk and clock.
import json
import server/scenarios { Reply, TestClient, anonymous, as_user, kill, move_clock, start }

with scenarios

const admin_token = "admin-0123456789abcdef"
const app_token = "app-0123456789abcdef"

fn with_server(scene: fn()) {
  scenarios.run(
    main,
    settings: ["ADMIN_TOKENS=root:{admin_token}", "APP_TOKENS=photos:{app_token}"],
    scene,
  )
}

fn with_token(name: Str, token: Str) -> TestClient {
  as_user(name).with_header("authorization", "Bearer {token}")
}

fn admin() -> TestClient { with_token("admin", admin_token) }
fn app() -> TestClient { with_token("app", app_token) }

fn verb_json(grouping: Str, phrase: Str, things: Str, window_seconds: Int = 3600) -> Text {
  json.object()
    .put("grouping", grouping)
    .put("window_seconds", window_seconds)
    .put("phrase", phrase)
    .put("things", things)
    .finish()
}

fn define_like(grouping: Str = "either") -> Reply {
  admin().put("/verbs/like", verb_json(grouping, "liked", "of your photos"))
}

// Everything is named by its id in capitals, so a sentence shows whether it has the names.
fn named_json(id: Str) -> json.Writer { json.object().put("id", id).put("name", id.upper_ascii()) }

fn action_json(actor: Str, target: Str, verb: Str = "like", recipient: Str = "rae") -> Text {
  json.object()
    .put("recipient", recipient)
    .object("actor", named_json(actor))
    .put("verb", verb)
    .object("target", named_json(target))
    .finish()
}

fn like(actor: Str, target: Str) -> Reply {
  app().put("/actions/{actor}-{target}", action_json(actor, target))
}

fn unlike(actor: Str, target: Str) -> Reply { app().delete("/actions/{actor}-{target}") }

// ## Verbs

test "a verb survives a crash, and can be redefined" {
  with_server(() => {
    expect define_like().status() == 201
    kill()
    start([])
    expect define_like("by_actor").status() == 200
  })
}

test "a verb needs a known grouping, a window and words" {
  with_server(() => {
    for body in [
      verb_json("sideways", "liked", "photos"),
      verb_json("either", " ", "photos"),
      verb_json("either", "liked", "photos", window_seconds: 0),
    ] {
      expect admin().put("/verbs/like", body).status() == 400
    }
  })
}

test "a stranger can't define a verb" {
  with_server(() => {
    for stranger in [anonymous(), with_token("eve", "wrong-0123456789abcdef")] {
      expect stranger.put("/verbs/like", verb_json("either", "liked", "photos")).status() == 401
    }
  })
}

// ## Actions

test "an action stands until it's undone" {
  with_server(() => {
    _ = define_like()
    expect like("ann", "cat").status() == 201
    expect app().get("/actions/ann-cat").text_at("action.actor.name") == "ANN"
    expect unlike("ann", "cat").status() == 204
    expect app().get("/actions/ann-cat").status() == 404
    expect unlike("ann", "cat").status() == 404
    expect like("ann", "cat").status() == 201
  })
}

test "an id can be sent again for the same action, but not for another" {
  with_server(() => {
    _ = define_like()
    first = like("ann", "cat")
    renamed = app().put("/actions/ann-cat", action_json("ann", "cat").replace("ANN", "Annie"))
    expect renamed.status() == 200 and renamed.body == first.body
    for other in [
      action_json("bo", "cat"),
      action_json("ann", "dog"),
      action_json("ann", "cat", verb: "reply"),
      action_json("ann", "cat", recipient: "sam"),
    ] {
      expect app().put("/actions/ann-cat", other).text_at("error") == "id_taken"
    }
  })
}

test "an action needs a defined verb and plain ids" {
  with_server(() => {
    expect like("ann", "cat").text_at("error") == "unknown_verb"
    _ = define_like()
    for id in ["", "a/b", "a~b", "..", "a".repeat(201)] {
      expect app().put("/actions/1", action_json(id, "cat")).text_at("field") == "actor.id"
    }
  })
}

test "a late retry under its idempotency key doesn't bring back what was undone" {
  with_server(() => {
    _ = define_like()
    client = app().with_header("idempotency-key", "first-like")
    expect client.put("/actions/ann-cat", action_json("ann", "cat")).status() == 201
    _ = unlike("ann", "cat")
    _ = client.put("/actions/ann-cat", action_json("ann", "cat"))
    expect app().get("/actions/ann-cat").status() == 404
  })
}

// ## Bundling

fn bundle_of(actor: Str, target: Str) -> Text {
  app().get("/actions/{actor}-{target}").text_at("bundle")
}

test "a like leaves its actor's bundle when a second person likes the same thing, and goes back" {
  with_server(() => {
    _ = define_like()
    for target in ["cat", "dog"] { expect like("ann", target).text_at("bundle") == "1~ann~" }
    expect like("bo", "cat").text_at("bundle") == "1~~cat"
    expect bundle_of("ann", "cat") == "1~~cat" and bundle_of("ann", "dog") == "1~ann~"
    _ = unlike("bo", "cat")
    expect bundle_of("ann", "cat") == "1~ann~"
  })
}

test "actions are only grouped as their verb allows" {
  (grouping, expected) = each(
    ("by_target", ["1~~cat", "1~~dog", "1~~cat"]),
    ("by_actor", ["1~ann~", "1~ann~", "1~bo~"]),
    ("separate", ["1~ann~cat", "1~ann~dog", "1~bo~cat"]),
  )

  with_server(() => {
    _ = define_like(grouping)
    _ = [like("ann", "cat"), like("ann", "dog"), like("bo", "cat")]
    expect [bundle_of("ann", "cat"), bundle_of("ann", "dog"), bundle_of("bo", "cat")] == expected
  })
}

test "the end of the window, or a new grouping, starts new bundles and leaves the old ones" {
  with_server(() => {
    _ = define_like()
    _ = like("ann", "cat")
    move_clock(59m)
    expect like("bo", "cat").text_at("bundle") == "1~~cat"
    move_clock(1m)
    expect like("cy", "cat").text_at("bundle") == "3~cy~"
    _ = define_like("separate")
    expect like("di", "cat").text_at("bundle") == "4~di~cat"
    _ = unlike("bo", "cat")
    expect bundle_of("ann", "cat") == "1~ann~"
  })
}
