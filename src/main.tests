// These tests run the real server on a simulated network, disk and clock.
import json
import server/scenarios { Reply, TestClient, anonymous, as_user, kill, start }

with scenarios

const admin_token = "admin-0123456789abcdef"

fn with_server(scene: fn()) {
  scenarios.run(main, settings: ["ADMIN_TOKENS=root:{admin_token}"], scene)
}

fn with_token(name: Str, token: Str) -> TestClient {
  as_user(name).with_header("authorization", "Bearer {token}")
}

fn admin() -> TestClient { with_token("admin", admin_token) }

fn verb_json(grouping: Str, phrase: Str, things: Str, window_seconds: Int = 3600) -> Text {
  json.object()
    .put("grouping", grouping)
    .put("window_seconds", window_seconds)
    .put("phrase", phrase)
    .put("things", things)
    .finish()
}

fn define_like(grouping: Str = "either") -> Reply {
  admin().put("/verbs/like", verb_json(grouping, "liked", "of your photos"))
}

// ## Verbs

test "a verb survives a crash, and can be redefined" {
  with_server(() => {
    expect define_like().status() == 201
    kill()
    start([])
    expect define_like("by_actor").status() == 200
  })
}

test "a verb needs a known grouping, a window and words" {
  with_server(() => {
    for body in [
      verb_json("sideways", "liked", "photos"),
      verb_json("either", " ", "photos"),
      verb_json("either", "liked", "photos", window_seconds: 0),
    ] {
      expect admin().put("/verbs/like", body).status() == 400
    }
  })
}

test "a stranger can't define a verb" {
  with_server(() => {
    for stranger in [anonymous(), with_token("eve", "wrong-0123456789abcdef")] {
      expect stranger.put("/verbs/like", verb_json("either", "liked", "photos")).status() == 401
    }
  })
}
