// Defining verbs.
import server/scenarios { anonymous, kill, start }
import /src/main { with_server }
import ./helpers { admin, define_like, reply_verb, verb_json, with_token }

with scenarios

test "a verb survives a crash, and can be redefined" {
  with_server(() => {
    expect define_like().status() == 201
    kill()
    start([])
    expect define_like("by_actor").status() == 200
    expect admin().get("/verbs").json_at("verbs.like")
      == verb_json("by_actor", "liked", "of your photos")
  })
}

test "a verb needs a known grouping, a window and words" {
  with_server(() => {
    for body in [
      verb_json("sideways", "liked", "photos"),
      verb_json("either", " ", "photos"),
      verb_json("either", "\u{202e}", "photos"),
      verb_json("either", "liked", "\u{3164}"),
      verb_json("either", "liked", "photos", window_seconds: 0),
    ] {
      expect admin().put("/verbs/like", body).status() == 400
    }
  })
}

test "a verb allows collections only if it says so, and if it can put people together" {
  with_server(() => {
    expect admin().put("/verbs/reply", reply_verb).json_at("collections") == "false"
    expect admin().get("/verbs").json_at("verbs.reply.collections") == "false"
    for grouping in ["by_target", "either"] {
      expect define_like(grouping, collections: true).json_at("collections") == "true"
    }

    for grouping in ["by_actor", "separate"] {
      refusal = define_like(grouping, collections: true)
      expect refusal.status() == 400 and refusal.text_at("field") == "collections"
    }

    expect admin().get("/verbs").json_at("verbs.like.collections") == "true"
  })
}

test "a stranger can't define a verb" {
  with_server(() => {
    for stranger in [anonymous(), with_token("eve", "wrong-0123456789abcdef")] {
      expect stranger.put("/verbs/like", verb_json("either", "liked", "photos")).status() == 401
    }
  })
}
