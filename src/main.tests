// These tests run the real server on a simulated network, disk and clock.
import json
import random
import tasks
import server/access_test { Customer }
import server/request_search
import server/scenarios {
  Reply, TestClient, anonymous, as_user, checkpoint, kill, move_clock, power_loss, start,
  stored_rows,
}
import server/two_worlds
import ./scenes/helpers {
  act, action_object, admin, admin_token, app, app_token, badge_of, bundle_of, bundle_path,
  define_like, fields, items, lines_on, lisbon, mute_for, muted_by, porto, reader, reply_verb,
  see_all, see_through, sentences, set_closeness, things_in, things_on, undo, unmute_for, verb_json,
  with_token, Album,
}

with scenarios

const tokens: [Str] = ["ADMIN_TOKENS=root:{admin_token}", "APP_TOKENS=photos:{app_token}"]

fn with_server(scene: fn()) { scenarios.run(main, settings: tokens, scene) }

// ## Verbs

test "a verb survives a crash, and can be redefined" {
  with_server(() => {
    expect define_like().status() == 201
    kill()
    start([])
    expect define_like("by_actor").status() == 200
    expect admin().get("/verbs").json_at("verbs.like")
      == verb_json("by_actor", "liked", "of your photos")
  })
}

test "a verb needs a known grouping, a window and words" {
  with_server(() => {
    for body in [
      verb_json("sideways", "liked", "photos"),
      verb_json("either", " ", "photos"),
      verb_json("either", "\u{202e}", "photos"),
      verb_json("either", "liked", "\u{3164}"),
      verb_json("either", "liked", "photos", window_seconds: 0),
    ] {
      expect admin().put("/verbs/like", body).status() == 400
    }
  })
}

test "a verb allows collections only if it says so, and if it can put people together" {
  with_server(() => {
    expect admin().put("/verbs/reply", reply_verb).json_at("collections") == "false"
    expect admin().get("/verbs").json_at("verbs.reply.collections") == "false"
    for grouping in ["by_target", "either"] {
      expect define_like(grouping, collections: true).json_at("collections") == "true"
    }

    for grouping in ["by_actor", "separate"] {
      refusal = define_like(grouping, collections: true)
      expect refusal.status() == 400 and refusal.text_at("field") == "collections"
    }

    expect admin().get("/verbs").json_at("verbs.like.collections") == "true"
  })
}

test "a stranger can't define a verb" {
  with_server(() => {
    for stranger in [anonymous(), with_token("eve", "wrong-0123456789abcdef")] {
      expect stranger.put("/verbs/like", verb_json("either", "liked", "photos")).status() == 401
    }
  })
}

// ## Actions

test "an action stands until it's undone" {
  with_server(() => {
    _ = define_like()
    expect act("ann", "cat").status() == 201
    expect app().get("/actions/ann-cat").text_at("action.actor.name") == "ANN"
    expect undo("ann-cat").status() == 204
    expect app().get("/actions/ann-cat").status() == 404
    expect undo("ann-cat").status() == 404
    expect act("ann", "cat").status() == 201
  })
}

test "an id can be sent again for the same action, but not for another" {
  with_server(() => {
    _ = define_like()
    first = act("ann", "cat")
    as_annie = action_object("ann", "cat").finish().replace("ANN", "Annie")
    renamed = app().put("/actions/ann-cat", as_annie)
    expect renamed.status() == 200 and renamed.body == first.body
    for other in [
      act("bo", "cat", id: "ann-cat"),
      act("ann", "dog", id: "ann-cat"),
      act("ann", "cat", verb: "reply"),
      act("ann", "cat", id: "ann-cat", recipient: "sam"),
    ] {
      expect other.text_at("error") == "id_taken"
    }
  })
}

test "an action needs a defined verb and plain ids" {
  with_server(() => {
    expect act("ann", "cat").text_at("error") == "unknown_verb"
    _ = define_like()
    for id in ["", "a/b", "a~b", "..", "a".repeat(201)] {
      expect act(id, "cat", id: "1").text_at("field") == "actor.id"
    }
  })
}

test "an action shows its collection if it was sent, and a repeat has to have the same one" {
  with_server(() => {
    _ = define_like()
    with_null = action_object("ann", "p1").raw("collection", "null").finish()
    first = act("ann", "p1", lisbon, id: "a1")
    expect first.status() == 201 and first.json_at("action.collection") == lisbon.json()
    expect act("ann", "p1", porto, id: "a1").status() == 409
    expect app().put("/actions/a1", with_null).status() == 409
    expect act("ann", "p1", id: "a1").status() == 409
    renamed = act("ann", "p1", Album { id: "lisbon", name: "Lisboa" }, id: "a1")
    expect renamed.status() == 200 and renamed.body == first.body
    expect app().get("/actions/a1").body == first.body

    expect app().put("/actions/a2", with_null).json_at("action")
      == action_object("ann", "p1").finish()
    expect act("ann", "p1", id: "a2").status() == 200
    expect act("ann", "p1", lisbon, id: "a2").status() == 409
  })
}

test "a collection has a target's limits" {
  with_server(() => {
    _ = define_like()
    for wrong in [
      Album { id: "lisbon", name: " " },
      Album { id: "lisbon", name: "n".repeat(1001) },
      Album { id: "a b", name: "Lisbon" },
      Album { id: ".lisbon", name: "Lisbon" },
      Album { id: "i".repeat(201), name: "Lisbon" },
    ] {
      expect act("ann", "p1", wrong, id: "a1").status() == 400
    }

    no_id = action_object("ann", "p1").raw("collection", `{"name":"Lisbon"}`).finish()
    expect app().put("/actions/a1", no_id).status() == 400

    longest = Album { id: "i".repeat(200), name: "n".repeat(1000) }
    expect act("ann", "p1", longest, id: "a1").status() == 201
  })
}

// ## Idempotency keys

test "a late retry under its idempotency key doesn't bring back what was undone" {
  with_server(() => {
    _ = define_like()
    client = app().with_header("idempotency-key", "first-like")
    expect act("ann", "cat", client: client).status() == 201
    _ = undo("ann-cat")
    _ = act("ann", "cat", client: client)
    expect app().get("/actions/ann-cat").status() == 404
  })
}

// A token of the application's, under this name.
fn token_of(name: Str) -> Text { "{name}-0123456789abcdef" }

fn restart_with_tokens(names: [Text]) {
  kill()
  start(["APP_TOKENS={names.map(name => "{name}:{token_of(name)}").join(",")}"])
}

fn through(name: Str, key: Str) -> TestClient {
  with_token(name, token_of(name)).with_header("idempotency-key", key)
}

// The application's tokens are named web and worker.
fn with_two_tokens(scene: fn(TestClient)) {
  with_server(() => {
    _ = define_like(collections: true)
    rae = reader("rae")
    restart_with_tokens(["web", "worker"])
    scene(rae)
  })
}

test "an unlike that's retried through another token doesn't undo the next like" {
  with_two_tokens(rae => {
    expect act("bo", "dog", id: "b", client: through("web", "k3")).status() == 201
    expect undo("b", through("web", "k4")).status() == 204
    expect act("bo", "dog", id: "b", client: through("web", "k5")).status() == 201
    expect undo("b", through("worker", "k4")).status() == 204
    expect with_token("web", token_of("web")).get("/actions/b").status() == 200
    expect sentences(rae) == ["BO liked DOG"] and badge_of(rae) == 1
  })
}

test "a like that's retried through another token, or a renamed one, stays undone" {
  with_two_tokens(rae => {
    web = with_token("web", token_of("web"))
    first = act("bo", "dog", id: "b", client: through("web", "k3"))
    expect undo("b", web).status() == 204
    retry = act("bo", "dog", id: "b", client: through("worker", "k3"))
    expect retry.status() == 201 and retry.body == first.body
    expect web.get("/actions/b").status() == 404
    expect sentences(rae).is_empty() and badge_of(rae) == 0

    expect act("cy", "dog", id: "c", client: through("worker", "k3")).status() == 409
    expect admin().with_header("idempotency-key", "k3").put("/verbs/reply", reply_verb).status()
      == 201

    restart_with_tokens(["web-2027"])
    expect act("bo", "dog", id: "b", client: through("web-2027", "k3")).status() == 201
    expect sentences(rae).is_empty()
  })
}

// Every write that the application can make.
table Write | method: Str | path: Str {
  like      | "PUT"       | "/actions/b"
  unlike    | "DELETE"    | "/actions/b"
  befriend  | "PUT"       | "/readers/rae/ties/bo"
  sign_in   | "POST"      | "/readers/sam/tokens"
  sign_out  | "DELETE"    | "/readers/sam/tokens"
}

fn Write.send(self, client: TestClient) -> Int {
  body: Text = match self {
    :like => action_object("bo", "dog").finish()
    :befriend => `{"closeness":9}`
    :unlike | :sign_in | :sign_out => ""
  }

  client.call(@method, @path, body).status()
}

fn written_rows() -> List<scenarios.StoredRow> {
  ["actions", "inboxes", "ties", "tokens"].flat_map(name => stored_rows(name))
}

test "a key takes effect once, whichever token sends it and whatever that's called by then" {
  set_time_limit(120s)
  var rng = random.new(each(0..5))
  with_two_tokens(_ => {
    var names: List<Text> = ["web", "worker"], used = List<(Write, Int)>()
    for step in 0..60 {
      if rng.below(15) == 0 {
        names = List.filled_by(1 + rng.below(3), i => "token-{step}-{i}")
        restart_with_tokens(names)
      }

      // Keys are numbered as they're used, so the last of these is new.
      key = if rng.below(2) == 0 { used.size } else { rng.below(used.size + 1) }
      client = through(names[rng.below(names.size)], "k{key}")
      any_write = Write.all[rng.below(Write.all.size)]
      (first, status) = used.get(key) else {
        answer = any_write.send(client)
        expect answer < 300 or any_write is :unlike and answer == 404
        if answer < 300 { used.push((any_write, answer)) }
        continue
      }

      // A reader's token isn't kept to be shown again.
      (write, before) = (if rng.below(4) == 0 { any_write } else { first }, written_rows())
      expect write.send(client) == if write != first or write is :sign_in { 409 } else { status }
      expect written_rows() == before
    }
  })
}

test "each administrator has keys of their own" {
  with_server(() => {
    _ = define_like(collections: true)
    start(["ADMIN_TOKENS=root:{admin_token},ops:{token_of("ops")}"])
    (root, ops) = (admin().with_header("idempotency-key", "k"), through("ops", "k"))
    expect root.put("/verbs/reply", reply_verb).status() == 201
    expect ops.put("/verbs/follow", reply_verb).status() == 201
    expect root.put("/verbs/share", reply_verb).status() == 409
    verbs = json.decode<Map<Text, json.RawJson>>(admin().get("/verbs").json_at("verbs"))
    expect verbs.keys() == ["follow", "like", "reply"]
  })
}

test "a refusal doesn't use up its key, and a retry under a key needs the same names" {
  with_server(() => {
    keyed = app().with_header("idempotency-key", "k")
    wave = action_object("ann", "cat", verb: "wave").finish()
    expect keyed.put("/actions/a", wave).status() == 422
    _ = admin().put("/verbs/wave", verb_json("either", "waved at", "of your photos"))
    expect keyed.put("/actions/a", wave).status() == 201

    renamed = wave.replace("ANN", "Annie")
    expect keyed.put("/actions/a", renamed).status() == 409
    repeat = app().put("/actions/a", renamed)
    expect repeat.status() == 200 and repeat.text_at("action.actor.name") == "ANN"
  })
}

test "the log names the token behind each write" {
  with_two_tokens(_ => {
    for name in ["web", "worker"] {
      since = checkpoint()
      _ = act("bo", "dog", id: name, client: through(name, name))
      expect since.was_logged("PUT /actions/:id caller {name} ")
    }
  })
}

// ## Bundling

test "a like leaves its actor's bundle when a second person likes the same thing, and goes back" {
  with_server(() => {
    _ = define_like()
    for target in ["cat", "dog"] { expect act("ann", target).text_at("bundle") == "1~ann~" }
    expect act("bo", "cat").text_at("bundle") == "1~~cat"
    expect bundle_of("ann-cat") == "1~~cat" and bundle_of("ann-dog") == "1~ann~"
    _ = undo("bo-cat")
    expect bundle_of("ann-cat") == "1~ann~"
  })
}

test "actions are only grouped as their verb allows" {
  (grouping, expected) = each(
    ("by_target", ["1~~cat", "1~~dog", "1~~cat"]),
    ("by_actor", ["1~ann~", "1~ann~", "1~bo~"]),
    ("separate", ["1~ann~cat", "1~ann~dog", "1~bo~cat"]),
  )

  with_server(() => {
    _ = define_like(grouping)
    _ = [act("ann", "cat"), act("ann", "dog"), act("bo", "cat")]
    expect [bundle_of("ann-cat"), bundle_of("ann-dog"), bundle_of("bo-cat")] == expected
  })
}

test "the end of the window, or a new grouping, starts new bundles and leaves the old ones" {
  with_server(() => {
    _ = define_like()
    _ = act("ann", "cat")
    move_clock(59m)
    expect act("bo", "cat").text_at("bundle") == "1~~cat"
    move_clock(1m)
    expect act("cy", "cat").text_at("bundle") == "3~cy~"
    _ = define_like("separate")
    expect act("di", "cat").text_at("bundle") == "4~di~cat"
    _ = undo("bo-cat")
    expect bundle_of("ann-cat") == "1~ann~"
  })
}

test "a round goes on if its verb is changed and changed back" {
  with_server(() => {
    _ = [define_like(collections: true), act("ann", "cat"), define_like("separate")]
    _ = [define_like(collections: true), act("bo", "cat")]
    rae = reader("rae")
    expect sentences(rae) == ["BO and ANN liked CAT"] and fields(rae, "id") == [`"1~~cat"`]
  })
}

test "allowing collections starts a new round, and so does forbidding them" {
  with_server(() => {
    for (actor, collections, bundle) in [
      ("ann", false, "1~~cat"),
      ("bo", true, "2~~cat"),
      ("cy", true, "2~~cat"),
      ("di", false, "4~~cat"),
    ] {
      _ = define_like("by_target", collections)
      expect act(actor, "cat").text_at("bundle") == bundle
    }
  })
}

// ## Reading

test "forty likes are one sentence" {
  with_server(() => {
    _ = define_like()
    for i in 1..=40 { _ = act("fan{i}", "cat") }
    page = reader("rae").get("/inbox")
    expect page.int_at("bundles.size") == 1
    expect page.text_at("bundles.0.text") == "FAN40, FAN39 and 38 others liked CAT"
    expect page.int_at("bundles.0.people") == 40 and page.int_at("bundles.0.things") == 1
    expect page.text_at("bundles.0.actors.1.id") == "fan39"
    expect page.text_at("bundles.0.target.id") == "cat"
  })
}

test "sentences are rewritten as actions come and go" {
  with_server(() => {
    _ = define_like()
    rae = reader("rae")
    for target in ["cat", "dog", "owl"] { _ = act("ann", target) }
    expect sentences(rae) == ["ANN liked 3 of your photos"]
    _ = act("bo", "cat")
    expect sentences(rae) == ["BO and ANN liked CAT", "ANN liked 2 of your photos"]
    _ = undo("ann-owl")
    expect sentences(rae) == ["BO and ANN liked CAT", "ANN liked DOG"]
    _ = undo("bo-cat")
    expect sentences(rae) == ["ANN liked 2 of your photos"]
    for target in ["cat", "dog"] { _ = undo("ann-{target}") }
    expect sentences(rae).is_empty()
  })
}

test "a person counts once, after liking again or replying twice" {
  with_server(() => {
    _ = define_like()
    _ = admin().put("/verbs/reply", verb_json("by_target", "replied to", "posts"))
    _ = [act("bo", "cat"), act("ann", "cat"), undo("ann-cat"), act("ann", "cat")]
    for id in 1..=2 { _ = act("ann", "cat", id: "{id}", verb: "reply") }

    rae = reader("rae")
    expect sentences(rae) == ["ANN replied to CAT", "ANN and BO liked CAT"]
    page = rae.get("/inbox")
    expect page.int_at("bundles.0.people") == 1 and page.int_at("bundles.0.actions") == 2
    expect page.int_at("bundles.1.people") == 2 and page.int_at("bundles.1.actions") == 2
    _ = undo("2")
    expect sentences(rae) == ["ANN replied to CAT", "ANN and BO liked CAT"]
  })
}

test "a sentence has the newest standing names, and the verb's present words" {
  with_server(() => {
    _ = define_like()
    rae = reader("rae")
    _ = act("ann", "cat")
    _ = app().put("/actions/1", action_object("bo", "cat").finish().replace("CAT", "Kitten"))
    expect sentences(rae) == ["BO and ANN liked Kitten"]
    _ = undo("1")
    _ = admin().put("/verbs/like", verb_json("either", "loved", "photos"))
    expect sentences(rae) == ["ANN loved CAT"]
  })
}

test "an inbox comes in pages, newest first" {
  with_server(() => {
    _ = define_like("separate")
    for target in ["cat", "dog", "owl"] { _ = act("ann", target) }
    rae = reader("rae")
    first = rae.get("/inbox?limit=2")
    expect first.int_at("bundles.size") == 2 and first.text_at("bundles.0.text") == "ANN liked OWL"
    second = rae.get("/inbox?limit=2&from={first.text_at("next")}")
    expect second.text_at("bundles.0.text") == "ANN liked CAT" and second.json_at("next") == "null"

    // What isn't one of her cursors gets the first page.
    place = first.text_at("next").trim_prefix("3.")
    for cursor in ["x", ".", "3", "3.x", place, "4.{place}", "-1.{place}"] {
      expect rae.get("/inbox?limit=2&from={cursor}").body == first.body
    }

    // Another reader gets nothing from Rae's cursor.
    expect reader("sam").get("/inbox?from={first.text_at("next")}").int_at("bundles.size") == 0
  })
}

test "a bundle that an undo moves down is met again, on a page with the first one's mark" {
  with_server(() => {
    _ = define_like(collections: true)
    rae = reader("rae")
    _ = [act("ann", "cat"), act("bo", "cat"), act("cy", "dog"), act("di", "cat")]
    first = rae.get("/inbox?limit=1")
    expect first.text_at("bundles.0.text") == "DI, BO and ANN liked CAT"
    _ = undo("di-cat")
    rest = rae.get("/inbox?from={first.text_at("next")}")
    expect items(rest, "bundles", at => rest.text_at("{at}.text"))
      == ["CY liked DOG", "BO and ANN liked CAT"]
    expect rest.int_at("mark") == 4 and rest.int_at("badge") == 2
  })
}

test "a bundle opens to show everyone in it, to its own reader" {
  with_server(() => {
    _ = define_like()
    rae = reader("rae")
    for actor in ["ann", "bo"] { _ = act(actor, "cat") }
    see_all(rae)
    _ = act("cy", "cat")
    path = "/inbox/bundles/{rae.get("/inbox").text_at("bundles.0.id")}"
    first = rae.get("{path}?limit=2")
    expect first.text_at("entries.0.actor.id") == "cy"
      and first.json_at("entries.0.unseen") == "true"
    expect first.text_at("entries.1.actor.id") == "bo"
      and first.json_at("entries.1.unseen") == "false"
    second = rae.get("{path}?from={first.text_at("next")}")
    expect second.int_at("entries.size") == 1 and second.text_at("entries.0.actor.id") == "ann"

    expect reader("sam").get(path).status() == 404
    for id in ["1~~dog", "x~~cat", "1~cat", "1~~cat~", "~~"] {
      expect rae.get("/inbox/bundles/{id}").status() == 404
    }
  })
}

test "a bundle lists its things, to its own reader" {
  with_server(() => {
    _ = define_like()
    rae = reader("rae")
    _ = [act("ann", "cat"), act("bo", "cat"), act("ann", "dog"), act("ann", "owl")]
    (spree, crowd) = ("{bundle_path(rae, 0)}/things", "{bundle_path(rae, 1)}/things")
    expect things_on(rae.get(crowd)) == [("cat", 2)] and rae.get(crowd).json_at("next") == "null"
    first = rae.get("{spree}?limit=1")
    expect things_on(first) == [("owl", 1)]
    expect things_on(rae.get("{spree}?from={first.text_at("next")}")) == [("dog", 1)]
    expect rae.get("{spree}?limit=1&from=x").body == first.body
    expect rae.get("{spree}?limit=101").status() == 400

    expect reader("sam").get(crowd).status() == 404
    for id in ["1~~dog", "x~~cat", "1~cat", "1~~cat~", "~~"] {
      expect rae.get("/inbox/bundles/{id}/things").status() == 404
    }
  })
}

// ## Whom a bundle names

test "the closest are named, then those whom the reader has acted on, and then the newest" {
  // With ten more, Rae has more ties than the bundle has people.
  other_ties = each(0, 10)
  with_server(() => {
    _ = define_like()
    rae = reader("rae")
    for i in 0..other_ties { _ = set_closeness("friend{i}", 100) }
    for actor in ["ann", "bo", "cy", "di", "ed"] { _ = act(actor, "cat") }
    see_all(rae)
    expect sentences(rae) == ["ED, DI and 3 others liked CAT"]

    // Bo has liked the cat, but it's Rae's own like that shows whom she knows.
    _ = act("rae", "hat", id: "1", recipient: "bo")
    expect sentences(rae) == ["BO, ED and 3 others liked CAT"]
    expect set_closeness("ann", 1).status() == 204
    expect sentences(rae) == ["ANN, BO and 3 others liked CAT"]
    _ = set_closeness("ed", 2)
    expect sentences(rae) == ["ED, ANN and 3 others liked CAT"]
    _ = [set_closeness("ann", 0), undo("1")]
    expect sentences(rae) == ["ED, DI and 3 others liked CAT"]
    expect badge_of(rae) == 0
    expect set_closeness("ann", 101).status() == 400
  })
}

// ## The badge

test "the badge counts unseen bundles, and a new action lights a seen one" {
  with_server(() => {
    _ = define_like()
    (rae, sam) = (reader("rae"), reader("sam"))
    _ = [act("ann", "cat"), act("bo", "cat"), act("cy", "dog")]
    _ = act("ann", "cat", id: "1", recipient: "sam")
    expect badge_of(rae) == 2 and badge_of(sam) == 1
    see_all(rae)
    expect act("bo", "cat").status() == 200
    expect badge_of(rae) == 0 and badge_of(sam) == 1
    _ = act("di", "cat")
    page = rae.get("/inbox")
    expect page.int_at("badge") == 1
    expect page.json_at("bundles.0.unseen") == "true"
      and page.json_at("bundles.1.unseen") == "false"
  })
}

test "an undo never lights the badge, and can put it out" {
  with_server(() => {
    _ = define_like()
    rae = reader("rae")
    _ = [act("ann", "cat"), act("bo", "cat"), act("cy", "dog")]
    see_all(rae)
    seen = rae.get("/inbox").json_at("bundles")
    _ = [act("di", "cat"), undo("di-cat")]
    expect badge_of(rae) == 0 and rae.get("/inbox").json_at("bundles") == seen

    // The first of these undos makes a new bundle, for Ann alone.
    for (actor, target) in [("bo", "cat"), ("ann", "cat"), ("cy", "dog")] {
      expect undo("{actor}-{target}").status() == 204 and badge_of(rae) == 0
    }
  })
}

test "a mark covers only what had arrived, and never goes back" {
  with_server(() => {
    _ = define_like()
    rae = reader("rae")
    _ = act("ann", "cat")
    mark = rae.get("/inbox").int_at("mark")
    _ = act("bo", "dog")
    expect see_through(rae, mark).int_at("badge") == 1
    expect see_through(rae, mark + 2).text_at("error") == "unknown_mark"
    expect see_through(rae, -1).status() == 400
    see_all(rae)
    expect see_through(rae, mark).int_at("badge") == 0
  })
}

test "a like that arrives between two pages is on neither, so it stays unseen" {
  with_server(() => {
    _ = define_like("separate")
    rae = reader("rae")
    for target in ["cat", "dog"] { _ = act("ann", target) }
    first = rae.get("/inbox?limit=1")
    _ = act("bo", "owl")
    second = rae.get("/inbox?from={first.text_at("next")}")
    expect second.int_at("bundles.size") == 1
      and second.text_at("bundles.0.text") == "ANN liked CAT"
    expect see_through(rae, second.int_at("mark")).int_at("badge") == 1
  })
}

// Nothing caps a caller's keys, so a reader could fill the store if theirs were kept.
test "a reader's idempotency keys aren't kept" {
  with_server(() => {
    _ = define_like()
    rae = reader("rae").with_header("idempotency-key", "same")
    _ = [act("ann", "cat"), act("bo", "dog")]
    expect see_through(rae, 1).int_at("badge") == 1
    expect see_through(rae, 2).int_at("badge") == 0
    for _ in 0..2 {
      mute_for(rae, "cat")
      expect muted_by(rae) == ["cat"]
      unmute_for(rae, "cat")
      expect muted_by(rae).is_empty()
    }
  })
}

// ## Collections

test "two people's likes of a whole album are one notification" {
  with_server(() => {
    _ = define_like(collections: true)
    rae = reader("rae")
    for i in 1..=30 { expect act("ann", "p{i}", lisbon).status() == 201 }
    expect sentences(rae) == ["ANN liked 30 of your photos in Lisbon"]
    for i in 1..=30 { expect act("bo", "p{i}", lisbon).status() == 201 }
    expect sentences(rae) == ["BO and ANN liked 30 of your photos in Lisbon"] and badge_of(rae) == 1
    expect ["people", "things", "actions", "target", "collection"].flat_map(
      name => fields(rae, name)
    ) == ["2", "30", "60", "null", lisbon.json()]
    expect rae.get("{bundle_path(rae)}?limit=100").int_at("entries.size") == 60

    first = things_in(rae)
    second = rae.get("{bundle_path(rae)}/things?from={first.text_at("next")}")
    expect things_on(first) == List.filled_by(20, i => ("p{30 - i}", 2))
    expect things_on(second) == List.filled_by(10, i => ("p{10 - i}", 2))
    expect second.json_at("next") == "null"
  })
}

test "a lone person's likes in an album leave their bundle for company, and go back" {
  with_server(() => {
    _ = define_like(collections: true)
    rae = reader("rae")
    for target in ["p1", "p2"] { expect act("ann", target, lisbon).status() == 201 }
    _ = act("ann", "cat")
    expect sentences(rae) == ["ANN liked 3 of your photos"]
      and fields(rae, "collection") == ["null"]
    see_all(rae)

    expect act("bo", "p3", lisbon).status() == 201
    expect sentences(rae) == ["BO and ANN liked 3 of your photos in Lisbon", "ANN liked CAT"]
    expect fields(rae, "unseen") == ["true", "false"] and badge_of(rae) == 1
    things = things_in(rae)
    expect things_on(things) == [("p3", 1), ("p2", 1), ("p1", 1)]
    expect [0, 1, 2].map(i => things.json_at("things.{i}.unseen")) == ["true", "false", "false"]

    album = bundle_path(rae)
    _ = undo("bo-p3")
    expect sentences(rae) == ["ANN liked 3 of your photos"] and badge_of(rae) == 0
    expect rae.get(album).status() == 404 and rae.get("{album}/things").status() == 404
  })
}

test "a lone person's likes in several albums come in pages, by their own cursors alone" {
  with_server(() => {
    _ = define_like(collections: true)
    rae = reader("rae")
    for i in 1..=4 {
      expect act("ann", "p{i}", if i % 2 == 0 { lisbon } else { porto }).status() == 201
    }

    _ = [act("ann", "cat"), act("ann", "p1", lisbon, id: "again")]
    for target in ["dog", "owl"] { _ = act("bo", target) }
    (lines, things) = (bundle_path(rae, 1), "{bundle_path(rae, 1)}/things")
    first = rae.get("{things}?limit=2")
    expect things_on(first) == [("p1", 1), ("cat", 1)]
    rest = rae.get("{things}?from={first.text_at("next")}")
    expect things_on(rest) == [("p4", 1), ("p3", 1), ("p2", 1)] and rest.json_at("next") == "null"

    others = [lines, "{bundle_path(rae, 0)}/things", "/inbox"]
    for cursor in others.map(path => rae.get("{path}?limit=1").text_at("next")) + ["3", "3.", "x"] {
      expect rae.get("{things}?limit=2&from={cursor}").body == first.body
    }
  })
}

test "a lone person's lines are as new as their newest standing likes, in any album" {
  with_server(() => {
    _ = define_like(collections: true)
    rae = reader("rae")
    expect act("ann", "p1", lisbon).status() == 201
    expect act("ann", "p2", porto).status() == 201
    _ = act("ann", "cat")
    _ = [act("ann", "p1", lisbon, id: "again"), act("ann", "p1", porto, id: "moved")]
    expect sentences(rae) == ["ANN liked 3 of your photos"] and fields(rae, "actions") == ["5"]

    first = rae.get("{bundle_path(rae)}?limit=2")
    expect lines_on(first) == [("p1", porto.json(), 1), ("p1", lisbon.json(), 2)]
    second = rae.get("{bundle_path(rae)}?limit=2&from={first.text_at("next")}")
    expect lines_on(second) == [("cat", "null", 1), ("p2", porto.json(), 1)]
    expect second.json_at("next") == "null"
    expect things_on(things_in(rae)) == [("p1", 1), ("cat", 1), ("p2", 1)]

    expect undo("again").status() == 204
    expect lines_on(rae.get(bundle_path(rae))) == [
      ("p1", porto.json(), 1),
      ("cat", "null", 1),
      ("p2", porto.json(), 1),
      ("p1", lisbon.json(), 1),
    ]
    expect things_on(things_in(rae)) == [("p1", 1), ("cat", 1), ("p2", 1)]
  })
}

test "a photo in two albums is counted where its likes stand, as those are undone" {
  with_server(() => {
    _ = define_like(collections: true)
    rae = reader("rae")
    for target in ["p1", "p2"] { expect act("ann", target, lisbon).status() == 201 }
    _ = act("ann", "p2", porto, id: "moved")
    expect act("ann", "p3", porto).status() == 201
    expect act("bo", "p9", lisbon).status() == 201
    shared = "BO and ANN liked 3 of your photos in Lisbon"
    expect sentences(rae) == [shared, "ANN liked 2 of your photos in Porto"]

    _ = undo("moved")
    expect sentences(rae) == [shared, "ANN liked P3"]
    _ = undo("bo-p9")
    expect sentences(rae) == ["ANN liked 3 of your photos"]
    expect fields(rae, "collection") == ["null"]
    _ = undo("ann-p3")
    expect sentences(rae) == ["ANN liked 2 of your photos in Lisbon"]
  })
}

test "an album's bundle names each person once, and has its newest action's name for the album" {
  with_server(() => {
    _ = define_like(collections: true)
    rae = reader("rae")
    for actor in ["ann", "bo"] { expect act(actor, "p1", lisbon).status() == 201 }
    expect sentences(rae) == ["BO and ANN liked P1"]
    expect fields(rae, "target.id") == [`"p1"`] and fields(rae, "collection") == [lisbon.json()]

    expect act("cy", "p2", lisbon).status() == 201
    expect act("di", "p1", lisbon).status() == 201
    expect act("ann", "p2", Album { id: "lisbon", name: "Lisbon 2027" }).status() == 201
    expect sentences(rae) == ["ANN, DI and 2 others liked 2 of your photos in Lisbon 2027"]
    expect fields(rae, "people") == ["4"] and fields(rae, "actions") == ["5"]
    expect things_on(things_in(rae)) == [("p2", 2), ("p1", 3)]

    _ = [set_closeness("bo", 90), undo("ann-p2")]
    expect sentences(rae) == ["BO, DI and 2 others liked 2 of your photos in Lisbon"]
    expect things_on(things_in(rae)) == [("p1", 3), ("p2", 1)]
  })
}

test "each like of a moved photo goes by its own album, and an album isn't a thing with its id" {
  with_server(() => {
    _ = define_like(collections: true)
    rae = reader("rae")
    _ = [act("ann", "p1", lisbon, id: "a1"), act("ann", "p1", porto, id: "a2")]
    expect sentences(rae) == ["ANN liked P1"]
    expect ["things", "actions", "collection"].flat_map(name => fields(rae, name))
      == ["1", "2", "null"]
    lines = rae.get(bundle_path(rae))
    expect lines.int_at("entries.size") == 2
    expect [0, 1].map(i => lines.json_at("entries.{i}.collection")) == [porto.json(), lisbon.json()]
    expect things_on(things_in(rae)) == [("p1", 1)]

    expect act("bo", "p1", porto).status() == 201
    expect sentences(rae) == ["BO and ANN liked P1", "ANN liked P1"]
    expect fields(rae, "collection") == [porto.json(), lisbon.json()]

    _ = act("cy", "porto")
    expect sentences(rae) == ["CY liked PORTO", "BO and ANN liked P1", "ANN liked P1"]
    expect badge_of(rae) == 3
  })
}

test "an inbox ignores collections until the verb allows them" {
  with_server(() => {
    _ = admin().put("/verbs/reply", reply_verb)
    rae = reader("rae")
    _ = [
      act("ann", "p1", lisbon, id: "a1", verb: "reply"),
      act("bo", "p2", lisbon, id: "a2", verb: "reply"),
    ]
    expect sentences(rae) == ["BO replied to P2", "ANN replied to P1"]
    expect fields(rae, "collection") == ["null", "null"]
    expect rae.get(bundle_path(rae)).json_at("entries.0.collection") == "null"
    for id in ["a1", "a2"] {
      expect app().get("/actions/{id}").json_at("action.collection") == lisbon.json()
    }

    before = rae.get("/inbox")
    _ = admin().put("/verbs/reply", reply_verb.replace("}", `,"collections":true}`))
    _ = [
      act("ann", "p3", lisbon, id: "a3", verb: "reply"),
      act("ann", "p4", lisbon, id: "a4", verb: "reply"),
    ]
    after = rae.get("/inbox")
    expect after.int_at("bundles.size") == 3
    expect after.text_at("bundles.0.text") == "ANN replied to 2 of your photos in Lisbon"
    for i in 0..2 {
      expect after.json_at("bundles.{i + 1}") == before.json_at("bundles.{i}")
    }
  })
}

test "a repeat doesn't rename an album, and only its reader may list its things" {
  with_server(() => {
    _ = define_like(collections: true)
    rae = reader("rae")
    _ = act("ann", "p1", lisbon, id: "a1")
    expect act("ann", "p1", Album { id: "lisbon", name: "Lisboa" }, id: "a1").status() == 200
    expect fields(rae, "collection") == [lisbon.json()]

    path = "{bundle_path(rae)}/things"
    expect [rae, reader("sam"), app(), anonymous()].map(client => client.get(path).status())
      == [200, 404, 403, 401]
  })
}

// ## Muting

test "a muted photo's likes are still shown, and count toward the badge once it's unmuted" {
  with_server(() => {
    _ = define_like(collections: true)
    rae = reader("rae")
    for actor in ["ann", "bo"] { _ = act(actor, "cat") }
    expect sentences(rae) == ["BO and ANN liked CAT"]
    expect fields(rae, "muted") == ["false"] and badge_of(rae) == 1

    mute_for(rae, "cat")
    expect fields(rae, "muted") == ["true"] and fields(rae, "unseen") == ["true"]
    expect rae.get("/inbox").int_at("badge") == 0 and badge_of(rae) == 0

    _ = [act("cy", "dog"), act("di", "cat")]
    expect sentences(rae) == ["DI, BO and ANN liked CAT", "CY liked DOG"]
    expect fields(rae, "muted") == ["true", "false"] and badge_of(rae) == 1
    unmute_for(rae, "cat")
    expect badge_of(rae) == 2
  })
}

test "a photo can be muted before it's liked, and its likes can be seen meanwhile" {
  with_server(() => {
    _ = define_like(collections: true)
    rae = reader("rae")
    mute_for(rae, "cat")
    _ = act("ann", "cat")
    expect sentences(rae) == ["ANN liked CAT"] and badge_of(rae) == 0
    expect fields(rae, "muted") == ["true"] and fields(rae, "unseen") == ["true"]
    _ = act("bo", "cat")
    expect badge_of(rae) == 0

    _ = see_through(rae, 2)
    unmute_for(rae, "cat")
    expect sentences(rae) == ["BO and ANN liked CAT"] and badge_of(rae) == 0
    expect fields(rae, "muted") == ["false"] and fields(rae, "unseen") == ["false"]
    _ = act("cy", "cat")
    expect badge_of(rae) == 1
  })
}

test "a mute covers every verb and round" {
  with_server(() => {
    _ = define_like(collections: true)
    _ = admin().put("/verbs/reply", verb_json("separate", "replied to", "posts", 86_400))
    rae = reader("rae")
    mute_for(rae, "cat")
    _ = [act("ann", "cat", id: "a1", verb: "reply"), act("bo", "cat", id: "a2", verb: "reply")]
    _ = [act("cy", "cat"), act("di", "dog", id: "a3", verb: "reply")]
    expect sentences(rae)
      == ["DI replied to DOG", "CY liked CAT", "BO replied to CAT", "ANN replied to CAT"]
    expect fields(rae, "unseen") == ["true", "true", "true", "true"]
    expect fields(rae, "muted") == ["false", "true", "true", "true"] and badge_of(rae) == 1
    expect see_through(rae, 1).int_at("badge") == 1
    unmute_for(rae, "cat")
    expect badge_of(rae) == 3

    mute_for(rae, "cat")
    move_clock(24h)
    expect act("ed", "cat").text_at("bundle") == "5~ed~" and badge_of(rae) == 1
  })
}

test "an album's notification is muted only while it's about one muted photo" {
  with_server(() => {
    _ = define_like(collections: true)
    rae = reader("rae")
    for thing in ["p1", "lisbon"] { mute_for(rae, thing) }
    for actor in ["ann", "bo"] { expect act(actor, "p1", lisbon).status() == 201 }
    expect sentences(rae) == ["BO and ANN liked P1"]
    expect fields(rae, "muted") == ["true"] and badge_of(rae) == 0

    expect act("cy", "p2", lisbon).status() == 201
    expect sentences(rae) == ["CY, BO and ANN liked 2 of your photos in Lisbon"]
    expect fields(rae, "muted") == ["false"] and badge_of(rae) == 1
    things = things_in(rae)
    expect things_on(things) == [("p2", 1), ("p1", 2)]
    expect [0, 1].map(i => things.json_at("things.{i}.unseen")) == ["true", "true"]

    _ = undo("cy-p2")
    expect fields(rae, "muted") == ["true"] and badge_of(rae) == 0
  })
}

test "a reader's mutes are their own, are listed in byte order, and survive a crash" {
  with_server(() => {
    _ = define_like(collections: true)
    (rae, sam) = (reader("rae"), reader("sam"))
    _ = [act("ann", "cat"), act("ann", "cat", recipient: "sam")]
    for thing in ["dog", "cat", "Owl"] { mute_for(rae, thing) }
    unmute_for(sam, "cat")
    for _ in 0..2 {
      expect rae.get("/inbox/muted").body == `{"things":["Owl","cat","dog"]}`
      expect muted_by(sam).is_empty() and muted_by(reader("ra")).is_empty()
      expect badge_of(rae) == 0 and fields(rae, "muted") == ["true"]
      expect badge_of(sam) == 1 and fields(sam, "muted") == ["false"]
      power_loss()
      start([])
    }
  })
}

test "a reader may have 100 things muted" {
  with_server(() => {
    rae = reader("rae")
    for i in 1..=100 { mute_for(rae, "t{i}") }
    expect rae.put("/inbox/muted/t101", "").status() == 409
    expect muted_by(rae) == List.filled_by<Text>(100, i => "t{i + 1}").sorted()
    mute_for(reader("ra"), "t101")

    mute_for(rae, "t1")
    unmute_for(rae, "t500")
    expect muted_by(rae).size == 100
    unmute_for(rae, "t1")
    mute_for(rae, "t101")
  })
}

test "only a valid id can be muted or unmuted" {
  with_server(() => {
    rae = reader("rae")
    for thing in [".a", "a~b", "a".repeat(201)] {
      expect rae.put("/inbox/muted/{thing}", "").status() == 404
      expect rae.delete("/inbox/muted/{thing}").status() == 404
    }

    mute_for(rae, "a".repeat(200))
  })
}

// Rae has seen that Ann liked the dog. Then Ann's like of the muted cat joins that one.
fn with_hushed_bundle(scene: fn(TestClient)) {
  with_server(() => {
    _ = define_like(collections: true)
    rae = reader("rae")
    _ = act("ann", "dog")
    see_all(rae)
    mute_for(rae, "cat")
    _ = [act("bo", "cat"), act("ann", "cat")]
    expect sentences(rae) == ["ANN and BO liked CAT", "ANN liked DOG"] and badge_of(rae) == 0
    expect undo("bo-cat").status() == 204
    scene(rae)
  })
}

test "an undo that joins a muted notification to another doesn't light the badge" {
  with_hushed_bundle(rae => {
    kill()
    start([])
    expect sentences(rae) == ["ANN liked 2 of your photos"] and badge_of(rae) == 0
    expect fields(rae, "unseen") == ["true"] and fields(rae, "muted") == ["false"]
    mute_for(rae, "dog")
    unmute_for(rae, "dog")
    _ = [act("cy", "cat"), undo("cy-cat")]
    expect badge_of(rae) == 0
  })
}

test "a hushed notification counts again once it has news, or its thing is unmuted" {
  has_news = each(true, false)
  with_hushed_bundle(rae => {
    if has_news { _ = act("ann", "owl") } else { unmute_for(rae, "cat") }
    expect badge_of(rae) == 1
    for thing in ["cat", "dog", "owl"] { mute_for(rae, thing) }
    expect badge_of(rae) == 1
  })
}

// ## Older data

// The last release before collections wrote this. Ann and then Bo liked Rae's cat, which she has
// seen. Ann liked Sam's dog and owl, and Bo his hat. The verb's window is a hundred years.
const data_before_collections = embed "data_before_collections/"

fn with_data(folder: [(Str, [u8])], scene: fn()) {
  paths = folder.map(((name, _)) => "data/{name}")
  files = List.filled_by<(Str, [u8])>(paths.size, i => (paths[i], folder[i].1))
  scenarios.run(main, settings: tokens, files: files, scene)
}

fn with_old_data(scene: fn(TestClient, TestClient)) {
  with_data(data_before_collections, () => {
    rae = with_token("rae", "953f17866a10fadafe83282110319625")
    scene(rae, with_token("sam", "f1c8586bcb3e44fd69fb049ecda079fb"))
  })
}

test "data from before collections has the same bundles, ids, badge, mark and tokens" {
  with_old_data((rae, _) => {
    expect sentences(rae) == ["BO and ANN liked CAT"]
      and bundle_path(rae) == "/inbox/bundles/1~~cat"
    expect fields(rae, "collection") == ["null"]
    expect badge_of(rae) == 0 and rae.get("/inbox").int_at("mark") == 2
    expect admin().get("/verbs").json_at("verbs.like.collections") == "false"
    expect things_on(things_in(rae)) == [("cat", 2)]

    expect act("cy", "cat").text_at("bundle") == "1~~cat"
    expect sentences(rae) == ["CY, BO and ANN liked CAT"] and badge_of(rae) == 1
  })
}

test "cursors from before collections go on from where they were" {
  with_old_data((_, sam) => {
    rest = sam.get("/inbox?from=3.Y9fK1qEDgHNhbQChAWJvAA")
    expect rest.int_at("bundles.size") == 1 and rest.text_at("bundles.0.id") == "1~ann~"
    lines = sam.get("/inbox/bundles/1~ann~?from=1T6QEKECgHNhbQChAW93bABhbm4")
    expect lines.int_at("entries.size") == 1 and lines.text_at("entries.0.target.id") == "dog"
    expect things_on(things_in(sam, 1)) == [("owl", 1), ("dog", 1)]
  })
}

// Clients hold these across an upgrade. The store's own depend on their index's name and key.
test "every kind of list gives the cursors that it always has" {
  with_server(() => {
    _ = define_like()
    _ = [act("ann", "cat"), act("ann", "dog"), define_like(collections: true)]
    for (actor, target) in [("ann", "p1"), ("bo", "p2")] {
      expect act(actor, target, lisbon).status() == 201
    }

    for target in ["p3", "p4"] { expect act("cy", target, porto).status() == 201 }
    rae = reader("rae")
    for (path, cursor) in [
      ("/inbox", "6.P2J1uKEGgHJhZQChA2N5AA"),
      ("/inbox/bundles/1~ann~", "isB-faECgHJhZQChAWRvZwBhbm4"),
      ("/inbox/bundles/1~ann~/things", "isB-faECgHJhZQChAWRvZwBhbm4"),
      ("/inbox/bundles/3~~.lisbon", "yCrBy6EEgHJhZQChAy5saXNib24AcDIAYm8"),
      ("/inbox/bundles/3~~.lisbon/things", "N1y0gaEEgHJhZQChAwAubGlzYm9uAHAy"),
      ("/inbox/bundles/3~cy~", "6.lines~rae~3~cy~"),
      ("/inbox/bundles/3~cy~/things", "6.things~rae~3~cy~"),
    ] {
      expect rae.get("{path}?limit=1").text_at("next") == cursor
    }
  })
}

// The last release before muting wrote this, and nobody has seen any of it. Ann and then Bo liked
// Rae's cat. Sam has bundles of each other kind, four of the cat alone and two with the dog too.
const data_before_muting = embed "data_before_muting/"

test "data from before muting has nothing muted, and a mute covers what's in it" {
  with_data(data_before_muting, () => {
    rae = with_token("rae", "50adb68e96d05f4b91c5b0469c9ce2c5")
    expect sentences(rae) == ["BO and ANN liked CAT"] and fields(rae, "id") == [`"1~~cat"`]
    expect fields(rae, "muted") == ["false"] and badge_of(rae) == 1 and muted_by(rae).is_empty()
    mute_for(rae, "cat")
    expect badge_of(rae) == 0

    sam = with_token("sam", "52bdc9a9840eb9c0d85acea9fa0ac12f")
    expect badge_of(sam) == 6
    mute_for(sam, "cat")
    for _ in 0..2 {
      expect fields(sam, "muted") == ["false", "true", "true", "false", "true", "true"]
      expect badge_of(sam) == 2
      power_loss()
      start([])
    }
  })
}

// The last release before tallies wrote this. Ann is alone on p1 and p2 in Lisbon, p2 and p3 in
// Porto, and the cat. Di has liked the dog. In Rome, Ann has liked p1, and Bo p4.
const data_before_tallies = embed "data_before_tallies/"

test "data from before tallies has the same counts, which follow as company comes and goes" {
  with_data(data_before_tallies, () => {
    rae = with_token("rae", "0442188ae37a56a65c407ac7066231ba")
    rome = "BO and ANN liked 2 of your photos in Rome"
    expect sentences(rae) == [rome, "DI liked DOG", "ANN liked 4 of your photos"]
    expect things_on(things_in(rae, 2)) == [("cat", 1), ("p3", 1), ("p2", 1), ("p1", 1)]
    rest = rae.get("/inbox/bundles/1~~.rome?from=NlMHiqEIgHJhZQChAS5yb21lAHA0AGJv")
    expect rest.int_at("entries.size") == 1 and rest.text_at("entries.0.actor.id") == "ann"

    expect act("cy", "p3", porto).status() == 201
    expect sentences(rae)[3] == "ANN liked 3 of your photos"
    for id in ["cy-p3", "bo-p4-rome", "di-dog"] { expect undo(id).status() == 204 }

    _ = act("di", "owl")
    for _ in 0..2 {
      expect sentences(rae) == ["DI liked OWL", "ANN liked 4 of your photos"]
      expect things_on(things_in(rae, 1)) == [("p1", 1), ("cat", 1), ("p3", 1), ("p2", 1)]
      power_loss()
      start([])
    }

    for id in ["p1-lisbon", "p2-lisbon", "p2-porto", "p3-porto", "cat", "p1-rome"] {
      expect undo("ann-{id}").status() == 204
    }

    expect undo("di-owl").status() == 204 and stored_rows("things").is_empty()
  })
}

// ## Access

test "a reader's token opens their inbox alone, until it's revoked" {
  with_server(() => {
    _ = define_like()
    _ = act("ann", "cat")
    (phone, laptop, ray) = (reader("rae"), reader("rae"), reader("ra"))
    expect sentences(phone).size == 1 and sentences(laptop).size == 1 and sentences(ray).is_empty()
    expect app().delete("/readers/rae/tokens").status() == 204
    expect phone.get("/inbox").status() == 401 and laptop.get("/inbox").status() == 401
    expect ray.get("/inbox").status() == 200
  })
}

test "a reader has at most 1,000 tokens" {
  set_time_limit(120s)
  with_server(() => {
    for _ in 0..1000 { expect app().post("/readers/rae/tokens", "").status() == 201 }
    expect app().post("/readers/rae/tokens", "").text_at("error") == "too_many_tokens"
    expect reader("sam").get("/inbox").status() == 200
  })
}

test "revoking all 1,000 tokens makes room for more, and leaves the inbox and the mutes" {
  set_time_limit(120s)
  with_server(() => {
    _ = [define_like(collections: true), act("ann", "dog")]
    first = reader("rae")
    see_all(first)
    mute_for(first, "cat")
    for _ in 1..1000 { expect app().post("/readers/rae/tokens", "").status() == 201 }
    expect app().post("/readers/rae/tokens", "").status() == 409
    expect app().delete("/readers/rae/tokens").status() == 204
    expect first.get("/inbox").status() == 401

    issued = app().post("/readers/rae/tokens", "")
    expect issued.status() == 201
    rae = as_user("rae").with_login(issued)
    expect muted_by(rae) == ["cat"] and sentences(rae) == ["ANN liked DOG"]
    expect fields(rae, "unseen") == ["false"] and badge_of(rae) == 0
  })
}

test "each route is for one role" {
  with_server(() => {
    // This reader has the same name as the application.
    clients = [("admin", admin()), ("app", app()), ("reader", reader("photos"))]
    for (owner, method, path) in [
      ("admin", "PUT", "/verbs/like"),
      ("admin", "GET", "/verbs"),
      ("app", "PUT", "/actions/1"),
      ("app", "GET", "/actions/1"),
      ("app", "DELETE", "/actions/1"),
      ("app", "PUT", "/readers/rae/ties/ann"),
      ("app", "POST", "/readers/rae/tokens"),
      ("app", "DELETE", "/readers/rae/tokens"),
      ("reader", "GET", "/inbox"),
      ("reader", "GET", "/inbox/bundles/1~~cat"),
      ("reader", "GET", "/inbox/bundles/1~~cat/things"),
      ("reader", "GET", "/inbox/badge"),
      ("reader", "PUT", "/inbox/seen"),
      ("reader", "GET", "/inbox/muted"),
      ("reader", "PUT", "/inbox/muted/cat"),
      ("reader", "DELETE", "/inbox/muted/cat"),
    ] {
      expect anonymous().call(method, path, "").status() == 401
      for (role, client) in clients {
        expect (client.call(method, path, "").status() == 403) == (role != owner)
      }
    }
  })
}

// ## Privacy

fn second_pages(client: TestClient) -> List<Text> {
  first_pages = ["/inbox?limit=1", "/inbox/bundles/1~~cat?limit=1"]
  first_pages.map(path => "{path}&from={client.get(path).text_at("next")}")
}

type Hidden = likes | undo | mark | closeness | mute

test "no reply tells a reader what happened in another inbox" {
  set_time_limit(120s)
  secret = each(Hidden.all)
  two_worlds.run(with_server, worlds => {
    _ = define_like()
    (rae, sam) = (reader("rae"), reader("sam"))
    for (actor, target) in [("ann", "cat"), ("bo", "cat"), ("cy", "dog")] {
      _ = [act(actor, target), act(actor, target, recipient: "sam")]
    }

    sams_pages = second_pages(sam)
    _ = worlds.secretly(owner: sam, outsiders: [rae, anonymous()], () => match secret {
      :likes => {
        _ = [act("di", "owl", recipient: "sam"), act("ann", "dog", recipient: "sam")]
        act("cy", "cat", recipient: "sam")
      }
      :undo => undo("sam-bo-cat")
      :mark => see_through(sam, 3)
      :closeness => app().put("/readers/sam/ties/ann", `{"closeness":9}`)
      :mute => sam.put("/inbox/muted/cat", "")
    })

    // Rae's next number, and the marks that she may send, follow only her own inbox.
    _ = act("di", "cat")
    for mark in [5, 6, 7, 8, 1] { _ = see_through(rae, mark) }

    // She tries Sam's cursors as well as her own, and the ids that his bundles may have.
    for path in second_pages(rae) + sams_pages { _ = rae.get(path) }
    bundles = ["1~di~", "1~~dog", "1~ann~", "1~cy~"].map(id => "/inbox/bundles/{id}")
    worlds.also_get(bundles + bundles.map(path => "{path}/things"))
  })
}

// ## Races and failures

test "likes, a retry and an undo at the same time come out the same in any order" {
  with_server(() => {
    _ = define_like()
    rae = reader("rae")
    _ = [act("ann", "cat"), act("bo", "cat")]
    statuses = simulate(only: [], () => tasks.map_index(4, i => match i {
      0 | 1 => act("cy", "cat").status()
      else => undo("bo-cat").status()
    }))

    expect statuses.sorted() == [200, 201, 204, 404]
    expect sentences(rae) == ["CY and ANN liked CAT"]
  })
}

test "a like that arrives while the reader looks is either shown or left unseen" {
  with_server(() => {
    _ = define_like()
    rae = reader("rae")
    _ = act("ann", "cat")
    (page, _) = simulate(
      only: [],
      () => tasks.all(
        () => {
          shown = rae.get("/inbox")
          _ = see_through(rae, shown.int_at("mark"))
          shown
        },
        () => act("bo", "cat"),
      ),
    )

    expect badge_of(rae) == if page.int_at("bundles.0.people") == 2 { 0 } else { 1 }
  })
}

test "whatever fails, what was acknowledged is kept, and a retry counts once" {
  with_server(() => {
    _ = define_like()
    rae = reader("rae")
    _ = [act("ann", "cat"), act("ann", "dog"), act("bo", "dog")]
    (seen, liked, unliked) = simulate(() => (see_through(rae, 3), act("cy", "cat"), undo("bo-dog")))

    if liked.end is :status(201) { expect bundle_of("cy-cat") == "1~~cat" }
    if unliked.end is :status(204) { expect bundle_of("ann-dog") == "1~ann~" }

    // A client that got no reply can't tell what was saved, so it tries again.
    _ = [act("cy", "cat"), undo("bo-dog")]
    if seen.end is not :status(200) { _ = see_through(rae, 3) }
    power_loss()
    start([])
    expect sentences(rae) == ["CY and ANN liked CAT", "ANN liked DOG"]
    expect badge_of(rae) == 1
  })
}

test "an album's company may come and go at the same time, in any order" {
  with_server(() => {
    _ = define_like(collections: true)
    rae = reader("rae")
    for (actor, target) in [("ann", "p1"), ("ann", "p2"), ("bo", "p1")] {
      expect act(actor, target, lisbon).status() == 201
    }

    _ = simulate(only: [], () => tasks.map_index(3, i => match i {
      0 => expect undo("bo-p1").status() == 204
      1 => expect act("cy", "p2", lisbon).status() == 201
      else => expect fields(rae, "things") == ["2"]
    }))

    expect sentences(rae) == ["CY and ANN liked 2 of your photos in Lisbon"]
    expect things_on(things_in(rae)) == [("p2", 2), ("p1", 1)]
  })
}

test "whatever fails, an album's likes move all together or not at all" {
  with_server(() => {
    _ = define_like(collections: true)
    rae = reader("rae")
    _ = act("ann", "cat")
    for target in ["p1", "p2"] { expect act("ann", target, lisbon).status() == 201 }
    liked = simulate(() => act("bo", "p1", lisbon))
    power_loss()
    start([])
    if app().get("/actions/bo-p1").status() == 200 {
      expect sentences(rae) == ["BO and ANN liked 2 of your photos in Lisbon", "ANN liked CAT"]
      expect things_on(things_in(rae)) == [("p1", 2), ("p2", 1)]
    } else {
      expect liked.end is not :status(201) and sentences(rae) == ["ANN liked 3 of your photos"]
      expect things_on(things_in(rae)) == [("p2", 1), ("p1", 1), ("cat", 1)]
    }
  })
}

test "mutes, a like and an undo at the same time keep to the limit, and light no badge" {
  set_time_limit(120s)
  with_server(() => {
    _ = define_like()
    rae = reader("rae")
    for i in 1..=99 { mute_for(rae, "t{i}") }
    _ = [act("ann", "t1"), act("bo", "t1"), act("ann", "t2")]
    statuses = simulate(only: [], () => tasks.map_index(4, i => match i {
      0 => act("cy", "t1").status()
      1 => undo("bo-t1").status()
      else => rae.put("/inbox/muted/last{i}", "").status()
    }))

    expect statuses[..2] == [201, 204] and statuses[2..].sorted() == [204, 409]
    expect muted_by(rae).size == 100 and badge_of(rae) == 0
  })
}

test "an unmute that races with a joining undo leaves nothing hushed" {
  with_server(() => {
    _ = define_like()
    rae = reader("rae")
    for thing in ["cat", "dog"] { mute_for(rae, thing) }
    _ = [act("ann", "cat"), act("bo", "cat"), act("ann", "dog")]
    _ = simulate(only: [], () => tasks.map_index(2, i => match i {
      0 => expect undo("bo-cat").status() == 204
      else => unmute_for(rae, "cat")
    }))

    expect sentences(rae) == ["ANN liked 2 of your photos"] and badge_of(rae) == 1
  })
}

test "whatever fails, an acknowledged mute or unmute is kept, and the badge follows it" {
  with_hushed_bundle(rae => {
    (muted, unmuted) =
      simulate(() => (rae.put("/inbox/muted/owl", ""), rae.delete("/inbox/muted/cat")))
    power_loss()
    start([])
    things = muted_by(rae)
    if muted.end is :status(204) { expect things.has("owl") }
    if unmuted.end is :status(204) { expect not things.has("cat") }
    expect badge_of(rae) == if things.has("cat") { 0 } else { 1 }
  })
}

fn set_up_reader(name: Str) -> Customer {
  _ = define_like()
  for actor in ["ann", "bo"] {
    _ = act(actor, "{name}-cat", id: "{name}-{actor}", recipient: name)
  }

  _ = app().put("/readers/{name}/ties/ann", `{"closeness":1}`)
  Customer { people: [reader(name), app(), admin()] }
}

// This sends thousands of generated requests, and fails if one causes a panic or gets a 500.
test "no sequence of requests breaks a rule" (seed: request_search.Seed) {
  request_search.run(with_server, seed, set_up_reader)
}
