// Reading an inbox: its sentences, its pages, and whom a bundle names.
import server/scenarios
import /src/main { with_server }
import ./helpers {
  act, action_object, admin, app, badge_of, bundle_path, define_like, items, lisbon, porto, reader,
  see_all, sentences, set_closeness, things_on, undo, verb_json,
}

with scenarios

test "forty likes are one sentence" {
  with_server(() => {
    _ = define_like()
    for i in 1..=40 { _ = act("fan{i}", "cat") }
    page = reader("rae").get("/inbox")
    expect page.int_at("bundles.size") == 1
    expect page.text_at("bundles.0.text") == "FAN40, FAN39 and 38 others liked CAT"
    expect page.int_at("bundles.0.people") == 40 and page.int_at("bundles.0.things") == 1
    expect page.text_at("bundles.0.actors.1.id") == "fan39"
    expect page.text_at("bundles.0.target.id") == "cat"
  })
}

test "sentences are rewritten as actions come and go" {
  with_server(() => {
    _ = define_like()
    rae = reader("rae")
    for target in ["cat", "dog", "owl"] { _ = act("ann", target) }
    expect sentences(rae) == ["ANN liked 3 of your photos"]
    _ = act("bo", "cat")
    expect sentences(rae) == ["BO and ANN liked CAT", "ANN liked 2 of your photos"]
    _ = undo("ann-owl")
    expect sentences(rae) == ["BO and ANN liked CAT", "ANN liked DOG"]
    _ = undo("bo-cat")
    expect sentences(rae) == ["ANN liked 2 of your photos"]
    for target in ["cat", "dog"] { _ = undo("ann-{target}") }
    expect sentences(rae).is_empty()
  })
}

test "a person counts once, after liking again or replying twice" {
  with_server(() => {
    _ = define_like()
    _ = admin().put("/verbs/reply", verb_json("by_target", "replied to", "posts"))
    _ = [act("bo", "cat"), act("ann", "cat"), undo("ann-cat"), act("ann", "cat")]
    for id in 1..=2 { _ = act("ann", "cat", id: "{id}", verb: "reply") }

    rae = reader("rae")
    expect sentences(rae) == ["ANN replied to CAT", "ANN and BO liked CAT"]
    page = rae.get("/inbox")
    expect page.int_at("bundles.0.people") == 1 and page.int_at("bundles.0.actions") == 2
    expect page.int_at("bundles.1.people") == 2 and page.int_at("bundles.1.actions") == 2
    _ = undo("2")
    expect sentences(rae) == ["ANN replied to CAT", "ANN and BO liked CAT"]
  })
}

test "a sentence has the newest standing names, and the verb's present words" {
  with_server(() => {
    _ = define_like()
    rae = reader("rae")
    _ = act("ann", "cat")
    _ = app().put("/actions/1", action_object("bo", "cat").finish().replace("CAT", "Kitten"))
    expect sentences(rae) == ["BO and ANN liked Kitten"]
    _ = undo("1")
    _ = admin().put("/verbs/like", verb_json("either", "loved", "photos"))
    expect sentences(rae) == ["ANN loved CAT"]
  })
}

test "an inbox comes in pages, newest first" {
  with_server(() => {
    _ = define_like("separate")
    for target in ["cat", "dog", "owl"] { _ = act("ann", target) }
    rae = reader("rae")
    first = rae.get("/inbox?limit=2")
    expect first.int_at("bundles.size") == 2 and first.text_at("bundles.0.text") == "ANN liked OWL"
    second = rae.get("/inbox?limit=2&from={first.text_at("next")}")
    expect second.text_at("bundles.0.text") == "ANN liked CAT" and second.json_at("next") == "null"

    // What isn't one of her cursors gets the first page.
    place = first.text_at("next").trim_prefix("3.")
    for cursor in ["x", ".", "3", "3.x", place, "4.{place}", "-1.{place}"] {
      expect rae.get("/inbox?limit=2&from={cursor}").body == first.body
    }

    // Another reader gets nothing from Rae's cursor.
    expect reader("sam").get("/inbox?from={first.text_at("next")}").int_at("bundles.size") == 0
  })
}

test "a bundle that an undo moves down is met again, on a page with the first one's mark" {
  with_server(() => {
    _ = define_like(collections: true)
    rae = reader("rae")
    _ = [act("ann", "cat"), act("bo", "cat"), act("cy", "dog"), act("di", "cat")]
    first = rae.get("/inbox?limit=1")
    expect first.text_at("bundles.0.text") == "DI, BO and ANN liked CAT"
    _ = undo("di-cat")
    rest = rae.get("/inbox?from={first.text_at("next")}")
    expect items(rest, "bundles", at => rest.text_at("{at}.text"))
      == ["CY liked DOG", "BO and ANN liked CAT"]
    expect rest.int_at("mark") == 4 and rest.int_at("badge") == 2
  })
}

test "a bundle opens to show everyone in it, to its own reader" {
  with_server(() => {
    _ = define_like()
    rae = reader("rae")
    for actor in ["ann", "bo"] { _ = act(actor, "cat") }
    see_all(rae)
    _ = act("cy", "cat")
    path = "/inbox/bundles/{rae.get("/inbox").text_at("bundles.0.id")}"
    first = rae.get("{path}?limit=2")
    expect first.text_at("entries.0.actor.id") == "cy"
      and first.json_at("entries.0.unseen") == "true"
    expect first.text_at("entries.1.actor.id") == "bo"
      and first.json_at("entries.1.unseen") == "false"
    second = rae.get("{path}?from={first.text_at("next")}")
    expect second.int_at("entries.size") == 1 and second.text_at("entries.0.actor.id") == "ann"

    expect reader("sam").get(path).status() == 404
    for id in ["1~~dog", "x~~cat", "1~cat", "1~~cat~", "~~"] {
      expect rae.get("/inbox/bundles/{id}").status() == 404
    }
  })
}

test "a bundle lists its things, to its own reader" {
  with_server(() => {
    _ = define_like()
    rae = reader("rae")
    _ = [act("ann", "cat"), act("bo", "cat"), act("ann", "dog"), act("ann", "owl")]
    (spree, crowd) = ("{bundle_path(rae, 0)}/things", "{bundle_path(rae, 1)}/things")
    expect things_on(rae.get(crowd)) == [("cat", 2)] and rae.get(crowd).json_at("next") == "null"
    first = rae.get("{spree}?limit=1")
    expect things_on(first) == [("owl", 1)]
    expect things_on(rae.get("{spree}?from={first.text_at("next")}")) == [("dog", 1)]
    expect rae.get("{spree}?limit=1&from=x").body == first.body
    expect rae.get("{spree}?limit=101").status() == 400

    expect reader("sam").get(crowd).status() == 404
    for id in ["1~~dog", "x~~cat", "1~cat", "1~~cat~", "~~"] {
      expect rae.get("/inbox/bundles/{id}/things").status() == 404
    }
  })
}

// Clients hold these across an upgrade. The store's own depend on their index's name and key.
test "every kind of list gives the cursors that it always has" {
  with_server(() => {
    _ = define_like()
    _ = [act("ann", "cat"), act("ann", "dog"), define_like(collections: true)]
    for (actor, target) in [("ann", "p1"), ("bo", "p2")] {
      expect act(actor, target, lisbon).status() == 201
    }

    for target in ["p3", "p4"] { expect act("cy", target, porto).status() == 201 }
    rae = reader("rae")
    for (path, cursor) in [
      ("/inbox", "6.P2J1uKEGgHJhZQChA2N5AA"),
      ("/inbox/bundles/1~ann~", "isB-faECgHJhZQChAWRvZwBhbm4"),
      ("/inbox/bundles/1~ann~/things", "isB-faECgHJhZQChAWRvZwBhbm4"),
      ("/inbox/bundles/3~~.lisbon", "yCrBy6EEgHJhZQChAy5saXNib24AcDIAYm8"),
      ("/inbox/bundles/3~~.lisbon/things", "N1y0gaEEgHJhZQChAwAubGlzYm9uAHAy"),
      ("/inbox/bundles/3~cy~", "6.lines~rae~3~cy~"),
      ("/inbox/bundles/3~cy~/things", "6.things~rae~3~cy~"),
    ] {
      expect rae.get("{path}?limit=1").text_at("next") == cursor
    }
  })
}

test "the closest are named, then those whom the reader has acted on, and then the newest" {
  // With ten more, Rae has more ties than the bundle has people.
  other_ties = each(0, 10)
  with_server(() => {
    _ = define_like()
    rae = reader("rae")
    for i in 0..other_ties { _ = set_closeness("friend{i}", 100) }
    for actor in ["ann", "bo", "cy", "di", "ed"] { _ = act(actor, "cat") }
    see_all(rae)
    expect sentences(rae) == ["ED, DI and 3 others liked CAT"]

    // Bo has liked the cat, but it's Rae's own like that shows whom she knows.
    _ = act("rae", "hat", id: "1", recipient: "bo")
    expect sentences(rae) == ["BO, ED and 3 others liked CAT"]
    expect set_closeness("ann", 1).status() == 204
    expect sentences(rae) == ["ANN, BO and 3 others liked CAT"]
    _ = set_closeness("ed", 2)
    expect sentences(rae) == ["ED, ANN and 3 others liked CAT"]
    _ = [set_closeness("ann", 0), undo("1")]
    expect sentences(rae) == ["ED, DI and 3 others liked CAT"]
    expect badge_of(rae) == 0
    expect set_closeness("ann", 101).status() == 400
  })
}
