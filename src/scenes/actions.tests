// Submitting and undoing actions, and the bundles that they're put in.
import server/scenarios { move_clock }
import /src/main { with_server }
import ./helpers {
  act, action_object, app, bundle_of, define_like, fields, lisbon, porto, reader, sentences, undo,
  Album,
}

with scenarios

test "an action stands until it's undone" {
  with_server(() => {
    _ = define_like()
    expect act("ann", "cat").status() == 201
    expect app().get("/actions/ann-cat").text_at("action.actor.name") == "ANN"
    expect undo("ann-cat").status() == 204
    expect app().get("/actions/ann-cat").status() == 404
    expect undo("ann-cat").status() == 404
    expect act("ann", "cat").status() == 201
  })
}

test "an id can be sent again for the same action, but not for another" {
  with_server(() => {
    _ = define_like()
    first = act("ann", "cat")
    as_annie = action_object("ann", "cat").finish().replace("ANN", "Annie")
    renamed = app().put("/actions/ann-cat", as_annie)
    expect renamed.status() == 200 and renamed.body == first.body
    for other in [
      act("bo", "cat", id: "ann-cat"),
      act("ann", "dog", id: "ann-cat"),
      act("ann", "cat", verb: "reply"),
      act("ann", "cat", id: "ann-cat", recipient: "sam"),
    ] {
      expect other.text_at("error") == "id_taken"
    }
  })
}

test "an action needs a defined verb and plain ids" {
  with_server(() => {
    expect act("ann", "cat").text_at("error") == "unknown_verb"
    _ = define_like()
    for id in ["", "a/b", "a~b", "..", "a".repeat(201)] {
      expect act(id, "cat", id: "1").text_at("field") == "actor.id"
    }
  })
}

test "an action shows its collection if it was sent, and a repeat has to have the same one" {
  with_server(() => {
    _ = define_like()
    with_null = action_object("ann", "p1").raw("collection", "null").finish()
    first = act("ann", "p1", lisbon, id: "a1")
    expect first.status() == 201 and first.json_at("action.collection") == lisbon.json()
    expect act("ann", "p1", porto, id: "a1").status() == 409
    expect app().put("/actions/a1", with_null).status() == 409
    expect act("ann", "p1", id: "a1").status() == 409
    renamed = act("ann", "p1", Album { id: "lisbon", name: "Lisboa" }, id: "a1")
    expect renamed.status() == 200 and renamed.body == first.body
    expect app().get("/actions/a1").body == first.body

    expect app().put("/actions/a2", with_null).json_at("action")
      == action_object("ann", "p1").finish()
    expect act("ann", "p1", id: "a2").status() == 200
    expect act("ann", "p1", lisbon, id: "a2").status() == 409
  })
}

test "a collection has a target's limits" {
  with_server(() => {
    _ = define_like()
    for wrong in [
      Album { id: "lisbon", name: " " },
      Album { id: "lisbon", name: "n".repeat(1001) },
      Album { id: "a b", name: "Lisbon" },
      Album { id: ".lisbon", name: "Lisbon" },
      Album { id: "i".repeat(201), name: "Lisbon" },
    ] {
      expect act("ann", "p1", wrong, id: "a1").status() == 400
    }

    no_id = action_object("ann", "p1").raw("collection", `{"name":"Lisbon"}`).finish()
    expect app().put("/actions/a1", no_id).status() == 400

    longest = Album { id: "i".repeat(200), name: "n".repeat(1000) }
    expect act("ann", "p1", longest, id: "a1").status() == 201
  })
}

test "a like leaves its actor's bundle when a second person likes the same thing, and goes back" {
  with_server(() => {
    _ = define_like()
    for target in ["cat", "dog"] { expect act("ann", target).text_at("bundle") == "1~ann~" }
    expect act("bo", "cat").text_at("bundle") == "1~~cat"
    expect bundle_of("ann-cat") == "1~~cat" and bundle_of("ann-dog") == "1~ann~"
    _ = undo("bo-cat")
    expect bundle_of("ann-cat") == "1~ann~"
  })
}

test "actions are only grouped as their verb allows" {
  (grouping, expected) = each(
    ("by_target", ["1~~cat", "1~~dog", "1~~cat"]),
    ("by_actor", ["1~ann~", "1~ann~", "1~bo~"]),
    ("separate", ["1~ann~cat", "1~ann~dog", "1~bo~cat"]),
  )

  with_server(() => {
    _ = define_like(grouping)
    _ = [act("ann", "cat"), act("ann", "dog"), act("bo", "cat")]
    expect [bundle_of("ann-cat"), bundle_of("ann-dog"), bundle_of("bo-cat")] == expected
  })
}

test "the end of the window, or a new grouping, starts new bundles and leaves the old ones" {
  with_server(() => {
    _ = define_like()
    _ = act("ann", "cat")
    move_clock(59m)
    expect act("bo", "cat").text_at("bundle") == "1~~cat"
    move_clock(1m)
    expect act("cy", "cat").text_at("bundle") == "3~cy~"
    _ = define_like("separate")
    expect act("di", "cat").text_at("bundle") == "4~di~cat"
    _ = undo("bo-cat")
    expect bundle_of("ann-cat") == "1~ann~"
  })
}

test "a round goes on if its verb is changed and changed back" {
  with_server(() => {
    _ = [define_like(collections: true), act("ann", "cat"), define_like("separate")]
    _ = [define_like(collections: true), act("bo", "cat")]
    rae = reader("rae")
    expect sentences(rae) == ["BO and ANN liked CAT"] and fields(rae, "id") == [`"1~~cat"`]
  })
}

test "allowing collections starts a new round, and so does forbidding them" {
  with_server(() => {
    for (actor, collections, bundle) in [
      ("ann", false, "1~~cat"),
      ("bo", true, "2~~cat"),
      ("cy", true, "2~~cat"),
      ("di", false, "4~~cat"),
    ] {
      _ = define_like("by_target", collections)
      expect act(actor, "cat").text_at("bundle") == bundle
    }
  })
}
