// Likes in albums, under a verb that allows collections.
import server/scenarios { anonymous }
import /src/main { with_server }
import ./helpers {
  act, admin, app, badge_of, bundle_path, define_like, fields, lines_on, lisbon, porto, reader,
  reply_verb, see_all, sentences, set_closeness, things_in, things_on, undo, Album,
}

with scenarios

test "two people's likes of a whole album are one notification" {
  with_server(() => {
    _ = define_like(collections: true)
    rae = reader("rae")
    for i in 1..=30 { expect act("ann", "p{i}", lisbon).status() == 201 }
    expect sentences(rae) == ["ANN liked 30 of your photos in Lisbon"]
    for i in 1..=30 { expect act("bo", "p{i}", lisbon).status() == 201 }
    expect sentences(rae) == ["BO and ANN liked 30 of your photos in Lisbon"] and badge_of(rae) == 1
    expect ["people", "things", "actions", "target", "collection"].flat_map(
      name => fields(rae, name)
    ) == ["2", "30", "60", "null", lisbon.json()]
    expect rae.get("{bundle_path(rae)}?limit=100").int_at("entries.size") == 60

    first = things_in(rae)
    second = rae.get("{bundle_path(rae)}/things?from={first.text_at("next")}")
    expect things_on(first) == List.filled_by(20, i => ("p{30 - i}", 2))
    expect things_on(second) == List.filled_by(10, i => ("p{10 - i}", 2))
    expect second.json_at("next") == "null"
  })
}

test "a lone person's likes in an album leave their bundle for company, and go back" {
  with_server(() => {
    _ = define_like(collections: true)
    rae = reader("rae")
    for target in ["p1", "p2"] { expect act("ann", target, lisbon).status() == 201 }
    _ = act("ann", "cat")
    expect sentences(rae) == ["ANN liked 3 of your photos"]
      and fields(rae, "collection") == ["null"]
    see_all(rae)

    expect act("bo", "p3", lisbon).status() == 201
    expect sentences(rae) == ["BO and ANN liked 3 of your photos in Lisbon", "ANN liked CAT"]
    expect fields(rae, "unseen") == ["true", "false"] and badge_of(rae) == 1
    things = things_in(rae)
    expect things_on(things) == [("p3", 1), ("p2", 1), ("p1", 1)]
    expect [0, 1, 2].map(i => things.json_at("things.{i}.unseen")) == ["true", "false", "false"]

    album = bundle_path(rae)
    _ = undo("bo-p3")
    expect sentences(rae) == ["ANN liked 3 of your photos"] and badge_of(rae) == 0
    expect rae.get(album).status() == 404 and rae.get("{album}/things").status() == 404
  })
}

test "a lone person's likes in several albums come in pages, by their own cursors alone" {
  with_server(() => {
    _ = define_like(collections: true)
    rae = reader("rae")
    for i in 1..=4 {
      expect act("ann", "p{i}", if i % 2 == 0 { lisbon } else { porto }).status() == 201
    }

    _ = [act("ann", "cat"), act("ann", "p1", lisbon, id: "again")]
    for target in ["dog", "owl"] { _ = act("bo", target) }
    (lines, things) = (bundle_path(rae, 1), "{bundle_path(rae, 1)}/things")
    first = rae.get("{things}?limit=2")
    expect things_on(first) == [("p1", 1), ("cat", 1)]
    rest = rae.get("{things}?from={first.text_at("next")}")
    expect things_on(rest) == [("p4", 1), ("p3", 1), ("p2", 1)] and rest.json_at("next") == "null"

    others = [lines, "{bundle_path(rae, 0)}/things", "/inbox"]
    for cursor in others.map(path => rae.get("{path}?limit=1").text_at("next")) + ["3", "3.", "x"] {
      expect rae.get("{things}?limit=2&from={cursor}").body == first.body
    }
  })
}

test "a lone person's lines are as new as their newest standing likes, in any album" {
  with_server(() => {
    _ = define_like(collections: true)
    rae = reader("rae")
    expect act("ann", "p1", lisbon).status() == 201
    expect act("ann", "p2", porto).status() == 201
    _ = act("ann", "cat")
    _ = [act("ann", "p1", lisbon, id: "again"), act("ann", "p1", porto, id: "moved")]
    expect sentences(rae) == ["ANN liked 3 of your photos"] and fields(rae, "actions") == ["5"]

    first = rae.get("{bundle_path(rae)}?limit=2")
    expect lines_on(first) == [("p1", porto.json(), 1), ("p1", lisbon.json(), 2)]
    second = rae.get("{bundle_path(rae)}?limit=2&from={first.text_at("next")}")
    expect lines_on(second) == [("cat", "null", 1), ("p2", porto.json(), 1)]
    expect second.json_at("next") == "null"
    expect things_on(things_in(rae)) == [("p1", 1), ("cat", 1), ("p2", 1)]

    expect undo("again").status() == 204
    expect lines_on(rae.get(bundle_path(rae))) == [
      ("p1", porto.json(), 1),
      ("cat", "null", 1),
      ("p2", porto.json(), 1),
      ("p1", lisbon.json(), 1),
    ]
    expect things_on(things_in(rae)) == [("p1", 1), ("cat", 1), ("p2", 1)]
  })
}

test "a photo in two albums is counted where its likes stand, as those are undone" {
  with_server(() => {
    _ = define_like(collections: true)
    rae = reader("rae")
    for target in ["p1", "p2"] { expect act("ann", target, lisbon).status() == 201 }
    _ = act("ann", "p2", porto, id: "moved")
    expect act("ann", "p3", porto).status() == 201
    expect act("bo", "p9", lisbon).status() == 201
    shared = "BO and ANN liked 3 of your photos in Lisbon"
    expect sentences(rae) == [shared, "ANN liked 2 of your photos in Porto"]

    _ = undo("moved")
    expect sentences(rae) == [shared, "ANN liked P3"]
    _ = undo("bo-p9")
    expect sentences(rae) == ["ANN liked 3 of your photos"]
    expect fields(rae, "collection") == ["null"]
    _ = undo("ann-p3")
    expect sentences(rae) == ["ANN liked 2 of your photos in Lisbon"]
  })
}

test "an album's bundle names each person once, and has its newest action's name for the album" {
  with_server(() => {
    _ = define_like(collections: true)
    rae = reader("rae")
    for actor in ["ann", "bo"] { expect act(actor, "p1", lisbon).status() == 201 }
    expect sentences(rae) == ["BO and ANN liked P1"]
    expect fields(rae, "target.id") == [`"p1"`] and fields(rae, "collection") == [lisbon.json()]

    expect act("cy", "p2", lisbon).status() == 201
    expect act("di", "p1", lisbon).status() == 201
    expect act("ann", "p2", Album { id: "lisbon", name: "Lisbon 2027" }).status() == 201
    expect sentences(rae) == ["ANN, DI and 2 others liked 2 of your photos in Lisbon 2027"]
    expect fields(rae, "people") == ["4"] and fields(rae, "actions") == ["5"]
    expect things_on(things_in(rae)) == [("p2", 2), ("p1", 3)]

    _ = [set_closeness("bo", 90), undo("ann-p2")]
    expect sentences(rae) == ["BO, DI and 2 others liked 2 of your photos in Lisbon"]
    expect things_on(things_in(rae)) == [("p1", 3), ("p2", 1)]
  })
}

test "each like of a moved photo goes by its own album, and an album isn't a thing with its id" {
  with_server(() => {
    _ = define_like(collections: true)
    rae = reader("rae")
    _ = [act("ann", "p1", lisbon, id: "a1"), act("ann", "p1", porto, id: "a2")]
    expect sentences(rae) == ["ANN liked P1"]
    expect ["things", "actions", "collection"].flat_map(name => fields(rae, name))
      == ["1", "2", "null"]
    lines = rae.get(bundle_path(rae))
    expect lines.int_at("entries.size") == 2
    expect [0, 1].map(i => lines.json_at("entries.{i}.collection")) == [porto.json(), lisbon.json()]
    expect things_on(things_in(rae)) == [("p1", 1)]

    expect act("bo", "p1", porto).status() == 201
    expect sentences(rae) == ["BO and ANN liked P1", "ANN liked P1"]
    expect fields(rae, "collection") == [porto.json(), lisbon.json()]

    _ = act("cy", "porto")
    expect sentences(rae) == ["CY liked PORTO", "BO and ANN liked P1", "ANN liked P1"]
    expect badge_of(rae) == 3
  })
}

test "an inbox ignores collections until the verb allows them" {
  with_server(() => {
    _ = admin().put("/verbs/reply", reply_verb)
    rae = reader("rae")
    _ = [
      act("ann", "p1", lisbon, id: "a1", verb: "reply"),
      act("bo", "p2", lisbon, id: "a2", verb: "reply"),
    ]
    expect sentences(rae) == ["BO replied to P2", "ANN replied to P1"]
    expect fields(rae, "collection") == ["null", "null"]
    expect rae.get(bundle_path(rae)).json_at("entries.0.collection") == "null"
    for id in ["a1", "a2"] {
      expect app().get("/actions/{id}").json_at("action.collection") == lisbon.json()
    }

    before = rae.get("/inbox")
    _ = admin().put("/verbs/reply", reply_verb.replace("}", `,"collections":true}`))
    _ = [
      act("ann", "p3", lisbon, id: "a3", verb: "reply"),
      act("ann", "p4", lisbon, id: "a4", verb: "reply"),
    ]
    after = rae.get("/inbox")
    expect after.int_at("bundles.size") == 3
    expect after.text_at("bundles.0.text") == "ANN replied to 2 of your photos in Lisbon"
    for i in 0..2 {
      expect after.json_at("bundles.{i + 1}") == before.json_at("bundles.{i}")
    }
  })
}

test "a repeat doesn't rename an album, and only its reader may list its things" {
  with_server(() => {
    _ = define_like(collections: true)
    rae = reader("rae")
    _ = act("ann", "p1", lisbon, id: "a1")
    expect act("ann", "p1", Album { id: "lisbon", name: "Lisboa" }, id: "a1").status() == 200
    expect fields(rae, "collection") == [lisbon.json()]

    path = "{bundle_path(rae)}/things"
    expect [rae, reader("sam"), app(), anonymous()].map(client => client.get(path).status())
      == [200, 404, 403, 401]
  })
}
