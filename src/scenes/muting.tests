// Muted things, and hushed notifications.
import server/scenarios { kill, move_clock, power_loss, start, TestClient }
import /src/main { with_server }
import ./helpers {
  act, admin, badge_of, define_like, fields, lisbon, mute_for, muted_by, reader, see_all,
  see_through, sentences, things_in, things_on, undo, unmute_for, verb_json,
}

with scenarios

// Rae has seen that Ann liked the dog. Then Ann's like of the muted cat joins that one.
fn with_hushed_bundle(scene: fn(TestClient)) {
  with_server(() => {
    _ = define_like(collections: true)
    rae = reader("rae")
    _ = act("ann", "dog")
    see_all(rae)
    mute_for(rae, "cat")
    _ = [act("bo", "cat"), act("ann", "cat")]
    expect sentences(rae) == ["ANN and BO liked CAT", "ANN liked DOG"] and badge_of(rae) == 0
    expect undo("bo-cat").status() == 204
    scene(rae)
  })
}

test "a muted photo's likes are still shown, and count toward the badge once it's unmuted" {
  with_server(() => {
    _ = define_like(collections: true)
    rae = reader("rae")
    for actor in ["ann", "bo"] { _ = act(actor, "cat") }
    expect sentences(rae) == ["BO and ANN liked CAT"]
    expect fields(rae, "muted") == ["false"] and badge_of(rae) == 1

    mute_for(rae, "cat")
    expect fields(rae, "muted") == ["true"] and fields(rae, "unseen") == ["true"]
    expect rae.get("/inbox").int_at("badge") == 0 and badge_of(rae) == 0

    _ = [act("cy", "dog"), act("di", "cat")]
    expect sentences(rae) == ["DI, BO and ANN liked CAT", "CY liked DOG"]
    expect fields(rae, "muted") == ["true", "false"] and badge_of(rae) == 1
    unmute_for(rae, "cat")
    expect badge_of(rae) == 2
  })
}

test "a photo can be muted before it's liked, and its likes can be seen meanwhile" {
  with_server(() => {
    _ = define_like(collections: true)
    rae = reader("rae")
    mute_for(rae, "cat")
    _ = act("ann", "cat")
    expect sentences(rae) == ["ANN liked CAT"] and badge_of(rae) == 0
    expect fields(rae, "muted") == ["true"] and fields(rae, "unseen") == ["true"]
    _ = act("bo", "cat")
    expect badge_of(rae) == 0

    _ = see_through(rae, 2)
    unmute_for(rae, "cat")
    expect sentences(rae) == ["BO and ANN liked CAT"] and badge_of(rae) == 0
    expect fields(rae, "muted") == ["false"] and fields(rae, "unseen") == ["false"]
    _ = act("cy", "cat")
    expect badge_of(rae) == 1
  })
}

test "a mute covers every verb and round" {
  with_server(() => {
    _ = define_like(collections: true)
    _ = admin().put("/verbs/reply", verb_json("separate", "replied to", "posts", 86_400))
    rae = reader("rae")
    mute_for(rae, "cat")
    _ = [act("ann", "cat", id: "a1", verb: "reply"), act("bo", "cat", id: "a2", verb: "reply")]
    _ = [act("cy", "cat"), act("di", "dog", id: "a3", verb: "reply")]
    expect sentences(rae)
      == ["DI replied to DOG", "CY liked CAT", "BO replied to CAT", "ANN replied to CAT"]
    expect fields(rae, "unseen") == ["true", "true", "true", "true"]
    expect fields(rae, "muted") == ["false", "true", "true", "true"] and badge_of(rae) == 1
    expect see_through(rae, 1).int_at("badge") == 1
    unmute_for(rae, "cat")
    expect badge_of(rae) == 3

    mute_for(rae, "cat")
    move_clock(24h)
    expect act("ed", "cat").text_at("bundle") == "5~ed~" and badge_of(rae) == 1
  })
}

test "an album's notification is muted only while it's about one muted photo" {
  with_server(() => {
    _ = define_like(collections: true)
    rae = reader("rae")
    for thing in ["p1", "lisbon"] { mute_for(rae, thing) }
    for actor in ["ann", "bo"] { expect act(actor, "p1", lisbon).status() == 201 }
    expect sentences(rae) == ["BO and ANN liked P1"]
    expect fields(rae, "muted") == ["true"] and badge_of(rae) == 0

    expect act("cy", "p2", lisbon).status() == 201
    expect sentences(rae) == ["CY, BO and ANN liked 2 of your photos in Lisbon"]
    expect fields(rae, "muted") == ["false"] and badge_of(rae) == 1
    things = things_in(rae)
    expect things_on(things) == [("p2", 1), ("p1", 2)]
    expect [0, 1].map(i => things.json_at("things.{i}.unseen")) == ["true", "true"]

    _ = undo("cy-p2")
    expect fields(rae, "muted") == ["true"] and badge_of(rae) == 0
  })
}

test "a reader's mutes are their own, are listed in byte order, and survive a crash" {
  with_server(() => {
    _ = define_like(collections: true)
    (rae, sam) = (reader("rae"), reader("sam"))
    _ = [act("ann", "cat"), act("ann", "cat", recipient: "sam")]
    for thing in ["dog", "cat", "Owl"] { mute_for(rae, thing) }
    unmute_for(sam, "cat")
    for _ in 0..2 {
      expect rae.get("/inbox/muted").body == `{"things":["Owl","cat","dog"]}`
      expect muted_by(sam).is_empty() and muted_by(reader("ra")).is_empty()
      expect badge_of(rae) == 0 and fields(rae, "muted") == ["true"]
      expect badge_of(sam) == 1 and fields(sam, "muted") == ["false"]
      power_loss()
      start([])
    }
  })
}

test "a reader may have 100 things muted" {
  with_server(() => {
    rae = reader("rae")
    for i in 1..=100 { mute_for(rae, "t{i}") }
    expect rae.put("/inbox/muted/t101", "").status() == 409
    expect muted_by(rae) == List.filled_by<Text>(100, i => "t{i + 1}").sorted()
    mute_for(reader("ra"), "t101")

    mute_for(rae, "t1")
    unmute_for(rae, "t500")
    expect muted_by(rae).size == 100
    unmute_for(rae, "t1")
    mute_for(rae, "t101")
  })
}

test "only a valid id can be muted or unmuted" {
  with_server(() => {
    rae = reader("rae")
    for thing in [".a", "a~b", "a".repeat(201)] {
      expect rae.put("/inbox/muted/{thing}", "").status() == 404
      expect rae.delete("/inbox/muted/{thing}").status() == 404
    }

    mute_for(rae, "a".repeat(200))
  })
}

test "an undo that joins a muted notification to another doesn't light the badge" {
  with_hushed_bundle(rae => {
    kill()
    start([])
    expect sentences(rae) == ["ANN liked 2 of your photos"] and badge_of(rae) == 0
    expect fields(rae, "unseen") == ["true"] and fields(rae, "muted") == ["false"]
    mute_for(rae, "dog")
    unmute_for(rae, "dog")
    _ = [act("cy", "cat"), undo("cy-cat")]
    expect badge_of(rae) == 0
  })
}

test "a hushed notification counts again once it has news, or its thing is unmuted" {
  has_news = each(true, false)
  with_hushed_bundle(rae => {
    if has_news { _ = act("ann", "owl") } else { unmute_for(rae, "cat") }
    expect badge_of(rae) == 1
    for thing in ["cat", "dog", "owl"] { mute_for(rae, thing) }
    expect badge_of(rae) == 1
  })
}

test "whatever fails, an acknowledged mute or unmute is kept, and the badge follows it" {
  with_hushed_bundle(rae => {
    (muted, unmuted) =
      simulate(() => (rae.put("/inbox/muted/owl", ""), rae.delete("/inbox/muted/cat")))
    power_loss()
    start([])
    things = muted_by(rae)
    if muted.end is :status(204) { expect things.has("owl") }
    if unmuted.end is :status(204) { expect not things.has("cat") }
    expect badge_of(rae) == if things.has("cat") { 0 } else { 1 }
  })
}
