// Requests at the same time, and requests that meet crashes and disk faults.
import tasks
import server/scenarios { power_loss, start }
import /src/main { with_server }
import ./helpers {
  act, app, badge_of, bundle_of, define_like, fields, lisbon, mute_for, muted_by, reader,
  see_through, sentences, things_in, things_on, undo, unmute_for,
}

with scenarios

test "likes, a retry and an undo at the same time come out the same in any order" {
  with_server(() => {
    _ = define_like()
    rae = reader("rae")
    _ = [act("ann", "cat"), act("bo", "cat")]
    statuses = simulate(only: [], () => tasks.map_index(4, i => match i {
      0 | 1 => act("cy", "cat").status()
      else => undo("bo-cat").status()
    }))

    expect statuses.sorted() == [200, 201, 204, 404]
    expect sentences(rae) == ["CY and ANN liked CAT"]
  })
}

test "a like that arrives while the reader looks is either shown or left unseen" {
  with_server(() => {
    _ = define_like()
    rae = reader("rae")
    _ = act("ann", "cat")
    (page, _) = simulate(
      only: [],
      () => tasks.all(
        () => {
          shown = rae.get("/inbox")
          _ = see_through(rae, shown.int_at("mark"))
          shown
        },
        () => act("bo", "cat"),
      ),
    )

    expect badge_of(rae) == if page.int_at("bundles.0.people") == 2 { 0 } else { 1 }
  })
}

test "whatever fails, what was acknowledged is kept, and a retry counts once" {
  with_server(() => {
    _ = define_like()
    rae = reader("rae")
    _ = [act("ann", "cat"), act("ann", "dog"), act("bo", "dog")]
    (seen, liked, unliked) = simulate(() => (see_through(rae, 3), act("cy", "cat"), undo("bo-dog")))

    if liked.end is :status(201) { expect bundle_of("cy-cat") == "1~~cat" }
    if unliked.end is :status(204) { expect bundle_of("ann-dog") == "1~ann~" }

    // A client that got no reply can't tell what was saved, so it tries again.
    _ = [act("cy", "cat"), undo("bo-dog")]
    if seen.end is not :status(200) { _ = see_through(rae, 3) }
    power_loss()
    start([])
    expect sentences(rae) == ["CY and ANN liked CAT", "ANN liked DOG"]
    expect badge_of(rae) == 1
  })
}

test "an album's company may come and go at the same time, in any order" {
  with_server(() => {
    _ = define_like(collections: true)
    rae = reader("rae")
    for (actor, target) in [("ann", "p1"), ("ann", "p2"), ("bo", "p1")] {
      expect act(actor, target, lisbon).status() == 201
    }

    _ = simulate(only: [], () => tasks.map_index(3, i => match i {
      0 => expect undo("bo-p1").status() == 204
      1 => expect act("cy", "p2", lisbon).status() == 201
      else => expect fields(rae, "things") == ["2"]
    }))

    expect sentences(rae) == ["CY and ANN liked 2 of your photos in Lisbon"]
    expect things_on(things_in(rae)) == [("p2", 2), ("p1", 1)]
  })
}

test "whatever fails, an album's likes move all together or not at all" {
  with_server(() => {
    _ = define_like(collections: true)
    rae = reader("rae")
    _ = act("ann", "cat")
    for target in ["p1", "p2"] { expect act("ann", target, lisbon).status() == 201 }
    liked = simulate(() => act("bo", "p1", lisbon))
    power_loss()
    start([])
    if app().get("/actions/bo-p1").status() == 200 {
      expect sentences(rae) == ["BO and ANN liked 2 of your photos in Lisbon", "ANN liked CAT"]
      expect things_on(things_in(rae)) == [("p1", 2), ("p2", 1)]
    } else {
      expect liked.end is not :status(201) and sentences(rae) == ["ANN liked 3 of your photos"]
      expect things_on(things_in(rae)) == [("p2", 1), ("p1", 1), ("cat", 1)]
    }
  })
}

test "mutes, a like and an undo at the same time keep to the limit, and light no badge" {
  set_time_limit(120s)
  with_server(() => {
    _ = define_like()
    rae = reader("rae")
    for i in 1..=99 { mute_for(rae, "t{i}") }
    _ = [act("ann", "t1"), act("bo", "t1"), act("ann", "t2")]
    statuses = simulate(only: [], () => tasks.map_index(4, i => match i {
      0 => act("cy", "t1").status()
      1 => undo("bo-t1").status()
      else => rae.put("/inbox/muted/last{i}", "").status()
    }))

    expect statuses[..2] == [201, 204] and statuses[2..].sorted() == [204, 409]
    expect muted_by(rae).size == 100 and badge_of(rae) == 0
  })
}

test "an unmute that races with a joining undo leaves nothing hushed" {
  with_server(() => {
    _ = define_like()
    rae = reader("rae")
    for thing in ["cat", "dog"] { mute_for(rae, thing) }
    _ = [act("ann", "cat"), act("bo", "cat"), act("ann", "dog")]
    _ = simulate(only: [], () => tasks.map_index(2, i => match i {
      0 => expect undo("bo-cat").status() == 204
      else => unmute_for(rae, "cat")
    }))

    expect sentences(rae) == ["ANN liked 2 of your photos"] and badge_of(rae) == 1
  })
}
