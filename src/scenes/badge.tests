// The badge, and marking an inbox as seen.
import server/scenarios
import /src/main { with_server }
import ./helpers { act, badge_of, define_like, reader, see_all, see_through, undo }

with scenarios

test "the badge counts unseen bundles, and a new action lights a seen one" {
  with_server(() => {
    _ = define_like()
    (rae, sam) = (reader("rae"), reader("sam"))
    _ = [act("ann", "cat"), act("bo", "cat"), act("cy", "dog")]
    _ = act("ann", "cat", id: "1", recipient: "sam")
    expect badge_of(rae) == 2 and badge_of(sam) == 1
    see_all(rae)
    expect act("bo", "cat").status() == 200
    expect badge_of(rae) == 0 and badge_of(sam) == 1
    _ = act("di", "cat")
    page = rae.get("/inbox")
    expect page.int_at("badge") == 1
    expect page.json_at("bundles.0.unseen") == "true"
      and page.json_at("bundles.1.unseen") == "false"
  })
}

test "an undo never lights the badge, and can put it out" {
  with_server(() => {
    _ = define_like()
    rae = reader("rae")
    _ = [act("ann", "cat"), act("bo", "cat"), act("cy", "dog")]
    see_all(rae)
    seen = rae.get("/inbox").json_at("bundles")
    _ = [act("di", "cat"), undo("di-cat")]
    expect badge_of(rae) == 0 and rae.get("/inbox").json_at("bundles") == seen

    // The first of these undos makes a new bundle, for Ann alone.
    for (actor, target) in [("bo", "cat"), ("ann", "cat"), ("cy", "dog")] {
      expect undo("{actor}-{target}").status() == 204 and badge_of(rae) == 0
    }
  })
}

test "a mark covers only what had arrived, and never goes back" {
  with_server(() => {
    _ = define_like()
    rae = reader("rae")
    _ = act("ann", "cat")
    mark = rae.get("/inbox").int_at("mark")
    _ = act("bo", "dog")
    expect see_through(rae, mark).int_at("badge") == 1
    expect see_through(rae, mark + 2).text_at("error") == "unknown_mark"
    expect see_through(rae, -1).status() == 400
    see_all(rae)
    expect see_through(rae, mark).int_at("badge") == 0
  })
}

test "a like that arrives between two pages is on neither, so it stays unseen" {
  with_server(() => {
    _ = define_like("separate")
    rae = reader("rae")
    for target in ["cat", "dog"] { _ = act("ann", target) }
    first = rae.get("/inbox?limit=1")
    _ = act("bo", "owl")
    second = rae.get("/inbox?from={first.text_at("next")}")
    expect second.int_at("bundles.size") == 1
      and second.text_at("bundles.0.text") == "ANN liked CAT"
    expect see_through(rae, second.int_at("mark")).int_at("badge") == 1
  })
}
