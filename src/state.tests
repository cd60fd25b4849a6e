// These tests break each rule in `State.rules` on purpose. The routes never do, so nothing else
// would notice if a rule were weakened or removed.

import ./bundling

const like = Verb { grouping: :either, window_seconds: 60, phrase: "liked", things: "photos" }

// The rule that this edit breaks first, if any.
fn broken_rule(before: State, role: Role, make_edit: fn(edit State)) -> Text? {
  var after = copy before
  var tx = saved_state.fake_tx(role.account("rae"), Moment.epoch(), role.number)
  make_edit(edit after)
  saved_state.run_rules(before, after, edit tx)
  tx.broken_rule.map(broken => "{broken.text()}")
}

test "a verb is never removed" {
  var before = State {}
  before.verbs.put("like", like)
  expect broken_rule(before, :administrator, state => state.verbs.put("love", like)) is none
  expect broken_rule(before, :administrator, state => state.verbs.remove("like"))
    == "a verb is never removed"
}

test "only an administrator defines verbs" {
  expect broken_rule(State {}, :application, state => state.verbs.put("like", like))
    == "only an administrator defines verbs"
}

fn named(id: Str) -> Named { Named { id, name: id } }

fn with_verb() -> State {
  var state = State {}
  state.verbs.put("like", like)
  state
}

fn submit_like(edit state: State, actor: Str, target: Str) {
  action = Action { recipient: "rae", actor: named(actor), verb: "like", target: named(target) }
  expect bundling.submit(edit state, "{actor}-{target}", action, Moment.epoch()) is :added
}

test "only the application submits and undoes" {
  expect broken_rule(with_verb(), :application, state => submit_like(edit state, "ann", "cat"))
    is none
  expect broken_rule(with_verb(), :administrator, state => submit_like(edit state, "ann", "cat"))
    == "only the application submits and undoes"
}

test "a change with no caller isn't the application's" {
  var after = with_verb(), tx = saved_state.fake_tx("", Moment.epoch(), 0)
  submit_like(edit after, "ann", "cat")
  saved_state.run_rules(with_verb(), after, edit tx)
  expect tx.broken_rule.map(broken => "{broken.text()}")
    == "only the application submits and undoes"
}

const cat = Topic { reader: "rae", round: 1, target: "cat" }
const cat_bundle = BundleKey { reader: "rae", round: 1, actor: several, target: "cat" }

// Ann and Bo have liked the cat, so they're in `cat_bundle`.
fn with_two_likes() -> State {
  var state = with_verb()
  for actor in ["ann", "bo"] { submit_like(edit state, actor, "cat") }
  state
}

test "an entry counts its standing actions" {
  rule = "an entry counts its standing actions"
  expect broken_rule(with_two_likes(), :application, state => state.actions.remove("bo-cat"))
    == rule
  expect broken_rule(with_two_likes(), :application, state => state.entries.remove((cat, "bo")))
    == rule
}

test "a bundle counts its entries and their actions" {
  bundle = each(
    none,
    some(Bundle { entries: 3, actions: 2, newest: 2 }),
    some(Bundle { entries: 2, actions: 3, newest: 2 }),
  )

  broken = broken_rule(with_two_likes(), :application, state => match bundle {
    none => state.bundles.remove(cat_bundle)
    some(wrong) => state.bundles.put(cat_bundle, wrong)
  })

  expect broken == "a bundle counts its entries and their actions"
}

test "a bundle is its recipient's, and has one actor or one topic" {
  wrong = each(
    BundleKey { ..cat_bundle, reader: "sam" },
    BundleKey { ..cat_bundle, round: 2 },
    BundleKey { ..cat_bundle, actor: "ann" },
    BundleKey { ..cat_bundle, target: "dog" },
    BundleKey { ..cat_bundle, target: several },
  )

  broken = broken_rule(with_two_likes(), :application, state => {
    state.bundles.put(wrong, state.bundle(cat_bundle))
    state.bundles.remove(cat_bundle)
    for actor in ["ann", "bo"] {
      _ = state.entries.update((cat, actor), entry => { entry.bundle = wrong })
    }
  })

  expect broken == "a bundle is its recipient's, and has one actor or one topic"
}

test "only the application issues and revokes tokens" {
  expect broken_rule(State {}, :reader, state => state.tokens.put("00", Token { reader: "rae" }))
    == "only the application issues and revokes tokens"
}

test "only a reader changes what they've muted" {
  rule = "only a reader changes what they've muted"
  var before = State {}
  before.mutes.put(("sam", "dog"), Mute {})
  expect broken_rule(before, :reader, state => state.mutes.put(("rae", "cat"), Mute {})) is none
  expect broken_rule(before, :reader, state => state.mutes.put(("sam", "cat"), Mute {})) == rule
  expect broken_rule(before, :reader, state => state.mutes.remove(("sam", "dog"))) == rule
  expect broken_rule(before, :application, state => state.mutes.put(("rae", "cat"), Mute {}))
    == rule
}

test "a tie counts its reader's standing actions" {
  expect broken_rule(with_two_likes(), :application, state => state.ties.remove(("ann", "rae")))
    == "a tie counts its reader's standing actions"
}

// Rae has seen both likes.
fn with_seen_likes() -> State {
  var state = with_two_likes()
  state.inboxes.put("rae", Inbox { last_number: 2, seen_through: 2 })
  state
}

test "an inbox's numbers never go back" {
  rule = "an inbox's numbers never go back"
  unseen = Inbox { last_number: 2, seen_through: 1 }
  expect broken_rule(with_seen_likes(), :reader, state => state.inboxes.put("rae", unseen)) == rule
  expect broken_rule(with_two_likes(), :reader, state => state.inboxes.remove("rae")) == rule
}

test "an action arrives unseen, and is never edited" {
  rule = "an action arrives unseen, and is never edited"
  arrives_seen = broken_rule(with_two_likes(), :application, state => {
    submit_like(edit state, "cy", "cat")
    state.inboxes.put("rae", Inbox { last_number: 3, seen_through: 3 })
  })

  edited = broken_rule(with_two_likes(), :application, state => {
    _ = state.actions.update("bo-cat", standing => { standing.number = 9 })
  })

  expect arrives_seen == rule and edited == rule
}

test "only its reader marks an inbox as seen" {
  seen = Inbox { last_number: 2, seen_through: 2 }
  rule = "only its reader marks an inbox as seen"
  expect broken_rule(with_two_likes(), :reader, state => state.inboxes.put("rae", seen)) is none
  expect broken_rule(with_two_likes(), :reader, state => state.inboxes.put("sam", seen)) == rule
  expect broken_rule(with_two_likes(), :application, state => state.inboxes.put("rae", seen))
    == rule
}

test "an undo never raises the badge" {
  broken = broken_rule(with_seen_likes(), :application, state => {
    expect bundling.undo(edit state, "bo-cat")
    _ = state.bundles.update(state.entry((cat, "ann")).bundle, bundle => { bundle.newest = 3 })
  })

  expect broken == "an undo never raises the badge"
}

test "the rise that's checked is the badge's own, with or without labels" {
  var before = with_verb()
  for (actor, target) in [("ann", "dog"), ("ann", "cat"), ("bo", "cat"), ("cy", "owl")] {
    submit_like(edit before, actor, target)
  }

  before.mutes.put(("rae", each("cat", "dog", "owl")), Mute {})
  before.inboxes.put("rae", Inbox { last_number: 4, seen_through: each(0..=4) })
  for key in before.bundles.all().keys() {
    if each(true, false) {
      _ = before.bundles.update(key, bundle => { bundle.label = none })
    }
  }

  var after = copy before
  if not bundling.undo(edit after, each("ann-dog", "bo-cat", "cy-owl", "none")) {
    submit_like(edit after, "di", "dog")
  }

  expect badge.rise(before, after, "rae") == badge.count(after, "rae") - badge.count(before, "rae")
}
