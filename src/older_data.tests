// Takes labels and tallies away, and checks what's shown meanwhile and what that costs.
// scenes/older_data.tests starts the server on data that older releases really wrote.
import random
import tasks
import server/saved_state
import ./badge
import ./bundling { undo }
import ./inbox
import ./model/model { moment }
import ./model/world { busy_step, submit_like, Rule, World }
import ./muting

fn drop_labels(edit state: State) {
  for key in state.bundles.all().keys() {
    _ = state.bundles.update(key, bundle => { bundle.label = none })
  }
}

// Stores each personal bundle's things in place of its tally, as older releases did.
fn drop_tallies(edit state: State) {
  for key in state.lines.all().keys() {
    bundle = state.entry((key.0, key.2)).bundle
    state.things.put(
      (bundle, key.1),
      state.things.get((key.0.crowd(), key.1)) else panic("it has a line"),
    )
    _ = state.bundles.update(bundle, row => { row.tally = none })
  }
}

// A list of a thousand keys doesn't fit in this.
fn in_little_memory<R: Copy + Owned>(work: concurrent fn() -> R) -> R {
  tasks.isolated(limits: tasks.Limits { memory: 50_000 }, work)
}

// A thousand fans have each liked the cat, one of a hundred photos, or a photo of their own.
fn world_of_fans(rule: Rule) -> World {
  var world = World.new(rule, 1), rng = random.new(Int(rule))
  for i in 0..1000 {
    thing = ["cat", "p{rng.below(100)}", "own{i}"][rng.below(3)]
    place: Text? = if rng.below(2) == 0 { "album{i}" } else { none }
    submit_like(edit world.state, "{i}", "fan{i}", thing, place)
  }

  world
}

test "bundles with no labels get the right ones, and agree with the model meanwhile" {
  set_time_limit(120s)
  rule = each(Rule.all)
  var world = World.new(rule, 4), rng = random.new(Int(rule))
  for _ in 0..100 {
    world.apply(busy_step(edit rng))
    var older = copy world
    drop_labels(edit older.state)
    step = busy_step(edit rng)
    world.apply(step)
    older.apply(step)
    loop {
      expect inbox.page(older.state, "rae", "", 100) == inbox.page(world.state, "rae", "", 100)
      if not add_labels(edit older.state, 2) { break }
    }

    older.expect_agreement()
  }
}

test "bundles with no tallies get the right ones, and agree with the model meanwhile" {
  set_time_limit(120s)
  var world = World.new(:either_with_collections, 4), rng = random.new(each(0..3))
  for _ in 0..60 {
    world.apply(world.fickle_step(edit rng))
    var older = copy world
    drop_tallies(edit older.state)
    loop {
      older.take_step(older.fickle_step(edit rng))
      if not add_tallies(edit older.state, 2) { break }
    }

    older.expect_agreement()
    expect older.state.things.all().keys().all(key => not key.0.is_personal())
  }
}

// Each fan has a bundle. Under `by_actor` its key doesn't name the cat, so the badge looks into it.
test "a mute doesn't make the badge need memory for each bundle that has no label" {
  (rule, unlabeled) = each((Rule.by_actor, 2000), (Rule.separate, 0))
  var state = World.new(rule, 1).state
  for i in 0..2000 { submit_like(edit state, "{i}", "fan{i}", "cat") }
  drop_labels(edit state)
  expect state.bundles.all_by(it => it.unlabeled).count() == unlabeled

  (thing, expected) = each(("dog", 2000), ("cat", 0))
  muting.mute(edit state, "rae", thing)
  expect in_little_memory(() => badge.count(state, "rae")) == expected
}

test "an inbox with no labels is read right in little memory, whatever is muted" {
  set_time_limit(120s)
  rule = each(Rule.all)
  var world = world_of_fans(rule), older = world_of_fans(rule)
  drop_labels(edit older.state)
  for thing in ["dog", "p7", "cat"] {
    muting.mute(edit world.state, "rae", thing)
    muting.mute(edit older.state, "rae", thing)
    expect in_little_memory(() => inbox.page(older.state, "rae", "", 1))
      == inbox.page(world.state, "rae", "", 1)
  }
}

// Other writes wait for an undo, so it mustn't take longer for each old bundle. The one that's
// added here has no entries, so whatever looks into it panics.
test "an undo and its rules look into no other bundle, whatever is muted" {
  set_time_limit(120s)
  var older = world_of_fans(each(Rule.all))
  drop_labels(edit older.state)
  for thing in ["dog", "cat"] { muting.mute(edit older.state, "rae", thing) }
  trap = BundleKey { reader: "rae", round: 1, actor: "nobody", target: "" }
  older.state.bundles.put(trap, Bundle { entries: 1, actions: 1, newest: 1 })
  for i in 0..20 {
    before = copy older.state
    var tx = saved_state.fake_tx("application:", moment(0))
    expect undo(edit older.state, "{i}")
    saved_state.run_rules(before, older.state, edit tx)
    expect tx.broken_rule is none
  }
}

// Nothing can look into these bundles, since they have no entries.
test "the badge needs no label for a bundle whose key names its thing, however long that id is" {
  cat = "cat".pad_start(each(3, 20, 21, 200), '-')
  var state = State {}
  for (actor, thing) in [("ann", cat[..]), ("", cat), ("ann", cat.replace("t", "r"))] {
    key = BundleKey { reader: "rae", round: 1, actor, target: thing }
    state.bundles.put(key, Bundle { entries: 1, actions: 1, newest: state.bundles.size() + 1 })
  }

  muting.mute(edit state, "rae", cat)
  expect badge.count(state, "rae") == 1
}
