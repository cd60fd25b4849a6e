// Counts the rows that an action or an undo edits. The scripts in test/ measure time and memory.
import random
import server/store
import ./bundling { undo }
import ./model/world { submit_like, Rule, World }
import ./state { State }

fn count_edits<K: store.SavedKey, V: Copy + Owned + Equal, By: store.Indexes<K, V>>(
  before: store.Table<K, V, store.InMemory, By>,
  after: store.Table<K, V, store.InMemory, By>,
) -> Int {
  var count = 0
  _ = after.all_changes(before, (_, _, _) => {
    count += 1
    true
  })

  count
}

// This names every table, so that a new one can't be left out.
fn rows_edited(before: State, after: State) -> Int {
  State { verbs, inboxes, rounds, actions, entries, bundles, lines, things, ties, mutes, tokens } =
    after

  count_edits(before.verbs, verbs)
    + count_edits(before.inboxes, inboxes)
    + count_edits(before.rounds, rounds)
    + count_edits(before.actions, actions)
    + count_edits(before.entries, entries)
    + count_edits(before.bundles, bundles)
    + count_edits(before.lines, lines)
    + count_edits(before.things, things)
    + count_edits(before.ties, ties)
    + count_edits(before.mutes, mutes)
    + count_edits(before.tokens, tokens)
}

const crowded_places: List<Text?> = [none, some("lisbon"), some("porto")]

// Ann has liked 300 things in each place, some of them in two, and 300 fans have liked the cat.
fn crowded_state(rule: Rule) -> State {
  var state = World.new(rule, 1).state
  for i in 0..300 {
    submit_like(edit state, "fan-{i}", "fan{i}", "cat")
    for at, place in crowded_places {
      submit_like(edit state, "{at}-{i}", "ann", "p{200 * at + i}", place)
    }
  }

  state
}

// A full store only takes a small change, and other writes wait for a large one.
test "an action or an undo edits a few rows, however large its bundles are" {
  set_time_limit(120s)
  rule = each(Rule.all)
  var state = crowded_state(rule), rng = random.new(Int(rule))
  for _ in 0..200 {
    actor = ["ann", "bo", "cy"][rng.below(3)]
    (place, thing) = (crowded_places[rng.below(3)], ["cat", "p200"][rng.below(2)])
    id = "step-{rng.below(4)}"
    before = copy state
    if not undo(edit state, id) { submit_like(edit state, id, actor, thing, place) }
    expect rows_edited(before, state) <= 12
  }
}
