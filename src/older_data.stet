// All that serves only the data of older releases. Each start tries to upgrade that data, but a
// store may be too full for it, so the badge and the tallies have to be right without it too.
import server/rules
import ./labels { only_labeled }
import ./placement { BundleKey, ThingKey }
import ./state { database, stored_things, tally_matches, tally_of, Bundle, Inbox, State }
import ./tallies { only_tallied, same_things }

// A store that's too full for this still has to open, so that undos can make room.
pub fn upgrade() {
  {
    while database.change(rules.no_caller(), (state, _) => add_tallies(edit state, 1000)) {}
    while database.change(rules.no_caller(), (state, _) => add_labels(edit state, 1000)) {}
  } catch e {
    Log.line("couldn't upgrade every old bundle, so badges may be slow until the next start: {e}")
  }
}

// ## Before muting, bundles had no labels

// Labels up to `count` of the bundles that need it. Returns whether it found any.
pub fn add_labels(edit state: State, count: Int) -> Bool {
  claim only_labeled(old state, state)

  keys = state.bundles.all_by(it => it.unlabeled).limit(count).keys()
  for key in keys { labels.renew(edit state, key) }

  not keys.is_empty()
}

// How many of the reader's unlabeled bundles the badge has to take off. It looks into each.
pub fn count_muted(state: State, reader: Str) -> Int {
  if state.mutes.count_under(reader) == 0 { return 0 }
  inbox = state.inbox(reader)
  unlabeled = state.bundles.all_by(it => it.unlabeled).under(reader)
  var count = 0
  for row in unlabeled.after((reader, inbox.seen_through)) {
    if is_taken_off(state, inbox, row.key(), row.value()) { count += 1 }
  }

  count
}

// How much a change has raised `count_muted`, if it left the reader's mark and mutes alone. A
// bundle that it didn't rewrite counts the same on both sides, so it isn't looked into.
pub fn rise_in_muted(before: State, after: State, reader: Str) -> Int {
  var rise = 0
  _ = after.bundles.all_changes(before.bundles, (key, was, now) => {
    if key.reader == reader {
      rise += Int(now is some(bundle) and is_taken_off(after, after.inbox(reader), key, bundle))
      rise -= Int(was is some(bundle) and is_taken_off(before, before.inbox(reader), key, bundle))
    }

    true
  })

  rise
}

// Whether the labels would have this bundle count toward the badge, though it's muted.
fn is_taken_off(state: State, inbox: Inbox, key: BundleKey, bundle: Bundle) -> Bool {
  bundle.filing(key) is :unlabeled and inbox.is_unseen(bundle.newest) and state.is_muted(key)
}

// ## Before tallies, a personal bundle's things were stored as a crowd's are

// What stands for a personal bundle's tally until it has one.
pub fn count_things(state: State, key: BundleKey) -> Int {
  claim result == stored_things(state.things, key).size

  state.count_stored_things(key)
}

// Removes up to `count` of those things, once their bundles have tallies. Returns whether it found
// any.
pub fn add_tallies(edit state: State, count: Int) -> Bool {
  claim only_tallied(old state, state)
  claim if (old state).is_valid() { state.is_valid() }

  keys = state.things.all_with_key(it => it.left_over, 0).limit(count).keys()
  for key in keys {
    if not key.0.is_personal() { panic("an index finds only the rows with its key") }
    spec before = state
    tallies.save(edit state, key.0, state.tally(key.0))
    state.things.remove(key)
    proof if (old state).is_valid() { a_tally_replaces_its_things(before, state, key) }
  }

  not keys.is_empty()
}

proof fn a_tally_replaces_its_things(before: State, after: State, thing: ThingKey) {
  require before.is_valid(), only_tallied(before, after), thing.0.is_personal()
  require after.things.differs_only_at(before.things, thing)
  require after.bundles.differs_only_at(before.bundles, thing.0)
  require if after.bundles.row(thing.0) is some(bundle) {
    bundle.tally == tally_of(before.bundles, before.things, thing.0)
  }

  claim after.is_valid()

  prove every key: BundleKey {
    tally_matches(after.actions, after.entries, after.bundles, after.things, key)
  } by {
    if key != thing.0 { same_things(before.things, after.things, key) }
  }
}
