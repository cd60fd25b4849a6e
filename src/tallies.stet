// Keeps a personal bundle's *tally* of its things, in a round that allows collections. One thing
// may be in several of the bundle's topics, so the topics' own counts can't just be added up.
part proofs/effects

import ./placement { BundleKey, EntryKey, LineKey, ThingKey, Topic }
import ./state {
  actions_are_placed, entries_match, entry_matches, line_matches, lines_match, stored_things,
  tallied, tally_matches, tally_of, Actions, Bundle, Entries, Entry, Line, Standing, State, Things,
}

// With some action standing, this bundle has so many more things than without it.
pub data Effect { bundle: BundleKey, things: Int }

// `state` is without the action. It may add a thing to its actor's bundle, or else be company for
// someone who was alone, and take their topic out of theirs.
pub fn effect_of(state: State, standing: Standing) -> Effect? {
  claim if is_in_order(state) { is_effect(state.actions, state.entries, standing, result) }

  if not standing.round.collections { return none }
  key = standing.entry_key()
  people = state.entries.count_under(key.0) + Int(not state.entries.has(key))
  own = placement.bundle_for(key, standing.round.grouping, people)
  if own.is_personal() {
    is_new = not state.has_action_on(own, standing.action.target.id, _ => true)
    proof if is_in_order(state) { a_personal_bundle_is_its_actors(state, own) }
    return Effect { bundle: own, things: Int(is_new) }
  }

  if state.entries.count_under(key.0) != 1 { return none }
  lone = state.entries.keys_in(:under(key.0))[0]
  bundle = state.entry(lone).bundle
  if bundle.is_personal() { Effect { bundle, things: -things_only_in(state, lone) } } else { none }
}

// Does nothing if the bundle has gone.
pub fn save(edit state: State, key: BundleKey, tally: Int) {
  claim only_tallied(old state, state) and identical(state.things, (old state).things)
  claim state.bundles.differs_only_at((old state).bundles, key)
  claim if state.bundles.row(key) is some(bundle) { bundle.tally == tally }

  bundle = state.bundles.get(key) else return
  state.bundles.put(key, Bundle { ..bundle, tally })
}

// How many of a lone person's things on a topic are on no other topic in their bundle. It keeps
// nothing in memory, and reads the topic's lines only if reading the bundle's others won't do.
fn things_only_in(state: State, key: EntryKey) -> Int {
  spec is_lone = is_alone(state, key)
  claim if is_lone and state.entries.row(key) is some(entry) {
    result == own_share(state.actions, state.entries, key, entry.bundle)
  }

  Entry { bundle, actions, .. } = state.entry(key)
  spec others = tallied(state.actions, state.entries, bundle, key)
  proof if is_lone {
    lines_are_its_things(state, key, bundle)
    a_personal_bundle_is_its_actors(state, bundle)
  }

  lines = state.lines.all().under(key.0)
  spec rows = lines.plan.rows
  prove every line: LineKey {
    rows.has(line) == (line.0 == key.0 and state.lines.row(line) is not none)
  }

  is_most_of_it = 2 * actions > state.bundle(bundle).actions
  if is_most_of_it and not shares_a_thing(state, bundle, key) {
    proof if is_lone { unshared_lines_are_its_share(state, key, bundle, rows) }

    return state.lines.count_under(key.0)
  }

  var count = 0
  spec var found = others
  for line in lines {
    invariant if is_lone { found.size() == others.size() + count }
    invariant every thing: Text {
      if is_lone {
        found.has(thing)
          == (others.has(thing)
            or rows.has((key.0, thing, key.1)) and not _rest.rows_left().has((key.0, thing, key.1)))
      }
    }

    thing = line.key().1
    is_shared = state.has_action_on(bundle, thing, other => other.entry_key() != key)
    prove if is_lone { is_shared == others.has(thing) }
    if not is_shared {
      count += 1
      spec found = found.with_key(thing)
    }
  }

  proof if is_lone {
    equal_sets(found, tallied(state.actions, state.entries, bundle, none))
  }

  count
}

// Whether any of the bundle's other entries has one of this entry's things.
fn shares_a_thing(state: State, bundle: BundleKey, key: EntryKey) -> Bool {
  claim result or every other: EntryKey {
    if other != key and state.entries.row(other)?.bundle == bundle {
      are_apart(state, key, other.0)
    }
  }

  entries = state.entries.all_by(it => it.in_bundle).under(bundle)
  spec rows = entries.plan.rows
  prove every other: EntryKey {
    if state.entries.row(other)?.bundle == bundle { rows.has(other) }
  } by {
    if state.entries.row(other) is some(entry) {
      prove state.entries.rows_with(it => it.in_bundle, (bundle, entry.newest)).has(other)
    }
  }

  for entry in entries {
    invariant every other: EntryKey {
      if other != key and rows.has(other) and not _rest.rows_left().has(other) {
        are_apart(state, key, other.0)
      }
    }

    if entry.key() != key and has_a_thing_of(state, key, entry.key().0) { return true }
  }

  false
}

fn has_a_thing_of(state: State, key: EntryKey, topic: Topic) -> Bool {
  claim result or are_apart(state, key, topic)

  for line in state.lines.all().under(topic) {
    invariant every each: LineKey {
      if each.0 == topic and state.lines.row(each) is not none and not _rest.rows_left().has(each) {
        state.lines.row((key.0, each.1, key.1)) is none
      }
    }

    if state.lines.has((key.0, line.key().1, key.1)) { return true }
  }

  false
}
