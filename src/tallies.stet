// Keeps a personal bundle's *tally* of its things, in a round that allows collections. One thing
// may be in several of the bundle's topics, so the topics' own counts can't just be added up.
import ./placement { BundleKey, EntryKey }
import ./state { Bundle, Entry, Standing, State }

// With some action standing, this bundle has so many more things than without it.
pub data Effect { bundle: BundleKey, things: Int }

// `state` is without the action. It may add a thing to its actor's bundle, or else be company for
// someone who was alone, and take their topic out of theirs.
pub fn effect_of(state: State, standing: Standing) -> Effect? {
  if not standing.round.collections { return none }
  key = standing.entry_key()
  people = state.entries.count_under(key.0) + Int(not state.entries.has(key))
  own = placement.bundle_for(key, standing.round.grouping, people)
  if own.is_personal() {
    is_new = not state.has_action_on(own, standing.action.target.id, _ => true)
    return Effect { bundle: own, things: Int(is_new) }
  }

  if state.entries.count_under(key.0) != 1 { return none }
  lone = state.entries.keys_in(:under(key.0))[0]
  bundle = state.entry(lone).bundle
  if bundle.is_personal() { Effect { bundle, things: -things_only_in(state, lone) } } else { none }
}

// Does nothing if the bundle has gone.
pub fn save(edit state: State, key: BundleKey, tally: Int) {
  bundle = state.bundles.get(key) else return
  state.bundles.put(key, Bundle { ..bundle, tally })
}

// Removes up to `count` of the things that an older release stored under personal bundles, once
// those have tallies. Returns whether it found any.
pub fn replace_old_things(edit state: State, count: Int) -> Bool {
  keys = state.things.all_with_key(it => it.left_over, 0).limit(count).keys()
  for key in keys {
    save(edit state, key.0, state.tally(key.0))
    state.things.remove(key)
  }

  not keys.is_empty()
}

// How many of a lone person's things on a topic are on no other topic in their bundle. It keeps
// nothing in memory, and reads the topic's lines only if reading the bundle's others won't do.
fn things_only_in(state: State, key: EntryKey) -> Int {
  Entry { bundle, actions, .. } = state.entry(key)
  is_most_of_it = 2 * actions > state.bundle(bundle).actions
  if is_most_of_it and not shares_a_thing(state, bundle, key) {
    return state.lines.count_under(key.0)
  }

  var count = 0
  for line in state.lines.all().under(key.0) {
    thing = line.key().1
    if not state.has_action_on(bundle, thing, other => other.entry_key() != key) { count += 1 }
  }

  count
}

// Whether any of the bundle's other entries has one of this entry's things.
fn shares_a_thing(state: State, bundle: BundleKey, key: EntryKey) -> Bool {
  for entry in state.entries.all_by(it => it.in_bundle).under(bundle) {
    other = entry.key()
    if other == key { continue }
    for line in state.lines.all().under(other.0) {
      if state.lines.has((key.0, line.key().1, key.1)) { return true }
    }
  }

  false
}
