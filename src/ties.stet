// How well a reader knows other people, and so whom a bundle names.
import ./placement { several, BundleKey, EntryKey }
import ./state { a_crowd_has_its_whole_topic, bundle_matches, Closeness, State, Tie }

pub fn set_closeness(edit state: State, reader: Str, person: Str, closeness: Closeness) {
  claim identical(state, State { ..old state, ties: state.ties })
  claim state.ties.differs_only_at((old state).ties, (reader, person))
  claim state.tie(reader, person) == Tie { ..(old state).tie(reader, person), closeness }

  save(edit state, reader, person, Tie { ..state.tie(reader, person), closeness })
}

// Counts an action that the reader aimed at this person, or with -1 the undoing of one.
pub fn count_action(edit state: State, reader: Str, person: Str, change: Int) {
  tie = state.tie(reader, person)
  save(edit state, reader, person, Tie { ..tie, actions: tie.actions + change })
}

fn save(edit state: State, reader: Str, person: Str, tie: Tie) {
  if tie == Tie {} {
    state.ties.remove((reader, person))
  } else {
    state.ties.put((reader, person), tie)
  }
}

// Compared field by field, and the greater is the better known.
data Rank is Ordered { closeness: Int, actions: Int, newest: Int }

// The entries of the `count` people in a bundle whom its reader knows best, best known first.
pub fn best_known(state: State, bundle: BundleKey, count: Int) -> List<EntryKey> {
  require count >= 1
  claim result.size <= count and result.all_distinct(key => key.1)
  claim if state.is_valid() and state.bundles.has(bundle) {
    are_some_members(state, bundle, result)
  }

  if bundle.actor != several { return [state.newest_entry(bundle)] }

  var best = List<(Rank, EntryKey)>()
  keys = candidates(state, bundle, count)
  for done, key in keys {
    invariant min(done, 1) <= best.size <= count and best.all_distinct(each => each.1.1)
    invariant every each in best { keys.has(each.1) }

    if best.any(((_, other)) => other.1 == key.1) { continue }
    Tie { closeness, actions } = state.tie(bundle.reader, key.1)
    rank = Rank { closeness, actions, newest: state.entry(key).newest }
    best.insert(best.partition_point(((other, _)) => other > rank), (rank, key))
    best.truncate(count)
  }

  best.map(((_, key)) => key)
}

spec fn are_some_members(state: State, bundle: BundleKey, keys: [EntryKey]) -> Bool {
  keys.size > 0 and every key in keys { state.entries.row(key)?.bundle == bundle }
}

// The best known are among the reader's ties and the newest few. So a crowd that's larger than the
// reader's circle is never walked. Someone who is among both comes twice.
fn candidates(state: State, crowd: BundleKey, count: Int) -> List<EntryKey> {
  require count >= 1, crowd.actor == several
  claim if state.is_valid() and state.bundles.has(crowd) { are_some_members(state, crowd, result) }

  prove if state.is_valid() {
    bundle_matches(state.entries, crowd, state.bundles.row(crowd))
  }

  people = state.bundle(crowd).entries
  if people <= state.ties.count_under(crowd.reader) { return state.newest_entries(crowd, people) }

  topic = crowd.topic()
  proof if state.is_valid() { a_crowd_has_its_whole_topic(state, crowd, topic) }
  var found = state.newest_entries(crowd, count)
  for row in state.ties.all().under(crowd.reader) {
    invariant if state.is_valid() { are_some_members(state, crowd, found) }

    key: EntryKey = (topic, row.key().1)
    if state.entries.has(key) { found.push(key) }
  }

  found
}
