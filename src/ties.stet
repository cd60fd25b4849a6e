// How well a reader knows other people, and so whom a bundle names.
import ./placement { several, BundleKey, EntryKey, Topic }
import ./state { Closeness, State, Tie }

pub fn set_closeness(edit state: State, reader: Str, person: Str, closeness: Closeness) {
  save(edit state, reader, person, Tie { ..state.tie(reader, person), closeness })
}

// Counts an action that the reader aimed at this person, or with -1 the undoing of one.
pub fn count_action(edit state: State, reader: Str, person: Str, change: Int) {
  tie = state.tie(reader, person)
  save(edit state, reader, person, Tie { ..tie, actions: tie.actions + change })
}

fn save(edit state: State, reader: Str, person: Str, tie: Tie) {
  if tie == Tie {} {
    state.ties.remove((reader, person))
  } else {
    state.ties.put((reader, person), tie)
  }
}

// Compared field by field, and the greater is the better known.
data Rank is Ordered { closeness: Int, actions: Int, newest: Int }

// The entries of the `count` people in a bundle whom its reader knows best, best known first.
pub fn best_known(state: State, bundle: BundleKey, count: Int) -> List<EntryKey> {
  if bundle.actor != several { return [state.newest_entry(bundle)] }

  var best = List<(Rank, EntryKey)>()
  for key in candidates(state, bundle, count) {
    Tie { closeness, actions } = state.tie(bundle.reader, key.1)
    rank = Rank { closeness, actions, newest: state.entry(key).newest }
    best.insert(best.partition_point(((other, _)) => other > rank), (rank, key))
    best.truncate(count)
  }

  best.map(((_, key)) => key)
}

// The best known are among the reader's ties and the newest few. So a crowd that's larger than the
// reader's circle is never walked.
fn candidates(state: State, crowd: BundleKey, count: Int) -> List<EntryKey> {
  newest_first = state.entries.all_by(it => it.in_bundle).under(crowd).reversed()
  if state.bundle(crowd).entries <= state.ties.count_under(crowd.reader) {
    return newest_first.keys()
  }

  topic = Topic { reader: crowd.reader, round: crowd.round, target: crowd.target }
  var found = newest_first.limit(count).keys()
  found.retain(((_, person)) => not state.ties.has((crowd.reader, person)))
  for row in state.ties.all().under(crowd.reader) {
    key: EntryKey = (topic, row.key().1)
    if state.entries.has(key) { found.push(key) }
  }

  found
}
