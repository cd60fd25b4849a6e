// Opens a personal bundle in a round that allows collections. Lines are kept by their topic, and
// such a bundle may have several topics, so this merges theirs.
import server/store { Page }
import /src/placement { BundleKey, LineKey, Topic }
import /src/state { State }
import ./summary { are_lines, Summary }

pub fn lines(state: State, bundle: BundleKey, cursor: Str, limit: Int) -> Page<Summary> {
  claim if state.is_valid() { are_lines(state, result.items) }

  found = page(state, bundle, "lines", cursor, limit, _ => true)
  Page { items: found.items.map(key => Summary.of_stored_line(state, key)), next: found.next }
}

// A thing stands where the newest of its lines does.
pub fn things(state: State, bundle: BundleKey, cursor: Str, limit: Int) -> Page<Summary> {
  found = page(state, bundle, "things", cursor, limit, line => {
    not state.has_action_on(bundle, line.key.1, other => other.number > line.newest)
  })

  items = found.items.map(key => Summary { newest: state.newest_on_line(key), count: 1 })
  Page { items, next: found.next }
}

data Found { key: LineKey, newest: Int }

// More than the largest page, so that one batch is enough unless lines are left out.
const batch_size = 128

// A cursor has the number of the last line shown, and says which list it's for. Anything else
// starts the list from the top, as it does in the store.
fn page(
  state: State,
  bundle: BundleKey,
  list: Str,
  cursor: Str,
  limit: Int,
  is_shown: fn(Found) -> Bool,
) -> Page<LineKey> {
  suffix = ".{list}~{bundle.reader}~{bundle.id()}"
  var before = cursor.strip_suffix(suffix)?.to_int() else Int.max_value()
  var items = List<LineKey>(), last_shown = before
  loop {
    batch = lines_before(state, bundle, before)
    for line in batch {
      before = line.newest
      if not is_shown(line) { continue }
      if items.size >= limit { return Page { items, next: "{last_shown}{suffix}" } }
      items.push(line.key)
      last_shown = line.newest
    }

    if batch.size < batch_size { return Page { items } }
  }
}

// The newest batch of the bundle's lines that are older than this number, newest first. Each is
// among the newest of the entries that are older too, or else in a newer one that has several.
fn lines_before(state: State, bundle: BundleKey, number: Int) -> List<Found> {
  var found = List<Found>()
  older = state.entries.all_by(it => it.in_bundle).under(bundle).before((bundle, number))
  newer = state.entries.all_by(it => it.with_several_lines).under(bundle).from((bundle, number))
  for row in older.reversed().limit(batch_size) { merge(edit found, state, row.key().0, number) }
  for row in newer { merge(edit found, state, row.key().0, number) }
  found
}

// Nobody else is on a personal bundle's topics, so all of a topic's lines are the bundle's.
fn merge(edit found: List<Found>, state: State, topic: Topic, number: Int) {
  for row in state.lines_on(topic, before: number) {
    newest = row.value().newest
    place = found.partition_point(other => other.newest > newest)
    if place == batch_size { return }
    found.insert(place, Found { key: row.key(), newest })
    found.truncate(batch_size)
  }
}
