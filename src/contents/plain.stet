// Opens a bundle in a round that doesn't allow collections. Each of its entries is a line. The
// entries are all on one thing, or else they're one person's, and each is on a thing of its own.
import server/store { Page }
import /src/placement { several, BundleKey, EntryKey }
import /src/state { an_entry_is_a_line, Entry, State }
import ./summary { are_lines, Summary }

pub fn lines(state: State, bundle: BundleKey, cursor: Str, limit: Int) -> Page<Summary> {
  claim if state.is_valid() { are_lines(state, result.items) }

  found = entries(state, bundle, cursor, limit)
  Page { items: found.items.map(((key, entry)) => as_line(state, key, entry)), next: found.next }
}

pub fn things(state: State, bundle: BundleKey, cursor: Str, limit: Int) -> Page<Summary> {
  if bundle.target != several {
    newest = state.newest_action(state.newest_entry(bundle))
    return Page { items: [Summary { newest, count: state.bundle(bundle).entries }] }
  }

  found = entries(state, bundle, cursor, limit)
  items = found.items.map(((key, _)) => Summary { newest: state.newest_action(key), count: 1 })
  Page { items, next: found.next }
}

fn entries(state: State, bundle: BundleKey, cursor: Str, limit: Int) -> Page<(EntryKey, Entry)> {
  claim every row in result.items { state.entries.row(row.0) == row.1 }

  newest_first = state.entries.all_by(it => it.in_bundle).under(bundle).reversed()
  newest_first.page<(EntryKey, Entry)>(cursor, limit, (key, entry) => (key, entry))
}

fn as_line(state: State, key: EntryKey, entry: Entry) -> Summary {
  spec is_stored = state.is_valid() and state.entries.row(key) == entry
  claim if is_stored { state.is_line(result.newest, result.count) }

  newest = state.newest_action(key)
  if newest.round.collections {
    panic("a round that allows collections has lines of its own")
  }

  proof if is_stored { an_entry_is_a_line(state, entry, newest) }
  Summary { newest, count: entry.actions }
}
