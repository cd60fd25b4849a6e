// Opens a crowd in a round that allows collections. It has one whole topic, so its lines and things
// are that topic's, as they're stored.
import server/store { Page }
import /src/placement { BundleKey, LineKey, ThingKey }
import /src/state { State }
import ./summary { are_lines, Summary }

pub fn lines(state: State, crowd: BundleKey, cursor: Str, limit: Int) -> Page<Summary> {
  claim if state.is_valid() { are_lines(state, result.items) }

  found = state.lines_on(crowd.topic()).page<LineKey>(cursor, limit, (key, _) => key)
  Page { items: found.items.map(key => Summary.of_stored_line(state, key)), next: found.next }
}

pub fn things(state: State, crowd: BundleKey, cursor: Str, limit: Int) -> Page<Summary> {
  newest_first = state.things.all_by(it => it.in_bundle).under(crowd).reversed()
  found = newest_first.page<Text>(cursor, limit, (key, _) => key.1)
  Page { items: found.items.map(thing => as_thing(state, (crowd, thing))), next: found.next }
}

// Each of its people has one line on it.
fn as_thing(state: State, key: ThingKey) -> Summary {
  line = state.newest_line(key) else panic("each of a crowd's things has a line there")
  Summary { newest: state.newest_on_line(line), count: state.lines.count_under((line.0, line.1)) }
}
