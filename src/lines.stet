// Keeps the lines and things of the rounds that allow collections. placement.stet says what a line
// is, and why other rounds need neither.
import ./placement { LineKey, ThingKey, Topic }
import ./state { Entry, Standing, State, Thing }

// Counts an action that has just arrived, once its entry is in place.
pub fn add_action(edit state: State, standing: Standing) {
  if not standing.round.collections { return }
  key = standing.line_key()
  earlier = state.lines.get(key)?.actions else 0
  bundle = state.entry(standing.entry_key()).bundle
  save(edit state, key, Entry { bundle, actions: earlier + 1, newest: standing.number })
}

// Stops counting an action that has just been removed.
pub fn remove_action(edit state: State, standing: Standing) {
  if not standing.round.collections { return }
  key = standing.line_key()
  line = state.line(key)
  if line.actions == 1 { return save(edit state, key, none) }
  newest = state.newest_on_line(key).number
  save(edit state, key, Entry { ..line, actions: line.actions - 1, newest })
}

// Moves each of a topic's lines to the bundle that its entry is now in.
pub fn follow_entries(edit state: State, topic: Topic) {
  for key in state.lines.keys_in(:under(topic)) {
    line = state.line(key)
    bundle = state.entry((topic, key.2)).bundle
    if line.bundle != bundle { save(edit state, key, Entry { ..line, bundle }) }
  }
}

// Writes or removes a line, and updates its thing wherever the line was listed or now is.
fn save(edit state: State, key: LineKey, line: Entry?) {
  was = state.lines.get(key)
  match line {
    some(row) => state.lines.put(key, row)
    none => state.lines.remove(key)
  }

  (crowd, thing) = (key.0.crowd(), key.1)
  if was?.newest != line?.newest { update_thing(edit state, (crowd, thing)) }
  if was?.bundle is some(left) and left != crowd { update_thing(edit state, (left, thing)) }
  if line?.bundle is some(joined) and joined != crowd { update_thing(edit state, (joined, thing)) }
}

fn update_thing(edit state: State, key: ThingKey) {
  match state.newest_line(key) {
    some(line) => state.things.put(key, Thing { newest: state.line(line).newest })
    none => state.things.remove(key)
  }
}
