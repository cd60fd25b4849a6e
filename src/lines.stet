// Keeps the lines and things of the rounds that allow collections. placement.stet says what a line
// is, and why other rounds need neither.
import ./placement { LineKey, ThingKey, Topic }
import ./state {
  has_listing, is_listed, is_newest_on, things_match, Entries, Entry, Lines, Standing, State, Thing,
}

// Counts an action that has just arrived, once its entry is in place.
pub fn add_action(edit state: State, standing: Standing) {
  claim only_relined(old state, state) and is_recounted((old state).lines, state.lines, standing, 1)
  claim if standing.round.collections {
    state.lines.row(standing.line_key()) is some(line)
      and line.newest == standing.number
      and state.entries.row(standing.entry_key())?.bundle == line.bundle
  }

  if not standing.round.collections { return }
  key = standing.line_key()
  earlier = state.lines.get(key)?.actions else 0
  bundle = state.entry(standing.entry_key()).bundle
  save(edit state, key, Entry { bundle, actions: earlier + 1, newest: standing.number })
}

// Stops counting an action that has just been removed.
pub fn remove_action(edit state: State, standing: Standing) {
  claim only_relined(old state, state)
    and is_recounted((old state).lines, state.lines, standing, -1)
  claim if standing.round.collections and state.lines.row(standing.line_key()) is some(line) {
    is_newest_on(state.actions, standing.line_key(), line.newest)
      and (old state).lines.row(standing.line_key())?.bundle == line.bundle
  }

  if not standing.round.collections { return }
  key = standing.line_key()
  line = state.line(key)
  if line.actions == 1 { return save(edit state, key, none) }
  newest = state.newest_on_line(key).number
  save(edit state, key, Entry { ..line, actions: line.actions - 1, newest })
}

// Moves each of a topic's lines to the bundle that its entry is now in.
pub fn follow_entries(edit state: State, topic: Topic) {
  claim only_relined(old state, state) and only_moved((old state).lines, state.lines, topic)
  claim every key: LineKey {
    if key.0 == topic { follows(state.entries, state.lines, key) }
  }

  keys = state.lines.keys_in(:under(topic))
  prove every key in keys { key.0 == topic }
  for done, key in keys {
    invariant only_relined(old state, state) and only_moved((old state).lines, state.lines, topic)
    invariant every i in 0..done { follows(state.entries, state.lines, keys[i]) }

    line = state.line(key)
    bundle = state.entry((topic, key.2)).bundle
    if line.bundle != bundle { save(edit state, key, Entry { ..line, bundle }) }
  }
}

// Writes or removes a line, and updates its thing wherever the line was listed or now is.
fn save(edit state: State, key: LineKey, line: Entry?) {
  claim only_relined(old state, state)
  claim state.lines.differs_only_at((old state).lines, key) and state.lines.row(key) == line

  was = state.lines.get(key)
  match line {
    some(row) => state.lines.put(key, row)
    none => state.lines.remove(key)
  }

  (crowd, thing) = (key.0.crowd(), key.1)
  if was?.newest != line?.newest { update_thing(edit state, (crowd, thing)) }
  if was?.bundle is some(left) and left != crowd { update_thing(edit state, (left, thing)) }
  if line?.bundle is some(joined) and joined != crowd { update_thing(edit state, (joined, thing)) }

  proof if things_match((old state).lines, (old state).things) {
    prove every each: ThingKey {
      (state.things.row(each) is not none) == has_listing(state.lines, each)
    }
  }
}

fn update_thing(edit state: State, key: ThingKey) {
  claim identical(state, State { ..old state, things: state.things })
  claim state.things.differs_only_at((old state).things, key)
  claim (state.things.row(key) is not none) == has_listing(state.lines, key)

  match state.newest_line(key) {
    some(line) => state.things.put(key, Thing { newest: state.line(line).newest })
    none => state.things.remove(key)
  }
}

// Only lines and things have changed, and the things have followed the lines.
pub spec fn only_relined(before: State, after: State) -> Bool {
  identical(after, State { ..before, lines: after.lines, things: after.things })
    and if things_match(before.lines, before.things) { things_match(after.lines, after.things) }
}

// The count of this action's line has changed by so much, if it has one, and no other line has.
pub spec fn is_recounted(before: Lines, after: Lines, standing: Standing, change: Int) -> Bool {
  key = standing.line_key()
  if standing.round.collections {
    after.differs_only_at(before, key)
      and (after.row(key)?.actions else 0) == (before.row(key)?.actions else 0) + change
  } else {
    identical(after, before)
  }
}

// The two differ at most in which bundles this topic's lines are in.
pub spec fn only_moved(before: Lines, after: Lines, topic: Topic) -> Bool {
  every key: LineKey {
    (was, now) = (before.row(key), after.row(key))
    now?.actions == was?.actions and now?.newest == was?.newest and (key.0 == topic or now == was)
  }
}

pub spec fn follows(entries: Entries, lines: Lines, key: LineKey) -> Bool {
  if lines.row(key) is some(line) { entries.row((key.0, key.2))?.bundle == line.bundle }
}
