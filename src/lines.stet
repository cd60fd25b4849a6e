// Keeps the lines and things of the rounds that allow collections. placement.stet says what a line
// is, and why other rounds need neither.
import ./placement { LineKey, ThingKey }
import ./state { has_listing, is_newest_on, things_match, Line, Lines, Standing, State, Thing }

// Counts an action that has just arrived.
pub fn add_action(edit state: State, standing: Standing) {
  claim only_relined(old state, state) and is_recounted((old state).lines, state.lines, standing, 1)
  claim if standing.round.collections {
    state.lines.row(standing.line_key())?.newest == standing.number
  }

  if not standing.round.collections { return }
  key = standing.line_key()
  earlier = state.lines.get(key)?.actions else 0
  save(edit state, key, Line { actions: earlier + 1, newest: standing.number })
}

// Stops counting an action that has just been removed.
pub fn remove_action(edit state: State, standing: Standing) {
  claim only_relined(old state, state)
    and is_recounted((old state).lines, state.lines, standing, -1)
  claim if standing.round.collections and state.lines.row(standing.line_key()) is some(line) {
    is_newest_on(state.actions, standing.line_key(), line.newest)
  }

  if not standing.round.collections { return }
  key = standing.line_key()
  line = state.line(key)
  if line.actions == 1 { return save(edit state, key, none) }
  newest = state.newest_on_line(key).number
  save(edit state, key, Line { actions: line.actions - 1, newest })
}

// Writes or removes a line, and updates its thing.
fn save(edit state: State, key: LineKey, line: Line?) {
  claim only_relined(old state, state)
  claim state.lines.differs_only_at((old state).lines, key) and state.lines.row(key) == line

  match line {
    some(row) => state.lines.put(key, row)
    none => state.lines.remove(key)
  }

  update_thing(edit state, (key.0.crowd(), key.1))
  proof if things_match((old state).lines, (old state).things) {
    prove every each: ThingKey {
      if not each.0.is_personal() {
        (state.things.row(each) is not none) == has_listing(state.lines, each)
      }
    }
  }
}

fn update_thing(edit state: State, key: ThingKey) {
  claim identical(state, State { ..old state, things: state.things })
  claim state.things.differs_only_at((old state).things, key)
  claim (state.things.row(key) is not none) == has_listing(state.lines, key)

  match state.newest_line(key) {
    some(line) => state.things.put(key, Thing { newest: state.line(line).newest })
    none => state.things.remove(key)
  }
}

// Only lines and crowds' things have changed, and the things have followed the lines.
pub spec fn only_relined(before: State, after: State) -> Bool {
  identical(after, State { ..before, lines: after.lines, things: after.things })
    and (every key: ThingKey {
      if key.0.is_personal() { after.things.row(key) == before.things.row(key) }
    })
    and if things_match(before.lines, before.things) { things_match(after.lines, after.things) }
}

// The count of this action's line has changed by so much, if it has one, and no other line has.
pub spec fn is_recounted(before: Lines, after: Lines, standing: Standing, change: Int) -> Bool {
  key = standing.line_key()
  if standing.round.collections {
    after.differs_only_at(before, key)
      and (after.row(key)?.actions else 0) == (before.row(key)?.actions else 0) + change
  } else {
    identical(after, before)
  }
}
