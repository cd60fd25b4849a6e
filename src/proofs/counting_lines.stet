// Why a line that's read from its row, or from an entry that stands for it, counts its actions.
part of state

pub proof fn an_entry_is_a_line(state: State, entry: Entry, newest: Standing) {
  spec key = newest.entry_key()

  require state.is_valid(), state.entries.row(key) == entry, not newest.round.collections
  require is_newest(state.actions, key, newest.number),
    any id: Text { state.actions.row(id) == newest }

  claim state.is_line(newest, entry.actions)

  an_entry_counts_its_actions(state, key, entry)
}

pub proof fn a_stored_line_is_a_line(state: State, line: Line, newest: Standing) {
  spec key = newest.line_key()

  require state.is_valid(), state.lines.row(key) == line, newest.round.collections
  require is_newest_on(state.actions, key, newest.number),
    any id: Text { state.actions.row(id) == newest }

  claim state.is_line(newest, line.actions)

  prove every id: Text {
    every its_id: Text {
      if state.actions.row(id) is some(other)
          and other.line_key() == key
          and state.actions.row(its_id) == newest {
        other.round.collections
      }
    }
  }

  prove every standing in state.all_actions() {
    standing.is_on(key) == (standing.line_key() == key)
  }

  a_line_counts_its_actions(state, key, line)
}

proof fn a_line_counts_its_actions(state: State, key: LineKey, line: Line) {
  require line_matches(state.actions, key, line)
  claim line.actions == state.all_actions().count(standing => standing.is_on(key))

  prove line.actions == state.actions.sum(standing => Int(standing.is_on(key)))

  unfold state.actions.sum(standing => Int(standing.is_on(key))) 2
}
