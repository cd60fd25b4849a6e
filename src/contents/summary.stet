// What each kind of bundle gives for one of its lines or things.
import /src/placement { LineKey }
import /src/state { a_stored_line_is_a_line, Standing, State }

// `count` is a line's number of actions, or a thing's number of people.
pub data Summary { newest: Standing, count: Int }

// For a round that allows collections, whose lines are stored.
pub fn Summary.of_stored_line(state: State, key: LineKey) -> Summary {
  claim if state.is_valid() { state.is_line(result.newest, result.count) }

  (line, newest) = (state.line(key), state.newest_on_line(key))
  proof if state.is_valid() { a_stored_line_is_a_line(state, line, newest) }
  Summary { newest, count: line.actions }
}

pub spec fn are_lines(state: State, summaries: [Summary]) -> Bool {
  every each in summaries { state.is_line(each.newest, each.count) }
}
