// Submitting and undoing actions.
import ./action { Action }
import ./state { Standing, State }

pub type Submission = added | repeated | unknown_verb | id_taken

pub fn submit(edit state: State, id: Str, action: Action, now: Moment) -> Submission {
  // A retry, or a refusal, changes nothing.
  claim result is :added or identical(state, old state)

  if state.actions.get(id) is some(standing) {
    return if standing.action.is_same_as(action) { :repeated } else { :id_taken }
  }

  if not state.verbs.has(action.verb) { return :unknown_verb }
  state.actions.insert(id, Standing { action, at: now })
  :added
}

// Returns false if no action is standing under this id.
pub fn undo(edit state: State, id: Str) -> Bool {
  claim result == (old state).actions.has(id)
  claim not state.actions.has(id) and state.actions.differs_only_at((old state).actions, id)

  if not state.actions.has(id) { return false }
  state.actions.remove(id)
  true
}
