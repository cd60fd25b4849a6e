// What a reader has seen. A bundle is unseen while it has a standing action that's newer than their
// mark, so undoing that action makes it seen again.
import ./state { State }

pub data NotYetGiven {}

// `through` is the mark of a list that the reader was shown, so what came after it stays unseen.
pub fn mark_seen(edit state: State, reader: Str, through: Int) {
  claim fails == (through > (old state).inbox(reader).last_number)
  claim identical(state, State { ..old state, inboxes: state.inboxes })
  claim state.inboxes.differs_only_at((old state).inboxes, reader)
  claim if (old state).is_valid() { state.is_valid() }
  claim if succeeds {
    state.inbox(reader).seen_through == max((old state).inbox(reader).seen_through, through)
  }

  var inbox = state.inbox(reader)
  if through > inbox.last_number { fail NotYetGiven {} }

  // A slower device may send an older mark.
  if through <= inbox.seen_through { return }
  inbox.seen_through = through
  state.inboxes.put(reader, inbox)
}
