// A reader's badge, and the mark that clears it. A bundle is unseen while it has a standing action
// that's newer than their mark, so undoing that action makes it seen again.
import ./older_data
import ./state { short_id, State }

// How many of the reader's bundles are unseen, and neither muted nor hushed. The store has no claim
// about its indexes' counts, so this is only tested to be the size of `State.lit_bundles`. It may
// look into every old bundle, so don't call it in a change, which others wait for.
pub fn count(state: State, reader: Str) -> Int {
  count_by_labels(state, reader) - older_data.count_muted(state, reader)
}

// How much a change has raised the badge, if it left the reader's mark and mutes alone. This looks
// only into the bundles that it rewrote.
pub fn rise(before: State, after: State, reader: Str) -> Int {
  count_by_labels(after, reader)
    - count_by_labels(before, reader)
    - older_data.rise_in_muted(before, after, reader)
}

// This visits no bundle, so it can't tell whether one with no label is muted.
fn count_by_labels(state: State, reader: Str) -> Int {
  seen = state.inbox(reader).seen_through
  unseen = state.bundles.all_by(it => it.in_inbox).under(reader).after((reader, seen)).count()
  things = state.muted_things(reader)
  if things.is_empty() { return unseen }

  hushed = state.bundles.all_by(it => it.hushed).under(reader).after((reader, seen)).count()
  muted = things.sum(thing => {
    id = short_id(thing)
    state.bundles.all_by(it => it.by_subject).under((reader, id)).after((reader, id, seen)).count()
  })

  unseen - muted - hushed
}

pub data NotYetGiven {}

// `through` is the mark of a list that the reader was shown, so what came after it stays unseen.
pub fn mark_seen(edit state: State, reader: Str, through: Int) {
  claim fails == (through > (old state).inbox(reader).last_number)
  claim identical(state, State { ..old state, inboxes: state.inboxes })
  claim state.inboxes.differs_only_at((old state).inboxes, reader)
  claim if (old state).is_valid() { state.is_valid() }
  claim if succeeds {
    state.inbox(reader).seen_through == max((old state).inbox(reader).seen_through, through)
  }

  var inbox = state.inbox(reader)
  if through > inbox.last_number { fail NotYetGiven {} }

  // A slower device may send an older mark.
  if through <= inbox.seen_through { return }
  inbox.seen_through = through
  state.inboxes.put(reader, inbox)
}
