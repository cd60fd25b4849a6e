// Why submitting and undoing keep the state valid. Each rewrites one entry, which leaves all in
// order except where the others on its topic belong. `regroup` then moves those.
part of bundling

// Only entries and bundles have changed, and the bundles have followed the entries.
spec fn only_rebundled(before: State, after: State) -> Bool {
  identical(after, State { ..before, entries: after.entries, bundles: after.bundles })
    and after.has_counted_changes_since(before)
    and has_dropped_labels(before, after)
    and if bundles_match(before.entries, before.bundles) {
      bundles_match(after.entries, after.bundles)
    }
}

// This action has come or gone, and its entry shows it.
spec fn has_come_or_gone(before: State, after: State, id: Text, standing: Standing) -> Bool {
  (was, now) = (before.actions.row(id), after.actions.row(id))
  (was is none and now == standing or was == standing and now is none)
    and after.actions.differs_only_at(before.actions, id)
    and after.entries.row(standing.entry_key()) != before.entries.row(standing.entry_key())
}

// The two differ at most in which bundles this topic's entries are in.
spec fn only_moved(before: Entries, after: Entries, topic: Topic) -> Bool {
  opaque
  same_rows = every key: EntryKey {
    (was, now) = (before.row(key), after.row(key))
    now?.actions == was?.actions and now?.newest == was?.newest and (key.0 == topic or now == was)
  }

  same_rows and every each: Topic {
    after.count_in(:under(each)) == before.count_in(:under(each))
  }
}

proof fn moving_one_more(first: Entries, before: Entries, after: Entries, key: EntryKey) {
  require only_moved(first, before, key.0), after.differs_only_at(before, key)
  require before.row(key) is some(was)
    and after.row(key) is some(now)
    and now.actions == was.actions
    and now.newest == was.newest
  claim only_moved(first, after, key.0)
  claim after.count_in(:under(key.0)) == before.count_in(:under(key.0))
}

// What `regroup` does: it leaves a crowd alone, and otherwise places everyone on the topic.
spec fn is_regrouped(before: Entries, after: Entries, topic: Topic, grouping: Grouping) -> Bool {
  only_moved(before, after, topic)
    and if before.count_in(:under(topic)) > 2 {
      identical(after, before)
    } else {
      every key: EntryKey {
        if key.0 == topic { is_placed(after, key, grouping) }
      }
    }
}

// This action has come or gone, and its entry has been rewritten.
spec fn is_rewritten(before: State, after: State, id: Text, standing: Standing) -> Bool {
  key = standing.entry_key()
  (was, now) = (before.actions.row(id), after.actions.row(id))
  (was is none and now == standing or was == standing and now is none)
    and after.actions.differs_only_at(before.actions, id)
    and after.entries.differs_only_at(before.entries, key)
    and is_placed(after.entries, key, standing.round.grouping)
}

proof fn submitting_keeps_entries(before: State, after: State, id: Text, standing: Standing) {
  spec key = standing.entry_key()

  require is_rewritten(before, after, id, standing), before.actions.row(id) is none
  require after.entries.row(key) is some(entry)
    and entry.newest == standing.number
    and entry.actions == (before.entries.row(key)?.actions else 0) + 1
  require before.is_valid(), standing.number > before.inbox(standing.action.recipient).last_number

  claim state.entries_match(after.actions, after.entries)

  prove every each: EntryKey {
    state.entry_matches(after.actions, each, after.entries.row(each))
  } by {
    prove state.entry_matches(before.actions, each, before.entries.row(each))
    cases each == key
  }
}

proof fn undoing_keeps_entries(before: State, after: State, id: Text, standing: Standing) {
  spec key = standing.entry_key()

  require is_rewritten(before, after, id, standing), after.actions.row(id) is none
  require (after.entries.row(key)?.actions else 0) == (before.entries.row(key)?.actions else 0) - 1
  require if after.entries.row(key) is some(entry) {
    state.is_newest(after.actions, key, entry.newest)
  }

  require before.is_valid()

  claim state.entries_match(after.actions, after.entries)

  each_action_is_counted(after.actions, key)
  prove every each: EntryKey {
    state.entry_matches(after.actions, each, after.entries.row(each))
  } by {
    prove state.entry_matches(before.actions, each, before.entries.row(each))
  }
}

proof fn each_action_is_counted(actions: state.Actions, key: EntryKey) {
  claim every id: Text {
    if actions.row(id) is some(one) and one.entry_key() == key {
      actions.sum(standing => Int(standing.entry_key() == key)) >= 1
    }
  }
}

proof fn moving_keeps_entries(
  actions: state.Actions,
  before: Entries,
  after: Entries,
  topic: Topic,
) {
  require state.entries_match(actions, before), only_moved(before, after, topic)
  claim state.entries_match(actions, after)
}

// A crowd of three had at least two people before, so those in it already had company.
proof fn regrouping_places_all(
  before: State,
  rewritten: State,
  entries: Entries,
  id: Text,
  standing: Standing,
) {
  require state.actions_are_placed(before.actions, before.entries)
  require numbers_are_unique(before.actions, before.rounds)
  require numbers_are_unique(rewritten.actions, rewritten.rounds)
  require is_rewritten(before, rewritten, id, standing)
  require is_regrouped(rewritten.entries, entries, standing.entry_key().0, standing.round.grouping)
  claim state.actions_are_placed(rewritten.actions, entries)

  prove every other_id: Text {
    if rewritten.actions.row(other_id) is some(other) {
      is_placed(entries, other.entry_key(), other.round.grouping)
    }
  } by {
    if rewritten.actions.row(other_id) is some(other) {
      topic = other.entry_key().0
      prove other_id == id or is_placed(before.entries, other.entry_key(), other.round.grouping)
      if topic == standing.entry_key().0 {
        prove other.round.grouping == standing.round.grouping
        prove rewritten.entries.count_in(:under(topic))
          <= before.entries.count_in(:under(topic)) + 1
      } else {
        prove entries.count_in(:under(topic)) == before.entries.count_in(:under(topic))
        prove entries.row(other.entry_key()) == before.entries.row(other.entry_key())
      }
    }
  }
}
