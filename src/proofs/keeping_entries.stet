// Why submitting and undoing keep the entries right. Recounting rewrites one, which leaves all in
// order except where the others on its topic belong. `regroup` then moves those.
part of bundling

// The two differ at most in which bundles this topic's entries are in.
spec fn only_moved(before: Entries, after: Entries, topic: Topic) -> Bool {
  opaque
  same_rows = every key: EntryKey {
    (was, now) = (before.row(key), after.row(key))
    now?.actions == was?.actions and now?.newest == was?.newest and (key.0 == topic or now == was)
  }

  same_rows and every each: Topic {
    after.count_in(:under(each)) == before.count_in(:under(each))
  }
}

proof fn moving_one_more(first: Entries, before: Entries, after: Entries, key: EntryKey) {
  require only_moved(first, before, key.0), after.differs_only_at(before, key)
  require before.row(key) is some(was)
    and after.row(key) is some(now)
    and now.actions == was.actions
    and now.newest == was.newest
  claim only_moved(first, after, key.0)
  claim after.count_in(:under(key.0)) == before.count_in(:under(key.0))
}

// What `regroup` does: it leaves a crowd alone, and otherwise places everyone on the topic.
spec fn is_regrouped(before: Entries, after: Entries, topic: Topic, grouping: Grouping) -> Bool {
  only_moved(before, after, topic)
    and if before.count_in(:under(topic)) > 2 {
      identical(after, before)
    } else {
      every key: EntryKey {
        if key.0 == topic { is_placed(after, key, grouping) }
      }
    }
}

// The action's entry has been rewritten and placed, and no other has.
spec fn entry_follows(before: State, after: State, id: Text, standing: Standing) -> Bool {
  key = standing.entry_key()
  has_come = after.actions.row(id) is not none
  after.entries.differs_only_at(before.entries, key)
    and is_placed(after.entries, key, standing.round.grouping)
    and (after.entries.row(key)?.actions else 0)
      == (before.entries.row(key)?.actions else 0) + (if has_come { 1 } else { -1 })
    and if after.entries.row(key) is some(entry) {
      if has_come {
        entry.newest == standing.number
      } else {
        state.is_newest(after.actions, key, entry.newest)
      }
    }
}

proof fn submitting_keeps_entries(before: State, after: State, id: Text, standing: Standing) {
  spec key = standing.entry_key()

  require before.is_valid(), is_recounted(before, after, id, standing)
  require before.actions.row(id) is none

  claim state.entries_match(after.actions, after.entries)

  prove every each: EntryKey {
    state.entry_matches(after.actions, each, after.entries.row(each))
  } by {
    prove state.entry_matches(before.actions, each, before.entries.row(each))
    cases each == key
  }
}

proof fn undoing_keeps_entries(before: State, after: State, id: Text, standing: Standing) {
  spec key = standing.entry_key()

  require before.is_valid(), is_recounted(before, after, id, standing)
  require after.actions.row(id) is none

  claim state.entries_match(after.actions, after.entries)

  each_action_is_counted(after.actions, key)
  prove every each: EntryKey {
    state.entry_matches(after.actions, each, after.entries.row(each))
  } by {
    prove state.entry_matches(before.actions, each, before.entries.row(each))
  }
}

proof fn each_action_is_counted(actions: state.Actions, key: EntryKey) {
  claim every id: Text {
    if actions.row(id) is some(one) and one.entry_key() == key {
      actions.sum(standing => Int(standing.entry_key() == key)) >= 1
    }
  }
}

proof fn moving_keeps_entries(
  actions: state.Actions,
  before: Entries,
  after: Entries,
  topic: Topic,
) {
  require state.entries_match(actions, before), only_moved(before, after, topic)
  claim state.entries_match(actions, after)
}

// A crowd of three had at least two people before, so those in it already had company.
proof fn regrouping_places_all(
  before: State,
  recounted: State,
  entries: Entries,
  id: Text,
  standing: Standing,
) {
  require state.actions_are_placed(before.actions, before.entries)
  require numbers_are_unique(before.actions, before.rounds)
  require numbers_are_unique(recounted.actions, recounted.rounds)
  require came_or_went(before, recounted, id, standing)
  require entry_follows(before, recounted, id, standing)
  require is_regrouped(recounted.entries, entries, standing.entry_key().0, standing.round.grouping)
  claim state.actions_are_placed(recounted.actions, entries)

  prove every other_id: Text {
    if recounted.actions.row(other_id) is some(other) {
      is_placed(entries, other.entry_key(), other.round.grouping)
    }
  } by {
    if recounted.actions.row(other_id) is some(other) {
      topic = other.entry_key().0
      prove other_id == id or is_placed(before.entries, other.entry_key(), other.round.grouping)
      if topic == standing.entry_key().0 {
        prove other.round.grouping == standing.round.grouping
        prove recounted.entries.count_in(:under(topic))
          <= before.entries.count_in(:under(topic)) + 1
      } else {
        prove entries.count_in(:under(topic)) == before.entries.count_in(:under(topic))
        prove entries.row(other.entry_key()) == before.entries.row(other.entry_key())
      }
    }
  }
}
