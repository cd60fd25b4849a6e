// What the steps of a submit or an undo do, and why the first two leave all valid but the tallies.
// The keeping_ files have the lemmas for each table. The state is `before` at the start,
// `recounted` after the first step and `regrouped` after the second.
part of bundling

// This action has been added or removed, and no other has.
spec fn came_or_went(before: State, after: State, id: Text, standing: Standing) -> Bool {
  (was, now) = (before.actions.row(id), after.actions.row(id))
  (was is none and now == standing or was == standing and now is none)
    and after.actions.differs_only_at(before.actions, id)
}

// What `add_action` or `remove_action` leaves, if all was valid before.
spec fn is_recounted(before: State, after: State, id: Text, standing: Standing) -> Bool {
  key = standing.entry_key()
  is_numbered = numbers_were_given(after.actions, after.rounds, after.inboxes)
    and numbers_are_unique(after.actions, after.rounds)
    and (after.actions.row(id) is none
      or standing.number > before.inbox(standing.action.recipient).last_number)
  spares_other_bundles = every each: BundleKey {
    before.entries.row(key)?.bundle == each
      or after.entries.row(key)?.bundle == each
      or after.bundles.row(each) == before.bundles.row(each)
  }

  came_or_went(before, after, id, standing)
    and is_numbered
    and entry_follows(before, after, id, standing)
    and line_follows(before, after, id, standing)
    and state.things_match(after.lines, after.things)
    and bundles_match(after.entries, after.bundles)
    and has_dropped_labels(before, after)
    and spares_other_bundles
    and spares_old_things(before, after)
}

// Only entries and bundles have changed, and the bundles have followed the entries.
spec fn only_rebundled(before: State, after: State) -> Bool {
  identical(after, State { ..before, entries: after.entries, bundles: after.bundles })
    and after.has_counted_changes_since(before)
    and has_dropped_labels(before, after)
    and if bundles_match(before.entries, before.bundles) {
      bundles_match(after.entries, after.bundles)
    }
}

// A bundle has changed only if its entries have.
spec fn spares_untouched(before: State, after: State) -> Bool {
  every key: BundleKey {
    if is_untouched(before.entries, after.entries, key) {
      after.bundles.row(key) == before.bundles.row(key)
    }
  }
}

// What an older release stored for a personal bundle may stand for its tally, so it has to stay.
spec fn spares_old_things(before: State, after: State) -> Bool {
  every key: ThingKey {
    if key.0.is_personal() { after.things.row(key) == before.things.row(key) }
  }
}

// How the two ends of a submit or an undo compare, whichever came first. Both are valid but for
// their tallies, and their entries differ only on the topic of the action that `having` has.
spec fn has_one_more(without: State, having: State, id: Text, standing: Standing) -> Bool {
  key = standing.entry_key()
  same_entries = every other: EntryKey {
    (one, two) = (without.entries.row(other), having.entries.row(other))
    other == key
      or one?.actions == two?.actions
        and one?.newest == two?.newest
        and (other.0 == key.0 or one == two)
  }

  same_people = every topic: Topic {
    having.entries.count_in(:under(topic))
      == without.entries.count_in(:under(topic))
        + Int(topic == key.0 and without.entries.row(key) is none)
  }

  without.is_valid_but_for_tallies()
    and having.is_valid_but_for_tallies()
    and came_or_went(without, having, id, standing)
    and without.actions.row(id) is none
    and having.entries.row(key) is some(entry)
    and entry.actions == (without.entries.row(key)?.actions else 0) + 1
    and same_entries
    and same_people
}

proof fn keeping_all_but_tallies(
  before: State,
  recounted: State,
  regrouped: State,
  id: Text,
  standing: Standing,
) {
  spec key = standing.entry_key()
  spec has_come = before.actions.row(id) is none

  require before.is_valid(), is_recounted(before, recounted, id, standing)
  require is_regrouped(recounted.entries, regrouped.entries, key.0, standing.round.grouping)
  require only_rebundled(recounted, regrouped), spares_untouched(recounted, regrouped)

  claim if has_come {
    has_one_more(before, regrouped, id, standing)
  } else {
    has_one_more(regrouped, before, id, standing)
  }

  claim spares_untouched(before, regrouped) and spares_old_things(before, regrouped)

  if has_come {
    submitting_keeps_entries(before, recounted, id, standing)
    submitting_keeps_lines(before, recounted, id, standing)
  } else {
    undoing_keeps_entries(before, recounted, id, standing)
    undoing_keeps_lines(before, recounted, id, standing)
  }

  moving_keeps_entries(regrouped.actions, recounted.entries, regrouped.entries, key.0)
  regrouping_places_all(before, recounted, regrouped.entries, id, standing)
  keeping_labels(before, regrouped, id, standing)
  only_its_actor_comes_or_goes(before.entries, recounted.entries, regrouped.entries, key)
  prove regrouped.is_valid_but_for_tallies()
  prove entry_matches(regrouped.actions, key, regrouped.entries.row(key))
  prove regrouped.entries.row(key)?.bundle == recounted.entries.row(key)?.bundle
}

proof fn only_its_actor_comes_or_goes(
  before: Entries,
  recounted: Entries,
  regrouped: Entries,
  key: EntryKey,
) {
  spec change = Int(regrouped.row(key) is not none) - Int(before.row(key) is not none)

  require recounted.differs_only_at(before, key), only_moved(recounted, regrouped, key.0)

  claim regrouped.count_in(:under(key.0)) == recounted.count_in(:under(key.0))
  claim every topic: Topic {
    regrouped.count_in(:under(topic))
      == before.count_in(:under(topic)) + if topic == key.0 { change } else { 0 }
  }
}
