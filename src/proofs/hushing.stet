// Why an undo never raises the badge, whatever is muted. It changes only the action's own bundle
// and that bundle's heir, and only the heir is left. If neither counted, the heir doesn't.
part of bundling

// What `heir_of` finds.
spec fn is_heir(entries: Entries, key: EntryKey, grouping: Grouping, heir: BundleKey) -> Bool {
  if grouping is :either
      and entries.row(key)?.actions == 1
      and entries.count_in(:under(key.0)) == 2 {
    is_companions_own(entries, key, heir)
  } else {
    entries.row(key)?.bundle == heir
  }
}

spec fn is_companions_own(entries: Entries, key: EntryKey, bundle: BundleKey) -> Bool {
  bundle.reader == key.0.reader
    and bundle.round == key.0.round
    and bundle.target == placement.several
    and bundle.actor != key.1
    and entries.row((key.0, bundle.actor)) is not none
    and every other: EntryKey {
      if other.0 == key.0 and entries.row(other) is not none {
        other == key or other.1 == bundle.actor
      }
    }
}

// Every entry that has changed was in `source`, and all that's left of that is in `heir`.
spec fn is_inherited(before: Entries, after: Entries, source: BundleKey, heir: BundleKey) -> Bool {
  opaque
  source.reader == heir.reader
    and every key: EntryKey { inherits(before, after, source, heir, key) }
}

spec fn inherits(
  before: Entries,
  after: Entries,
  source: BundleKey,
  heir: BundleKey,
  key: EntryKey,
) -> Bool {
  (was, now) = (before.row(key), after.row(key))
  if was?.bundle == source { now is none or now?.bundle == heir } else { now == was }
}

// `after` is `regrouped` once the heir has been tallied, labeled and hushed.
proof fn undoing_lights_nothing(
  before: State,
  regrouped: State,
  after: State,
  id: Text,
  standing: Standing,
  source: BundleKey,
  heir: BundleKey,
) {
  spec key = standing.entry_key()

  require before.is_valid(), after.is_valid(), has_one_more(regrouped, before, id, standing)
  require before.entries.row(key)?.bundle == source
  require is_heir(before.entries, key, standing.round.grouping, heir)
  require identical(after.inboxes, before.inboxes), identical(after.mutes, before.mutes)
  require identical(after, State { ..regrouped, bundles: after.bundles })
  require spares_untouched(before, regrouped),
    after.bundles.differs_only_at(regrouped.bundles, heir)

  // If neither counted toward the badge, though one was unseen, the heir has been hushed.
  require before.is_lit(source)
    or before.is_lit(heir)
    or not (before.is_unseen(source) or before.is_unseen(heir))
    or not after.is_lit(heir)

  claim every reader: Text {
    after.lit_bundles(reader).size <= before.lit_bundles(reader).size
  }

  prove has_one_more(after, before, id, standing)
  prove every other: EntryKey { inherits(before.entries, after.entries, source, heir, other) } by {
    an_entry_goes_to_the_heir(before, after, id, standing, source, heir, other)
  }

  prove is_inherited(before.entries, after.entries, source, heir)
  prove every each: BundleKey {
    each == source or each == heir or is_untouched(before.entries, after.entries, each)
  }

  an_heir_is_no_newer(before, after, source, heir)
  only_the_heir_can_light(before, after, id, standing, source, heir)
  no_more_are_lit(before, after, source, heir)
}

proof fn an_entry_goes_to_the_heir(
  before: State,
  after: State,
  id: Text,
  standing: Standing,
  source: BundleKey,
  heir: BundleKey,
  other: EntryKey,
) {
  spec key = standing.entry_key()
  spec grouping = standing.round.grouping

  require before.is_valid(), after.is_valid(), has_one_more(after, before, id, standing)
  require before.entries.row(key)?.bundle == source, is_heir(before.entries, key, grouping, heir)

  claim inherits(before.entries, after.entries, source, heir, other)

  prove is_placed(before.entries, key, grouping)
  a_round_is_placed_alike(before, before, id, standing, other)
  a_round_is_placed_alike(before, after, id, standing, other)
}

proof fn a_round_is_placed_alike(
  before: State,
  after: State,
  id: Text,
  standing: Standing,
  key: EntryKey,
) {
  require before.is_valid(), after.is_valid(), before.actions.row(id) == standing
  require every each: Text {
    after.actions.row(each) is none or after.actions.row(each) == before.actions.row(each)
  }

  claim if after.entries.row(key) is some(Entry { bundle, .. }) {
    bundle.reader == key.0.reader
      and bundle.round == key.0.round
      and key.1 != ""
      and key.0.target != ""
  }

  claim if key.0.reader == standing.action.recipient and key.0.round == standing.round.number {
    is_placed(after.entries, key, standing.round.grouping)
  }

  prove state.entry_matches(after.actions, key, after.entries.row(key))
}

proof fn only_the_heir_can_light(
  before: State,
  after: State,
  id: Text,
  standing: Standing,
  source: BundleKey,
  heir: BundleKey,
) {
  require before.is_valid(), after.is_valid(), has_one_more(after, before, id, standing)
  require identical(after.inboxes, before.inboxes), identical(after.mutes, before.mutes)
  require is_inherited(before.entries, after.entries, source, heir)
  require every key: BundleKey {
    key == source or key == heir or after.bundles.row(key) == before.bundles.row(key)
  }

  claim every key: BundleKey {
    if key != heir and after.is_lit(key) { key != source and before.is_lit(key) }
  } by {
    if key == source {
      prove bundle_matches(after.entries, key, after.bundles.row(key))
    } else {
      untouched_keeps_its_subject(before, after, id, standing, key)
    }
  }
}

proof fn an_heir_is_no_newer(before: State, after: State, source: BundleKey, heir: BundleKey) {
  require before.is_valid(),
    after.is_valid(),
    is_inherited(before.entries, after.entries, source, heir)
  require every id: Text {
    after.actions.row(id) is none or after.actions.row(id) == before.actions.row(id)
  }

  require identical(after.inboxes, before.inboxes)
  claim if after.is_unseen(heir) { before.is_unseen(source) or before.is_unseen(heir) }

  if after.bundles.row(heir) is not none {
    state.a_bundles_newest_action_stands(after, heir)
    prove every id: Text {
      if after.actions.row(id) is some(one) and after.bundle_of(one) == heir {
        before.bundles.row(source) is some(first) and one.number <= first.newest
          or before.bundles.row(heir) is some(second) and one.number <= second.newest
      }
    }
  }
}

proof fn no_more_are_lit(before: State, after: State, source: BundleKey, heir: BundleKey) {
  require source.reader == heir.reader
  require every key: BundleKey {
    if key != heir and after.is_lit(key) { key != source and before.is_lit(key) }
  }

  require if after.is_lit(heir) { before.is_lit(source) or before.is_lit(heir) }

  claim every reader: Text {
    after.lit_bundles(reader).size <= before.lit_bundles(reader).size
  } by {
    stand_in = if before.is_lit(heir) { heir } else { source }
    pigeonhole(
      after.lit_bundles(reader),
      key => if key == heir { stand_in } else { key },
      before.lit_bundles(reader),
    )
  }
}
