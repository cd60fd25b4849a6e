// Why submitting and undoing leave no label out of date. They drop those that might be.
part of bundling

// No label is new, and none is left on a bundle whose entries have changed.
spec fn has_dropped_labels(before: State, after: State) -> Bool {
  none_is_new = every key: BundleKey {
    if after.bundles.row(key)?.label is some(label) { before.bundles.row(key)?.label == label }
  }

  none_is_new and every key: EntryKey {
    (was, now) = (before.entries.row(key), after.entries.row(key))
    was == now
      or (if was is some(entry) { after.bundles.row(entry.bundle)?.label is none })
        and if now is some(entry) { after.bundles.row(entry.bundle)?.label is none }
  }
}

// No entry has joined this bundle, left it or changed in it.
spec fn is_untouched(before: Entries, after: Entries, bundle: BundleKey) -> Bool {
  opaque
  every key: EntryKey {
    (was, now) = (before.row(key), after.row(key))
    was == now or was?.bundle != bundle and now?.bundle != bundle
  }
}

proof fn untouched_keeps_its_subject(
  before: State,
  after: State,
  id: Text,
  standing: Standing,
  key: BundleKey,
) {
  require came_or_went(before, after, id, standing)
  require after.entries.row(standing.entry_key()) != before.entries.row(standing.entry_key())
  require is_untouched(before.entries, after.entries, key)
  claim every thing: Text {
    state.is_about(after.actions, after.entries, key, thing)
      == state.is_about(before.actions, before.entries, key, thing)
  }
}

proof fn keeping_labels(before: State, after: State, id: Text, standing: Standing) {
  require came_or_went(before, after, id, standing), has_dropped_labels(before, after)
  require after.entries.row(standing.entry_key()) != before.entries.row(standing.entry_key())
  require state.labels_match(before.actions, before.entries, before.bundles)
  claim state.labels_match(after.actions, after.entries, after.bundles)

  prove every key: BundleKey {
    if after.bundles.row(key)?.label is some(label) {
      state.is_subject(after.actions, after.entries, key, label)
    }
  } by {
    untouched_keeps_its_subject(before, after, id, standing, key)
  }
}
