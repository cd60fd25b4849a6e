// Why a bundle's stored counts are those of its people, its things and its actions.
part of state

spec fn State.entries_in(self, key: BundleKey) -> [EntryKey] {
  opaque

  claim result.all_distinct(member => member)
  claim every member: EntryKey { result.has(member) == (@entries.row(member)?.bundle == key) }

  @entries.contents().entry_list().filter(row => row.value.bundle == key).map(row => row.key)
}

proof fn entries_are_counted(state: State, key: BundleKey, bundle: Bundle) {
  require bundles_match(state.entries, state.bundles), state.bundles.row(key) == bundle
  claim state.entries_in(key).size == bundle.entries

  prove bundle_matches(state.entries, key, state.bundles.row(key))
  prove state.entries.sum(entry => if entry.bundle == key { 1 } else { 0 })
      == state.entries.contents().entry_list().count(row => row.value.bundle == key) by {
    unfold state.entries.sum(entry => if entry.bundle == key { 1 } else { 0 }) 2
  }
}

proof fn entries_are_its_actions(state: State, key: BundleKey) {
  require state.is_valid()
  claim every standing in state.actions_in(key) { state.entries_in(key).has(standing.entry_key()) }
  claim every member in state.entries_in(key) {
    fits(member, key) and any standing in state.actions_in(key) { standing.entry_key() == member }
  }
}

proof fn counting_values<T: Exact>(members: [T], value: fn(T) -> Text, values: SpecSet<Text>) {
  require every member in members { values.has(value(member)) }
  require every each in values.keys() {
    any member in members { value(member) == each }
  }

  claim if members.all_distinct(value) { values.size() == members.size }
  claim if members.size > 0 and every member in members { value(member) == value(members[0]) } {
    values.size() == 1
  }

  if members.all_distinct(value) { pigeonhole(members, value, values.keys()) }
  pigeonhole(values.keys(), each => each, members.map(value))
}

spec fn count_in_entry(actions: [Standing], key: EntryKey) -> Int {
  actions.count(standing => standing.entry_key() == key)
}

proof fn actions_are_counted(state: State, key: BundleKey, bundle: Bundle) {
  require state.is_valid(), state.bundles.row(key) == bundle
  claim state.actions_in(key).size == bundle.actions

  (rows, members, all) =
    (state.entries.contents().entry_list(), state.entries_in(key), state.all_actions())
  prove bundle_matches(state.entries, key, state.bundles.row(key))
  prove bundle.actions
      == rows.sum(row => if row.value.bundle == key { row.value.actions } else { 0 }) by {
    unfold state.entries.sum(entry => if entry.bundle == key { entry.actions } else { 0 }) 2
  }

  prove every row in rows { row.value.actions == count_in_entry(all, row.key) } by {
    an_entry_counts_its_actions(state, row.key, row.value)
  }

  prove bundle.actions == members.sum(member => count_in_entry(all, member))
  counting_by_entry(all, members)
  prove state.actions_in(key).size == all.count(standing => members.has(standing.entry_key())) by {
    unfold state.actions_in(key)
  }
}

proof fn counting_by_entry(actions: [Standing], members: [EntryKey]) {
  require members.all_distinct(member => member)
  claim members.sum(member => count_in_entry(actions, member))
    == actions.count(standing => members.has(standing.entry_key()))

  if members.size > 0 { counting_by_entry(actions, members[..members.size - 1]) }
}
