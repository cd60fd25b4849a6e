// Why `State.subject` is right, and why labeling or hushing a bundle keeps the state valid.
part of state

pub proof fn one_thing_is_the_subject(state: State, key: BundleKey, one: Standing) {
  spec things = state.things_in(key)

  require state.actions_in(key).has(one)

  claim things.size() >= 1
  claim is_subject(
    state.actions,
    state.entries,
    key,
    if things.size() > 1 { several } else { one.action.target.id },
  )

  prove things.has(one.action.target.id)
  counting_values(state.actions_in(key), standing => standing.action.target.id, things)
  prove is_about(state.actions, state.entries, key, one.action.target.id) == (things.size() == 1)
}

proof fn a_bundle_has_an_action(state: State, key: BundleKey) {
  require state.is_valid(), state.bundles.row(key) is not none
  claim state.actions_in(key).size > 0

  newest_is_found(state, key)
}

// The two differ at most in their labels, and in what's hushed.
pub spec fn have_same_counts(before: Bundles, after: Bundles) -> Bool {
  after.has_same_origin(before) and every key: BundleKey {
    (was, now) = (before.row(key), after.row(key))
    now?.entries == was?.entries and now?.actions == was?.actions and now?.newest == was?.newest
  }
}

pub proof fn same_counts_still_match(entries: Entries, before: Bundles, after: Bundles) {
  require bundles_match(entries, before), have_same_counts(before, after)
  claim bundles_match(entries, after)

  prove every key: BundleKey { bundle_matches(entries, key, after.row(key)) } by {
    prove bundle_matches(entries, key, before.row(key))
  }
}
