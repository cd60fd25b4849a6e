// Why `State.subject` is right, and what labeling or hushing a bundle leaves alone.
part of state

pub proof fn one_thing_is_the_subject(state: State, key: BundleKey, one: Standing) {
  spec things = state.things_in(key)

  require state.actions_in(key).has(one)

  claim things.size() >= 1
  claim is_subject(
    state.actions,
    state.entries,
    key,
    if things.size() > 1 { several } else { one.action.target.id },
  )

  prove things.has(one.action.target.id)
  counting_values(state.actions_in(key), standing => standing.action.target.id, things)
  prove is_about(state.actions, state.entries, key, one.action.target.id) == (things.size() == 1)
}

// The two differ at most in their labels, and in what's hushed.
pub spec fn have_same_counts(before: Bundles, after: Bundles) -> Bool {
  after.has_same_origin(before) and every key: BundleKey {
    (was, now) = (before.row(key), after.row(key))
    now?.entries == was?.entries
      and now?.actions == was?.actions
      and now?.newest == was?.newest
      and now?.tally == was?.tally
  }
}
