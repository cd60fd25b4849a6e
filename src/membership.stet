// What a valid state means for bundles, in terms of the standing actions alone. None of this runs.
part of state

pub spec fn State.bundle_of(self, standing: Standing) -> BundleKey? {
  @entries.row(standing.entry_key())?.bundle
}

// Whether someone else acted on the same thing in the same round.
pub spec fn State.has_company(self, one: Standing) -> Bool {
  opaque
  any id: Text {
    @actions.row(id) is some(other)
      and one.shares_round_with(other)
      and one.action.target.id == other.action.target.id
      and one.action.actor.id != other.action.actor.id
  }
}

spec fn Standing.shares_round_with(self, other: Standing) -> Bool {
  @action.recipient == other.action.recipient and @round.number == other.round.number
}

pub proof fn an_action_is_in_its_recipients_bundle(state: State, id: Text, standing: Standing) {
  require state.is_valid(), state.actions.row(id) == standing
  claim state.bundle_of(standing) is some(key)
    and key.reader == standing.action.recipient
    and state.bundles.row(key) is some(bundle)
    and standing.number <= bundle.newest

  member = standing.entry_key()
  prove entry_matches(state.actions, member, state.entries.row(member))
  prove is_placed(state.entries, member, standing.round.grouping)
  prove state.bundle_of(standing) is some(key)
    and bundle_matches(state.entries, key, state.bundles.row(key))
}

// This is README.md's table of groupings.
pub proof fn bundles_follow_their_verb(
  state: State,
  ids: (Text, Text),
  one: Standing,
  other: Standing,
) {
  spec are_together = state.bundle_of(one) == state.bundle_of(other)
  spec same_actor = one.action.actor.id == other.action.actor.id
  spec same_target = one.action.target.id == other.action.target.id

  require state.is_valid(), state.actions.row(ids.0) == one, state.actions.row(ids.1) == other

  claim if are_together { one.action.verb == other.action.verb }
  claim are_together
    == (one.shares_round_with(other) and match one.round.grouping {
      :by_target => same_target
      :by_actor => same_actor
      :either if state.has_company(one) or state.has_company(other) => same_target
      :either => same_actor
      :separate => same_actor and same_target
    })

  company_is_counted(state, ids.0, one)
  company_is_counted(state, ids.1, other)
  prove if one.shares_round_with(other) { one.agrees_with(other.round, other.action.verb) }
}

proof fn company_is_counted(state: State, id: Text, one: Standing) {
  spec key = one.entry_key()

  require state.is_valid(), state.actions.row(id) == one

  claim state.entries.row(key) is not none and is_placed(state.entries, key, one.round.grouping)
  claim state.has_company(one) == (state.entries.count_in(:under(key.0)) > 1)

  prove entry_matches(state.actions, key, state.entries.row(key))
  counting_neighbors(state.entries, key)
  prove every other: EntryKey {
    if are_neighbors(key, other) and state.entries.row(other) is not none { state.has_company(one) }
  } by {
    prove entry_matches(state.actions, other, state.entries.row(other))
  }

  prove every other_id: Text {
    if state.actions.row(other_id)?.entry_key() is some(other) {
      state.entries.row(other) is not none
    }
  } by {
    if state.actions.row(other_id) is some(other) {
      an_action_is_in_its_recipients_bundle(state, other_id, other)
    }
  }
}

spec fn are_neighbors(one: EntryKey, other: EntryKey) -> Bool {
  one.0 == other.0 and one.1 != other.1
}

proof fn counting_neighbors(entries: Entries, key: EntryKey) {
  require entries.row(key) is not none
  claim (entries.count_in(:under(key.0)) > 1)
    == any other: EntryKey { are_neighbors(key, other) and entries.row(other) is not none }
}
