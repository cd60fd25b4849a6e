// Why `State.count_things` is right for each kind of bundle, whether it reads a crowd's stored
// things, a personal bundle's tally or a plain one's entries.
part of state

proof fn listed_means_inside(state: State, key: LineKey, thing: ThingKey) {
  require state.is_valid(),
    state.bundles.row(thing.0) is not none,
    is_listed(state.lines, key, thing)
  claim any id: Text { state.is_stored_as(id, thing) }

  a_crowd_has_its_whole_topic(state, thing.0, key.0)
}

// Whether this action is on the thing and in its bundle, in a round that allows collections.
spec fn State.is_stored_as(self, id: Text, thing: ThingKey) -> Bool {
  @actions.row(id) is some(standing)
    and standing.round.collections
    and @bundle_of(standing) == thing.0
    and standing.action.target.id == thing.1
}

proof fn a_stored_thing_has_an_action(state: State, thing: ThingKey) {
  require state.is_valid(),
    state.bundles.row(thing.0) is not none,
    state.things.row(thing) is not none,
    thing.0.actor == several
  claim any id: Text { state.is_stored_as(id, thing) }

  prove every key: LineKey {
    if is_listed(state.lines, key, thing) {
      any id: Text { state.is_stored_as(id, thing) }
    }
  } by {
    listed_means_inside(state, key, thing)
  }
}

proof fn an_actions_thing_is_stored(state: State, bundle: BundleKey, id: Text, standing: Standing) {
  spec key = standing.line_key()

  require state.is_valid(), state.actions.row(id) == standing
  require standing.round.collections, state.bundle_of(standing) == bundle, bundle.actor == several

  claim is_listed(state.lines, key, (bundle, standing.action.target.id))
  claim state.things.row((bundle, standing.action.target.id)) is not none
}

// Whether this is the answer for the round of each of the bundle's actions.
spec fn State.allows_collections(self, bundle: BundleKey, answer: Bool) -> Bool {
  every id: Text {
    if @actions.row(id) is some(standing) and @bundle_of(standing) == bundle {
      standing.round.collections == answer
    }
  }
}

proof fn lines_go_by_the_round(state: State, bundle: BundleKey, one: Standing) {
  require state.is_valid(), state.actions_in(bundle).has(one)
  claim state.allows_collections(bundle, one.round.collections)
}

proof fn a_tally_counts_its_things(state: State, bundle: BundleKey, one: Standing) {
  require state.is_valid(), bundle.actor != several, state.actions_in(bundle).has(one)
  require state.allows_collections(bundle, true)
  claim state.things_in(bundle).size() == tally_of(state.bundles, state.things, bundle)

  (things, counted) = (state.things_in(bundle), tallied(state.actions, state.entries, bundle, none))
  prove every standing in state.actions_in(bundle) { counted.has(standing.action.target.id) }
  prove every thing in counted.keys() { things.has(thing) }
  pigeonhole(counted.keys(), thing => thing, things.keys())
  pigeonhole(things.keys(), thing => thing, counted.keys())
}

proof fn stored_things_are_counted(state: State, bundle: BundleKey) {
  require state.is_valid(), state.bundles.row(bundle) is not none, bundle.actor == several
  require state.allows_collections(bundle, true)
  claim state.things_in(bundle).size() == stored_things(state.things, bundle).size

  things = stored_things(state.things, bundle)
  prove every thing in things { thing.0 == bundle }
  prove every thing in things { state.things_in(bundle).has(thing.1) } by {
    a_stored_thing_has_an_action(state, thing)
  }

  prove every id: Text {
    if state.actions.row(id) is some(standing) and state.bundle_of(standing) == bundle {
      things.has((bundle, standing.action.target.id))
    }
  } by {
    if state.actions.row(id) is some(standing) {
      an_actions_thing_is_stored(state, bundle, id, standing)
    }
  }

  prove every standing in state.actions_in(bundle) {
    things.has((bundle, standing.action.target.id))
  }

  counting_values(things, thing => thing.1, state.things_in(bundle))
}

proof fn topics_are_things(state: State, key: BundleKey, bundle: Bundle) {
  require state.is_valid(), state.bundles.row(key) == bundle, state.allows_collections(key, false)
  claim state.things_in(key).size() == if key.target == several { bundle.entries } else { 1 }

  entries_are_counted(state, key, bundle)
  entries_are_its_actions(state, key)
  counting_values(state.entries_in(key), member => member.0.target, state.things_in(key))
}
