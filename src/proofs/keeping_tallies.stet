// Why submitting and undoing keep the tallies right. The states with and without an action differ
// in the things of at most one personal bundle, which is the one that `tallies.effect_of` finds.
part of bundling

// An entry's bundle is its actor's or a crowd, and in this action's round it goes by that grouping.
proof fn an_entry_is_placed(state: State, id: Text, standing: Standing, key: EntryKey) {
  require state.is_valid_but_for_tallies(), state.actions.row(id) == standing
  claim state.entries.row(standing.entry_key()) is not none
  claim if key.0 == standing.entry_key().0 {
    is_placed(state.entries, key, standing.round.grouping)
  }

  prove entry_matches(state.actions, key, state.entries.row(key))
  prove entry_matches(state.actions, standing.entry_key(), state.entries.row(standing.entry_key()))
}

// Whether this entry is alone without the action, and is in a crowd with it.
spec fn gains_company(without: State, standing: Standing, other: EntryKey) -> Bool {
  key = standing.entry_key()
  other.0 == key.0
    and standing.round.grouping is :either
    and without.entries.row(other) is not none
    and without.entries.row(key) is none
    and without.entries.count_in(:under(key.0)) == 1
}

proof fn only_company_moves_an_entry(
  without: State,
  having: State,
  id: Text,
  standing: Standing,
  other: EntryKey,
) {
  spec one = without.entries.row(other)
  spec two = having.entries.row(other)

  require has_one_more(without, having, id, standing)

  claim if other.0 == standing.entry_key().0 {
    is_placed(without.entries, other, standing.round.grouping)
      and is_placed(having.entries, other, standing.round.grouping)
  }

  claim if one is not none { other.1 != placement.several }
  claim one is none or gains_company(without, standing, other) or one?.bundle == two?.bundle

  an_entry_is_placed(having, id, standing, other)
  prove entry_matches(without.actions, other, without.entries.row(other))
  prove if other.0 == standing.entry_key().0 {
    is_placed(without.entries, other, standing.round.grouping)
  }
}

// What an effect says of the entries.
proof fn an_effect_follows_the_entries(
  without: State,
  having: State,
  id: Text,
  standing: Standing,
  effect: Effect?,
) {
  spec key = standing.entry_key()

  require has_one_more(without, having, id, standing), standing.round.collections
  require tallies.is_effect(without.actions, without.entries, standing, effect)

  claim follows_the_entries(without, having, standing, effect)

  only_company_moves_an_entry(without, having, id, standing, key)
  prove every other: EntryKey {
    if gains_company(without, standing, other) {
      effect?.bundle == without.entries.row(other)?.bundle
        and effect?.bundle.actor == other.1
        and having.entries.row(other)?.bundle.actor == placement.several
    }
  } by {
    only_company_moves_an_entry(without, having, id, standing, other)
  }

  if effect is some(found) {
    only_company_moves_an_entry(without, having, id, standing, (key.0, found.bundle.actor))
  }
}

spec fn follows_the_entries(
  without: State,
  having: State,
  standing: Standing,
  effect: Effect?,
) -> Bool {
  key = standing.entry_key()
  is_own = having.entries.row(key)?.bundle.actor != placement.several
  movers_are_found = every other: EntryKey {
    if gains_company(without, standing, other) {
      not is_own
        and effect?.bundle == without.entries.row(other)?.bundle
        and effect?.bundle.actor == other.1
        and having.entries.row(other)?.bundle.actor == placement.several
    }
  }

  movers_are_found and match effect {
    none => not is_own
    some(Effect { bundle, things }) => bundle.is_personal()
      and bundle.reader == key.0.reader
      and bundle.round == key.0.round
      and if is_own {
        had_it =
          tallied(without.actions, without.entries, bundle, none).has(standing.action.target.id)
        having.entries.row(key)?.bundle == bundle and things == Int(not had_it)
      } else {
        lone: EntryKey = (key.0, bundle.actor)
        gains_company(without, standing, lone)
          and things == -tallies.own_share(without.actions, without.entries, lone, bundle)
      }
  }
}

proof fn an_action_has_its_effect(
  without: State,
  having: State,
  id: Text,
  standing: Standing,
  effect: Effect?,
  bundle: BundleKey,
) {
  spec one = tallied(without.actions, without.entries, bundle, none)
  spec two = tallied(having.actions, having.entries, bundle, none)

  require has_one_more(without, having, id, standing), bundle.is_personal()
  require tallies.is_effect(without.actions, without.entries, standing, effect)

  claim if effect is some(found) and found.bundle == bundle {
    two.size() == one.size() + found.things
  } else if one.size() > 0 or two.size() > 0 {
    two.size() == one.size()
      and is_untouched(without.entries, having.entries, bundle)
      and is_untouched(having.entries, without.entries, bundle)
  }

  key = standing.entry_key()
  if effect is some(found) and found.bundle == bundle {
    an_effect_follows_the_entries(without, having, id, standing, effect)
    if having.entries.row(key)?.bundle == bundle {
      things_stay(without, having, id, standing, bundle, none)
      tallies.equal_sets(one.with_key(standing.action.target.id), two)
    } else {
      lone: EntryKey = (key.0, bundle.actor)

      // The bundle keeps the things of all its other entries.
      things_stay(without, having, id, standing, bundle, lone)
      tallies.equal_sets(tallied(without.actions, without.entries, bundle, lone), two)
    }
  } else if one.size() > 0 or two.size() > 0 {
    prove any each: Text { one.has(each) or two.has(each) } by {
      if one.size() > 0 { prove one.has(one.keys()[0]) } else { prove two.has(two.keys()[0]) }
    }

    if standing.round.collections {
      an_effect_follows_the_entries(without, having, id, standing, effect)
    } else {
      prove bundle.reader != key.0.reader or bundle.round != key.0.round
    }

    prove every other: EntryKey {
      (was, now) = (without.entries.row(other), having.entries.row(other))
      (was?.bundle != bundle and now?.bundle != bundle)
        or other != key and was == now and not gains_company(without, standing, other)
    } by {
      only_company_moves_an_entry(without, having, id, standing, other)
    }

    // No entry comes to the bundle or leaves it, so neither does a thing.
    things_stay(without, having, id, standing, bundle, none)
    tallies.equal_sets(one, two)
  }
}

// `gone` is the bundle's entry that gains company, if it has one.
proof fn things_stay(
  without: State,
  having: State,
  id: Text,
  standing: Standing,
  bundle: BundleKey,
  gone: EntryKey?,
) {
  require has_one_more(without, having, id, standing), bundle.is_personal()
  require every other: EntryKey {
    (gains_company(without, standing, other) and without.entries.row(other)?.bundle == bundle)
      == (other == gone)
  }

  claim every thing: Text {
    tallied(having.actions, having.entries, bundle, none).has(thing)
      == (tallied(without.actions, without.entries, bundle, gone).has(thing)
        or standing.is_tallied(having.entries, bundle, none) and thing == standing.action.target.id)
  }

  prove every other_id: Text {
    if without.actions.row(other_id) is some(other) {
      other.is_tallied(having.entries, bundle, none)
        == other.is_tallied(without.entries, bundle, gone)
    }
  } by {
    if without.actions.row(other_id) is some(other) {
      an_entry_is_placed(without, other_id, other, other.entry_key())
      only_company_moves_an_entry(without, having, id, standing, other.entry_key())
    }
  }
}

// `after` is `regrouped` once the effect has been saved.
proof fn keeping_tallies(
  before: State,
  regrouped: State,
  after: State,
  id: Text,
  standing: Standing,
  effect: Effect?,
) {
  spec has_come = before.actions.row(id) is none
  spec without = if has_come { before } else { regrouped }
  spec having = if has_come { regrouped } else { before }

  require before.is_valid(), has_one_more(without, having, id, standing)
  require spares_untouched(before, regrouped), spares_old_things(before, regrouped)
  require tallies.is_effect(without.actions, without.entries, standing, effect)
  require match effect {
    none => identical(after, regrouped)
    some(Effect { bundle, things }) => tallies.only_tallied(regrouped, after)
      and identical(after.things, regrouped.things)
      and after.bundles.differs_only_at(regrouped.bundles, bundle)
      and if after.bundles.row(bundle) is some(row) {
        row.tally is some(tally)
          and tally
            == tally_of(before.bundles, before.things, bundle)
              + if has_come { things } else { -things }
      }
  }

  claim after.is_valid()

  prove after.is_valid_but_for_tallies()
  prove every key: BundleKey {
    tally_matches(after.actions, after.entries, after.bundles, after.things, key)
  } by {
    prove tally_matches(before.actions, before.entries, before.bundles, before.things, key)
    if key.is_personal() {
      an_action_has_its_effect(without, having, id, standing, effect, key)
      tallies.same_things(before.things, after.things, key)
      if effect?.bundle == key {
        prove standing.round.collections
        an_effect_follows_the_entries(without, having, id, standing, effect)
        a_bundle_of_this_round_has_things(before, having, id, standing, key)
        a_bundle_of_this_round_has_things(regrouped, having, id, standing, key)
      }
    }
  }
}

// `state` has none but the actions that `having` has.
proof fn a_bundle_of_this_round_has_things(
  state: State,
  having: State,
  id: Text,
  standing: Standing,
  key: BundleKey,
) {
  spec things = tallied(state.actions, state.entries, key, none)

  require state.is_valid_but_for_tallies(), numbers_are_unique(having.actions, having.rounds)
  require having.actions.row(id) == standing, standing.round.collections
  require every each: Text {
    state.actions.row(each) is none or state.actions.row(each) == having.actions.row(each)
  }

  require key.reader == standing.action.recipient, key.round == standing.round.number

  claim (things.size() > 0) == (state.bundles.row(key) is not none)

  prove bundle_matches(state.entries, key, state.bundles.row(key))
  if things.size() > 0 { prove things.has(things.keys()[0]) }
  prove every member: EntryKey {
    if state.entries.row(member)?.bundle == key {
      any thing: Text { things.has(thing) }
    }
  } by {
    prove every each: Text {
      if state.actions.row(each) is some(one) and one.entry_key() == member {
        things.has(one.action.target.id)
      }
    }
  }
}

proof fn an_undos_effect_is_on_the_heir(
  before: State,
  after: State,
  id: Text,
  standing: Standing,
  effect: Effect?,
  heir: BundleKey,
) {
  spec key = standing.entry_key()

  require has_one_more(after, before, id, standing)
  require tallies.is_effect(after.actions, after.entries, standing, effect)
  require is_heir(before.entries, key, standing.round.grouping, heir)

  claim effect is none or effect?.bundle == heir

  if effect is some(found) {
    only_company_moves_an_entry(after, before, id, standing, (key.0, found.bundle.actor))
  }
}
