// What `tallies.effect_of` finds, and why. keeping_tallies.stet shows that saving it is enough.
part of tallies

// Nothing has changed but tallies, and the things that stood for them.
pub spec fn only_tallied(before: State, after: State) -> Bool {
  identical(after, State { ..before, bundles: after.bundles, things: after.things })
    and after.bundles.has_same_origin(before.bundles)
    and every key: BundleKey {
      match before.bundles.row(key) {
        some(was) => after.bundles.row(key) is some(now)
          and now == Bundle { ..was, tally: now.tally }
        none => after.bundles.row(key) is none
      }
    }
}

// The part of a valid state that an effect is worked out from.
pub spec fn is_in_order(state: State) -> Bool {
  entries_match(state.actions, state.entries)
    and actions_are_placed(state.actions, state.entries)
    and lines_match(state.actions, state.lines)
}

spec fn is_alone(state: State, key: EntryKey) -> Bool {
  is_in_order(state)
    and state.entries.count_in(:under(key.0)) == 1
    and state.entries.row(key) is some(entry)
    and entry.bundle.is_personal()
}

// How many things a bundle would lose with this entry.
pub spec fn own_share(actions: Actions, entries: Entries, key: EntryKey, bundle: BundleKey) -> Int {
  tallied(actions, entries, bundle, none).size() - tallied(actions, entries, bundle, key).size()
}

// No line on the topic has one of this entry's things.
spec fn are_apart(state: State, key: EntryKey, topic: Topic) -> Bool {
  opaque
  every each: LineKey {
    if each.0 == topic and state.lines.row(each) is not none {
      state.lines.row((key.0, each.1, key.1)) is none
    }
  }
}

// What `effect_of` finds.
pub spec fn is_effect(
  actions: Actions,
  entries: Entries,
  standing: Standing,
  found: Effect?,
) -> Bool {
  opaque
  key = standing.entry_key()
  people = entries.count_in(:under(key.0))
  own = placement.bundle_for(
    key,
    standing.round.grouping,
    if people > 1 or people == 1 and entries.row(key) is none { 2 } else { 1 },
  )
  if not standing.round.collections { return found is none }
  if own.is_personal() {
    had_it = tallied(actions, entries, own, none).has(standing.action.target.id)
    return found is some(effect) and effect.bundle == own and effect.things == Int(not had_it)
  }

  match found {
    some(Effect { bundle, things }) => people == 1
      and bundle.is_personal()
      and entries.row((key.0, bundle.actor))?.bundle == bundle
      and things == -own_share(actions, entries, (key.0, bundle.actor), bundle)
    none => every other: EntryKey {
      if people == 1 and other.0 == key.0 and entries.row(other) is some(entry) {
        not entry.bundle.is_personal()
      }
    }
  }
}

pub proof fn equal_sets(one: SpecSet<Text>, other: SpecSet<Text>) {
  require every thing: Text { one.has(thing) == other.has(thing) }
  claim one.size() == other.size()
}

proof fn a_personal_bundle_is_its_actors(state: State, bundle: BundleKey) {
  require is_in_order(state), bundle.is_personal()
  claim every id: Text {
    if state.actions.row(id) is some(one) and one.is_tallied(state.entries, bundle, none) {
      one.is_by(bundle, one.action.target.id)
    }
  }

  claim every key: EntryKey {
    if state.entries.row(key)?.bundle == bundle { key.1 == bundle.actor }
  }
}

proof fn lines_are_its_things(state: State, key: EntryKey, bundle: BundleKey) {
  require is_alone(state, key), state.entries.row(key)?.bundle == bundle

  claim every line: LineKey {
    if line.0 == key.0 and state.lines.row(line) is not none { line.2 == key.1 }
  } by {
    prove line_matches(state.actions, line, state.lines.row(line))
    prove entry_matches(state.actions, (line.0, line.2), state.entries.row((line.0, line.2)))
  }

  claim every thing: Text {
    tallied(state.actions, state.entries, bundle, none).has(thing)
      == (tallied(state.actions, state.entries, bundle, key).has(thing)
        or state.lines.row((key.0, thing, key.1)) is not none)
  } by {
    prove line_matches(state.actions, (key.0, thing, key.1), state.lines.row((key.0, thing, key.1)))
  }
}

proof fn unshared_lines_are_its_share(
  state: State,
  key: EntryKey,
  bundle: BundleKey,
  rows: SpecMap<LineKey, Line>,
) {
  require is_alone(state, key), state.entries.row(key)?.bundle == bundle
  require every line: LineKey {
    rows.has(line) == (line.0 == key.0 and state.lines.row(line) is not none)
  }

  require every other: EntryKey {
    if other != key and state.entries.row(other)?.bundle == bundle {
      are_apart(state, key, other.0)
    }
  }

  claim own_share(state.actions, state.entries, key, bundle) == rows.size()

  lines_are_its_things(state, key, bundle)
  others = tallied(state.actions, state.entries, bundle, key)
  prove every id: Text {
    if state.actions.row(id) is some(one) and one.is_tallied(state.entries, bundle, key) {
      state.lines.row((key.0, one.action.target.id, key.1)) is none
    }
  } by {
    if state.actions.row(id) is some(one) {
      prove line_matches(state.actions, one.line_key(), state.lines.row(one.line_key()))
    }
  }

  lines = rows.keys()
  added = tallied(state.actions, state.entries, bundle, none).difference(others)
  pigeonhole(lines, line => line.1, added.keys())
  pigeonhole(added.keys(), thing => (key.0, thing, key.1), lines)
  adding_new_things(others, added, tallied(state.actions, state.entries, bundle, none))
}

proof fn adding_new_things(first: SpecSet<Text>, more: SpecSet<Text>, all: SpecSet<Text>) {
  require every thing: Text { not (first.has(thing) and more.has(thing)) }
  require every thing: Text { all.has(thing) == (first.has(thing) or more.has(thing)) }
  claim all.size() == first.size() + more.size()
  decreases more.size()

  match more.keys().first() {
    some(thing) => adding_new_things(first.with_key(thing), more.without(thing), all)
    none => equal_sets(first, all)
  }
}

pub proof fn same_things(before: Things, after: Things, bundle: BundleKey) {
  require every key: ThingKey {
    if key.0 == bundle { after.row(key) == before.row(key) }
  }

  claim stored_things(before, bundle).size == stored_things(after, bundle).size

  pigeonhole(stored_things(before, bundle), key => key, stored_things(after, bundle))
  pigeonhole(stored_things(after, bundle), key => key, stored_things(before, bundle))
}
