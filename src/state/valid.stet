// What's true of the stored data as a whole. `State.rules` has it proved that every change keeps it
// so. None of this runs.
part of state

// Each fact takes only the tables that it's about, so that an edit of another plainly keeps it.
pub type Inboxes = store.Table<Text, Inbox>
pub type Rounds = store.Table<(Text, Text), Round>
pub type Actions = store.Table<Text, Standing, store.InMemory, ActionIndexes>
pub type Entries = store.Table<EntryKey, Entry, store.InMemory, EntryIndexes>
pub type Bundles = store.Table<BundleKey, Bundle, store.InMemory, BundleIndexes>
pub type Lines = store.Table<LineKey, Line, store.InMemory, LineIndexes>
pub type Things = store.Table<ThingKey, Thing, store.InMemory, ThingIndexes>

pub spec fn State.is_valid(self) -> Bool {
  @is_valid_but_for_tallies() and tallies_match(@actions, @entries, @bundles, @things)
}

pub spec fn State.is_valid_but_for_tallies(self) -> Bool {
  numbers_were_given(@actions, @rounds, @inboxes)
    and numbers_are_unique(@actions, @rounds)
    and entries_match(@actions, @entries)
    and bundles_match(@entries, @bundles)
    and actions_are_placed(@actions, @entries)
    and lines_match(@actions, @lines)
    and things_match(@lines, @things)
    and labels_match(@actions, @entries, @bundles)
}

pub proof fn new_state_is_valid() { claim State {}.is_valid() }

// No action or round is ahead of its inbox, so the next number is new, and higher than all of
// theirs.
pub spec fn numbers_were_given(actions: Actions, rounds: Rounds, inboxes: Inboxes) -> Bool {
  opaque
  (every id: Text {
    if actions.row(id) is some(standing) {
      standing.round.number <= standing.number <= last_given(inboxes, standing.action.recipient)
    }
  })
    and every key: (Text, Text) {
      if rounds.row(key) is some(round) { round.number <= last_given(inboxes, key.0) }
    }
}

spec fn last_given(inboxes: Inboxes, reader: Text) -> Int {
  inboxes.row(reader)?.last_number else 0
}

// In one inbox, a number means one action, and a round's number means one verb and one grouping.
pub spec fn numbers_are_unique(actions: Actions, rounds: Rounds) -> Bool {
  opaque
  among_actions = every id: Text {
    every other_id: Text {
      if actions.row(id) is some(one)
          and actions.row(other_id) is some(other)
          and one.action.recipient == other.action.recipient {
        (one.number != other.number or id == other_id)
          and one.agrees_with(other.round, other.action.verb)
      }
    }
  }

  with_latest_rounds = every id: Text {
    every key: (Text, Text) {
      if actions.row(id) is some(one)
          and rounds.row(key) is some(round)
          and one.action.recipient == key.0 {
        one.agrees_with(round, key.1)
      }
    }
  }

  among_latest_rounds = every key: (Text, Text) {
    every other_key: (Text, Text) {
      if rounds.row(key) is some(one)
          and rounds.row(other_key) is some(other)
          and key.0 == other_key.0 {
        one.number != other.number or key.1 == other_key.1
      }
    }
  }

  among_actions and with_latest_rounds and among_latest_rounds
}

spec fn Standing.agrees_with(self, round: Round, verb: Text) -> Bool {
  @round.number != round.number
    or (@action.verb == verb
      and @round.grouping == round.grouping
      and @round.collections == round.collections)
}

// An entry has the count of its standing actions, and the number of the newest.
pub spec fn entries_match(actions: Actions, entries: Entries) -> Bool {
  opaque
  every key: EntryKey { entry_matches(actions, key, entries.row(key)) }
}

pub spec fn entry_matches(actions: Actions, key: EntryKey, row: Entry?) -> Bool {
  opaque
  (row?.actions else 0) == actions.sum(standing => Int(standing.entry_key() == key)) and match row {
    some(entry) => is_newest(actions, key, entry.newest)
    none => every id: Text { actions.row(id)?.entry_key() != key }
  }
}

// One of the entry's standing actions has this number, and none has a higher one.
pub spec fn is_newest(actions: Actions, key: EntryKey, number: Int) -> Bool {
  stands = any id: Text {
    actions.row(id) is some(standing) and standing.entry_key() == key and standing.number == number
  }

  stands and every id: Text {
    if actions.row(id) is some(standing) and standing.entry_key() == key {
      standing.number <= number
    }
  }
}

// A bundle has the counts of its entries and of their actions, and the number of the newest.
pub spec fn bundles_match(entries: Entries, bundles: Bundles) -> Bool {
  opaque
  every key: BundleKey { bundle_matches(entries, key, bundles.row(key)) }
}

pub spec fn bundle_matches(entries: Entries, key: BundleKey, row: Bundle?) -> Bool {
  opaque
  is_counted = (row?.entries else 0)
      == entries.sum(entry => if entry.bundle == key { 1 } else { 0 })
    and (row?.actions else 0)
      == entries.sum(entry => if entry.bundle == key { entry.actions } else { 0 })
  none_is_newer = every member: EntryKey {
    if entries.row(member) is some(entry) and entry.bundle == key {
      row is some(bundle) and entry.newest <= bundle.newest
    }
  }

  newest_stands = if row is some(bundle) {
    any member: EntryKey {
      entries.row(member) is some(entry) and entry.bundle == key and entry.newest == bundle.newest
    }
  }

  is_counted and none_is_newer and newest_stands
}

// Each action's entry is in the bundle that its round's grouping calls for.
pub spec fn actions_are_placed(actions: Actions, entries: Entries) -> Bool {
  opaque
  every id: Text {
    if actions.row(id) is some(standing) {
      is_placed(entries, standing.entry_key(), standing.round.grouping)
    }
  }
}

// This doesn't call `placement.bundle_for`, or a slip there would change the rule with the code.
pub spec fn is_placed(entries: Entries, key: EntryKey, grouping: Grouping) -> Bool {
  (topic, actor) = key
  has_company = entries.count_in(:under(topic)) > 1
  joins_people = grouping is :by_target or grouping is :either and has_company
  joins_things = grouping is :by_actor or grouping is :either and not has_company
  if entries.row(key) is some(Entry { bundle, .. }) {
    bundle.reader == topic.reader
      and bundle.round == topic.round
      and bundle.actor == (if joins_people { several } else { actor })
      and bundle.target == (if joins_things { several } else { topic.target })
  }
}

// In a round that allows collections, a line has the count of its standing actions, and the number
// of the newest. Other rounds have no lines.
pub spec fn lines_match(actions: Actions, lines: Lines) -> Bool {
  opaque
  every key: LineKey { line_matches(actions, key, lines.row(key)) }
}

pub spec fn line_matches(actions: Actions, key: LineKey, row: Line?) -> Bool {
  opaque
  (row?.actions else 0) == actions.sum(standing => Int(standing.is_on(key))) and match row {
    some(line) => is_newest_on(actions, key, line.newest)
    none => every id: Text {
      if actions.row(id) is some(standing) { not standing.is_on(key) }
    }
  }
}

pub spec fn Standing.is_on(self, key: LineKey) -> Bool { @round.collections and @line_key() == key }

pub spec fn is_newest_on(actions: Actions, key: LineKey, number: Int) -> Bool {
  stands = any id: Text {
    actions.row(id) is some(standing) and standing.is_on(key) and standing.number == number
  }

  stands and every id: Text {
    if actions.row(id) is some(standing) and standing.is_on(key) { standing.number <= number }
  }
}

// A thing is stored under a crowd just where one of its lines is listed.
pub spec fn things_match(lines: Lines, things: Things) -> Bool {
  opaque
  every key: ThingKey {
    if key.0.actor == several { (things.row(key) is not none) == has_listing(lines, key) }
  }
}

pub spec fn has_listing(lines: Lines, thing: ThingKey) -> Bool {
  opaque
  any key: LineKey { is_listed(lines, key, thing) }
}

pub spec fn is_listed(lines: Lines, key: LineKey, thing: ThingKey) -> Bool {
  lines.row(key) is not none and key.1 == thing.1 and key.0.crowd() == thing.0
}

// A personal bundle with lines knows how many things it has. Data from before tallies stores those
// things, so this is true of it too.
pub spec fn tallies_match(
  actions: Actions,
  entries: Entries,
  bundles: Bundles,
  things: Things,
) -> Bool {
  opaque
  every key: BundleKey { tally_matches(actions, entries, bundles, things, key) }
}

pub spec fn tally_matches(
  actions: Actions,
  entries: Entries,
  bundles: Bundles,
  things: Things,
  key: BundleKey,
) -> Bool {
  count = tallied(actions, entries, key, none).size()
  if key.actor != several and count > 0 { tally_of(bundles, things, key) == count }
}

pub spec fn tally_of(bundles: Bundles, things: Things, key: BundleKey) -> Int {
  bundle = bundles.row(key) else return 0
  bundle.tally else stored_things(things, key).size
}

// The things of a bundle's standing actions, if their round allows collections, leaving out the
// actions of the entry `except`.
pub spec fn tallied(
  actions: Actions,
  entries: Entries,
  key: BundleKey,
  except: EntryKey?,
) -> SpecSet<Text> {
  opaque

  claim every thing: Text {
    result.has(thing) == any id: Text {
      actions.row(id) is some(standing)
        and standing.is_tallied(entries, key, except)
        and standing.action.target.id == thing
    }
  }

  ids = actions.contents().filter((_, each) => each.is_tallied(entries, key, except)).keys()
  SpecSet<Text>.of(ids.map(id => thing_of(actions, id)))
}

spec fn thing_of(actions: Actions, id: Text) -> Text {
  standing = actions.row(id) else return ""
  standing.action.target.id
}

pub spec fn Standing.is_tallied(self, entries: Entries, key: BundleKey, except: EntryKey?) -> Bool {
  @round.collections and entries.row(@entry_key())?.bundle == key and @entry_key() != except
}

// No label is out of date. Data from before labels has none, so this is true of it too.
pub spec fn labels_match(actions: Actions, entries: Entries, bundles: Bundles) -> Bool {
  opaque
  every key: BundleKey {
    if bundles.row(key)?.label is some(label) { is_subject(actions, entries, key, label) }
  }
}

// The bundle is about this thing alone, or if that's `several`, about no thing alone.
pub spec fn is_subject(actions: Actions, entries: Entries, key: BundleKey, subject: Text) -> Bool {
  opaque
  every thing: Text {
    is_about(actions, entries, key, thing) == (thing == subject and subject != several)
  }
}

// Every standing action in the bundle is on this thing.
pub spec fn is_about(actions: Actions, entries: Entries, key: BundleKey, thing: Text) -> Bool {
  opaque
  every id: Text {
    if actions.row(id) is some(standing) and entries.row(standing.entry_key())?.bundle == key {
      standing.action.target.id == thing
    }
  }
}

// What `State.rules` asks of a change to entries and bundles, even if the data wasn't valid.
pub spec fn State.has_counted_changes_since(self, was: State) -> Bool {
  counts_follow = every key: BundleKey {
    (now, then) = (@bundles.row(key), was.bundles.row(key))
    entries = @entries.sum_change(was.entries, entry => if entry.bundle == key { 1 } else { 0 })
    actions =
      @entries.sum_change(was.entries, entry => if entry.bundle == key { entry.actions } else { 0 })
    entries == (now?.entries else 0) - (then?.entries else 0)
      and actions == (now?.actions else 0) - (then?.actions else 0)
  }

  changes_fit = every key: EntryKey {
    if @entries.row(key) is some(entry) { fits(key, entry.bundle) or was.entries.row(key) == entry }
  }

  @entries.has_same_origin(was.entries)
    and @bundles.has_same_origin(was.bundles)
    and counts_follow
    and changes_fit
}
