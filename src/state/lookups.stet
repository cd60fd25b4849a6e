// Finds rows, by their keys or through an index.
part of state

pub fn State.inbox(self, reader: Str) -> Inbox { @inboxes.get(reader) else Inbox {} }

pub fn State.tie(self, reader: Str, person: Str) -> Tie { @ties.get((reader, person)) else Tie {} }

pub fn State.has_muted(self, reader: Str, thing: Str) -> Bool { @mutes.has((reader, thing)) }

// Their ids, in byte order.
pub fn State.muted_things(self, reader: Str) -> List<Text> {
  claim every thing: Text {
    result.has(thing) == (@mutes.row((reader, thing)) is not none)
  }

  @mutes.keys_in(:under(reader)).map(key => key.1)
}

// The `count` newest of a bundle's entries, newest first.
pub fn State.newest_entries(self, key: BundleKey, count: Int) -> List<EntryKey> {
  claim every member in result { @entries.row(member)?.bundle == key }
  claim every member: EntryKey {
    if result.size < count and @entries.row(member)?.bundle == key { result.has(member) }
  }

  @entries.all_by(it => it.in_bundle).under(key).reversed().limit(count).keys()
}

pub type LineWalk = store.Iter<LineKey, Line, store.InMemory, store.ByIndex<(BundleKey, Int)>>

// The topic's lines that are older than this number, newest first, whichever bundle has them.
pub fn State.lines_on(self, topic: Topic, before: Int = Int.max_value()) -> LineWalk {
  listing = topic.crowd()
  @lines.all_by(it => it.in_bundle).under(listing).before((listing, before)).reversed()
}

// The newest of the lines about this thing that are listed under this bundle.
pub fn State.newest_line(self, key: ThingKey) -> LineKey? {
  claim if result is some(found) { is_listed(@lines, found, key) }
  claim every other: LineKey {
    if is_listed(@lines, other, key) { result is not none }
  }

  newest = @lines.all_by(it => it.of_thing).under(key).reversed().limit(1).keys()
  newest.first()
}

// Whether one of a personal bundle's actions on this thing passes the test. It finds none unless
// the bundle's round allows collections.
pub fn State.has_action_on(
  self,
  key: BundleKey,
  thing: Text,
  passes: fn(Standing) -> Bool,
) -> Bool {
  claim result == any id: Text {
    @actions.row(id) is some(found)
      and found.is_by(key, thing)
      and passes(found)
      and @bundle_of(found) == key
  }

  walk =
    @actions.all_by(it => it.by_actor_and_thing).under((key.reader, key.round, key.actor, thing))
  spec rows = walk.plan.rows
  prove every id: Text {
    if @actions.row(id) is some(found) and found.is_by(key, thing) { rows.has(id) }
  } by {
    if @actions.row(id) is some(found) {
      spec topic = found.entry_key().0
      spec its_key = (key.reader, key.round, key.actor, thing, topic.target, found.number)
      prove @actions.rows_with(it => it.by_actor_and_thing, its_key).has(id)
    }
  }

  for row in walk {
    invariant every id: Text {
      if rows.has(id) and not _rest.rows_left().has(id) and @actions.row(id) is some(found) {
        not (passes(found) and @bundle_of(found) == key)
      }
    }

    standing = row.value()
    if not standing.is_by(key, thing) { panic("an index finds only the rows with its key") }
    if passes(standing) and @entry(standing.entry_key()).bundle == key { return true }
  }

  false
}

pub fn Standing.is_by(self, key: BundleKey, thing: Text) -> Bool {
  @round.collections
    and (@action.recipient, @round.number, @action.actor.id) == (key.reader, key.round, key.actor)
    and @action.target.id == thing
}

// The rest of these follow a key that was read from another row, so a miss is a bug.

pub fn State.entry(self, key: EntryKey) -> Entry {
  @entries.get(key) else panic("every standing action has an entry")
}

pub fn State.bundle(self, key: BundleKey) -> Bundle {
  @bundles.get(key) else panic("every entry has a bundle")
}

pub fn State.line(self, key: LineKey) -> Line {
  @lines.get(key) else panic("every standing action has a line, if its round allows collections")
}

pub fn State.newest_action(self, key: EntryKey) -> Standing {
  claim is_newest(@actions, key, result.number)
  claim result.entry_key() == key and any id: Text { @actions.row(id) == result }

  @actions.get(newest_id(@actions, key)) else panic("an index has only its table's rows")
}

fn newest_id(actions: Actions, key: EntryKey) -> Text {
  claim actions.row(result) is some(found) and found.entry_key() == key
  claim every id: Text {
    if actions.row(id) is some(other) and other.entry_key() == key {
      actions.row(result) is some(found) and other.number <= found.number
    }
  }

  newest = actions.all_by(it => it.in_entry).under(key).reversed().limit(1).keys()

  // These lead the prover from the index's keys back to the rows.
  prove every each in newest { actions.row(each) is not none }
  prove every each in newest {
    any found_key: (Topic, Text, Int) {
      (found_key.0, found_key.1) == key
        and actions.rows_with(it => it.in_entry, found_key).has(each)
    }
  }

  prove every each in newest { actions.row(each)?.entry_key() == key }
  newest.first() else panic("no entry is empty")
}

pub fn State.newest_on_line(self, key: LineKey) -> Standing {
  claim is_newest_on(@actions, key, result.number)
  claim result.is_on(key) and any id: Text { @actions.row(id) == result }

  @actions.get(newest_id_on_line(@actions, key)) else panic("an index has only its table's rows")
}

fn newest_id_on_line(actions: Actions, key: LineKey) -> Text {
  claim actions.row(result) is some(found) and found.is_on(key)
  claim every id: Text {
    if actions.row(id) is some(other) and other.is_on(key) {
      actions.row(result) is some(found) and other.number <= found.number
    }
  }

  (topic, thing, actor) = key
  line = (topic.reader, topic.round, actor, thing, topic.target)
  newest = actions.all_by(it => it.by_actor_and_thing).under(line).reversed().limit(1).keys()
  its_id = newest.first() else panic("no line is empty")

  // The prover doesn't find this by itself, so it's checked.
  if not (actions.get(its_id) is some(row) and row.round.collections and row.line_key() == key) {
    panic("an index finds only the rows with its key")
  }

  its_id
}

pub fn State.newest_entry(self, key: BundleKey) -> EntryKey {
  claim @entries.row(result)?.bundle == key
  claim every member: EntryKey {
    if @entries.row(member) is some(other) and other.bundle == key {
      @entries.row(result) is some(found) and other.newest <= found.newest
    }
  }

  newest = @entries.all_by(it => it.in_bundle).under(key).reversed().limit(1).keys()
  newest.first() else panic("no bundle is empty")
}
