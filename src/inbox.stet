// What a reader is shown. Sentences aren't stored, so an undo can't leave one out of date.
import json { Json }
import ./action { Named }
import ./personal
import ./placement { several, BundleKey, EntryKey, LineKey, ThingKey }
import ./sentence
import ./state {
  a_bundle_counts_each_once, a_stored_line_is_a_line, an_entry_is_a_line,
  newest_speaks_for_its_bundle, one_collection_is_one_topic, one_thing_is_the_subject, Bundle,
  Entry, Standing, State,
}
import ./ties

pub data Notification {
  id: Text,
  text: Text,
  verb: Text,
  actors: List<Named>,  // those whom the text names
  target: Named?,       // none if there are several
  collection: Named?,   // none unless all of its actions have the same one
  people: Int,
  things: Int,
  actions: Int,
  at: Moment,  // of the newest action
  unseen: Bool,
  muted: Bool,
}

// `mark` is what to send back, to say that all that had arrived by the first page has been seen.
pub data Page { badge: Int, mark: Int, bundles: List<Notification>, next: Text? }

pub Notification is Json { writes_null = true }
pub Page is Json { writes_null = true }

// Whether a notification is true of the actions that are standing in this bundle. It reads none of
// the stored counts.
spec fn Notification.is_true_of(self, state: State, key: BundleKey) -> Bool {
  opaque
  (actions, people) = (state.actions_in(key), state.people_in(key))
  seen = state.inboxes.row(key.reader)?.seen_through else 0
  others = people.size() - @actors.size

  is_counted =
    @people == people.size() and @things == state.things_in(key).size() and @actions == actions.size
  names_its_own = not @actors.is_empty()
    and @actors.all_distinct(actor => actor.id)
    and every actor in @actors { people.has(actor.id) }
  says_the_rest = (if others > 0 { sentence.says_others(@text, others) })
    and if @things > 1 { sentence.says_things(@text, @things) }
  is_one_kind = every each in actions {
    each.action.verb == @verb and each.action.recipient == key.reader
  }

  shows_the_newest = any newest in actions {
    newest.at == @at
      and (if @things == 1 { @target == newest.action.target } else { @target is none })
      and (if state.is_all_in_collection_of(key, newest) {
        is_collection_of(@collection, newest)
      } else {
        @collection is none
      })
      and every each in actions { each.number <= newest.number }
  }

  @id == key.id()
    and is_counted
    and names_its_own
    and says_the_rest
    and is_one_kind
    and shows_the_newest
    and @muted == state.is_about_a_muted_thing(key)
    and @unseen == any each in actions { each.number > seen }
}

// How far a reader has got in their list of bundles. What arrives after the first page goes above
// it and is on no later one, so those have to give the first page's mark.
data Cursor { mark: Int, place: Text }

fn Cursor.encode(self) -> Text { "{@mark}.{@place}" }

// Anything but a cursor starts the list from the top, as it does in the store.
fn Cursor.decode(text: Str, last_number: Int) -> Cursor {
  (digits, rest) = text.cut('.')
  if digits.parse_digits(10) is some(mark) and mark <= last_number and rest is some(place) {
    return Cursor { mark, place }
  }

  Cursor { mark: last_number, place: "" }
}

// The reader's bundles, with the one that has the newest action first.
pub fn page(state: State, reader: Str, cursor: Str, limit: Int) -> Page {
  claim every each in result.bundles {
    if state.is_valid() {
      any key: BundleKey { key.reader == reader and each.is_true_of(state, key) }
    }
  }

  // Whatever the cursor is, its mark won't be refused.
  claim 0 <= result.mark <= state.inbox(reader).last_number

  Cursor { mark, place } = Cursor.decode(cursor, state.inbox(reader).last_number)
  newest_first = state.bundles.all_by(it => it.in_inbox).under(reader).reversed()
  found = newest_first.page(place, limit, (key, bundle) => own_bundle(reader, key, bundle))
  prove every row in found.items { row.0.reader == reader and state.bundles.row(row.0) == row.1 }
  bundles = found.items.map(((key, bundle)) => describe(state, key, bundle))

  Page {
    badge: state.badge(reader),
    mark,
    bundles,
    next: found.next.map(next => Cursor { mark, place: next }.encode()),
  }
}

// A proof can't tell that a page of an index stays in its range, so this checks each row. It's
// never none.
fn own_bundle(reader: Str, key: BundleKey, bundle: Bundle) -> (BundleKey, Bundle)? {
  claim result == (key, bundle) and key.reader == reader

  if key.reader != reader { panic("a page has only its reader's bundles") }
  (key, bundle)
}

fn describe(state: State, key: BundleKey, bundle: Bundle) -> Notification {
  claim if state.is_valid() and state.bundles.row(key) == bundle { result.is_true_of(state, key) }
  claim result.muted
    == (result.target is some(thing) and state.mutes.row((key.reader, thing.id)) is not none)

  newest = state.newest_action(state.newest_entry(key))
  verb = state.verbs.get(newest.action.verb) else panic("a verb is never removed")
  people: Int = if key.actor == several { bundle.entries } else { 1 }
  things = state.count_things(key, bundle, newest.round)
  proof if state.is_valid() and state.bundles.row(key) == bundle {
    newest_speaks_for_its_bundle(state, key, bundle, newest)
    a_bundle_counts_each_once(state, key, bundle, newest)
    one_collection_is_one_topic(state, key, bundle, newest)
    one_thing_is_the_subject(state, key, newest)
  }

  named = ties.best_known(state, key, sentence.people_to_name(people))
  actors = named.map(entry => state.newest_action(entry).action.actor)
  prove every i in 0..actors.size { actors[i].id == named[i].1 }
  prove every i in 0..actors.size {
    if state.is_valid() and state.bundles.has(key) { state.people_in(key).has(actors[i].id) }
  }

  target: Named? = if things == 1 { newest.action.target } else { none }

  // A collection is a topic, so a bundle of several topics isn't all in one.
  has_one_topic = key.target != several or bundle.entries == 1
  collection: Named? = if has_one_topic { newest.collection() } else { none }
  object: sentence.Object = if target is some(one) {
    :thing(one.name)
  } else {
    :things(things, collection?.name)
  }

  Notification {
    id: key.id(),
    text: sentence.write(actors.map(actor => actor.name), people - actors.size, verb, object),
    verb: newest.action.verb,
    actors,
    target,
    collection,
    people,
    things,
    actions: bundle.actions,
    at: newest.at,
    unseen: state.inbox(key.reader).is_unseen(bundle.newest),
    muted: target is some(thing) and state.has_muted(key.reader, thing.id),
  }
}

// All that one person did to one thing, in one collection or in none. `at` and the names are those
// of their newest action.
pub data Line {
  actor: Named,
  target: Named,
  collection: Named?,
  actions: Int,
  at: Moment,
  unseen: Bool,
}

pub data Contents { entries: List<Line>, next: Text? }
pub Line is Json { writes_null = true }
pub Contents is Json { writes_null = true }

// Whether a line is true of the actions that are standing on it, which are in this reader's inbox.
spec fn Line.is_true_of(self, state: State, reader: Text) -> Bool {
  opaque
  seen = state.inboxes.row(reader)?.seen_through else 0
  any id: Text {
    state.actions.row(id) is some(newest)
      and newest.action.recipient == reader
      and state.is_line(newest, @actions)
      and @actor == newest.action.actor
      and @target == newest.action.target
      and is_collection_of(@collection, newest)
      and @at == newest.at
      and @unseen == (newest.number > seen)
  }
}

spec fn is_collection_of(shown: Named?, standing: Standing) -> Bool {
  if standing.round.collections {
    shown == standing.action.collection?.value
  } else {
    shown is none
  }
}

// What's in one of the reader's bundles, newest first, or none if they have no such bundle.
pub fn contents(state: State, reader: Str, id: Str, cursor: Str, limit: Int) -> Contents? {
  claim if state.is_valid() and result is some(Contents { entries, .. }) {
    every each in entries { each.is_true_of(state, reader) }
  }

  bundle = try BundleKey.from_id(reader, id)
  if not state.bundles.has(bundle) { return none }
  if state.has_lines(bundle) {
    page_of_lines(state, bundle, cursor, limit)
  } else {
    page_of_entries(state, bundle, cursor, limit)
  }
}

fn page_of_entries(state: State, bundle: BundleKey, cursor: Str, limit: Int) -> Contents {
  claim every each in result.entries {
    if state.is_valid() { each.is_true_of(state, bundle.reader) }
  }

  newest_first = state.entries.all_by(it => it.in_bundle).under(bundle).reversed()
  found = newest_first.page(cursor, limit, (key, entry) => own_entry(bundle.reader, key, entry))
  prove every row in found.items {
    row.0.0.reader == bundle.reader and state.entries.row(row.0) == row.1
  }

  lines = found.items.map(((key, entry)) => describe_entry(state, key, entry))

  Contents { entries: lines, next: found.next }
}

fn page_of_lines(state: State, bundle: BundleKey, cursor: Str, limit: Int) -> Contents {
  claim every each in result.entries {
    if state.is_valid() { each.is_true_of(state, bundle.reader) }
  }

  found = if bundle.is_personal() {
    personal.page_of_lines(state, bundle, cursor, limit)
  } else {
    newest_first = state.lines.all_by(it => it.in_bundle).under(bundle).reversed()
    newest_first.page<LineKey>(cursor, limit, (key, _) => key)
  }

  lines = found.items.map(key => describe_stored_line(state, bundle.reader, key))
  Contents { entries: lines, next: found.next }
}

// These two check a row as `own_bundle` does.

fn own_entry(reader: Str, key: EntryKey, entry: Entry) -> (EntryKey, Entry)? {
  claim result == (key, entry) and key.0.reader == reader

  if key.0.reader != reader { panic("a bundle has only its reader's entries") }
  (key, entry)
}

fn own_thing(bundle: BundleKey, key: ThingKey) -> ThingKey? {
  if key.0 != bundle { panic("a bundle has only its own things") }
  key
}

fn describe_entry(state: State, key: EntryKey, entry: Entry) -> Line {
  spec is_stored = state.is_valid() and state.entries.row(key) == entry
  claim if is_stored { result.is_true_of(state, key.0.reader) }

  newest = state.newest_action(key)
  if newest.round.collections {
    panic("a round that allows collections has lines of its own")
  }

  proof if is_stored { an_entry_is_a_line(state, entry, newest) }
  describe_line(state, newest, entry.actions)
}

fn describe_stored_line(state: State, reader: Str, key: LineKey) -> Line {
  claim if state.is_valid() { result.is_true_of(state, reader) }

  if key.0.reader != reader { panic("a bundle has only its reader's lines") }
  (line, newest) = (state.line(key), state.newest_on_line(key))
  proof if state.is_valid() { a_stored_line_is_a_line(state, line, newest) }
  describe_line(state, newest, line.actions)
}

fn describe_line(state: State, newest: Standing, actions: Int) -> Line {
  claim if state.is_line(newest, actions) { result.is_true_of(state, newest.action.recipient) }

  Line {
    actor: newest.action.actor,
    target: newest.action.target,
    collection: newest.collection(),
    actions,
    at: newest.at,
    unseen: state.inbox(newest.action.recipient).is_unseen(newest.number),
  }
}

// One thing in a bundle. `people` counts those who acted on it there, and the rest is from the
// newest of their actions.
pub data Thing { target: Named, people: Int, at: Moment, unseen: Bool }

pub data Things { things: List<Thing>, next: Text? }
pub Things is Json { writes_null = true }

// The things in one of the reader's bundles, newest first, or none if they have no such bundle.
pub fn list_things(state: State, reader: Str, id: Str, cursor: Str, limit: Int) -> Things? {
  bundle = try BundleKey.from_id(reader, id)
  entries = (try state.bundles.get(bundle)).entries
  if state.has_lines(bundle) { return page_of_things(state, bundle, cursor, limit) }
  if bundle.target != several {
    newest = state.newest_action(state.newest_entry(bundle))
    return Things { things: [describe_thing(state, newest, people: entries)], next: none }
  }

  newest_first = state.entries.all_by(it => it.in_bundle).under(bundle).reversed()
  found = newest_first.page(cursor, limit, (key, entry) => own_entry(bundle.reader, key, entry))
  things = found.items.map(((key, _)) => describe_thing(state, state.newest_action(key), people: 1))
  Things { things, next: found.next }
}

fn page_of_things(state: State, bundle: BundleKey, cursor: Str, limit: Int) -> Things {
  if bundle.is_personal() {
    lines = personal.page_of_things(state, bundle, cursor, limit)
    things = lines.items.map(line => describe_thing(state, state.newest_on_line(line), people: 1))
    return Things { things, next: lines.next }
  }

  newest_first = state.things.all_by(it => it.in_bundle).under(bundle).reversed()
  found = newest_first.page(cursor, limit, (key, _) => own_thing(bundle, key))
  Things { things: found.items.map(key => describe_crowds_thing(state, key)), next: found.next }
}

fn describe_crowds_thing(state: State, key: ThingKey) -> Thing {
  line = state.newest_line(key) else panic("every thing has a line")
  people = state.lines.count_under((line.0, line.1))
  describe_thing(state, state.newest_on_line(line), people)
}

fn describe_thing(state: State, newest: Standing, people: Int) -> Thing {
  unseen = state.inbox(newest.action.recipient).is_unseen(newest.number)
  Thing { target: newest.action.target, people, at: newest.at, unseen }
}
