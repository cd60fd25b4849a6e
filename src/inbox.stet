// A reader's list of notifications, which has one for each bundle. Sentences aren't stored, so an
// undo can't leave one out of date. contents.stet opens a bundle.
import json { Json }
import ./action { Named }
import ./badge
import ./placement { several, BundleKey }
import ./sentence
import ./state {
  a_bundle_counts_each_once, newest_speaks_for_its_bundle, one_collection_is_one_topic,
  one_thing_is_the_subject, Bundle, Standing, State,
}
import ./ties

pub data Notification {
  id: Text,
  text: Text,
  verb: Text,
  actors: List<Named>,  // those whom the text names
  target: Named?,       // none if there are several
  collection: Named?,   // none unless all of its actions have the same one
  people: Int,
  things: Int,
  actions: Int,
  at: Moment,  // of the newest action
  unseen: Bool,
  muted: Bool,
}

// `mark` is what to send back, to say that all that had arrived by the first page has been seen.
pub data Page { badge: Int, mark: Int, bundles: List<Notification>, next: Text? }

pub Notification is Json { writes_null = true }
pub Page is Json { writes_null = true }

// Whether a notification is true of the actions that are standing in this bundle. It reads none of
// the stored counts.
spec fn Notification.is_true_of(self, state: State, key: BundleKey) -> Bool {
  opaque
  (actions, people) = (state.actions_in(key), state.people_in(key))
  seen = state.inboxes.row(key.reader)?.seen_through else 0
  others = people.size() - @actors.size

  is_counted =
    @people == people.size() and @things == state.things_in(key).size() and @actions == actions.size
  names_its_own = not @actors.is_empty()
    and @actors.all_distinct(actor => actor.id)
    and every actor in @actors { people.has(actor.id) }
  says_the_rest = (if others > 0 { sentence.says_others(@text, others) })
    and if @things > 1 { sentence.says_things(@text, @things) }
  is_one_kind = every each in actions {
    each.action.verb == @verb and each.action.recipient == key.reader
  }

  shows_the_newest = any newest in actions {
    newest.at == @at
      and (if @things == 1 { @target == newest.action.target } else { @target is none })
      and (if state.is_all_in_collection_of(key, newest) {
        is_collection_of(@collection, newest)
      } else {
        @collection is none
      })
      and every each in actions { each.number <= newest.number }
  }

  @id == key.id()
    and is_counted
    and names_its_own
    and says_the_rest
    and is_one_kind
    and shows_the_newest
    and @muted == state.is_about_a_muted_thing(key)
    and @unseen == any each in actions { each.number > seen }
}

// How far a reader has got in their list of bundles. What arrives after the first page goes above
// it and is on no later one, so those have to give the first page's mark.
data Cursor { mark: Int, place: Text }

fn Cursor.encode(self) -> Text { "{@mark}.{@place}" }

// Anything but a cursor starts the list from the top, as it does in the store.
fn Cursor.decode(text: Str, last_number: Int) -> Cursor {
  (digits, rest) = text.cut('.')
  if digits.parse_digits(10) is some(mark) and mark <= last_number and rest is some(place) {
    return Cursor { mark, place }
  }

  Cursor { mark: last_number, place: "" }
}

// The reader's bundles, with the one that has the newest action first.
pub fn page(state: State, reader: Str, cursor: Str, limit: Int) -> Page {
  claim every each in result.bundles {
    if state.is_valid() {
      any key: BundleKey { key.reader == reader and each.is_true_of(state, key) }
    }
  }

  // Whatever the cursor is, its mark won't be refused.
  claim 0 <= result.mark <= state.inbox(reader).last_number

  Cursor { mark, place } = Cursor.decode(cursor, state.inbox(reader).last_number)
  newest_first = state.bundles.all_by(it => it.in_inbox).under(reader).reversed()
  found = newest_first.page<(BundleKey, Bundle)>(place, limit, (key, bundle) => (key, bundle))
  bundles = found.items.map(((key, bundle)) => describe(state, reader, key, bundle))

  Page {
    badge: badge.count(state, reader),
    mark,
    bundles,
    next: found.next.map(next => Cursor { mark, place: next }.encode()),
  }
}

fn describe(state: State, reader: Str, key: BundleKey, bundle: Bundle) -> Notification {
  claim key.reader == reader
  claim if state.is_valid() and state.bundles.row(key) == bundle { result.is_true_of(state, key) }
  claim result.muted
    == (result.target is some(thing) and state.mutes.row((key.reader, thing.id)) is not none)

  check_owner(key.reader, reader)
  newest = state.newest_action(state.newest_entry(key))
  verb = state.verbs.get(newest.action.verb) else panic("a verb is never removed")
  people: Int = if key.actor == several { bundle.entries } else { 1 }
  things = state.count_things(key, bundle, newest.round)
  proof if state.is_valid() and state.bundles.row(key) == bundle {
    newest_speaks_for_its_bundle(state, key, bundle, newest)
    a_bundle_counts_each_once(state, key, bundle, newest)
    one_collection_is_one_topic(state, key, bundle, newest)
    one_thing_is_the_subject(state, key, newest)
  }

  named = ties.best_known(state, key, sentence.people_to_name(people))
  actors = named.map(entry => state.newest_action(entry).action.actor)
  prove every i in 0..actors.size { actors[i].id == named[i].1 }
  prove every i in 0..actors.size {
    if state.is_valid() and state.bundles.has(key) { state.people_in(key).has(actors[i].id) }
  }

  target: Named? = if things == 1 { newest.action.target } else { none }

  // A collection is a topic, so a bundle of several topics isn't all in one.
  has_one_topic = key.target != several or bundle.entries == 1
  collection: Named? = if has_one_topic { newest.collection() } else { none }
  object: sentence.Object = if target is some(one) {
    :thing(one.name)
  } else {
    :things(things, collection?.name)
  }

  Notification {
    id: key.id(),
    text: sentence.write(actors.map(actor => actor.name), people - actors.size, verb, object),
    verb: newest.action.verb,
    actors,
    target,
    collection,
    people,
    things,
    actions: bundle.actions,
    at: newest.at,
    unseen: state.inbox(key.reader).is_unseen(bundle.newest),
    muted: target is some(thing) and state.has_muted(key.reader, thing.id),
  }
}

pub spec fn is_collection_of(shown: Named?, standing: Standing) -> Bool {
  if standing.round.collections {
    shown == standing.action.collection?.value
  } else {
    shown is none
  }
}

// A proof can't tell that a page of an index stays in its range, so every row that's shown is
// checked here.
pub fn check_owner(owner: Str, reader: Str) {
  claim owner == reader

  if owner != reader { panic("a page has only its reader's rows") }
}
