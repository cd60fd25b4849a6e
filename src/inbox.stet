// What a reader is shown. Sentences aren't stored, so an undo can't leave one out of date.
import json { Json }
import ./action { Named }
import ./placement { several, BundleKey }
import ./sentence
import ./state { Bundle, State }
import ./ties

pub data Notification {
  id: Text,
  text: Text,
  verb: Text,
  actors: List<Named>,  // those whom the text names
  target: Named?,       // none if there are several
  people: Int,
  things: Int,
  actions: Int,
  at: Moment,  // of the newest action
  unseen: Bool,
}

// `mark` is what to send back, to say that everything up to this moment has been seen.
pub data Page { badge: Int, mark: Int, bundles: List<Notification>, next: Text? }

pub Notification is Json { writes_null = true }
pub Page is Json { writes_null = true }

// The reader's bundles, with the one that has the newest action first.
pub fn page(state: State, reader: Str, cursor: Str, limit: Int) -> Page {
  newest_first = state.bundles.all_by(it => it.in_inbox).under(reader).reversed()
  found = newest_first.page(cursor, limit, (key, bundle) => some(describe(state, key, bundle)))
  Page {
    badge: state.badge(reader),
    mark: state.inbox(reader).last_number,
    bundles: found.items,
    next: found.next,
  }
}

fn describe(state: State, key: BundleKey, bundle: Bundle) -> Notification {
  newest = state.newest_action(state.newest_entry(key))
  verb = state.verbs.get(newest.action.verb) else panic("a verb is never removed")
  people: Int = if key.actor == several { bundle.entries } else { 1 }
  things: Int = if key.target == several { bundle.entries } else { 1 }

  named = ties.best_known(state, key, sentence.people_to_name(people))
  actors = named.map(entry => state.newest_action(entry).action.actor)
  target: Named? = if things == 1 { newest.action.target } else { none }
  object: sentence.Object = if target is some(one) { :thing(one.name) } else { :things(things) }
  Notification {
    id: key.id(),
    text: sentence.write(actors.map(actor => actor.name), people - actors.size, verb, object),
    verb: newest.action.verb,
    actors,
    target,
    people,
    things,
    actions: bundle.actions,
    at: newest.at,
    unseen: state.inbox(key.reader).is_unseen(bundle.newest),
  }
}

// All that one person did to one thing. `at` and the names are those of their newest action.
pub data Line { actor: Named, target: Named, actions: Int, at: Moment, unseen: Bool }

pub data Contents { entries: List<Line>, next: Text? }
pub Contents is Json { writes_null = true }

// What's in one of the reader's bundles, newest first, or none if they have no such bundle.
pub fn contents(state: State, reader: Str, id: Str, cursor: Str, limit: Int) -> Contents? {
  bundle = try BundleKey.from_id(reader, id)
  if not state.bundles.has(bundle) { return none }

  newest_first = state.entries.all_by(it => it.in_bundle).under(bundle).reversed()
  found = newest_first.page(cursor, limit, (key, entry) => {
    newest = state.newest_action(key)
    some(Line {
      actor: newest.action.actor,
      target: newest.action.target,
      actions: entry.actions,
      at: newest.at,
      unseen: state.inbox(reader).is_unseen(entry.newest),
    })
  })

  Contents { entries: found.items, next: found.next }
}
