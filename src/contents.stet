// What a reader is shown when they open a bundle: its lines, or its things. Each kind of bundle
// finds those in its own way, in contents/, and they're all described here.
import json { Json }
import ./action { Named }
import ./contents/crowd
import ./contents/personal
import ./contents/plain
import ./contents/summary { Summary }
import ./inbox { check_owner, is_collection_of }
import ./placement { BundleKey, Kind }
import ./state { State }

// All that one person did to one thing, in one collection or in none. `at` and the names are those
// of their newest action.
pub data ShownLine {
  actor: Named,
  target: Named,
  collection: Named?,
  actions: Int,
  at: Moment,
  unseen: Bool,
}

// One thing in a bundle. `people` counts those who acted on it there, and the rest is from the
// newest of their actions.
pub data ShownThing { target: Named, people: Int, at: Moment, unseen: Bool }

pub data LinePage { entries: List<ShownLine>, next: Text? }
pub data ThingPage { things: List<ShownThing>, next: Text? }

pub ShownLine is Json { writes_null = true }
pub LinePage is Json { writes_null = true }
pub ThingPage is Json { writes_null = true }

// Whether a line is true of the actions that are standing on it, which are in this reader's inbox.
spec fn ShownLine.is_true_of(self, state: State, reader: Text) -> Bool {
  opaque
  seen = state.inboxes.row(reader)?.seen_through else 0
  any id: Text {
    state.actions.row(id) is some(newest)
      and newest.action.recipient == reader
      and state.is_line(newest, @actions)
      and @actor == newest.action.actor
      and @target == newest.action.target
      and is_collection_of(@collection, newest)
      and @at == newest.at
      and @unseen == (newest.number > seen)
  }
}

// The lines of one of the reader's bundles, newest first, or none if they have no such bundle.
pub fn lines(state: State, reader: Str, id: Str, cursor: Str, limit: Int) -> LinePage? {
  claim if state.is_valid() and result is some(LinePage { entries, .. }) {
    every each in entries { each.is_true_of(state, reader) }
  }

  (bundle, kind) = try find(state, reader, id)
  found = match kind {
    :plain => plain.lines(state, bundle, cursor, limit)
    :crowd => crowd.lines(state, bundle, cursor, limit)
    :personal => personal.lines(state, bundle, cursor, limit)
  }

  LinePage {
    entries: found.items.map(line => describe_line(state, reader, line)),
    next: found.next,
  }
}

// The things in one of the reader's bundles, newest first, or none if they have no such bundle.
pub fn things(state: State, reader: Str, id: Str, cursor: Str, limit: Int) -> ThingPage? {
  (bundle, kind) = try find(state, reader, id)
  found = match kind {
    :plain => plain.things(state, bundle, cursor, limit)
    :crowd => crowd.things(state, bundle, cursor, limit)
    :personal => personal.things(state, bundle, cursor, limit)
  }

  shown = found.items.map(thing => describe_thing(state, reader, thing))
  ThingPage { things: shown, next: found.next }
}

fn find(state: State, reader: Str, id: Str) -> (BundleKey, Kind)? {
  bundle = try BundleKey.from_id(reader, id)
  if not state.bundles.has(bundle) { return none }
  round = state.newest_action(state.newest_entry(bundle)).round
  (bundle, bundle.kind(round))
}

fn describe_line(state: State, reader: Str, line: Summary) -> ShownLine {
  claim if state.is_line(line.newest, line.count) { result.is_true_of(state, reader) }

  Summary { newest, count } = line
  check_owner(newest.action.recipient, reader)
  ShownLine {
    actor: newest.action.actor,
    target: newest.action.target,
    collection: newest.collection(),
    actions: count,
    at: newest.at,
    unseen: state.inbox(reader).is_unseen(newest.number),
  }
}

fn describe_thing(state: State, reader: Str, thing: Summary) -> ShownThing {
  Summary { newest, count } = thing
  check_owner(newest.action.recipient, reader)
  unseen = state.inbox(reader).is_unseen(newest.number)
  ShownThing { target: newest.action.target, people: count, at: newest.at, unseen }
}
