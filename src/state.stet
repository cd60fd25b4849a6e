// The stored rows and their tables. The parts in state/ have their indexes, lookups and rules.
part state/indexes, state/lookups, state/things, state/rules, state/valid, state/membership
part proofs/counts, proofs/counting_lines, proofs/counting_things, proofs/subjects, proofs/unseen

import codec
import error
import sha256
import server/saved_state { Tx }
import server/store
import ./action { Action, Named }
import ./badge
import ./older_data
import ./placement { several, BundleKey, EntryKey, LineKey, Round, ThingKey, Topic }
import ./roles { Role }
import ./verb { Grouping, Verb }

pub type Count = Int where it >= 1

// An inbox numbers its actions as they arrive. Those numbers order it, whatever the clock does.
pub data Inbox { last_number: Int = 0, seen_through: Int = 0 }
  where 0 <= seen_through <= last_number

pub fn Inbox.is_unseen(self, number: Int) -> Bool { number > @seen_through }

// An action that hasn't been undone.
pub data Standing { action: Action, at: Moment, number: Int, round: Round }

// The action's collection, as far as its inbox is concerned.
pub fn Standing.collection(self) -> Named? {
  if @round.collections { @action.collection?.value } else { none }
}

pub fn Standing.entry_key(self) -> EntryKey {
  target: Text = match @collection() {
    some(collection) => placement.collection_target(collection.id)
    none => @action.target.id
  }

  (Topic { reader: @action.recipient, round: @round.number, target }, @action.actor.id)
}

pub fn Standing.line_key(self) -> LineKey { (@entry_key().0, @action.target.id, @action.actor.id) }

// placement.stet says what these are. `newest` is the highest number among their standing actions.
pub data Entry { bundle: BundleKey, actions: Count, newest: Int }
pub data Line { actions: Count, newest: Int }
pub data Thing { newest: Int }

pub Line is store.Row { removed = ["bundle"] }

pub data Bundle {
  entries: Count,
  actions: Count,
  newest: Int,
  label: Text? = none,         // its `State.subject`, if labels.stet has worked that out
  hushed_by: List<Text> = [],  // the muted things that it's hushed for, as muting.stet explains
  tally: Int? = none,          // its number of things, if tallies.stet keeps that
}

// A bundle whose key names its thing needs no label.
pub fn Bundle.known_subject(self, key: BundleKey) -> Text? { key.thing() else @label }

pub type Closeness = Int where 0 <= it <= 100

// How well a reader knows someone. The application gives `closeness`, and `actions` counts the
// reader's own standing actions in that person's inbox.
pub data Tie { closeness: Closeness = 0, actions: Size = 0 }

pub data Mute {}

pub data Token { reader: Text }

pub type State {
  // By name.
  pub verbs: store.Table<Text, Verb> = store.Table(),
  // By reader.
  pub inboxes: store.Table<Text, Inbox> = store.Table(),
  // The latest round, by reader and verb.
  pub rounds: store.Table<(Text, Text), Round> = store.Table(),
  // By the application's id.
  pub actions: store.Table<Text, Standing, store.InMemory, ActionIndexes> = store.Table(),
  pub entries: store.Table<EntryKey, Entry, store.InMemory, EntryIndexes> = store.Table(),
  pub bundles: store.Table<BundleKey, Bundle, store.InMemory, BundleIndexes> = store.Table(),
  // These two are only for rounds that allow collections. A thing is where its lines are listed.
  pub lines: store.Table<LineKey, Line, store.InMemory, LineIndexes> = store.Table(),
  pub things: store.Table<ThingKey, Thing, store.InMemory, ThingIndexes> = store.Table(),
  // By reader and person. A stranger has no row.
  pub ties: store.Table<(Text, Text), Tie> = store.Table(),
  // By reader and thing.
  pub mutes: store.Table<(Text, Text), Mute> = store.Table(),
  // Readers' tokens, by their hash in hex.
  pub tokens: store.Table<Text, Token, store.InMemory, TokenIndexes> = store.Table(),
}

pub State is store.Tables

pub const database = saved_state.Database<State>.new()
