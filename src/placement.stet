// Decides which bundle an action belongs in.
//
// Actions are bundled within a *round*, which is a stretch of one verb's actions in one inbox. All
// that one person did to one thing, or in one collection, in a round is an *entry*, and a bundle is
// a group of entries. An entry's bundle depends only on what's standing in its round, and not on
// the order in which that came. So an undo leaves the bundles that its round would have had without
// the action.
//
// In a round that allows collections, an entry is divided into *lines*, one for each of its things,
// and each topic's distinct things are stored too. Neither says which bundle it's in, so an entry
// moves without them. In any other round, an entry is a line, and a bundle of several things has
// one entry for each.
import ./id { Id }
import ./verb { Grouping, Verb }

// A round has the number of the action that opened it. It keeps the grouping that it began with,
// and whether collections were allowed then.
pub data Round { number: Int, opened: Moment, grouping: Grouping, collections: Bool = false }

// A round that seems to open in the future is over too, or a clock that was once set far ahead
// would keep it open for years.
pub fn Round.is_open(self, verb: Verb, now: Moment) -> Bool {
  @grouping == verb.grouping
    and @collections == verb.collections
    and 0s <= now - @opened < Duration.from_seconds(verb.window_seconds)
}

// One thing or one collection, in one round. `target` is the thing's id, or a `collection_target`.
pub data Topic is Ordered { reader: Text, round: Int, target: Text }

// What takes the place of a collection's things in a key. No thing's id begins with a dot. With a
// field for this, the keys that are stored would change, and so would the cursors that show them.
pub fn collection_target(id: Id) -> Text { ".{id}" }

pub fn is_collection(target: Str) -> Bool { target.starts_with(".") }

// A topic and an actor, so that the people on one topic are next to each other.
pub type EntryKey = (Topic, Text)

// A topic, a thing and an actor, so that the people on one thing are next to each other.
pub type LineKey = (Topic, Text, Text)

// A bundle and a thing in it.
pub type ThingKey = (BundleKey, Text)

// Stands for a bundle's actor or target if it may have several. No id is empty.
pub const several = ""

pub data BundleKey is Ordered { reader: Text, round: Int, actor: Text, target: Text }

// A *personal* bundle is for one person's actions. Any other is a *crowd*, and has one whole topic.
pub fn BundleKey.is_personal(self) -> Bool { @actor != several }

// How a bundle's lines and things are kept. Each kind has its module in contents/. In a round that
// doesn't allow collections, crowds and personal bundles are kept alike, and are both `plain`.
pub type Kind = plain | crowd | personal

// `round` is the bundle's.
pub fn BundleKey.kind(self, round: Round) -> Kind {
  if not round.collections { :plain } else if @is_personal() { :personal } else { :crowd }
}

// The one thing that the bundle can be about, if its key names one.
pub fn BundleKey.thing(self) -> Text? {
  if @target == several or is_collection(@target) { none } else { @target }
}

// The bundle of everyone on the topic, which may not exist.
pub fn Topic.crowd(self) -> BundleKey {
  BundleKey { reader: @reader, round: @round, actor: several, target: @target }
}

// A crowd's one topic.
pub fn BundleKey.topic(self) -> Topic { Topic { reader: @reader, round: @round, target: @target } }

// Names a bundle within its inbox. No id has a "~".
pub fn BundleKey.id(self) -> Text { "{@round}~{@actor}~{@target}" }

pub fn BundleKey.from_id(reader: Str, id: Str) -> BundleKey? {
  claim if result is some(key) { key.reader == reader }

  [round, actor, target] = id.split('~').list() else return none
  BundleKey { reader, round: try round.to_int(), actor, target }
}

// `people` is how many acted on the entry's topic, including its own actor.
pub fn bundle_for(entry: EntryKey, grouping: Grouping, people: Int) -> BundleKey {
  // People are only put together, and so are things, if the verb allows it.
  claim result.actor == entry.1 or grouping is :by_target | :either
  claim result.target == entry.0.target or grouping is :by_actor | :either

  (Topic { reader, round, target }, actor) = entry
  match grouping {
    :by_target => BundleKey { reader, round, actor: several, target }
    :either if people > 1 => BundleKey { reader, round, actor: several, target }
    :by_actor | :either => BundleKey { reader, round, actor, target: several }
    :separate => BundleKey { reader, round, actor, target }
  }
}

test "a round is open from its first moment until its window has passed" {
  verb = Verb { grouping: :either, window_seconds: 60, phrase: "liked", things: "photos" }
  opened = Moment.epoch() + 1h
  round = Round { number: 1, opened, grouping: :either }
  expect round.is_open(verb, opened) and round.is_open(verb, opened + 59999ms)
  expect not round.is_open(verb, opened + 60s) and not round.is_open(verb, opened - 1ms)
  expect not round.is_open(Verb { ..verb, grouping: :by_actor }, opened)
  expect not round.is_open(Verb { ..verb, collections: true }, opened)
}
