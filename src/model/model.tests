// A slow model of the service. It keeps only a list of standing actions, and works out each inbox
// afresh from the README's words. It shares some of the server's types, but calls none of its code.
import /src/action { Action, Named }
import /src/contents { ShownLine, ShownThing }
import /src/inbox { Notification }
import /src/verb { Grouping, Verb }

pub data Done {
  id: Text,
  reader: Text,
  actor: Named,
  verb: Text,
  target: Named,
  sent_in: Named?,
  collection: Named?,  // none if its round doesn't allow them
  minute: Int,
  round: Int,
  grouping: Grouping,
  is_seen: Bool = false,
  hushed_by: List<Text> = [],  // the same throughout its bundle
  order: Int,
}

pub data Started { minute: Int, grouping: Grouping, collections: Bool, id: Int }

pub data Model {
  standing: List<Done> = [],  // oldest first
  verbs: Map<Text, Verb> = Map(),
  rounds: Map<(Text, Text), Started> = Map(),
  closeness: Map<(Text, Text), Int> = Map(),
  muted: Set<(Text, Text)> = Set(),
  received: Map<Text, Int> = Map(),
  minute: Int = 0,
  steps: Int = 0,
}

// What's compared, which is all that a reader is shown of a bundle except its id.
pub data Shown { notification: Notification, lines: List<ShownLine>, things: List<ShownThing> }

pub fn moment(minute: Int) -> Moment { Moment.epoch() + 1000h + 1m * minute }

pub fn Model.act(edit self, id: Str, action: Action) {
  Action { recipient: reader, actor, verb, target, collection: boxed } = action
  sent_in = boxed?.value
  Verb { grouping, collections, window_seconds, .. } = @verbs[verb]
  is_open = @rounds.get((reader, verb)) is some(last)
    and last.grouping == grouping
    and last.collections == collections
    and last.minute <= @minute < last.minute + window_seconds / 60
  if not is_open {
    @rounds[(reader, verb)] = Started { minute: @minute, grouping, collections, id: @steps }
  }

  round = @rounds.get((reader, verb))?.id else panic("it has just been opened")
  @received.increment(reader)
  order = @mark(reader)
  collection: Named? = if collections { sent_in } else { none }
  @standing.push(Done {
    id,
    reader,
    actor,
    verb,
    target,
    sent_in,
    collection,
    minute: @minute,
    round,
    grouping,
    order,
  })

  @hush(@bundles(reader)[0], [])
}

pub fn Model.take_back(edit self, position: Int) -> Done {
  earlier = @bundles(@standing[position].reader)
  undone = @standing.remove(position)
  for group in @bundles(undone.reader) {
    parts = earlier.filter(part => part.any(done => done.is_in(group)))
    mutes = parts.filter(part => is_unseen(part)).flat_map(part => @mutes_behind(part))
    @hush(group, if parts.any(part => @counts(part)) { [] } else { mutes })
  }

  undone
}

fn Model.mutes_behind(self, group: [Done]) -> List<Text> {
  if @is_muted(group) { [group[0].target.id] } else { group[0].hushed_by }
}

fn Model.hush(edit self, group: [Done], mutes: List<Text>) {
  for edit done in @standing {
    if done.is_in(group) { done.hushed_by = mutes }
  }
}

fn is_unseen(group: [Done]) -> Bool { group.any(done => not done.is_seen) }

pub fn Model.counts(self, group: [Done]) -> Bool {
  is_unseen(group) and not @is_muted(group) and group[0].hushed_by.is_empty()
}

pub fn Model.mark(self, reader: Str) -> Int { @received.get(reader) else 0 }

fn Done.is_in(self, group: [Done]) -> Bool { group.any(other => other.id == @id) }
fn Done.has_actor_of(self, other: Done) -> Bool { @actor.id == other.actor.id }
fn Done.has_target_of(self, other: Done) -> Bool { @target.id == other.target.id }
fn Done.has_collection_of(self, other: Done) -> Bool { @collection?.id == other.collection?.id }

// A collection takes the place of its things.
fn Done.meets(self, other: Done) -> Bool {
  @has_collection_of(other) and (@collection is not none or @has_target_of(other))
}

fn Model.has_company(self, done: Done) -> Bool {
  @standing.any(
    other => other.round == done.round and other.meets(done) and not other.has_actor_of(done)
  )
}

fn Model.are_together(self, a: Done, b: Done) -> Bool {
  a.round == b.round and match a.grouping {
    :separate => a.has_actor_of(b) and a.has_target_of(b)
    :by_target => a.meets(b)
    :by_actor => a.has_actor_of(b)
    :either if @has_company(a) or @has_company(b) => a.meets(b)
    :either => a.has_actor_of(b)
  }
}

// The groups are in the order of their first actions, and each keeps the order of its own.
fn grouped(actions: [Done], are_together: fn(Done, Done) -> Bool) -> List<List<Done>> {
  var left = copy actions, groups = List<List<Done>>()
  while not left.is_empty() {
    first = copy left[0]
    groups.push(left.filter(done => are_together(first, done)))
    left.retain(done => not are_together(first, done))
  }

  groups
}

pub fn Model.bundles(self, reader: Str) -> List<List<Done>> {
  newest_first = @standing.filter(done => done.reader == reader).reversed()
  grouped(newest_first, (a, b) => @are_together(a, b))
}

fn Model.is_muted(self, group: [Done]) -> Bool {
  group.all(done => done.has_target_of(group[0]))
    and @muted.has((group[0].reader, group[0].target.id))
}

pub fn Model.inbox(self, reader: Str) -> List<Shown> { @bundles(reader).map(group => @show(group)) }

// `group` is newest first, and the sort is stable, so the newest wins a tie.
pub fn Model.show(self, group: [Done]) -> Shown {
  Done { reader, verb, target, minute, .. } = group[0]
  things = Set.of(group.map(done => done.target.id)).size
  people = grouped(group, (a, b) => a.has_actor_of(b))
    .map(theirs => theirs[0].actor)
    .sorted_by(
      person => (
        -(@closeness.get((reader, person.id)) else 0),
        -@standing.count(done => done.actor.id == reader and done.reader == person.id),
      )
    )

  (who, named): (Text, Int) = match people {
    [a] => ("{a.name}", 1)
    [a, b] => ("{a.name} and {b.name}", 2)
    [a, b, c] => ("{a.name}, {b.name} and {c.name}", 3)
    else => ("{people[0].name}, {people[1].name} and {people.size - 2} others", 2)
  }

  words = @verbs[verb]
  is_one_collection = group.all(done => done.has_collection_of(group[0]))
  collection: Named? = if is_one_collection { group[0].collection } else { none }
  what: Text = match collection {
    _ if things == 1 => target.name
    some(album) => "{things} {words.things} in {album.name}"
    none => "{things} {words.things}"
  }

  notification = Notification {
    id: "",
    text: "{who} {words.phrase} {what}",
    verb,
    actors: people[..named],
    target: if things == 1 { target } else { none },
    collection,
    people: people.size,
    things,
    actions: group.size,
    at: moment(minute),
    unseen: is_unseen(group),
    muted: @is_muted(group),
  }

  by_line =
    grouped(group, (a, b) => a.has_actor_of(b) and a.has_target_of(b) and a.has_collection_of(b))
  by_thing = grouped(group, (a, b) => a.has_target_of(b))
  Shown {
    notification,
    lines: by_line.map(actions => show_line(actions)),
    things: by_thing.map(actions => show_thing(actions)),
  }
}

fn show_line(newest_first: [Done]) -> ShownLine {
  Done { actor, target, collection, minute, .. } = newest_first[0]
  unseen = newest_first.any(done => not done.is_seen)
  ShownLine { actor, target, collection, actions: newest_first.size, at: moment(minute), unseen }
}

fn show_thing(newest_first: [Done]) -> ShownThing {
  Done { target, minute, is_seen, .. } = newest_first[0]
  people = Set.of(newest_first.map(done => done.actor.id)).size
  ShownThing { target, people, at: moment(minute), unseen: not is_seen }
}
