// Compares the tables with a model that keeps only a list of standing actions, and works out each
// inbox afresh from the README's words. The model calls none of the server's code.
import random
import tasks
import server/saved_state
import server/store
import ./action { Named }
import ./badge
import ./contents { ShownLine, ShownThing }
import ./inbox
import ./older_data

type Person = rae | ann | bo | cy | di
type Reader = rae | ann
type Thing = cat | dog | owl
type Album = lisbon | cat  // one of which has a thing's id
type Kind = like | reply
type Small = Int where 0 <= it <= 2
type PageSize = Int where 1 <= it <= 4

// Each way in which a verb may be grouped.
table Rule                | grouping: Grouping | collections: Bool {
  by_target               | :by_target         | false
  by_actor                | :by_actor          | false
  either                  | :either            | false
  separate                | :separate          | false
  by_collection           | :by_target         | true
  either_with_collections | :either            | true
}

type Step =
  | act(Reader, Person, Kind, Thing, Album?)
  | like_for_rae(Person, Thing, Album?)  // so that actions often meet
  | send_again(u8)                       // with today's names
  | take_back(u8)
  | see(Reader, behind: Small)
  | mute(Reader, Thing)
  | unmute(Reader, Thing)
  | befriend(Reader, Person, closeness: Small)
  | redefine(Kind, Rule)
  | set_window(Kind, extra_half_hours: Small)
  | reword(Kind)
  | rename_all
  | wait_half_an_hour
  | set_clock_back

// ## The model

data Done {
  id: Text,
  reader: Text,
  actor: Named,
  verb: Text,
  target: Named,
  sent_in: Named?,
  collection: Named?,  // none if its round doesn't allow them
  minute: Int,
  round: Int,
  grouping: Grouping,
  is_seen: Bool = false,
  hushed_by: List<Text> = [],  // the same throughout its bundle
  order: Int,
}

data Started { minute: Int, grouping: Grouping, collections: Bool, id: Int }

data Model {
  standing: List<Done> = [],  // oldest first
  verbs: Map<Text, Verb> = Map(),
  rounds: Map<(Text, Text), Started> = Map(),
  closeness: Map<(Text, Text), Int> = Map(),
  muted: Set<(Text, Text)> = Set(),
  received: Map<Text, Int> = Map(),
  minute: Int = 0,
  steps: Int = 0,
}

// What's compared, which is all that a reader is shown of a bundle except its id.
data Shown { notification: inbox.Notification, lines: List<ShownLine>, things: List<ShownThing> }

fn moment(minute: Int) -> Moment { Moment.epoch() + 1000h + 1m * minute }

fn Model.act(edit self, id: Str, action: Action) {
  Action { recipient: reader, actor, verb, target, collection: boxed } = action
  sent_in = boxed?.value
  Verb { grouping, collections, window_seconds, .. } = @verbs[verb]
  is_open = @rounds.get((reader, verb)) is some(last)
    and last.grouping == grouping
    and last.collections == collections
    and last.minute <= @minute < last.minute + window_seconds / 60
  if not is_open {
    @rounds[(reader, verb)] = Started { minute: @minute, grouping, collections, id: @steps }
  }

  round = @rounds.get((reader, verb))?.id else panic("it has just been opened")
  @received.increment(reader)
  order = @mark(reader)
  collection: Named? = if collections { sent_in } else { none }
  @standing.push(Done {
    id,
    reader,
    actor,
    verb,
    target,
    sent_in,
    collection,
    minute: @minute,
    round,
    grouping,
    order,
  })

  @hush(@bundles(reader)[0], [])
}

fn Model.take_back(edit self, position: Int) -> Done {
  earlier = @bundles(@standing[position].reader)
  undone = @standing.remove(position)
  for group in @bundles(undone.reader) {
    parts = earlier.filter(part => part.any(done => done.is_in(group)))
    mutes = parts.filter(part => is_unseen(part)).flat_map(part => @mutes_behind(part))
    @hush(group, if parts.any(part => @counts(part)) { [] } else { mutes })
  }

  undone
}

fn Model.mutes_behind(self, group: [Done]) -> List<Text> {
  if @is_muted(group) { [group[0].target.id] } else { group[0].hushed_by }
}

fn Model.hush(edit self, group: [Done], mutes: List<Text>) {
  for edit done in @standing {
    if done.is_in(group) { done.hushed_by = mutes }
  }
}

fn is_unseen(group: [Done]) -> Bool { group.any(done => not done.is_seen) }

fn Model.counts(self, group: [Done]) -> Bool {
  is_unseen(group) and not @is_muted(group) and group[0].hushed_by.is_empty()
}

fn Model.mark(self, reader: Str) -> Int { @received.get(reader) else 0 }

fn Done.is_in(self, group: [Done]) -> Bool { group.any(other => other.id == @id) }
fn Done.has_actor_of(self, other: Done) -> Bool { @actor.id == other.actor.id }
fn Done.has_target_of(self, other: Done) -> Bool { @target.id == other.target.id }
fn Done.has_collection_of(self, other: Done) -> Bool { @collection?.id == other.collection?.id }

// A collection takes the place of its things.
fn Done.meets(self, other: Done) -> Bool {
  @has_collection_of(other) and (@collection is not none or @has_target_of(other))
}

fn Model.has_company(self, done: Done) -> Bool {
  @standing.any(
    other => other.round == done.round and other.meets(done) and not other.has_actor_of(done)
  )
}

fn Model.are_together(self, a: Done, b: Done) -> Bool {
  a.round == b.round and match a.grouping {
    :separate => a.has_actor_of(b) and a.has_target_of(b)
    :by_target => a.meets(b)
    :by_actor => a.has_actor_of(b)
    :either if @has_company(a) or @has_company(b) => a.meets(b)
    :either => a.has_actor_of(b)
  }
}

// The groups are in the order of their first actions, and each keeps the order of its own.
fn grouped(actions: [Done], are_together: fn(Done, Done) -> Bool) -> List<List<Done>> {
  var left = copy actions, groups = List<List<Done>>()
  while not left.is_empty() {
    first = copy left[0]
    groups.push(left.filter(done => are_together(first, done)))
    left.retain(done => not are_together(first, done))
  }

  groups
}

fn Model.bundles(self, reader: Str) -> List<List<Done>> {
  newest_first = @standing.filter(done => done.reader == reader).reversed()
  grouped(newest_first, (a, b) => @are_together(a, b))
}

fn Model.is_muted(self, group: [Done]) -> Bool {
  group.all(done => done.has_target_of(group[0]))
    and @muted.has((group[0].reader, group[0].target.id))
}

fn Model.inbox(self, reader: Str) -> List<Shown> { @bundles(reader).map(group => @show(group)) }

// `group` is newest first, and the sort is stable, so the newest wins a tie.
fn Model.show(self, group: [Done]) -> Shown {
  Done { reader, verb, target, minute, .. } = group[0]
  things = Set.of(group.map(done => done.target.id)).size
  people = grouped(group, (a, b) => a.has_actor_of(b))
    .map(theirs => theirs[0].actor)
    .sorted_by(
      person => (
        -(@closeness.get((reader, person.id)) else 0),
        -@standing.count(done => done.actor.id == reader and done.reader == person.id),
      )
    )

  (who, named): (Text, Int) = match people {
    [a] => ("{a.name}", 1)
    [a, b] => ("{a.name} and {b.name}", 2)
    [a, b, c] => ("{a.name}, {b.name} and {c.name}", 3)
    else => ("{people[0].name}, {people[1].name} and {people.size - 2} others", 2)
  }

  words = @verbs[verb]
  is_one_collection = group.all(done => done.has_collection_of(group[0]))
  collection: Named? = if is_one_collection { group[0].collection } else { none }
  what: Text = match collection {
    _ if things == 1 => target.name
    some(album) => "{things} {words.things} in {album.name}"
    none => "{things} {words.things}"
  }

  notification = inbox.Notification {
    id: "",
    text: "{who} {words.phrase} {what}",
    verb,
    actors: people[..named],
    target: if things == 1 { target } else { none },
    collection,
    people: people.size,
    things,
    actions: group.size,
    at: moment(minute),
    unseen: is_unseen(group),
    muted: @is_muted(group),
  }

  by_line =
    grouped(group, (a, b) => a.has_actor_of(b) and a.has_target_of(b) and a.has_collection_of(b))
  by_thing = grouped(group, (a, b) => a.has_target_of(b))
  Shown {
    notification,
    lines: by_line.map(actions => line(actions)),
    things: by_thing.map(actions => tally(actions)),
  }
}

fn line(newest_first: [Done]) -> ShownLine {
  Done { actor, target, collection, minute, .. } = newest_first[0]
  unseen = newest_first.any(done => not done.is_seen)
  ShownLine { actor, target, collection, actions: newest_first.size, at: moment(minute), unseen }
}

fn tally(newest_first: [Done]) -> ShownThing {
  Done { target, minute, is_seen, .. } = newest_first[0]
  people = Set.of(newest_first.map(done => done.actor.id)).size
  ShownThing { target, people, at: moment(minute), unseen: not is_seen }
}

// ## Both together

data World {
  state: State = State {},
  model: Model = Model {},
  page_size: PageSize,
  renamings: Int = 0,
}

fn World.new(rule: Rule, page_size: PageSize) -> World {
  (grouping, collections) = (rule.grouping, rule.collections)
  var world = World { page_size }
  for kind in Kind.all {
    world.define(kind, Verb {
      grouping,
      collections,
      window_seconds: 3600,
      phrase: kind.name,
      things: "things",
    })
  }

  world
}

fn World.verb(self, kind: Kind) -> Verb { @model.verbs[kind.name] }

fn World.define(edit self, kind: Kind, verb: Verb) {
  @state.verbs.put(kind.name, verb)
  @model.verbs[kind.name] = verb
}

fn World.action(self, recipient: Str, actor: Str, verb: Str, target: Str, album: Text?) -> Action {
  collection = album.map(id => Box.of(@named(id)))
  Action { recipient, actor: @named(actor), verb, target: @named(target), collection }
}

fn World.named(self, id: Str) -> Named { Named { id, name: "{id}#{@renamings}" } }

fn World.apply(edit self, step: Step) {
  @model.steps += 1
  now = moment(@model.minute)
  match step {
    :act(reader, actor, kind, thing, album) => {
      id = "{@model.steps}"
      action = @action(reader.name, actor.name, kind.name, thing.name, album.map(it => "{it}"))
      expect submit(edit @state, id, action, now) is :added
      @model.act(id, action)
    }
    :like_for_rae(actor, thing, album) => @apply(:act(:rae, actor, :like, thing, album))
    :send_again(which) => if not @model.standing.is_empty() {
      done = @model.standing[Int(which) % @model.standing.size]
      action = @action(done.reader, done.actor.id, done.verb, done.target.id, done.sent_in?.id)
      expect submit(edit @state, done.id, action, now) is :repeated
    }
    :take_back(which) => if not @model.standing.is_empty() {
      done = @model.take_back(Int(which) % @model.standing.size)
      badge_before = badge.count(@state, done.reader)
      expect undo(edit @state, done.id)
      expect badge.count(@state, done.reader) <= badge_before
    }
    :see(reader, behind) => {
      mark = max(@model.mark(reader.name) - behind, 0)
      badge.mark_seen(edit @state, reader.name, mark)
      for edit done in @model.standing {
        if done.reader == reader.name and done.order <= mark { done.is_seen = true }
      }
    }
    :mute(reader, thing) => {
      muting.mute(edit @state, reader.name, thing.name)
      @model.muted.add((reader.name, thing.name))
    }
    :unmute(reader, thing) => {
      muting.unmute(edit @state, reader.name, thing.name)
      _ = @model.muted.swap_remove((reader.name, thing.name))
      for edit done in @model.standing {
        if done.reader == reader.name and done.hushed_by.has(thing.name) { done.hushed_by = [] }
      }
    }
    :befriend(reader, person, closeness) => {
      ties.set_closeness(edit @state, reader.name, person.name, closeness)
      @model.closeness[(reader.name, person.name)] = closeness
    }
    :redefine(kind, rule) => {
      @define(kind, Verb { ..@verb(kind), grouping: rule.grouping, collections: rule.collections })
    }
    :set_window(kind, extra_half_hours) => {
      @define(kind, Verb { ..@verb(kind), window_seconds: 1800 * (1 + extra_half_hours) })
    }
    :reword(kind) => {
      (phrase, things) = ("{kind.name}#{@model.steps}", "things#{@model.steps}")
      @define(kind, Verb { ..@verb(kind), phrase, things })
    }
    :rename_all => @renamings += 1
    :wait_half_an_hour => @model.minute += 30
    :set_clock_back => @model.minute -= 30
  }
}

// Follows a list's cursors to its end. Only the last page may be short, and only the first empty.
fn all_pages<T: Copy + Owned>(size: Int, fetch: fn(Str) -> (List<T>, Text?)) -> List<T> {
  var all = List<T>(), cursor: Text = ""
  for _ in 0..1000 {
    (items, next) = fetch(cursor)
    expect items.size <= size and (cursor == "" or not items.is_empty())
    all.extend(items)
    cursor = next else return all
    expect items.size == size
  }

  panic("the pages never end")
}

fn World.real_inbox(self, reader: Str, counted: Int) -> List<Shown> {
  notifications = all_pages(@page_size, cursor => {
    page = inbox.page(@state, reader, cursor, @page_size)
    expect page.badge == counted and page.mark == @model.mark(reader)
    (page.bundles, page.next)
  })

  notifications.map(notification => @open(reader, notification))
}

fn World.open(self, reader: Str, notification: inbox.Notification) -> Shown {
  lines = all_pages(@page_size, cursor => {
    listed = contents.lines(@state, reader, notification.id, cursor, @page_size)
      else panic("it was just listed")
    (listed.entries, listed.next)
  })

  things = all_pages(@page_size, cursor => {
    listed = contents.things(@state, reader, notification.id, cursor, @page_size)
      else panic("it was just listed")
    (listed.things, listed.next)
  })

  key = BundleKey.from_id(reader, notification.id) else panic("it was just listed")
  expect @state.bundle(key).known_subject(key) == (notification.target.map(it => "{it.id}") else "")
  Shown { notification: inbox.Notification { ..notification, id: "" }, lines, things }
}

fn World.take_step(edit self, step: Step) {
  @apply(step)
  @expect_agreement()
}

fn World.expect_agreement(self) {
  for reader in Reader.all {
    expected = @model.inbox(reader.name)
    counted = @model.bundles(reader.name).count(group => @model.counts(group))
    expect @real_inbox(reader.name, counted) == expected
    expect badge.count(@state, reader.name) == counted
  }
}

type Steps = List<Step> where it.size <= 40

test "every inbox agrees with the model, and undoing everything leaves nothing" (
  rule: Rule,
  steps: Steps,
  which: u8,
  page_size: PageSize,
) {
  var world = World.new(rule, page_size)
  for step in steps { world.take_step(step) }
  while not world.model.standing.is_empty() { world.take_step(:take_back(which)) }
  expect world.state.entries.size() == 0 and world.state.bundles.size() == 0
  expect world.state.lines.size() == 0 and world.state.things.size() == 0
  expect world.state.ties.all().values().all(tie => tie.actions == 0 and tie.closeness > 0)
}

const albums: List<Album?> = [none, some(:lisbon), some(:cat)]

fn busy_step(edit rng: random.Rng) -> Step {
  person = Person.all[rng.below(Person.all.size)]
  thing = Thing.all[rng.below(Thing.all.size)]
  match rng.below(14) {
    0 => :see(:rae, rng.below(3))
    1 => :befriend(:rae, person, rng.below(3))
    2 => :act(:ann, :rae, :reply, thing, none)
    3..=6 => :take_back(u8(rng.below(256)))
    7 => :mute(:rae, thing)
    8 => :unmute(:rae, thing)
    else => :like_for_rae(person, thing, albums[rng.below(albums.size)])
  }
}

// Generated lists are mostly short, so this makes long runs in which bundles grow past three
// people.
test "a busy inbox agrees with the model" {
  set_time_limit(120s)
  (rule, seed) = (each(Rule.either, :either_with_collections), each(0..10))
  var world = World.new(rule, 1 + seed % 4), rng = random.new(seed)
  for _ in 0..150 { world.take_step(busy_step(edit rng)) }
}

test "a busy inbox agrees with the model while names, words, windows and the time change" {
  set_time_limit(120s)
  (rule, page_size) = (each(Rule.all), each(1..=3))
  var world = World.new(rule, page_size), rng = random.new(10 * Int(rule) + page_size)
  for _ in 0..120 {
    world.take_step(match rng.below(30) {
      0..=3 => :rename_all
      4 => :send_again(u8(rng.below(256)))
      5 => :reword(:like)
      6 => :set_window(:like, rng.below(3))
      7 | 8 => :wait_half_an_hour
      9 => :set_clock_back
      else => busy_step(edit rng)
    })
  }
}

test "a cursor goes on from where it was, whatever happens between two pages" {
  set_time_limit(120s)
  var world = World.new(each(Rule.either, :either_with_collections), 1)
  var rng = random.new(each(0..10))
  for _ in 0..100 {
    first = inbox.page(world.state, "rae", "", 1)
    shown = world.model.bundles("rae").first().map(group => group[0].order)
    world.apply(if rng.below(10) == 0 { :wait_half_an_hour } else { busy_step(edit rng) })
    (some(cursor), some(place)) = (first.next, shown) else continue

    var rest = inbox.page(world.state, "rae", cursor, 100).bundles
    groups = world.model.bundles("rae")

    // If the first page's newest action has moved to another bundle, that one is exactly at the
    // cursor, and may fall on either side of it.
    if groups.first_where(group => group[0].order == place) is some(level)
        and rest.first() is some(next)
        and next.id != first.bundles[0].id
        and world.open("rae", next) == world.model.show(level) {
      _ = rest.remove(0)
    }

    older = groups.filter(group => group[0].order < place)
    expect rest.map(each => world.open("rae", each)) == older.map(group => world.model.show(group))
  }
}

// The list runs from newest to oldest, so what arrives once it has begun is on none of its pages.
test "any page's mark covers just what had arrived by the first, whatever happens between pages" {
  set_time_limit(120s)
  rule = each(Rule.all)
  var world = World.new(rule, 4), rng = random.new(Int(rule))
  var cursor: Text = "", arrived = Set<Text>()
  for _ in 0..150 {
    if cursor == "" { arrived = Set.of(world.model.standing.map(done => done.id)) }
    page = inbox.page(world.state, "rae", cursor, 1 + rng.below(2))
    cursor = page.next else ""

    var marked = copy world
    badge.mark_seen(edit marked.state, "rae", page.mark)
    for edit done in marked.model.standing {
      if done.reader == "rae" and arrived.has(done.id) { done.is_seen = true }
    }

    marked.expect_agreement()
    world.apply(if rng.below(10) == 0 { :wait_half_an_hour } else { busy_step(edit rng) })
  }
}

// Ann's likes mostly stay while Bo's come and go, so undos often join one bundle to another.
fn World.fickle_step(self, edit rng: random.Rng) -> Step {
  (thing, album) = (Thing.all[rng.below(3)], albums[max(rng.below(6) - 3, 0)])
  match rng.below(16) {
    0 => :see(:rae, rng.below(3))
    1..=3 => :mute(:rae, thing)
    4 => :unmute(:rae, thing)
    5..=8 => :take_back(u8(rng.below(256)))
    9..=11 => :like_for_rae(:ann, thing, album)
    else => match @model.standing.find_where(done => done.actor.id == "bo") {
      some(position) if rng.below(2) == 0 => :take_back(u8(position))
      else => :like_for_rae(:bo, thing, album)
    }
  }
}

fn World.has_a_hushed_bundle(self) -> Bool {
  page = inbox.page(@state, "rae", "", 100)
  page.badge < page.bundles.count(shown => shown.unseen and not shown.muted)
}

test "hushed bundles agree with the model, and an unmuted thing might never have been muted" {
  set_time_limit(120s)
  rule = each(Rule.either, :either_with_collections)
  var times_hushed = 0
  for seed in 0..100 {
    var world = World.new(rule, 4), rng = random.new(seed), history = List<Step>()
    for _ in 0..60 {
      step = world.fickle_step(edit rng)
      world.take_step(step)
      history.push(step)
      if world.has_a_hushed_bundle() { times_hushed += 1 }
      :unmute(reader, thing) = step else continue

      // If the rows are the same, then no later step can tell the two apart either.
      history.retain(earlier => earlier != step and earlier != Step.mute(reader, thing))
      var never_muted = World.new(rule, 4)
      for earlier in history { never_muted.apply(earlier) }
      expect inbox.page(world.state, "rae", "", 100)
        == inbox.page(never_muted.state, "rae", "", 100)
      expect world.state.bundles.all().to_list() == never_muted.state.bundles.all().to_list()
    }
  }

  expect times_hushed >= 50
}

fn World.drop_labels(edit self) {
  for key in @state.bundles.all().keys() {
    _ = @state.bundles.update(key, bundle => { bundle.label = none })
  }
}

test "bundles with no labels get the right ones, and agree with the model meanwhile" {
  set_time_limit(120s)
  rule = each(Rule.all)
  var world = World.new(rule, 4), rng = random.new(Int(rule))
  for _ in 0..100 {
    world.apply(busy_step(edit rng))
    var older = copy world
    older.drop_labels()
    step = busy_step(edit rng)
    world.apply(step)
    older.apply(step)
    loop {
      expect inbox.page(older.state, "rae", "", 100) == inbox.page(world.state, "rae", "", 100)
      if not older_data.add_labels(edit older.state, 2) { break }
    }

    older.expect_agreement()
  }
}

// Stores each personal bundle's things in place of its tally, as older releases did.
fn World.drop_tallies(edit self) {
  for key in @state.lines.all().keys() {
    bundle = @state.entry((key.0, key.2)).bundle
    @state.things.put(
      (bundle, key.1),
      @state.things.get((key.0.crowd(), key.1)) else panic("it has a line"),
    )
    _ = @state.bundles.update(bundle, row => { row.tally = none })
  }
}

test "bundles with no tallies get the right ones, and agree with the model meanwhile" {
  set_time_limit(120s)
  var world = World.new(:either_with_collections, 4), rng = random.new(each(0..3))
  for _ in 0..60 {
    world.apply(world.fickle_step(edit rng))
    var older = copy world
    older.drop_tallies()
    loop {
      older.take_step(older.fickle_step(edit rng))
      if not older_data.add_tallies(edit older.state, 2) { break }
    }

    older.expect_agreement()
    expect older.state.things.all().keys().all(key => not key.0.is_personal())
  }
}

fn explore(world: World, places: [Album?], depth: Int) {
  if depth == 0 { return }
  var steps: List<Step> = [:see(:rae, 0)]
  for actor in [Person.ann, :bo] {
    for thing in [Thing.cat, :dog] {
      for album in places { steps.push(:like_for_rae(actor, thing, album)) }
    }
  }

  for which in 0..world.model.standing.size { steps.push(:take_back(u8(which))) }
  for step in steps {
    var next = copy world
    next.take_step(step)
    explore(next, places, depth - 1)
  }
}

test "every history of six steps by two people on two things agrees with the model" {
  set_time_limit(120s)
  explore(World.new(:either, 2), [none], 6)
}

test "so does every history of four steps, with each like in one of two collections or in none" {
  set_time_limit(120s)
  explore(World.new(each(Rule.by_collection, :either_with_collections), 2), albums, 4)
}

// The other histories are too short to have more lines than personal.stet reads at once.
test "a lone person's many lines and things come in order, from albums of every size" {
  set_time_limit(120s)
  (albums_used, page_size) = (each(2, 400), each(1, 100))
  var state = World.new(:either_with_collections, 1).state, rng = random.new(albums_used)
  var newest_first = List<(Text?, Text)>()
  for i in 0..1000 {
    place: Text? = if rng.below(4) == 0 { none } else { "album{rng.below(albums_used)}" }
    thing = "p{rng.below(300)}"
    _ = submit(edit state, "{i}", like_in(place, "ann", thing), moment(0))
    if place != "album0" { newest_first.insert(0, (place, thing)) }
  }

  _ = submit(edit state, "company", like_in("album0", "bo", "cat"), moment(0))
  shown_lines = all_pages(page_size, cursor => {
    page = contents.lines(state, "rae", "1~ann~", cursor, page_size) else panic("Ann is alone")
    (
      page.entries.map(each => (each.collection.map(it => "{it.id}"), "{each.target.id}")),
      page.next,
    )
  })

  shown_things = all_pages(page_size, cursor => {
    page = contents.things(state, "rae", "1~ann~", cursor, page_size) else panic("Ann is alone")
    (page.things.map(each => "{each.target.id}"), page.next)
  })

  expect shown_lines == Set.of(newest_first).keys()
  expect shown_things == Set.of(newest_first.map(each => each.1)).keys()
  expect inbox.page(state, "rae", "", 2).bundles[1].things == shown_things.size
}

// ## What a change costs

fn count_edits<K: store.SavedKey, V: Copy + Owned + Equal, By: store.Indexes<K, V>>(
  before: store.Table<K, V, store.InMemory, By>,
  after: store.Table<K, V, store.InMemory, By>,
) -> Int {
  var count = 0
  _ = after.all_changes(before, (_, _, _) => {
    count += 1
    true
  })

  count
}

// This names every table, so that a new one can't be left out.
fn rows_edited(before: State, after: State) -> Int {
  State {
    verbs,
    inboxes,
    rounds,
    actions,
    entries,
    bundles,
    lines: all_lines,
    things,
    ties: all_ties,
    mutes,
    tokens,
  } = after

  count_edits(before.verbs, verbs)
    + count_edits(before.inboxes, inboxes)
    + count_edits(before.rounds, rounds)
    + count_edits(before.actions, actions)
    + count_edits(before.entries, entries)
    + count_edits(before.bundles, bundles)
    + count_edits(before.lines, all_lines)
    + count_edits(before.things, things)
    + count_edits(before.ties, all_ties)
    + count_edits(before.mutes, mutes)
    + count_edits(before.tokens, tokens)
}

const crowded_places: List<Text?> = [none, some("lisbon"), some("porto")]

fn like_in(place: Text?, actor: Str, thing: Str) -> Action {
  Action {
    recipient: "rae",
    actor: Named { id: actor, name: "Someone" },
    verb: "like",
    target: Named { id: thing, name: "something" },
    collection: place.map(id => Box.of(Named { id, name: "an album" })),
  }
}

// Ann has liked 300 things in each place, some of them in two, and 300 fans have liked the cat.
fn crowded_state(rule: Rule) -> State {
  var state = World.new(rule, 1).state
  for i in 0..300 {
    _ = submit(edit state, "fan-{i}", like_in(none, "fan{i}", "cat"), moment(0))
    for at, place in crowded_places {
      _ = submit(edit state, "{at}-{i}", like_in(place, "ann", "p{200 * at + i}"), moment(0))
    }
  }

  state
}

// A full store only takes a small change, and other writes wait for a large one.
test "an action or an undo edits a few rows, however large its bundles are" {
  set_time_limit(120s)
  rule = each(Rule.all)
  var state = crowded_state(rule), rng = random.new(Int(rule))
  for _ in 0..200 {
    actor = ["ann", "bo", "cy"][rng.below(3)]
    action = like_in(crowded_places[rng.below(3)], actor, ["cat", "p200"][rng.below(2)])
    id = "step-{rng.below(4)}"
    before = copy state
    if not undo(edit state, id) { expect submit(edit state, id, action, moment(0)) is :added }
    expect rows_edited(before, state) <= 12
  }
}

// ## What muting costs on older data

// A list of a thousand keys doesn't fit in this.
fn in_little_memory<R: Copy + Owned>(work: concurrent fn() -> R) -> R {
  tasks.isolated(limits: tasks.Limits { memory: 50_000 }, work)
}

test "a mute doesn't make the badge need memory for each bundle that has no label" {
  var world = World.new(:separate, 1)
  for i in 0..2000 {
    _ = submit(edit world.state, "{i}", like_in(none, "fan{i}", "cat"), moment(0))
  }

  world.drop_labels()
  (thing, expected) = each(("dog", 2000), ("cat", 0))
  muting.mute(edit world.state, "rae", thing)
  expect in_little_memory(() => badge.count(world.state, "rae")) == expected
}

// A thousand fans have each liked the cat, one of a hundred photos, or a photo of their own.
fn world_of_fans(rule: Rule) -> World {
  var world = World.new(rule, 1), rng = random.new(Int(rule))
  for i in 0..1000 {
    thing = ["cat", "p{rng.below(100)}", "own{i}"][rng.below(3)]
    place: Text? = if rng.below(2) == 0 { "album{i}" } else { none }
    _ = submit(edit world.state, "{i}", like_in(place, "fan{i}", thing), moment(0))
  }

  world
}

test "an inbox with no labels is read right in little memory, whatever is muted" {
  set_time_limit(120s)
  rule = each(Rule.all)
  var world = world_of_fans(rule), older = world_of_fans(rule)
  older.drop_labels()
  for thing in ["dog", "p7", "cat"] {
    muting.mute(edit world.state, "rae", thing)
    muting.mute(edit older.state, "rae", thing)
    expect in_little_memory(() => inbox.page(older.state, "rae", "", 1))
      == inbox.page(world.state, "rae", "", 1)
  }
}

// Other writes wait for an undo, so it mustn't take longer for each old bundle. The one that's
// added here has no entries, so whatever looks into it panics.
test "an undo and its rules look into no other bundle, whatever is muted" {
  set_time_limit(120s)
  var older = world_of_fans(each(Rule.all))
  older.drop_labels()
  for thing in ["dog", "cat"] { muting.mute(edit older.state, "rae", thing) }
  trap = BundleKey { reader: "rae", round: 1, actor: "nobody", target: "" }
  older.state.bundles.put(trap, Bundle { entries: 1, actions: 1, newest: 1 })
  for i in 0..20 {
    before = copy older.state
    var tx = saved_state.fake_tx("application:", moment(0))
    expect undo(edit older.state, "{i}")
    saved_state.run_rules(before, older.state, edit tx)
    expect tx.broken_rule is none
  }
}

// Nothing can look into these bundles, since they have no entries.
test "the badge needs no label for a bundle whose key names its thing, however long that id is" {
  cat = "cat".pad_start(each(3, 20, 21, 200), '-')
  var state = State {}
  for (actor, thing) in [("ann", cat[..]), ("", cat), ("ann", cat.replace("t", "r"))] {
    key = BundleKey { reader: "rae", round: 1, actor, target: thing }
    state.bundles.put(key, Bundle { entries: 1, actions: 1, newest: state.bundles.size() + 1 })
  }

  muting.mute(edit state, "rae", cat)
  expect badge.count(state, "rae") == 1
}
