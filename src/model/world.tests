// A *world* is the server's tables and the model side by side. It takes each step in both, and
// compares what they show.
import random
import /src/action { Action, Named }
import /src/badge
import /src/bundling { submit, undo }
import /src/contents
import /src/inbox { Notification }
import /src/muting
import /src/placement { BundleKey }
import /src/state { State }
import /src/ties
import /src/verb { Grouping, Verb }
import ./model { moment, Model, Shown }

pub type Person = rae | ann | bo | cy | di
pub type Reader = rae | ann
pub type Pet = cat | dog | owl
pub type Album = lisbon | cat  // one of which has a thing's id
pub type VerbName = like | reply
pub type Small = Int where 0 <= it <= 2
pub type PageSize = Int where 1 <= it <= 4

// Each way in which a verb may be grouped.
pub table Rule            | grouping: Grouping | collections: Bool {
  by_target               | :by_target         | false
  by_actor                | :by_actor          | false
  either                  | :either            | false
  separate                | :separate          | false
  by_collection           | :by_target         | true
  either_with_collections | :either            | true
}

pub type Step =
  | act(Reader, Person, VerbName, Pet, Album?)
  | like_for_rae(Person, Pet, Album?)  // so that actions often meet
  | send_again(u8)                     // with today's names
  | take_back(u8)
  | see(Reader, behind: Small)
  | mute(Reader, Pet)
  | unmute(Reader, Pet)
  | befriend(Reader, Person, closeness: Small)
  | redefine(VerbName, Rule)
  | set_window(VerbName, extra_half_hours: Small)
  | reword(VerbName)
  | rename_all
  | wait_half_an_hour
  | set_clock_back

pub data World {
  state: State = State {},
  model: Model = Model {},
  page_size: PageSize,
  renamings: Int = 0,
}

pub fn World.new(rule: Rule, page_size: PageSize) -> World {
  (grouping, collections) = (rule.grouping, rule.collections)
  var world = World { page_size }
  for kind in VerbName.all {
    world.define(kind, Verb {
      grouping,
      collections,
      window_seconds: 3600,
      phrase: kind.name,
      things: "things",
    })
  }

  world
}

fn World.verb(self, kind: VerbName) -> Verb { @model.verbs[kind.name] }

fn World.define(edit self, kind: VerbName, verb: Verb) {
  @state.verbs.put(kind.name, verb)
  @model.verbs[kind.name] = verb
}

fn World.action(self, recipient: Str, actor: Str, verb: Str, target: Str, album: Text?) -> Action {
  collection = album.map(id => Box.of(@named(id)))
  Action { recipient, actor: @named(actor), verb, target: @named(target), collection }
}

fn World.named(self, id: Str) -> Named { Named { id, name: "{id}#{@renamings}" } }

pub fn World.apply(edit self, step: Step) {
  @model.steps += 1
  now = moment(@model.minute)
  match step {
    :act(reader, actor, kind, thing, album) => {
      id = "{@model.steps}"
      action = @action(reader.name, actor.name, kind.name, thing.name, album.map(it => "{it}"))
      expect submit(edit @state, id, action, now) is :added
      @model.act(id, action)
    }
    :like_for_rae(actor, thing, album) => @apply(:act(:rae, actor, :like, thing, album))
    :send_again(which) => if not @model.standing.is_empty() {
      done = @model.standing[Int(which) % @model.standing.size]
      action = @action(done.reader, done.actor.id, done.verb, done.target.id, done.sent_in?.id)
      expect submit(edit @state, done.id, action, now) is :repeated
    }
    :take_back(which) => if not @model.standing.is_empty() {
      done = @model.take_back(Int(which) % @model.standing.size)
      badge_before = badge.count(@state, done.reader)
      expect undo(edit @state, done.id)
      expect badge.count(@state, done.reader) <= badge_before
    }
    :see(reader, behind) => {
      mark = max(@model.mark(reader.name) - behind, 0)
      badge.mark_seen(edit @state, reader.name, mark)
      for edit done in @model.standing {
        if done.reader == reader.name and done.order <= mark { done.is_seen = true }
      }
    }
    :mute(reader, thing) => {
      muting.mute(edit @state, reader.name, thing.name)
      @model.muted.add((reader.name, thing.name))
    }
    :unmute(reader, thing) => {
      muting.unmute(edit @state, reader.name, thing.name)
      _ = @model.muted.swap_remove((reader.name, thing.name))
      for edit done in @model.standing {
        if done.reader == reader.name and done.hushed_by.has(thing.name) { done.hushed_by = [] }
      }
    }
    :befriend(reader, person, closeness) => {
      ties.set_closeness(edit @state, reader.name, person.name, closeness)
      @model.closeness[(reader.name, person.name)] = closeness
    }
    :redefine(kind, rule) => {
      @define(kind, Verb { ..@verb(kind), grouping: rule.grouping, collections: rule.collections })
    }
    :set_window(kind, extra_half_hours) => {
      @define(kind, Verb { ..@verb(kind), window_seconds: 1800 * (1 + extra_half_hours) })
    }
    :reword(kind) => {
      (phrase, things) = ("{kind.name}#{@model.steps}", "things#{@model.steps}")
      @define(kind, Verb { ..@verb(kind), phrase, things })
    }
    :rename_all => @renamings += 1
    :wait_half_an_hour => @model.minute += 30
    :set_clock_back => @model.minute -= 30
  }
}

// Follows a list's cursors to its end. Only the last page may be short, and only the first empty.
pub fn all_pages<T: Copy + Owned>(size: Int, fetch: fn(Str) -> (List<T>, Text?)) -> List<T> {
  var all = List<T>(), cursor: Text = ""
  for _ in 0..1000 {
    (items, next) = fetch(cursor)
    expect items.size <= size and (cursor == "" or not items.is_empty())
    all.extend(items)
    cursor = next else return all
    expect items.size == size
  }

  panic("the pages never end")
}

fn World.real_inbox(self, reader: Str, counted: Int) -> List<Shown> {
  notifications = all_pages(@page_size, cursor => {
    page = inbox.page(@state, reader, cursor, @page_size)
    expect page.badge == counted and page.mark == @model.mark(reader)
    (page.bundles, page.next)
  })

  notifications.map(notification => @open(reader, notification))
}

pub fn World.open(self, reader: Str, notification: Notification) -> Shown {
  lines = all_pages(@page_size, cursor => {
    listed = contents.lines(@state, reader, notification.id, cursor, @page_size)
      else panic("it was just listed")
    (listed.entries, listed.next)
  })

  things = all_pages(@page_size, cursor => {
    listed = contents.things(@state, reader, notification.id, cursor, @page_size)
      else panic("it was just listed")
    (listed.things, listed.next)
  })

  key = BundleKey.from_id(reader, notification.id) else panic("it was just listed")
  expect @state.bundle(key).known_subject(key) == (notification.target.map(it => "{it.id}") else "")
  Shown { notification: Notification { ..notification, id: "" }, lines, things }
}

pub fn World.take_step(edit self, step: Step) {
  @apply(step)
  @expect_agreement()
}

pub fn World.expect_agreement(self) {
  for reader in Reader.all {
    expected = @model.inbox(reader.name)
    counted = @model.bundles(reader.name).count(group => @model.counts(group))
    expect @real_inbox(reader.name, counted) == expected
    expect badge.count(@state, reader.name) == counted
  }
}

// ## Random steps

pub const albums: List<Album?> = [none, some(:lisbon), some(:cat)]

pub fn busy_step(edit rng: random.Rng) -> Step {
  person = Person.all[rng.below(Person.all.size)]
  thing = Pet.all[rng.below(Pet.all.size)]
  match rng.below(14) {
    0 => :see(:rae, rng.below(3))
    1 => :befriend(:rae, person, rng.below(3))
    2 => :act(:ann, :rae, :reply, thing, none)
    3..=6 => :take_back(u8(rng.below(256)))
    7 => :mute(:rae, thing)
    8 => :unmute(:rae, thing)
    else => :like_for_rae(person, thing, albums[rng.below(albums.size)])
  }
}

// Ann's likes mostly stay while Bo's come and go, so undos often join one bundle to another.
pub fn World.fickle_step(self, edit rng: random.Rng) -> Step {
  (thing, album) = (Pet.all[rng.below(3)], albums[max(rng.below(6) - 3, 0)])
  match rng.below(16) {
    0 => :see(:rae, rng.below(3))
    1..=3 => :mute(:rae, thing)
    4 => :unmute(:rae, thing)
    5..=8 => :take_back(u8(rng.below(256)))
    9..=11 => :like_for_rae(:ann, thing, album)
    else => match @model.standing.find_where(done => done.actor.id == "bo") {
      some(position) if rng.below(2) == 0 => :take_back(u8(position))
      else => :like_for_rae(:bo, thing, album)
    }
  }
}

// ## Inboxes that are too large for the model

// Submits a like of one of Rae's things to the tables alone.
pub fn submit_like(edit state: State, id: Str, actor: Str, thing: Str, album: Text? = none) {
  action = Action {
    recipient: "rae",
    actor: Named { id: actor, name: "Someone" },
    verb: "like",
    target: Named { id: thing, name: "something" },
    collection: album.map(name => Box.of(Named { id: name, name: "an album" })),
  }

  expect submit(edit state, id, action, moment(0)) is :added
}
