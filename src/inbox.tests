// Plays each history twice, once without what other people did outside Rae's inbox, and checks that
// she can't tell the two apart. scenes/access.tests does the same over HTTP, for a few.
import random
import ./action { Action }
import ./bundling
import ./contents
import ./muting
import ./verb { Grouping, Verb }

// The others' rows are on both sides of Rae's, and their ids begin as hers does.
type Person = ra | rae | raelle
type Pet = cat | dog
type Small = Int where 0 <= it <= 3

type Step =
  | toggle_like(recipient: Person, actor: Person, Pet, is_in_album: Bool)
  | see(Person, mark: Small)
  | toggle_mute(Person, Pet)
  | befriend(reader: Person, friend: Person, closeness: Small)
  | wait_half_a_window

// Rae's own likes are no secret from her, wherever they go, and they decide whom she knows best.
fn Step.is_secret(self) -> Bool {
  match self {
    :toggle_like(recipient, actor, _, _) => recipient is not :rae and actor is not :rae
    :see(reader, _) | :toggle_mute(reader, _) | :befriend(reader, _, _) => reader is not :rae
    :wait_half_a_window => false
  }
}

data World { state: State = State {}, now: Moment = Moment.epoch() }

fn World.apply(edit self, step: Step) {
  match step {
    :toggle_like(recipient, actor, thing, is_in_album) => {
      id = "{recipient}-{actor}-{thing}"
      if bundling.undo(edit @state, id) { return }

      // The same person or thing has another name in each inbox.
      action = Action {
        recipient: recipient.name,
        actor: Named { id: actor.name, name: "{actor}, to {recipient}" },
        verb: "like",
        target: Named { id: thing.name, name: "{thing}, to {recipient}" },
        collection: if is_in_album {
          Box.of(Named { id: "pets", name: "Pets, to {recipient}" })
        } else {
          none
        },
      }

      expect bundling.submit(edit @state, id, action, @now) is :added
    }
    :see(reader, mark) => badge.mark_seen(
      edit @state,
      reader.name,
      mark,
    ) catch badge.NotYetGiven(_) {}
    :toggle_mute(reader, thing) => if @state.has_muted(reader.name, thing.name) {
      muting.unmute(edit @state, reader.name, thing.name)
    } else {
      muting.mute(edit @state, reader.name, thing.name)
    }
    :befriend(reader, friend, closeness) => {
      ties.set_closeness(edit @state, reader.name, friend.name, closeness)
    }
    :wait_half_a_window => @now += 30m
  }
}

// Every bundle's id and every cursor that anyone is given, since Rae might guess or be told one.
fn ids_and_cursors(state: State) -> (Set<Text>, Set<Text>) {
  var ids = Set<Text>(), cursors = Set<Text>()
  cursors.add("")
  for reader in Person.all {
    bundles = page(state, reader.name, "", 100).bundles
    for at, bundle in bundles {
      ids.add(bundle.id)
      cursors.add(page(state, reader.name, "", at + 1).next else "")
      for size in 1..bundle.actions {
        cursors.add(contents.lines(state, reader.name, bundle.id, "", size)?.next else "")
        cursors.add(contents.things(state, reader.name, bundle.id, "", size)?.next else "")
      }
    }
  }

  (ids, cursors)
}

// Rae's badge once she has sent this mark, or none if it's refused.
fn badge_after_mark(state: State, mark: Int) -> Int? {
  var marked = copy state
  badge.mark_seen(edit marked, "rae", mark) catch badge.NotYetGiven(_) { return none }
  badge.count(marked, "rae")
}

fn expect_same_to_rae(full: State, bare: State) {
  expect full.muted_things("rae") == bare.muted_things("rae")
  (ids, cursors) = ids_and_cursors(full)
  for cursor in cursors {
    for limit in [1, 100] {
      expect page(full, "rae", cursor, limit) == page(bare, "rae", cursor, limit)
      for id in ids {
        expect contents.lines(full, "rae", id, cursor, limit)
          == contents.lines(bare, "rae", id, cursor, limit)
        expect contents.things(full, "rae", id, cursor, limit)
          == contents.things(bare, "rae", id, cursor, limit)
      }
    }
  }

  for reader in Person.all {
    last = full.inbox(reader.name).last_number
    for mark in [last, last + 1] {
      expect badge_after_mark(full, mark) == badge_after_mark(bare, mark)
    }
  }
}

fn play_twice(grouping: Grouping, collections: Bool, steps: [Step]) {
  var full = World {}
  full.state.verbs.put("like", Verb {
    grouping,
    window_seconds: 3600,
    phrase: "liked",
    things: "pets",
    collections,
  })

  var bare = copy full
  for step in steps {
    full.apply(step)
    if not step.is_secret() { bare.apply(step) }
    expect_same_to_rae(full.state, bare.state)
  }
}

type Steps = List<Step> where it.size <= 30

test "a reader can't tell what others did in other inboxes" (
  grouping: Grouping,
  collections: Bool,
  steps: Steps,
) {
  play_twice(grouping, collections, steps)
}

// Generated lists are mostly short, so this makes runs in which every inbox has several pages.
test "a reader can't tell what others did in other busy inboxes" {
  set_time_limit(120s)
  grouping = each(Grouping.all)
  collections = grouping is :by_target | :either and each(false, true)
  var rng = random.new(Int(grouping))
  steps = List.filled_by<Step>(60, _ => {
    (reader, other) = (Person.all[rng.below(3)], Person.all[rng.below(3)])
    match rng.below(14) {
      0 => :see(reader, rng.below(4))
      1 | 2 => :befriend(reader, other, rng.below(4))
      3 => :wait_half_a_window
      4 | 5 => :toggle_mute(reader, Pet.all[rng.below(2)])
      else => :toggle_like(reader, other, Pet.all[rng.below(2)], rng.below(2) == 0)
    }
  })

  play_twice(grouping, collections, steps)
}
