// Compares the tables with a model that keeps only a list of standing actions, and works out each
// inbox afresh from the README's words. The model calls none of the server's code.
import random
import ./action { Named }
import ./badge
import ./inbox

type Person = rae | ann | bo | cy | di
type Reader = rae | ann
type Thing = cat | dog | owl
type Kind = like | reply
type Small = Int where 0 <= it <= 2

type Step =
  | act(Reader, Person, Kind, Thing)
  | like_for_rae(Person, Thing)  // so that actions often meet
  | take_back(u8)
  | see(Reader, behind: Small)
  | befriend(Reader, Person, closeness: Small)
  | redefine(Kind, Grouping)
  | wait_half_a_window

// ## The model

data Done {
  id: Text,
  reader: Text,
  actor: Text,
  verb: Text,
  target: Text,
  round: Int,
  grouping: Grouping,
  is_seen: Bool = false,
  order: Int,
}

data Started { minute: Int, grouping: Grouping, id: Int }

data Model {
  standing: List<Done> = [],  // oldest first
  groupings: Map<Text, Grouping> = Map(),
  rounds: Map<(Text, Text), Started> = Map(),
  closeness: Map<(Text, Text), Int> = Map(),
  received: Map<Text, Int> = Map(),
  minute: Int = 0,
  steps: Int = 0,
}

// What's compared. `pairs` has each action's actor and target.
data Shown { text: Text, people: Int, things: Int, is_unseen: Bool, pairs: List<(Text, Text)> }

fn Model.act(edit self, id: Str, reader: Str, actor: Str, verb: Str, target: Str) {
  grouping = @groupings.get(verb) else panic("both verbs are defined")
  is_open = @rounds.get((reader, verb)) is some(last)
    and last.grouping == grouping
    and @minute - last.minute < 60
  if not is_open {
    @rounds[(reader, verb)] = Started { minute: @minute, grouping, id: @steps }
  }

  round = @rounds.get((reader, verb))?.id else panic("it has just been opened")
  @received.increment(reader)
  @standing.push(Done { id, reader, actor, verb, target, round, grouping, order: @mark(reader) })
}

fn Model.mark(self, reader: Str) -> Int { @received.get(reader) else 0 }

fn Model.has_company(self, done: Done) -> Bool {
  @standing.any(
    other => other.round == done.round and other.target == done.target and other.actor != done.actor
  )
}

fn Model.are_together(self, a: Done, b: Done) -> Bool {
  a.round == b.round and match a.grouping {
    :separate => a.actor == b.actor and a.target == b.target
    :by_target => a.target == b.target
    :by_actor => a.actor == b.actor
    :either if @has_company(a) or @has_company(b) => a.target == b.target
    :either => a.actor == b.actor
  }
}

fn Model.inbox(self, reader: Str) -> List<Shown> {
  var left = @standing.filter(done => done.reader == reader).reversed(), shown = List<Shown>()
  while not left.is_empty() {
    newest = copy left[0]
    shown.push(@show(left.filter(done => @are_together(newest, done))))
    left.retain(done => not @are_together(newest, done))
  }

  shown
}

// `group` is newest first, and the sort is stable, so the newest wins a tie.
fn Model.show(self, group: [Done]) -> Shown {
  Done { reader, verb, target, .. } = group[0]
  things = Set.of(group.map(done => done.target)).size
  people = Set.of(group.map(done => done.actor))
    .keys()
    .sorted_by(
      person => (
        -(@closeness.get((reader, person)) else 0),
        -@standing.count(done => done.actor == reader and done.reader == person),
      )
    )

  who: Text = match people {
    [a] => a
    [a, b] => "{a} and {b}"
    [a, b, c] => "{a}, {b} and {c}"
    else => "{people[0]}, {people[1]} and {people.size - 2} others"
  }

  Shown {
    text: if things == 1 { "{who} {verb} {target}" } else { "{who} {verb} {things} things" },
    people: people.size,
    things,
    is_unseen: group.any(done => not done.is_seen),
    pairs: group.map(done => (done.actor, done.target)).sorted(),
  }
}

// ## Both together

fn real_inbox(state: State, reader: Str) -> List<Shown> {
  inbox.page(state, reader, "", 1000).bundles.map(bundle => {
    contents = inbox.contents(state, reader, bundle.id, "", 1000) else panic("it was just listed")
    pairs = contents.entries.flat_map(
      line => List.filled(line.actions, ("{line.actor.id}", "{line.target.id}"))
    )
    expect bundle.actions == pairs.size
    Shown {
      text: bundle.text,
      people: bundle.people,
      things: bundle.things,
      is_unseen: bundle.unseen,
      pairs: pairs.sorted(),
    }
  })
}

data World { state: State = State {}, model: Model = Model {} }

fn World.new(grouping: Grouping) -> World {
  var world = World {}
  for kind in Kind.all { world.apply(:redefine(kind, grouping)) }
  world
}

fn named(id: Str) -> Named { Named { id, name: id } }

fn World.apply(edit self, step: Step) {
  @model.steps += 1
  match step {
    :act(reader, actor, kind, thing) => {
      id = "{@model.steps}"
      action = Action {
        recipient: reader.name,
        actor: named(actor.name),
        verb: kind.name,
        target: named(thing.name),
      }

      expect submit(edit @state, id, action, Moment.epoch() + 1m * @model.minute) is :added
      @model.act(id, reader.name, actor.name, kind.name, thing.name)
    }
    :like_for_rae(actor, thing) => @apply(:act(:rae, actor, :like, thing))
    :take_back(which) => if not @model.standing.is_empty() {
      done = @model.standing.remove(Int(which) % @model.standing.size)
      badge_before = @state.badge(done.reader)
      expect undo(edit @state, done.id)
      expect @state.badge(done.reader) <= badge_before
    }
    :see(reader, behind) => {
      mark = max(@model.mark(reader.name) - behind, 0)
      badge.mark_seen(edit @state, reader.name, mark)
      for edit done in @model.standing {
        if done.reader == reader.name and done.order <= mark { done.is_seen = true }
      }
    }
    :befriend(reader, person, closeness) => {
      ties.set_closeness(edit @state, reader.name, person.name, closeness)
      @model.closeness[(reader.name, person.name)] = closeness
    }
    :redefine(kind, grouping) => {
      @state.verbs.put(kind.name, Verb {
        grouping,
        window_seconds: 3600,
        phrase: kind.name,
        things: "things",
      })

      @model.groupings[kind.name] = grouping
    }
    :wait_half_a_window => @model.minute += 30
  }
}

fn World.take_step(edit self, step: Step) {
  @apply(step)
  for reader in Reader.all {
    expected = @model.inbox(reader.name)
    expect real_inbox(@state, reader.name) == expected
    expect @state.badge(reader.name) == expected.count(shown => shown.is_unseen)
  }
}

type Steps = List<Step> where it.size <= 40

test "every inbox agrees with the model, and undoing everything leaves nothing" (
  grouping: Grouping,
  steps: Steps,
  which: u8,
) {
  var world = World.new(grouping)
  for step in steps { world.take_step(step) }
  while not world.model.standing.is_empty() { world.take_step(:take_back(which)) }
  expect world.state.entries.size() == 0 and world.state.bundles.size() == 0
  expect world.state.ties.all().values().all(tie => tie.actions == 0 and tie.closeness > 0)
}

// Generated lists are mostly short, so this makes long runs in which bundles grow past three
// people.
test "a busy inbox agrees with the model" {
  set_time_limit(120s)
  var world = World.new(:either), rng = random.new(each(0..10))
  for _ in 0..150 {
    person = Person.all[rng.below(Person.all.size)]
    thing = Thing.all[rng.below(Thing.all.size)]
    world.take_step(match rng.below(12) {
      0 => :see(:rae, rng.below(3))
      1 => :befriend(:rae, person, rng.below(3))
      2 => :act(:ann, :rae, :reply, thing)
      3..=6 => :take_back(u8(rng.below(256)))
      else => :like_for_rae(person, thing)
    })
  }
}

fn explore(world: World, depth: Int) {
  if depth == 0 { return }
  var steps: List<Step> = [:see(:rae, 0)]
  for actor in [Person.ann, :bo] {
    for thing in [Thing.cat, :dog] { steps.push(:like_for_rae(actor, thing)) }
  }

  for which in 0..world.model.standing.size { steps.push(:take_back(u8(which))) }
  for step in steps {
    var next = copy world
    next.take_step(step)
    explore(next, depth - 1)
  }
}

test "every history of six steps by two people on two things agrees with the model" {
  set_time_limit(120s)
  explore(World.new(:either), 6)
}
