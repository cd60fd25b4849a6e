// Compares the tables with the model in model/, after every step of many histories.
import random
import ./inbox
import ./model/world { albums, busy_step, Album, PageSize, Person, Pet, Rule, Step, World }

type Steps = List<Step> where it.size <= 40

fn has_a_hushed_bundle(state: State) -> Bool {
  page = inbox.page(state, "rae", "", 100)
  page.badge < page.bundles.count(shown => shown.unseen and not shown.muted)
}

// Tries every history of so many more steps, with each like in one of these places.
fn explore(world: World, places: [Album?], depth: Int) {
  if depth == 0 { return }
  var steps: List<Step> = [:see(:rae, 0)]
  for actor in [Person.ann, :bo] {
    for thing in [Pet.cat, :dog] {
      for album in places { steps.push(:like_for_rae(actor, thing, album)) }
    }
  }

  for which in 0..world.model.standing.size { steps.push(:take_back(u8(which))) }
  for step in steps {
    var next = copy world
    next.take_step(step)
    explore(next, places, depth - 1)
  }
}

test "every inbox agrees with the model, and undoing everything leaves nothing" (
  rule: Rule,
  steps: Steps,
  which: u8,
  page_size: PageSize,
) {
  var world = World.new(rule, page_size)
  for step in steps { world.take_step(step) }
  while not world.model.standing.is_empty() { world.take_step(:take_back(which)) }
  expect world.state.entries.size() == 0 and world.state.bundles.size() == 0
  expect world.state.lines.size() == 0 and world.state.things.size() == 0
  expect world.state.ties.all().values().all(tie => tie.actions == 0 and tie.closeness > 0)
}

// Generated lists are mostly short, so this makes long runs in which bundles grow past three
// people.
test "a busy inbox agrees with the model" {
  set_time_limit(120s)
  (rule, seed) = (each(Rule.either, :either_with_collections), each(0..10))
  var world = World.new(rule, 1 + seed % 4), rng = random.new(seed)
  for _ in 0..150 { world.take_step(busy_step(edit rng)) }
}

test "a busy inbox agrees with the model while names, words, windows and the time change" {
  set_time_limit(120s)
  (rule, page_size) = (each(Rule.all), each(1..=3))
  var world = World.new(rule, page_size), rng = random.new(10 * Int(rule) + page_size)
  for _ in 0..120 {
    world.take_step(match rng.below(30) {
      0..=3 => :rename_all
      4 => :send_again(u8(rng.below(256)))
      5 => :reword(:like)
      6 => :set_window(:like, rng.below(3))
      7 | 8 => :wait_half_an_hour
      9 => :set_clock_back
      else => busy_step(edit rng)
    })
  }
}

test "hushed bundles agree with the model, and an unmuted thing might never have been muted" {
  set_time_limit(120s)
  rule = each(Rule.either, :either_with_collections)
  var times_hushed = 0
  for seed in 0..100 {
    var world = World.new(rule, 4), rng = random.new(seed), history = List<Step>()
    for _ in 0..60 {
      step = world.fickle_step(edit rng)
      world.take_step(step)
      history.push(step)
      if has_a_hushed_bundle(world.state) { times_hushed += 1 }
      :unmute(reader, thing) = step else continue

      // If the rows are the same, then no later step can tell the two apart either.
      history.retain(earlier => earlier != step and earlier != Step.mute(reader, thing))
      var never_muted = World.new(rule, 4)
      for earlier in history { never_muted.apply(earlier) }
      expect inbox.page(world.state, "rae", "", 100)
        == inbox.page(never_muted.state, "rae", "", 100)
      expect world.state.bundles.all().to_list() == never_muted.state.bundles.all().to_list()
    }
  }

  expect times_hushed >= 50
}

test "every history of six steps by two people on two things agrees with the model" {
  set_time_limit(120s)
  explore(World.new(:either, 2), [none], 6)
}

test "so does every history of four steps, with each like in one of two collections or in none" {
  set_time_limit(120s)
  explore(World.new(each(Rule.by_collection, :either_with_collections), 2), albums, 4)
}
