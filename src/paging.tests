// Pages through a reader's lists while their inbox changes, and through very long ones.
import random
import ./badge
import ./contents
import ./inbox
import ./model/world { all_pages, busy_step, submit_like, Rule, World }

test "a cursor goes on from where it was, whatever happens between two pages" {
  set_time_limit(120s)
  var world = World.new(each(Rule.either, :either_with_collections), 1)
  var rng = random.new(each(0..10))
  for _ in 0..100 {
    first = inbox.page(world.state, "rae", "", 1)
    shown = world.model.bundles("rae").first().map(group => group[0].order)
    world.apply(if rng.below(10) == 0 { :wait_half_an_hour } else { busy_step(edit rng) })
    (some(cursor), some(place)) = (first.next, shown) else continue

    var rest = inbox.page(world.state, "rae", cursor, 100).bundles
    groups = world.model.bundles("rae")

    // If the first page's newest action has moved to another bundle, that one is exactly at the
    // cursor, and may fall on either side of it.
    if groups.first_where(group => group[0].order == place) is some(level)
        and rest.first() is some(next)
        and next.id != first.bundles[0].id
        and world.open("rae", next) == world.model.show(level) {
      _ = rest.remove(0)
    }

    older = groups.filter(group => group[0].order < place)
    expect rest.map(each => world.open("rae", each)) == older.map(group => world.model.show(group))
  }
}

// The list runs from newest to oldest, so what arrives once it has begun is on none of its pages.
test "any page's mark covers just what had arrived by the first, whatever happens between pages" {
  set_time_limit(120s)
  rule = each(Rule.all)
  var world = World.new(rule, 4), rng = random.new(Int(rule))
  var cursor: Text = "", arrived = Set<Text>()
  for _ in 0..150 {
    if cursor == "" { arrived = Set.of(world.model.standing.map(done => done.id)) }
    page = inbox.page(world.state, "rae", cursor, 1 + rng.below(2))
    cursor = page.next else ""

    var marked = copy world
    badge.mark_seen(edit marked.state, "rae", page.mark)
    for edit done in marked.model.standing {
      if done.reader == "rae" and arrived.has(done.id) { done.is_seen = true }
    }

    marked.expect_agreement()
    world.apply(if rng.below(10) == 0 { :wait_half_an_hour } else { busy_step(edit rng) })
  }
}

// The other histories are too short to have more lines than personal.stet reads at once.
test "a lone person's many lines and things come in order, from albums of every size" {
  set_time_limit(120s)
  (albums_used, page_size) = (each(2, 400), each(1, 100))
  var state = World.new(:either_with_collections, 1).state, rng = random.new(albums_used)
  var newest_first = List<(Text?, Text)>()
  for i in 0..1000 {
    place: Text? = if rng.below(4) == 0 { none } else { "album{rng.below(albums_used)}" }
    thing = "p{rng.below(300)}"
    submit_like(edit state, "{i}", "ann", thing, place)
    if place != "album0" { newest_first.insert(0, (place, thing)) }
  }

  submit_like(edit state, "company", "bo", "cat", "album0")
  shown_lines = all_pages(page_size, cursor => {
    page = contents.lines(state, "rae", "1~ann~", cursor, page_size) else panic("Ann is alone")
    (
      page.entries.map(each => (each.collection.map(it => "{it.id}"), "{each.target.id}")),
      page.next,
    )
  })

  shown_things = all_pages(page_size, cursor => {
    page = contents.things(state, "rae", "1~ann~", cursor, page_size) else panic("Ann is alone")
    (page.things.map(each => "{each.target.id}"), page.next)
  })

  expect shown_lines == Set.of(newest_first).keys()
  expect shown_things == Set.of(newest_first.map(each => each.1)).keys()
  expect inbox.page(state, "rae", "", 2).bundles[1].things == shown_things.size
}
