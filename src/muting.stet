// The things that a reader has muted.
//
// An undo can join a muted bundle to another. The result is about several things, so it isn't
// muted, and yet an undo must never light the badge. So if neither part counted toward the badge,
// the result is *hushed*, until it gets a new action or one of the mutes behind that is removed.
import ./placement { BundleKey }
import ./state { have_same_counts, Bundle, Mute, State }

const max_muted = 100

pub data TooManyMuted {}

pub fn mute(edit state: State, reader: Str, thing: Str) {
  claim fails
    == (not (old state).has_muted(reader, thing)
      and (old state).mutes.count_in(:under(reader)) >= 100)
  claim state.has_muted(reader, thing) == succeeds
  claim state.mutes.differs_only_at((old state).mutes, (reader, thing))
  claim identical(state, State { ..old state, mutes: state.mutes })

  if state.has_muted(reader, thing) { return }
  if state.mutes.count_under(reader) >= max_muted { fail TooManyMuted {} }
  state.mutes.insert((reader, thing), Mute {})
}

pub fn unmute(edit state: State, reader: Str, thing: Str) {
  claim not state.has_muted(reader, thing)
  claim state.mutes.differs_only_at((old state).mutes, (reader, thing))
  claim only_hushed(old state, state)
  claim if (old state).is_valid() { state.is_valid() }

  if not state.has_muted(reader, thing) { return }
  state.mutes.remove((reader, thing))
  hushed = state.bundles.all_by(it => it.hushed).under(reader)
  keys = hushed.filter_map(row => if row.value().hushed_by.has(thing) { row.key() } else { none })
  for key in keys {
    state.bundles.put(key, Bundle { ..state.bundle(key), hushed_by: [] })
  }

  proof if (old state).is_valid() { hushing_keeps_valid(old state, state) }
}

// The muted things that keep these two bundles off the badge, or none if either counts toward it.
pub fn mutes_over_both(state: State, one: BundleKey, other: BundleKey) -> List<Text>? {
  claim if state.is_valid() {
    (result is none) == (state.is_lit(one) or state.is_lit(other))
  }

  claim if result?.size == 0 { not state.is_unseen(one) and not state.is_unseen(other) }

  var things = try mutes_over(state, one)
  for thing in try mutes_over(state, other) { things.push_unique(thing) }
  things
}

// A bundle that's seen, or doesn't exist, needs no mute.
fn mutes_over(state: State, key: BundleKey) -> List<Text>? {
  claim if state.is_valid() { (result is none) == state.is_lit(key) }
  claim (result?.size == 0) == not state.is_unseen(key)

  bundle = state.bundles.get(key) else return []
  if not state.inbox(key.reader).is_unseen(bundle.newest) { return [] }
  if state.is_muted(key) { return [state.subject(key)] }
  if bundle.hushed_by.is_empty() { none } else { bundle.hushed_by }
}

// Keeps a bundle off the badge for the sake of these muted things, if it's still there.
pub fn hush(edit state: State, key: BundleKey, things: [Text]) {
  claim only_hushed(old state, state) and identical(state.mutes, (old state).mutes)
  claim state.bundles.differs_only_at((old state).bundles, key)
  claim if (old state).is_valid() and things.size > 0 { not state.is_lit(key) }
  claim if (old state).is_valid() { state.is_valid() }

  bundle = state.bundles.get(key) else return
  if not things.is_empty() and not state.is_muted(key) {
    state.bundles.put(key, Bundle { ..bundle, hushed_by: things })
  }
}

// Nothing has changed but what's muted and what's hushed.
pub spec fn only_hushed(before: State, after: State) -> Bool {
  identical(after, State { ..before, mutes: after.mutes, bundles: after.bundles })
    and have_same_counts(before.bundles, after.bundles)
    and every key: BundleKey {
      after.bundles.row(key)?.label == before.bundles.row(key)?.label
    }
}

proof fn hushing_keeps_valid(before: State, after: State) {
  require before.is_valid(), only_hushed(before, after)
  claim after.is_valid()
}
