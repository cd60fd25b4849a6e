// Submitting and undoing actions. Both take the same steps:
// 1. *Recount:* store or remove the action, and count it in its tie, its entry and its line.
// 2. *Regroup:* move anyone on its topic who has gained or lost their only company.
// 3. Save the tally of the personal bundle whose things have changed, if there is one.
// 4. Label the bundles that were rewritten.
//
// An undo may then have to hush what it joined. Each step takes a few lookups, however large the
// bundle is. tallies.stet may take more, but none edits more than a few rows.
part proofs/steps, proofs/hushing
part proofs/keeping_entries, proofs/keeping_labels, proofs/keeping_lines, proofs/keeping_tallies

import ./action { Action }
import ./labels
import ./lines
import ./muting
import ./placement { BundleKey, EntryKey, LineKey, Round, ThingKey, Topic }
import ./state {
  bundle_matches, bundles_match, entry_matches, is_placed, numbers_are_unique, numbers_were_given,
  tallied, tally_matches, tally_of, Bundle, Entries, Entry, Standing, State,
}
import ./tallies { Effect }
import ./ties
import ./verb { Grouping, Verb }

pub type Submission = added | repeated | unknown_verb | id_taken

pub fn submit(edit state: State, id: Str, action: Action, now: Moment) -> Submission {
  claim (result is :added)
    == (not (old state).actions.has(id) and (old state).verbs.has(action.verb))
  claim if result is :added { state.actions.row(id)?.action == action }
  claim state.actions.differs_only_at((old state).actions, id)
  claim if (old state).is_valid() { state.is_valid() }
  claim state.has_counted_changes_since(old state)

  // It's grouped as its verb now says. Its number, which marks, ids and cursors show, counts only
  // its own inbox's arrivals.
  claim if result is :added and state.actions.row(id) is some(added) {
    (old state).verbs.row(action.verb)?.grouping == added.round.grouping
      and (old state).verbs.row(action.verb)?.collections == added.round.collections
      and added.number == (old state).inbox(action.recipient).last_number + 1
      and added.number == state.inbox(action.recipient).last_number
  }

  claim spares_others(old state, state, action)

  // A retry, or a refusal, changes nothing.
  claim result is :added or identical(state, old state)

  if state.actions.get(id) is some(standing) {
    return if standing.action.is_same_as(action) { :repeated } else { :id_taken }
  }

  verb = state.verbs.get(action.verb) else return :unknown_verb
  number = take_number(edit state, action.recipient)
  round = join_round(edit state, action, verb, number, now)
  standing = Standing { action, at: now, number, round }
  key = standing.entry_key()

  // An effect is worked out from the state that lacks the action, which here is the one before. The
  // old tally is read now too, since rewriting a bundle may drop it.
  effect = tallies.effect_of(state, standing)
  tally = effect.map(it => (it.bundle, state.tally(it.bundle) + it.things))

  add_action(edit state, id, standing)
  spec recounted = state
  prove if (old state).is_valid() { numbers_are_unique(state.actions, state.rounds) }
  has_moved = regroup(edit state, key.0, round.grouping)
  spec regrouped = state
  if tally is some((bundle, things)) { tallies.save(edit state, bundle, things) }
  proof if (old state).is_valid() {
    keeping_all_but_tallies(old state, recounted, regrouped, id, standing)
    keeping_tallies(old state, regrouped, state, id, standing, effect)
  }

  labels.renew(edit state, state.entry(key).bundle)
  if has_moved and companions_own_bundle(state, key) is some(left) {
    labels.renew(edit state, left)
  }

  :added
}

// Returns false if no action is standing under this id.
pub fn undo(edit state: State, id: Str) -> Bool {
  claim result == (old state).actions.has(id)
  claim not state.actions.has(id) and state.actions.differs_only_at((old state).actions, id)
  claim identical(state.inboxes, (old state).inboxes)
  claim if (old state).is_valid() { state.is_valid() }
  claim state.has_counted_changes_since(old state)
  claim match (old state).actions.row(id) {
    some(undone) => spares_others(old state, state, undone.action)
    none => identical(state, old state)
  }

  // It leaves nobody more unseen bundles, and lights nobody's badge.
  claim every reader: Text {
    if (old state).is_valid() {
      state.unseen_bundles(reader).size <= (old state).unseen_bundles(reader).size
    }
  }

  claim every reader: Text {
    if (old state).is_valid() {
      state.lit_bundles(reader).size <= (old state).lit_bundles(reader).size
    }
  }

  standing = state.actions.get(id) else return false
  key = standing.entry_key()

  // The action is in `source`, and the rest of that bundle will be in `heir`. Rewriting may remove
  // either, so their mutes and the old tally are read first.
  (source, heir) = (state.entry(key).bundle, heir_of(state, key, standing.round.grouping))
  (mutes, tally) = (muting.mutes_over_both(state, source, heir), state.tally(heir))

  remove_action(edit state, id, standing)
  spec recounted = state
  _ = regroup(edit state, key.0, standing.round.grouping)
  spec regrouped = state

  // An effect is worked out from the state that lacks the action, which here is the one after.
  effect = tallies.effect_of(state, standing)
  if effect is some(lost) { tallies.save(edit state, heir, tally - lost.things) }
  proof if (old state).is_valid() {
    keeping_all_but_tallies(old state, recounted, regrouped, id, standing)
    an_undos_effect_is_on_the_heir(old state, regrouped, id, standing, effect, heir)
    keeping_tallies(old state, regrouped, state, id, standing, effect)
  }

  labels.renew(edit state, heir)
  if mutes is some(things) { muting.hush(edit state, heir, things) }
  proof if (old state).is_valid() {
    undoing_lights_nothing(old state, regrouped, state, id, standing, source, heir)
  }

  true
}

// The first step of a submit.
fn add_action(edit state: State, id: Str, standing: Standing) {
  Action { actor, recipient, .. } = standing.action
  state.actions.insert(id, standing)
  ties.count_action(edit state, reader: actor.id, person: recipient, change: 1)

  key = standing.entry_key()
  actions = 1 + if state.entries.has(key) { take_entry(edit state, key).actions } else { 0 }
  place_entry(edit state, key, standing.round.grouping, actions, newest: standing.number)
  lines.add_action(edit state, standing)
}

// The first step of an undo.
fn remove_action(edit state: State, id: Str, standing: Standing) {
  Action { actor, recipient, .. } = standing.action
  state.actions.remove(id)
  ties.count_action(edit state, reader: actor.id, person: recipient, change: -1)

  key = standing.entry_key()
  actions = take_entry(edit state, key).actions - 1
  if actions > 0 {
    newest = state.newest_action(key).number
    place_entry(edit state, key, standing.round.grouping, actions, newest)
  }

  lines.remove_action(edit state, standing)
}

// Where the rest of this entry's bundle will be, once one of the entry's actions is undone.
fn heir_of(state: State, key: EntryKey, grouping: Grouping) -> BundleKey {
  claim is_heir(state.entries, key, grouping, result)

  Entry { bundle, actions, .. } = state.entry(key)
  if grouping is not :either or actions > 1 { return bundle }
  companions_own_bundle(state, key) else bundle
}

// If just one other person is on this entry's topic, the bundle that `either` gives them alone.
fn companions_own_bundle(state: State, key: EntryKey) -> BundleKey? {
  claim (result is not none) == (state.entries.count_in(:under(key.0)) == 2)
  claim if result is some(bundle) and state.entries.has(key) {
    is_companions_own(state.entries, key, bundle)
  }

  if state.entries.count_under(key.0) != 2 { return none }
  both = state.entries.keys_in(:under(key.0))
  companion = if both[0] == key { both[1] } else { both[0] }
  placement.bundle_for(companion, :either, people: 1)
}

// No other inbox's numbers, rounds or entries have changed, no mute, and no tie but the actor's own
// to the recipient. In a valid state, bundles follow from entries, and lines and things from those
// and the actions.
spec fn spares_others(before: State, after: State, action: Action) -> Bool {
  same_entries = every key: EntryKey {
    key.0.reader == action.recipient or after.entries.row(key) == before.entries.row(key)
  }

  same_entries
    and after.inboxes.differs_only_at(before.inboxes, action.recipient)
    and after.rounds.differs_only_at(before.rounds, (action.recipient, action.verb))
    and after.ties.differs_only_at(before.ties, (action.actor.id, action.recipient))
    and identical(after.mutes, before.mutes)
}

fn take_number(edit state: State, reader: Str) -> Int {
  var inbox = state.inbox(reader)
  inbox.last_number += 1
  state.inboxes.put(reader, inbox)
  inbox.last_number
}

// Opens a new round if the verb's latest one in this inbox is over.
fn join_round(edit state: State, action: Action, verb: Verb, number: Int, now: Moment) -> Round {
  key = (action.recipient, action.verb)
  if state.rounds.get(key) is some(latest) and latest.is_open(verb, now) { return latest }
  round = Round { number, opened: now, grouping: verb.grouping, collections: verb.collections }
  state.rounds.put(key, round)
  round
}

// Adds an entry, and counts it in its bundle, which is then no longer hushed.
fn place_entry(edit state: State, key: EntryKey, grouping: Grouping, actions: Int, newest: Int) {
  claim only_rebundled(old state, state)
  claim state.entries.differs_only_at((old state).entries, key)
    and (old state).entries.row(key) is none
  claim state.entries.row(key) is some(entry)
    and entry.actions == actions
    and entry.newest == newest
    and state.bundles.differs_only_at((old state).bundles, entry.bundle)
  claim is_placed(state.entries, key, grouping)

  people = state.entries.count_under(key.0) + 1
  bundle_key = placement.bundle_for(key, grouping, people)
  state.entries.insert(key, Entry { bundle: bundle_key, actions, newest })
  state.bundles.put(bundle_key, match state.bundles.get(bundle_key) {
    none => Bundle { entries: 1, actions, newest }
    some(bundle) => Bundle {
      entries: bundle.entries + 1,
      actions: bundle.actions + actions,
      newest: max(bundle.newest, newest),
      label: none,
      hushed_by: [],
      tally: bundle.tally,
    }
  })
}

// Removes an entry, and its bundle too if it was the last.
fn take_entry(edit state: State, key: EntryKey) -> Entry {
  claim only_rebundled(old state, state)
  claim state.entries.differs_only_at((old state).entries, key) and state.entries.row(key) is none
  claim (old state).entries.row(key) == result
  claim state.bundles.differs_only_at((old state).bundles, result.bundle)

  entry = state.entry(key)
  bundle = state.bundle(entry.bundle)
  state.entries.remove(key)
  if bundle.entries == 1 {
    if bundle.actions != entry.actions { panic("a bundle's last entry has all of its actions") }
    state.bundles.remove(entry.bundle)
  } else {
    state.bundles.put(entry.bundle, Bundle {
      entries: bundle.entries - 1,
      actions: bundle.actions - entry.actions,
      newest: state.entry(state.newest_entry(entry.bundle)).newest,
      label: none,
      hushed_by: bundle.hushed_by,
      tally: bundle.tally,
    })
  }

  proof if bundles_match((old state).entries, (old state).bundles) {
    prove every each: BundleKey {
      bundle_matches(state.entries, each, state.bundles.row(each))
    } by {
      prove bundle_matches((old state).entries, each, (old state).bundles.row(each))
      cases each == entry.bundle
    }
  }

  entry
}

// When a second person comes to a topic, or the last but one leaves it, the other one's entry may
// belong in a different bundle. With more people than that, nobody moves. Returns whether anyone
// did.
fn regroup(edit state: State, topic: Topic, grouping: Grouping) -> Bool {
  claim only_rebundled(old state, state)
  claim is_regrouped((old state).entries, state.entries, topic, grouping)
  claim result or identical(state, old state)
  claim spares_untouched(old state, state)

  people = state.entries.count_under(topic)
  if people > 2 { return false }
  keys = state.entries.keys_in(:under(topic))
  prove every key in keys { key.0 == topic }
  var has_moved = false
  for done, key in keys {
    invariant only_rebundled(old state, state)
    invariant has_moved or identical(state, old state)

    invariant only_moved((old state).entries, state.entries, topic)
    invariant state.entries.count_in(:under(topic)) == people
    invariant every i in 0..done { is_placed(state.entries, keys[i], grouping) }
    invariant every i in done..keys.size {
      state.entries.row(keys[i]) == (old state).entries.row(keys[i])
    }

    invariant spares_untouched(old state, state)

    if state.entry(key).bundle == placement.bundle_for(key, grouping, people) { continue }
    spec unmoved = state.entries
    entry = take_entry(edit state, key)
    place_entry(edit state, key, grouping, entry.actions, entry.newest)
    proof moving_one_more((old state).entries, unmoved, state.entries, key)
    has_moved = true
  }

  has_moved
}
