// What a valid state means for bundles, in terms of the standing actions alone. None of this runs.
part of state

pub spec fn State.bundle_of(self, standing: Standing) -> BundleKey? {
  @entries.row(standing.entry_key())?.bundle
}

// This doesn't call `Standing.collection`, or a slip there would change the rules with the code.
pub spec fn Standing.collection_id(self) -> Text? {
  if @round.collections and @action.collection is some(collection) { collection.id } else { none }
}

// Whether the two are in one collection, or else have none and are on one thing.
spec fn Standing.meets(self, other: Standing) -> Bool {
  opaque
  @collection_id() == other.collection_id()
    and (@collection_id() is not none or @action.target.id == other.action.target.id)
}

proof fn meeting_is_sharing_a_topic(one: Standing, other: Standing) {
  about one.meets(other)
  claim one.meets(other) == (one.entry_key().0.target == other.entry_key().0.target)
}

// Whether someone else acted in the same collection, or on the same thing, in the same round.
pub spec fn State.has_company(self, one: Standing) -> Bool {
  opaque
  any id: Text {
    @actions.row(id) is some(other)
      and one.shares_round_with(other)
      and one.meets(other)
      and one.action.actor.id != other.action.actor.id
  }
}

spec fn Standing.shares_round_with(self, other: Standing) -> Bool {
  @action.recipient == other.action.recipient and @round.number == other.round.number
}

pub proof fn an_action_is_in_its_recipients_bundle(state: State, id: Text, standing: Standing) {
  require state.is_valid(), state.actions.row(id) == standing
  claim state.bundle_of(standing) is some(key)
    and key.reader == standing.action.recipient
    and state.bundles.row(key) is some(bundle)
    and standing.number <= bundle.newest
}

// This is README.md's table of groupings.
pub proof fn bundles_follow_their_verb(
  state: State,
  ids: (Text, Text),
  one: Standing,
  other: Standing,
) {
  spec are_together = state.bundle_of(one) == state.bundle_of(other)
  spec same_actor = one.action.actor.id == other.action.actor.id
  spec same_topic = one.meets(other)

  require state.is_valid(), state.actions.row(ids.0) == one, state.actions.row(ids.1) == other

  claim if are_together { one.action.verb == other.action.verb }
  claim are_together
    == (one.shares_round_with(other) and match one.round.grouping {
      :by_target => same_topic
      :by_actor => same_actor
      :either if state.has_company(one) or state.has_company(other) => same_topic
      :either => same_actor
      :separate => same_actor and same_topic
    })

  company_is_counted(state, ids.0, one)
  company_is_counted(state, ids.1, other)
  prove if one.shares_round_with(other) { one.agrees_with(other.round, other.action.verb) }
}

// Once two people have acted in a collection, its actions in that round are exactly one bundle.
pub proof fn a_shared_collection_is_one_bundle(
  state: State,
  ids: (Text, Text, Text),
  one: Standing,
  other: Standing,
  third: Standing,
) {
  require state.is_valid(), state.actions.row(ids.0) == one, state.actions.row(ids.1) == other
  require state.actions.row(ids.2) == third, one.round.grouping is :by_target | :either
  require one.shares_round_with(other), one.action.actor.id != other.action.actor.id
  require one.collection_id() is not none, one.collection_id() == other.collection_id()

  claim (state.bundle_of(third) == state.bundle_of(one))
    == (one.shares_round_with(third) and one.collection_id() == third.collection_id())

  bundles_follow_their_verb(state, (ids.0, ids.2), one, third)
}

proof fn company_is_counted(state: State, id: Text, one: Standing) {
  spec key = one.entry_key()

  require state.is_valid(), state.actions.row(id) == one

  claim state.entries.row(key) is not none and is_placed(state.entries, key, one.round.grouping)
  claim state.has_company(one) == (state.entries.count_in(:under(key.0)) > 1)

  counting_neighbors(state.entries, key)
  prove every other: EntryKey {
    if are_neighbors(key, other) and state.entries.row(other) is not none { state.has_company(one) }
  }

  prove every other_id: Text {
    if state.actions.row(other_id)?.entry_key() is some(other) {
      state.entries.row(other) is not none
    }
  }
}

spec fn are_neighbors(one: EntryKey, other: EntryKey) -> Bool {
  one.0 == other.0 and one.1 != other.1
}

proof fn counting_neighbors(entries: Entries, key: EntryKey) {
  require entries.row(key) is not none
  claim (entries.count_in(:under(key.0)) > 1)
    == any other: EntryKey { are_neighbors(key, other) and entries.row(other) is not none }
}

pub proof fn a_crowd_has_its_whole_topic(state: State, crowd: BundleKey, topic: Topic) {
  require state.is_valid(), state.bundles.row(crowd) is not none, crowd.actor == several
  require topic.reader == crowd.reader, topic.round == crowd.round, topic.target == crowd.target
  claim every key: EntryKey {
    if state.entries.row(key) is some(entry) { (entry.bundle == crowd) == (key.0 == topic) }
  } by {
    newest_is_found(state, crowd)
    prove entry_matches(state.actions, key, state.entries.row(key))
  }
}

pub proof fn a_bundles_newest_action_stands(state: State, key: BundleKey) {
  require state.is_valid(), state.bundles.row(key) is not none
  claim any id: Text { state.is_newest_in(key, id) }
}

// Whether this standing action is in the bundle, and has the number that the bundle calls its
// newest.
spec fn State.is_newest_in(self, key: BundleKey, id: Text) -> Bool {
  @actions.row(id) is some(standing)
    and standing.action.recipient == key.reader
    and @bundle_of(standing) == key
    and @bundles.row(key)?.newest == standing.number
}

// ## The badge

// The bundles that count toward it.
pub spec fn State.lit_bundles(self, reader: Text) -> [BundleKey] {
  opaque

  claim result.all_distinct(key => key)
  claim every key: BundleKey { result.has(key) == (key.reader == reader and @is_lit(key)) }

  @bundles.contents().keys().filter(key => key.reader == reader and @is_lit(key))
}

pub spec fn State.is_lit(self, key: BundleKey) -> Bool {
  opaque
  @is_unseen(key) and not @is_about_a_muted_thing(key) and @bundles.row(key)?.hushed_by.size == 0
}

pub spec fn State.is_unseen(self, key: BundleKey) -> Bool {
  @bundles.row(key) is some(bundle)
    and bundle.newest > (@inboxes.row(key.reader)?.seen_through else 0)
}

pub spec fn State.is_about_a_muted_thing(self, key: BundleKey) -> Bool {
  any thing: Text {
    @mutes.row((key.reader, thing)) is not none and is_about(@actions, @entries, key, thing)
  }
}

pub spec fn State.unseen_bundles(self, reader: Text) -> [BundleKey] {
  opaque
  seen = @inboxes.row(reader)?.seen_through else 0
  @bundles.contents().filter((key, bundle) => key.reader == reader and bundle.newest > seen).keys()
}

// No action has arrived for this reader since `was`, and their mark hasn't gone back.
pub spec fn State.has_no_news_for(self, reader: Text, was: State) -> Bool {
  @has_no_arrivals_for(reader, was)
    and (@inboxes.row(reader)?.seen_through else 0)
      >= (was.inboxes.row(reader)?.seen_through else 0)
}

spec fn State.has_no_arrivals_for(self, reader: Text, was: State) -> Bool {
  every id: Text {
    if @actions.row(id) is some(standing) and standing.action.recipient == reader {
      was.actions.row(id) == standing
    }
  }
}

pub proof fn only_news_raises_the_badge(before: State, after: State, reader: Text) {
  about before.unseen_bundles(reader), after.unseen_bundles(reader)

  require before.is_valid(), after.is_valid(), after.has_no_news_for(reader, before)

  claim after.unseen_bundles(reader).size <= before.unseen_bundles(reader).size

  unseen = after.unseen_bundles(reader)
  prove every key in unseen {
    before.unseen_bundles(reader).has(source_of(before, after, key))
  } by {
    source_was_unseen(before, after, key)
  }

  prove every i in 0..unseen.size {
    every j in 0..i {
      source_of(before, after, unseen[i]) != source_of(before, after, unseen[j])
    }
  } by {
    sources_differ(before, after, unseen[i], unseen[j])
  }

  pigeonhole(unseen, key => source_of(before, after, key), before.unseen_bundles(reader))
}

// ## Counts

pub spec fn State.all_actions(self) -> [Standing] {
  @actions.contents().entry_list().map(row => row.value)
}

pub spec fn State.actions_in(self, key: BundleKey) -> [Standing] {
  opaque

  claim every standing in result {
    @bundle_of(standing) == key and any id: Text { @actions.row(id) == standing }
  }

  claim every id: Text {
    if @actions.row(id) is some(standing) and @bundle_of(standing) == key { result.has(standing) }
  }

  @all_actions().filter(standing => @bundle_of(standing) == key)
}

pub spec fn State.people_in(self, key: BundleKey) -> SpecSet<Text> {
  SpecSet<Text>.of(@actions_in(key).map(standing => standing.action.actor.id))
}

pub spec fn State.things_in(self, key: BundleKey) -> SpecSet<Text> {
  SpecSet<Text>.of(@actions_in(key).map(standing => standing.action.target.id))
}

pub spec fn stored_things(things: Things, bundle: BundleKey) -> [ThingKey] {
  opaque

  claim result.all_distinct(thing => thing)
  claim every thing: ThingKey {
    result.has(thing) == (thing.0 == bundle and things.row(thing) is not none)
  }

  things.contents().keys().filter(thing => thing.0 == bundle)
}

pub proof fn a_bundle_counts_each_once(
  state: State,
  key: BundleKey,
  bundle: Bundle,
  one: Standing,
) {
  require state.is_valid(), state.bundles.row(key) == bundle, state.actions_in(key).has(one)
  claim state.people_in(key).size() == if key.actor == several { bundle.entries } else { 1 }
  claim state.things_in(key).size()
    == if not one.round.collections {
      if key.target == several { bundle.entries } else { 1 }
    } else if key.actor == several {
      stored_things(state.things, key).size
    } else {
      tally_of(state.bundles, state.things, key)
    }

  claim state.actions_in(key).size == bundle.actions

  members = state.entries_in(key)
  entries_are_counted(state, key, bundle)
  entries_are_its_actions(state, key)
  counting_values(members, member => member.1, state.people_in(key))
  lines_go_by_the_round(state, key, one)
  if not one.round.collections {
    topics_are_things(state, key, bundle)
  } else if key.actor == several {
    stored_things_are_counted(state, key)
  } else {
    a_tally_counts_its_things(state, key, one)
  }

  actions_are_counted(state, key, bundle)
}

pub proof fn an_entry_counts_its_actions(state: State, key: EntryKey, entry: Entry) {
  require state.is_valid(), state.entries.row(key) == entry
  claim entry.actions == state.all_actions().count(standing => standing.entry_key() == key)

  prove entry_matches(state.actions, key, state.entries.row(key))

  unfold state.actions.sum(standing => Int(standing.entry_key() == key)) 2
}

// Whether this is the newest standing action on its line, which has so many.
pub spec fn State.is_line(self, newest: Standing, actions: Int) -> Bool {
  opaque
  none_is_newer = every id: Text {
    if @actions.row(id) is some(other) and other.line_key() == newest.line_key() {
      other.number <= newest.number
    }
  }

  none_is_newer
    and actions == @all_actions().count(standing => standing.line_key() == newest.line_key())
    and any id: Text { @actions.row(id) == newest }
}

pub proof fn a_line_is_one_persons_on_one_thing(one: Standing, other: Standing) {
  claim (one.line_key() == other.line_key())
    == (one.shares_round_with(other)
      and one.action.actor.id == other.action.actor.id
      and one.action.target.id == other.action.target.id
      and one.collection_id() == other.collection_id())
}

// What `newest_entry` and then `newest_action` find is the bundle's newest action, and has its
// verb.
pub proof fn newest_speaks_for_its_bundle(
  state: State,
  key: BundleKey,
  bundle: Bundle,
  newest: Standing,
) {
  spec entry = state.entries.row(newest.entry_key())

  require state.is_valid(), state.bundles.row(key) == bundle, state.actions_in(key).has(newest)
  require is_newest(state.actions, newest.entry_key(), newest.number)
  require entry is some(found) and every member: EntryKey {
    if state.entries.row(member) is some(other) and other.bundle == key {
      other.newest <= found.newest
    }
  }

  claim newest.number == bundle.newest
  claim every each in state.actions_in(key) {
    each.number <= newest.number
      and each.action.verb == newest.action.verb
      and each.action.recipient == key.reader
  }

  prove bundle_matches(state.entries, key, state.bundles.row(key))
  prove entry_matches(state.actions, newest.entry_key(), entry)
  prove every id: Text {
    every its_id: Text {
      if state.actions.row(id) is some(each)
          and state.bundle_of(each) == key
          and state.actions.row(its_id) == newest {
        each.number <= bundle.newest
          and each.action.verb == newest.action.verb
          and each.action.recipient == key.reader
      }
    }
  } by {
    if state.actions.row(id) is some(each) {
      an_action_is_in_its_recipients_bundle(state, id, each)
    }
  }
}

pub spec fn State.is_all_in_collection_of(self, key: BundleKey, one: Standing) -> Bool {
  opaque
  every each in @actions_in(key) { each.collection_id() == one.collection_id() }
}

pub proof fn one_collection_is_one_topic(
  state: State,
  key: BundleKey,
  bundle: Bundle,
  one: Standing,
) {
  require state.is_valid(), state.bundles.row(key) == bundle, state.actions_in(key).has(one)
  claim if one.collection_id() is not none {
    state.is_all_in_collection_of(key, one) == (key.target != several or bundle.entries == 1)
  }

  members = state.entries_in(key)
  entries_are_counted(state, key, bundle)
  entries_are_its_actions(state, key)
  prove members.has(one.entry_key())

  if key.target != several or bundle.entries == 1 {
    prove every member in members { member.0.target == one.entry_key().0.target }
  } else {
    prove fits(members[0], key) and fits(members[1], key)
  }
}
