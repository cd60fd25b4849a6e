// Why only a new action can raise the badge. Undos may join bundles, but never split one. So each
// bundle that's unseen afterward can be traced, by its newest action, to a different one that was
// unseen before.
part of state

// The id of a bundle's newest standing action.
spec fn State.newest_in(self, key: BundleKey) -> Text {
  opaque
  @actions.contents().keys().first_where(id => @is_newest_in(key, id)) else ""
}

proof fn newest_is_found(state: State, key: BundleKey) {
  require state.is_valid(), state.bundles.row(key) is not none
  claim state.is_newest_in(key, state.newest_in(key))

  a_bundles_newest_action_stands(state, key)
}

proof fn undos_split_no_bundle(
  before: State,
  after: State,
  ids: (Text, Text),
  one: Standing,
  other: Standing,
) {
  require before.is_valid(), after.is_valid(), after.has_no_news_for(one.action.recipient, before)
  require after.actions.row(ids.0) == one, after.actions.row(ids.1) == other
  require one.action.recipient == other.action.recipient
  claim if before.bundle_of(one) == before.bundle_of(other) {
    after.bundle_of(one) == after.bundle_of(other)
  }

  bundles_follow_their_verb(before, ids, one, other)
  bundles_follow_their_verb(after, ids, one, other)

  // Two actions that were grouped by actor had no company, and an undo gives them none.
  prove if after.has_company(one) { before.has_company(one) }
}

// The bundle in which this one's newest action used to be.
spec fn source_of(before: State, after: State, key: BundleKey) -> BundleKey {
  opaque
  newest = after.actions.row(after.newest_in(key)) else return key
  before.bundle_of(newest) else key
}

proof fn source_was_unseen(before: State, after: State, key: BundleKey) {
  require before.is_valid(), after.is_valid(), after.has_no_news_for(key.reader, before)
  require after.unseen_bundles(key.reader).has(key)
  claim before.unseen_bundles(key.reader).has(source_of(before, after, key))

  newest_is_found(after, key)
  id = after.newest_in(key)
  if after.actions.row(id) is some(newest) {
    an_action_is_in_its_recipients_bundle(before, id, newest)
  }
}

proof fn sources_differ(before: State, after: State, one: BundleKey, other: BundleKey) {
  require before.is_valid(), after.is_valid(), after.has_no_news_for(one.reader, before)
  require after.bundles.row(one) is not none, after.bundles.row(other) is not none
  require one.reader == other.reader, one != other
  claim source_of(before, after, one) != source_of(before, after, other)

  newest_is_found(after, one)
  newest_is_found(after, other)
  ids = (after.newest_in(one), after.newest_in(other))
  if after.actions.row(ids.0) is some(first) and after.actions.row(ids.1) is some(second) {
    an_action_is_in_its_recipients_bundle(before, ids.0, first)
    an_action_is_in_its_recipients_bundle(before, ids.1, second)
    undos_split_no_bundle(before, after, ids, first, second)
  }
}
