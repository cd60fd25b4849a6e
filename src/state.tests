// These tests break each rule in `State.rules` on purpose. The routes never do, so nothing else
// would notice if a rule were weakened or removed.

const like = Verb { grouping: :either, window_seconds: 60, phrase: "liked", things: "photos" }

// The rule that this edit breaks first, if any.
fn broken_rule(before: State, role: Role, make_edit: fn(edit State)) -> Text? {
  var after = copy before
  var tx = saved_state.fake_tx(role.account("ann"), Moment.epoch(), role.number)
  make_edit(edit after)
  saved_state.run_rules(before, after, edit tx)
  tx.broken_rule.map(broken => "{broken.text()}")
}

test "a verb is never removed" {
  var before = State {}
  before.verbs.put("like", like)
  expect broken_rule(before, :administrator, state => state.verbs.put("love", like)) is none
  expect broken_rule(before, :administrator, state => state.verbs.remove("like"))
    == "a verb is never removed"
}
