// These tests break each rule in `State.rules` on purpose. The routes never do, so nothing else
// would notice if a rule were weakened or removed.

import ./action { Named }
import ./bundling

const like = Verb { grouping: :either, window_seconds: 60, phrase: "liked", things: "photos" }

// The rule that this edit breaks first, if any.
fn broken_rule(before: State, role: Role, make_edit: fn(edit State)) -> Text? {
  var after = copy before
  var tx = saved_state.fake_tx(role.account("ann"), Moment.epoch(), role.number)
  make_edit(edit after)
  saved_state.run_rules(before, after, edit tx)
  tx.broken_rule.map(broken => "{broken.text()}")
}

test "a verb is never removed" {
  var before = State {}
  before.verbs.put("like", like)
  expect broken_rule(before, :administrator, state => state.verbs.put("love", like)) is none
  expect broken_rule(before, :administrator, state => state.verbs.remove("like"))
    == "a verb is never removed"
}

test "only an administrator defines verbs" {
  expect broken_rule(State {}, :application, state => state.verbs.put("like", like))
    == "only an administrator defines verbs"
}

fn named(id: Str) -> Named { Named { id, name: id } }

fn with_verb() -> State {
  var state = State {}
  state.verbs.put("like", like)
  state
}

fn submit_like(edit state: State, actor: Str, target: Str) {
  action = Action { recipient: "rae", actor: named(actor), verb: "like", target: named(target) }
  expect bundling.submit(edit state, "{actor}-{target}", action, Moment.epoch()) is :added
}

test "only the application submits and undoes" {
  expect broken_rule(with_verb(), :application, state => submit_like(edit state, "ann", "cat"))
    is none
  expect broken_rule(with_verb(), :administrator, state => submit_like(edit state, "ann", "cat"))
    == "only the application submits and undoes"
}
