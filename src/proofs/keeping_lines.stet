// Why submitting and undoing keep the lines right. Each rewrites one line.
part of bundling

// The action's line has been rewritten, as `lines.add_action` or `lines.remove_action` does it.
spec fn line_follows(before: State, after: State, id: Text, standing: Standing) -> Bool {
  key = standing.line_key()
  has_come = after.actions.row(id) is not none
  lines.is_recounted(before.lines, after.lines, standing, if has_come { 1 } else { -1 })
    and if standing.round.collections and after.lines.row(key) is some(line) {
      if has_come {
        line.newest == standing.number
      } else {
        state.is_newest_on(after.actions, key, line.newest)
      }
    }
}

proof fn submitting_keeps_lines(before: State, after: State, id: Text, standing: Standing) {
  require came_or_went(before, after, id, standing), line_follows(before, after, id, standing)
  require before.actions.row(id) is none, state.lines_match(before.actions, before.lines)
  require numbers_were_given(before.actions, before.rounds, before.inboxes)
  require standing.number > before.inbox(standing.action.recipient).last_number

  claim state.lines_match(after.actions, after.lines)

  prove every each: LineKey {
    state.line_matches(after.actions, each, after.lines.row(each))
  } by {
    prove state.line_matches(before.actions, each, before.lines.row(each))
    cases standing.is_on(each)
  }
}

proof fn undoing_keeps_lines(before: State, after: State, id: Text, standing: Standing) {
  require came_or_went(before, after, id, standing), line_follows(before, after, id, standing)
  require after.actions.row(id) is none, state.lines_match(before.actions, before.lines)

  claim state.lines_match(after.actions, after.lines)

  prove every each: LineKey {
    state.line_matches(after.actions, each, after.lines.row(each))
  } by {
    prove state.line_matches(before.actions, each, before.lines.row(each))
    each_action_is_on_its_line(after.actions, each)
    cases standing.is_on(each)
  }
}

proof fn each_action_is_on_its_line(actions: state.Actions, key: LineKey) {
  claim every id: Text {
    if actions.row(id) is some(one) and one.is_on(key) {
      actions.sum(standing => Int(standing.is_on(key))) >= 1
    }
  }
}
