// Why submitting and undoing keep the lines right. Each rewrites one line, and then the lines of
// the entries that `regroup` moved follow them.
part of bundling

// The action's line has been rewritten, as `lines.add_action` or `lines.remove_action` does it.
spec fn is_relined(before: State, after: State, id: Text, standing: Standing) -> Bool {
  key = standing.line_key()
  has_arrived = after.actions.row(id) is not none
  lines.is_recounted(before.lines, after.lines, standing, if has_arrived { 1 } else { -1 })
    and if standing.round.collections and after.lines.row(key) is some(line) {
      if has_arrived {
        line.newest == standing.number
          and after.entries.row(standing.entry_key())?.bundle == line.bundle
      } else {
        state.is_newest_on(after.actions, key, line.newest)
          and before.lines.row(key)?.bundle == line.bundle
      }
    }
}

proof fn keeping_lines(
  before: State,
  rewritten: State,
  after: State,
  id: Text,
  standing: Standing,
) {
  spec topic = standing.entry_key().0

  require before.is_valid(), is_rewritten(before, rewritten, id, standing)
  require is_relined(before, rewritten, id, standing)
  require rewritten.actions.row(id) is none
    or standing.number > before.inbox(standing.action.recipient).last_number
  require state.entries_match(rewritten.actions, rewritten.entries)
  require numbers_are_unique(rewritten.actions, rewritten.rounds)
  require only_moved(rewritten.entries, after.entries, topic)
  require identical(after, rewritten)
    or lines.only_moved(rewritten.lines, after.lines, topic) and every key: LineKey {
      if key.0 == topic { lines.follows(after.entries, after.lines, key) }
    }

  claim state.lines_match(rewritten.actions, after.lines)
  claim state.lines_follow(after.entries, after.lines)

  if rewritten.actions.row(id) is none {
    undoing_keeps_lines(before, rewritten, id, standing)
  } else {
    submitting_keeps_lines(before, rewritten, id, standing)
  }

  prove every key: LineKey { lines.follows(rewritten.entries, rewritten.lines, key) } by {
    rewriting_moves_no_line(before, rewritten, id, standing, key)
  }
}

proof fn submitting_keeps_lines(before: State, after: State, id: Text, standing: Standing) {
  require is_rewritten(before, after, id, standing), is_relined(before, after, id, standing)
  require before.actions.row(id) is none, state.lines_match(before.actions, before.lines)
  require numbers_were_given(before.actions, before.rounds, before.inboxes)
  require standing.number > before.inbox(standing.action.recipient).last_number

  claim state.lines_match(after.actions, after.lines)

  prove every each: LineKey {
    state.line_matches(after.actions, each, after.lines.row(each))
  } by {
    prove state.line_matches(before.actions, each, before.lines.row(each))
    cases standing.is_on(each)
  }
}

proof fn undoing_keeps_lines(before: State, after: State, id: Text, standing: Standing) {
  require is_rewritten(before, after, id, standing), is_relined(before, after, id, standing)
  require after.actions.row(id) is none, state.lines_match(before.actions, before.lines)

  claim state.lines_match(after.actions, after.lines)

  prove every each: LineKey {
    state.line_matches(after.actions, each, after.lines.row(each))
  } by {
    prove state.line_matches(before.actions, each, before.lines.row(each))
    each_action_is_on_its_line(after.actions, each)
    cases standing.is_on(each)
  }
}

proof fn each_action_is_on_its_line(actions: state.Actions, key: LineKey) {
  claim every id: Text {
    if actions.row(id) is some(one) and one.is_on(key) {
      actions.sum(standing => Int(standing.is_on(key))) >= 1
    }
  }
}

// An entry that's rewritten has as much company as before, so it stays in its bundle.
proof fn rewriting_moves_no_line(
  before: State,
  after: State,
  id: Text,
  standing: Standing,
  key: LineKey,
) {
  spec entry = standing.entry_key()

  require before.is_valid(), is_rewritten(before, after, id, standing)
  require is_relined(before, after, id, standing), numbers_are_unique(after.actions, after.rounds)
  require state.entries_match(after.actions, after.entries)
  require state.lines_match(after.actions, after.lines)

  claim lines.follows(after.entries, after.lines, key)

  prove lines.follows(before.entries, before.lines, key)
  prove state.line_matches(after.actions, key, after.lines.row(key))
  prove every other_id: Text {
    if other_id != id
        and after.actions.row(other_id) is some(other)
        and other.entry_key() == entry {
      after.entries.row(entry)?.bundle == before.entries.row(entry)?.bundle
    }
  } by {
    if after.actions.row(other_id) is some(other) {
      prove before.actions.row(other_id) == other
      prove state.entry_matches(before.actions, entry, before.entries.row(entry))
      prove state.entry_matches(after.actions, entry, after.entries.row(entry))
      prove other.round.grouping == standing.round.grouping
      prove is_placed(before.entries, entry, standing.round.grouping)
      prove after.entries.count_in(:under(entry.0)) == before.entries.count_in(:under(entry.0))
    }
  }
}
