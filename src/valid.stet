// What's true of the stored data as a whole. `State.rules` has it proved that every change keeps it
// so. None of this runs.
part of state

// Each fact takes only the tables that it's about, so that an edit of another plainly keeps it.
pub type Inboxes = store.Table<Text, Inbox>
pub type Rounds = store.Table<(Text, Text), Round>
pub type Actions = store.Table<Text, Standing, store.InMemory, ActionIndexes>

pub spec fn State.is_valid(self) -> Bool {
  numbers_were_given(@actions, @rounds, @inboxes) and numbers_are_unique(@actions, @rounds)
}

pub proof fn new_state_is_valid() { claim State {}.is_valid() }

// No action or round is ahead of its inbox, so the next number is new, and higher than all of
// theirs.
pub spec fn numbers_were_given(actions: Actions, rounds: Rounds, inboxes: Inboxes) -> Bool {
  opaque
  (every id: Text {
    if actions.row(id) is some(standing) {
      standing.round.number <= standing.number <= last_given(inboxes, standing.action.recipient)
    }
  })
    and every key: (Text, Text) {
      if rounds.row(key) is some(round) { round.number <= last_given(inboxes, key.0) }
    }
}

spec fn last_given(inboxes: Inboxes, reader: Text) -> Int {
  inboxes.row(reader)?.last_number else 0
}

// In one inbox, a number means one action, and a round's number means one verb and one grouping.
pub spec fn numbers_are_unique(actions: Actions, rounds: Rounds) -> Bool {
  opaque
  among_actions = every id: Text {
    every other_id: Text {
      if actions.row(id) is some(one)
          and actions.row(other_id) is some(other)
          and one.action.recipient == other.action.recipient {
        (one.number != other.number or id == other_id)
          and one.agrees_with(other.round, other.action.verb)
      }
    }
  }

  with_latest_rounds = every id: Text {
    every key: (Text, Text) {
      if actions.row(id) is some(one)
          and rounds.row(key) is some(round)
          and one.action.recipient == key.0 {
        one.agrees_with(round, key.1)
      }
    }
  }

  among_latest_rounds = every key: (Text, Text) {
    every other_key: (Text, Text) {
      if rounds.row(key) is some(one)
          and rounds.row(other_key) is some(other)
          and key.0 == other_key.0 {
        one.number != other.number or key.1 == other_key.1
      }
    }
  }

  among_actions and with_latest_rounds and among_latest_rounds
}

spec fn Standing.agrees_with(self, round: Round, verb: Text) -> Bool {
  @round.number != round.number or (@action.verb == verb and @round.grouping == round.grouping)
}
