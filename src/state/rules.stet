// The rules that every change to the stored data follows. state.tests breaks each on purpose.
part of state

pub State is saved_state.Stored {
  // A token may be revoked while a request that used it is still running.
  fn check_caller(self, user: saved_state.AppUser, _now: Moment) {
    hash = user.key_hash else return
    if not @tokens.has(hash) { fail error.new(401, code: "token_revoked") }
  }

  // If a change breaks one of these, nothing is saved.
  fn rules(before: State, after: State, edit tx: Tx) {
    // This names every table, so that a new one can't be forgotten here.
    State {
      verbs: _,
      inboxes: _,
      rounds: _,
      actions: _,
      entries: _,
      bundles: _,
      lines: _,
      things: _,
      ties: _,
      mutes: _,
      tokens: _,
    } = after

    keep_verbs(before, after, edit tx)
    check_who_changes(before, after, edit tx)
    keep_counts(before, after, edit tx)
    keep_what_was_seen(before, after, edit tx)
    check_undos(before, after, edit tx)

    // These never run. The `if` leaves out the tests that break a rule on purpose.
    if not tx.skips_proof {
      proved require if before.is_valid() { after.is_valid() }
      proved require every reader: Text {
        if before.is_valid() and after.has_no_arrivals_for(reader, before) {
          after.unseen_bundles(reader).size <= before.unseen_bundles(reader).size
        }
      }
    }
  }
}

// Bundles are worded by their verb, so it has to outlast them.
fn keep_verbs(before: State, after: State, edit tx: Tx) {
  verbs_stay = after.verbs.all_changes(before.verbs, (_, _, verb) => verb is not none)
  kept_verbs = tx.keeps_rule("a verb is never removed", verbs_stay)
  proved require kept_verbs
}

// The routes check this first, with their callers.
fn check_who_changes(before: State, after: State, edit tx: Tx) {
  State { verbs, actions, tokens, mutes, .. } = after

  same_verbs = verbs.all_changes(before.verbs, (_, _, _) => false)
  is_administrator = tx.role == Role.administrator.number
  tx.guard_rule("only an administrator defines verbs", same_verbs or is_administrator)

  // A change with no caller has the application's role number too, so this goes by the account.
  same_actions = actions.all_changes(before.actions, (_, _, _) => false)
  is_application = tx.user_id.starts_with(Role.application.account(""))
  tx.guard_rule("only the application submits and undoes", same_actions or is_application)

  same_tokens = tokens.all_changes(before.tokens, (_, _, _) => false)
  tx.guard_rule("only the application issues and revokes tokens", same_tokens or is_application)

  own_mutes =
    mutes.all_changes(before.mutes, (key, _, _) => tx.user_id == Role.reader.account(key.0))
  tx.guard_rule("only a reader changes what they've muted", own_mutes)
}

fn keep_counts(before: State, after: State, edit tx: Tx) {
  State { actions, entries, ties, .. } = after

  // An action has one entry, and an entry names one bundle. A count is never 0, so the next two
  // rules also say that those rows exist, and that none is left empty.
  entries_add_up = actions.totals_match(
    before.actions,
    key: standing => standing.entry_key(),
    amount: _ => 1,
    totals: entries,
    totals_before: before.entries,
    total: entry => entry.actions,
  )
  kept_entries = tx.keeps_rule("an entry counts its standing actions", entries_add_up)
  proved require kept_entries

  bundles_add_up = bundles_count_entries(before, after) and bundles_count_actions(before, after)
  kept_bundles = tx.keeps_rule("a bundle counts its entries and their actions", bundles_add_up)
  proved require kept_bundles

  entries_fit = entries.all_changes(before.entries, (key, _, entry) => {
    fits(key, (entry else return true).bundle)
  })

  kept_fit =
    tx.keeps_rule("a bundle is its recipient's, and has one actor or one topic", entries_fit)
  proved require kept_fit

  ties_add_up = actions.totals_match(
    before.actions,
    key: standing => (standing.action.actor.id, standing.action.recipient),
    amount: _ => 1,
    totals: ties,
    totals_before: before.ties,
    total: tie => tie.actions,
  )
  kept_ties = tx.keeps_rule("a tie counts its reader's standing actions", ties_add_up)
  proved require kept_ties
}

// A reader's mark is a number, and all up to it counts as seen.
fn keep_what_was_seen(before: State, after: State, edit tx: Tx) {
  State { inboxes, actions, .. } = after

  only_forward = inboxes.all_changes(before.inboxes, (reader, _, _) => {
    (was, now) = (before.inbox(reader), after.inbox(reader))
    was.seen_through <= now.seen_through and was.last_number <= now.last_number
  })

  kept_forward = tx.keeps_rule("an inbox's numbers never go back", only_forward)
  proved require kept_forward

  arrives_unseen = actions.all_changes(before.actions, (_, was, now) => {
    standing = now else return true
    was is none
      and standing.number > before.inbox(standing.action.recipient).last_number
      and standing.number > after.inbox(standing.action.recipient).seen_through
  })

  kept_unseen = tx.keeps_rule("an action arrives unseen, and is never edited", arrives_unseen)
  proved require kept_unseen

  only_by_reader = inboxes.all_changes(before.inboxes, (reader, _, _) => {
    before.inbox(reader).seen_through == after.inbox(reader).seen_through
      or tx.user_id == Role.reader.account(reader)
  })

  tx.guard_rule("only its reader marks an inbox as seen", only_by_reader)
}

// `bundling.undo` is proved to leave no more `lit_bundles` than before. So this can only fail if
// the badge miscounts them, which is only tested, or if the data was already invalid.
fn check_undos(before: State, after: State, edit tx: Tx) {
  no_badge_lit = after.actions.all_changes(before.actions, (_, was, now) => {
    reader = (was else return true).action.recipient
    now is not none or badge.rise(before, after, reader) <= 0
  })

  tx.guard_rule("an undo never raises the badge", no_badge_lit)
}

fn bundles_count_entries(before: State, after: State) -> Bool {
  claim if after.has_counted_changes_since(before) { result }

  after.entries.totals_match(
    before.entries,
    key: entry => entry.bundle,
    amount: _ => 1,
    totals: after.bundles,
    totals_before: before.bundles,
    total: bundle => bundle.entries,
  )
}

fn bundles_count_actions(before: State, after: State) -> Bool {
  claim if after.has_counted_changes_since(before) { result }

  after.entries.totals_match(
    before.entries,
    key: entry => entry.bundle,
    amount: entry => entry.actions,
    totals: after.bundles,
    totals_before: before.bundles,
    total: bundle => bundle.actions,
  )
}

// Whether the bundle may hold this entry. Two entries that fit one bundle differ only in their
// actors or only in their topics, so to count its entries is to count distinct people or topics.
fn fits(entry: EntryKey, bundle: BundleKey) -> Bool {
  (topic, actor) = entry
  bundle.reader == topic.reader
    and bundle.round == topic.round
    and (bundle.actor == actor and bundle.target == topic.target
      or bundle.actor == actor and bundle.target == several
      or bundle.actor == several and bundle.target == topic.target)
}
