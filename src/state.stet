// The stored data, and the rules that every change to it follows.
part membership, valid, proofs/counts, proofs/labels, proofs/lines, proofs/unseen

import codec
import error
import sha256
import server/saved_state { Tx }
import server/store
import ./action { Action, Named }
import ./placement { several, BundleKey, EntryKey, LineKey, Round, ThingKey, Topic }
import ./roles { Role }
import ./verb { Grouping, Verb }

pub type Count = Int where it >= 1

// An inbox numbers its actions as they arrive. Those numbers order it, whatever the clock does.
pub data Inbox { last_number: Int = 0, seen_through: Int = 0 }
  where 0 <= seen_through <= last_number

pub fn Inbox.is_unseen(self, number: Int) -> Bool { number > @seen_through }

// An action that hasn't been undone.
pub data Standing { action: Action, at: Moment, number: Int, round: Round }

// The action's collection, as far as its inbox is concerned.
pub fn Standing.collection(self) -> Named? {
  if @round.collections { @action.collection?.value } else { none }
}

pub fn Standing.entry_key(self) -> EntryKey {
  target: Text = match @collection() {
    some(collection) => placement.collection_target(collection.id)
    none => @action.target.id
  }

  (Topic { reader: @action.recipient, round: @round.number, target }, @action.actor.id)
}

pub fn Standing.line_key(self) -> LineKey { (@entry_key().0, @action.target.id, @action.actor.id) }

// placement.stet says what these are. `newest` is the highest number among their standing actions.
pub data Entry { bundle: BundleKey, actions: Count, newest: Int }
pub data Line { actions: Count, newest: Int }
pub data Thing { newest: Int }

pub Line is store.Row { removed = ["bundle"] }

pub data Bundle {
  entries: Count,
  actions: Count,
  newest: Int,
  label: Text? = none,         // its `State.subject`, if labels.stet has worked that out
  hushed_by: List<Text> = [],  // the muted things that it's hushed for, as muting.stet explains
  tally: Int? = none,          // its number of things, if tallies.stet keeps that
}

// A bundle whose key names its thing needs no label.
pub fn Bundle.known_subject(self, key: BundleKey) -> Text? { key.thing() else @label }

// `on_thing` keeps together what one person did to one thing in a round, whichever topics it's on.
pub data ActionIndexes {
  in_entry: store.Index<(Topic, Text, Int)>,
  on_thing: store.Index<(Text, Int, Text, Text, Text, Int)>,
}

// `with_several_lines` has a personal bundle's entries that may have more than one line.
pub data EntryIndexes {
  in_bundle: store.Index<(BundleKey, Int)>,
  with_several_lines: store.Index<(BundleKey, Int)>,
}

pub data BundleIndexes {
  in_inbox: store.Index<(Text, Int)>,
  on_thing: store.Index<(Text, Text, Int)>,
  unlabeled: store.Index<(Text, Int)>,
  hushed: store.Index<(Text, Int)>,
}

pub data LineIndexes {
  in_bundle: store.Index<(BundleKey, Int)>,
  on_thing: store.Index<(BundleKey, Text, Int)>,
}

pub data ThingIndexes { in_bundle: store.Index<(BundleKey, Int)>, left_over: store.Index<Int> }

pub ActionIndexes is store.Indexes<Text, Standing> {
  fn add_keys(edit self, _id: Text, standing: Standing) {
    (topic, actor) = standing.entry_key()
    @in_entry.add((topic, actor, standing.number))
    if standing.round.collections {
      thing = standing.action.target.id
      @on_thing.add((topic.reader, topic.round, actor, thing, topic.target, standing.number))
    }
  }
}

pub EntryIndexes is store.Indexes<EntryKey, Entry> {
  fn add_keys(edit self, key: EntryKey, entry: Entry) {
    @in_bundle.add((entry.bundle, entry.newest))
    if entry.bundle.is_personal() and placement.is_collection(key.0.target) and entry.actions > 1 {
      @with_several_lines.add((entry.bundle, entry.newest))
    }
  }
}

// A bundle is in at most one of the last three, so the badge never takes it off twice.
pub BundleIndexes is store.Indexes<BundleKey, Bundle> {
  fn add_keys(edit self, key: BundleKey, bundle: Bundle) {
    @in_inbox.add((key.reader, bundle.newest))
    match bundle.known_subject(key) {
      _ if not bundle.hushed_by.is_empty() => @hushed.add((key.reader, bundle.newest))
      some(thing) => if thing != several {
        @on_thing.add((key.reader, short_id(thing), bundle.newest))
      }
      none => @unlabeled.add((key.reader, bundle.newest))
    }
  }
}

// Older data's indexes have to fit beside a full store, so a long id is hashed. No id has a "~".
fn short_id(id: Str) -> Text {
  if id.size <= 20 { id } else { "~{codec.base64_url(sha256.sha256(id.bytes)[..15])}" }
}

// A line is *listed* under its topic's crowd even while there's no such bundle, so it never moves.
pub LineIndexes is store.Indexes<LineKey, Line> {
  fn add_keys(edit self, key: LineKey, line: Line) {
    @in_bundle.add((key.0.crowd(), line.newest))
    @on_thing.add((key.0.crowd(), key.1, line.newest))
  }
}

// A personal bundle's things are left over from an older release.
pub ThingIndexes is store.Indexes<ThingKey, Thing> {
  fn add_keys(edit self, key: ThingKey, thing: Thing) {
    if key.0.is_personal() { @left_over.add(0) } else { @in_bundle.add((key.0, thing.newest)) }
  }
}

pub type Closeness = Int where 0 <= it <= 100

// How well a reader knows someone. The application gives `closeness`, and `actions` counts the
// reader's own standing actions in that person's inbox.
pub data Tie { closeness: Closeness = 0, actions: Size = 0 }

pub data Mute {}

pub data Token { reader: Text }
pub data TokenIndexes { reader: store.Index<Text> }

pub TokenIndexes is store.Indexes<Text, Token> {
  fn add_keys(edit self, _hash: Text, token: Token) { @reader.add(token.reader) }
}

pub type State {
  // By name.
  pub verbs: store.Table<Text, Verb> = store.Table(),
  // By reader.
  pub inboxes: store.Table<Text, Inbox> = store.Table(),
  // The latest round, by reader and verb.
  pub rounds: store.Table<(Text, Text), Round> = store.Table(),
  // By the application's id.
  pub actions: store.Table<Text, Standing, store.InMemory, ActionIndexes> = store.Table(),
  pub entries: store.Table<EntryKey, Entry, store.InMemory, EntryIndexes> = store.Table(),
  pub bundles: store.Table<BundleKey, Bundle, store.InMemory, BundleIndexes> = store.Table(),
  // These two are only for rounds that allow collections. A thing is where its lines are listed.
  pub lines: store.Table<LineKey, Line, store.InMemory, LineIndexes> = store.Table(),
  pub things: store.Table<ThingKey, Thing, store.InMemory, ThingIndexes> = store.Table(),
  // By reader and person. A stranger has no row.
  pub ties: store.Table<(Text, Text), Tie> = store.Table(),
  // By reader and thing.
  pub mutes: store.Table<(Text, Text), Mute> = store.Table(),
  // Readers' tokens, by their hash in hex.
  pub tokens: store.Table<Text, Token, store.InMemory, TokenIndexes> = store.Table(),
}

pub State is store.Tables

pub const database = saved_state.Database<State>.new()

pub fn State.inbox(self, reader: Str) -> Inbox { @inboxes.get(reader) else Inbox {} }

pub fn State.tie(self, reader: Str, person: Str) -> Tie { @ties.get((reader, person)) else Tie {} }

pub fn State.has_muted(self, reader: Str, thing: Str) -> Bool { @mutes.has((reader, thing)) }

// Their ids, in byte order.
pub fn State.muted_things(self, reader: Str) -> List<Text> {
  claim every thing: Text {
    result.has(thing) == (@mutes.row((reader, thing)) is not none)
  }

  @mutes.keys_in(:under(reader)).map(key => key.1)
}

pub fn State.is_muted(self, key: BundleKey) -> Bool {
  claim if @is_valid() { result == @is_about_a_muted_thing(key) }

  thing = @subject(key)
  thing != several and @has_muted(key.reader, thing)
}

// How many of the reader's bundles are unseen, and neither muted nor hushed. The store has no claim
// about its indexes' counts, so this is only tested to be the size of `lit_bundles`. It may look
// into every old bundle, so don't call it in a change, which others wait for.
pub fn State.badge(self, reader: Str) -> Int {
  var badge = @badge_by_labels(reader)
  if @mutes.count_under(reader) == 0 { return badge }
  seen = @inbox(reader).seen_through
  for row in @bundles.all_by(it => it.unlabeled).under(reader).after((reader, seen)) {
    if @is_muted(row.key()) { badge -= 1 }
  }

  badge
}

// What the badge would be if no unlabeled bundle were muted. This visits no bundle.
fn State.badge_by_labels(self, reader: Str) -> Int {
  seen = @inbox(reader).seen_through
  unseen = @bundles.all_by(it => it.in_inbox).under(reader).after((reader, seen)).count()
  things = @muted_things(reader)
  if things.is_empty() { return unseen }

  hushed = @bundles.all_by(it => it.hushed).under(reader).after((reader, seen)).count()
  muted = things.sum(thing => {
    id = short_id(thing)
    @bundles.all_by(it => it.on_thing).under((reader, id)).after((reader, id, seen)).count()
  })

  unseen - muted - hushed
}

// How much a change has raised the badge, if it left the reader's mark and mutes alone. An
// unlabeled bundle that it didn't rewrite counts the same on both sides, so it isn't looked into.
fn State.badge_rise_since(self, before: State, reader: Str) -> Int {
  var rise = @badge_by_labels(reader) - before.badge_by_labels(reader)
  _ = @bundles.all_changes(before.bundles, (key, _, _) => {
    if key.reader == reader {
      rise += Int(before.is_muted_unlabeled(key)) - Int(@is_muted_unlabeled(key))
    }

    true
  })

  rise
}

// Whether `badge` takes this bundle off what the labels give.
fn State.is_muted_unlabeled(self, key: BundleKey) -> Bool {
  bundle = @bundles.get(key) else return false
  bundle.known_subject(key) is none
    and bundle.hushed_by.is_empty()
    and @inbox(key.reader).is_unseen(bundle.newest)
    and @is_muted(key)
}

// The `count` newest of a bundle's entries, newest first.
pub fn State.newest_entries(self, key: BundleKey, count: Int) -> List<EntryKey> {
  claim every member in result { @entries.row(member)?.bundle == key }
  claim every member: EntryKey {
    if result.size < count and @entries.row(member)?.bundle == key { result.has(member) }
  }

  @entries.all_by(it => it.in_bundle).under(key).reversed().limit(count).keys()
}

// The number of things in a personal bundle that has lines, or 0 if there's no such bundle. Older
// releases kept no tally, and stored its things as they do a crowd's.
pub fn State.tally(self, key: BundleKey) -> Int {
  claim result == tally_of(@bundles, @things, key)

  bundle = @bundles.get(key) else return 0
  bundle.tally else @count_stored_things(key)
}

pub fn State.count_stored_things(self, bundle: BundleKey) -> Int {
  claim result == stored_things(@things, bundle).size

  walk = @things.all().under(bundle)
  spec rows = walk.plan.rows.keys()
  prove every key in rows { key.0 == bundle and @things.row(key) is not none }
  prove every key in stored_things(@things, bundle) { rows.has(key) }
  proof pigeonhole(rows, key => key, stored_things(@things, bundle))
  proof pigeonhole(stored_things(@things, bundle), key => key, rows)
  count = walk.count()
  if count == 1 << 50 {
    panic("a walk counts no further, but no table is that large")
  }

  count
}

// `round` is the bundle's.
pub fn State.count_things(self, key: BundleKey, bundle: Bundle, round: Round) -> Int {
  match key.kind(round) {
    :plain => if key.target == several { bundle.entries } else { 1 }
    :crowd => @count_stored_things(key)
    :personal => @tally(key)
  }
}

// The id of the one thing that a bundle is about, or else `several`.
pub fn State.subject(self, key: BundleKey) -> Text {
  claim if @is_valid() { is_subject(@actions, @entries, key, result) }

  (bundle, newest) = (@bundle(key), @newest_action(@newest_entry(key)))
  proof if @is_valid() {
    a_bundle_counts_each_once(self, key, bundle, newest)
    one_thing_is_the_subject(self, key, newest)
  }

  if @count_things(key, bundle, newest.round) > 1 { several } else { newest.action.target.id }
}

// The newest of the lines about this thing that are listed under this bundle.
pub fn State.newest_line(self, key: ThingKey) -> LineKey? {
  claim if result is some(found) { is_listed(@lines, found, key) }
  claim every other: LineKey {
    if is_listed(@lines, other, key) { result is not none }
  }

  newest = @lines.all_by(it => it.on_thing).under(key).reversed().limit(1).keys()
  newest.first()
}

// Whether one of a personal bundle's actions on this thing passes the test. It finds none unless
// the bundle's round allows collections.
pub fn State.has_action_on(
  self,
  key: BundleKey,
  thing: Text,
  passes: fn(Standing) -> Bool,
) -> Bool {
  claim result == any id: Text {
    @actions.row(id) is some(found)
      and found.is_by(key, thing)
      and passes(found)
      and @bundle_of(found) == key
  }

  walk = @actions.all_by(it => it.on_thing).under((key.reader, key.round, key.actor, thing))
  spec rows = walk.plan.rows
  prove every id: Text {
    if @actions.row(id) is some(found) and found.is_by(key, thing) { rows.has(id) }
  } by {
    if @actions.row(id) is some(found) {
      spec topic = found.entry_key().0
      spec its_key = (key.reader, key.round, key.actor, thing, topic.target, found.number)
      prove @actions.rows_with(it => it.on_thing, its_key).has(id)
    }
  }

  for row in walk {
    invariant every id: Text {
      if rows.has(id) and not _rest.rows_left().has(id) and @actions.row(id) is some(found) {
        not (passes(found) and @bundle_of(found) == key)
      }
    }

    standing = row.value()
    if not standing.is_by(key, thing) { panic("an index finds only the rows with its key") }
    if passes(standing) and @entry(standing.entry_key()).bundle == key { return true }
  }

  false
}

pub fn Standing.is_by(self, key: BundleKey, thing: Text) -> Bool {
  @round.collections
    and (@action.recipient, @round.number, @action.actor.id) == (key.reader, key.round, key.actor)
    and @action.target.id == thing
}

// The rest of these follow a key that was read from another row, so a miss is a bug.

pub fn State.entry(self, key: EntryKey) -> Entry {
  @entries.get(key) else panic("every standing action has an entry")
}

pub fn State.bundle(self, key: BundleKey) -> Bundle {
  @bundles.get(key) else panic("every entry has a bundle")
}

pub fn State.line(self, key: LineKey) -> Line {
  @lines.get(key) else panic("every standing action has a line, if its round allows collections")
}

pub fn State.newest_action(self, key: EntryKey) -> Standing {
  claim is_newest(@actions, key, result.number)
  claim result.entry_key() == key and any id: Text { @actions.row(id) == result }

  @actions.get(newest_id(@actions, key)) else panic("an index has only its table's rows")
}

fn newest_id(actions: Actions, key: EntryKey) -> Text {
  claim actions.row(result) is some(found) and found.entry_key() == key
  claim every id: Text {
    if actions.row(id) is some(other) and other.entry_key() == key {
      actions.row(result) is some(found) and other.number <= found.number
    }
  }

  newest = actions.all_by(it => it.in_entry).under(key).reversed().limit(1).keys()

  // These lead the prover from the index's keys back to the rows.
  prove every each in newest { actions.row(each) is not none }
  prove every each in newest {
    any found_key: (Topic, Text, Int) {
      (found_key.0, found_key.1) == key
        and actions.rows_with(it => it.in_entry, found_key).has(each)
    }
  }

  prove every each in newest { actions.row(each)?.entry_key() == key }
  newest.first() else panic("no entry is empty")
}

pub fn State.newest_on_line(self, key: LineKey) -> Standing {
  claim is_newest_on(@actions, key, result.number)
  claim result.is_on(key) and any id: Text { @actions.row(id) == result }

  @actions.get(newest_id_on_line(@actions, key)) else panic("an index has only its table's rows")
}

fn newest_id_on_line(actions: Actions, key: LineKey) -> Text {
  claim actions.row(result) is some(found) and found.is_on(key)
  claim every id: Text {
    if actions.row(id) is some(other) and other.is_on(key) {
      actions.row(result) is some(found) and other.number <= found.number
    }
  }

  (topic, thing, actor) = key
  line = (topic.reader, topic.round, actor, thing, topic.target)
  newest = actions.all_by(it => it.on_thing).under(line).reversed().limit(1).keys()
  its_id = newest.first() else panic("no line is empty")

  // The prover doesn't find this by itself, so it's checked.
  if not (actions.get(its_id) is some(row) and row.round.collections and row.line_key() == key) {
    panic("an index finds only the rows with its key")
  }

  its_id
}

pub fn State.newest_entry(self, key: BundleKey) -> EntryKey {
  claim @entries.row(result)?.bundle == key
  claim every member: EntryKey {
    if @entries.row(member) is some(other) and other.bundle == key {
      @entries.row(result) is some(found) and other.newest <= found.newest
    }
  }

  newest = @entries.all_by(it => it.in_bundle).under(key).reversed().limit(1).keys()
  newest.first() else panic("no bundle is empty")
}

pub State is saved_state.Stored {
  // A token may be revoked while a request that used it is still running.
  fn check_caller(self, user: saved_state.AppUser, _now: Moment) {
    hash = user.key_hash else return
    if not @tokens.has(hash) { fail error.new(401, code: "token_revoked") }
  }

  // If a change breaks one of these, nothing is saved.
  fn rules(before: State, after: State, edit tx: Tx) {
    State {
      verbs,
      inboxes,
      rounds: _,
      actions,
      entries,
      bundles: _,
      lines: _,
      things: _,
      ties,
      mutes,
      tokens,
    } = after

    // Bundles are worded by their verb, so it has to outlast them.
    verbs_stay = verbs.all_changes(before.verbs, (_, _, verb) => verb is not none)
    kept_verbs = tx.keeps_rule("a verb is never removed", verbs_stay)
    proved require kept_verbs

    // Who may change what. The routes check this first, with their callers.
    same_verbs = verbs.all_changes(before.verbs, (_, _, _) => false)
    is_administrator = tx.role == Role.administrator.number
    tx.guard_rule("only an administrator defines verbs", same_verbs or is_administrator)

    // A change with no caller has the application's role number too, so this goes by the account.
    same_actions = actions.all_changes(before.actions, (_, _, _) => false)
    is_application = tx.user_id.starts_with(Role.application.account(""))
    tx.guard_rule("only the application submits and undoes", same_actions or is_application)

    same_tokens = tokens.all_changes(before.tokens, (_, _, _) => false)
    tx.guard_rule("only the application issues and revokes tokens", same_tokens or is_application)

    own_mutes =
      mutes.all_changes(before.mutes, (key, _, _) => tx.user_id == Role.reader.account(key.0))
    tx.guard_rule("only a reader changes what they've muted", own_mutes)

    // An action has one entry, and an entry names one bundle. A count is never 0, so the next two
    // rules also say that those rows exist, and that none is left empty.
    entries_add_up = actions.totals_match(
      before.actions,
      key: standing => standing.entry_key(),
      amount: _ => 1,
      totals: entries,
      totals_before: before.entries,
      total: entry => entry.actions,
    )
    kept_entries = tx.keeps_rule("an entry counts its standing actions", entries_add_up)
    proved require kept_entries

    bundles_add_up = bundles_count_entries(before, after) and bundles_count_actions(before, after)
    kept_bundles = tx.keeps_rule("a bundle counts its entries and their actions", bundles_add_up)
    proved require kept_bundles

    entries_fit = entries.all_changes(before.entries, (key, _, entry) => {
      fits(key, (entry else return true).bundle)
    })

    kept_fit =
      tx.keeps_rule("a bundle is its recipient's, and has one actor or one topic", entries_fit)
    proved require kept_fit

    ties_add_up = actions.totals_match(
      before.actions,
      key: standing => (standing.action.actor.id, standing.action.recipient),
      amount: _ => 1,
      totals: ties,
      totals_before: before.ties,
      total: tie => tie.actions,
    )
    kept_ties = tx.keeps_rule("a tie counts its reader's standing actions", ties_add_up)
    proved require kept_ties

    // What has been seen. A reader's mark is a number, and all up to it counts as seen.
    only_forward = inboxes.all_changes(before.inboxes, (reader, _, _) => {
      (was, now) = (before.inbox(reader), after.inbox(reader))
      was.seen_through <= now.seen_through and was.last_number <= now.last_number
    })

    kept_forward = tx.keeps_rule("an inbox's numbers never go back", only_forward)
    proved require kept_forward

    arrives_unseen = actions.all_changes(before.actions, (_, was, now) => {
      standing = now else return true
      was is none
        and standing.number > before.inbox(standing.action.recipient).last_number
        and standing.number > after.inbox(standing.action.recipient).seen_through
    })

    kept_unseen = tx.keeps_rule("an action arrives unseen, and is never edited", arrives_unseen)
    proved require kept_unseen

    only_by_reader = inboxes.all_changes(before.inboxes, (reader, _, _) => {
      before.inbox(reader).seen_through == after.inbox(reader).seen_through
        or tx.user_id == Role.reader.account(reader)
    })

    tx.guard_rule("only its reader marks an inbox as seen", only_by_reader)

    // `bundling.undo` is proved to leave no more `lit_bundles` than before. So this can only fail
    // if the badge miscounts them, which is only tested, or if the data was already
    // invalid.
    no_badge_lit = actions.all_changes(before.actions, (_, was, now) => {
      reader = (was else return true).action.recipient
      now is not none or after.badge_rise_since(before, reader) <= 0
    })

    tx.guard_rule("an undo never raises the badge", no_badge_lit)

    // These never run. The `if` leaves out the tests that break a rule on purpose.
    if not tx.skips_proof {
      proved require if before.is_valid() { after.is_valid() }
      proved require every reader: Text {
        if before.is_valid() and after.has_no_arrivals_for(reader, before) {
          after.unseen_bundles(reader).size <= before.unseen_bundles(reader).size
        }
      }
    }
  }
}

fn bundles_count_entries(before: State, after: State) -> Bool {
  claim if after.has_counted_changes_since(before) { result }

  after.entries.totals_match(
    before.entries,
    key: entry => entry.bundle,
    amount: _ => 1,
    totals: after.bundles,
    totals_before: before.bundles,
    total: bundle => bundle.entries,
  )
}

fn bundles_count_actions(before: State, after: State) -> Bool {
  claim if after.has_counted_changes_since(before) { result }

  after.entries.totals_match(
    before.entries,
    key: entry => entry.bundle,
    amount: entry => entry.actions,
    totals: after.bundles,
    totals_before: before.bundles,
    total: bundle => bundle.actions,
  )
}

// Whether the bundle may hold this entry. Two entries that fit one bundle differ only in their
// actors or only in their topics, so to count its entries is to count distinct people or topics.
fn fits(entry: EntryKey, bundle: BundleKey) -> Bool {
  (topic, actor) = entry
  bundle.reader == topic.reader
    and bundle.round == topic.round
    and (bundle.actor == actor and bundle.target == topic.target
      or bundle.actor == actor and bundle.target == several
      or bundle.actor == several and bundle.target == topic.target)
}
