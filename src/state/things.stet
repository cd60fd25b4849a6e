// How many things a bundle is about, and which if it's just one.
part of state

// The number of things in a personal bundle that has lines, or 0 if there's no such bundle.
pub fn State.tally(self, key: BundleKey) -> Int {
  claim result == tally_of(@bundles, @things, key)

  bundle = @bundles.get(key) else return 0
  bundle.tally else older_data.count_things(self, key)
}

pub fn State.count_stored_things(self, bundle: BundleKey) -> Int {
  claim result == stored_things(@things, bundle).size

  walk = @things.all().under(bundle)
  spec rows = walk.plan.rows.keys()
  prove every key in rows { key.0 == bundle and @things.row(key) is not none }
  prove every key in stored_things(@things, bundle) { rows.has(key) }
  proof pigeonhole(rows, key => key, stored_things(@things, bundle))
  proof pigeonhole(stored_things(@things, bundle), key => key, rows)
  count = walk.count()
  if count == 1 << 50 {
    panic("a walk counts no further, but no table is that large")
  }

  count
}

// `round` is the bundle's.
pub fn State.count_things(self, key: BundleKey, bundle: Bundle, round: Round) -> Int {
  match key.kind(round) {
    :plain => if key.target == several { bundle.entries } else { 1 }
    :crowd => @count_stored_things(key)
    :personal => @tally(key)
  }
}

// The id of the one thing that a bundle is about, or else `several`.
pub fn State.subject(self, key: BundleKey) -> Text {
  claim if @is_valid() { is_subject(@actions, @entries, key, result) }

  (bundle, newest) = (@bundle(key), @newest_action(@newest_entry(key)))
  proof if @is_valid() {
    a_bundle_counts_each_once(self, key, bundle, newest)
    one_thing_is_the_subject(self, key, newest)
  }

  if @count_things(key, bundle, newest.round) > 1 { several } else { newest.action.target.id }
}

pub fn State.is_muted(self, key: BundleKey) -> Bool {
  claim if @is_valid() { result == @is_about_a_muted_thing(key) }

  thing = @subject(key)
  thing != several and @has_muted(key.reader, thing)
}
