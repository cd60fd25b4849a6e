// Labels each bundle with what it's about, so that an index can count the bundles of one thing. A
// label only saves time: rewriting a bundle drops it, and a bundle without one is still read right.
import ./placement { BundleKey }
import ./state { have_same_counts, Bundle, State }

// Does nothing if the bundle has gone.
pub fn renew(edit state: State, key: BundleKey) {
  claim only_labeled(old state, state) and state.bundles.differs_only_at((old state).bundles, key)

  bundle = state.bundles.get(key) else return
  label = state.subject(key)
  state.bundles.put(key, Bundle { ..bundle, label })
}

pub spec fn only_labeled(before: State, after: State) -> Bool {
  identical(after, State { ..before, bundles: after.bundles })
    and have_same_counts(before.bundles, after.bundles)
    and if before.is_valid() { after.is_valid() }
}
