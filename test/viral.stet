// Gives the built server a muted photo with 100,000 likes, and times reading the inbox. Most of
// them are in bundles of their own, which is the hard case for the badge.
import ./support/calls { define_like, like, mute, sign_in, unmute }
import ./support/checks { check_badge, check_time, repeat, timed }
import ./support/service { administrator, application, start, stop }

fn main() {
  app = application()
  server = start()
  for (grouping, likes) in [("separate", 45_000), ("by_actor", 45_000), ("either", 10_000)] {
    define_like(administrator(), grouping)
    repeat("likes, grouped as {grouping},", likes, i => {
      like(app, "{grouping}-{i}", "rae", ("fan{i}", "Fan"), ("cat", "your cat"))
    })
  }

  like(app, "dog", "rae", ("ann", "Ann"), ("dog", "your dog"))
  rae = sign_in(app, "rae")
  repeat("other mutes", 99, i => mute(rae, "photo{i}"))
  check_time("muted, read, unmuted and read", 500ms, () => timed(() => {
    mute(rae, "cat")
    check_badge(rae, 1)
    unmute(rae, "cat")
    check_badge(rae, 90_002)
  }))

  mute(rae, "cat")
  check_time("read the inbox and the badge", 30ms, () => timed(() => check_badge(rae, 1)))
  stop(server)
}
