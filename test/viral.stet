// Gives the built server a muted photo with 100,000 likes, and times reading the inbox. Most of
// them are in bundles of their own, which is the hard case for the badge.
import exec
import web
import ./support/service {
  admin_token, app_token, check_badge, check_time, client, like, like_verb, put, reader, repeat,
  start, timed,
}

fn set_muted(owner: web.Client, thing: Str, is_muted: Bool) {
  method = if is_muted { "PUT" } else { "DELETE" }
  _ = owner.request("/inbox/muted/{thing}", web.Request { method })
}

fn main() {
  app = client(app_token)
  server = start()
  for (grouping, likes) in [("separate", 45_000), ("by_actor", 45_000), ("either", 10_000)] {
    put(client(admin_token), "/verbs/like", like_verb.replace("either", grouping))
    repeat("likes, grouped as {grouping},", likes, i => {
      like(app, "{grouping}-{i}", "rae", ("fan{i}", "Fan"), ("cat", "your cat"))
    })
  }

  like(app, "dog", "rae", ("ann", "Ann"), ("dog", "your dog"))
  rae = reader(app, "rae")
  repeat("other mutes", 99, i => set_muted(rae, "photo{i}", true))
  check_time("muted, read, unmuted and read", 500ms, () => timed(() => {
    set_muted(rae, "cat", true)
    check_badge(rae, 1)
    set_muted(rae, "cat", false)
    check_badge(rae, 90_002)
  }))

  set_muted(rae, "cat", true)
  check_time("read the inbox and the badge", 30ms, () => timed(() => check_badge(rae, 1)))
  if exec.stop(server, :term, 10s) is not :exited(0) { panic("the server didn't stop cleanly") }
}
