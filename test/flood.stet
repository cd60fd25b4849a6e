// Floods the built server with likes, kills it, and checks what a reader is shown as they're
// undone. Set LIKES for a larger flood.
import web
import ./support/calls {
  define_like, like, mark_seen, newest_bundle, revoke_tokens, set_closeness, sign_in, undo,
  with_key,
}
import ./support/checks { check_inbox, repeat }
import ./support/service { administrator, application, kill, number_setting, start, stop }

fn check_longest_ids_and_names(app: web.Client) {
  (id, name) = ("i".repeat(200), "n".repeat(1000))
  like(app, id, id, (id, name), (id, name))
  set_closeness(app, id, id, 100)
  short = "{"n".repeat(59)}…"
  owner = sign_in(app, id)
  check_inbox(owner, 1, ["{short} liked {short}"])
  _ = owner.get("/inbox/bundles/{newest_bundle(owner)}")
}

fn like_with_key(app: web.Client, fan: Int) {
  keyed = with_key(app, "like-{fan}")
  like(keyed, "owl-{fan}", "sam", ("fan{fan}", "Fan {fan}"), ("owl", "your owl"))
}

// By default, the server library lets one caller have 100,000 idempotency keys in a day.
fn check_a_busy_day_of_keys(app: web.Client) {
  repeat("likes with idempotency keys", 100_000, fan => like_with_key(app, fan))
  for fan in 100_000..100_003 { like_with_key(app, fan) }
  undo(with_key(app, "undo"), "owl-0")

  // The first key is still remembered, so this late retry doesn't bring the like back.
  like_with_key(app, 0)
  check_inbox(sign_in(app, "sam"), 1, ["Fan 100002, Fan 100001 and 100,000 others liked your owl"])
  revoke_tokens(with_key(app, "revoke"), "sam")
}

fn main() {
  likes = number_setting("LIKES", 5000)
  app = application()
  var server = start()
  define_like(administrator())
  check_longest_ids_and_names(app)

  // Rae is close to a tenth of her fans, and closest to the first.
  repeat("ties", likes / 10, i => set_closeness(app, "rae", "fan{i}", max(3 - i, 1)))
  repeat(
    "likes of one photo",
    likes,
    i => like(app, "cat-{i}", "rae", ("fan{i}", "Fan {i}"), ("cat", "your cat")),
  )
  repeat(
    "likes by one person",
    likes,
    i => like(app, "ann-{i}", "rae", ("ann", "Ann"), ("photo{i}", "a photo")),
  )
  rae = sign_in(app, "rae")

  kill(server)
  began = Clock.monotonic()
  server = start()
  Console.print("restarted in {Clock.monotonic() - began}")
  spree = "Ann liked {likes.with_commas()} of your photos"
  check_inbox(rae, 2, [spree, "Fan 0, Fan 1 and {(likes - 2).with_commas()} others liked your cat"])

  mark_seen(rae, 2 * likes)
  repeat("undos", likes, i => undo(app, "cat-{i}"))
  check_inbox(rae, 0, [spree])
  check_a_busy_day_of_keys(app)

  stop(server)
}
