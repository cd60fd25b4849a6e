// Fills the built server's memory, and checks that idempotency keys can't take the rest, which it
// needs in order to go on serving.
import error
import web
import ./support/calls {
  define_like, like, mute, revoke_tokens, set_closeness, sign_in, undo, unmute, with_key,
}
import ./support/checks { check_inbox, repeat }
import ./support/filling { at_once, fill_memory, had_room, write_until_full, Filled }
import ./support/service { administrator, application, start, stop, Setup }

const likes = 10_000

fn like_cat(app: web.Client, fan: Int) {
  like(app, "cat-{fan}", "rae", ("fan{fan}", "Fan"), ("cat", "Cat"))
}

// Every other write that keeps a key is tried too, in a form that adds nothing but the key.
fn use_up_keys(app: web.Client) {
  use_up("revocations", app, keyed => revoke_tokens(keyed, "nobody"))
  use_up("repeats", app, keyed => like_cat(keyed, 0))
  use_up("ties", app, keyed => set_closeness(keyed, "rae", "stranger", 0))
  use_up("verbs", administrator(), keyed => define_like(keyed))
}

fn use_up(kind: Str, api: web.Client, write: concurrent fn(web.Client) fails error.Error) {
  _ = write_until_full("{kind} with keys", 10_000, i => {
    had_room(() => write(with_key(api, "{kind}-{i}")))
  })
}

// An undo's key takes more memory than its like did. If there's no room, it's sent without the key.
fn undo_all(app: web.Client) {
  Filled { tried, .. } = write_until_full("undos with keys", likes, fan => {
    if had_room(() => undo(with_key(app, "undo-{fan}"), "cat-{fan}")) { return true }
    undo(app, "cat-{fan}") catch e { panic("an undo without a key failed: {e}") }
    false
  })

  repeat("undos", likes - tried, i => undo(app, "cat-{tried + i}"), at_once)
}

fn main() {
  app = application()
  server = start(Setup { memory: "48M" })
  define_like(administrator())
  rae = sign_in(app, "rae")
  mute(rae, "cat")
  repeat("likes", likes, fan => like_cat(app, fan), at_once)
  fill_memory(app, most: 50_000)
  use_up_keys(app)
  unmute(rae, "cat")
  undo_all(app)
  check_inbox(rae, 0, [])
  stop(server)
}
