// Fills the built server's memory, and checks that idempotency keys can't take the rest, which it
// needs in order to go on serving.
import exec
import web
import ./support/filling { at_once, had_room, write_until_full }
import ./support/service {
  admin_token, app_token, check_inbox, client, define_like, like, like_json, like_verb, reader,
  repeat, start,
}

const likes = 10_000

fn with_key(api: web.Client, key: Text) -> web.Client {
  web.Client { ..api, headers: [("idempotency-key", key)] }
}

fn fill(app: web.Client) {
  repeat(
    "likes",
    likes,
    i => like(app, "cat-{i}", "rae", ("fan{i}", "Fan"), ("cat", "Cat")),
    at_once,
  )
  large = like_json("sam", ("ann", "n".repeat(1000)), ("owl", "n".repeat(1000)))
  _ = write_until_full("large likes", 50_000, i => had_room(app, "PUT", "/actions/owl-{i}", large))
}

// Every other write that keeps a key is tried too, in a form that adds nothing but the key.
fn use_up_keys(app: web.Client) {
  same_like = like_json("rae", ("fan0", "Fan"), ("cat", "Cat"))
  writes: List<(Text, web.Client, Text, Url, Text)> = [
    ("revocations", app, "DELETE", "/readers/nobody/tokens", ""),
    ("repeats", app, "PUT", "/actions/cat-0", same_like),
    ("ties", app, "PUT", "/readers/rae/ties/stranger", `{"closeness":0}`),
    ("verbs", client(admin_token), "PUT", "/verbs/like", like_verb),
  ]

  for (kind, api, method, path, body) in writes {
    _ = write_until_full(
      "{kind} with keys",
      10_000,
      i => had_room(with_key(api, "{kind}-{i}"), method, path, body),
    )
  }
}

fn undo(app: web.Client, fan: Int) {
  _ = app.request("/actions/cat-{fan}", web.Request { method: "DELETE" })
}

// An undo's key takes more memory than its like did. If there's no room, it's sent without the key.
fn undo_all(app: web.Client) {
  done = write_until_full("undos with keys", likes, fan => {
    if had_room(with_key(app, "undo-{fan}"), "DELETE", "/actions/cat-{fan}") { return true }
    undo(app, fan) catch e { panic("an undo without a key failed: {e}") }
    false
  })

  repeat("undos", likes - done, i => undo(app, done + i), at_once)
}

fn main() {
  app = client(app_token)
  server = start([exec.Variable { name: "STET_MEMORY", value: "48M" }])
  define_like()
  rae = reader(app, "rae")
  _ = rae.request("/inbox/muted/cat", web.Request { method: "PUT" })
  fill(app)
  use_up_keys(app)
  if not had_room(rae, "DELETE", "/inbox/muted/cat") { panic("there was no room to unmute") }
  undo_all(app)
  check_inbox(rae, 0, [])
  if exec.stop(server, :term, 10s) is not :exited(0) { panic("the server didn't stop cleanly") }
}
