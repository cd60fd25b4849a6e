// Floods the built server with likes, kills it, and checks what a reader is shown as they're
// undone. Set LIKES for a larger flood.
import exec
import json
import web
import ./support/service {
  app_token, check_inbox, client, define_like, like, like_json, put, reader, repeat, start,
}

fn check_longest_ids_and_names(app: web.Client) {
  (id, name) = ("i".repeat(200), "n".repeat(1000))
  like(app, id, id, (id, name), (id, name))
  put(app, "/readers/{id}/ties/{id}", `{"closeness":100}`)
  short = "{"n".repeat(59)}…"
  owner = reader(app, id)
  check_inbox(owner, 1, ["{short} liked {short}"])
  bundle = json.parse(owner.get("/inbox").body).at("bundles").item(0).at("id").text()
  _ = owner.get("/inbox/bundles/{bundle}")
}

fn send_with_key(app: web.Client, key: Str, path: Url, request: web.Request) {
  _ = app.request(path, web.Request { ..request, headers: [("idempotency-key", key)] })
}

fn like_with_key(app: web.Client, fan: Int) {
  action = like_json("sam", ("fan{fan}", "Fan {fan}"), ("owl", "your owl"))
  request = web.Request { method: "PUT", body: :bytes("application/json", action.bytes) }
  send_with_key(app, "like-{fan}", "/actions/owl-{fan}", request)
}

// By default, the server library lets one caller have 100,000 idempotency keys in a day.
fn check_a_busy_day_of_keys(app: web.Client) {
  repeat("likes with idempotency keys", 100_000, fan => like_with_key(app, fan))
  for fan in 100_000..100_003 { like_with_key(app, fan) }
  send_with_key(app, "undo", "/actions/owl-0", web.Request { method: "DELETE" })

  // The first key is still remembered, so this late retry doesn't bring the like back.
  like_with_key(app, 0)
  check_inbox(reader(app, "sam"), 1, ["Fan 100002, Fan 100001 and 100,000 others liked your owl"])
  send_with_key(app, "revoke", "/readers/sam/tokens", web.Request { method: "DELETE" })
}

fn main() {
  likes = (Env.get("LIKES") else "5000").to_int() else panic("LIKES isn't a number")
  app = client(app_token)
  var server = start()
  define_like()
  check_longest_ids_and_names(app)

  // Rae is close to a tenth of her fans, and closest to the first.
  repeat(
    "ties",
    likes / 10,
    i => put(
      app,
      "/readers/rae/ties/fan{i}",
      json.object().put("closeness", max(3 - i, 1)).finish(),
    ),
  )
  repeat(
    "likes of one photo",
    likes,
    i => like(app, "cat-{i}", "rae", ("fan{i}", "Fan {i}"), ("cat", "your cat")),
  )
  repeat(
    "likes by one person",
    likes,
    i => like(app, "ann-{i}", "rae", ("ann", "Ann"), ("photo{i}", "a photo")),
  )
  rae = reader(app, "rae")

  _ = exec.stop(server, :kill, 0s)
  began = Clock.monotonic()
  server = start()
  Console.print("restarted in {Clock.monotonic() - began}")
  spree = "Ann liked {likes.with_commas()} of your photos"
  check_inbox(rae, 2, [spree, "Fan 0, Fan 1 and {(likes - 2).with_commas()} others liked your cat"])

  put(rae, "/inbox/seen", json.object().put("mark", 2 * likes).finish())
  repeat("undos", likes, i => {
    _ = app.request("/actions/cat-{i}", web.Request { method: "DELETE" })
  })

  check_inbox(rae, 0, [spree])
  check_a_busy_day_of_keys(app)

  if exec.stop(server, :term, 10s) is not :exited(0) { panic("the server didn't stop cleanly") }
}
