// Checks that hushed notifications don't keep a reader from unmuting another thing on a full
// server.
import exec
import web
import ./support/filling { at_once, had_room, write_until_full }
import ./support/service {
  app_token, check_badge, client, define_like, like_json, put, reader, repeat, start,
}

// The fan's like of the dog joins their like of the cat, and both of those are muted.
fn hush(app: web.Client, number: Int) {
  fan: (Text, Text) = ("{number}".pad_start(200, '-'), "Fan")
  (cat, dog): ((Text, Text), (Text, Text)) = (("cat", "Cat"), ("dog", "Dog"))
  put(app, "/actions/cat-{number}", like_json("rae", fan, cat, ("cats{number}", "Cats")))
  put(app, "/actions/dog-{number}", like_json("rae", fan, dog, ("dogs{number}", "Dogs")))
  put(app, "/actions/bo-{number}", like_json("rae", ("bo", "Bo"), dog, ("dogs{number}", "Dogs")))
  _ = app.request("/actions/bo-{number}", web.Request { method: "DELETE" })
}

fn main() {
  app = client(app_token)
  server = start([exec.Variable { name: "STET_MEMORY", value: "64M" }])
  define_like(collections: true)
  rae = reader(app, "rae")
  for thing in ["cat", "dog", "owl"] {
    _ = rae.request("/inbox/muted/{thing}", web.Request { method: "PUT" })
  }

  repeat("hushes", 4000, i => hush(app, i), at_once)
  large = like_json("sam", ("ann", "n".repeat(1000)), ("owl", "n".repeat(1000)))
  _ = write_until_full("large likes", 50_000, i => had_room(app, "PUT", "/actions/owl-{i}", large))

  if not had_room(rae, "DELETE", "/inbox/muted/owl") { panic("there was no room to unmute") }
  check_badge(rae, 0)
  if exec.stop(server, :term, 10s) is not :exited(0) { panic("the server didn't stop cleanly") }
}
