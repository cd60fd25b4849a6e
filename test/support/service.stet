// Starts and calls the built server, for the scripts in test/. Each of those runs in an empty
// folder, with the program's path in PROGRAM, a free port in PORT and its address in URL.
import exec
import json
import settings
import tasks
import web

pub const admin_token = "admin-0123456789abcdef"
pub const app_token = "app-0123456789abcdef"

// Starts the server, and waits until it says that it's ready.
pub fn start(more_env: [exec.Variable] = []) -> exec.Child {
  start_program(settings.program("PROGRAM") else panic("PROGRAM isn't set"), more_env)
}

pub fn start_program(program: exec.Command, more_env: [exec.Variable]) -> exec.Child {
  options = exec.Start {
    output: :pipe,
    env: [
      exec.Variable { name: "ADMIN_TOKENS", value: "root:{admin_token}" },
      exec.Variable { name: "APP_TOKENS", value: "photos:{app_token}" },
    ] + more_env,
    overrides: exec.any_environment(),
  }

  :started(server) = exec.start(program, options) else panic("the server didn't start")
  if Exec.stream(server, :output)?.next() is none { panic("the server didn't start") }
  server
}

pub fn client(token: Str) -> web.Client {
  url = settings.url("URL") else panic("URL isn't set")
  web.Client { site: web.site(url), auth: web.bearer_from_secret(copy token, url) }
}

pub fn put(api: web.Client, path: Url, body: Str) {
  _ = api.request(path, web.Request { method: "PUT", body: :bytes("application/json", body.bytes) })
}

pub const like_verb =
  `{"grouping":"either","window_seconds":86400,"phrase":"liked","things":"of your photos"}`

pub fn define_like(collections: Bool = false) {
  put(client(admin_token), "/verbs/like", like_verb.replace("}", ",\"collections\":{collections}}"))
}

pub fn like_json(
  recipient: Str,
  actor: (Text, Text),
  target: (Text, Text),
  collection: (Text, Text)? = none,
) -> Text {
  action = json.object()
    .put("recipient", recipient)
    .object("actor", json.object().put("id", actor.0).put("name", actor.1))
    .put("verb", "like")
    .object("target", json.object().put("id", target.0).put("name", target.1))
  (id, name) = collection else return action.finish()
  action.object("collection", json.object().put("id", id).put("name", name)).finish()
}

pub fn like(app: web.Client, id: Str, recipient: Str, actor: (Text, Text), target: (Text, Text)) {
  put(app, "/actions/{id}", like_json(recipient, actor, target))
}

pub fn reader(app: web.Client, id: Str) -> web.Client {
  client(json.parse(app.post("/readers/{id}/tokens", :empty).body).at("token").text())
}

pub fn check_inbox(reader: web.Client, badge: Int, sentences: [Text]) {
  began = Clock.monotonic()
  page = json.parse(reader.get("/inbox").body)
  Console.print("read an inbox in {Clock.monotonic() - began}")
  shown = page.at("bundles").items().map(bundle => bundle.at("text").text())
  if shown != sentences { panic("the inbox has {shown}, and not {sentences}") }
  if page.at("badge").int() != badge { panic("the badge isn't {badge}") }
}

pub fn check_badge(reader: web.Client, badge: Int) {
  for reply in [reader.get("/inbox"), reader.get("/inbox/badge")] {
    if json.parse(reply.body).at("badge").int() != badge { panic("the badge isn't {badge}") }
  }
}

pub fn repeat<E>(what: Str, times: Int, step: concurrent fn(Int) fails E, at_once: Int = 64) {
  began = Clock.monotonic()
  _ = tasks.map_index(times, at_once, step)
  Console.print("{times} {what} in {Clock.monotonic() - began}")
}

// The other scripts run alongside this one, so it's the fastest of three tries that counts.
pub fn check_time<E>(what: Str, limit: Duration, work: fn() -> Duration fails E) {
  taken = [work(), work(), work()].sorted()
  Console.print("{what} in {taken}")
  if taken[0] > limit { panic("that's longer than {limit}") }
}

pub fn timed<E>(work: fn() fails E) -> Duration {
  began = Clock.monotonic()
  work()
  Clock.monotonic() - began
}

pub fn number_setting(name: Literal, usual: Int) -> Int {
  (Env.get(name) else return usual).to_int() else panic("{name} isn't a number")
}
