// The callers, requests and readings that the scenes share. Unless a scene says otherwise, the verb
// is `like` and the reader is Rae.
import json { Json }
import server/scenarios { as_user, Reply, TestClient }

// ## Callers

pub const admin_token = "admin-0123456789abcdef"
pub const app_token = "app-0123456789abcdef"

pub fn with_token(name: Str, token: Str) -> TestClient {
  as_user(name).with_header("authorization", "Bearer {token}")
}

pub fn admin() -> TestClient { with_token("admin", admin_token) }
pub fn app() -> TestClient { with_token("app", app_token) }

pub fn reader(id: Str) -> TestClient {
  as_user(id).with_login(app().post("/readers/{id}/tokens", ""))
}

// ## Verbs

pub fn verb_json(
  grouping: Str,
  phrase: Str,
  things: Str,
  window_seconds: Int = 3600,
  collections: Bool = false,
) -> Text {
  json.object()
    .put("grouping", grouping)
    .put("window_seconds", window_seconds)
    .put("phrase", phrase)
    .put("things", things)
    .put("collections", collections)
    .finish()
}

// This one doesn't mention `collections`.
pub const reply_verb =
  `{"grouping":"by_target","window_seconds":86400,"phrase":"replied to","things":"of your photos"}`

pub fn define_like(grouping: Str = "either", collections: Bool = false) -> Reply {
  verb = verb_json(grouping, "liked", "of your photos", collections: collections)
  admin().put("/verbs/like", verb)
}

// ## Actions

// Unlike the server's own type, this has no limits, so that a scene can send a bad one.
pub data Album is Json { id: Text, name: Text }

pub const lisbon = Album { id: "lisbon", name: "Lisbon" }
pub const porto = Album { id: "porto", name: "Porto" }

pub fn Album.json(self) -> Text { json.encode(self) }

// Submits an action, through `client` or else `app()`. Unless it's given an id, it has one like
// "ann-cat" in Rae's inbox, and like "sam-ann-cat" in another.
pub fn act(
  actor: Str,
  target: Str,
  collection: Album? = none,
  id: Text? = none,
  verb: Str = "like",
  recipient: Str = "rae",
  client: TestClient? = none,
) -> Reply {
  var action = action_object(actor, target, verb, recipient)
  if collection is some(album) { action = action.put("collection", album) }
  prefix: Text = if recipient == "rae" { "" } else { "{recipient}-" }
  action_id = id else "{prefix}{actor}-{target}"
  (client else app()).put("/actions/{action_id}", action.finish())
}

pub fn undo(id: Str, client: TestClient? = none) -> Reply {
  (client else app()).delete("/actions/{id}")
}

// An action's body, for a scene that needs to alter it.
pub fn action_object(
  actor: Str,
  target: Str,
  verb: Str = "like",
  recipient: Str = "rae",
) -> json.Writer {
  json.object()
    .put("recipient", recipient)
    .object("actor", named(actor))
    .put("verb", verb)
    .object("target", named(target))
}

// Everything is named by its id in capitals, so a sentence shows whether it has the names.
fn named(id: Str) -> json.Writer { json.object().put("id", id).put("name", id.upper_ascii()) }

pub fn bundle_of(id: Str) -> Text { app().get("/actions/{id}").text_at("bundle") }

pub fn set_closeness(person: Str, closeness: Int) -> Reply {
  app().put("/readers/rae/ties/{person}", json.object().put("closeness", closeness).finish())
}

// ## What a reader does

pub fn see_through(client: TestClient, mark: Int) -> Reply {
  client.put("/inbox/seen", json.object().put("mark", mark).finish())
}

pub fn see_all(client: TestClient) {
  expect see_through(client, client.get("/inbox").int_at("mark")).int_at("badge") == 0
}

pub fn mute_for(client: TestClient, thing: Str) {
  expect client.put("/inbox/muted/{thing}", "").status() == 204
}

pub fn unmute_for(client: TestClient, thing: Str) {
  expect client.delete("/inbox/muted/{thing}").status() == 204
}

// ## What a reader is shown

// Reads each item of a list in the reply. `read_item` is given the item's path, such as "things.0".
pub fn items<T: Owned>(reply: Reply, list: Str, read_item: fn(Str) -> T) -> List<T> {
  List.filled_by(reply.int_at("{list}.size"), i => read_item("{list}.{i}"))
}

pub fn sentences(client: TestClient) -> List<Text> {
  page = client.get("/inbox")
  items(page, "bundles", at => page.text_at("{at}.text"))
}

// Each notification's JSON for this field.
pub fn fields(client: TestClient, field: Str) -> List<Text> {
  page = client.get("/inbox")
  items(page, "bundles", at => page.json_at("{at}.{field}"))
}

pub fn badge_of(client: TestClient) -> Int { client.get("/inbox/badge").int_at("badge") }

pub fn muted_by(client: TestClient) -> List<Text> {
  list = client.get("/inbox/muted")
  items(list, "things", at => list.text_at(at))
}

pub fn bundle_path(client: TestClient, position: Int = 0) -> Text {
  "/inbox/bundles/{client.get("/inbox").text_at("bundles.{position}.id")}"
}

pub fn things_in(client: TestClient, position: Int = 0) -> Reply {
  client.get("{bundle_path(client, position)}/things")
}

// Each thing's id, with its number of people.
pub fn things_on(page: Reply) -> List<(Text, Int)> {
  items(page, "things", at => (page.text_at("{at}.target.id"), page.int_at("{at}.people")))
}

// Each line's thing and its collection's JSON, with its number of actions.
pub fn lines_on(page: Reply) -> List<(Text, Text, Int)> {
  items(page, "entries", at => {
    thing = page.text_at("{at}.target.id")
    (thing, page.json_at("{at}.collection"), page.int_at("{at}.actions"))
  })
}
