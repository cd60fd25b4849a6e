// The requests that the scripts make. Each fails unless the server accepts it.
import json
import web
import ./service { client }

// An id and a name.
pub type Named = (Text, Text)

// The same client, sending this idempotency key.
pub fn with_key(api: web.Client, key: Text) -> web.Client {
  web.Client { ..api, headers: [("idempotency-key", key)] }
}

pub fn define_like(admin: web.Client, grouping: Str = "either", collections: Bool = false) {
  verb = json.object()
    .put("grouping", grouping)
    .put("window_seconds", 86_400)
    .put("phrase", "liked")
    .put("things", "of your photos")
    .put("collections", collections)
  put(admin, "/verbs/like", verb)
}

pub fn like(
  app: web.Client,
  id: Str,
  recipient: Str,
  actor: Named,
  target: Named,
  collection: Named? = none,
) {
  var action = json.object()
    .put("recipient", recipient)
    .object("actor", named_json(actor))
    .put("verb", "like")
    .object("target", named_json(target))
  if collection is some(album) { action = action.object("collection", named_json(album)) }
  put(app, "/actions/{id}", action)
}

pub fn undo(app: web.Client, id: Str) { send(app, "DELETE", "/actions/{id}") }

pub fn set_closeness(app: web.Client, reader: Str, person: Str, closeness: Int) {
  put(app, "/readers/{reader}/ties/{person}", json.object().put("closeness", closeness))
}

// A client with a new token of this reader's.
pub fn sign_in(app: web.Client, reader: Str) -> web.Client {
  client(json.parse(app.post("/readers/{reader}/tokens", :empty).body).at("token").text())
}

pub fn revoke_tokens(app: web.Client, reader: Str) {
  send(app, "DELETE", "/readers/{reader}/tokens")
}

pub fn mark_seen(reader: web.Client, mark: Int) {
  put(reader, "/inbox/seen", json.object().put("mark", mark))
}

pub fn mute(reader: web.Client, thing: Str) { send(reader, "PUT", "/inbox/muted/{thing}") }
pub fn unmute(reader: web.Client, thing: Str) { send(reader, "DELETE", "/inbox/muted/{thing}") }

pub fn newest_bundle(reader: web.Client) -> Text {
  json.parse(reader.get("/inbox").body).at("bundles").item(0).at("id").text()
}

fn named_json(named: Named) -> json.Writer { json.object().put("id", named.0).put("name", named.1) }

fn put(api: web.Client, path: Url, take object: json.Writer) {
  body = object.finish()
  _ = api.request(path, web.Request { method: "PUT", body: :bytes("application/json", body.bytes) })
}

fn send(api: web.Client, method: Str, path: Url) { _ = api.request(path, web.Request { method }) }
