// Likes in one album of one reader's.
import web
import ./service { like_json, put }

// Every id is padded to `id_size`.
pub data Album { owner: Text, id_size: Int = 0, name: Text = "Lisbon" }

pub fn Album.id(self, name: Str) -> Text { name.pad_start(@id_size, '-') }

fn Album.action_id(self, actor: Str, photo: Int) -> Text { @id("{@owner}-{@name}-{actor}-{photo}") }

pub fn Album.like(self, app: web.Client, actor: Str, photo: Int) {
  target: (Text, Text) = (@id("p{photo}"), "a photo")
  action = like_json(@id(@owner), (@id(actor), actor), target, (@id(@name), copy @name))
  put(app, "/actions/{@action_id(actor, photo)}", action)
}

pub fn Album.unlike(self, app: web.Client, actor: Str, photo: Int) {
  _ = app.request("/actions/{@action_id(actor, photo)}", web.Request { method: "DELETE" })
}
