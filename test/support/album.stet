// Likes in one album of one reader's.
import web
import ./calls

// Every id is padded to `id_size`.
pub data Album { owner: Text, id_size: Int = 0, name: Text = "Lisbon" }

pub fn Album.sign_in(self, app: web.Client) -> web.Client { calls.sign_in(app, @id(@owner)) }

pub fn Album.like(self, app: web.Client, actor: Str, photo: Int) {
  calls.like(
    app,
    @action_id(actor, photo),
    recipient: @id(@owner),
    actor: (@id(actor), actor),
    target: (@id("p{photo}"), "a photo"),
    collection: (@id(@name), copy @name),
  )
}

pub fn Album.unlike(self, app: web.Client, actor: Str, photo: Int) {
  calls.undo(app, @action_id(actor, photo))
}

fn Album.id(self, name: Str) -> Text { name.pad_start(@id_size, '-') }

fn Album.action_id(self, actor: Str, photo: Int) -> Text { @id("{@owner}-{@name}-{actor}-{photo}") }
