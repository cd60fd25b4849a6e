// A reader's routes, which are all about their own inbox.
import error
import json { Json }
import server/http { Request, Response }
import server/rules
import server/verbs { Verbs }
import ./access { Reader }
import ./badge
import ./contents { LinePage, ThingPage }
import ./id { Id }
import ./inbox
import ./muting
import ./state { database }

pub fn add_routes(edit router: http.Router<Text>) {
  // The badge may have to look into every bundle that there was no room to label, and a personal
  // bundle's page may have to pass over many lines.
  router.with(http.Options { slow: :cut }, group => {
    group.read("GET /inbox", show_inbox)
    group.read("GET /inbox/bundles/:id", show_bundle)
    group.read("GET /inbox/bundles/:id/things", show_things)
    group.read("GET /inbox/badge", show_badge)
  })

  router.write("PUT /inbox/seen", mark_seen)
  router.read("GET /inbox/muted", show_muted)
  router.write("PUT /inbox/muted/:thing", mute)
  router.write("DELETE /inbox/muted/:thing", unmute)
}

type PageSize = Int where 1 <= it <= 100
data Wanted is http.Query { from: Text = "", limit: PageSize = 20 }

fn show_inbox(reader: Reader, request: Request, wanted: Wanted) -> inbox.Page {
  database.read(request, state => inbox.page(state, reader.id, wanted.from, wanted.limit))
}

fn show_bundle(reader: Reader, request: Request, id: Str, wanted: Wanted) -> LinePage {
  Wanted { from, limit } = wanted
  error.found(database.read(request, state => contents.lines(state, reader.id, id, from, limit)))
}

fn show_things(reader: Reader, request: Request, id: Str, wanted: Wanted) -> ThingPage {
  Wanted { from, limit } = wanted
  error.found(database.read(request, state => contents.things(state, reader.id, id, from, limit)))
}

data Badge is Json { badge: Int }

fn show_badge(reader: Reader, request: Request) -> Badge {
  database.read(request, state => Badge { badge: badge.count(state, reader.id) })
}

data Seen is Json { mark: Size }

// A repeat of any write below is harmless, so no idempotency key is kept, and a reader can't fill
// the store with them.
fn mark_seen(reader: Reader, request: Request, seen: Seen) -> Badge {
  database.change(reader.caller, (state, _) => {
    badge.mark_seen(edit state, reader.id, seen.mark) catch badge.NotYetGiven(_) {
      fail error.new(422, "This inbox hasn't reached that mark.", code: "unknown_mark")
    }
  })

  show_badge(reader, request)
}

data Muted is Json { things: List<Text> }

fn show_muted(reader: Reader) -> Muted {
  Muted { things: database.state().muted_things(reader.id) }
}

fn mute(reader: Reader, request: Request, thing: Id) -> Response {
  database.write(request, rules.caller(reader.caller).ignore_idempotency_key(), (state, _) => {
    muting.mute(edit state, reader.id, thing) catch muting.TooManyMuted(_) {
      fail error.conflict("Unmute something first.", code: "too_many_muted")
    }

    http.empty(204)
  })
}

fn unmute(reader: Reader, request: Request, thing: Id) -> Response {
  database.write(request, rules.caller(reader.caller).ignore_idempotency_key(), (state, tx) => {
    tx.allow_when_full()
    muting.unmute(edit state, reader.id, thing)
    http.empty(204)
  })
}
