// Gives the built server large albums, and times what it does with them. Set LIKES to move more of
// them, and ID_SIZE for longer ids.
import json
import web
import ./support/album { Album }
import ./support/calls { define_like, newest_bundle, sign_in }
import ./support/checks { check_inbox, check_time, repeat, timed }
import ./support/service { administrator, application, number_setting, start, stop }

// Ann alone likes every photo, and then Bo comes and goes.
fn check_moves(app: web.Client, album: Album, likes: Int) {
  owner = album.sign_in(app)
  repeat("lone likes", likes, photo => album.like(app, "Ann", photo))
  liked = "liked {likes.with_commas()} of your photos in Lisbon"
  check_time("moved them one way, at the slowest,", 100us * likes, () => {
    there = timed(() => album.like(app, "Bo", 0))
    check_inbox(owner, 1, ["Bo and Ann {liked}"])
    back = timed(() => album.unlike(app, "Bo", 0))
    check_inbox(owner, 1, ["Ann {liked}"])
    max(there, back)
  })
}

// Ann likes 60,000 photos, and 40,000 others like one of them.
fn check_reads(app: web.Client) {
  (album, owner) = (Album { owner: "sam" }, sign_in(app, "sam"))
  repeat("lone likes", 60_000, photo => album.like(app, "Ann", photo))
  repeat("moves", 1, _ => album.like(app, "Bo", 0))
  repeat("fans' likes", 39_997, fan => album.like(app, "Fan{fan}", 0))
  for actor in ["Cy", "Di"] { album.like(app, actor, 0) }
  check_inbox(owner, 1, ["Di, Cy and 39,999 others liked 60,000 of your photos in Lisbon"])

  id = newest_bundle(owner)
  things = json.parse(owner.get("/inbox/bundles/{id}/things").body)
  if things.at("things").item(0).at("people").int() != 40_001 { panic("a photo is miscounted") }

  check_time("read the inbox, the bundle and its things", 100ms, () => timed(() => {
    _ = owner.get("/inbox")
    _ = owner.get("/inbox/bundles/{id}?limit=100")
    _ = owner.get("/inbox/bundles/{id}/things?limit=100")
  }))
}

fn main() {
  app = application()
  server = start()
  define_like(administrator(), collections: true)
  album = Album { owner: "rae", id_size: number_setting("ID_SIZE", 0) }
  check_moves(app, album, number_setting("LIKES", 10_000))
  check_reads(app)
  stop(server)
}
