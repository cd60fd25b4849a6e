// Checks that a server with 256 MB, and room to spare, takes a second person's like and unlike in
// an album that's a large part of its data.
import exec
import ./support/album { Album }
import ./support/service { app_token, check_inbox, client, define_like, reader, repeat, start }

// Each album gets new data.
fn check_album(album: Album, likes: Int, is_bo_first: Bool) {
  settings = [
    exec.Variable { name: "STET_MEMORY", value: "256M" },
    exec.Variable { name: "DATA", value: "data-{likes}" },
  ]

  app = client(app_token)
  var server = start(settings)
  define_like(collections: true)
  if is_bo_first { album.like(app, "Bo", 0) }
  repeat("likes", likes, photo => album.like(app, "Ann", photo))
  _ = exec.stop(server, :term, 10s)
  server = start(settings)

  owner = reader(app, album.id(album.owner))
  liked = "liked {likes.with_commas()} of your photos in Lisbon"
  if not is_bo_first {
    album.like(app, "Bo", 0)
    check_inbox(owner, 1, ["Bo and Ann {liked}"])
  }

  album.unlike(app, "Bo", 0)
  check_inbox(owner, 1, ["Ann {liked}"])
  if exec.stop(server, :term, 10s) is not :exited(0) { panic("the server didn't stop cleanly") }
}

fn main() {
  check_album(Album { owner: "rae", id_size: 200 }, 8000, is_bo_first: false)
  check_album(Album { owner: "rae", id_size: 36 }, 40_000, is_bo_first: false)
  check_album(Album { owner: "rae", id_size: 36 }, 50_000, is_bo_first: true)
}
