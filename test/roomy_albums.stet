// Checks that a server with 256 MB, and room to spare, takes a second person's like and unlike in
// an album that's a large part of its data.
import ./support/album { Album }
import ./support/calls { define_like }
import ./support/checks { check_inbox, repeat }
import ./support/service { administrator, application, start, stop, Setup }

// Each album gets new data.
fn check_album(album: Album, likes: Int, is_bo_first: Bool) {
  setup = Setup { memory: "256M", data_folder: "data-{likes}" }
  app = application()
  var server = start(setup)
  define_like(administrator(), collections: true)
  if is_bo_first { album.like(app, "Bo", 0) }
  repeat("likes", likes, photo => album.like(app, "Ann", photo))
  stop(server)
  server = start(setup)

  owner = album.sign_in(app)
  liked = "liked {likes.with_commas()} of your photos in Lisbon"
  if not is_bo_first {
    album.like(app, "Bo", 0)
    check_inbox(owner, 1, ["Bo and Ann {liked}"])
  }

  album.unlike(app, "Bo", 0)
  check_inbox(owner, 1, ["Ann {liked}"])
  stop(server)
}

fn main() {
  check_album(Album { owner: "rae", id_size: 200 }, 8000, is_bo_first: false)
  check_album(Album { owner: "rae", id_size: 36 }, 40_000, is_bo_first: false)
  check_album(Album { owner: "rae", id_size: 36 }, 50_000, is_bo_first: true)
}
