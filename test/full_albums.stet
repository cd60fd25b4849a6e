// Checks that a server whose memory is full takes an unlike that leaves someone alone in an album.
import ./support/album { Album }
import ./support/calls { define_like }
import ./support/checks { check_inbox, repeat }
import ./support/filling { fill_memory }
import ./support/service { administrator, application, kill, start, stop, Setup }

fn main() {
  app = application()
  setup = Setup { memory: "256M" }
  var server = start(setup)
  define_like(administrator(), collections: true)
  albums = [
    (Album { owner: "rae" }, 10),
    (Album { owner: "tia" }, 1000),
    (Album { owner: "uma", id_size: 200 }, 1000),
  ]

  owners = albums.map(((album, _)) => album.sign_in(app))
  liked = albums.map(((_, likes)) => "liked {likes.with_commas()} of your photos in Lisbon")
  for i, (album, likes) in albums {
    album.like(app, "Bo", 0)
    repeat("likes", likes, photo => album.like(app, "Ann", photo))
    check_inbox(owners[i], 1, ["Ann and Bo {liked[i]}"])
  }

  // A photo that's in two of Ann's albums makes an unlike read all of her likes in this one.
  (lisbon, porto) =
    (Album { owner: "val", id_size: 200 }, Album { owner: "val", id_size: 200, name: "Porto" })
  val = lisbon.sign_in(app)
  lisbon.like(app, "Bo", 0)
  repeat("likes", 8000, photo => lisbon.like(app, "Ann", photo))
  for photo in [7999, 8000] { porto.like(app, "Ann", photo) }

  fill_memory(app, most: 200_000)
  lisbon.unlike(app, "Bo", 0)
  check_inbox(val, 1, ["Ann liked 8,001 of your photos"])
  for (album, _) in albums { album.unlike(app, "Bo", 0) }
  for i, owner in owners { check_inbox(owner, 1, ["Ann {liked[i]}"]) }
  kill(server)
  server = start(setup)
  for i, owner in owners { check_inbox(owner, 1, ["Ann {liked[i]}"]) }
  stop(server)
}
