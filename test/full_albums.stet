// Checks that a server whose memory is full takes an unlike that leaves someone alone in an album.
import exec
import ./support/album { Album }
import ./support/filling { had_room, write_until_full }
import ./support/service {
  app_token, check_inbox, client, define_like, like_json, reader, repeat, start,
}

const memory: List<exec.Variable> = [exec.Variable { name: "STET_MEMORY", value: "256M" }]

fn main() {
  app = client(app_token)
  var server = start(memory)
  define_like(collections: true)
  albums = [
    (Album { owner: "rae" }, 10),
    (Album { owner: "tia" }, 1000),
    (Album { owner: "uma", id_size: 200 }, 1000),
  ]

  owners = albums.map(((album, _)) => reader(app, album.id(album.owner)))
  liked = albums.map(((_, likes)) => "liked {likes.with_commas()} of your photos in Lisbon")
  for i, (album, likes) in albums {
    album.like(app, "Bo", 0)
    repeat("likes", likes, photo => album.like(app, "Ann", photo))
    check_inbox(owners[i], 1, ["Ann and Bo {liked[i]}"])
  }

  // A photo that's in two of Ann's albums makes an unlike read all of her likes in this one.
  (lisbon, porto) =
    (Album { owner: "val", id_size: 200 }, Album { owner: "val", id_size: 200, name: "Porto" })
  val = reader(app, lisbon.id("val"))
  lisbon.like(app, "Bo", 0)
  repeat("likes", 8000, photo => lisbon.like(app, "Ann", photo))
  for photo in [7999, 8000] { porto.like(app, "Ann", photo) }

  name = "n".repeat(1000)
  _ = write_until_full("large likes", 200_000, i => {
    had_room(app, "PUT", "/actions/owl-{i}", like_json("sam", ("fan{i}", name), ("owl", name)))
  })

  lisbon.unlike(app, "Bo", 0)
  check_inbox(val, 1, ["Ann liked 8,001 of your photos"])
  for (album, _) in albums { album.unlike(app, "Bo", 0) }
  for i, owner in owners { check_inbox(owner, 1, ["Ann {liked[i]}"]) }
  _ = exec.stop(server, :kill, 0s)
  server = start(memory)
  for i, owner in owners { check_inbox(owner, 1, ["Ann {liked[i]}"]) }
  if exec.stop(server, :term, 10s) is not :exited(0) { panic("the server didn't stop cleanly") }
}
