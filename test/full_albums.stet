// Checks that a server whose memory is full takes an unlike that leaves someone alone in an album.
import exec
import ./support/album { Album }
import ./support/filling { had_room, write_until_full }
import ./support/service {
  app_token, check_inbox, client, define_like, like_json, reader, repeat, start,
}

const memory: List<exec.Variable> = [exec.Variable { name: "STET_MEMORY", value: "256M" }]

fn main() {
  app = client(app_token)
  var server = start(memory)
  define_like(collections: true)
  albums = [
    (Album { owner: "rae" }, 10),
    (Album { owner: "tia" }, 1000),
    (Album { owner: "uma", id_size: 200 }, 1000),
  ]

  owners = albums.map(((album, _)) => reader(app, album.id(album.owner)))
  liked = albums.map(((_, likes)) => "liked {likes.with_commas()} of your photos in Lisbon")
  for i, (album, likes) in albums {
    album.like(app, "Bo", 0)
    repeat("likes", likes, photo => album.like(app, "Ann", photo))
    check_inbox(owners[i], 1, ["Ann and Bo {liked[i]}"])
  }

  name = "n".repeat(1000)
  _ = write_until_full("large likes", 200_000, i => {
    had_room(app, "PUT", "/actions/owl-{i}", like_json("sam", ("fan{i}", name), ("owl", name)))
  })

  for (album, _) in albums { album.unlike(app, "Bo", 0) }
  for i, owner in owners { check_inbox(owner, 1, ["Ann {liked[i]}"]) }
  _ = exec.stop(server, :kill, 0s)
  server = start(memory)
  for i, owner in owners { check_inbox(owner, 1, ["Ann {liked[i]}"]) }
  if exec.stop(server, :term, 10s) is not :exited(0) { panic("the server didn't stop cleanly") }
}
