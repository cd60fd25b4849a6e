// Checks that a very large album's company can go while another inbox is getting likes. Set LIKES
// and ID_SIZE for another album.
import exec
import tasks
import /test/support/album { Album }
import /test/support/service {
  app_token, check_inbox, client, define_like, like, number_setting, reader, repeat, start, timed,
}

fn main() {
  (app, likes) = (client(app_token), number_setting("LIKES", 300_000))
  server = start()
  define_like(collections: true)
  album = Album { owner: "rae", id_size: number_setting("ID_SIZE", 200) }
  album.like(app, "Bo", 0)
  repeat("likes", likes, photo => album.like(app, "Ann", photo))

  (unliked, waits) = tasks.all(
    () => timed(() => album.unlike(app, "Bo", 0)),
    () => List.filled_by(5, i => {
      wait = timed(() => like(app, "owl-{i}", "sam", ("fan{i}", "Fan"), ("owl", "Owl")))
      _ = tasks.sleep(1s)
      wait
    }),
  )

  Console.print("unliked in {unliked}, while the other likes took {waits}")
  sentence = "Ann liked {likes.with_commas()} of your photos in Lisbon"
  check_inbox(reader(app, album.id("rae")), 1, [sentence])
  if exec.stop(server, :term, 60s) is not :exited(0) { panic("the server didn't stop cleanly") }
}
