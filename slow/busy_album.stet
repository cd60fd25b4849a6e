// Checks that a very large album's company can go while another inbox is getting likes. Set LIKES
// and ID_SIZE for another album.
import tasks
import /test/support/album { Album }
import /test/support/calls { define_like, like }
import /test/support/checks { check_inbox, repeat, timed }
import /test/support/service { administrator, application, number_setting, start, stop }

fn main() {
  (app, likes) = (application(), number_setting("LIKES", 300_000))
  server = start()
  define_like(administrator(), collections: true)
  album = Album { owner: "rae", id_size: number_setting("ID_SIZE", 200) }
  album.like(app, "Bo", 0)
  repeat("likes", likes, photo => album.like(app, "Ann", photo))

  (unliked, waits) = tasks.all(
    () => timed(() => album.unlike(app, "Bo", 0)),
    () => List.filled_by(5, i => {
      wait = timed(() => like(app, "owl-{i}", "sam", ("fan{i}", "Fan"), ("owl", "Owl")))
      _ = tasks.sleep(1s)
      wait
    }),
  )

  Console.print("unliked in {unliked}, while the other likes took {waits}")
  sentence = "Ann liked {likes.with_commas()} of your photos in Lisbon"
  check_inbox(album.sign_in(app), 1, [sentence])
  stop(server, 60s)
}
