// Has the release before muting fill its memory, and checks that a mute then locks nobody out of
// this one. Set OLD_PROGRAM to a build of f0c5a69, and GROUPING for another than `separate`.
import error
import json
import settings
import tasks
import web
import /test/support/calls { define_like, like, mark_seen, mute, sign_in, undo, unmute }
import /test/support/checks { check_badge, repeat, timed }
import /test/support/filling { at_once, had_room, write_until_full, Filled }
import /test/support/service { administrator, application, start, stop, Setup }

const memory = "256M"

fn like_cat(app: web.Client, fan: Int) {
  like(app, "{fan}", "rae", ("{fan}", "Fan {fan}"), ("cat", "Cat"))
}

// Returns Rae, and a number of fans. Those below it have standing likes, and no others do. Each
// restart frees a little memory, so it fills the store four times.
fn fill_old_release(app: web.Client) -> (web.Client, Int) {
  program = settings.program("OLD_PROGRAM") else panic("OLD_PROGRAM isn't set")
  old_release = Setup { memory, program }
  var server = start(old_release), fans = 0
  define_like(administrator(), Env.get("GROUPING") else "separate")
  rae = sign_in(app, "rae")
  for _ in 0..4 {
    first = fans
    Filled { all_fit, tried } =
      write_until_full("likes", 2_000_000, i => had_room(() => like_cat(app, first + i)))

    // Only some of the last batch were stored. They're undone, so that the count is exact.
    for i in all_fit..tried {
      undo(app, "{first + i}") catch error.Error { cause: :missing, .. } {}
    }

    fans += all_fit
    stop(server, 60s)
    server = start(old_release)
  }

  stop(server, 60s)
  (rae, fans)
}

fn main() {
  app = application()
  (rae, fans) = fill_old_release(app)
  server = start(Setup { memory })
  var undone = 0
  while not had_room(() => mute(rae, "dog")) {
    first = undone
    repeat("undos", 10_000, i => undo(app, "{first + i}"), at_once)
    undone += 10_000
  }

  Console.print("read it with the dog muted in {timed(() => check_badge(rae, fans - undone))}")
  took = timed(() => undo(app, "{undone}"))
  Console.print("undid a like in {took}")
  check_badge(rae, fans - undone - 1)

  unmute(rae, "dog")
  mute(rae, "cat")
  Console.print("read it with the cat muted in {timed(() => check_badge(rae, 0))}")

  // A busy server allows a read less time than a quiet one does.
  next = undone + 1
  _ = tasks.all(
    () => check_badge(rae, 0),
    () => repeat("undos meanwhile", 20_000, i => undo(app, "{next + i}"), at_once),
  )

  mark = json.parse(rae.get("/inbox?limit=1").body).at("mark").int()
  for through in [1, mark] { mark_seen(rae, through) }
  unmute(rae, "cat")
  check_badge(rae, 0)
  stop(server, 60s)
}
