// Has the release before muting fill its memory, and checks that a mute then locks nobody out of
// this one. Set OLD_PROGRAM to a build of f0c5a69, and GROUPING for another than `separate`.
import exec
import json
import settings
import tasks
import web
import /test/support/filling { had_room, write_until_full }
import /test/support/service {
  admin_token, app_token, check_badge, client, like_json, like_verb, put, reader, repeat, start,
  start_program, timed,
}

const memory: List<exec.Variable> = [exec.Variable { name: "STET_MEMORY", value: "256M" }]

fn like(app: web.Client, fan: Int) -> Bool {
  had_room(app, "PUT", "/actions/{fan}", like_json("rae", ("{fan}", "Fan {fan}"), ("cat", "Cat")))
}

fn undo(app: web.Client, fan: Int) {
  _ = app.request("/actions/{fan}", web.Request { method: "DELETE" })
}

// Returns Rae, and a number below which every fan's like is standing.
fn fill_old_release(app: web.Client) -> (web.Client, Int) {
  program = settings.program("OLD_PROGRAM") else panic("OLD_PROGRAM isn't set")
  var server = start_program(program, memory), fans = 0
  grouping = Env.get("GROUPING") else "separate"
  put(client(admin_token), "/verbs/like", like_verb.replace("either", grouping))
  rae = reader(app, "rae")
  for _ in 0..4 {
    first = fans
    fans += max(
      write_until_full("likes", 2_000_000, i => like(app, first + i)) - filling.at_once,
      0,
    )
    for fan in fans..fans + filling.at_once {
      _ = app.send("/actions/{fan}", web.Request { method: "DELETE" })
    }

    _ = exec.stop(server, :term, 60s)
    server = start_program(program, memory)
  }

  _ = exec.stop(server, :term, 60s)
  (rae, fans)
}

fn main() {
  app = client(app_token)
  (rae, fans) = fill_old_release(app)
  server = start(memory)
  var undone = 0
  while not had_room(rae, "PUT", "/inbox/muted/dog") {
    first = undone
    repeat("undos", 10_000, i => undo(app, first + i), filling.at_once)
    undone += 10_000
  }

  Console.print("read it with the dog muted in {timed(() => check_badge(rae, fans - undone))}")
  Console.print("undid a like in {timed(() => undo(app, undone))}")
  check_badge(rae, fans - undone - 1)

  _ = rae.request("/inbox/muted/dog", web.Request { method: "DELETE" })
  _ = rae.request("/inbox/muted/cat", web.Request { method: "PUT" })
  Console.print("read it with the cat muted in {timed(() => check_badge(rae, 0))}")

  // A busy server allows a read less time than a quiet one does.
  next = undone + 1
  _ = tasks.all(
    () => check_badge(rae, 0),
    () => repeat("undos meanwhile", 20_000, i => undo(app, next + i), filling.at_once),
  )

  mark = json.parse(rae.get("/inbox?limit=1").body).at("mark").int()
  for through in [1, mark] {
    put(rae, "/inbox/seen", json.object().put("mark", through).finish())
  }

  _ = rae.request("/inbox/muted/cat", web.Request { method: "DELETE" })
  check_badge(rae, 0)
  if exec.stop(server, :term, 60s) is not :exited(0) { panic("the server didn't stop cleanly") }
}
