// Checks what a reader is shown, and how long the server takes.
import json
import tasks
import web

pub fn check_inbox(reader: web.Client, badge: Int, sentences: [Text]) {
  began = Clock.monotonic()
  page = json.parse(reader.get("/inbox").body)
  Console.print("read an inbox in {Clock.monotonic() - began}")
  shown = page.at("bundles").items().map(bundle => bundle.at("text").text())
  if shown != sentences { panic("the inbox has {shown}, and not {sentences}") }
  if page.at("badge").int() != badge { panic("the badge isn't {badge}") }
}

pub fn check_badge(reader: web.Client, badge: Int) {
  for reply in [reader.get("/inbox"), reader.get("/inbox/badge")] {
    if json.parse(reply.body).at("badge").int() != badge { panic("the badge isn't {badge}") }
  }
}

pub fn repeat<E>(what: Str, times: Int, step: concurrent fn(Int) fails E, at_once: Int = 64) {
  began = Clock.monotonic()
  _ = tasks.map_index(times, at_once, step)
  Console.print("{times} {what} in {Clock.monotonic() - began}")
}

// The other scripts run alongside this one, so it's the fastest of three tries that counts.
pub fn check_time<E>(what: Str, limit: Duration, work: fn() -> Duration fails E) {
  taken = [work(), work(), work()].sorted()
  Console.print("{what} in {taken}")
  if taken[0] > limit { panic("that's longer than {limit}") }
}

pub fn timed<E>(work: fn() fails E) -> Duration {
  began = Clock.monotonic()
  work()
  Clock.monotonic() - began
}
