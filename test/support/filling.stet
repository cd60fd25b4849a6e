// Fills the built server's memory.
import tasks
import web

// A server with little memory has room for few requests at once, and sheds others with 503.
pub const at_once = 16

// Returns false if the server had no room. Any other refusal is a failure.
pub fn had_room(api: web.Client, method: Str, path: Url, body: Str = "") -> Bool {
  var request = web.Request { method }
  if not body.is_empty() { request.body = :bytes("application/json", body.bytes) }
  :response(response) = api.send(path, request) else panic("{method} got no reply")
  if response.status >= 300 and response.status != 507 { panic("{method} got {response.status}") }
  response.status != 507
}

// Makes numbered writes until one finds no room, which has to happen before there have been `most`.
// Returns how many it made.
pub fn write_until_full(what: Str, most: Int, write: concurrent fn(Int) -> Bool) -> Int {
  for first in 0..most by at_once {
    if tasks.map_index(at_once, at_once, i => write(first + i)).has(false) {
      Console.print("there was room for about {first} {what}")
      return first + at_once
    }
  }

  panic("there was room for all {most} {what}")
}
