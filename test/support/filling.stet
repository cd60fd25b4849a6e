// Fills the built server's memory.
import error
import tasks
import web
import ./calls { like }

// A server with little memory has room for few requests at once, and sheds others with 503.
pub const at_once = 16

// Returns false if the server had no room. Any other refusal is a failure.
pub fn had_room(write: fn() fails error.Error) -> Bool {
  write() catch e {
    if e.source is :peer and e.code == "507" { return false }
    panic("a write failed: {e}")
  }

  true
}

// The writes below `all_fit` found room. The last batch, from there to `tried`, was sent at once,
// so any of those may have.
pub data Filled { all_fit: Int, tried: Int }

// Makes numbered writes until one finds no room, which has to happen before there have been `most`.
pub fn write_until_full(what: Str, most: Int, write: concurrent fn(Int) -> Bool) -> Filled {
  for first in 0..most by at_once {
    if tasks.map_index(at_once, at_once, i => write(first + i)).has(false) {
      Console.print("there was room for about {first} {what}")
      return Filled { all_fit: first, tried: first + at_once }
    }
  }

  panic("there was room for all {most} {what}")
}

// Uses up the memory with likes in Sam's inbox, which have the longest names.
pub fn fill_memory(app: web.Client, most: Int) {
  name = "n".repeat(1000)
  _ = write_until_full("large likes", most, i => {
    had_room(() => like(app, "owl-{i}", "sam", ("fan{i}", name), ("owl", name)))
  })
}
