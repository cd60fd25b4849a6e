// Checks that hushed notifications don't keep a reader from unmuting another thing on a full
// server.
import web
import ./support/calls { define_like, like, mute, sign_in, undo, unmute, Named }
import ./support/checks { check_badge, repeat }
import ./support/filling { at_once, fill_memory }
import ./support/service { administrator, application, start, stop, Setup }

// The fan's like of the dog joins their like of the cat, and both of those are muted.
fn hush(app: web.Client, number: Int) {
  fan: Named = ("{number}".pad_start(200, '-'), "Fan")
  (cat, dog): (Named, Named) = (("cat", "Cat"), ("dog", "Dog"))
  like(app, "cat-{number}", "rae", fan, cat, ("cats{number}", "Cats"))
  like(app, "dog-{number}", "rae", fan, dog, ("dogs{number}", "Dogs"))
  like(app, "bo-{number}", "rae", ("bo", "Bo"), dog, ("dogs{number}", "Dogs"))
  undo(app, "bo-{number}")
}

fn main() {
  app = application()
  server = start(Setup { memory: "64M" })
  define_like(administrator(), collections: true)
  rae = sign_in(app, "rae")
  for thing in ["cat", "dog", "owl"] { mute(rae, thing) }
  repeat("hushes", 4000, i => hush(app, i), at_once)
  fill_memory(app, most: 50_000)

  unmute(rae, "owl")
  check_badge(rae, 0)
  stop(server)
}
