// Runs the real server on a simulated network, disk and clock. The tests in scenes/ all start it
// through the first two functions here.
import server/access_test { Customer }
import server/request_search
import server/scenarios
import ./scenes/helpers { act, admin, admin_token, app, app_token, define_like, reader }

with scenarios

const tokens: [Str] = ["ADMIN_TOKENS=root:{admin_token}", "APP_TOKENS=photos:{app_token}"]

pub fn with_server(scene: fn()) { scenarios.run(main, settings: tokens, scene) }

// Starts it on a copy of this folder's data.
pub fn with_data(folder: [(Str, [u8])], scene: fn()) {
  paths = folder.map(((name, _)) => "data/{name}")
  files = List.filled_by<(Str, [u8])>(paths.size, i => (paths[i], folder[i].1))
  scenarios.run(main, settings: tokens, files: files, scene)
}

fn set_up_reader(name: Str) -> Customer {
  _ = define_like()
  for actor in ["ann", "bo"] {
    _ = act(actor, "{name}-cat", id: "{name}-{actor}", recipient: name)
  }

  _ = app().put("/readers/{name}/ties/ann", `{"closeness":1}`)
  Customer { people: [reader(name), app(), admin()] }
}

// This sends thousands of generated requests, and fails if one causes a panic or gets a 500.
test "no sequence of requests breaks a rule" (seed: request_search.Seed) {
  request_search.run(with_server, seed, set_up_reader)
}
