// Starts and stops the built server, for the scripts in test/ and slow/. Each of those runs in an
// empty folder, with the program's path in PROGRAM, a free port in PORT and its address in URL.
import exec
import settings
import web

const admin_token = "admin-0123456789abcdef"
const app_token = "app-0123456789abcdef"

// `memory` is the server's limit, such as "256M". `program` is another build to run.
pub data Setup { memory: Text? = none, data_folder: Text? = none, program: exec.Command? = none }

// Starts the server, and waits until it says that it's ready.
pub fn start(setup: Setup = Setup {}) -> exec.Child {
  var env: List<exec.Variable> = [
    exec.Variable { name: "ADMIN_TOKENS", value: "root:{admin_token}" },
    exec.Variable { name: "APP_TOKENS", value: "photos:{app_token}" },
  ]

  if setup.memory is some(value) { env.push(exec.Variable { name: "STET_MEMORY", value }) }
  if setup.data_folder is some(value) { env.push(exec.Variable { name: "DATA", value }) }
  program = setup.program else settings.program("PROGRAM") else panic("PROGRAM isn't set")
  options = exec.Start { output: :pipe, env, overrides: exec.any_environment() }
  :started(server) = exec.start(program, options) else panic("the server didn't start")
  if Exec.stream(server, :output)?.next() is none { panic("the server didn't start") }
  server
}

pub fn stop(take server: exec.Child, limit: Duration = 10s) {
  if exec.stop(server, :term, limit) is not :exited(0) { panic("the server didn't stop cleanly") }
}

pub fn kill(take server: exec.Child) { _ = exec.stop(server, :kill, 0s) }

pub fn client(token: Str) -> web.Client {
  url = settings.url("URL") else panic("URL isn't set")
  web.Client { site: web.site(url), auth: web.bearer_from_secret(copy token, url) }
}

pub fn administrator() -> web.Client { client(admin_token) }
pub fn application() -> web.Client { client(app_token) }

pub fn number_setting(name: Literal, usual: Int) -> Int {
  (Env.get(name) else return usual).to_int() else panic("{name} isn't a number")
}
