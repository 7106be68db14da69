// Checks the built server, with real sockets and files.
import exec
import json { Json }
import settings
import unix
import web

data Login is Json { name: Text, password: Text }
data Joined is Json { token: Text }
data Saved is Json { id: Text }
data Listed is Json { items: List<Saved> }

const woodlot_form = `{"name":"Hill","reserve":{"years":50,"trees":`
  + `{"sapling":1,"small_pole":1,"large_pole":1,"small_sawlog":1,"large_sawlog":1}}}`

// Starts the server, and waits until it says that it's ready.
fn start() -> exec.Child {
  program = settings.program("PROGRAM") else panic("PROGRAM isn't set")
  options = exec.Start { output: :pipe, error: :inherit, overrides: exec.any_environment() }
  :started(server) = exec.start(program, options) else panic("the server didn't start")
  if Exec.stream(server, :output)?.next() is none { panic("the server didn't start") }
  server
}

fn main() {
  url = settings.url("URL") else panic("URL isn't set")
  var api = web.Client { site: web.site(url) }, server = start()
  login = Login { name: "ann", password: "a long password" }
  token = api.post_json<Joined>("/join", json.encode(login)).token
  api.auth = web.bearer_from_secret(copy token, url)
  woodlot = api.post_json<Saved>("/woodlots", woodlot_form)

  // It's really on the disk.
  _ = exec.stop(server, :kill, 0s)
  server = start()
  if api.get_json<Listed>("/woodlots").items != [woodlot] { panic("the woodlot is lost") }

  // On Windows, :term is a kill.
  stopped = exec.stop(server, :term, 10s)
  if stopped is not :exited(0) and Process.system() is not :windows {
    panic("the server didn't stop cleanly")
  }
}
