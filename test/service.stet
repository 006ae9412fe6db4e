// What the scripts share: starting and stopping the built server, and calling it.
import exec
import json
import settings
import web

pub const federal: Str = embed "../schemes/federal.json"

// Starts the server, and waits until it says that it's ready.
pub fn start() -> exec.Child {
  program = settings.program("PROGRAM") else panic("PROGRAM isn't set")
  options = exec.Start {
    output: :pipe,
    error: :inherit,
    settings: [
      exec.EnvVar { name: "ADMIN_NAME", value: "admin" },
      exec.EnvVar { name: "ADMIN_PASSWORD", value: "admin password" },
    ],
    overrides: exec.any_environment(),
  }

  :started(server) = exec.start(program, options) else panic("the server didn't start")
  if Exec.stream(server, :output)?.next() is none { panic("the server didn't start") }
  server
}

pub fn stop(edit server: exec.Child) {
  if exec.stop(server, :term, 10s) is not :exited(0) { panic("the server didn't stop cleanly") }
}

// Returns what's at this path, and panics unless it's the same after a kill and a restart, which
// shows that it's really on the disk.
pub fn read_across_restart(edit server: exec.Child, api: web.Client, path: Url) -> Text {
  body = call(api, 200, "GET", path)
  _ = exec.stop(server, :kill, 0s)
  server = start()
  if call(api, 200, "GET", path) != body { panic("{Str(path)} has changed") }
  body
}

// Returns the response's body, and panics unless it has this status.
pub fn call(api: web.Client, status: u16, method: Str, path: Url, body: Str = "") -> Text {
  request = web.Request {
    method,
    body: if body.is_empty() { :empty } else { :bytes("application/json", body) },
    max_body: 100 << 20,
    timeout: 60s,
  }

  :response(response) = api.send(path, request) else panic("no response")
  if response.status != status {
    panic("{method} {Str(path)}: {response.status} {response.lossy_text()}")
  }

  response.lossy_text()
}

fn field(body: Str, name: Str) -> Text { json.parse(body).at(name).text() }

// Signs in as the administrator, and loads the federal scheme.
pub fn sign_in() -> web.Client {
  url = settings.url("URL") else panic("URL isn't set")
  var api = web.Client { site: web.site(url) }
  session = call(api, 200, "POST", "/login", `{"name":"admin","password":"admin password"}`)
  api.auth = web.bearer_from_secret(field(session, "token"), url)
  _ = call(api, 201, "PUT", "/schemes/federal", federal)
  api
}

// Panics unless the request is refused with this status and this code.
pub fn expect_refusal(api: web.Client, status: u16, code: Str, method: Str, path: Url, body: Str) {
  given = field(call(api, status, method, path, body), "error")
  if given != code {
    panic("{method} {Str(path)} was refused with {given}, and not {code}")
  }
}

// Starts an empty bill under the federal scheme, and returns its id.
pub fn create_bill(api: web.Client) -> Text {
  new = `{"scheme":"federal","title":{"en":"Large Act","fr":"Grande loi"}}`
  field(call(api, 201, "POST", "/bills", new), "id")
}

pub fn under(parent: Str, level: Str? = none) -> Text {
  var body = json.object().object("at", json.object().put("under", parent))
  if level is some(name) { body = body.put("level", name) }
  body.finish()
}

// Returns the new provision's id.
pub fn insert(api: web.Client, bill: Str, placement: Str) -> Text {
  field(call(api, 201, "POST", "/bills/{bill}/provisions", placement), "id")
}

// Panics unless the bill lists this many provisions and this many flags.
pub fn expect_counts(api: web.Client, bill: Str, provisions: Int, flags: Int) {
  for (list, expected) in [("provisions", provisions), ("flags", flags)] {
    listed = json.parse(call(api, 200, "GET", "/bills/{bill}/{list}")).at(list).items().count()
    if listed != expected { panic("the bill has {listed} {list}, and not {expected}") }
  }
}
