// What the scripts share: starting the built server, and calling it.
import exec
import json
import settings
import web

pub const federal: Str = embed "../schemes/federal.json"

// Starts the server, and waits until it says that it's ready.
pub fn start() -> exec.Child {
  program = settings.program("PROGRAM") else panic("PROGRAM isn't set")
  options = exec.Start {
    output: :pipe,
    error: :inherit,
    settings: [
      exec.EnvVar { name: "ADMIN_NAME", value: "admin" },
      exec.EnvVar { name: "ADMIN_PASSWORD", value: "admin password" },
    ],
    overrides: exec.any_environment(),
  }

  :started(server) = exec.start(program, options) else panic("the server didn't start")
  if Exec.stream(server, :output)?.next() is none { panic("the server didn't start") }
  server
}

// Returns the response's body, and panics unless it has this status.
pub fn call(api: web.Client, status: u16, method: Str, path: Url, body: Str = "") -> Text {
  request = web.Request {
    method,
    body: if body.is_empty() { :empty } else { :bytes("application/json", body) },
    max_body: 100 << 20,
    timeout: 60s,
  }

  :response(response) = api.send(path, request) else panic("no response")
  if response.status != status {
    panic("{method} {Str(path)}: {response.status} {response.lossy_text()}")
  }

  response.lossy_text()
}

pub fn field(body: Str, name: Str) -> Text { json.parse(body).at(name).text() }

pub fn under(parent: Str) -> Text {
  json.object().object("at", json.object().put("under", parent)).finish()
}

pub fn insert(api: web.Client, bill: Str, placement: Str) -> Text {
  field(call(api, 201, "POST", "/bills/{bill}/provisions", placement), "id")
}

pub fn count(body: Str, list: Str) -> Int { json.parse(body).at(list).items().count() }

// Signs in as the administrator, and loads the federal scheme.
pub fn sign_in() -> web.Client {
  url = settings.url("URL") else panic("URL isn't set")
  var api = web.Client { site: web.site(url) }
  session = call(api, 200, "POST", "/login", `{"name":"admin","password":"admin password"}`)
  api.auth = web.bearer_from_secret(field(session, "token"), url)
  _ = call(api, 201, "PUT", "/schemes/federal", federal)
  api
}
