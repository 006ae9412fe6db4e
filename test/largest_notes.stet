// Builds the largest bill that the quotas allow, with nearly all of its 10 MB in notes, and sends
// it through each route that reads or erases them.
import exec
import json
import tasks
import ./service { call, count, field, insert, sign_in, start, under }

// It nearly fills a request. `kind` is "text" or "note".
fn citing(kind: Str, targets: [Text]) -> Text {
  `{"KIND":[{"cite":{"targets":TARGETS}}],"revision":0}`
    .replace("KIND", kind)
    .replace("TARGETS", json.encode(targets[..1_800]))
}

fn main() {
  var server = start()
  api = sign_in()
  new = `{"scheme":"federal","title":{"en":"Large Act","fr":"Grande loi"}}`
  id = field(call(api, 201, "POST", "/bills", new), "id")
  section = insert(api, id, `{}`)
  subsections = tasks.map_index(200, max_tasks: 8, _ => insert(api, id, under(section)))
  paragraphs =
    tasks.map_index(19_799, max_tasks: 8, at => insert(api, id, under(subsections[at % 200])))

  // Each change to the section checks all four of these again.
  for kind in ["text", "note"] {
    for language in ["en", "fr"] {
      path: Url = "/bills/{id}/provisions/{section}/{kind}/{language}"
      _ = call(api, 204, "PUT", path, citing(kind, paragraphs))
    }
  }

  // The last of these would take the bill past 10 MB.
  for at in 0..=154 {
    status: u16 = if at < 154 { 204 } else { 409 }
    note = citing("note", paragraphs[at * 100..])
    _ = call(api, status, "PUT", "/bills/{id}/provisions/{subsections[at]}/note/fr", note)
  }

  if count(call(api, 200, "GET", "/bills/{id}/provisions"), "provisions") != 20_000 {
    panic("a provision is missing")
  }

  if count(call(api, 200, "GET", "/bills/{id}/flags"), "flags") != 154 {
    panic("a flag is missing")
  }

  _ = call(api, 200, "GET", "/bills/{id}/provisions/{section}")
  _ = call(api, 204, "POST", "/bills/{id}/freeze")
  french = call(api, 200, "GET", "/bills/{id}/text/fr")
  if french.count("]\n") != 155 { panic("a note is missing") }

  // The notes are really on the disk.
  _ = exec.stop(server, :kill, 0s)
  server = start()
  if call(api, 200, "GET", "/bills/{id}/text/fr") != french { panic("the text has changed") }

  _ = call(api, 204, "DELETE", "/bills/{id}/provisions/{section}")
  if call(api, 200, "GET", "/bills/{id}/text/fr") != "Grande loi\n\n1 [Abrogé]\n" {
    panic("the section isn't repealed")
  }

  if exec.stop(server, :term, 10s) is not :exited(0) { panic("the server didn't stop cleanly") }
}
