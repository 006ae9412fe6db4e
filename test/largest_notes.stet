// Builds the largest bill that the quotas allow, with nearly all of its 10 MB in notes, and sends
// it through each route that reads or erases them.
import json
import tasks
import ./service {
  call, create_bill, expect_counts, insert, read_across_restart, sign_in, start, stop, under,
}

// It nearly fills a request. `kind` is "text" or "note".
fn citing(kind: Str, targets: [Text]) -> Text {
  `{"KIND":[{"cite":{"targets":TARGETS}}],"revision":0}`
    .replace("KIND", kind)
    .replace("TARGETS", json.encode(targets[..1_800]))
}

fn main() {
  var server = start()
  api = sign_in()
  id = create_bill(api)
  section = insert(api, id, `{}`)
  subsections = tasks.map_index(200, max_tasks: 8, _ => insert(api, id, under(section)))
  paragraphs =
    tasks.map_index(19_799, max_tasks: 8, at => insert(api, id, under(subsections[at % 200])))

  // Each change to the section checks all four of these again.
  for kind in ["text", "note"] {
    for language in ["en", "fr"] {
      path: Url = "/bills/{id}/provisions/{section}/{kind}/{language}"
      _ = call(api, 204, "PUT", path, citing(kind, paragraphs))
    }
  }

  // The last of these would take the bill past 10 MB.
  for at in 0..=154 {
    status: u16 = if at < 154 { 204 } else { 409 }
    note = citing("note", paragraphs[at * 100..])
    _ = call(api, status, "PUT", "/bills/{id}/provisions/{subsections[at]}/note/fr", note)
  }

  expect_counts(api, id, provisions: 20_000, flags: 154)
  _ = call(api, 200, "GET", "/bills/{id}/provisions/{section}")
  _ = call(api, 204, "POST", "/bills/{id}/freeze")
  french = read_across_restart(edit server, api, "/bills/{id}/text/fr")
  if french.count("]\n") != 155 { panic("a note is missing") }

  _ = call(api, 204, "DELETE", "/bills/{id}/provisions/{section}")
  if call(api, 200, "GET", "/bills/{id}/text/fr") != "Grande loi\n\n1 [Abrogé]\n" {
    panic("the section isn't repealed")
  }

  stop(edit server)
}
