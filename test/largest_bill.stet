// Builds the largest bill that the quotas allow in the real server, and sends it through each
// route. Tests of behavior, races and failures are in src/.
import json
import tasks
import web
import ./service {
  call, create_bill, expect_counts, insert, read_across_restart, sign_in, start, stop, under,
}

data LargeBill { id: Text, full_section: Text, empty_section: Text, subsection: Text }

// One section has all but one of the other provisions in it, and the text is nearly all citations.
fn build(api: web.Client) -> LargeBill {
  id = create_bill(api)
  (full_section, empty_section) = (insert(api, id, `{}`), insert(api, id, `{}`))
  subsections = tasks.map_index(5_000, max_tasks: 8, _ => insert(api, id, under(full_section)))
  _ = call(api, 409, "POST", "/bills/{id}/provisions", under(full_section))
  paragraphs =
    tasks.map_index(14_998, max_tasks: 8, at => insert(api, id, under(subsections[at % 5_000])))
  _ = call(api, 409, "POST", "/bills/{id}/provisions", `{}`)

  // Each text nearly fills a request, and the one after these would take the bill past 10 MB.
  for at in 0..=158 {
    targets = json.encode(paragraphs[at * 80..at * 80 + 1_800])
    text = `{"text":[{"cite":{"targets":` + targets + `,"style":"du-ou"}}],"revision":0}`
    status: u16 = if at < 158 { 204 } else { 409 }
    _ = call(api, status, "PUT", "/bills/{id}/provisions/{subsections[at]}/text/fr", text)
  }

  LargeBill { id, full_section, empty_section, subsection: subsections[0] }
}

fn main() {
  var server = start()
  api = sign_in()
  LargeBill { id, full_section, empty_section, subsection } = build(api)
  expect_counts(api, id, provisions: 20_000, flags: 158)
  _ = call(api, 200, "GET", "/bills/{id}/provisions/{full_section}")

  // Each of these moves gives a new level to all that's in the section.
  for level in ["paragraph", "subsection"] {
    placement = under(full_section, level)
    _ = call(api, 204, "POST", "/bills/{id}/provisions/{subsection}/move", placement)
    listed = call(api, 200, "GET", "/bills/{id}/provisions")
    if listed.count(`"level":` + json.quote(level)) != 5_000 { panic("a sibling kept its level") }
  }

  _ = call(api, 204, "POST", "/bills/{id}/provisions/{full_section}/move", under(empty_section))
  _ = call(api, 204, "POST", "/bills/{id}/freeze")
  _ = read_across_restart(edit server, api, "/bills/{id}/text/fr")

  _ = call(api, 204, "DELETE", "/bills/{id}/provisions/{empty_section}")
  if call(api, 200, "GET", "/bills/{id}/text/en") != "Large Act\n\n1 [Repealed]\n" {
    panic("the section isn't repealed")
  }

  _ = call(api, 204, "DELETE", "/bills/{build(api).id}")
  stop(edit server)
}
