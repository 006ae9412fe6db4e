// Builds a large bill with Parts in the real server, and sends it through each route.
import json
import tasks
import ./service {
  call, create_bill, expect_counts, expect_refusal, federal, insert, read_across_restart, sign_in,
  start, stop, under,
}

// The first of four Parts is full, with 2,500 sections and 2,500 Divisions. The others share
// `other_sections`. Each of `text_count` texts nearly fills a request with citations.
pub fn exercise(other_sections: Int, text_count: Int) {
  var server = start()
  api = sign_in()
  id = create_bill(api)
  parts = List.filled_by(4, _ => insert(api, id, `{"level":"part"}`))
  sections = tasks.map_index(2_500, max_tasks: 8, _ => insert(api, id, under(parts[0])))
  divisions =
    tasks.map_index(2_500, max_tasks: 8, _ => insert(api, id, under(parts[0], "division")))

  // Its sections and its Divisions count together, and a move within it doesn't add to them.
  after_section = json.object().object("at", json.object().put("after", sections[0])).finish()
  for placement in [after_section, under(parts[0], "division")] {
    expect_refusal(api, 409, "bill_full", "POST", "/bills/{id}/provisions", placement)
  }

  _ = call(api, 204, "POST", "/bills/{id}/provisions/{sections[1]}/move", after_section)
  others =
    tasks.map_index(other_sections, max_tasks: 8, at => insert(api, id, under(parts[1 + at % 3])))
  _ = call(api, 409, "POST", "/bills/{id}/provisions/{others[0]}/move", after_section)

  for at in 0..text_count {
    targets = json.encode((if at % 2 == 0 { divisions } else { sections })[at..at + 1_800])
    text = `{"text":[{"cite":{"targets":` + targets + `,"style":"du-ou"}}]}`
    _ = call(api, 204, "PUT", "/bills/{id}/provisions/{divisions[at]}/text/fr", text)
  }

  expect_counts(api, id, provisions: 5_004 + other_sections, flags: text_count)

  _ = call(api, 204, "POST", "/bills/{id}/provisions/{parts[0]}/move", `{}`)
  _ = call(api, 204, "DELETE", "/bills/{id}/provisions/{parts[1]}")
  _ = call(api, 200, "PUT", "/schemes/federal", federal.replace("PARTIE", "TITRE"))
  _ = call(api, 204, "POST", "/bills/{id}/freeze")
  _ = call(api, 409, "PUT", "/schemes/federal", federal)
  _ = insert(api, id, under(parts[2]))
  _ = read_across_restart(edit server, api, "/bills/{id}/text/fr")

  _ = call(api, 204, "DELETE", "/bills/{id}/provisions/{parts[0]}")
  if call(api, 200, "GET", "/bills/{id}/text/en").count("[Repealed]") != 5_001 {
    panic("a repealed number is missing")
  }

  stop(edit server)
}
