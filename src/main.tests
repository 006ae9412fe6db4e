// The two tests that find each route by themselves. The server's other tests are in scenes/, with a
// file for each subject.
import server/access_test { Customer }
import server/request_search
import server/scenarios
import ./samples { federal_json }
import ./scenes/office { Draft, Kind, add_drafter, log_in, new_bill, with_server }

// If one of the tests can't make a request work, send that route one here.
fn set_up_office(name: Str) -> Customer {
  admin = log_in("admin")
  _ = admin.put("/schemes/{name}", federal_json)
  _ = add_drafter(admin, name)
  former_id = add_drafter(admin, "{name}-former")
  (drafter, former) = (log_in(name), log_in("{name}-former"))
  _ = admin.delete("/drafters/{former_id}")

  var draft = Draft(drafter, new_bill.replace("federal", name).replace("Bees", name))
  draft.add("section")
  draft.add("subsection", :under("section"))
  draft.add("other", :before("section"))
  _ = draft.move("other", :after("section"), "section")
  for kind in Kind.all {
    _ = draft.write("other", kind, :en, [:words(name), draft.citation("section", "or")])
  }

  draft.add("part", :end, "part")
  draft.add("division", :under("part"), "division")
  draft.add("grouped", :under("division"))
  Customer {
    people: [drafter],
    staff: [admin],
    staff_only: [
      "/drafters/*",
      "PUT /schemes/:name",
      "POST /bills/:bill_id/freeze",
      "DELETE /bills/:bill_id",
    ],
    refused: [(former, "/* except /login /healthz")],
  }
}

// The office shares everything, so this is about strangers, former drafters and the two roles.
test "each route refuses those who may not use it" with scenarios {
  set_time_limit(5m)
  access_test.run(with_server, set_up_office, [:shared("/*")])
}

test "no sequence of requests breaks a rule" (seed: request_search.Seed) with scenarios {
  set_time_limit(120s)
  request_search.run(with_server, seed, set_up_office)
}
