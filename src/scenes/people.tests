// Accounts and sessions, and what only the administrator may do. src/main.tests also calls every
// route as every kind of caller.
import server/scenarios { anonymous }
import ../samples { federal_json }
import ./office {
  Draft, add_drafter, draft_with_subsections, is_conflict, log_in, start_draft, with_server,
}

with scenarios

test "a drafter replaces the password that they were given" {
  with_server(() => {
    _ = add_drafter(log_in("admin"), "ann")
    change = `{"password":"ann password","new_password":"only ann knows"}`
    expect log_in("ann").put("/me/password", change).status() == 200
    expect anonymous().post("/login", "name=ann&password=ann+password", :form).status() == 401
    expect anonymous().post("/login", "name=ann&password=only+ann+knows", :form).status() == 200
  })
}

test "logging out ends one session, and removing the drafter ends the others but keeps their bill" {
  with_server(() => {
    admin = log_in("admin")
    _ = admin.put("/schemes/federal", federal_json)
    id = add_drafter(admin, "ann")
    (first, second) = (log_in("ann"), log_in("ann"))
    bill = Draft(first).bill
    _ = first.post("/logout", "")
    expect first.get(bill).status() == 401 and second.get(bill).status() == 200

    expect admin.delete("/drafters/{id}").status() == 204
    expect second.get(bill).status() == 401 and admin.get(bill).status() == 200
    expect anonymous().get("/healthz").status() == 200
  })
}

test "a drafter reads the schemes until they're removed, and never changes one" {
  with_server(() => {
    admin = log_in("admin")
    _ = admin.put("/schemes/federal", federal_json)
    id = add_drafter(admin, "ann")
    ann = log_in("ann")
    expect admin.get("/drafters").text_at("drafters.0.name") == "ann"
    expect ann.get("/schemes").json_at("schemes") == `["federal"]`
    expect ann.get("/schemes/federal").text_at("levels.2.name") == "paragraph"
    expect ann.put("/schemes/federal", federal_json).status() == 403

    expect admin.delete("/drafters/{id}").status() == 204
    expect ann.get("/schemes").status() == 401
  })
}

test "only the administrator freezes a bill" {
  with_server(() => {
    draft = start_draft()
    (ann, bill) = (draft.client, draft.bill)
    expect ann.post("{bill}/freeze", "").status() == 403
    expect ann.get(bill).json_at("is_frozen") == "false"
    draft.freeze()
    expect ann.get(bill).json_at("is_frozen") == "true"
    expect ann.post("{bill}/freeze", "").status() == 403
  })
}

test "only the administrator deletes a bill, and only if it's a draft" {
  with_server(() => {
    draft = draft_with_subsections()
    (ann, admin, bill) = (draft.client, log_in("admin"), draft.bill)
    is_frozen = each(false, true)
    if is_frozen { draft.freeze() }
    english = draft.text(:en)
    expect ann.delete(bill).status() == 403 and draft.text(:en) == english
    expect draft.remove("b").status() == 204

    deleted = admin.delete(bill)
    expect if is_frozen { is_conflict(deleted, "frozen") } else { deleted.status() == 204 }
    expect ann.get(bill).status() == if is_frozen { 200 } else { 404 }
  })
}
