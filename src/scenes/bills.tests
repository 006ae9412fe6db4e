// Starting, listing, renaming and deleting whole bills.
import server/scenarios
import ./office { log_in, new_bill, start_draft, with_server }

with scenarios

test "a drafter starts and renames a bill, and the administrator deletes it" {
  with_server(() => {
    draft = start_draft()
    (ann, bill) = (draft.client, draft.bill)
    expect ann.post("/bills", new_bill.replace("federal", "other")).status() == 400
    expect ann.put("{bill}/title", `{"en":"Wasps Act","fr":"Loi sur les guêpes"}`).status() == 204
    expect ann.get("/bills").text_at("bills.0.title.fr") == "Loi sur les guêpes"
    expect log_in("admin").delete(bill).status() == 204
    expect ann.get(bill).status() == 404
  })
}
