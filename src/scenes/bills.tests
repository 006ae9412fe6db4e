// Starting, listing, renaming and deleting whole bills.
import json
import server/scenarios
import ./office { Draft, log_in, new_bill, start_draft, with_server }

with scenarios

test "a drafter starts and renames a bill, and the administrator deletes it" {
  with_server(() => {
    draft = start_draft()
    (ann, bill) = (draft.client, draft.bill)
    expect ann.put("{bill}/title", `{"en":"Wasps Act","fr":"Loi sur les guêpes"}`).status() == 204
    expect ann.get("/bills").text_at("bills.0.title.fr") == "Loi sur les guêpes"
    expect log_in("admin").delete(bill).status() == 204
    expect ann.get(bill).status() == 404
  })
}

test "bills are listed a page at a time, with 1 to 200 on a page" {
  with_server(() => {
    first = start_draft()
    ann = first.client
    bills = [first.bill, Draft(ann).bill, Draft(ann).bill]
    page = ann.get("/bills?limit=2")
    last = ann.get("/bills?limit=2&from={page.text_at("next").percent_encode()}")
    expect page.int_at("bills.size") == 2 and last.int_at("bills.size") == 1
    expect last.json_at("next") == "null"
    ids = [page.text_at("bills.0.id"), page.text_at("bills.1.id"), last.text_at("bills.0.id")]
    expect ids.map(id => "/bills/{id}").sorted() == bills.sorted()

    expect ann.get("/bills?limit=200").status() == 200
    for limit in [0, 201] { expect ann.get("/bills?limit={limit}").status() == 400 }
  })
}

test "a bill needs a scheme that exists" {
  with_server(() => {
    refused = start_draft().client.post("/bills", new_bill.replace("federal", "other"))
    expect refused.status() == 400 and refused.text_at("error") == "unknown_scheme"
  })
}

fn with_french_title(title: Str) -> Text {
  json.object().put("en", "Act").put("fr", title).finish()
}

test "an empty bill that's frozen can have a new title of 1 to 2,000 bytes, and be frozen again" {
  with_server(() => {
    draft = start_draft()
    draft.freeze()
    (ann, longest) = (draft.client, "é".repeat(1_000))
    expect ann.put("{draft.bill}/title", with_french_title(longest)).status() == 204
    expect draft.text(:fr) == "{longest}\n\n"
    for title in ["{longest}a", ""] {
      expect ann.put("{draft.bill}/title", with_french_title(title)).status() == 400
    }

    expect log_in("admin").post("{draft.bill}/freeze", "").status() == 204
  })
}
