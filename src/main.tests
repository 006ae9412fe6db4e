// These tests run the real server on a simulated network, disk and clock.
import json
import tasks
import server/access_test { Customer }
import server/request_search
import server/scenarios { Reply, TestClient, anonymous, as_user, kill, start }
import ./language { Language }
import ./passage { Passage, Piece }
import ./samples { cite, federal, federal_json, federal_with_groups }
import ./scenes/office {
  Kind, add_drafter, is_conflict, log_in, new_bill, sections_and_parts, sections_only, with_server,
}

// Sets up a scheme, and returns a drafter and the path of an empty bill.
fn start_bill(scheme: Str = federal_json) -> (TestClient, Text) {
  admin = log_in("admin")
  _ = admin.put("/schemes/federal", scheme)
  _ = add_drafter(admin, "ann")
  ann = log_in("ann")
  id = ann.post("/bills", new_bill).text_at("id")
  (ann, "/bills/{id}")
}

// Returns the new provision's id. `spot` is "before", "after" or "under".
fn insert(client: TestClient, bill: Str, spot: Str, other: Str) -> Text {
  client.post("{bill}/provisions", placement(spot, other)).text_at("id")
}

fn placement(spot: Str, other: Str) -> Text {
  json.object().object("at", json.object().put(spot, other)).finish()
}

fn append(client: TestClient, bill: Str) -> Text {
  client.post("{bill}/provisions", "\{}").text_at("id")
}

fn freeze(bill: Str) {
  expect log_in("admin").post("{bill}/freeze", "").status() == 204
}

fn write(client: TestClient, bill: Str, id: Str, language: Str, text: Passage) -> Reply {
  client.put("{bill}/provisions/{id}/text/{language}", json.object().put("text", text).finish())
}

test "both texts follow a move, a freeze, a restart and a new wording" with scenarios {
  with_server(() => {
    (ann, bill) = start_bill()
    ids = [append(ann, bill), append(ann, bill), append(ann, bill), append(ann, bill)]
    _ = write(ann, bill, ids[3], "en", [:words("Subject to "), cite(copy ids[..3])])
    _ = write(ann, bill, ids[3], "fr", [:words("Sous réserve "), cite(copy ids[..3], "du")])
    expect ann.get("{bill}/text/en").body == "Bees Act\n\n1\n2\n3\n4 Subject to sections 1 to 3\n"

    _ = ann.post("{bill}/provisions/{ids[3]}/move", placement("before", ids[0]))
    expect ann.get("{bill}/provisions/{ids[3]}").json_at("rendered")
      == `{"en":"Subject to sections 2 to 4","fr":"Sous réserve des articles 2 à 4"}`

    freeze(bill)
    _ = insert(ann, bill, "after", ids[0])
    kill()
    start([])
    reworded = federal_json.replace(`" et "`, `" ainsi que "`)
    expect log_in("admin").put("/schemes/federal", reworded).status() == 200
    expect ann.get("{bill}/text/fr").body
      == "Loi sur les abeilles\n\n1 Sous réserve des articles 2, 3 ainsi que 4\n2\n2.1\n3\n4\n"
  })
}

// After U+202E, a browser shows "section 12" as "21 noitces". U+009B gives a terminal a command.
test "no line break, control character or change of direction gets into a text or a title"
    with scenarios {
  with_server(() => {
    (ann, bill) = start_bill()
    id = append(ann, bill)
    for escape in `\n \r \u0085 \u2028 \u2029 \u202e \u2067 \u200f \u007f \u009b`.words() {
      text = `{"text":[{"words":"BREAK2 Forged"}]}`.replace("BREAK", escape)
      expect ann.put("{bill}/provisions/{id}/text/en", text).status() == 400
      expect ann.put("{bill}/title", `{"en":"Act","fr":"BREAK"}`.replace("BREAK", escape)).status()
        == 400
      expect ann.post("/bills", new_bill.replace("Bees", escape)).status() == 400
    }

    typeset = "«\u{a0}Œuvre\u{202f}» — l’api\u{ad}culture, 7.\u{200d}1, ᐃᓄᒃᑎᑐᑦ"
    expect write(ann, bill, id, "fr", [:words(typeset)]).status() == 204
  })
}

test "a citation can't reach into another bill" with scenarios {
  with_server(() => {
    (ann, bill) = start_bill()
    elsewhere = append(ann, "/bills/{ann.post("/bills", new_bill).text_at("id")}")
    refused = write(ann, bill, append(ann, bill), "en", [cite([elsewhere])])
    expect refused.status() == 409 and refused.text_at("error") == "unknown_provision"
  })
}

test "the English and the French drafter can write one provision at once" with scenarios {
  with_server(() => {
    (ann, bill) = start_bill(sections_only)
    id = append(ann, bill)
    _ = simulate(only: [], () => tasks.map(["en", "fr"], language => {
      write(ann, bill, id, language, [:words(language)])
    }))

    expect ann.get("{bill}/provisions/{id}").json_at("text")
      == `{"en":[{"words":"en"}],"fr":[{"words":"fr"}]}`
  })
}

fn Kind.passage_in(self, shown: Reply, language: Str) -> Passage {
  json.decode<Passage>(shown.json_at("{@name}.{language}"))
}

// Adds words to the passage that a drafter was shown, and saves that with the revision that they
// read.
fn correct(
  client: TestClient,
  bill: Str,
  shown: Reply,
  kind: Kind,
  language: Str,
  words: Text,
) -> Reply {
  body = json.object()
    .put(kind.name, kind.passage_in(shown, language) + [Piece.words(words)])
    .put("revision", shown.int_at("{kind.revision}.{language}"))
  client.put("{bill}/provisions/{shown.text_at("id")}/{kind.name}/{language}", body.finish())
}

test "a correction doesn't erase one that its writer hadn't seen" with scenarios {
  kind = each(Kind.all)
  with_server(() => {
    (ann, bill) = start_bill()
    (admin, section) = (log_in("admin"), "{bill}/provisions/{append(ann, bill)}")
    (read_by_ann, read_by_admin) = (ann.get(section), admin.get(section))
    expect correct(ann, bill, read_by_ann, kind, "fr", "Abeilles").status() == 204
    second = correct(admin, bill, read_by_admin, kind, "fr", " et guêpes")
    expect ann.get(section).text_at("{kind.rendered}.fr") == "Abeilles"
    expect second.status() == 409 and second.text_at("error") == "stale"

    expect correct(admin, bill, admin.get(section), kind, "fr", " et guêpes").status() == 204
    expect ann.get(section).text_at("{kind.rendered}.fr") == "Abeilles et guêpes"
  })
}

// `revision` is JSON.
fn Kind.body(self, words: Str, revision: Str) -> Text {
  `{"KIND":[{"words":"WORDS"}],"revision":REVISION}`
    .replace("KIND", @name)
    .replace("WORDS", words)
    .replace("REVISION", revision)
}

test "each language has its own revision, which only a saved text changes" with scenarios {
  with_server(() => {
    (ann, bill) = start_bill()
    (first, second) = (append(ann, bill), append(ann, bill))
    section = "{bill}/provisions/{second}"
    expect ann.get(section).json_at("revision") == `{"en":0,"fr":0}`
    expect ann.put("{section}/text/fr", Kind.text.body("Abeilles", "0")).status() == 204
    refused = ann.put("{section}/text/fr", Kind.text.body("Guêpes", "0"))
    expect refused.status() == 409 and refused.text_at("error") == "stale"
    expect ann.get(section).text_at("rendered.fr") == "Abeilles"
    expect ann.put("{section}/text/en", Kind.text.body("Bees", "0")).status() == 204
    expect write(ann, bill, second, "fr", [:words("Abeilles")]).status() == 204
    expect ann.get(section).json_at("revision") == `{"en":1,"fr":2}`

    expect ann.post("{section}/move", placement("before", first)).status() == 204
    kill()
    start([])
    expect ann.get(section).json_at("revision") == `{"en":1,"fr":2}`
    expect ann.get("{bill}/provisions").json_at("provisions.0.revision") == `{"en":1,"fr":2}`
  })
}

test "a passage that's sent again isn't stale, and any revision but the present one is refused"
    with scenarios {
  kind = each(Kind.all)
  with_server(() => {
    (ann, bill) = start_bill()
    id = append(ann, bill)
    (section, keyed) = ("{bill}/provisions/{id}", ann.with_header("idempotency-key", "key"))
    for _ in 0..2 {
      expect keyed.put("{section}/{kind.name}/en", kind.body("Bees", "0")).status() == 204
    }

    for revision in ["5", "0", "-1"] {
      refused = ann.put("{section}/{kind.name}/en", kind.body("Wasps", revision))
      expect refused.status() == 409 and refused.text_at("error") == "stale"
    }

    for revision in [`"1"`, "1.5", "null"] {
      expect ann.put("{section}/{kind.name}/en", kind.body("Wasps", revision)).status() == 400
    }

    expect ann.get(section).json_at(kind.revision) == `{"en":1,"fr":0}`

    // A citation's style can be null, though a revision can't.
    cited = `{"KIND":[{"cite":{"targets":["ID"],"style":null}}],"revision":1}`
      .replace("KIND", kind.name)
      .replace("ID", id)
    expect ann.put("{section}/{kind.name}/en", cited).status() == 204
  })
}

// `copy_of` picks one of the copies of the provision that have been read so far, however old.
type Action = look | correct(Language, copy_of: u8) | move | restart
type Actions = List<Action> where it.size <= 12

test "a correction is saved just if its writer has seen all the others" (actions: Actions)
    with scenarios {
  set_time_limit(120s)
  kind = each(Kind.all)
  with_server(() => {
    (ann, bill) = start_bill(sections_only)
    (section, _) = ("{bill}/provisions/{append(ann, bill)}", append(ann, bill))
    var copies: List<Reply> = [ann.get(section)], saved = passage.blank
    for at, action in actions {
      match action {
        :look => copies.push(ann.get(section))
        :correct(language, copy_of) => {
          shown = copies[Int(copy_of) % copies.size]
          is_current = kind.passage_in(shown, language.name) == saved.get(language)
          if correct(ann, bill, shown, kind, language.name, "{at}").status() == 204 {
            saved.get(language).push(:words("{at}"))
          } else {
            expect not is_current
          }
        }
        :move => expect ann.post("{section}/move", "\{}").status() == 204
        :restart => {
          kill()
          start([])
        }
      }

      expect ann.get(section).json_at(kind.name) == json.encode(saved)
    }
  })
}

test "whatever fails, of several corrections to one copy that are sent at once, only one is saved"
    with scenarios {
  kind = each(Kind.all)
  with_server(() => {
    (ann, bill) = start_bill(sections_only)
    section = "{bill}/provisions/{append(ann, bill)}"
    shown = ann.get(section)
    replies =
      simulate(() => tasks.map_index(3, at => correct(ann, bill, shown, kind, "fr", "{at}")))
    kept = ann.get(section).text_at("{kind.rendered}.fr")
    for at, reply in replies {
      if reply.end is :status(204) { expect kept == "{at}" }
      if reply.end is :status(409) { expect kept != "{at}" and kept != "" }
    }

    // A failure may have stopped all three, and only then is the copy still current.
    expect correct(ann, bill, shown, kind, "fr", "3").status() == if kept == "" { 204 } else { 409 }
    expect ann.get(section).int_at("{kind.revision}.fr") == 1
  })
}

test "when one drafter cites what another removes, only one succeeds" with scenarios {
  with_server(() => {
    (ann, bill) = start_bill(sections_only)
    (citing, target) = (append(ann, bill), append(ann, bill))
    replies = simulate(only: [], () => tasks.map_index(2, at => {
      if at == 0 {
        write(ann, bill, citing, "en", [cite([target])])
      } else {
        ann.delete("{bill}/provisions/{target}")
      }
    }))

    expect replies.map(reply => reply.status()).sorted() == [204, 409]
  })
}

fn placement_at(level: Str, spot: Str, other: Str) -> Text {
  json.object().put("level", level).object("at", json.object().put(spot, other)).finish()
}

// A drafter, the path of their bill, and its provisions' ids by the names in `bill_with_parts`.
data Draft { ann: TestClient, bill: Text, ids: Map<Text, Text> = Map() }

fn Draft.path(self, name: Str) -> Text { "{@bill}/provisions/{@ids[name]}" }

fn Draft.post(self, body: Str) -> Reply { @ann.post("{@bill}/provisions", body) }

fn write_note(client: TestClient, bill: Str, id: Str, language: Str, note: Passage) -> Reply {
  client.put("{bill}/provisions/{id}/note/{language}", json.object().put("note", note).finish())
}

fn Draft.write_note(self, name: Str, language: Str, note: Passage) -> Reply {
  write_note(@ann, @bill, @ids[name], language, note)
}

fn Draft.show(self, name: Str) -> Reply { @ann.get(@path(name)) }

test "drafters can write one provision's two notes and its text at once" with scenarios {
  with_server(() => {
    (ann, bill) = start_bill(sections_only)
    section = "{bill}/provisions/{append(ann, bill)}"
    calls = [
      ("note/en", `{"note":[{"words":"Hives"}]}`),
      ("note/fr", `{"note":[{"words":"Ruches"}]}`),
      ("text/en", Kind.text.body("Bees", "0")),
    ]
    statuses = simulate(only: [], () => tasks.map(calls, ((path, body)) => {
      ann.put("{section}/{path}", body).status()
    }))

    shown = ann.get(section)
    expect statuses == [204, 204, 204] and shown.text_at("rendered.en") == "Bees"
    expect shown.json_at("rendered_note") == `{"en":"Hives","fr":"Ruches"}`
  })
}

test "when one drafter's note cites what another removes, only one succeeds" with scenarios {
  with_server(() => {
    (ann, bill) = start_bill(sections_only)
    (citing, target) = (append(ann, bill), append(ann, bill))
    replies = simulate(only: [], () => tasks.map_index(2, at => {
      if at == 0 {
        write_note(ann, bill, citing, "en", [cite([target])])
      } else {
        ann.delete("{bill}/provisions/{target}")
      }
    }))

    expect replies.map(reply => reply.status()).sorted() == [204, 409]
  })
}

// Section 1, with subsections a, b and c.
fn draft_with_subsections() -> Draft {
  (ann, bill) = start_bill()
  var draft = Draft { ann, bill }
  draft.ids["1"] = append(ann, bill)
  for name in ["a", "b", "c"] { draft.ids[name] = insert(ann, bill, "under", draft.ids["1"]) }
  draft
}

test "each language's note has its own revision, apart from its text's" with scenarios {
  with_server(() => {
    draft = draft_with_subsections()
    (ann, path) = (draft.ann, draft.path("a"))
    expect draft.show("a").json_at("note_revision") == `{"en":0,"fr":0}`
    expect ann.put("{path}/note/fr", Kind.note.body("Un", "0")).status() == 204
    expect is_conflict(ann.put("{path}/note/fr", Kind.note.body("Deux", "0")), "stale")
    expect draft.show("a").text_at("rendered_note.fr") == "Un"
    expect ann.put("{path}/note/en", Kind.note.body("One", "0")).status() == 204
    expect draft.write_note("a", "fr", []).status() == 204
    expect ann.put("{path}/text/en", Kind.text.body("Bees", "0")).status() == 204

    kill()
    start([])
    expect draft.show("a").json_at("note_revision") == `{"en":1,"fr":2}`
    expect draft.show("a").json_at("revision") == `{"en":1,"fr":0}`
    listed = ann.get("{draft.bill}/provisions")
    expect listed.json_at("provisions.1.note_revision") == `{"en":1,"fr":2}`

    part = "{draft.bill}/provisions/{draft.post(`{"level":"part"}`).text_at("id")}"
    expect is_conflict(ann.put("{part}/note/en", Kind.note.body("Hives", "7")), "wrong_level")
  })
}

// The next two tests find each route by themselves. If one of them can't make a request work, send
// that route one here.
fn set_up_office(name: Str) -> Customer {
  admin = log_in("admin")
  _ = admin.put("/schemes/{name}", federal_json)
  _ = add_drafter(admin, name)
  former_id = add_drafter(admin, "{name}-former")
  (drafter, former) = (log_in(name), log_in("{name}-former"))
  _ = admin.delete("/drafters/{former_id}")
  created = drafter.post("/bills", new_bill.replace("federal", name).replace("Bees", name))
  bill = "/bills/{created.text_at("id")}"
  section = append(drafter, bill)
  _ = insert(drafter, bill, "under", section)
  other = insert(drafter, bill, "before", section)
  _ = drafter.post("{bill}/provisions/{other}/move", placement_at("section", "after", section))
  _ = write(drafter, bill, other, "en", [:words(name), cite([section], "or")])
  _ = write_note(drafter, bill, other, "en", [:words(name), cite([section], "or")])
  part = drafter.post("{bill}/provisions", `{"level":"part"}`).text_at("id")
  division = drafter.post("{bill}/provisions", placement_at("division", "under", part))
  _ = insert(drafter, bill, "under", division.text_at("id"))
  Customer {
    people: [drafter],
    staff: [admin],
    staff_only: [
      "/drafters/*",
      "PUT /schemes/:name",
      "POST /bills/:bill_id/freeze",
      "DELETE /bills/:bill_id",
    ],
    refused: [(former, "/* except /login /healthz")],
  }
}

// The office shares everything, so this is about strangers, former drafters and the two roles.
test "each route refuses those who may not use it" with scenarios {
  set_time_limit(5m)
  access_test.run(with_server, set_up_office, [:shared("/*")])
}

test "no sequence of requests breaks a rule" (seed: request_search.Seed) with scenarios {
  set_time_limit(120s)
  request_search.run(with_server, seed, set_up_office)
}
