// These tests run the real server on a simulated network, disk and clock.
import json
import tasks
import server/access_test { Customer }
import server/request_search
import server/scenarios { Reply, TestClient, anonymous, as_user, kill, start }
import ./language { Language }
import ./passage { Passage, Piece }
import ./samples { cite, federal, federal_json, federal_with_groups }
import ./scenes/office {
  Kind, add_drafter, is_conflict, log_in, new_bill, sections_and_parts, sections_only, with_server,
}

// Sets up a scheme, and returns a drafter and the path of an empty bill.
fn start_bill(scheme: Str = federal_json) -> (TestClient, Text) {
  admin = log_in("admin")
  _ = admin.put("/schemes/federal", scheme)
  _ = add_drafter(admin, "ann")
  ann = log_in("ann")
  id = ann.post("/bills", new_bill).text_at("id")
  (ann, "/bills/{id}")
}

// Returns the new provision's id. `spot` is "before", "after" or "under".
fn insert(client: TestClient, bill: Str, spot: Str, other: Str) -> Text {
  client.post("{bill}/provisions", placement(spot, other)).text_at("id")
}

fn placement(spot: Str, other: Str) -> Text {
  json.object().object("at", json.object().put(spot, other)).finish()
}

fn append(client: TestClient, bill: Str) -> Text {
  client.post("{bill}/provisions", "\{}").text_at("id")
}

// Each provision's number in English, in reading order.
fn numbers(client: TestClient, bill: Str) -> List<Text> {
  listed = client.get("{bill}/provisions")
  List.filled_by(
    listed.int_at("provisions.size"),
    at => listed.text_at("provisions.{at}.number.en"),
  )
}

fn freeze(bill: Str) {
  expect log_in("admin").post("{bill}/freeze", "").status() == 204
}

fn write(client: TestClient, bill: Str, id: Str, language: Str, text: Passage) -> Reply {
  client.put("{bill}/provisions/{id}/text/{language}", json.object().put("text", text).finish())
}

test "a provision is flagged for as long as its languages cite different targets" with scenarios {
  with_server(() => {
    (ann, bill) = start_bill()
    (first, second, third) = (append(ann, bill), append(ann, bill), append(ann, bill))
    expect write(ann, bill, third, "de", []).status() == 404
    expect write(ann, bill, third, "en", [cite([first])]).status() == 204
    _ = write(ann, bill, third, "fr", [cite([second])])

    flags = ann.get("{bill}/flags")
    expect flags.int_at("flags.size") == 1 and flags.text_at("flags.0.id") == third
    expect flags.text_at("flags.0.mismatch.only_en.0") == first
    expect ann.get("{bill}/provisions/{third}").text_at("mismatch.only_fr.0") == second
    expect ann.get("{bill}/provisions/{first}").text_at("cited_by.0") == third

    _ = write(ann, bill, third, "fr", [cite([first])])
    expect ann.get("{bill}/flags").int_at("flags.size") == 0
    expect ann.get("{bill}/provisions/{third}").json_at("mismatch") == "null"
  })
}

test "both texts follow a move, a freeze, a restart and a new wording" with scenarios {
  with_server(() => {
    (ann, bill) = start_bill()
    ids = [append(ann, bill), append(ann, bill), append(ann, bill), append(ann, bill)]
    _ = write(ann, bill, ids[3], "en", [:words("Subject to "), cite(copy ids[..3])])
    _ = write(ann, bill, ids[3], "fr", [:words("Sous réserve "), cite(copy ids[..3], "du")])
    expect ann.get("{bill}/text/en").body == "Bees Act\n\n1\n2\n3\n4 Subject to sections 1 to 3\n"

    _ = ann.post("{bill}/provisions/{ids[3]}/move", placement("before", ids[0]))
    expect ann.get("{bill}/provisions/{ids[3]}").json_at("rendered")
      == `{"en":"Subject to sections 2 to 4","fr":"Sous réserve des articles 2 à 4"}`

    freeze(bill)
    _ = insert(ann, bill, "after", ids[0])
    kill()
    start([])
    reworded = federal_json.replace(`" et "`, `" ainsi que "`)
    expect log_in("admin").put("/schemes/federal", reworded).status() == 200
    expect ann.get("{bill}/text/fr").body
      == "Loi sur les abeilles\n\n1 Sous réserve des articles 2, 3 ainsi que 4\n2\n2.1\n3\n4\n"
  })
}

// After U+202E, a browser shows "section 12" as "21 noitces". U+009B gives a terminal a command.
test "no line break, control character or change of direction gets into a text or a title"
    with scenarios {
  with_server(() => {
    (ann, bill) = start_bill()
    id = append(ann, bill)
    for escape in `\n \r \u0085 \u2028 \u2029 \u202e \u2067 \u200f \u007f \u009b`.words() {
      text = `{"text":[{"words":"BREAK2 Forged"}]}`.replace("BREAK", escape)
      expect ann.put("{bill}/provisions/{id}/text/en", text).status() == 400
      expect ann.put("{bill}/title", `{"en":"Act","fr":"BREAK"}`.replace("BREAK", escape)).status()
        == 400
      expect ann.post("/bills", new_bill.replace("Bees", escape)).status() == 400
    }

    typeset = "«\u{a0}Œuvre\u{202f}» — l’api\u{ad}culture, 7.\u{200d}1, ᐃᓄᒃᑎᑐᑦ"
    expect write(ann, bill, id, "fr", [:words(typeset)]).status() == 204
  })
}

test "a citation can't reach into another bill" with scenarios {
  with_server(() => {
    (ann, bill) = start_bill()
    elsewhere = append(ann, "/bills/{ann.post("/bills", new_bill).text_at("id")}")
    refused = write(ann, bill, append(ann, bill), "en", [cite([elsewhere])])
    expect refused.status() == 409 and refused.text_at("error") == "unknown_provision"
  })
}

test "the English and the French drafter can write one provision at once" with scenarios {
  with_server(() => {
    (ann, bill) = start_bill(sections_only)
    id = append(ann, bill)
    _ = simulate(only: [], () => tasks.map(["en", "fr"], language => {
      write(ann, bill, id, language, [:words(language)])
    }))

    expect ann.get("{bill}/provisions/{id}").json_at("text")
      == `{"en":[{"words":"en"}],"fr":[{"words":"fr"}]}`
  })
}

fn Kind.passage_in(self, shown: Reply, language: Str) -> Passage {
  json.decode<Passage>(shown.json_at("{@name}.{language}"))
}

// Adds words to the passage that a drafter was shown, and saves that with the revision that they
// read.
fn correct(
  client: TestClient,
  bill: Str,
  shown: Reply,
  kind: Kind,
  language: Str,
  words: Text,
) -> Reply {
  body = json.object()
    .put(kind.name, kind.passage_in(shown, language) + [Piece.words(words)])
    .put("revision", shown.int_at("{kind.revision}.{language}"))
  client.put("{bill}/provisions/{shown.text_at("id")}/{kind.name}/{language}", body.finish())
}

test "a correction doesn't erase one that its writer hadn't seen" with scenarios {
  kind = each(Kind.all)
  with_server(() => {
    (ann, bill) = start_bill()
    (admin, section) = (log_in("admin"), "{bill}/provisions/{append(ann, bill)}")
    (read_by_ann, read_by_admin) = (ann.get(section), admin.get(section))
    expect correct(ann, bill, read_by_ann, kind, "fr", "Abeilles").status() == 204
    second = correct(admin, bill, read_by_admin, kind, "fr", " et guêpes")
    expect ann.get(section).text_at("{kind.rendered}.fr") == "Abeilles"
    expect second.status() == 409 and second.text_at("error") == "stale"

    expect correct(admin, bill, admin.get(section), kind, "fr", " et guêpes").status() == 204
    expect ann.get(section).text_at("{kind.rendered}.fr") == "Abeilles et guêpes"
  })
}

// `revision` is JSON.
fn Kind.body(self, words: Str, revision: Str) -> Text {
  `{"KIND":[{"words":"WORDS"}],"revision":REVISION}`
    .replace("KIND", @name)
    .replace("WORDS", words)
    .replace("REVISION", revision)
}

test "each language has its own revision, which only a saved text changes" with scenarios {
  with_server(() => {
    (ann, bill) = start_bill()
    (first, second) = (append(ann, bill), append(ann, bill))
    section = "{bill}/provisions/{second}"
    expect ann.get(section).json_at("revision") == `{"en":0,"fr":0}`
    expect ann.put("{section}/text/fr", Kind.text.body("Abeilles", "0")).status() == 204
    refused = ann.put("{section}/text/fr", Kind.text.body("Guêpes", "0"))
    expect refused.status() == 409 and refused.text_at("error") == "stale"
    expect ann.get(section).text_at("rendered.fr") == "Abeilles"
    expect ann.put("{section}/text/en", Kind.text.body("Bees", "0")).status() == 204
    expect write(ann, bill, second, "fr", [:words("Abeilles")]).status() == 204
    expect ann.get(section).json_at("revision") == `{"en":1,"fr":2}`

    expect ann.post("{section}/move", placement("before", first)).status() == 204
    kill()
    start([])
    expect ann.get(section).json_at("revision") == `{"en":1,"fr":2}`
    expect ann.get("{bill}/provisions").json_at("provisions.0.revision") == `{"en":1,"fr":2}`
  })
}

test "a passage that's sent again isn't stale, and any revision but the present one is refused"
    with scenarios {
  kind = each(Kind.all)
  with_server(() => {
    (ann, bill) = start_bill()
    id = append(ann, bill)
    (section, keyed) = ("{bill}/provisions/{id}", ann.with_header("idempotency-key", "key"))
    for _ in 0..2 {
      expect keyed.put("{section}/{kind.name}/en", kind.body("Bees", "0")).status() == 204
    }

    for revision in ["5", "0", "-1"] {
      refused = ann.put("{section}/{kind.name}/en", kind.body("Wasps", revision))
      expect refused.status() == 409 and refused.text_at("error") == "stale"
    }

    for revision in [`"1"`, "1.5", "null"] {
      expect ann.put("{section}/{kind.name}/en", kind.body("Wasps", revision)).status() == 400
    }

    expect ann.get(section).json_at(kind.revision) == `{"en":1,"fr":0}`

    // A citation's style can be null, though a revision can't.
    cited = `{"KIND":[{"cite":{"targets":["ID"],"style":null}}],"revision":1}`
      .replace("KIND", kind.name)
      .replace("ID", id)
    expect ann.put("{section}/{kind.name}/en", cited).status() == 204
  })
}

// `copy_of` picks one of the copies of the provision that have been read so far, however old.
type Action = look | correct(Language, copy_of: u8) | move | restart
type Actions = List<Action> where it.size <= 12

test "a correction is saved just if its writer has seen all the others" (actions: Actions)
    with scenarios {
  set_time_limit(120s)
  kind = each(Kind.all)
  with_server(() => {
    (ann, bill) = start_bill(sections_only)
    (section, _) = ("{bill}/provisions/{append(ann, bill)}", append(ann, bill))
    var copies: List<Reply> = [ann.get(section)], saved = passage.blank
    for at, action in actions {
      match action {
        :look => copies.push(ann.get(section))
        :correct(language, copy_of) => {
          shown = copies[Int(copy_of) % copies.size]
          is_current = kind.passage_in(shown, language.name) == saved.get(language)
          if correct(ann, bill, shown, kind, language.name, "{at}").status() == 204 {
            saved.get(language).push(:words("{at}"))
          } else {
            expect not is_current
          }
        }
        :move => expect ann.post("{section}/move", "\{}").status() == 204
        :restart => {
          kill()
          start([])
        }
      }

      expect ann.get(section).json_at(kind.name) == json.encode(saved)
    }
  })
}

test "whatever fails, of several corrections to one copy that are sent at once, only one is saved"
    with scenarios {
  kind = each(Kind.all)
  with_server(() => {
    (ann, bill) = start_bill(sections_only)
    section = "{bill}/provisions/{append(ann, bill)}"
    shown = ann.get(section)
    replies =
      simulate(() => tasks.map_index(3, at => correct(ann, bill, shown, kind, "fr", "{at}")))
    kept = ann.get(section).text_at("{kind.rendered}.fr")
    for at, reply in replies {
      if reply.end is :status(204) { expect kept == "{at}" }
      if reply.end is :status(409) { expect kept != "{at}" and kept != "" }
    }

    // A failure may have stopped all three, and only then is the copy still current.
    expect correct(ann, bill, shown, kind, "fr", "3").status() == if kept == "" { 204 } else { 409 }
    expect ann.get(section).int_at("{kind.revision}.fr") == 1
  })
}

test "when one drafter cites what another removes, only one succeeds" with scenarios {
  with_server(() => {
    (ann, bill) = start_bill(sections_only)
    (citing, target) = (append(ann, bill), append(ann, bill))
    replies = simulate(only: [], () => tasks.map_index(2, at => {
      if at == 0 {
        write(ann, bill, citing, "en", [cite([target])])
      } else {
        ann.delete("{bill}/provisions/{target}")
      }
    }))

    expect replies.map(reply => reply.status()).sorted() == [204, 409]
  })
}

fn placement_at(level: Str, spot: Str, other: Str) -> Text {
  json.object().put("level", level).object("at", json.object().put(spot, other)).finish()
}

// A drafter, the path of their bill, and its provisions' ids by the names in `bill_with_parts`.
data Draft { ann: TestClient, bill: Text, ids: Map<Text, Text> = Map() }

fn Draft.path(self, name: Str) -> Text { "{@bill}/provisions/{@ids[name]}" }

fn Draft.post(self, body: Str) -> Reply { @ann.post("{@bill}/provisions", body) }

fn Draft.text(self, language: Str) -> Text { @ann.get("{@bill}/text/{language}").body }

// Returns the new provision's English label.
fn Draft.insert(self, spot: Str, name: Str) -> Text {
  @post(placement(spot, @ids[name])).text_at("label.en")
}

// Gives a provision an English text of these citations, each of which is a list of names.
fn Draft.cite(self, citing: Str, citations: [Str]) -> Reply {
  text = citations.flat_map(names => [cite(names.words().map(name => @ids[name])), :words(";")])
  write(@ann, @bill, @ids[citing], "en", text)
}

fn draft_with_parts() -> Draft {
  (ann, bill) = start_bill()
  var draft = Draft { ann, bill }
  draft.ids["1"] = append(ann, bill)
  for name in ["p1", "p2", "p3"] {
    draft.ids[name] = draft.post(`{"level":"part"}`).text_at("id")
  }

  for step in "2:p1 d1:p1 3:d1 4:d1 d2:p1 5:d2 d3:p2 6:d3 7:p3 7.1:7".words() {
    [name, parent] = step.split(':').list() else panic("a step has two names")
    draft.ids[name] = if name.starts_with("d") {
      draft.post(placement_at("division", "under", draft.ids[parent])).text_at("id")
    } else {
      insert(ann, bill, "under", draft.ids[parent])
    }
  }

  _ = write(ann, bill, draft.ids["p1"], "en", [:words("Hives")])
  draft
}

test "a bill with Parts is shown in reading order, and a group's number has its words"
    with scenarios {
  with_server(() => {
    draft = draft_with_parts()
    expect draft.text("en")
      == "Bees Act\n\n1\n\nPART 1 Hives\n2\n\nDIVISION 1\n3\n4\n\nDIVISION 2\n5\n"
        + "\nPART 2\n\nDIVISION 1\n6\n\nPART 3\n7\n  (1)\n"
    expect draft.text("fr").contains("\n\nPARTIE 2\n\nSECTION 1\n6\n")

    (section, part) = (draft.ann.get(draft.path("6")), draft.ann.get(draft.path("p2")))
    expect section.text_at("parent") == draft.ids["d3"] and section.text_at("number.en") == "6"
    expect part.json_at("parent") == "null" and part.text_at("level") == "part"

    division = draft.post(placement_at("division", "under", draft.ids["p2"]))
    expect division.json_at("label") == `{"en":"DIVISION 2","fr":"SECTION 2"}`
    expect draft.ann.get("{draft.bill}/provisions/{division.text_at("id")}").json_at("number")
      == `{"en":"PART 2 DIVISION 2","fr":"PARTIE 2 SECTION 2"}`
  })
}

test "citations follow a Part that's moved" with scenarios {
  with_server(() => {
    draft = draft_with_parts()
    expect is_conflict(draft.cite("7.1", [each("p2 1", "p2 d1")]), "mixed_targets")
    expect draft.cite("7.1", ["d2", "2 3 4"]).status() == 204
    moved = draft.ann.post("{draft.path("p3")}/move", placement("before", draft.ids["p1"]))
    expect moved.status() == 204
    expect draft.text("en").contains("PART 1\n2\n  (1) Division 2 of Part 2;sections 3 to 5;\n")
  })
}

test "a frozen bill's Parts and sections get in-between numbers, which outlast a restart"
    with scenarios {
  with_server(() => {
    draft = draft_with_parts()
    _ = draft.cite("7.1", ["4 5 6"])
    freeze(draft.bill)
    expect draft.insert("under", "d2") == "5.1" and draft.insert("before", "6") == "5.2"
    part = draft.post(placement_at("part", "after", draft.ids["p1"]))
    expect part.text_at("label.en") == "PART 1.1"
    expect draft.post(placement("under", part.text_at("id"))).text_at("label.en") == "5.11"
    expect draft.insert("under", "p3") == "8"

    english = draft.text("en")
    expect english.ends_with(
      "5\n5.1\n\nPART 1.1\n5.11\n\nPART 2\n\nDIVISION 1\n5.2\n6\n\nPART 3\n7\n  (1) sections 4, 5 and 6;\n8\n"
    )

    kill()
    start([])
    expect draft.text("en") == english
  })
}

test "a Part is repealed with all that's in it, once nothing outside cites that" with scenarios {
  with_server(() => {
    draft = draft_with_parts()
    _ = draft.cite("7.1", ["6"])
    freeze(draft.bill)
    expect is_conflict(draft.ann.delete(draft.path("p2")), "cited")
    _ = draft.cite("7.1", [])
    expect draft.ann.delete(draft.path("p2")).status() == 204
    expect draft.text("en").contains("\nPART 2 [Repealed]\n\nDIVISION 1 [Repealed]\n6 [Repealed]\n")
    expect draft.insert("under", "d2") == "5.1" and draft.insert("before", "7") == "6.1"
    expect is_conflict(draft.post(placement("under", draft.ids["p2"])), "repealed")
  })
}

test "an edit at the wrong level changes nothing, and a heading is flagged like any text"
    with scenarios {
  with_server(() => {
    draft = draft_with_parts()
    (ann, ids) = (draft.ann, draft.ids)
    listed = ann.get("{draft.bill}/provisions").body
    for refused in [
      draft.post(`{}`),
      draft.post(placement("after", ids["p1"])),
      draft.post(`{"level":"division"}`),
      draft.post(placement_at("division", "before", ids["2"])),
      ann.post("{draft.path("p2")}/move", placement("under", ids["1"])),
      ann.post("{draft.path("2")}/move", placement_at("division", "under", ids["p3"])),
    ] {
      expect is_conflict(refused, "wrong_level")
    }

    expect ann.get("{draft.bill}/provisions").body == listed
    _ = draft.cite("d2", ["1"])
    flags = ann.get("{draft.bill}/flags")
    expect flags.int_at("flags.size") == 1
    expect flags.text_at("flags.0.number.en") == "PART 1 DIVISION 2"
  })
}

test "drafters who add sections to different Parts at once get numbers that rise" with scenarios {
  with_server(() => {
    (ann, bill) = start_bill(sections_and_parts)
    parts = List.filled_by(3, _ => ann.post("{bill}/provisions", `{"level":"part"}`).text_at("id"))
    freeze(bill)
    _ = simulate(only: [], () => tasks.map(parts, part => insert(ann, bill, "under", part)))
    [_, first, _, second, _, third] = numbers(ann, bill) else panic("each Part has one section")
    values = [first, second, third].map(number => number.to_float() else panic("it's a section's"))
    expect values[0] < values[1] < values[2]
  })
}

fn write_note(client: TestClient, bill: Str, id: Str, language: Str, note: Passage) -> Reply {
  client.put("{bill}/provisions/{id}/note/{language}", json.object().put("note", note).finish())
}

fn Draft.write_note(self, name: Str, language: Str, note: Passage) -> Reply {
  write_note(@ann, @bill, @ids[name], language, note)
}

fn Draft.show(self, name: Str) -> Reply { @ann.get(@path(name)) }

// Section 1, section 2 with subsections 2.1 and 2.2, and then Part p1, which holds section 3.
fn draft_with_notes() -> Draft {
  (ann, bill) = start_bill()
  var draft = Draft { ann, bill }
  for name in ["1", "2"] { draft.ids[name] = append(ann, bill) }
  for name in ["2.1", "2.2"] { draft.ids[name] = insert(ann, bill, "under", draft.ids["2"]) }
  draft.ids["p1"] = draft.post(`{"level":"part"}`).text_at("id")
  draft.ids["3"] = insert(ann, bill, "under", draft.ids["p1"])
  _ = write(ann, bill, draft.ids["1"], "en", [:words("This Act is the Bees Act.")])

  exception: Passage = [:words("Exception — "), cite([draft.ids["2.1"]])]
  for reply in [
    draft.write_note("1", "en", [:words("Short title")]),
    draft.write_note("1", "fr", [:words("Titre abrégé")]),
    draft.write_note("2.2", "en", exception),
    draft.write_note("2.2", "fr", exception),
    draft.write_note("3", "en", [:words("Hives")]),
  ] {
    expect reply.status() == 204
  }

  draft
}

test "a provision shows its note apart from its text" with scenarios {
  with_server(() => {
    draft = draft_with_notes()
    (first, second) = (draft.show("1"), draft.show("2"))
    expect first.json_at("note.en") == `[{"words":"Short title"}]`
    expect first.json_at("rendered_note") == `{"en":"Short title","fr":"Titre abrégé"}`
    expect first.text_at("rendered.en") == "This Act is the Bees Act."
    expect first.json_at("revision") == `{"en":1,"fr":0}`
    expect second.json_at("note") == `{"en":[],"fr":[]}`
    expect second.json_at("rendered_note") == `{"en":"","fr":""}`
  })
}

test "a note is printed above its provision, unless it's empty" with scenarios {
  with_server(() => {
    draft = draft_with_notes()
    english = """
      Bees Act

      [Short title]
      1 This Act is the Bees Act.
      2
        (1)
        [Exception — subsection (1)]
        (2)

      PART 1
      [Hives]
      3

      """
    french = """
      Loi sur les abeilles

      [Titre abrégé]
      1
      2
        (1)
        [Exception — le paragraphe (1)]
        (2)

      PARTIE 1
      3

      """
    expect draft.text("en") == english and draft.text("fr") == french

    expect draft.write_note("1", "en", []).status() == 204
    expect draft.write_note("3", "en", [:words("")]).status() == 204
    expect draft.text("en") == english.replace("[Short title]\n", "").replace("[Hives]\n", "")
    expect draft.text("fr") == french
  })
}

test "a frozen bill's note can change until a repeal erases it, and both outlast a restart"
    with scenarios {
  with_server(() => {
    draft = draft_with_notes()
    freeze(draft.bill)
    expect draft.write_note("3", "en", [:words("Apiaries")]).status() == 204
    expect draft.ann.delete(draft.path("1")).status() == 204
    if each(false, true) {
      kill()
      start([])
    }

    expect draft.text("en").starts_with("Bees Act\n\n1 [Repealed]\n2\n")
    expect draft.text("en").ends_with("PART 1\n[Apiaries]\n3\n")
    expect draft.show("1").json_at("note") == `{"en":[],"fr":[]}`
    expect draft.show("1").json_at("rendered_note") == `{"en":"","fr":""}`
    expect is_conflict(draft.write_note("1", "en", [:words("Short title")]), "repealed")
  })
}

test "a note moves with its provision, and its citations follow the numbers" with scenarios {
  with_server(() => {
    draft = draft_with_notes()
    _ = draft.insert("before", "2.1")
    expect draft.show("2.2").text_at("number.en") == "2(3)"
    expect draft.show("2.2").text_at("rendered_note.en") == "Exception — subsection (2)"

    _ = draft.ann.post("{draft.path("2.2")}/move", placement("under", draft.ids["3"]))
    expect draft.show("2.2").text_at("number.en") == "3(1)"
    expect draft.show("2.2").json_at("rendered_note")
      == `{"en":"Exception — subsection 2(2)","fr":"Exception — le paragraphe 2(2)"}`
  })
}

test "a note that's refused changes nothing" with scenarios {
  with_server(() => {
    draft = draft_with_notes()
    (ann, path) = (draft.ann, "{draft.path("2")}/note/en")
    listed = ann.get("{draft.bill}/provisions").body
    expect is_conflict(draft.write_note("p1", "en", [:words("Hives")]), "wrong_level")
    for body in [
      `{"note":[{"words":"Bees\n2 Forged"}]}`,
      `{"note":[{"words":"Bees\u20282 Forged"}]}`,
      `{"note":[{"words":"Bees"}],"revision":null}`,
      `{}`,
    ] {
      expect ann.put(path, body).status() == 400
    }

    unknown = draft.write_note("2", "en", [cite([draft.ids["1"]], "du")])
    expect unknown.status() == 400 and unknown.text_at("error") == "unknown_style"
    expect draft.write_note("2", "de", []).status() == 404
    expect anonymous().put(path, `{"note":[{"words":"Bees"}]}`).status() == 401
    expect ann.get("{draft.bill}/provisions").body == listed
  })
}

test "a note's citation keeps its target in the bill, and is flagged if the other language lacks it"
    with scenarios {
  with_server(() => {
    draft = draft_with_notes()
    expect draft.ann.get("{draft.bill}/flags").int_at("flags.size") == 0
    _ = draft.write_note("2.2", "fr", [])
    expect draft.ann.get("{draft.bill}/flags").text_at("flags.0.id") == draft.ids["2.2"]
    expect draft.show("2.2").text_at("mismatch.only_en.0") == draft.ids["2.1"]

    kill()
    start([])
    expect draft.show("2.1").text_at("cited_by.0") == draft.ids["2.2"]
    expect is_conflict(draft.ann.delete(draft.path("2.1")), "cited")
  })
}

test "drafters can write one provision's two notes and its text at once" with scenarios {
  with_server(() => {
    (ann, bill) = start_bill(sections_only)
    section = "{bill}/provisions/{append(ann, bill)}"
    calls = [
      ("note/en", `{"note":[{"words":"Hives"}]}`),
      ("note/fr", `{"note":[{"words":"Ruches"}]}`),
      ("text/en", Kind.text.body("Bees", "0")),
    ]
    statuses = simulate(only: [], () => tasks.map(calls, ((path, body)) => {
      ann.put("{section}/{path}", body).status()
    }))

    shown = ann.get(section)
    expect statuses == [204, 204, 204] and shown.text_at("rendered.en") == "Bees"
    expect shown.json_at("rendered_note") == `{"en":"Hives","fr":"Ruches"}`
  })
}

test "when one drafter's note cites what another removes, only one succeeds" with scenarios {
  with_server(() => {
    (ann, bill) = start_bill(sections_only)
    (citing, target) = (append(ann, bill), append(ann, bill))
    replies = simulate(only: [], () => tasks.map_index(2, at => {
      if at == 0 {
        write_note(ann, bill, citing, "en", [cite([target])])
      } else {
        ann.delete("{bill}/provisions/{target}")
      }
    }))

    expect replies.map(reply => reply.status()).sorted() == [204, 409]
  })
}

// Section 1, with subsections a, b and c.
fn draft_with_subsections() -> Draft {
  (ann, bill) = start_bill()
  var draft = Draft { ann, bill }
  draft.ids["1"] = append(ann, bill)
  for name in ["a", "b", "c"] { draft.ids[name] = insert(ann, bill, "under", draft.ids["1"]) }
  draft
}

fn Draft.ids_of(self, names: Str) -> List<Text> { names.words().map(name => @ids[name]) }

// Has subsection c cite these names in one of its passages, such as "note/fr".
fn Draft.cite_in(self, passage_path: Str, names: Str) {
  written: Passage = if names.is_empty() { [] } else { [cite(@ids_of(names))] }
  body = json.object().put(passage_path.cut('/').0, written).finish()
  expect @ann.put("{@path("c")}/{passage_path}", body).status() == 204
}

// Expects subsection c to be the one provision in `flags`, and to show the same mismatch itself.
fn Draft.expect_flag(self, only_en: Str, only_fr: Str) {
  mismatch = json.object().put("only_en", @ids_of(only_en)).put("only_fr", @ids_of(only_fr))
  (flags, expected) = (@ann.get("{@bill}/flags"), mismatch.finish())
  expect flags.int_at("flags.size") == 1 and flags.text_at("flags.0.id") == @ids["c"]
  expect flags.json_at("flags.0.mismatch") == expected
  expect @show("c").json_at("mismatch") == expected
}

test "notes don't hide that the two texts cite different targets" with scenarios {
  with_server(() => {
    draft = draft_with_subsections()
    draft.cite_in("text/en", "a")
    draft.cite_in("text/fr", "b")
    for note in ["note/en", "note/fr"] { draft.cite_in(note, "a b") }
    draft.expect_flag(only_en: "a", only_fr: "b")

    draft.cite_in("text/fr", "")
    draft.expect_flag(only_en: "a", only_fr: "")

    draft.cite_in("text/fr", "a")
    expect draft.ann.get("{draft.bill}/flags").int_at("flags.size") == 0
    expect draft.show("c").json_at("mismatch") == "null"
  })
}

test "texts don't hide that the two notes cite different targets" with scenarios {
  with_server(() => {
    draft = draft_with_subsections()
    for passage_path in ["text/en", "text/fr", "note/en"] { draft.cite_in(passage_path, "a") }
    draft.expect_flag(only_en: "a", only_fr: "")

    draft.cite_in("text/fr", "")
    draft.expect_flag(only_en: "a", only_fr: "")

    draft.cite_in("note/en", "b")
    draft.cite_in("text/fr", "b")
    draft.cite_in("note/fr", "a")
    draft.expect_flag(only_en: "a b", only_fr: "b a")
  })
}

test "each language's note has its own revision, apart from its text's" with scenarios {
  with_server(() => {
    draft = draft_with_subsections()
    (ann, path) = (draft.ann, draft.path("a"))
    expect draft.show("a").json_at("note_revision") == `{"en":0,"fr":0}`
    expect ann.put("{path}/note/fr", Kind.note.body("Un", "0")).status() == 204
    expect is_conflict(ann.put("{path}/note/fr", Kind.note.body("Deux", "0")), "stale")
    expect draft.show("a").text_at("rendered_note.fr") == "Un"
    expect ann.put("{path}/note/en", Kind.note.body("One", "0")).status() == 204
    expect draft.write_note("a", "fr", []).status() == 204
    expect ann.put("{path}/text/en", Kind.text.body("Bees", "0")).status() == 204

    kill()
    start([])
    expect draft.show("a").json_at("note_revision") == `{"en":1,"fr":2}`
    expect draft.show("a").json_at("revision") == `{"en":1,"fr":0}`
    listed = ann.get("{draft.bill}/provisions")
    expect listed.json_at("provisions.1.note_revision") == `{"en":1,"fr":2}`

    part = "{draft.bill}/provisions/{draft.post(`{"level":"part"}`).text_at("id")}"
    expect is_conflict(ann.put("{part}/note/en", Kind.note.body("Hives", "7")), "wrong_level")
  })
}

// The next two tests find each route by themselves. If one of them can't make a request work, send
// that route one here.
fn set_up_office(name: Str) -> Customer {
  admin = log_in("admin")
  _ = admin.put("/schemes/{name}", federal_json)
  _ = add_drafter(admin, name)
  former_id = add_drafter(admin, "{name}-former")
  (drafter, former) = (log_in(name), log_in("{name}-former"))
  _ = admin.delete("/drafters/{former_id}")
  created = drafter.post("/bills", new_bill.replace("federal", name).replace("Bees", name))
  bill = "/bills/{created.text_at("id")}"
  section = append(drafter, bill)
  _ = insert(drafter, bill, "under", section)
  other = insert(drafter, bill, "before", section)
  _ = drafter.post("{bill}/provisions/{other}/move", placement_at("section", "after", section))
  _ = write(drafter, bill, other, "en", [:words(name), cite([section], "or")])
  _ = write_note(drafter, bill, other, "en", [:words(name), cite([section], "or")])
  part = drafter.post("{bill}/provisions", `{"level":"part"}`).text_at("id")
  division = drafter.post("{bill}/provisions", placement_at("division", "under", part))
  _ = insert(drafter, bill, "under", division.text_at("id"))
  Customer {
    people: [drafter],
    staff: [admin],
    staff_only: [
      "/drafters/*",
      "PUT /schemes/:name",
      "POST /bills/:bill_id/freeze",
      "DELETE /bills/:bill_id",
    ],
    refused: [(former, "/* except /login /healthz")],
  }
}

// The office shares everything, so this is about strangers, former drafters and the two roles.
test "each route refuses those who may not use it" with scenarios {
  set_time_limit(5m)
  access_test.run(with_server, set_up_office, [:shared("/*")])
}

test "no sequence of requests breaks a rule" (seed: request_search.Seed) with scenarios {
  set_time_limit(120s)
  request_search.run(with_server, seed, set_up_office)
}
