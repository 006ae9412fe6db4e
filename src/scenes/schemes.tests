// Defining a scheme, and what can change in one that bills use.
import json
import tasks
import server/scenarios { TestClient, anonymous }
import ../language { Language }
import ../samples { federal, federal_json, federal_with_groups }
import ../style { Style }
import ./office {
  Draft, is_conflict, kill_and_restart, log_in, new_bill, sections_and_parts, start_draft,
  with_server,
}

with scenarios

test "the administrator defines a scheme" {
  with_server(() => {
    admin = log_in("admin")
    expect anonymous().put("/schemes/federal", federal_json).status() == 401
    expect admin.put("/schemes/federal", federal_json).status() == 201
    expect admin.put("/schemes/federal", federal_json).status() == 200
    expect admin.put("/schemes/federal", `{"levels":[]}`).status() == 400

    refused = admin.put("/schemes/federal", federal_json.replace(`: "clause"`, `: "section"`))
    expect refused.status() == 400 and refused.text_at("error") == "repeated_level"
    for (range, code) in [
      (`"\n"`, "unprintable"),
      (`"1"`, "digit_in_words"),
      (`"."`, "two_readings"),
    ] {
      misleading = federal_json.replace(`" to "`, range)
      expect admin.put("/schemes/federal", misleading).text_at("error") == code
    }
  })
}

test "a scheme with a misleading `ranged` isn't saved" {
  with_server(() => {
    ann = start_draft().client
    (admin, saved) = (log_in("admin"), ann.get("/schemes/federal").body)
    for phrase in ["1 of paragraphs ", "sections "] {
      var scheme = federal()
      scheme.styles.en[0].nouns["paragraph"].ranged = phrase
      expect admin.put("/schemes/federal", json.encode(scheme)).status() == 400
      expect ann.get("/schemes/federal").body == saved
    }
  })
}

test "a scheme's levels can't change under a bill" {
  with_server(() => {
    _ = start_draft()
    roman = federal_json.replace("arabic", "upper_roman")
    expect is_conflict(log_in("admin").put("/schemes/federal", roman), "conflict")
  })
}

// The federal scheme as offices loaded it before there was `ranged`.
const old_federal: Str = embed "old_federal.json"

test "an office keeps the old federal wording until it loads the new" {
  with_server(() => {
    var draft = start_draft(old_federal)
    draft.add("1 2 3 4")
    _ = draft.write("4", :text, :en, [draft.citation("1 2 3", "or")])
    expect draft.show("4").text_at("rendered.en") == "sections 1 to 3"

    admin = log_in("admin")
    expect admin.put("/schemes/federal", federal_json).status() == 200
    expect draft.show("4").text_at("rendered.en") == "any of sections 1 to 3"

    // A scheme in use can have `ranged` reworded, or taken away.
    for (ranged, words) in [
      (`, "ranged": "one of sections "`, "one of sections 1 to 3"),
      ("", "section 1 to 3"),
    ] {
      changed = json.encode(federal()).replace(`,"ranged":"any of sections "`, ranged)
      expect admin.put("/schemes/federal", changed).status() == 200
      expect draft.show("4").text_at("rendered.en") == words
    }
  })
}

test "adding a style doesn't change what a frozen bill already says" {
  with_server(() => {
    var draft = start_draft()
    draft.add("1 2 3")
    _ = draft.write("3", :text, :en, [draft.citation("1 2")])
    draft.freeze()

    (admin, position) = (log_in("admin"), each(0..3))
    var scheme = federal()
    scheme.styles.en.insert(position, Style { ..scheme.styles.en[1], name: "either" })
    status = admin.put("/schemes/federal", json.encode(scheme)).status()
    expect draft.text(:en) == "Bees Act\n\n1\n2\n3 sections 1 and 2\n"
    expect status == if position == 0 { 409 } else { 200 }
  })
}

test "a frozen bill's scheme can gain groups, and can't then lose them" {
  with_server(() => {
    earlier = json.encode(federal_with_groups(0))
    var draft = start_draft(earlier)
    draft.add("1 2 3")
    draft.freeze()
    admin = log_in("admin")
    texts = (draft.text(:en), draft.text(:fr))
    expect admin.put("/schemes/federal", federal_json).status() == 200
    expect (draft.text(:en), draft.text(:fr)) == texts

    part = draft.insert(:end, "part")
    draft.ids["p1"] = part.text_at("id")
    expect part.text_at("label.en") == "PART 1"
    expect draft.insert(:under("p1")).text_at("label.en") == "4"
    expect admin.put("/schemes/federal", earlier).status() == 409
    misleading = federal_json.replace(`"many": "Parts "`, `"many": "sections "`)
    expect admin.put("/schemes/federal", misleading).status() == 400
  })
}

// The federal scheme, with another French word for a Part's label.
fn with_part_word(word: Str) -> Text { federal_json.replace(`"PARTIE"`, json.quote(word)) }

test "a group's label can be corrected until a frozen bill has a group" {
  with_server(() => {
    var frozen = start_draft(with_part_word("PARITE"))
    frozen.add("1")
    frozen.freeze()
    (admin, draft) = (log_in("admin"), Draft(frozen.client))
    expect draft.insert(:end, "part").text_at("label.fr") == "PARITE 1"

    expect admin.put("/schemes/federal", federal_json).status() == 200
    expect draft.text(:fr).ends_with("\nPARTIE 1\n")
    expect admin.put("/schemes/federal", with_part_word("SECTION")).status() == 400
    var roman = federal()
    roman.groups[0].numerals = :upper_roman
    expect is_conflict(admin.put("/schemes/federal", json.encode(roman)), "conflict")

    frozen.add("p1", :end, "part")
    expect is_conflict(admin.put("/schemes/federal", with_part_word("TITRE")), "conflict")
    expect frozen.text(:fr).ends_with("\nPARTIE 1\n")
    expect frozen.remove("p1").status() == 204
    if each(false, true) { kill_and_restart() }

    expect is_conflict(admin.put("/schemes/federal", with_part_word("TITRE")), "conflict")
    expect admin.put("/schemes/federal", federal_json).status() == 200
  })
}

// What became of a bill's one Part. A deletion after the freeze is a repeal.
type PartHistory = absent | kept | deleted_early | added_late | deleted_late
data OfficeBill { has_other_scheme: Bool, is_frozen: Bool, part: PartHistory }
type Office = List<OfficeBill> where it.size <= 3

fn OfficeBill.create(self, admin: TestClient) -> Draft {
  var draft =
    Draft(admin, if @has_other_scheme { new_bill.replace("federal", "other") } else { new_bill })
  draft.add("1")
  if @is_frozen and @part is :absent | :added_late { draft.freeze() }
  if @part is :absent { return draft }

  draft.add("p1", :end, "part")
  if @is_frozen and @part is :deleted_late { draft.freeze() }
  if @part is :deleted_early | :deleted_late { _ = draft.remove("p1") }
  if @is_frozen { draft.freeze() }
  draft
}

test "any label can be reworded, just if no frozen bill under its scheme shows a group" (
  office: Office,
  is_division: Bool,
  language: Language,
) {
  set_time_limit(120s)
  with_server(() => {
    admin = log_in("admin")
    for name in ["federal", "other"] { _ = admin.put("/schemes/{name}", federal_json) }
    drafts = office.map(bill => bill.create(admin))
    texts = drafts.map(draft => draft.text(language))
    var is_fixed = false
    for at, bill in office {
      if bill.is_frozen and not bill.has_other_scheme and texts[at].contains("PART") {
        is_fixed = true
      }
    }

    var scheme = federal()
    word = replace(edit scheme.groups[if is_division { 1 } else { 0 }].label.get(language), "TITLE")
    status = admin.put("/schemes/federal", json.encode(scheme)).status()
    expect status == if is_fixed { 409 } else { 200 }
    for at, bill in office {
      follows = not (is_fixed or bill.is_frozen or bill.has_other_scheme)
      expected = if follows { texts[at].replace(word, "TITLE") } else { texts[at] }
      expect drafts[at].text(language) == expected
    }
  })
}

test "a new label that races with a frozen bill's first Part is wholly before it, or refused" {
  with_server(() => {
    draft = start_draft(sections_and_parts)
    admin = log_in("admin")
    draft.freeze()
    replies = simulate(only: [], () => tasks.map_index(2, at => {
      if at == 0 {
        admin.put("/schemes/federal", sections_and_parts.replace("PARTIE", "TITRE"))
      } else {
        draft.insert(:end, "part")
      }
    }))

    given = replies[1].text_at("label.fr")
    expect replies[0].status() == if given == "TITRE I" { 200 } else { 409 }
    expect draft.list().text_at("provisions.0.number.fr") == given
  })
}
