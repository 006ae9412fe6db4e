// The flag on a provision whose two texts, or two notes, cite different targets.
import json
import server/scenarios
import ./office {
  Draft, Kind, draft_with_notes, draft_with_parts, draft_with_subsections, is_conflict,
  kill_and_restart, start_draft, with_server,
}

with scenarios

// Expects this to be the one provision in `flags`, and to show the same mismatch itself.
fn expect_flag(draft: Draft, name: Str, only_en: Str, only_fr: Str) {
  mismatch =
    json.object().put("only_en", draft.ids_of(only_en)).put("only_fr", draft.ids_of(only_fr))
  (flags, expected) = (draft.flags(), mismatch.finish())
  expect flags.int_at("flags.size") == 1 and flags.text_at("flags.0.id") == draft.ids[name]
  expect flags.json_at("flags.0.mismatch") == expected
  expect draft.show(name).json_at("mismatch") == expected
}

fn expect_no_flag(draft: Draft, name: Str) {
  expect draft.flags().int_at("flags.size") == 0
  expect draft.show(name).json_at("mismatch") == "null"
}

test "a provision is flagged for as long as its languages cite different targets" {
  with_server(() => {
    var draft = start_draft()
    draft.add("1 2 3")
    expect draft.write("3", :text, :en, [draft.citation("1")]).status() == 204
    _ = draft.write("3", :text, :fr, [draft.citation("2")])
    expect_flag(draft, "3", only_en: "1", only_fr: "2")
    expect draft.show("1").text_at("cited_by.0") == draft.ids["3"]

    _ = draft.write("3", :text, :fr, [draft.citation("1")])
    expect_no_flag(draft, "3")
  })
}

test "a group's heading is flagged like any text" {
  with_server(() => {
    draft = draft_with_parts()
    _ = draft.write("d2", :text, :en, [draft.citation("1")])
    expect_flag(draft, "d2", only_en: "1", only_fr: "")
    expect draft.flags().text_at("flags.0.number.en") == "PART 1 DIVISION 2"
  })
}

test "a note's citation keeps its target in the bill, and is flagged if the other language lacks it" {
  with_server(() => {
    draft = draft_with_notes()
    expect_no_flag(draft, "2.2")
    _ = draft.write("2.2", :note, :fr, [])
    expect_flag(draft, "2.2", only_en: "2.1", only_fr: "")

    kill_and_restart()
    expect draft.show("2.1").text_at("cited_by.0") == draft.ids["2.2"]
    expect is_conflict(draft.remove("2.1"), "cited")
  })
}

test "notes don't hide that the two texts cite different targets" {
  with_server(() => {
    draft = draft_with_subsections()
    expect draft.write("c", :text, :en, [draft.citation("a")]).status() == 204
    expect draft.write("c", :text, :fr, [draft.citation("b")]).status() == 204
    expect draft.write("c", :note, :en, [draft.citation("a b")]).status() == 204
    expect draft.write("c", :note, :fr, [draft.citation("a b")]).status() == 204
    expect_flag(draft, "c", only_en: "a", only_fr: "b")

    expect draft.write("c", :text, :fr, []).status() == 204
    expect_flag(draft, "c", only_en: "a", only_fr: "")

    expect draft.write("c", :text, :fr, [draft.citation("a")]).status() == 204
    expect_no_flag(draft, "c")
  })
}

test "texts don't hide that the two notes cite different targets" {
  with_server(() => {
    draft = draft_with_subsections()
    expect draft.write("c", :text, :en, [draft.citation("a")]).status() == 204
    expect draft.write("c", :text, :fr, [draft.citation("a")]).status() == 204
    expect draft.write("c", :note, :en, [draft.citation("a")]).status() == 204
    expect_flag(draft, "c", only_en: "a", only_fr: "")

    expect draft.write("c", :text, :fr, []).status() == 204
    expect_flag(draft, "c", only_en: "a", only_fr: "")

    expect draft.write("c", :note, :en, [draft.citation("b")]).status() == 204
    expect draft.write("c", :text, :fr, [draft.citation("b")]).status() == 204
    expect draft.write("c", :note, :fr, [draft.citation("a")]).status() == 204
    expect_flag(draft, "c", only_en: "a b", only_fr: "b a")
  })
}

test "a flag doesn't stop a freeze, and a repeal ends it and the citations but keeps the revisions" {
  with_server(() => {
    var draft = start_draft()
    draft.add("1 2")
    for kind in Kind.all { _ = draft.write("2", kind, :en, [draft.citation("1")]) }
    _ = draft.write("2", :note, :fr, [draft.citation("1 2")])
    expect draft.show("2").text_at("rendered_note.fr") == "les articles 1 et 2"
    for name in ["1", "2"] {
      expect draft.show(name).json_at("cited_by") == json.encode(draft.ids_of("2"))
    }

    expect_flag(draft, "2", only_en: "1", only_fr: "2")

    draft.freeze()
    expect draft.remove("2").status() == 204
    expect draft.show("2").json_at("revision") == `{"en":1,"fr":0}`
    expect draft.show("2").json_at("note_revision") == `{"en":1,"fr":1}`
    expect draft.show("1").json_at("cited_by") == "[]"
    expect_no_flag(draft, "2")
  })
}
