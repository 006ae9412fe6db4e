// What sets a marginal note apart from a text. What the two share is in passages.tests.
import server/scenarios { anonymous }
import ./office { draft_with_notes, is_conflict, kill_and_restart, with_server }

with scenarios

test "a provision shows its note apart from its text" {
  with_server(() => {
    draft = draft_with_notes()
    (first, second) = (draft.show("1"), draft.show("2"))
    expect first.json_at("note.en") == `[{"words":"Short title"}]`
    expect first.json_at("rendered_note") == `{"en":"Short title","fr":"Titre abrégé"}`
    expect first.text_at("rendered.en") == "This Act is the Bees Act."
    expect first.json_at("revision") == `{"en":1,"fr":0}`
    expect second.json_at("note") == `{"en":[],"fr":[]}`
    expect second.json_at("rendered_note") == `{"en":"","fr":""}`
  })
}

test "a note is printed above its provision, unless it's empty" {
  with_server(() => {
    draft = draft_with_notes()
    english = """
      Bees Act

      [Short title]
      1 This Act is the Bees Act.
      2
        (1)
        [Exception — subsection (1)]
        (2)

      PART 1
      [Hives]
      3

      """
    french = """
      Loi sur les abeilles

      [Titre abrégé]
      1
      2
        (1)
        [Exception — le paragraphe (1)]
        (2)

      PARTIE 1
      3

      """
    expect draft.text(:en) == english and draft.text(:fr) == french

    expect draft.write("1", :note, :en, []).status() == 204
    expect draft.write("3", :note, :en, [:words("")]).status() == 204
    expect draft.text(:en) == english.replace("[Short title]\n", "").replace("[Hives]\n", "")
    expect draft.text(:fr) == french
  })
}

test "a frozen bill's note can change until a repeal erases it, and both outlast a restart" {
  with_server(() => {
    draft = draft_with_notes()
    draft.freeze()
    expect draft.write("3", :note, :en, [:words("Apiaries")]).status() == 204
    expect draft.remove("1").status() == 204
    if each(false, true) { kill_and_restart() }

    expect draft.text(:en).starts_with("Bees Act\n\n1 [Repealed]\n2\n")
    expect draft.text(:en).ends_with("PART 1\n[Apiaries]\n3\n")
    expect draft.show("1").json_at("note") == `{"en":[],"fr":[]}`
    expect draft.show("1").json_at("rendered_note") == `{"en":"","fr":""}`
    expect is_conflict(draft.write("1", :note, :en, [:words("Short title")]), "repealed")
  })
}

test "a note moves with its provision, and its citations follow the numbers" {
  with_server(() => {
    draft = draft_with_notes()
    _ = draft.insert(:before("2.1"))
    expect draft.show("2.2").text_at("number.en") == "2(3)"
    expect draft.show("2.2").text_at("rendered_note.en") == "Exception — subsection (2)"

    _ = draft.move("2.2", :under("3"))
    expect draft.show("2.2").text_at("number.en") == "3(1)"
    expect draft.show("2.2").json_at("rendered_note")
      == `{"en":"Exception — subsection 2(2)","fr":"Exception — le paragraphe 2(2)"}`
  })
}

test "a note that's refused changes nothing" {
  with_server(() => {
    draft = draft_with_notes()
    (ann, path) = (draft.client, "{draft.path("2")}/note/en")
    listed = draft.list().body
    expect is_conflict(draft.write("p1", :note, :en, [:words("Hives")]), "wrong_level")
    for body in [
      `{"note":[{"words":"Bees\n2 Forged"}]}`,
      `{"note":[{"words":"Bees\u20282 Forged"}]}`,
      `{"note":[{"words":"Bees"}],"revision":null}`,
      `{}`,
    ] {
      expect ann.put(path, body).status() == 400
    }

    unknown = draft.write("2", :note, :en, [draft.citation("1", "du")])
    expect unknown.status() == 400 and unknown.text_at("error") == "unknown_style"
    expect ann.put("{draft.path("2")}/note/de", `{"note":[]}`).status() == 404
    expect anonymous().put(path, `{"note":[{"words":"Bees"}]}`).status() == 401
    expect draft.list().body == listed
  })
}
