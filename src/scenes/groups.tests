// Bills with Parts and Divisions.
import tasks
import server/scenarios
import ../passage { Passage }
import ./office {
  draft_with_parts, is_conflict, kill_and_restart, sections_and_parts, start_draft, with_server,
}

with scenarios

test "a bill with Parts is shown in reading order, and a group's number has its words" {
  with_server(() => {
    var draft = draft_with_parts()
    expect draft.text(:en)
      == "Bees Act\n\n1\n\nPART 1 Hives\n2\n\nDIVISION 1\n3\n4\n\nDIVISION 2\n5\n"
        + "\nPART 2\n\nDIVISION 1\n6\n\nPART 3\n7\n  (1)\n"
    expect draft.text(:fr).contains("\n\nPARTIE 2\n\nSECTION 1\n6\n")

    (section, part) = (draft.show("6"), draft.show("p2"))
    expect section.text_at("parent") == draft.ids["d3"] and section.text_at("number.en") == "6"
    expect part.json_at("parent") == "null" and part.text_at("level") == "part"

    division = draft.insert(:under("p2"), "division")
    draft.ids["d4"] = division.text_at("id")
    expect division.json_at("label") == `{"en":"DIVISION 2","fr":"SECTION 2"}`
    expect draft.show("d4").json_at("number")
      == `{"en":"PART 2 DIVISION 2","fr":"PARTIE 2 SECTION 2"}`
  })
}

test "an edit at the wrong level changes nothing" {
  with_server(() => {
    draft = draft_with_parts()
    listed = draft.list().body
    for refused in [
      draft.insert(:end),
      draft.insert(:after("p1")),
      draft.insert(:end, "division"),
      draft.insert(:before("2"), "division"),
      draft.move("p2", :under("1")),
      draft.move("2", :under("p3"), "division"),
    ] {
      expect is_conflict(refused, "wrong_level")
    }

    expect draft.list().body == listed
  })
}

test "citations follow a Part that's moved" {
  with_server(() => {
    draft = draft_with_parts()
    mixed = draft.citation(each("p2 1", "p2 d1"))
    expect is_conflict(draft.write("7.1", :text, :en, [mixed]), "mixed_targets")

    apart: Passage = [draft.citation("d2"), :words(";"), draft.citation("2 3 4"), :words(";")]
    expect draft.write("7.1", :text, :en, apart).status() == 204
    expect draft.move("p3", :before("p1")).status() == 204
    expect draft.text(:en).contains("PART 1\n2\n  (1) Division 2 of Part 2;sections 3 to 5;\n")
  })
}

test "a frozen bill's Parts and sections get in-between numbers, which outlast a restart" {
  with_server(() => {
    var draft = draft_with_parts()
    _ = draft.write("7.1", :text, :en, [draft.citation("4 5 6"), :words(";")])
    draft.freeze()
    expect draft.insert(:under("d2")).text_at("label.en") == "5.1"
    expect draft.insert(:before("6")).text_at("label.en") == "5.2"
    part = draft.insert(:after("p1"), "part")
    draft.ids["new"] = part.text_at("id")
    expect part.text_at("label.en") == "PART 1.1"
    expect draft.insert(:under("new")).text_at("label.en") == "5.11"
    expect draft.insert(:under("p3")).text_at("label.en") == "8"

    english = draft.text(:en)
    expect english.ends_with(
      "5\n5.1\n\nPART 1.1\n5.11\n\nPART 2\n\nDIVISION 1\n5.2\n6\n\nPART 3\n7\n  (1) sections 4, 5 and 6;\n8\n"
    )

    kill_and_restart()
    expect draft.text(:en) == english
  })
}

test "a Part is repealed with all that's in it, once nothing outside cites that" {
  with_server(() => {
    draft = draft_with_parts()
    _ = draft.write("7.1", :text, :en, [draft.citation("6")])
    draft.freeze()
    expect is_conflict(draft.remove("p2"), "cited")
    _ = draft.write("7.1", :text, :en, [])
    expect draft.remove("p2").status() == 204
    expect draft.text(:en).contains("\nPART 2 [Repealed]\n\nDIVISION 1 [Repealed]\n6 [Repealed]\n")
    expect draft.insert(:under("d2")).text_at("label.en") == "5.1"
    expect draft.insert(:before("7")).text_at("label.en") == "6.1"
    expect is_conflict(draft.insert(:under("p2")), "repealed")
  })
}

test "drafters who add sections to different Parts at once get numbers that rise" {
  with_server(() => {
    var draft = start_draft(sections_and_parts)
    draft.add("p1 p2 p3", :end, "part")
    draft.freeze()
    _ = simulate(only: [], () => tasks.map(["p1", "p2", "p3"], part => {
      draft.insert(:under(part)).text_at("id")
    }))

    [_, first, _, second, _, third] = draft.numbers() else panic("each Part has one section")
    values = [first, second, third].map(number => number.to_float() else panic("it's a section's"))
    expect values[0] < values[1] < values[2]
  })
}
