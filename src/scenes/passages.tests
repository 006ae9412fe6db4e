// Saving a passage, which is a text or a marginal note, and the citations in it.
import tasks
import server/scenarios
import ../language { Language }
import ../samples { federal_json }
import ./office {
  Draft, Kind, is_conflict, kill_and_restart, log_in, new_bill, sections_only, start_draft,
  with_server,
}

with scenarios

test "both texts follow a move, a freeze, a restart and a new wording" {
  with_server(() => {
    var draft = start_draft()
    draft.add("a b c d")
    _ = draft.write("d", :text, :en, [:words("Subject to "), draft.citation("a b c")])
    _ = draft.write("d", :text, :fr, [:words("Sous réserve "), draft.citation("a b c", "du")])
    expect draft.text(:en) == "Bees Act\n\n1\n2\n3\n4 Subject to sections 1 to 3\n"

    _ = draft.move("d", :before("a"))
    expect draft.show("d").json_at("rendered")
      == `{"en":"Subject to sections 2 to 4","fr":"Sous réserve des articles 2 à 4"}`

    draft.freeze()
    draft.add("new", :after("a"))
    kill_and_restart()
    reworded = federal_json.replace(`" et "`, `" ainsi que "`)
    expect log_in("admin").put("/schemes/federal", reworded).status() == 200
    expect draft.text(:fr)
      == "Loi sur les abeilles\n\n1 Sous réserve des articles 2, 3 ainsi que 4\n2\n2.1\n3\n4\n"
  })
}

test "a text is in English or in French" {
  with_server(() => {
    var draft = start_draft()
    draft.add("1")
    expect draft.client.put("{draft.path("1")}/text/de", `{"text":[]}`).status() == 404
  })
}

// After U+202E, a browser shows "section 12" as "21 noitces". U+009B gives a terminal a command.
test "no line break, control character or change of direction gets into a text or a title" {
  with_server(() => {
    var draft = start_draft()
    draft.add("1")
    ann = draft.client
    for escape in `\n \r \u0085 \u2028 \u2029 \u202e \u2067 \u200f \u007f \u009b`.words() {
      text = `{"text":[{"words":"BREAK2 Forged"}]}`.replace("BREAK", escape)
      title = `{"en":"Act","fr":"BREAK"}`.replace("BREAK", escape)
      expect ann.put("{draft.path("1")}/text/en", text).status() == 400
      expect ann.put("{draft.bill}/title", title).status() == 400
      expect ann.post("/bills", new_bill.replace("Bees", escape)).status() == 400
    }

    typeset = "«\u{a0}Œuvre\u{202f}» — l’api\u{ad}culture, 7.\u{200d}1, ᐃᓄᒃᑎᑐᑦ"
    expect draft.write("1", :text, :fr, [:words(typeset)]).status() == 204
  })
}

test "a text or a note that doesn't fit in a request isn't saved" {
  with_server(() => {
    var draft = start_draft()
    draft.add("1")
    expect draft.write("1", :text, :en, [:words("a".repeat(65_000))]).status() == 204
    for kind in Kind.all {
      expect draft.write("1", kind, :en, [:words("a".repeat(66_000))]).status() == 413
    }

    expect draft.show("1").int_at("revision.en") == 1
    expect draft.show("1").json_at("note") == `{"en":[],"fr":[]}`
  })
}

test "a citation can't reach into another bill" {
  with_server(() => {
    var draft = start_draft()
    var other = Draft(draft.client)
    other.add("1")
    draft.add("1")
    expect is_conflict(draft.write("1", :text, :en, [other.citation("1")]), "unknown_provision")
  })
}

test "when one drafter's text or note cites what another removes, only one succeeds" {
  kind = each(Kind.all)
  with_server(() => {
    var draft = start_draft(sections_only)
    draft.add("1 2")
    replies = simulate(only: [], () => tasks.map_index(2, at => {
      if at == 0 { draft.write("1", kind, :en, [draft.citation("2")]) } else { draft.remove("2") }
    }))

    expect replies.map(reply => reply.status()).sorted() == [204, 409]
  })
}

test "the English and the French drafter can write one provision at once" {
  with_server(() => {
    var draft = start_draft(sections_only)
    draft.add("1")
    _ = simulate(only: [], () => tasks.map(Language.all, language => {
      draft.write("1", :text, language, [:words(language.name)])
    }))

    expect draft.show("1").json_at("text") == `{"en":[{"words":"en"}],"fr":[{"words":"fr"}]}`
  })
}

test "drafters can write one provision's two notes and its text at once" {
  with_server(() => {
    var draft = start_draft(sections_only)
    draft.add("1")
    replies = simulate(only: [], () => tasks.map_index(3, at => match at {
      0 => draft.write("1", :note, :en, [:words("Hives")])
      1 => draft.write("1", :note, :fr, [:words("Ruches")])
      else => draft.write("1", :text, :en, [:words("Bees")], revision: 0)
    }))

    shown = draft.show("1")
    expect replies.map(reply => reply.status()) == [204, 204, 204]
    expect shown.text_at("rendered.en") == "Bees"
    expect shown.json_at("rendered_note") == `{"en":"Hives","fr":"Ruches"}`
  })
}
