// The numbers that insertions and removals give, in a draft and in a frozen bill.
import tasks
import server/scenarios { Reply }
import ../language { Language }
import ./office { Draft, sections_only, start_draft, log_in, with_server }

with scenarios

test "a provision keeps its id as its number changes" {
  with_server(() => {
    var draft = start_draft()
    draft.add("section")
    draft.add("subsection", :under("section"))
    paragraph = draft.insert(:under("subsection"))
    draft.ids["paragraph"] = paragraph.text_at("id")
    expect paragraph.status() == 201 and paragraph.json_at("label") == `{"en":"(a)","fr":"a)"}`

    draft.add("new", :before("section"))
    shown = draft.show("paragraph")
    expect shown.json_at("number") == `{"en":"2(1)(a)","fr":"2(1)a)"}`
    expect shown.text_at("level") == "paragraph"
    expect shown.text_at("parent") == draft.ids["subsection"]
    expect draft.list().int_at("provisions.size") == 4
  })
}

test "a removal renumbers a draft, and leaves a frozen bill's number taken" {
  with_server(() => {
    var draft = start_draft()
    draft.add("a b c")
    expect draft.remove("a").status() == 204
    expect draft.show("a").status() == 404

    draft.freeze()
    expect draft.remove("c").status() == 204
    expect draft.show("c").json_at("is_repealed") == "true"
    draft.add("d")
    expect draft.numbers() == ["1", "2", "3"]
  })
}

test "a no-break space keeps an in-between number from running into its section's" {
  with_server(() => {
    var draft = start_draft()
    draft.add("1 2")
    draft.add("a", :under("1"), "paragraph")
    draft.freeze()
    draft.add("new", :before("a"))
    expect draft.show("new").text_at("number.en") == "1(0.1)"
    expect draft.show("new").text_at("number.fr") == "1\u{a0}0.1)"

    for language in Language.all {
      _ = draft.write("2", :text, language, [draft.citation("new a")])
    }

    expect draft.show("2").text_at("rendered.en") == "paragraphs 1(0.1) and (a)"
    expect draft.show("2").text_at("rendered.fr") == "les alinéas 1\u{a0}0.1) et a)"
  })
}

fn two_sections() -> Draft {
  var draft = start_draft(sections_only)
  draft.add("1 2")
  draft
}

test "drafters who insert at one spot at once get different numbers" {
  with_server(() => {
    draft = two_sections()
    draft.freeze()
    ids = simulate(only: [], () => tasks.map_index(3, _ => draft.insert(:after("1")).text_at("id")))
    expect Set.of(ids).size == 3 and draft.numbers() == ["1", "1.001", "1.01", "1.1", "2"]
  })
}

test "an insertion that races with the freeze is wholly before it or after it" {
  with_server(() => {
    (draft, admin) = (two_sections(), log_in("admin"))
    replies = simulate(only: [], () => tasks.map_index(2, at => {
      if at == 0 { admin.post("{draft.bill}/freeze", "") } else { draft.insert(:after("1")) }
    }))

    expect replies[0].status() == 204
    given = replies[1].text_at("label.en")
    expect draft.numbers() == if given == "2" { ["1", "2", "3"] } else { ["1", "1.1", "2"] }
  })
}

fn insert_once(draft: Draft, key: Int) -> Reply {
  draft.by(draft.client.with_header("idempotency-key", "key-{key}")).insert(:before("2"))
}

// This runs many times, each with a crash, a power loss, a full disk or a failed sync.
test "whatever fails, a number that was given stays, and a retry doesn't use up another" {
  with_server(() => {
    draft = two_sections()
    draft.freeze()
    replies = simulate(() => tasks.map_index(3, key => insert_once(draft, key)))

    for reply in replies {
      if reply.end is :status(201) {
        shown = draft.client.get("{draft.bill}/provisions/{reply.text_at("id")}")
        expect shown.json_at("number") == reply.json_at("label")
      }
    }

    for key in 0..3 { expect insert_once(draft, key).status() == 201 }
    expect draft.numbers() == ["1", "1.1", "1.2", "1.3", "2"]
  })
}
