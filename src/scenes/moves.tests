// Moving a provision, and the levels that a move gives.
import tasks
import server/scenarios
import ../drafting/placing { Spot }
import ../language { Language }
import ./office { draft_with_subsections, is_conflict, start_draft, with_server }

with scenarios

test "a move that's refused changes nothing" {
  with_server(() => {
    var draft = start_draft()
    draft.add("a b")
    expect draft.move("a", :end, "clause").status() == 409
    expect draft.numbers() == ["1", "2"]
    expect draft.move("a", :under("b")).status() == 204
    expect draft.numbers() == ["1", "1(1)"]
  })
}

test "when two drafters each move a section into the other's, only one succeeds" {
  with_server(() => {
    var draft = start_draft()
    draft.add("a b")
    statuses = simulate(only: [], () => tasks.map([("a", "b"), ("b", "a")], ((moved, other)) => {
      draft.move(moved, :under(other)).status()
    }))

    expect statuses.sorted() == [204, 409] and draft.numbers() == ["1", "1(1)"]
  })
}

test "subsections that became paragraphs in a move can be made subsections again" {
  with_server(() => {
    var draft = start_draft()
    draft.add("1 2 3")
    draft.add("2.1 2.2", :under("2"))
    draft.add("2.1.a", :under("2.1"))
    for language in Language.all {
      _ = draft.write("3", :text, language, [draft.citation("2.1")])
    }

    texts = (draft.text(:en), draft.text(:fr))
    expect draft.show("3").text_at("rendered.en") == "subsection 2(1)"
    for at in [Spot.under("1"), :after("1")] { expect draft.move("2", at).status() == 204 }

    expect draft.show("3").text_at("rendered.en") == "paragraph 2(a)"
    expect draft.move("2.1", :before("2.2"), "subsection").status() == 204
    expect (draft.text(:en), draft.text(:fr)) == texts

    // One that's new, or comes from another parent, still has to take its siblings' level.
    expect is_conflict(draft.insert(:after("2.1"), "paragraph"), "wrong_level")
    expect is_conflict(draft.move("1", :after("2.1"), "paragraph"), "wrong_level")
  })
}

test "siblings only take a new level if there's one left for all that's inside them" {
  with_server(() => {
    var draft = draft_with_subsections()
    draft.add("b1", :under("b"))
    for depth in 2..=4 { draft.add("b{depth}", :under("b{depth - 1}")) }
    listed = draft.list().body
    expect is_conflict(draft.move("a", :before("b"), "paragraph"), "wrong_level")
    expect draft.list().body == listed

    expect draft.remove("b4").status() == 204
    expect draft.move("a", :before("b"), "paragraph").status() == 204
    expect draft.numbers().join(" ") == "1 1(a) 1(b) 1(b)(i) 1(b)(i)(A) 1(b)(i)(A)(I) 1(c)"
  })
}
