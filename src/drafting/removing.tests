import ../language { Language }
import ../samples { add, cite, listing, three_sections }
import ./freezing { freeze }
import ./placing { Spot }
import ./writing { set_passage }

test "a removal from a draft takes what's inside, and closes the gap" {
  var state = three_sections()
  remove(edit state, "bill", "b")
  expect listing(state, :en) == "a=1 c=2"
  expect state.provisions.size() == 2 and state.siblings.size() == 1
}

test "a section that loses its subsections can have paragraphs" {
  var state = three_sections()
  remove(edit state, "bill", "b1")
  add(edit state, "y", :under("b"), "paragraph")
  expect listing(state, :en) == "a=1 b=2 y=2(a) c=3"
}

test "a repealed provision's number isn't given again, even at the end" {
  var state = three_sections()
  freeze(edit state, "bill")
  for id in ["x", "b", "c"] { remove(edit state, "bill", id) }
  expect state.provision("bill", "b1").is_repealed
  expect add(edit state, "y", :under("b1")) fails error.Error { code: "repealed", .. }
  expect remove(edit state, "bill", "b1") fails error.Error { code: "repealed", .. }

  add(edit state, "d", :after("b"))
  add(edit state, "e", :end)
  expect listing(state, :en) == "a=1 b=2 b1=2(1) x=2(1)(a) d=2.1 c=3 e=4"
}

test "nothing goes beside a provision that's inside a repealed one" {
  var state = three_sections()
  freeze(edit state, "bill")
  remove(edit state, "bill", "b")
  expect add(
    edit state,
    "y",
    each(Spot.after("b1"), :before("b1"), :after("x")),
  ) fails error.Error { code: "repealed", .. }
}

test "nothing goes inside a repealed provision by way of one that an earlier release left there" {
  var state = three_sections()
  add(edit state, "x1", :under("x"))
  freeze(edit state, "bill")
  repeal(edit state, "bill", Set.of(["b", "b1"]))
  expect add(
    edit state,
    "y",
    each(Spot.under("x"), :before("x1"), :under("x1")),
  ) fails error.Error { code: "repealed", .. }
}

test "a provision can't be removed while one outside it cites what's inside" {
  var state = three_sections()
  if each(false, true) { freeze(edit state, "bill") }
  set_passage(edit state, "bill", "b", :text, :en, [cite(["x", "c"])])
  set_passage(edit state, "bill", "a", :text, :fr, [cite(["x"])])
  expect remove(edit state, "bill", each("b", "c")) fails error.Error { code: "cited", .. }

  for id in ["a", "b", "c"] { remove(edit state, "bill", id) }
  expect state.bill("bill").text_size == 0
}

test "a provision can't be removed while a note outside it cites what's inside" {
  var state = three_sections()
  if each(false, true) { freeze(edit state, "bill") }
  language = each(Language.all)
  set_passage(edit state, "bill", "b", :note, language, [cite(["x"])])
  set_passage(edit state, "bill", "a", :note, language, [cite(["x"])])
  expect remove(edit state, "bill", "b") fails error.Error { code: "cited", .. }

  set_passage(edit state, "bill", "a", :note, language, [])
  expect remove(edit state, "bill", "b") succeeds
}
