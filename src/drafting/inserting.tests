import ../samples { add, empty_bill, listing }
import ./placing { Spot }

test "a draft is renumbered as provisions are inserted" {
  var state = empty_bill()
  add(edit state, "a", :end)
  add(edit state, "b", :end)
  add(edit state, "b1", :under("b"))
  add(edit state, "b2", :after("b1"))
  add(edit state, "x", :under("b2"))
  expect listing(state, :en) == "a=1 b=2 b1=2(1) b2=2(2) x=2(2)(a)"

  add(edit state, "c", :before("b"))
  add(edit state, "b0", :before("b1"))
  expect listing(state, :fr) == "a=1 c=2 b=3 b0=3(1) b1=3(2) b2=3(3) x=3(3)a)"
}

test "only an optional level can be skipped, and siblings share a level" {
  var state = empty_bill()
  expect add(edit state, "a", :end, "subsection") fails error.Error { code: "wrong_level", .. }
  add(edit state, "a", :end)
  expect add(edit state, "x", :under("a"), each("section", "subparagraph")) fails error.Error {
    code: "wrong_level",
    ..,
  }

  add(edit state, "x", :under("a"), "paragraph")
  add(edit state, "y", :under("a"))
  expect add(edit state, "z", :under("a"), "subsection") fails error.Error {
    code: "wrong_level",
    ..,
  }

  expect listing(state, :en) == "a=1 x=1(a) y=1(b)"
}

test "nothing goes under the innermost level, or beside a provision that isn't there" {
  var state = empty_bill()
  add(edit state, "0", :end)
  for depth in 1..6 { add(edit state, "{depth}", :under("{depth - 1}")) }
  expect listing(state, :en).ends_with("5=1(1)(a)(i)(A)(I)")
  expect add(edit state, "6", :under("5")) fails error.Error { code: "wrong_level", .. }
  expect add(edit state, "6", each(Spot.after("lost"), :under(""))) fails error.Error {
    code: "unknown_provision",
    ..,
  }
}
