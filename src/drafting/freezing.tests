import ../samples { add, empty_bill, listing }

test "a deleted bill leaves nothing behind" {
  var state = empty_bill()
  add(edit state, "a", :end)
  delete_bill(edit state, "bill")
  expect state.bills.size() + state.provisions.size() + state.siblings.size() == 0
}

test "in a frozen bill, an insertion changes no other number" {
  var state = empty_bill()
  for id in ["a", "b"] { add(edit state, id, :end) }
  for id in ["x", "y"] { add(edit state, id, :under("b"), "paragraph") }
  freeze(edit state, "bill")

  add(edit state, "c", :after("a"))
  add(edit state, "c1", :under("c"))
  add(edit state, "z", :before("y"))
  add(edit state, "d", :end)
  expect listing(state, :en) == "a=1 c=1.1 c1=1.1(1) b=2 x=2(a) z=2(a.1) y=2(b) d=3"
  expect delete_bill(edit state, "bill") fails error.Error { code: "frozen", .. }
}
