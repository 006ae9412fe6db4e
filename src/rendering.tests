import ./drafting
import ./samples { add, cite, empty_bill }

test "a repealed provision keeps one line, with its number" {
  var state = empty_bill()
  for id in ["a", "b"] { add(edit state, id, :end) }
  for id in ["a1", "a2"] { add(edit state, id, :under("a")) }
  add(edit state, "x", :under("a1"))
  drafting.set_text(edit state, "bill", "a2", :fr, [:words("Voir "), cite(["b"]), :words(".")])
  drafting.freeze(edit state, "bill")
  drafting.remove(edit state, "bill", "a1")
  expect bill_text(state, "bill", :fr) == "Loi\n\n1\n  (1) [Abrogé]\n  (2) Voir l’article 2.\n2\n"
  expect bill_text(state, "bill", :en) == "Act\n\n1\n  (1) [Repealed]\n  (2)\n2\n"
}
