import ./drafting/freezing
import ./drafting/removing
import ./drafting/writing
import ./samples { add, bill_with_parts, cite, empty_bill }

test "a repealed provision keeps one line, with its number" {
  var state = empty_bill()
  for id in ["a", "b"] { add(edit state, id, :end) }
  for id in ["a1", "a2"] { add(edit state, id, :under("a")) }
  add(edit state, "x", :under("a1"))
  writing.set_passage(edit state, "bill", "a2", :text, :fr, [
    :words("Voir "),
    cite(["b"]),
    :words("."),
  ])
  freezing.freeze(edit state, "bill")
  removing.remove(edit state, "bill", "a1")
  expect bill_text(state, "bill", :fr) == "Loi\n\n1\n  (1) [Abrogé]\n  (2) Voir l’article 2.\n2\n"
  expect bill_text(state, "bill", :en) == "Act\n\n1\n  (1) [Repealed]\n  (2)\n2\n"
}

test "a group's line has one blank line above it, and indents nothing" {
  var state = bill_with_parts()
  writing.set_passage(edit state, "bill", "p1", :text, :en, [:words("Hives")])
  english = """
    1

    PART 1 Hives
    2

    DIVISION 1
    3
    4

    DIVISION 2
    5

    PART 2

    DIVISION 1
    6

    PART 3
    7
      (1)
    """
  french = english.replace(" Hives", "").replace("PART", "PARTIE").replace("DIVISION", "SECTION")
  expect bill_text(state, "bill", :en) == "Act\n\n{english}\n"
  expect bill_text(state, "bill", :fr) == "Loi\n\n{french}\n"
}

test "a group that begins the bill, or is empty, has just one blank line too" {
  var state = empty_bill()
  for id in ["p1", "p2"] { add(edit state, id, :end, "part") }
  expect bill_text(state, "bill", :en) == "Act\n\nPART 1\n\nPART 2\n"
}

test "a repealed group's Divisions and sections each keep their line" {
  var state = bill_with_parts()
  freezing.freeze(edit state, "bill")
  for id in ["p2", "p3"] { removing.remove(edit state, "bill", id) }
  expect bill_text(state, "bill", :en).ends_with(
    "5\n\nPART 2 [Repealed]\n\nDIVISION 1 [Repealed]\n6 [Repealed]\n\nPART 3 [Repealed]\n7 [Repealed]\n"
  )
}

test "a note has its provision's indent, and is worded from there" {
  var state = bill_with_parts()
  add(edit state, "x", :under("7.1"))
  writing.set_passage(edit state, "bill", "x", :note, :en, [
    cite(["7.1"]),
    :words("; "),
    cite(["p3"]),
  ])
  writing.set_passage(edit state, "bill", "7", :note, :en, [:words(" ")])
  expect bill_text(state, "bill", :en)
    .ends_with("PART 3\n[ ]\n7\n  (1)\n    [this subsection; this Part]\n    (a)\n")
  expect bill_text(state, "bill", :fr).ends_with("PARTIE 3\n7\n  (1)\n    a)\n")
}
