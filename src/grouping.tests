import error
import ./drafting/freezing
import ./drafting/moving
import ./drafting/placing { Placement, Spot }
import ./drafting/removing
import ./drafting/writing
import ./name { Name }
import ./samples { add, bill_with_parts, cite, empty_bill, federal_with_groups, listing }

// The bill's listing, with "P" and "D" for the words of its groups' labels.
fn short_listing(state: State) -> Text {
  listing(state, :en).replace("PART ", "P").replace(" DIVISION ", "D")
}

fn after_insertion(at: Spot, level: Name? = none) -> Text {
  var state = bill_with_parts()
  add(edit state, "new", at, level)
  short_listing(state)
}

test "sections and Parts are numbered straight through, and Divisions start again in each Part" {
  expect short_listing(bill_with_parts())
    == "1=1 p1=P1 2=2 d1=P1D1 3=3 4=4 d2=P1D2 5=5 p2=P2 d3=P2D1 6=6 p3=P3 7=7 7.1=7(1)"
}

test "the place after a parent's last section is the one before its first group" {
  expect after_insertion(each(Spot.after("1"), :before("p1"))).starts_with("1=1 new=2 p1=P1 2=3 ")
  expect after_insertion(each(Spot.after("2"), :before("d1"))).contains(" 2=2 new=3 d1=P1D1 3=4 ")
  expect after_insertion(:before("d3")).contains(" 5=5 p2=P2 new=6 d3=P2D1 6=7 ")
}

test "a new group is empty, and renumbers only its own kind" {
  expect after_insertion(each(Spot.after("1"), :before("p1")), "part")
    .starts_with("1=1 new=P1 p1=P2 2=2 d1=P2D1 ")
  expect after_insertion(:after("2"), "division").contains(" 2=2 new=P1D1 d1=P1D2 3=3 ")
  expect after_insertion(:under("p3"), "division").ends_with(" 7=7 7.1=7(1) new=P3D1")
}

test "no section follows a group under the same parent, and a group goes only where it fits" {
  refused: List<(Spot, Name?)> = [
    (:end, none),
    (:after("p1"), none),
    (:before("p2"), "section"),
    (:under("p1"), none),
    (:after("d1"), none),
    (:under("p3"), "subsection"),
    (:before("1"), "part"),
    (:after("7"), "part"),
    (:under("p1"), "part"),
    (:under("1"), "part"),
    (:end, "division"),
    (:after("1"), "division"),
    (:before("2"), "division"),
    (:after("5"), "division"),
    (:under("d1"), "division"),
    (:after("7.1"), "division"),
  ]

  (at, level) = each(refused)
  expect after_insertion(at, level) fails error.Error { code: "wrong_level", .. }
}

test "a bill has only the groups that its scheme has" {
  var state = empty_bill()
  state.schemes.put("federal", federal_with_groups(0))
  expect add(edit state, "p", :end, "part") fails error.Error { code: "unknown_level", .. }

  state.schemes.put("federal", federal_with_groups(1))
  add(edit state, "p", :end, "part")
  expect add(edit state, "d", :under("p"), "division") fails error.Error {
    code: "unknown_level",
    ..,
  }
}

test "in a frozen bill, a section's neighbors are in the whole bill, and a group's are its kind" {
  var state = bill_with_parts()
  freezing.freeze(edit state, "bill")
  add(edit state, "a", :under("d2"))
  add(edit state, "b", :before("6"))
  add(edit state, "p", :after("p1"), "part")
  add(edit state, "c", :under("p"))
  add(edit state, "d", :before("d3"), "division")
  add(edit state, "e", :after("d3"), "division")
  add(edit state, "f", :under("p3"))
  expect short_listing(state).ends_with(
    " 5=5 a=5.1 p=P1.1 c=5.11 p2=P2 d=P2D0.1 d3=P2D1 b=5.2 6=6 e=P2D2 p3=P3 7=7 7.1=7(1) f=8"
  )
}

fn after_move(id: Str, at: Spot, level: Name? = none) -> Text {
  var state = bill_with_parts()
  moving.move(edit state, "bill", id, Placement { at, level })
  short_listing(state)
}

test "a group that's moved brings its sections, and they're all renumbered" {
  expect after_move("p3", each(Spot.before("p1"), :after("1")), each(none, some("part")))
    == "1=1 p3=P1 7=2 7.1=2(1) p1=P2 2=3 d1=P2D1 3=4 4=5 d2=P2D2 5=6 p2=P3 d3=P3D1 6=7"
  expect after_move("d1", each(Spot.under("p3"), :after("7")))
    == "1=1 p1=P1 2=2 d2=P1D1 5=3 p2=P2 d3=P2D1 6=4 p3=P3 7=5 7.1=5(1) d1=P3D1 3=6 4=7"
}

test "a provision can move into a group or out of one, as a section or from being one" {
  expect after_move("1", :under("d2")).contains(" d2=P1D2 5=4 1=5 p2=P2 ")
  expect after_move("6", :before("p1")).starts_with("1=1 6=2 p1=P1 2=3 ")
  expect after_move("7.1", :under("d1")).contains(" 4=4 7.1=5 d2=P1D2 5=6 ")
  expect after_move("7", :under("1")).starts_with("1=1 7=1(1) 7.1=1(1)(a) p1=P1 ")
}

test "a move never makes a group, changes a group's level, or puts a section after one" {
  refused: List<(Text, Spot, Name?)> = [
    ("2", :under("p3"), "division"),
    ("2", :after("p1"), none),
    ("2", :end, none),
    ("p3", :under("1"), none),
    ("p3", :before("1"), "section"),
    ("p3", :under("p1"), none),
    ("p3", :under("p1"), "division"),
    ("d1", :end, none),
    ("d1", :end, "part"),
    ("d1", :before("7"), none),
  ]

  (id, at, level) = each(refused)
  expect after_move(id, at, level) fails error.Error { code: "wrong_level", .. }
  expect after_move("p1", each(Spot.after("2"), :under("5"))) fails error.Error {
    code: "circular",
    ..,
  }
}

test "a group that's removed from a draft takes what it holds, and the gaps close" {
  var state = bill_with_parts()
  removing.remove(edit state, "bill", "d1")
  expect short_listing(state) == "1=1 p1=P1 2=2 d2=P1D1 5=3 p2=P2 d3=P2D1 6=4 p3=P3 7=5 7.1=5(1)"
  for id in ["p1", "p3"] { removing.remove(edit state, "bill", id) }
  expect short_listing(state) == "1=1 p2=P1 d3=P1D1 6=2"

  removing.remove(edit state, "bill", "p2")
  add(edit state, "new", :end)
  expect short_listing(state) == "1=1 new=2"
  expect state.provisions.size() == 2 and state.siblings.size() == 1
}

test "a group can't be removed or repealed while a provision outside it cites what it holds" {
  var state = bill_with_parts()
  if each(false, true) { freezing.freeze(edit state, "bill") }
  writing.set_passage(edit state, "bill", "2", :text, :en, [cite(["5"])])
  expect removing.remove(edit state, "bill", "d2") fails error.Error { code: "cited", .. }
  expect removing.remove(edit state, "bill", "p1") succeeds
}

test "nothing goes inside a repealed group, and its sections' numbers stay taken" {
  var state = bill_with_parts()
  freezing.freeze(edit state, "bill")
  removing.remove(edit state, "bill", "p2")
  at = each(Spot.under("p2"), :before("d3"), :under("d3"), :after("6"), :under("6"))
  expect add(edit state, "new", at, each(none, some("division"))) fails error.Error {
    code: "repealed",
    ..,
  }

  add(edit state, "a", :under("d2"))
  add(edit state, "b", :before("7"))
  expect short_listing(state).contains(" 5=5 a=5.1 p2=P2 d3=P2D1 6=6 p3=P3 b=6.1 7=7 ")
}

test "a group is cited only with others of its level, though one text can cite both" {
  var state = bill_with_parts()
  (one, other) = each(("p2", "1"), ("p2", "d3"), ("7.1", "d1"))
  expect writing.set_passage(
    edit state,
    "bill",
    "7.1",
    :text,
    :en,
    [cite([one, other])],
    5,
  ) fails error.Error { status: 409, code: "mixed_targets", .. }

  text = [cite([one]), cite([other]), cite(["d1", "d3"]), cite(["1", "7.1"])]
  expect writing.set_passage(edit state, "bill", "7.1", :text, :en, text) succeeds
}
