import ./drafting/placing { Spot }
import ./name { Name }
import ./views { View }
import ./samples { add, bill_with_parts, cite, empty_bill, listing, three_sections }

test "a draft is renumbered as provisions are inserted" {
  var state = empty_bill()
  add(edit state, "a", :end)
  add(edit state, "b", :end)
  add(edit state, "b1", :under("b"))
  add(edit state, "b2", :after("b1"))
  add(edit state, "x", :under("b2"))
  expect listing(state, :en) == "a=1 b=2 b1=2(1) b2=2(2) x=2(2)(a)"

  add(edit state, "c", :before("b"))
  add(edit state, "b0", :before("b1"))
  expect listing(state, :fr) == "a=1 c=2 b=3 b0=3(1) b1=3(2) b2=3(3) x=3(3)a)"
}

test "only an optional level can be skipped, and siblings share a level" {
  var state = empty_bill()
  expect add(edit state, "a", :end, "subsection") fails error.Error { code: "wrong_level", .. }
  add(edit state, "a", :end)
  expect add(edit state, "x", :under("a"), each("section", "subparagraph")) fails error.Error {
    code: "wrong_level",
    ..,
  }

  add(edit state, "x", :under("a"), "paragraph")
  add(edit state, "y", :under("a"))
  expect add(edit state, "z", :under("a"), "subsection") fails error.Error {
    code: "wrong_level",
    ..,
  }

  expect listing(state, :en) == "a=1 x=1(a) y=1(b)"
}

test "nothing goes under the innermost level, or beside a provision that isn't there" {
  var state = empty_bill()
  add(edit state, "0", :end)
  for depth in 1..6 { add(edit state, "{depth}", :under("{depth - 1}")) }
  expect listing(state, :en).ends_with("5=1(1)(a)(i)(A)(I)")
  expect add(edit state, "6", :under("5")) fails error.Error { code: "wrong_level", .. }
  expect add(edit state, "6", each(Spot.after("lost"), :under(""))) fails error.Error {
    code: "unknown_provision",
    ..,
  }
}

test "a deleted bill leaves nothing behind" {
  var state = empty_bill()
  add(edit state, "a", :end)
  delete_bill(edit state, "bill")
  expect state.bills.size() + state.provisions.size() + state.siblings.size() == 0
}

test "in a frozen bill, an insertion changes no other number" {
  var state = empty_bill()
  for id in ["a", "b"] { add(edit state, id, :end) }
  for id in ["x", "y"] { add(edit state, id, :under("b"), "paragraph") }
  freeze(edit state, "bill")

  add(edit state, "c", :after("a"))
  add(edit state, "c1", :under("c"))
  add(edit state, "z", :before("y"))
  add(edit state, "d", :end)
  expect listing(state, :en) == "a=1 c=1.1 c1=1.1(1) b=2 x=2(a) z=2(a.1) y=2(b) d=3"
  expect delete_bill(edit state, "bill") fails error.Error { code: "frozen", .. }
}

fn after_move(id: Str, at: Spot, level: Name? = none) -> Text {
  var state = three_sections()
  move(edit state, "bill", id, Placement { at, level })
  listing(state, :en)
}

test "a move renumbers both places, and brings the provision's contents" {
  expect after_move("a", :after("b")) == "b=1 b1=1(1) x=1(1)(a) a=2 c=3"
  expect after_move("c", :before("b")) == "a=1 c=2 b=3 b1=3(1) x=3(1)(a)"
  expect after_move("b1", :under("c")) == "a=1 b=2 c=3 b1=3(1) x=3(1)(a)"
}

test "a moved provision and its contents change level only if they have to" {
  expect after_move("x", :under("a")) == "a=1 x=1(a) b=2 b1=2(1) c=3"
  expect after_move("b1", :end) == "a=1 b=2 c=3 b1=4 x=4(a)"
  expect after_move("b", :under("a")) == "a=1 b=1(1) b1=1(1)(a) x=1(1)(a)(i) c=2"
  expect after_move("b1", :under("b"), "paragraph") == "a=1 b=2 b1=2(a) x=2(a)(i) c=3"
}

test "a provision can't move into itself, past the innermost level, or once it's frozen" {
  expect after_move(
    "b",
    each(Spot.under("b"), :after("b"), :under("x"), :before("b1")),
  ) fails error.Error { code: "circular", .. }

  var state = three_sections()
  add(edit state, "1", :under("a"))
  for depth in 2..4 { add(edit state, "{depth}", :under("{depth - 1}")) }
  expect move(edit state, "bill", "b", Placement { at: :under("3") }) fails error.Error {
    code: "wrong_level",
    ..,
  }

  state = three_sections()
  freeze(edit state, "bill")
  expect move(edit state, "bill", "a", Placement {}) fails error.Error { code: "frozen", .. }
}

// Each provision goes under an earlier one, or is a section. Some ask to be paragraphs, and so may
// skip a level.
type Shape = List<(u8, Bool)> where it.size <= 8

// It begins with two sections, of which the first has two subsections.
fn bill_of(shape: Shape) -> State {
  var state = empty_bill(), ids: List<Text> = ["a", "b", "a1", "a2"]
  for id in ids {
    add(edit state, id, if id.size == 1 { :end } else { :under("a") })
  }

  for at, (choice, is_paragraph) in shape {
    spot: Spot = if ids.get(Int(choice) % (ids.size + 1)) is some(id) { :under(id) } else { :end }
    add(edit state, "{at}", spot, if is_paragraph { "paragraph" } else { none }) catch refusal {
      expect refusal.code == "wrong_level"
      continue
    }

    ids.push("{at}")
  }

  state
}

// Moves a provision to where it was shown among `all`, and names the level that it had.
fn put_back(edit state: State, all: [View], shown: View) {
  siblings = all.filter(other => other.parent == shown.parent).map(other => other.id)
  position = siblings.find(shown.id) else panic("it's among them")
  at: Spot = if siblings.get(position + 1) is some(next) {
    :before(next)
  } else if shown.parent is some(parent) {
    :under(parent)
  } else {
    :end
  }

  move(edit state, "bill", shown.id, Placement { at, level: shown.level })
}

test "any move can be undone, by moving back and then naming each level from the top down" (
  shape: Shape,
  choice: u8,
) {
  start = bill_of(shape)
  all = views.all(start, "bill").provisions
  moved = all[Int(choice) % all.size]
  for at in all.flat_map(other => [Spot.before(other.id), :under(other.id)]) {
    var state = copy start
    move(edit state, "bill", moved.id, Placement { at }) catch refusal {
      expect refusal.code is "circular" | "wrong_level"
      continue
    }

    for shown in [moved] + all { put_back(edit state, all, shown) }
    expect views.all(state, "bill").provisions == all
  }
}
