import ../name { Name }
import ../samples { add, empty_bill, listing, three_sections }
import ../views { View }
import ./freezing { freeze }
import ./placing { Spot }

fn after_move(id: Str, at: Spot, level: Name? = none) -> Text {
  var state = three_sections()
  move(edit state, "bill", id, Placement { at, level })
  listing(state, :en)
}

test "a move renumbers both places, and brings the provision's contents" {
  expect after_move("a", :after("b")) == "b=1 b1=1(1) x=1(1)(a) a=2 c=3"
  expect after_move("c", :before("b")) == "a=1 c=2 b=3 b1=3(1) x=3(1)(a)"
  expect after_move("b1", :under("c")) == "a=1 b=2 c=3 b1=3(1) x=3(1)(a)"
}

test "a moved provision and its contents change level only if they have to" {
  expect after_move("x", :under("a")) == "a=1 x=1(a) b=2 b1=2(1) c=3"
  expect after_move("b1", :end) == "a=1 b=2 c=3 b1=4 x=4(a)"
  expect after_move("b", :under("a")) == "a=1 b=1(1) b1=1(1)(a) x=1(1)(a)(i) c=2"
  expect after_move("b1", :under("b"), "paragraph") == "a=1 b=2 b1=2(a) x=2(a)(i) c=3"
}

test "a provision can't move into itself, past the innermost level, or once it's frozen" {
  expect after_move(
    "b",
    each(Spot.under("b"), :after("b"), :under("x"), :before("b1")),
  ) fails error.Error { code: "circular", .. }

  var state = three_sections()
  add(edit state, "1", :under("a"))
  for depth in 2..4 { add(edit state, "{depth}", :under("{depth - 1}")) }
  expect move(edit state, "bill", "b", Placement { at: :under("3") }) fails error.Error {
    code: "wrong_level",
    ..,
  }

  state = three_sections()
  freeze(edit state, "bill")
  expect move(edit state, "bill", "a", Placement {}) fails error.Error { code: "frozen", .. }
}

// Each provision goes under an earlier one, or is a section. Some ask to be paragraphs, and so may
// skip a level.
type Shape = List<(u8, Bool)> where it.size <= 8

// It begins with two sections, of which the first has two subsections.
fn bill_of(shape: Shape) -> State {
  var state = empty_bill(), ids: List<Text> = ["a", "b", "a1", "a2"]
  for id in ids {
    add(edit state, id, if id.size == 1 { :end } else { :under("a") })
  }

  for at, (choice, is_paragraph) in shape {
    spot: Spot = if ids.get(Int(choice) % (ids.size + 1)) is some(id) { :under(id) } else { :end }
    add(edit state, "{at}", spot, if is_paragraph { "paragraph" } else { none }) catch refusal {
      expect refusal.code == "wrong_level"
      continue
    }

    ids.push("{at}")
  }

  state
}

// Moves a provision to where it was shown among `all`, and names the level that it had.
fn put_back(edit state: State, all: [View], shown: View) {
  siblings = all.filter(other => other.parent == shown.parent).map(other => other.id)
  position = siblings.find(shown.id) else panic("it's among them")
  at: Spot = if siblings.get(position + 1) is some(next) {
    :before(next)
  } else if shown.parent is some(parent) {
    :under(parent)
  } else {
    :end
  }

  move(edit state, "bill", shown.id, Placement { at, level: shown.level })
}

test "any move can be undone, by moving back and then naming each level from the top down" (
  shape: Shape,
  choice: u8,
) {
  start = bill_of(shape)
  all = views.all(start, "bill").provisions
  moved = all[Int(choice) % all.size]
  for at in all.flat_map(other => [Spot.before(other.id), :under(other.id)]) {
    var state = copy start
    move(edit state, "bill", moved.id, Placement { at }) catch refusal {
      expect refusal.code is "circular" | "wrong_level"
      continue
    }

    for shown in [moved] + all { put_back(edit state, all, shown) }
    expect views.all(state, "bill").provisions == all
  }
}
