// These tests break a bill's shape on purpose, in each way that one or two wrong rows can.
import server/saved_state
import ./drafting/freezing
import ./drafting/moving
import ./drafting/placing { Placement }
import ./samples { add, empty_bill }
import ./scheme { inner_group, outer_group }
import ./state { Provision, administrator_role }

// Sections a and b. Section a has subsection a1, with paragraph x and its subparagraph y.
fn sample() -> State {
  var state = empty_bill()
  for id in ["a", "b"] { add(edit state, id, :end) }
  for (id, parent) in [("a1", "a"), ("x", "a1"), ("y", "x")] { add(edit state, id, :under(parent)) }
  state
}

fn is_allowed(change: fn(edit State)) -> Bool {
  before = sample()
  var after = copy before, tx = saved_state.fake_tx("admin", Moment.epoch(), administrator_role)
  change(edit after)
  saved_state.run_rules(before, after, edit tx)
  expect is_kept(before, after) == (tx.broken_rule is none)
  tx.broken_rule is none
}

// Lists these ids under a parent, and leaves their own rows alone.
fn State.list(edit self, parent: Str, level: Int, ids: [Str]) {
  var list = Siblings(level)
  for at, id in ids { list.insert_and_renumber(at, id) }
  @siblings.put(("bill", parent), list)
}

fn State.set_parent(edit self, id: Str, parent: Str) {
  @provisions.put(("bill", id), Provision { parent })
}

test "a provision is listed just once, by its own parent" {
  expect is_allowed(state => state.list(top, 0, ["b", "a"]))
  expect not is_allowed(state => state.list(top, 0, ["a", "b", "a"]))
  expect not is_allowed(state => state.list(top, 0, ["a"]))
  expect not is_allowed(state => state.list(top, 0, ["a", "b", "lost"]))
  expect not is_allowed(state => state.list("b", 1, ["a1"]))
  expect not is_allowed(state => state.list("b", 1, []))
  expect not is_allowed(state => state.siblings.remove(("bill", "x")))
  expect not is_allowed(state => state.set_parent(each("new", "b"), "a"))
  expect not is_allowed(state => state.provisions.remove(("bill", "b")))
}

test "a move has to change both lists" {
  (leaves, joins) = (each(false, true), each(false, true))
  allowed = is_allowed(state => {
    state.set_parent("b", "a")
    if leaves { state.list(top, 0, ["a"]) }
    if joins { state.list("a", 1, ["a1", "b"]) }
  })

  expect allowed == (leaves and joins)
}

test "a level fits under its parent's, and over those inside it" {
  level = each(-2..8)
  expect is_allowed(state => state.list("x", level, ["y"])) == (level == 3)
  expect is_allowed(state => state.list("a", level, ["a1"])) == (level == 1)
  allowed = is_allowed(state => {
    state.set_parent("new", "b")
    state.list("b", level, ["new"])
  })

  expect allowed == (level is 1 | 2)
}

test "the bill holds the outer groups, and they hold the inner ones" {
  (outer, inner) = (each(-5..2), each(-5..2))
  allowed = is_allowed(state => {
    state.set_parent("part", groups_top)
    state.list(groups_top, outer, ["part"])
    state.set_parent("division", "part")
    state.list("part", inner, ["division"])
  })

  expect allowed == (outer == outer_group and inner == inner_group)
}

test "what's inside a moved provision has to fit under its new level" {
  expect is_allowed(state => moving.move(edit state, "bill", "x", Placement {}))
  expect not is_allowed(state => {
    moving.move(edit state, "bill", "x", Placement {})
    state.list("x", 3, ["y"])
  })
}

test "no provision is inside itself" {
  expect not is_allowed(state => {
    state.set_parent("b", "b")
    state.list(top, 0, ["a"])
    state.list("b", 1, ["b"])
  })

  expect not is_allowed(state => {
    state.set_parent(top, top)
    state.list(top, 0, ["a", "b", top])
  })
}

test "nothing outlasts its parent, or its bill" {
  expect is_allowed(state => freezing.delete_bill(edit state, "bill"))
  expect not is_allowed(state => state.bills.remove("bill"))
  expect not is_allowed(state => {
    state.provisions.remove(("bill", "a"))
    state.list(top, 0, ["b"])
  })
}
