// These tests break each rule in `State.rules` on purpose. The routes never do, so nothing else
// would notice if a rule were weakened or removed.
import ./drafting
import ./samples { add, cite, empty_bill, federal }

fn is_allowed(before: State, role: Int, change: fn(edit State)) -> Bool {
  var after = copy before, tx = saved_state.fake_tx("ann", Moment.epoch(), role)
  change(edit after)
  saved_state.run_rules(before, after, edit tx)
  tx.broken_rule is none
}

test "only the administrator changes a scheme" {
  expect is_allowed(State {}, administrator_role, state => state.schemes.put("federal", federal()))
  expect not is_allowed(State {}, 0, state => state.schemes.put("federal", federal()))
}

fn with_bill() -> State {
  var state = empty_bill()
  state.schemes.put("unused", federal())
  state
}

test "a scheme in use still fits its bills" {
  name = each("federal", "unused")
  var roman = federal()
  roman.levels[0].numerals = :upper_roman
  expect is_allowed(with_bill(), 1, state => state.schemes.put(name, roman)) == (name == "unused")
  expect is_allowed(with_bill(), 1, state => state.schemes.remove(name)) == (name == "unused")
}

test "a bill keeps the scheme that it began with" {
  expect not is_allowed(with_bill(), 0, state => {
    _ = state.bills.update("bill", bill => bill.scheme = "unused")
  })
}

fn with_sections(is_frozen: Bool) -> State {
  var state = empty_bill()
  for id in ["a", "b"] { add(edit state, id, :end) }
  if is_frozen { drafting.freeze(edit state, "bill") }
  state
}

test "only a draft can be deleted, renumbered or rearranged" {
  is_frozen = each(false, true)
  (before, choice) = (with_sections(is_frozen), each(0..7))
  allowed = is_allowed(before, 0, state => match choice {
    0 => state.bills.remove("bill")
    1 => _ = state.bills.update("bill", bill => bill.is_frozen = false)
    2 => state.siblings.remove(("bill", top))
    3 => _ = state.siblings.update(("bill", top), list => list.insert_and_renumber(1, "c"))
    4 => _ = state.siblings.update(("bill", top), list => list.remove_and_renumber("b"))
    5 => _ = state.siblings.update(("bill", top), list => list.level = 2)
    else => _ = state.provisions.update(("bill", "b"), provision => provision.parent = "a")
  })

  expect allowed == not is_frozen
}

test "a repealed provision never changes" {
  var before = with_sections(true)
  expect is_allowed(before, 0, state => drafting.remove(edit state, "bill", "a"))
  drafting.remove(edit before, "bill", "a")
  expect not is_allowed(before, 0, state => state.provisions.put(("bill", "a"), Provision {
    parent: top,
  }))
}

test "no provision in force is inside a repealed one" {
  var before = with_sections(true)
  add(edit before, "a1", :under("a"))
  expect not is_allowed(before, 0, state => {
    _ = state.provisions.update(("bill", "a"), provision => provision.is_repealed = true)
  })

  is_repealed = each(false, true)
  if is_repealed { drafting.remove(edit before, "bill", "a") }
  allowed = is_allowed(before, 0, state => {
    _ = state.siblings.update(("bill", "a"), list => _ = list.insert_between(1, "a2"))
    state.provisions.put(("bill", "a2"), Provision { parent: "a" })
  })

  expect allowed == not is_repealed
}

test "a cited provision is in the bill, and isn't repealed" {
  var before = with_sections(false)
  drafting.set_text(edit before, "bill", "a", :en, [cite(["b"])])
  choice = each(0..4)
  allowed = is_allowed(before, 0, state => match choice {
    0 => state.provisions.remove(("bill", "a"))
    1 => state.provisions.remove(("bill", "b"))
    2 => _ = state.provisions.update(("bill", "b"), provision => provision.is_repealed = true)
    else =>
      _ = state.provisions.update(("bill", "b"), provision => provision.text.fr = [cite(["lost"])])
  })

  expect allowed == (choice == 0)
}
