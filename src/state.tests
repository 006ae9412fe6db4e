// These tests break each rule in `State.rules` on purpose. The routes never do, so nothing else
// would notice if a rule were weakened or removed.
import ./samples { empty_bill, federal }

fn is_allowed(before: State, role: Int, change: fn(edit State)) -> Bool {
  var after = copy before, tx = saved_state.fake_tx("ann", Moment.epoch(), role)
  change(edit after)
  saved_state.run_rules(before, after, edit tx)
  tx.broken_rule is none
}

test "only the administrator changes a scheme" {
  expect is_allowed(State {}, administrator_role, state => state.schemes.put("federal", federal()))
  expect not is_allowed(State {}, 0, state => state.schemes.put("federal", federal()))
}

fn with_bill() -> State {
  var state = empty_bill()
  state.schemes.put("unused", federal())
  state
}

test "a scheme in use still fits its bills" {
  name = each("federal", "unused")
  var roman = federal()
  roman.levels[0].numerals = :upper_roman
  expect is_allowed(with_bill(), 1, state => state.schemes.put(name, roman)) == (name == "unused")
  expect is_allowed(with_bill(), 1, state => state.schemes.remove(name)) == (name == "unused")
}

test "a bill keeps the scheme that it began with" {
  expect not is_allowed(with_bill(), 0, state => {
    _ = state.bills.update("bill", bill => bill.scheme = "unused")
  })
}
