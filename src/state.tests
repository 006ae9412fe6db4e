// These tests break each rule in `State.rules` on purpose. The routes never do, so nothing else
// would notice if a rule were weakened or removed.
import ./samples { federal }

fn is_allowed(before: State, role: Int, change: fn(edit State)) -> Bool {
  var after = copy before, tx = saved_state.fake_tx("ann", Moment.epoch(), role)
  change(edit after)
  saved_state.run_rules(before, after, edit tx)
  tx.broken_rule is none
}

test "only the administrator changes a scheme" {
  expect is_allowed(State {}, administrator_role, state => state.schemes.put("federal", federal()))
  expect not is_allowed(State {}, 0, state => state.schemes.put("federal", federal()))
}
