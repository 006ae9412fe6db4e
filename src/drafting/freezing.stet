// Freezing a bill, and deleting one that isn't frozen.
import error
import ../state { Bill, State }
import ../structure { keeps_shape_and_repeals }
import ./unchanged { leaves_other_bills }

// Freezing a bill again changes nothing.
pub fn freeze(edit state: State, bill_id: Str) {
  claim if succeeds { keeps_shape_and_repeals(old state, state) }

  state.bills.put(bill_id, Bill { ..state.bill(bill_id), is_frozen: true })
}

pub fn delete_bill(edit state: State, bill_id: Str) {
  claim if succeeds {
    not (old state).is_frozen(bill_id) and leaves_other_bills(old state, state, bill_id)
  }

  claim if succeeds { keeps_shape_and_repeals(old state, state) }

  if state.bill(bill_id).is_frozen {
    fail error.conflict("A frozen bill can't be deleted.", code: "frozen")
  }

  state.bills.remove(bill_id)
  _ = state.provisions.remove_range(:under(bill_id))
  _ = state.siblings.remove_range(:under(bill_id))
}
