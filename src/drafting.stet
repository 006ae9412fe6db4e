// The edits that drafters make to a bill. One that fails may leave the State half changed, so call
// them inside a change to the store, which is then discarded.
import error
import ./drafting/placing { Placement, Slot, find_slot, refuse_if_crowded, siblings_to_join }
import ./drafting/removing { detach, with_contents }
import ./drafting/unchanged { keeps_schemes, leaves_other_bills }
import ./drafting/writing { erase_passages }
import ./grouping
import ./scheme { Scheme, is_group }
import ./siblings { Siblings }
import ./state { Bill, Provision, State, groups_top, holder_of, top }
import ./structure {
  has_child, holds, is_linked, is_repealed, is_sound, keeps_shape_and_repeals, level_fits, level_of,
}

// A quota, which keeps a whole bill small enough to render in one request.
const max_provisions = 20_000

pub fn insert(edit state: State, bill_id: Str, id: Str, placement: Placement) {
  require id != top, id != groups_top
  claim if succeeds { keeps_shape_and_repeals(old state, state) }

  bill = state.bill(bill_id)
  if state.provisions.count_under(bill_id) >= max_provisions {
    fail error.conflict("A bill can have {max_provisions} provisions.", code: "bill_full")
  }

  scheme = state.scheme_of(bill)
  (Slot { parent, group, at }, wanted) = find_slot(state, scheme, bill_id, placement)
  var siblings = siblings_to_join(state, scheme, bill_id, parent, wanted)
  if not bill.is_frozen {
    siblings.insert_and_renumber(at, id)
  } else if not siblings.insert_between(at, id) {
    fail error.conflict("A number there would have too many decimal places.", code: "bill_full")
  }

  state.siblings.put((bill_id, parent), siblings)
  state.provisions.insert((bill_id, id), Provision { parent, group })
  refuse_if_crowded(state, bill_id, holder_of(parent, group))
}

// Freezing a bill again changes nothing.
pub fn freeze(edit state: State, bill_id: Str) {
  claim if succeeds { keeps_shape_and_repeals(old state, state) }

  state.bills.put(bill_id, Bill { ..state.bill(bill_id), is_frozen: true })
}

pub fn delete_bill(edit state: State, bill_id: Str) {
  claim if succeeds {
    not (old state).is_frozen(bill_id) and leaves_other_bills(old state, state, bill_id)
  }

  claim if succeeds { keeps_shape_and_repeals(old state, state) }

  if state.bill(bill_id).is_frozen {
    fail error.conflict("A frozen bill can't be deleted.", code: "frozen")
  }

  state.bills.remove(bill_id)
  _ = state.provisions.remove_range(:under(bill_id))
  _ = state.siblings.remove_range(:under(bill_id))
}
