// Inserting a provision, which renumbers its siblings in a draft, but not in a frozen bill.
import error
import ../state { Provision, State, groups_top, holder_of, top }
import ../structure { keeps_shape_and_repeals }
import ./placing { Placement, Slot, find_slot, refuse_if_crowded, siblings_to_join }

// A quota, which keeps a whole bill small enough to render in one request.
const max_provisions = 20_000

pub fn insert(edit state: State, bill_id: Str, id: Str, placement: Placement) {
  require id != top, id != groups_top
  claim if succeeds { keeps_shape_and_repeals(old state, state) }

  bill = state.bill(bill_id)
  if state.provisions.count_under(bill_id) >= max_provisions {
    fail error.conflict("A bill can have {max_provisions} provisions.", code: "bill_full")
  }

  scheme = state.scheme_of(bill)
  (Slot { parent, group, at }, wanted) = find_slot(state, scheme, bill_id, placement)
  var siblings = siblings_to_join(state, scheme, bill_id, parent, wanted)
  if not bill.is_frozen {
    siblings.insert_and_renumber(at, id)
  } else if not siblings.insert_between(at, id) {
    fail error.conflict("A number there would have too many decimal places.", code: "bill_full")
  }

  state.siblings.put((bill_id, parent), siblings)
  state.provisions.insert((bill_id, id), Provision { parent, group })
  refuse_if_crowded(state, bill_id, holder_of(parent, group))
}
