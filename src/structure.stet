// The shape that every bill has, which its numbers and ranges rest on: each provision is listed
// just once, by its own parent, at a level that fits there. Levels rise from a parent to what's
// inside it, so no provision is inside itself.
import ./siblings { Siblings }
import ./state { State, top }

// Whether a change kept that shape. It looks only at what the changed rows could have broken.
pub fn is_kept(before: State, after: State) -> Bool {
  bills_end_empty = after.bills.all_changes(before.bills, (bill_id, _, now) => {
    now is not none or after.siblings.count_under(bill_id) == 0
  })

  lists_agree = after.siblings.all_changes(before.siblings, ((bill_id, parent), was, now) => {
    list_agrees(after, bill_id, parent, was, now)
  })

  provisions_agree = after.provisions.all_changes(before.provisions, ((bill_id, id), was, now) => {
    was?.parent == now?.parent
      or (id != top
        and (if was is some(earlier) {
          not is_listed(after, bill_id, earlier.parent, id)
        } else {
          true
        })
        and (if now is some(later) { is_listed(after, bill_id, later.parent, id) } else { true })
        and children_fit(after, bill_id, id))
  })

  bills_end_empty and lists_agree and provisions_agree
}

fn list_agrees(after: State, bill_id: Str, parent: Str, was: Siblings?, now: Siblings?) -> Bool {
  (earlier, later) = (ids_in(was), ids_in(now))
  if now is some(list) and (later.is_empty() or later.size < list.entries.size) { return false }

  // Those that joined the list have this parent, and those that left it don't.
  later.all(id => earlier.has(id) or parent_of(after, bill_id, id) == parent)
    and earlier.all(id => later.has(id) or parent_of(after, bill_id, id) != parent)
    and children_fit(after, bill_id, parent)
    and (was?.level == now?.level or later.all(id => children_fit(after, bill_id, id)))
}

fn ids_in(list: Siblings?) -> Set<Text> { Set.of((list else return Set()).ids()) }

fn parent_of(state: State, bill_id: Str, id: Str) -> Text? {
  state.provisions.read((bill_id, id), provision => provision.parent)
}

fn is_listed(state: State, bill_id: Str, parent: Str, id: Str) -> Bool {
  state.siblings.read((bill_id, parent), list => list.entries.any(entry => entry.id == id))
    else false
}

// Whether this has no children, or else is in a bill, at a level that theirs can be under.
fn children_fit(state: State, bill_id: Str, parent: Str) -> Bool {
  level = state.siblings.read((bill_id, parent), list => list.level) else return true
  bill = state.bills.get(bill_id) else return false
  above = if parent == top {
    -1
  } else {
    grandparent = parent_of(state, bill_id, parent) else return false
    state.siblings.read((bill_id, grandparent), list => list.level) else return false
  }

  above >= -1 and state.schemes.read(bill.scheme, scheme => scheme.can_nest(above, level)) == true
}
