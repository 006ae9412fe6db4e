// The shape that every bill has, which its numbers and ranges rest on: each provision is listed
// just once, by its own parent, at a level that fits there. Levels rise from a parent to what's
// inside it, so no provision is inside itself.
import ./scheme { above_groups, above_sections, nests }
import ./siblings { Siblings }
import ./state { State, groups_top, top }

// Whether a change kept that shape. It looks only at what the changed rows could have broken.
pub fn is_kept(before: State, after: State) -> Bool {
  bills_end_empty = after.bills.all_changes(before.bills, (bill_id, _, now) => {
    now is not none or after.siblings.count_under(bill_id) == 0
  })

  var changed = ChangedLists()
  lists_agree = after.siblings.all_changes(before.siblings, ((bill_id, parent), was, now) => {
    ids = ids_in(now)
    agrees = list_agrees(after, bill_id, parent, was, now, ids)
    changed[(bill_id, parent)] = ids
    agrees
  })

  provisions_agree = after.provisions.all_changes(before.provisions, ((bill_id, id), was, now) => {
    was?.parent == now?.parent
      or (id != top
        and id != groups_top
        and (if was is some(earlier) {
          not is_listed(after, changed, bill_id, earlier.parent, id)
        } else {
          true
        })
        and (if now is some(later) {
          is_listed(after, changed, bill_id, later.parent, id)
        } else {
          true
        })
        and children_fit(after, bill_id, id))
  })

  bills_end_empty and lists_agree and provisions_agree
}

fn list_agrees(
  after: State,
  bill_id: Str,
  parent: Str,
  was: Siblings?,
  now: Siblings?,
  later: Set<Text>,
) -> Bool {
  earlier = ids_in(was)
  if now is some(list) and (later.is_empty() or later.size < list.entries.size) { return false }

  // Those that joined the list have this parent, and those that left it don't.
  later.all(id => earlier.has(id) or parent_of(after, bill_id, id) == parent)
    and earlier.all(id => later.has(id) or parent_of(after, bill_id, id) != parent)
    and children_fit(after, bill_id, parent)
    and (was?.level == now?.level or later.all(id => children_fit(after, bill_id, id)))
}

fn ids_in(list: Siblings?) -> Set<Text> { Set.of((list else return Set()).ids()) }

fn parent_of(state: State, bill_id: Str, id: Str) -> Text? {
  state.provisions.read((bill_id, id), provision => provision.parent)
}

// The ids in each list that changed. Removing a Part takes thousands of sections out of a list
// that still has thousands, which is too long to search for each of them.
type ChangedLists = Map<(Text, Text), Set<Text>>

fn is_listed(state: State, changed: ChangedLists, bill_id: Str, parent: Str, id: Str) -> Bool {
  if changed.get((bill_id, parent)) is some(ids) { return ids.has(id) }
  state.siblings.read((bill_id, parent), list => list.entries.any(entry => entry.id == id))
    else false
}

// Whether this has no children, or else is in a bill, at a level that theirs can be under.
fn children_fit(state: State, bill_id: Str, parent: Str) -> Bool {
  level = state.siblings.read((bill_id, parent), list => list.level) else return true
  bill = state.bills.get(bill_id) else return false
  above = state.find_level(bill_id, parent) else return false
  above >= above_groups
    and state.schemes.read(bill.scheme, scheme => scheme.can_nest(above, level)) == true
}

// The same shape, said of all the rows at once. Every change is proved to keep it.
pub spec fn is_sound(state: State) -> Bool {
  is_linked(state) and every key: (Text, Text) { level_fits(state, key) }
}

// No provision in force is inside a repealed one.
pub spec fn has_whole_repeals(state: State) -> Bool {
  every key: (Text, Text) {
    if state.provisions.row(key) is some(provision) and not provision.is_repealed {
      not is_repealed(state, (key.0, provision.holder()))
    }
  }
}

pub spec fn is_repealed(state: State, key: (Text, Text)) -> Bool {
  state.provisions.row(key) is some(provision) and provision.is_repealed
}

// The two are kept apart, since a bill that an earlier release saved may only have the first.
pub spec fn keeps_shape_and_repeals(before: State, after: State) -> Bool {
  if is_sound(before) {
    is_sound(after) and if has_whole_repeals(before) { has_whole_repeals(after) }
  }
}

pub proof fn new_state_has_both() { claim is_sound(State {}) and has_whole_repeals(State {}) }

pub spec fn is_linked(state: State) -> Bool {
  (every key: (Text, Text) { is_in_parents_list(state, key) })
    and every key: (Text, Text) { lists_own_children(state, key) }
}

pub spec fn is_in_parents_list(state: State, key: (Text, Text)) -> Bool {
  provision = state.provisions.row(key) else return true
  key.1 != top and key.1 != groups_top and has_child(state, key.0, provision.parent, key.1)
}

pub spec fn has_child(state: State, bill_id: Text, parent: Text, id: Text) -> Bool {
  state.siblings.row((bill_id, parent)) is some(list) and list.lists(id)
}

pub spec fn holds(state: State, bill_id: Text, holder: Text, id: Text) -> Bool {
  has_child(state, bill_id, holder, id)
    or (state.provisions.row((bill_id, id)) is some(section)
      and section.parent == top
      and section.group == holder)
}

// A list has a parent that exists. It has only that one's children, and each of them once.
pub spec fn lists_own_children(state: State, key: (Text, Text)) -> Bool {
  list = state.siblings.row(key) else return true
  (key.1 == top or key.1 == groups_top or state.provisions.row(key) is not none)
    and list.has_no_repeats()
    and every id: Text {
      if list.lists(id) { state.provisions.row((key.0, id))?.parent == key.1 }
    }
}

// The level of the provision with this key, or of what stands for the bill.
pub spec fn level_of(state: State, key: (Text, Text)) -> Int {
  if key.1 == groups_top { return above_groups }
  provision = state.provisions.row(key) else return above_sections
  list = state.siblings.row((key.0, provision.parent)) else return above_sections
  list.level
}

// The provisions directly under this key have a level that their bill's scheme allows there.
pub spec fn level_fits(state: State, key: (Text, Text)) -> Bool {
  list = state.siblings.row(key) else return true
  bill = state.bills.row(key.0) else return false
  scheme = state.schemes.row(bill.scheme) else return false
  nests(scheme, level_of(state, key), list.level)
}
