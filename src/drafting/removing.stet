// Removing a provision, which erases it from a draft and repeals it in a frozen bill.
part removing_lemmas

import error
import ../state { Provision, State, groups_top, top }
import ../structure { has_child, holds, is_linked, is_repealed, is_sound, keeps_shape_and_repeals }
import ./unchanged { keeps_schemes, leaves_other_bills }
import ./writing { erase_passages }

// Erases or repeals a provision, with all that's inside it.
pub fn remove(edit state: State, bill_id: Str, id: Str) {
  claim if succeeds { keeps_shape_and_repeals(old state, state) }

  provision = state.provision(bill_id, id)
  provision.refuse_if_repealed()
  ids = Set.of(with_contents(state, bill_id, id))
  if ids.any(each_id => state.citing(bill_id, each_id).any(citing => not ids.has(citing))) {
    fail error.conflict("Another provision cites it, or something inside it.", code: "cited")
  }

  if state.is_frozen(bill_id) {
    repeal(edit state, bill_id, ids)
  } else {
    erase(edit state, bill_id, provision.parent, ids)
  }
}

// They stay in their lists, so that their numbers stay taken.
fn repeal(edit state: State, bill_id: Str, ids: Set<Text>) {
  claim if succeeds and includes_contents(old state, bill_id, ids) {
    keeps_shape_and_repeals(old state, state)
  }

  for id in ids {
    invariant has_repealed(old state, state, bill_id, ids, _rest)

    erase_passages(edit state, bill_id, id)
    _ = state.provisions.update((bill_id, id), provision => provision.is_repealed = true)
  }
}

// `parent` lists the outermost of them.
fn erase(edit state: State, bill_id: Str, parent: Str, ids: Set<Text>) {
  claim if succeeds and is_sound(old state) and is_branch_of(old state, bill_id, parent, ids) {
    keeps_shape_and_repeals(old state, state)
  } by {
    erasing_keeps_shape(old state, state, bill_id, parent, ids)
  }

  detach(edit state, bill_id, parent, ids)
  detach(edit state, bill_id, top, ids)  // a group's sections
  spec detached = state
  for id in ids {
    invariant leaves_other_bills(old state, state, bill_id)
    invariant has_erased(detached, state, bill_id, ids, _rest)

    erase_passages(edit state, bill_id, id)
    state.provisions.remove((bill_id, id))
    state.siblings.remove((bill_id, id))
  }
}

// Takes any of these provisions of a draft out of a parent's list. A move begins with this too.
pub fn detach(edit state: State, bill_id: Str, parent: Str, ids: Set<Text>) {
  claim identical(state, State { ..old state, siblings: state.siblings })
  claim state.siblings.differs_only_at((old state).siblings, (bill_id, parent))
  claim every id: Text {
    has_child(state, bill_id, parent, id)
      == (has_child(old state, bill_id, parent, id) and not ids.has(id))
  }

  claim if state.siblings.row((bill_id, parent)) is some(now) {
    (old state).siblings.row((bill_id, parent)) is some(was)
      and now.level == was.level
      and if was.has_no_repeats() { now.has_no_repeats() }
  }

  var siblings = state.siblings.get((bill_id, parent)) else return
  if not siblings.entries.any(entry => ids.has(entry.id)) { return }
  siblings.remove_and_renumber(ids)

  // An empty list would still hold the parent's next child to its level.
  if siblings.entries.is_empty() {
    state.siblings.remove((bill_id, parent))
  } else {
    state.siblings.put((bill_id, parent), siblings)
  }
}

// This provision, and every one inside it.
pub fn with_contents(state: State, bill_id: Str, id: Str) -> List<Text> {
  claim result.has(id) and has_only_contents(state, bill_id, id, result)
  claim has_all_children(state, bill_id, result, [])

  var ids: List<Text> = [id]
  children = state.contents(bill_id, id)
  for done, next in children {
    invariant has_all_children(state, bill_id, ids, children[done..])

    // allow(may-not-terminate): a bill is no deeper than its scheme, which has up to 12 levels.
    ids.append(with_contents(state, bill_id, next))
  }

  ids
}
