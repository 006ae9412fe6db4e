// The edits that drafters make to a bill. One that fails may leave the State half changed, so call
// them inside a change to the store, which is then discarded.
import error
import ./drafting/placing { Placement, Slot, find_slot, refuse_if_crowded, siblings_to_join }
import ./drafting/unchanged { keeps_schemes, leaves_other_bills }
import ./drafting/writing { erase_passages }
import ./grouping
import ./language { Both, Language }
import ./name { Name }
import ./scheme { Scheme, is_group }
import ./siblings { Siblings }
import ./state { Bill, Provision, State, groups_top, holder_of, top }
import ./structure {
  has_child, holds, is_linked, is_repealed, is_sound, keeps_shape_and_repeals, level_fits, level_of,
}

// A quota, which keeps a whole bill small enough to render in one request.
const max_provisions = 20_000

pub fn insert(edit state: State, bill_id: Str, id: Str, placement: Placement) {
  require id != top, id != groups_top
  claim if succeeds { keeps_shape_and_repeals(old state, state) }

  bill = state.bill(bill_id)
  if state.provisions.count_under(bill_id) >= max_provisions {
    fail error.conflict("A bill can have {max_provisions} provisions.", code: "bill_full")
  }

  scheme = state.scheme_of(bill)
  (Slot { parent, group, at }, wanted) = find_slot(state, scheme, bill_id, placement)
  var siblings = siblings_to_join(state, scheme, bill_id, parent, wanted)
  if not bill.is_frozen {
    siblings.insert_and_renumber(at, id)
  } else if not siblings.insert_between(at, id) {
    fail error.conflict("A number there would have too many decimal places.", code: "bill_full")
  }

  state.siblings.put((bill_id, parent), siblings)
  state.provisions.insert((bill_id, id), Provision { parent, group })
  refuse_if_crowded(state, bill_id, holder_of(parent, group))
}

// Moves a provision and all that's inside it. Each keeps its level if that still fits. If it stays
// under the same parent, its siblings take any level that's named too.
pub fn move(edit state: State, bill_id: Str, id: Str, placement: Placement) {
  claim if succeeds {
    not (old state).is_frozen(bill_id) and leaves_other_bills(old state, state, bill_id)
  }

  claim if succeeds { keeps_shape_and_repeals(old state, state) }

  level = state.siblings_of(bill_id, id).level
  if state.is_frozen(bill_id) {
    fail error.conflict("A move would change a frozen number.", code: "frozen")
  }

  if placement.at is :before(other) | :after(other) | :under(other)
      and with_contents(state, bill_id, id).has(other) {
    fail error.conflict("A provision can't be placed by itself or its contents.", code: "circular")
  }

  former_parent = state.provision(bill_id, id).parent
  detach(edit state, bill_id, former_parent, Set.of([id]))
  scheme = state.scheme_of(state.bill(bill_id))
  (Slot { parent, group, at }, wanted) = find_slot(state, scheme, bill_id, placement, level)
  var placed: List<Text> = [id]
  if parent == former_parent and wanted is some(named) and named != level {
    _ = state.siblings.update((bill_id, parent), others => others.level = named)
    placed.append(state.children(bill_id, parent))
  }

  var siblings = siblings_to_join(state, scheme, bill_id, parent, wanted, level)
  siblings.insert_and_renumber(at, id)
  state.siblings.put((bill_id, parent), siblings)
  _ = state.provisions.update((bill_id, id), provision => {
    provision.parent = parent
    provision.group = group
  })

  refuse_if_crowded(state, bill_id, holder_of(parent, group))
  prove if is_sound(old state) { is_linked(state) }
  prove if is_sound(old state) {
    every key: (Text, Text) { is_among(key, bill_id, placed) or level_fits(state, key) }
  }

  fit_contents(edit state, scheme, bill_id, placed)
  prove keeps_shape_and_repeals(old state, state)
  if is_group(level) { grouping.sort_sections(edit state, bill_id) }
}

// Gives what's inside each of these provisions levels that fit under its new one.
fn fit_contents(edit state: State, scheme: Scheme, bill_id: Str, ids: [Text]) {
  proved require is_scheme_of(state, bill_id, scheme)
  claim identical(state, State { ..old state, siblings: state.siblings })
  claim leaves_other_bills(old state, state, bill_id)
  claim has_same_entries(old state, state)
  claim if succeeds and is_linked(old state) {
    every key: (Text, Text) {
      if is_among(key, bill_id, ids) or level_fits(old state, key) { level_fits(state, key) }
    }
  }

  for done, id in ids {
    invariant has_same_entries(old state, state)
    invariant if is_linked(old state) {
      every key: (Text, Text) {
        if is_among(key, bill_id, ids[..done]) or level_fits(old state, key) {
          level_fits(state, key)
        }
      }
    }

    var children = state.siblings.get((bill_id, id)) else continue
    level = state.level(bill_id, id)
    if scheme.can_nest(level, children.level) { continue }
    children.level = level + 1
    if not scheme.can_nest(level, children.level) {
      fail error.conflict("The scheme has no level left for its contents.", code: "wrong_level")
    }

    // The new level can only put these children's own contents out of place.
    inner = children.ids()
    state.siblings.put((bill_id, id), children)

    // allow(may-not-terminate): a bill is no deeper than its scheme, which has up to 10 levels.
    fit_contents(edit state, scheme, bill_id, inner)
  }
}

// Removes a provision and all that's inside it. In a frozen bill they're repealed instead, and stay
// in their lists, so that their numbers stay taken.
pub fn remove(edit state: State, bill_id: Str, id: Str) {
  claim if succeeds { keeps_shape_and_repeals(old state, state) }

  state.provision(bill_id, id).refuse_if_repealed()
  ids = Set.of(with_contents(state, bill_id, id))
  prove if is_linked(state) { not ids.has(top) and not ids.has(groups_top) }
  if ids.any(each_id => state.citing(bill_id, each_id).any(citing => not ids.has(citing))) {
    fail error.conflict("Another provision cites it, or something inside it.", code: "cited")
  }

  if state.is_frozen(bill_id) {
    prove if is_linked(state) {
      every other: Text {
        if state.provisions.row((bill_id, other)) is some(inner) and ids.has(inner.holder()) {
          ids.has(other)
        }
      }
    }

    for each_id in ids {
      invariant identical(state.siblings, (old state).siblings)
      invariant keeps_schemes(old state, state)
      invariant every key: (Text, Text) {
        state.provisions.row(key)?.parent == (old state).provisions.row(key)?.parent
          and state.provisions.row(key)?.group == (old state).provisions.row(key)?.group
      }

      invariant every key: (Text, Text) {
        is_repealed(state, key)
          == (is_repealed(old state, key)
            or (key.0 == bill_id and ids.has(key.1) and not _rest.has(key.1)))
      }

      repeal(edit state, bill_id, each_id)
    }
  } else {
    detach(edit state, bill_id, state.provision(bill_id, id).parent, ids)
    detach(edit state, bill_id, top, ids)  // a group's sections
    spec detached = state
    prove if is_linked(old state) {
      every parent: Text {
        every child: Text {
          if has_child(detached, bill_id, parent, child) { ids.has(parent) == ids.has(child) }
        }
      }
    }

    for each_id in ids {
      invariant leaves_other_bills(old state, state, bill_id)
      invariant keeps_schemes(old state, state)
      invariant every key: (Text, Text) {
        if key.0 == bill_id and ids.has(key.1) and not _rest.has(key.1) {
          state.provisions.row(key) is none and state.siblings.row(key) is none
        } else {
          identical(state.provisions.row(key), detached.provisions.row(key))
            and identical(state.siblings.row(key), detached.siblings.row(key))
        }
      }

      erase_passages(edit state, bill_id, each_id)
      state.provisions.remove((bill_id, each_id))
      state.siblings.remove((bill_id, each_id))
    }

    prove if is_linked(old state) {
      every key: (Text, Text) { structure.is_in_parents_list(state, key) }
    }

    prove if is_linked(old state) {
      every key: (Text, Text) { structure.lists_own_children(state, key) }
    }

    prove if is_linked(old state) {
      every key: (Text, Text) {
        if state.siblings.row(key) is some(list) {
          (old state).siblings.row(key)?.level == list.level
            and level_of(state, key) == level_of(old state, key)
        }
      }
    }

    prove if is_sound(old state) {
      every key: (Text, Text) { level_fits(state, key) }
    }
  }
}

fn repeal(edit state: State, bill_id: Str, id: Str) {
  erase_passages(edit state, bill_id, id)
  _ = state.provisions.update((bill_id, id), provision => provision.is_repealed = true)
}

// Takes any of these provisions of a draft out of a parent's list.
fn detach(edit state: State, bill_id: Str, parent: Str, ids: Set<Text>) {
  claim identical(state, State { ..old state, siblings: state.siblings })
  claim state.siblings.differs_only_at((old state).siblings, (bill_id, parent))
  claim every id: Text {
    has_child(state, bill_id, parent, id)
      == (has_child(old state, bill_id, parent, id) and not ids.has(id))
  }

  claim if state.siblings.row((bill_id, parent)) is some(now) {
    (old state).siblings.row((bill_id, parent)) is some(was)
      and now.level == was.level
      and if was.has_no_repeats() { now.has_no_repeats() }
  }

  var siblings = state.siblings.get((bill_id, parent)) else return
  if not siblings.entries.any(entry => ids.has(entry.id)) { return }
  siblings.remove_and_renumber(ids)

  // An empty list would still hold the parent's next child to its level.
  if siblings.entries.is_empty() {
    state.siblings.remove((bill_id, parent))
  } else {
    state.siblings.put((bill_id, parent), siblings)
  }
}

// This provision, and every one inside it.
fn with_contents(state: State, bill_id: Str, id: Str) -> List<Text> {
  claim result.has(id) and has_only_contents(state, bill_id, id, result)
  claim has_all_children(state, bill_id, result, [])

  var ids: List<Text> = [id]
  children = state.contents(bill_id, id)
  for done, next in children {
    invariant has_all_children(state, bill_id, ids, children[done..])

    // allow(may-not-terminate): a bill is no deeper than its scheme, which has up to 12 levels.
    ids.append(with_contents(state, bill_id, next))
  }

  ids
}

// Freezing a bill again changes nothing.
pub fn freeze(edit state: State, bill_id: Str) {
  claim if succeeds { keeps_shape_and_repeals(old state, state) }

  state.bills.put(bill_id, Bill { ..state.bill(bill_id), is_frozen: true })
}

pub fn delete_bill(edit state: State, bill_id: Str) {
  claim if succeeds {
    not (old state).is_frozen(bill_id) and leaves_other_bills(old state, state, bill_id)
  }

  claim if succeeds { keeps_shape_and_repeals(old state, state) }

  if state.bill(bill_id).is_frozen {
    fail error.conflict("A frozen bill can't be deleted.", code: "frozen")
  }

  state.bills.remove(bill_id)
  _ = state.provisions.remove_range(:under(bill_id))
  _ = state.siblings.remove_range(:under(bill_id))
}

spec fn is_among(key: (Text, Text), bill_id: Str, ids: [Text]) -> Bool {
  key.0 == bill_id and ids.has(key.1)
}

spec fn is_scheme_of(state: State, bill_id: Str, scheme: Scheme) -> Bool {
  state.bills.row(bill_id) is some(bill)
    and state.schemes.row(bill.scheme) is some(saved)
    and saved.levels == scheme.levels
    and saved.groups == scheme.groups
}

spec fn has_same_entries(before: State, after: State) -> Bool {
  every key: (Text, Text) {
    after.siblings.row(key)?.entries == before.siblings.row(key)?.entries
  }
}

// Each child of one of `ids` is among them too, or else is `pending`.
spec fn has_all_children(state: State, bill_id: Str, ids: [Text], pending: [Text]) -> Bool {
  every parent in ids {
    every child: Text {
      if holds(state, bill_id, parent, child) { ids.has(child) or pending.has(child) }
    }
  }
}

// Each of `ids` but `outermost` has its parent or its group among them.
spec fn has_only_contents(state: State, bill_id: Str, outermost: Str, ids: [Text]) -> Bool {
  not is_linked(state) or every id in ids {
    id == outermost
      or (state.provisions.row((bill_id, id)) is some(provision)
        and (ids.has(provision.parent) or (provision.parent == top and ids.has(provision.group))))
  }
}
