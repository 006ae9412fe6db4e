// The edits that drafters make to a bill. One that fails may leave the State half changed, so call
// them inside a change to the store, which is then discarded.
import error
import ./drafting/placing { Placement, Slot, find_slot, refuse_if_crowded, siblings_to_join }
import ./drafting/removing { detach, with_contents }
import ./drafting/unchanged { keeps_schemes, leaves_other_bills }
import ./drafting/writing { erase_passages }
import ./grouping
import ./name { Name }
import ./scheme { Scheme, is_group }
import ./siblings { Siblings }
import ./state { Bill, Provision, State, groups_top, holder_of, top }
import ./structure {
  has_child, holds, is_linked, is_repealed, is_sound, keeps_shape_and_repeals, level_fits, level_of,
}

// A quota, which keeps a whole bill small enough to render in one request.
const max_provisions = 20_000

pub fn insert(edit state: State, bill_id: Str, id: Str, placement: Placement) {
  require id != top, id != groups_top
  claim if succeeds { keeps_shape_and_repeals(old state, state) }

  bill = state.bill(bill_id)
  if state.provisions.count_under(bill_id) >= max_provisions {
    fail error.conflict("A bill can have {max_provisions} provisions.", code: "bill_full")
  }

  scheme = state.scheme_of(bill)
  (Slot { parent, group, at }, wanted) = find_slot(state, scheme, bill_id, placement)
  var siblings = siblings_to_join(state, scheme, bill_id, parent, wanted)
  if not bill.is_frozen {
    siblings.insert_and_renumber(at, id)
  } else if not siblings.insert_between(at, id) {
    fail error.conflict("A number there would have too many decimal places.", code: "bill_full")
  }

  state.siblings.put((bill_id, parent), siblings)
  state.provisions.insert((bill_id, id), Provision { parent, group })
  refuse_if_crowded(state, bill_id, holder_of(parent, group))
}

// Moves a provision and all that's inside it. Each keeps its level if that still fits. If it stays
// under the same parent, its siblings take any level that's named too.
pub fn move(edit state: State, bill_id: Str, id: Str, placement: Placement) {
  claim if succeeds {
    not (old state).is_frozen(bill_id) and leaves_other_bills(old state, state, bill_id)
  }

  claim if succeeds { keeps_shape_and_repeals(old state, state) }

  level = state.siblings_of(bill_id, id).level
  if state.is_frozen(bill_id) {
    fail error.conflict("A move would change a frozen number.", code: "frozen")
  }

  if placement.at is :before(other) | :after(other) | :under(other)
      and with_contents(state, bill_id, id).has(other) {
    fail error.conflict("A provision can't be placed by itself or its contents.", code: "circular")
  }

  former_parent = state.provision(bill_id, id).parent
  detach(edit state, bill_id, former_parent, Set.of([id]))
  scheme = state.scheme_of(state.bill(bill_id))
  (Slot { parent, group, at }, wanted) = find_slot(state, scheme, bill_id, placement, level)
  var placed: List<Text> = [id]
  if parent == former_parent and wanted is some(named) and named != level {
    _ = state.siblings.update((bill_id, parent), others => others.level = named)
    placed.append(state.children(bill_id, parent))
  }

  var siblings = siblings_to_join(state, scheme, bill_id, parent, wanted, level)
  siblings.insert_and_renumber(at, id)
  state.siblings.put((bill_id, parent), siblings)
  _ = state.provisions.update((bill_id, id), provision => {
    provision.parent = parent
    provision.group = group
  })

  refuse_if_crowded(state, bill_id, holder_of(parent, group))
  prove if is_sound(old state) { is_linked(state) }
  prove if is_sound(old state) {
    every key: (Text, Text) { is_among(key, bill_id, placed) or level_fits(state, key) }
  }

  fit_contents(edit state, scheme, bill_id, placed)
  prove keeps_shape_and_repeals(old state, state)
  if is_group(level) { grouping.sort_sections(edit state, bill_id) }
}

// Gives what's inside each of these provisions levels that fit under its new one.
fn fit_contents(edit state: State, scheme: Scheme, bill_id: Str, ids: [Text]) {
  proved require is_scheme_of(state, bill_id, scheme)
  claim identical(state, State { ..old state, siblings: state.siblings })
  claim leaves_other_bills(old state, state, bill_id)
  claim has_same_entries(old state, state)
  claim if succeeds and is_linked(old state) {
    every key: (Text, Text) {
      if is_among(key, bill_id, ids) or level_fits(old state, key) { level_fits(state, key) }
    }
  }

  for done, id in ids {
    invariant has_same_entries(old state, state)
    invariant if is_linked(old state) {
      every key: (Text, Text) {
        if is_among(key, bill_id, ids[..done]) or level_fits(old state, key) {
          level_fits(state, key)
        }
      }
    }

    var children = state.siblings.get((bill_id, id)) else continue
    level = state.level(bill_id, id)
    if scheme.can_nest(level, children.level) { continue }
    children.level = level + 1
    if not scheme.can_nest(level, children.level) {
      fail error.conflict("The scheme has no level left for its contents.", code: "wrong_level")
    }

    // The new level can only put these children's own contents out of place.
    inner = children.ids()
    state.siblings.put((bill_id, id), children)

    // allow(may-not-terminate): a bill is no deeper than its scheme, which has up to 10 levels.
    fit_contents(edit state, scheme, bill_id, inner)
  }
}

// Freezing a bill again changes nothing.
pub fn freeze(edit state: State, bill_id: Str) {
  claim if succeeds { keeps_shape_and_repeals(old state, state) }

  state.bills.put(bill_id, Bill { ..state.bill(bill_id), is_frozen: true })
}

pub fn delete_bill(edit state: State, bill_id: Str) {
  claim if succeeds {
    not (old state).is_frozen(bill_id) and leaves_other_bills(old state, state, bill_id)
  }

  claim if succeeds { keeps_shape_and_repeals(old state, state) }

  if state.bill(bill_id).is_frozen {
    fail error.conflict("A frozen bill can't be deleted.", code: "frozen")
  }

  state.bills.remove(bill_id)
  _ = state.provisions.remove_range(:under(bill_id))
  _ = state.siblings.remove_range(:under(bill_id))
}

spec fn is_among(key: (Text, Text), bill_id: Str, ids: [Text]) -> Bool {
  key.0 == bill_id and ids.has(key.1)
}

spec fn is_scheme_of(state: State, bill_id: Str, scheme: Scheme) -> Bool {
  state.bills.row(bill_id) is some(bill)
    and state.schemes.row(bill.scheme) is some(saved)
    and saved.levels == scheme.levels
    and saved.groups == scheme.groups
}

spec fn has_same_entries(before: State, after: State) -> Bool {
  every key: (Text, Text) {
    after.siblings.row(key)?.entries == before.siblings.row(key)?.entries
  }
}
