// Moving a provision in a draft, and the changes of level that go with it.
import error
import ../grouping
import ../scheme { Scheme, is_group }
import ../state { State, holder_of }
import ../structure { is_linked, is_sound, keeps_shape_and_repeals, level_fits }
import ./placing { Placement, Slot, find_slot, refuse_if_crowded, siblings_to_join }
import ./removing { detach, with_contents }
import ./unchanged { leaves_other_bills }

// Moves a provision and all that's inside it. Each keeps its level if that still fits. If it stays
// under the same parent, its siblings take any level that's named too.
pub fn move(edit state: State, bill_id: Str, id: Str, placement: Placement) {
  claim if succeeds {
    not (old state).is_frozen(bill_id) and leaves_other_bills(old state, state, bill_id)
  }

  claim if succeeds { keeps_shape_and_repeals(old state, state) }

  level = state.siblings_of(bill_id, id).level
  if state.is_frozen(bill_id) {
    fail error.conflict("A move would change a frozen number.", code: "frozen")
  }

  if placement.at is :before(other) | :after(other) | :under(other)
      and with_contents(state, bill_id, id).has(other) {
    fail error.conflict("A provision can't be placed by itself or its contents.", code: "circular")
  }

  former_parent = state.provision(bill_id, id).parent
  detach(edit state, bill_id, former_parent, Set.of([id]))
  scheme = state.scheme_of(state.bill(bill_id))
  (Slot { parent, group, at }, wanted) = find_slot(state, scheme, bill_id, placement, level)

  // `siblings_to_join` refuses a level that the siblings don't have, so any new one has to be
  // theirs by then. It still checks that the level fits under their parent.
  level_for_all = if parent == former_parent and wanted != level { wanted } else { none }
  if level_for_all is some(named) {
    _ = state.siblings.update((bill_id, parent), others => others.level = named)
  }

  var siblings = siblings_to_join(state, scheme, bill_id, parent, wanted, level)
  siblings.insert_and_renumber(at, id)
  state.siblings.put((bill_id, parent), siblings)
  _ = state.provisions.update((bill_id, id), provision => {
    provision.parent = parent
    provision.group = group
  })

  refuse_if_crowded(state, bill_id, holder_of(parent, group))

  // Only these can have a new level, under which their contents may no longer fit.
  changed: List<Text> = if level_for_all is none { [id] } else { state.children(bill_id, parent) }
  prove if is_sound(old state) { is_linked(state) }
  prove if is_sound(old state) {
    every key: (Text, Text) { is_among(key, bill_id, changed) or level_fits(state, key) }
  }

  fit_contents(edit state, scheme, bill_id, changed)
  prove keeps_shape_and_repeals(old state, state)
  if is_group(level) { grouping.sort_sections(edit state, bill_id) }
}

// Gives what's inside each of these provisions levels that fit under its new one.
fn fit_contents(edit state: State, scheme: Scheme, bill_id: Str, ids: [Text]) {
  proved require is_scheme_of(state, bill_id, scheme)
  claim identical(state, State { ..old state, siblings: state.siblings })
  claim leaves_other_bills(old state, state, bill_id)
  claim has_same_entries(old state, state)
  claim if succeeds and is_linked(old state) {
    every key: (Text, Text) {
      if is_among(key, bill_id, ids) or level_fits(old state, key) { level_fits(state, key) }
    }
  }

  for done, id in ids {
    invariant has_same_entries(old state, state)
    invariant if is_linked(old state) {
      every key: (Text, Text) {
        if is_among(key, bill_id, ids[..done]) or level_fits(old state, key) {
          level_fits(state, key)
        }
      }
    }

    var children = state.siblings.get((bill_id, id)) else continue
    level = state.level(bill_id, id)
    if scheme.can_nest(level, children.level) { continue }
    children.level = level + 1
    if not scheme.can_nest(level, children.level) {
      fail error.conflict("The scheme has no level left for its contents.", code: "wrong_level")
    }

    // The new level can only put these children's own contents out of place.
    inner = children.ids()
    state.siblings.put((bill_id, id), children)

    // allow(may-not-terminate): a bill is no deeper than its scheme, which has up to 10 levels.
    fit_contents(edit state, scheme, bill_id, inner)
  }
}

spec fn is_among(key: (Text, Text), bill_id: Str, ids: [Text]) -> Bool {
  key.0 == bill_id and ids.has(key.1)
}

spec fn is_scheme_of(state: State, bill_id: Str, scheme: Scheme) -> Bool {
  state.bills.row(bill_id) is some(bill)
    and state.schemes.row(bill.scheme) is some(saved)
    and saved.levels == scheme.levels
    and saved.groups == scheme.groups
}

spec fn has_same_entries(before: State, after: State) -> Bool {
  every key: (Text, Text) {
    after.siblings.row(key)?.entries == before.siblings.row(key)?.entries
  }
}
