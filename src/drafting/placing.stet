// Where an insertion or a move puts a provision: in which list, at what position, and at what
// level.
import error
import json { Json }
import ../grouping
import ../name { Name }
import ../scheme { Scheme, is_group }
import ../siblings { Siblings }
import ../state { Provision, State, groups_top, holder_of, top }

// A quota, like the one on all of a bill's provisions.
const max_siblings = 5_000

// Where a provision goes. `end` is last in the bill, and `under` is last inside that provision.
pub type Spot = end | before(Text) | after(Text) | under(Text)
pub Spot is Json

// Without a level, a provision takes that of its siblings. If it has none, it keeps its own where
// that fits, or else takes the one below its parent's. It takes a level to insert a group.
pub data Placement is Json { at: Spot = :end, level: Name? = none }

// A position in a parent's list. In the list of sections, it's also in a group, or in `top`.
pub data Slot { parent: Text, group: Text = top, at: Int }

// Returns where a placement puts a provision, and the level that it has to have, if any. `current`
// is the level of one that's being moved.
pub fn find_slot(
  state: State,
  scheme: Scheme,
  bill_id: Str,
  placement: Placement,
  current: Int? = none,
) -> (Slot, Int?) {
  slot = resolve(state, bill_id, placement.at)
  if state.is_within_repeal(bill_id, holder_of(slot.parent, slot.group)) {
    fail error.conflict("Nothing can go inside a repealed provision.", code: "repealed")
  }

  wanted = wanted_level(scheme, placement.level, current)
  if wanted is some(level) and is_group(level) {
    (slot_for_group(state, bill_id, slot), wanted)
  } else {
    (slot_for_other(state, bill_id, slot), wanted)
  }
}

// The last place in a bill or a group is after the groups inside it, so it's in their list.
fn resolve(state: State, bill_id: Str, spot: Spot) -> Slot {
  match spot {
    :end => Slot { parent: groups_top, at: state.children(bill_id, groups_top).size }
    :under(parent) => {
      _ = state.named_provision(bill_id, parent)
      Slot { parent, at: state.children(bill_id, parent).size }
    }
    :before(neighbor) | :after(neighbor) => {
      Provision { parent, group, .. } = state.named_provision(bill_id, neighbor)
      at = state.children(bill_id, parent).find(neighbor) else panic("a parent lists its children")
      Slot { parent, group, at: if spot is :after(_) { at + 1 } else { at } }
    }
  }
}

fn wanted_level(scheme: Scheme, name: Name?, current: Int?) -> Int? {
  if name is none {
    return if current is some(kept) and is_group(kept) { kept } else { none }
  }

  named = scheme.all_levels().first_where(level => name == scheme.level(level).name)
    else fail error.bad_request("The bill's scheme has no such level.", code: "unknown_level")
  if current is some(kept) and named != kept and (is_group(named) or is_group(kept)) {
    fail error.conflict(
      "A move can't make a group, or change a group's level.",
      code: "wrong_level",
    )
  }

  named
}

// Inside a bill or a group, the place after the last section is also the one before the first
// group. These two functions cross from one list to the other there, and nowhere else.
fn slot_for_group(state: State, bill_id: Str, slot: Slot) -> Slot {
  if slot.parent != top { return slot }
  if state.children(bill_id, top).get(slot.at) is some(next)
      and grouping.group_of(state, bill_id, next) == slot.group {
    fail section_after_group()
  }

  Slot { parent: groups_parent(slot.group), at: 0 }
}

fn slot_for_other(state: State, bill_id: Str, slot: Slot) -> Slot {
  if slot.parent != groups_top and not is_group(state.level(bill_id, slot.parent)) { return slot }
  if slot.at > 0 { fail section_after_group() }
  group = holder_of(slot.parent, slot.group)
  Slot { parent: top, group, at: grouping.end_of_sections(state, bill_id, group) }
}

fn section_after_group() -> error.Error {
  error.conflict("No section can follow a group under the same parent.", code: "wrong_level")
}

// The parent whose list has the groups that are directly inside a group, or inside the bill.
fn groups_parent(holder: Str) -> Text {
  if holder == top { groups_top } else { holder }
}

// Returns the children of `parent`, if one more can join them at the level that's wanted.
pub fn siblings_to_join(
  state: State,
  scheme: Scheme,
  bill_id: Str,
  parent: Str,
  wanted: Int?,
  current: Int? = none,
) -> Siblings {
  above = state.level(bill_id, parent)
  existing = state.siblings.get((bill_id, parent))
  level = if wanted is some(named) {
    named
  } else if existing is some(others) {
    others.level
  } else if current is some(kept) and scheme.can_nest(above, kept) {
    kept
  } else {
    above + 1
  }

  if not scheme.can_nest(above, level) {
    fail error.conflict("The scheme doesn't allow that level there.", code: "wrong_level")
  }

  siblings = existing else Siblings(level)
  if siblings.level != level {
    fail error.conflict("A provision has the same level as its siblings.", code: "wrong_level")
  }

  siblings
}

// Sections count against the group that holds them, and not against the list that numbers them.
pub fn refuse_if_crowded(state: State, bill_id: Str, holder: Str) {
  sections = state.provisions.count_by(it => it.sections, (bill_id, holder))
  others = state.siblings.read((bill_id, groups_parent(holder)), list => list.entries.size) else 0
  if sections + others > max_siblings {
    fail error.conflict("A provision can have {max_siblings - 1} siblings.", code: "bill_full")
  }
}
