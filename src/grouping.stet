// How a bill's sections are shared among its groups. They're all in one list, which numbers them
// straight through the bill, and each names its group. That list follows the order of the groups.
import ./passage { Piece }
import ./scheme { is_group }
import ./state { State, groups_top, top }
import ./structure { is_sound }

// Each group's position in reading order, after `top`, which holds the sections that are in none.
fn ranks(state: State, bill_id: Str) -> Map<Text, Int> {
  var ids: List<Text> = [top]
  for outer in state.children(bill_id, groups_top) {
    ids.push(outer)
    ids.append(state.children(bill_id, outer))
  }

  var ranked = Map<Text, Int>()
  for rank, id in ids { ranked[id] = rank }
  ranked
}

pub fn group_of(state: State, bill_id: Str, section: Str) -> Text {
  state.provisions.read((bill_id, section), provision => provision.group)
    else panic("a listed provision is in the bill")
}

// How many of the bill's sections come before the end of those that `holder` directly holds.
pub fn end_of_sections(state: State, bill_id: Str, holder: Str) -> Int {
  ranked = ranks(state, bill_id)
  state.children(bill_id, top)
    .partition_point(section => ranked[group_of(state, bill_id, section)] <= ranked[holder])
}

// Puts a draft's sections back in the order of their groups, after one of those has moved.
pub fn sort_sections(edit state: State, bill_id: Str) {
  claim identical(state, State { ..old state, siblings: state.siblings })
  claim state.siblings.differs_only_at((old state).siblings, (bill_id, top))
  claim if is_sound(old state) { is_sound(state) }

  var sections = state.siblings.get((bill_id, top)) else return
  ranked = ranks(state, bill_id)
  sections.sort_and_renumber(
    Map.of(sections.ids(), id => (id, ranked[group_of(state, bill_id, id)]))
  )
  state.siblings.put((bill_id, top), sections)
}

// Whether a citation has a group and a target of any other level, which could mislead, as in
// "Division 1 of Part 1 or Part 2". A move never changes that, since a group keeps its level.
pub fn has_mixed_targets(state: State, bill_id: Str, text: [Piece]) -> Bool {
  state.siblings.has((bill_id, groups_top)) and text.any(piece => {
    :cite(citation) = piece else return false
    levels = Set.of(citation.targets.filter_map(target => state.find_level(bill_id, target)))
    levels.size > 1 and levels.any(level => is_group(level))
  })
}

// Whether a change left each section in one of its bill's groups or in none, and the sections in
// the order of their groups. It reads all of a bill's sections, but only if it has or had a group.
pub fn is_kept(before: State, after: State) -> Bool {
  var changed = Set<Text>()
  _ = after.siblings.all_changes(before.siblings, ((bill_id, parent), was, now) => {
    if is_group(was?.level else 0)
        or is_group(now?.level else 0)
        or (parent == top and after.siblings.has((bill_id, groups_top))) {
      changed.add(bill_id)
    }

    true
  })

  only_sections = after.provisions.all_changes(before.provisions, ((bill_id, _), was, now) => {
    provision = now else return true
    if provision.group != (was?.group else top) { changed.add(bill_id) }
    provision.group == top or provision.parent == top
  })

  only_sections and changed.all(bill_id => is_in_order(after, bill_id))
}

fn is_in_order(state: State, bill_id: Str) -> Bool {
  ranked = ranks(state, bill_id)
  var reached = 0
  for section in state.children(bill_id, top) {
    rank = state.provisions.read(
      (bill_id, section),
      provision => ranked.get(provision.group) else -1,
    ) else return false
    if rank < reached { return false }
    reached = rank
  }

  true
}
