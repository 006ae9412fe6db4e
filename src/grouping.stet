// How a bill's sections are shared among its groups. They're all in one list, which numbers them
// straight through the bill, and each names its group. That list follows the order of the groups.
import ./state { State, groups_top, top }

// Each group's position in reading order, after `top`, which holds the sections that are in none.
fn ranks(state: State, bill_id: Str) -> Map<Text, Int> {
  var ids: List<Text> = [top]
  for outer in state.children(bill_id, groups_top) {
    ids.push(outer)
    ids.append(state.children(bill_id, outer))
  }

  var ranked = Map<Text, Int>()
  for rank, id in ids { ranked[id] = rank }
  ranked
}

pub fn group_of(state: State, bill_id: Str, section: Str) -> Text {
  state.provisions.read((bill_id, section), provision => provision.group)
    else panic("a listed provision is in the bill")
}

// How many of the bill's sections come before the end of those that `holder` directly holds.
pub fn end_of_sections(state: State, bill_id: Str, holder: Str) -> Int {
  ranked = ranks(state, bill_id)
  state.children(bill_id, top)
    .partition_point(section => ranked[group_of(state, bill_id, section)] <= ranked[holder])
}

// Puts a draft's sections back in the order of their groups, after one of those has moved.
pub fn sort_sections(edit state: State, bill_id: Str) {
  var sections = state.siblings.get((bill_id, top)) else return
  ranked = ranks(state, bill_id)
  sections.sort_and_renumber(
    Map.of(sections.ids(), id => (id, ranked[group_of(state, bill_id, id)]))
  )
  state.siblings.put((bill_id, top), sections)
}
