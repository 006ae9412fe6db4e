// Why an outline has each of its bill's provisions, and each of them once.
part of outline

spec fn Outline.has_children_of(self, state: State, bill_id: Text, parent: Text) -> Bool {
  every child: Text {
    if has_child(state, bill_id, parent, child) { @addresses.has(child) }
  }
}

proof fn misses_none(outline: Outline, state: State, bill_id: Text) {
  require is_sound(state), outline.is_faithful(state, bill_id), outline.is_closed(state, bill_id)
  claim outline.has_each_once(state, bill_id)

  prove every id: Text {
    if state.provisions.row((bill_id, id)) is not none { outline.addresses.has(id) }
  } by {
    reaches(outline, state, bill_id, id)
  }

  prove every address, node in outline.nodes {
    outline.addresses.get(node.id) == address
      and state.provisions.row((bill_id, node.id)) is not none
  } by {
    has_one_address(state, bill_id, address, outline.addresses[node.id])
  }
}

// It has the bill's sections and outer groups, and the children of each one that it has.
spec fn Outline.is_closed(self, state: State, bill_id: Text) -> Bool {
  every parent: Text {
    if parent == top or parent == groups_top or @addresses.has(parent) {
      @has_children_of(state, bill_id, parent)
    }
  }
}

// Levels fall toward the top, so a walk down from there reaches every provision.
proof fn reaches(outline: Outline, state: State, bill_id: Text, id: Text) {
  require is_sound(state), outline.is_closed(state, bill_id)
  claim if state.provisions.row((bill_id, id)) is not none { outline.addresses.has(id) }
  decreases max(level_of(state, (bill_id, id)) - above_groups, 0)

  if state.provisions.row((bill_id, id)) is some(provision) {
    if provision.parent != top and provision.parent != groups_top {
      reaches(outline, state, bill_id, provision.parent)
    }
  }
}

// A provision is listed once, and so is each of its parents.
proof fn has_one_address(state: State, bill_id: Text, one: [Int], other: [Int]) {
  require is_sound(state), id_at(state, bill_id, one) is not none
  require id_at(state, bill_id, one) == id_at(state, bill_id, other)
  claim one == other
  claim one.is_empty()
    or one == [among_groups]
    or (id_at(state, bill_id, one) is some(id) and state.provisions.row((bill_id, id)) is not none)
  decreases one.size

  if not one.is_empty() and not other.is_empty() {
    has_one_address(state, bill_id, one[..one.size - 1], other[..other.size - 1])
  }
}
