// A bill's provisions and their reading order, with their numbers written in both languages.
part outline_lemmas

import ./grouping
import ./language { Both, Language }
import ./numerals
import ./scheme { Scheme, above_groups }
import ./state { State, groups_top, top }
import ./structure { has_child, is_sound, level_fits, level_of }

// The position of a provision among its siblings, after those of its parents. So [4, 0] is the
// first provision inside the bill's fifth section, whatever group that's in. A group's begins with
// `among_groups`, so [-1, 0, 1] is the second Division of the first Part. Either kind sorts in
// reading order.
pub type Address = List<Int>

const among_groups = -1

pub fn is_of_group(address: [Int]) -> Bool { address.first() == among_groups }

pub spec fn is_of_section(address: [Int]) -> Bool {
  address.size == 1 and address[0] != among_groups
}

// Its `label` is as a citation has it, so a group's is just its number. Only a section has a
// `group`.
pub data Node { id: Text, level: Int, label: Both<Text>, group: Text }

pub type Outline {
  pub readonly scheme: Scheme,
  pub readonly nodes: Map<Address, Node> = Map(),  // in reading order, but with the groups last
  addresses: Map<Text, Address> = Map(),
}

// Fails with 404 if there's no such bill.
pub fn Outline.new(state: State, bill_id: Str) -> Outline {
  claim fails == (state.bills.row(bill_id) is none)
  claim if succeeds and state.bills.row(bill_id) is some(bill) {
    state.schemes.row(bill.scheme) is some(saved) and identical(result.scheme, saved)
  }

  claim if succeeds { result.is_faithful(state, bill_id) }
  claim if succeeds and is_sound(state) { result.has_each_once(state, bill_id) }

  var outline = Outline { scheme: state.scheme_of(state.bill(bill_id)) }
  outline.add_children(state, bill_id, top, [])
  outline.add_children(state, bill_id, groups_top, [among_groups])
  prove if is_sound(state) { outline.has_each_once(state, bill_id) } by {
    misses_none(outline, state, bill_id)
  }

  outline
}

fn Outline.add_children(edit self, state: State, bill_id: Str, parent: Str, parent_address: [Int]) {
  proved require @is_faithful(state, bill_id) and id_at(state, bill_id, parent_address) == parent
  claim @is_faithful(state, bill_id) and identical(@scheme, old @scheme)
  claim every id: Text {
    if (old @addresses).has(id) { @addresses.has(id) }
  }

  claim @has_children_of(state, bill_id, parent)
  claim every id: Text {
    if @addresses.has(id) and not (old @addresses).has(id) { @has_children_of(state, bill_id, id) }
  }

  siblings = state.siblings.get((bill_id, parent)) else return
  level = @scheme.level(siblings.level)
  for position, entry in siblings.entries {
    invariant @is_faithful(state, bill_id) and identical(@scheme, old @scheme)
    invariant every id: Text {
      if (old @addresses).has(id) { @addresses.has(id) }
    }

    invariant every done in 0..position { @addresses.has(siblings.entries[done].id) }
    invariant every id: Text {
      if @addresses.has(id) and not (old @addresses).has(id) {
        @has_children_of(state, bill_id, id)
      }
    }

    address = parent_address + [position]
    label = numerals.labels(level, entry.number)
    group = if parent == top { grouping.group_of(state, bill_id, entry.id) } else { top }
    prove address[..address.size - 1] == parent_address
    prove id_at(state, bill_id, address) == entry.id
    @nodes[address] = Node { id: entry.id, level: siblings.level, label, group }
    @addresses[entry.id] = address

    // allow(may-not-terminate): a bill is no deeper than its scheme, which has up to 10 levels.
    @add_children(state, bill_id, entry.id, address)
  }
}

pub fn Outline.address(self, id: Str) -> Address? { @addresses.get(id) }

pub fn Outline.node(self, address: [Int]) -> read Node {
  @nodes.get(copy address) else panic("an address comes from the outline")
}

// The innermost group that a provision is in, or [] if there's none. A group is in itself.
pub fn Outline.group_around(self, address: [Int]) -> Address {
  if is_of_group(address) { return address }
  @address(@node(address[..1]).group) else []
}

// Each group goes just before the first section that's in it or after it.
pub fn Outline.reading_order(self) -> List<Address> {
  claim is_permutation(result, @nodes.keys())
  claim every later, address in result {
    every earlier in 0..later { result[earlier] != address }
  }

  claim every later, address in result {
    every earlier in 0..later {
      if is_of_section(address) and is_of_section(result[earlier]) {
        result[earlier][0] < address[0]
      }
    }
  }

  addresses = @nodes.keys()
  holders = addresses.filter(address => address.size == 1).map(section => @group_around(section))
  addresses.sorted_by(address => {
    if is_of_group(address) {
      (holders.partition_point(holder => holder < address), 0)
    } else {
      (address[0], 1)
    }
  })
}

// The label that begins a provision's line.
pub fn Outline.printed_label(self, address: [Int]) -> Both<Text> {
  node = @node(address)
  numerals.with_word(@scheme, node.level, node.label)
}

// A provision's label after those of its parents, as in "5(1)(a)", without the first `omitted`.
pub fn Outline.number(self, address: [Int], language: Language, omitted: Int = 0) -> Text {
  require 0 <= omitted <= address.size
  claim result.bytes == @labels_from(address, language, omitted)

  var labels = List<Text>()
  for depth in omitted..address.size {
    labels.push(@node(address[..depth + 1]).label.get(language))
  }

  numerals.join_labels(labels)
}

pub spec fn Outline.labels_from(self, address: [Int], language: Language, omitted: Int) -> [u8] {
  if address.size <= max(omitted, 0) { return [] }
  numerals.followed_by(
    @labels_from(address[..address.size - 1], language, omitted),
    @label_at(address, language),
  )
}

pub spec fn Outline.label_at(self, address: [Int], language: Language) -> [u8] {
  node = @nodes.get(address) else return []
  if language is :en { node.label.en.bytes } else { node.label.fr.bytes }
}

pub fn Outline.numbers(self, address: [Int]) -> Both<Text> {
  if is_of_group(address) { return @group_numbers(address) }
  Both { en: @number(address, :en), fr: @number(address, :fr) }
}

// As in "PART 1 DIVISION 2".
pub fn Outline.group_numbers(self, address: [Int]) -> Both<Text> {
  labels = List.filled_by(address.size - 1, depth => @printed_label(address[..depth + 2]))
  Both { en: labels.map(label => label.en).join(" "), fr: labels.map(label => label.fr).join(" ") }
}

// The provision that a reader finds at an address, by counting down from the top of the saved bill.
pub spec fn id_at(state: State, bill_id: Text, address: [Int]) -> Text? {
  if address.is_empty() { return top }
  if address.size == 1 and address[0] == among_groups { return groups_top }
  parent = try id_at(state, bill_id, address[..address.size - 1])
  list = try state.siblings.row((bill_id, parent))
  list.entries.get(address[address.size - 1])?.id
}

// Whatever the outline has is where the saved bill has it, with the saved level and number.
pub spec fn Outline.is_faithful(self, state: State, bill_id: Text) -> Bool {
  (every address, node in @nodes {
    id_at(state, bill_id, address) == node.id
      and address != [among_groups]
      and @addresses.has(node.id)
      and is_numbered_as_saved(@scheme, state, bill_id, address, node)
  })
    and every id, address in @addresses {
      @nodes.has(address) and id_at(state, bill_id, address) == id
    }
}

spec fn is_numbered_as_saved(
  scheme: Scheme,
  state: State,
  bill_id: Text,
  address: [Int],
  node: Node,
) -> Bool {
  position = address.last() else return false
  parent = id_at(state, bill_id, address[..address.size - 1]) else return false
  list = state.siblings.row((bill_id, parent)) else return false
  entry = list.entries.get(position) else return false
  node.level == list.level
    and scheme.name_of(list.level) is not none
    and node.label == numerals.labels(scheme.level(list.level), entry.number)
    and (parent != top or state.provisions.row((bill_id, node.id))?.group == node.group)
}

// Its two maps agree, which is all that wording a citation needs of it.
pub spec fn Outline.is_consistent(self) -> Bool {
  every id, address in @addresses { @nodes.get(address)?.id == id }
}

// It has each of the bill's provisions, at one address, and nothing else.
pub spec fn Outline.has_each_once(self, state: State, bill_id: Text) -> Bool {
  (every id: Text {
    @addresses.has(id) == (state.provisions.row((bill_id, id)) is not none)
  }) and every address, node in @nodes { @addresses.get(node.id) == address }
}
