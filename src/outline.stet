// A bill's provisions in reading order, with their numbers written in both languages.
import ./language { Both, Language }
import ./numerals
import ./scheme { Scheme }
import ./state { State, top }

// The position of a provision among its siblings, after those of its parents. So [4, 0] is the
// first provision inside the fifth section. Addresses sort in reading order.
pub type Address = List<Int>

pub data Node { id: Text, level: Int, label: Both<Text> }

pub type Outline {
  pub readonly scheme: Scheme,
  pub readonly nodes: Map<Address, Node> = Map(),  // in reading order
  addresses: Map<Text, Address> = Map(),
}

// Fails with 404 if there's no such bill.
pub fn Outline.new(state: State, bill_id: Str) -> Outline {
  var outline = Outline { scheme: state.scheme_of(state.bill(bill_id)) }
  outline.add_children(state, bill_id, top, [])
  outline
}

fn Outline.add_children(edit self, state: State, bill_id: Str, parent: Str, parent_address: [Int]) {
  siblings = state.siblings.get((bill_id, parent)) else return
  for position, entry in siblings.entries {
    address = parent_address + [position]
    label = numerals.labels(@scheme.levels[siblings.level], entry.number)
    @nodes[address] = Node { id: entry.id, level: siblings.level, label }
    @addresses[entry.id] = address

    // allow(may-not-terminate): a bill is no deeper than its scheme, which has up to 10 levels.
    @add_children(state, bill_id, entry.id, address)
  }
}

pub fn Outline.address(self, id: Str) -> Address? { @addresses.get(id) }

pub fn Outline.node(self, address: [Int]) -> read Node {
  @nodes.get(copy address) else panic("an address comes from the outline")
}

// A provision's label after those of its parents, as in "5(1)(a)", without the first `omitted`.
pub fn Outline.number(self, address: [Int], language: Language, omitted: Int = 0) -> Text {
  var labels = List<Text>()
  for depth in omitted..address.size {
    labels.push(@node(address[..depth + 1]).label.get(language))
  }

  numerals.join_labels(labels)
}

pub fn Outline.numbers(self, address: [Int]) -> Both<Text> {
  Both { en: @number(address, :en), fr: @number(address, :fr) }
}
