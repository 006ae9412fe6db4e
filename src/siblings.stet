// The provisions that are directly under one parent, in order, with their numbers. Only this module
// gives out numbers. All of a bill's sections are siblings here, whatever groups hold them.
import server/store
import ./number { Number, between, zero }

// A quota that keeps rendered texts bounded. Each insertion adds at most one decimal place.
const max_decimals = 100

pub data Entry { id: Text, number: Number }

// They all have one level, which is one of the scheme's `all_levels`.
pub type Siblings { pub level: Int, pub readonly entries: List<Entry> = [] }
  // The numbers rise, so the order of the list is the order that a reader expects.
  claim @entries.is_empty() or zero.is_before(@entries[0].number)
  claim every at in 1..@entries.size { @entries[at - 1].number.is_before(@entries[at].number) }

pub Siblings is store.Row

pub fn Siblings.new(level: Int) -> Siblings { Siblings { level } }

pub fn Siblings.ids(self) -> List<Text> {
  claim every id: Text { result.has(id) == @lists(id) }
  claim result.size == @entries.size and every at, id in result { id == @entries[at].id }

  @entries.map(entry => entry.id)
}

pub proof fn numbers_rise(siblings: Siblings) {
  claim every later, entry in siblings.entries {
    every earlier in 0..later { siblings.entries[earlier].number.is_before(entry.number) }
  }
}

pub spec fn Siblings.lists(self, id: Text) -> Bool {
  any entry in @entries { entry.id == id }
}

pub spec fn Siblings.has_no_repeats(self) -> Bool {
  every later in 0..@entries.size {
    every earlier in 0..later { @entries[earlier].id != @entries[later].id }
  }
}

// Whether this is `earlier` with one more provision.
pub spec fn Siblings.adds_to(self, earlier: Siblings, added: Text) -> Bool {
  @level == earlier.level
    and (every id: Text { @lists(id) == (id == added or earlier.lists(id)) })
    and if earlier.has_no_repeats() and not earlier.lists(added) { @has_no_repeats() }
}

pub fn Siblings.number_of(self, id: Str) -> Number {
  entry = @entries.first_where(entry => entry.id == id) else panic("a parent lists its children")
  entry.number
}

// For a draft, where the numbers are always 1, 2, 3 and so on.
pub fn Siblings.insert_and_renumber(edit self, at: Int, id: Str) {
  require 0 <= at <= @entries.size
  claim @adds_to(old self, id)

  var ids = @ids()
  ids.insert(at, id)
  @entries = numbered_from_one(ids)
}

pub fn Siblings.remove_and_renumber(edit self, ids: Set<Text>) {
  claim @level == old @level
  claim every other: Text {
    @lists(other) == (not ids.has(other) and (old self).lists(other))
  }

  claim if (old self).has_no_repeats() { @has_no_repeats() }

  @entries = numbered_from_one(@ids().filter(other => not ids.has(other)))
}

// Those of one rank keep their order.
pub fn Siblings.sort_and_renumber(edit self, ranks: Map<Text, Int>) {
  claim @level == old @level
  claim every id: Text { @lists(id) == (old self).lists(id) }
  claim if (old self).has_no_repeats() { @has_no_repeats() }

  @entries = numbered_from_one(@ids().sorted_by(id => ranks[id]))
}

fn numbered_from_one(ids: [Text]) -> List<Entry> {
  claim result.size == ids.size
  claim every at, entry in result {
    entry.id == ids[at] and entry.number.whole == at + 1 and entry.number.decimals.is_empty()
  }

  List.filled_by(ids.size, at => Entry { id: ids[at], number: Number { whole: at + 1 } })
}

// For a frozen bill. Returns false, and changes nothing, if the number would be too long.
pub fn Siblings.insert_between(edit self, at: Int, id: Str) -> Bool {
  require 0 <= at <= @entries.size

  // Every other provision keeps its number and its order.
  claim if result {
    @entries[at].id == id and @entries.without(at) == old @entries
  } else {
    @entries == old @entries
  }

  claim @keeps_numbers_of(old self)
  claim if result { @adds_to(old self, id) }

  // The new number sorts strictly between its neighbors, and no other provision has it.
  claim if result {
    every other in 0..@entries.size {
      (other >= at or @entries[other].number.is_before(@entries[at].number))
        and (other <= at or @entries[at].number.is_before(@entries[other].number))
    }
  }

  claim if result {
    every entry in old @entries { entry.number != @entries[at].number }
  }

  // Only a very long number among the siblings can stop an insertion.
  claim result or any entry in @entries { entry.number.decimals.size >= max_decimals }

  low = if at == 0 { zero } else { @entries[at - 1].number }
  new = if @entries.get(at) is some(next) { between(low, next.number) } else { low.next_whole() }
  if new.decimals.size > max_decimals { return false }
  @entries.insert(at, Entry { id, number: new })
  true
}

// Whether every provision of `earlier` is still here, with the same level and number.
pub fn Siblings.keeps_numbers_of(self, earlier: Siblings) -> Bool {
  claim result == (@level == earlier.level and every kept in earlier.entries { @entries.has(kept) })

  present = Set.of(@entries)
  @level == earlier.level and earlier.entries.all(kept => present.has(kept))
}
