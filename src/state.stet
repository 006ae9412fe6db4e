// The stored data, and the ways to read it. Every change to it has to pass the rules in rules.stet.
import error
import server/saved_state { Tx }
import server/store
import ./language { Both }
import ./name { Name }
import ./passage { Kind, Passage, Words }
import ./rules
import ./scheme { Scheme, above_groups, above_sections }
import ./siblings { Siblings }
import ./structure

// Drafters have role 0.
pub const administrator_role = 1

pub type Title = Words where 1 <= it.size <= 2_000

pub data Bill { title: Both<Title>, scheme: Name, is_frozen: Bool = false, text_size: Size = 0 }

pub data BillIndexes { scheme: store.Index<Text> }

pub BillIndexes is store.Indexes<Text, Bill> {
  fn add_keys(edit self, _id: Text, bill: Bill) { @scheme.add(bill.scheme) }
}

// What stands for the bill, as the parent of all its sections.
pub const top = ""

// Its outer groups are numbered apart from those, so they have a parent of their own.
pub const groups_top = "groups"

// Its id is its permanent identity. Its level and its number are in its parent's Siblings. So a
// section's `parent` is always `top`, even in a group.
pub data Provision {
  parent: Text,
  text: Both<Passage> = passage.blank,
  revision: Both<Int> = Both { en: 0, fr: 0 },  // how many texts have been saved in each language
  is_repealed: Bool = false,
  group: Text = top,  // the innermost one that holds it, if it's a section
  note: Both<Passage> = passage.blank,  // the marginal note, which is printed above it
  note_revision: Both<Int> = Both { en: 0, fr: 0 },  // as `revision` is for texts
}

// What it's directly inside, or `top` if that's the bill. The API calls this its parent.
pub fn Provision.holder(self) -> Text { holder_of(@parent, @group) }

pub fn holder_of(parent: Str, group: Str) -> Text {
  if parent == top { group } else if parent == groups_top { top } else { parent }
}

pub fn Provision.refuse_if_repealed(self) {
  if @is_repealed {
    fail error.conflict("That provision is repealed.", code: "repealed")
  }
}

pub fn Provision.passages(self, kind: Kind) -> edit Both<Passage> {
  match kind {
    :text => @text
    :note => @note
  }
}

pub fn Provision.revisions(self, kind: Kind) -> edit Both<Int> {
  match kind {
    :text => @revision
    :note => @note_revision
  }
}

pub data ProvisionIndexes {
  cites: store.Index<(Text, Text)>,     // by bill and target
  sections: store.Index<(Text, Text)>,  // by bill and group
}

pub ProvisionIndexes is store.Indexes<(Text, Text), Provision> {
  fn add_keys(edit self, key: (Text, Text), provision: Provision) {
    claim every held: (Text, Text) {
      @sections.has(held)
        == ((old @sections).has(held)
          or (provision.parent == top and held == (key.0, provision.group)))
    }

    for target in passage.all_targets(provision.text, provision.note) {
      @cites.add((key.0, target))
    }

    if provision.parent == top { @sections.add((key.0, provision.group)) }
  }
}

pub type State {
  pub schemes: store.Table<Text, Scheme> = store.Table(),  // by name
  pub bills: store.Table<Text, Bill, store.InMemory, BillIndexes> = store.Table(),
  // by bill and id
  pub provisions: store.Table<(Text, Text), Provision, store.InMemory, ProvisionIndexes> =
    store.Table(),
  pub siblings: store.Table<(Text, Text), Siblings> = store.Table(),  // by bill and parent
}

pub State is store.Tables

pub const database = saved_state.Database<State>.new()

pub fn State.bill(self, id: Str) -> Bill { error.found(@bills.get(id)) }

pub fn State.is_frozen(self, bill_id: Str) -> Bool { @bills.get(bill_id)?.is_frozen == true }

pub fn State.provision(self, bill_id: Str, id: Str) -> Provision {
  error.found(@provisions.get((bill_id, id)))
}

// For an id in a request's body, where a 404 would suggest that the path is wrong.
pub fn State.named_provision(self, bill_id: Str, id: Str) -> Provision {
  @provisions.get((bill_id, id))
    else fail error.conflict("This bill has no such provision.", code: "unknown_provision")
}

// The provisions that cite this one, in a text or a note of either language.
pub fn State.citing(self, bill_id: Str, id: Str) -> List<Text> {
  @provisions.all_with_key(it => it.cites, (bill_id, id)).keys().map(key => key.1)
}

pub fn State.is_repealed(self, bill_id: Str, id: Str) -> Bool {
  @provisions.read((bill_id, id), provision => provision.is_repealed) else false
}

// Whether this provision is repealed, or any that it's inside.
pub fn State.is_within_repeal(self, bill_id: Str, id: Str) -> Bool {
  claim if structure.is_repealed(self, (bill_id, id)) { result }

  var next: Text = id, seen = Set<Text>()
  while not @is_repealed(bill_id, next) {
    invariant next == id or not structure.is_repealed(self, (bill_id, id))

    // The rules also ask this of changes that they'll refuse, whose parents may go in a circle.
    if not seen.add(next) { return false }
    next = @provisions.read((bill_id, next), provision => provision.holder()) else return false
  }

  true
}

pub fn State.children(self, bill_id: Str, parent: Str) -> List<Text> {
  @siblings.read((bill_id, parent), siblings => siblings.ids()) else []
}

// What's directly inside a provision, which for a group includes its sections.
pub fn State.contents(self, bill_id: Str, id: Str) -> List<Text> {
  claim every other: Text {
    result.has(other) == structure.holds(self, bill_id, id, other)
  }

  sections = @provisions.all_with_key(it => it.sections, (bill_id, id)).keys().map(key => key.1)
  sections + @children(bill_id, id)
}

// The list that has this provision in it.
pub fn State.siblings_of(self, bill_id: Str, id: Str) -> Siblings {
  @siblings.get((bill_id, @provision(bill_id, id).parent)) else panic("a parent lists its children")
}

// The level of a provision, or of what stands for the bill, without copying its text or siblings.
pub fn State.find_level(self, bill_id: Str, id: Str) -> Int? {
  if id == top { return above_sections }
  if id == groups_top { return above_groups }
  parent = try @provisions.read((bill_id, id), provision => provision.parent)
  @siblings.read((bill_id, parent), siblings => siblings.level)
}

pub fn State.level(self, bill_id: Str, id: Str) -> Int {
  @find_level(bill_id, id) else panic("it's in the bill, and its parent lists it")
}

pub fn State.scheme_of(self, bill: Bill) -> Scheme {
  @schemes.get(bill.scheme) else panic("a scheme in use isn't removed")
}

pub fn State.is_scheme_in_use(self, name: Str) -> Bool {
  claim result or every id: Text { @bills.row(id)?.scheme != name }

  @bills.count_by(it => it.scheme, name) > 0
}

// Whether a frozen bill under this scheme has a group, even a repealed one.
pub fn State.has_frozen_group(self, scheme_name: Str) -> Bool {
  claim result == any id: Text {
    @bills.row(id) is some(bill)
      and bill.scheme == scheme_name
      and bill.is_frozen
      and @siblings.row((id, groups_top)) is not none
  }

  @bills
    .all_with_key(it => it.scheme, scheme_name)
    .keys()
    .any(id => @siblings.has((id, groups_top)) and @is_frozen(id))
}

pub State is saved_state.Stored {
  keeps_members = true

  // This runs after every change, whichever route made it. If a rule is broken, nothing is saved.
  fn rules(before: State, after: State, edit tx: Tx) {
    // A new table won't compile until it's listed here, so give it rules too.
    State { schemes: _, bills: _, provisions: _, siblings: _ } = after

    rules.on_access(before, after, edit tx)
    rules.on_schemes(before, after, edit tx)
    rules.on_freezing(before, after, edit tx)
    rules.on_repeals(before, after, edit tx)
    rules.on_citations(before, after, edit tx)
    rules.on_passages(before, after, edit tx)
    rules.on_shape(before, after, edit tx)

    // These two are about all the rows at once, so they're proved and never run. Since this
    // function leaves them to each route's proof, the `proved require` lines in rules.stet go there
    // too. The `if` leaves out only the tests that break a rule on purpose: package.stet keeps
    // routes from skipping a proof.
    if not tx.skips_proof {
      proved require structure.keeps_shape_and_repeals(before, after)
      proved require if structure.is_sound(before) { rules.keeps_frozen_labels(before, after) }
    }
  }
}
