// The stored data, and the rules that every change to it follows.
import error
import server/saved_state { Tx }
import server/store
import ./grouping
import ./language { Both, Language }
import ./name { Name }
import ./passage { Kind, Passage, Words }
import ./scheme { Scheme, above_groups, above_sections, inner_group, is_group, outer_group }
import ./siblings { Siblings }
import ./structure

// Drafters have role 0.
pub const administrator_role = 1

pub type Title = Words where 1 <= it.size <= 2_000

pub data Bill { title: Both<Title>, scheme: Name, is_frozen: Bool = false, text_size: Size = 0 }

pub data BillIndexes { scheme: store.Index<Text> }

pub BillIndexes is store.Indexes<Text, Bill> {
  fn add_keys(edit self, _id: Text, bill: Bill) { @scheme.add(bill.scheme) }
}

// What stands for the bill, as the parent of all its sections.
pub const top = ""

// Its outer groups are numbered apart from those, so they have a parent of their own.
pub const groups_top = "groups"

// Its id is its permanent identity. Its level and its number are in its parent's Siblings. So a
// section's `parent` is always `top`, even in a group.
pub data Provision {
  parent: Text,
  text: Both<Passage> = passage.blank,
  revision: Both<Int> = Both { en: 0, fr: 0 },  // how many texts have been saved in each language
  is_repealed: Bool = false,
  group: Text = top,  // the innermost one that holds it, if it's a section
  note: Both<Passage> = passage.blank,  // the marginal note, which is printed above it
  note_revision: Both<Int> = Both { en: 0, fr: 0 },  // as `revision` is for texts
}

// What it's directly inside, or `top` if that's the bill. The API calls this its parent.
pub fn Provision.holder(self) -> Text { holder_of(@parent, @group) }

pub fn holder_of(parent: Str, group: Str) -> Text {
  if parent == top { group } else if parent == groups_top { top } else { parent }
}

pub fn Provision.refuse_if_repealed(self) {
  if @is_repealed {
    fail error.conflict("That provision is repealed.", code: "repealed")
  }
}

pub fn Provision.passages(self, kind: Kind) -> edit Both<Passage> {
  match kind {
    :text => @text
    :note => @note
  }
}

pub fn Provision.revisions(self, kind: Kind) -> edit Both<Int> {
  match kind {
    :text => @revision
    :note => @note_revision
  }
}

// Whether someone who read `earlier` can tell from the revision that a passage has been replaced.
fn Provision.follows(self, earlier: Provision, kind: Kind, language: Language) -> Bool {
  (was, now) = (earlier.revisions(kind).get(language), @revisions(kind).get(language))
  if @is_repealed { return now == was }
  now == was + 1
    or (now == was and @passages(kind).get(language) == earlier.passages(kind).get(language))
}

pub data ProvisionIndexes {
  cites: store.Index<(Text, Text)>,     // by bill and target
  sections: store.Index<(Text, Text)>,  // by bill and group
}

pub ProvisionIndexes is store.Indexes<(Text, Text), Provision> {
  fn add_keys(edit self, key: (Text, Text), provision: Provision) {
    claim every held: (Text, Text) {
      @sections.has(held)
        == ((old @sections).has(held)
          or (provision.parent == top and held == (key.0, provision.group)))
    }

    for target in passage.all_targets(provision.text, provision.note) {
      @cites.add((key.0, target))
    }

    if provision.parent == top { @sections.add((key.0, provision.group)) }
  }
}

pub type State {
  pub schemes: store.Table<Text, Scheme> = store.Table(),  // by name
  pub bills: store.Table<Text, Bill, store.InMemory, BillIndexes> = store.Table(),
  // by bill and id
  pub provisions: store.Table<(Text, Text), Provision, store.InMemory, ProvisionIndexes> =
    store.Table(),
  pub siblings: store.Table<(Text, Text), Siblings> = store.Table(),  // by bill and parent
}

pub State is store.Tables

pub const database = saved_state.Database<State>.new()

pub fn State.bill(self, id: Str) -> Bill { error.found(@bills.get(id)) }

pub fn State.is_frozen(self, bill_id: Str) -> Bool { @bills.get(bill_id)?.is_frozen == true }

pub fn State.provision(self, bill_id: Str, id: Str) -> Provision {
  error.found(@provisions.get((bill_id, id)))
}

// For an id in a request's body, where a 404 would suggest that the path is wrong.
pub fn State.named_provision(self, bill_id: Str, id: Str) -> Provision {
  @provisions.get((bill_id, id))
    else fail error.conflict("This bill has no such provision.", code: "unknown_provision")
}

// The provisions that cite this one, in a text or a note of either language.
pub fn State.citing(self, bill_id: Str, id: Str) -> List<Text> {
  @provisions.all_with_key(it => it.cites, (bill_id, id)).keys().map(key => key.1)
}

fn State.can_be_cited(self, bill_id: Str, id: Str) -> Bool {
  @provisions.read((bill_id, id), provision => not provision.is_repealed) else false
}

fn State.is_repealed(self, bill_id: Str, id: Str) -> Bool {
  @provisions.read((bill_id, id), provision => provision.is_repealed) else false
}

// Whether this provision is repealed, or any that it's inside.
pub fn State.is_within_repeal(self, bill_id: Str, id: Str) -> Bool {
  claim if structure.is_repealed(self, (bill_id, id)) { result }

  var next: Text = id, seen = Set<Text>()
  while not @is_repealed(bill_id, next) {
    invariant next == id or not structure.is_repealed(self, (bill_id, id))

    // The rules also ask this of changes that they'll refuse, whose parents may go in a circle.
    if not seen.add(next) { return false }
    next = @provisions.read((bill_id, next), provision => provision.holder()) else return false
  }

  true
}

pub fn State.children(self, bill_id: Str, parent: Str) -> List<Text> {
  @siblings.read((bill_id, parent), siblings => siblings.ids()) else []
}

// What's directly inside a provision, which for a group includes its sections.
pub fn State.contents(self, bill_id: Str, id: Str) -> List<Text> {
  claim every other: Text {
    result.has(other) == structure.holds(self, bill_id, id, other)
  }

  sections = @provisions.all_with_key(it => it.sections, (bill_id, id)).keys().map(key => key.1)
  sections + @children(bill_id, id)
}

// The list that has this provision in it.
pub fn State.siblings_of(self, bill_id: Str, id: Str) -> Siblings {
  @siblings.get((bill_id, @provision(bill_id, id).parent)) else panic("a parent lists its children")
}

// The level of a provision, or of what stands for the bill, without copying its text or siblings.
pub fn State.find_level(self, bill_id: Str, id: Str) -> Int? {
  if id == top { return above_sections }
  if id == groups_top { return above_groups }
  parent = try @provisions.read((bill_id, id), provision => provision.parent)
  @siblings.read((bill_id, parent), siblings => siblings.level)
}

pub fn State.level(self, bill_id: Str, id: Str) -> Int {
  @find_level(bill_id, id) else panic("it's in the bill, and its parent lists it")
}

pub fn State.scheme_of(self, bill: Bill) -> Scheme {
  @schemes.get(bill.scheme) else panic("a scheme in use isn't removed")
}

pub fn State.is_scheme_in_use(self, name: Str) -> Bool {
  claim result or every id: Text { @bills.row(id)?.scheme != name }

  @bills.count_by(it => it.scheme, name) > 0
}

// Whether a frozen bill under this scheme has a group, even a repealed one.
pub fn State.has_frozen_group(self, scheme_name: Str) -> Bool {
  claim result == any id: Text {
    @bills.row(id) is some(bill)
      and bill.scheme == scheme_name
      and bill.is_frozen
      and @siblings.row((id, groups_top)) is not none
  }

  @bills
    .all_with_key(it => it.scheme, scheme_name)
    .keys()
    .any(id => @siblings.has((id, groups_top)) and @is_frozen(id))
}

pub State is saved_state.Stored {
  keeps_members = true

  // This runs after every change, whichever route made it. If a rule is broken, nothing is saved.
  fn rules(before: State, after: State, edit tx: Tx) {
    // A new table won't compile until it's listed here.
    State { schemes, bills, provisions, siblings } = after

    is_permitted = schemes.all_changes(before.schemes, (_, _, _) => tx.role >= administrator_role)
    tx.guard_rule("only the administrator changes a scheme", is_permitted)

    is_usable =
      schemes.all_changes(before.schemes, (_, _, now) => { (now else return true).flaw() is none })

    tx.guard_rule("a scheme that's saved has no flaw", is_usable)

    // Other numerals or marks would change a frozen number as much as renumbering does.
    still_fits = schemes.all_changes(before.schemes, (name, was, now) => {
      earlier = was else return true
      not after.is_scheme_in_use(name) or (now is some(later) and later.can_replace(earlier))
    })

    kept_still_fits = tx.keeps_rule("a scheme in use still fits its bills", still_fits)
    proved require kept_still_fits

    // The word in "PART 1" is as much its number as the 1 is.
    words_stay = schemes.all_changes(before.schemes, (name, was, now) => {
      earlier = was else return true
      now?.groups == earlier.groups or not before.has_frozen_group(name)
    })

    kept_words_stay = tx.keeps_rule("a frozen group's label keeps its word", words_stay)
    proved require kept_words_stay

    has_scheme = bills.all_changes(before.bills, (_, was, now) => {
      bill = now else return true
      if was is some(earlier) { earlier.scheme == bill.scheme } else { schemes.has(bill.scheme) }
    })

    kept_has_scheme = tx.keeps_rule("a bill keeps the scheme that it began with", has_scheme)
    proved require kept_has_scheme

    may_freeze = bills.all_changes(before.bills, (_, was, now) => {
      was?.is_frozen == true or now?.is_frozen != true or tx.role >= administrator_role
    })

    tx.guard_rule("only the administrator freezes a bill", may_freeze)

    stays_frozen = bills.all_changes(before.bills, (_, was, now) => {
      was?.is_frozen != true or now?.is_frozen == true
    })

    kept_stays_frozen = tx.keeps_rule("a frozen bill is never unfrozen or deleted", stays_frozen)
    proved require kept_stays_frozen

    may_delete = bills.all_changes(before.bills, (_, _, now) => {
      now is not none or tx.role >= administrator_role
    })

    tx.guard_rule("only the administrator deletes a bill", may_delete)

    // The numbers in a Siblings are all different, so one that's kept can't be given again.
    numbers_stay = siblings.all_changes(before.siblings, ((bill_id, _), was, now) => {
      earlier = was else return true
      not before.is_frozen(bill_id) or (now is some(later) and later.keeps_numbers_of(earlier))
    })

    kept_numbers_stay = tx.keeps_rule("a frozen number never changes", numbers_stay)
    proved require kept_numbers_stay

    // A full number, such as 5(1)(a), begins with its parent's.
    parents_stay = provisions.all_changes(before.provisions, ((bill_id, _), was, now) => {
      was is none
        or not before.is_frozen(bill_id)
        or (now?.parent == was?.parent and now?.group == was?.group)
    })

    kept_parents_stay = tx.keeps_rule("a frozen provision keeps its parent", parents_stay)
    proved require kept_parents_stay

    // New words under its number would be a way to reuse that.
    stays_repealed = provisions.all_old_rows(before.provisions, was => not was.is_repealed)
    tx.guard_rule("a repealed provision never changes", stays_repealed)

    // Placing a provision could break this, and so could repealing its parent. An earlier release
    // could save such a provision, so other edits to it aren't refused.
    repeals_contents = provisions.all_changes(before.provisions, ((bill_id, id), was, now) => {
      provision = now else return true
      if was?.holder() == provision.holder() and was?.is_repealed == provision.is_repealed {
        return true
      }

      if provision.is_repealed {
        after.contents(bill_id, id).all(child => after.is_repealed(bill_id, child))
      } else {
        not after.is_within_repeal(bill_id, provision.holder())
      }
    })

    tx.guard_rule("no provision in force is inside a repealed one", repeals_contents)

    // Writing a citation could break this, and so could removing its target.
    targets_exist = provisions.all_changes(before.provisions, ((bill_id, id), _, now) => {
      if now is some(provision)
          and passage.all_targets(provision.text, provision.note)
            .any(target => not after.can_be_cited(bill_id, target)) {
        return false
      }

      after.can_be_cited(bill_id, id) or provisions.count_by(it => it.cites, (bill_id, id)) == 0
    })

    tx.guard_rule("a cited provision is in the bill, and isn't repealed", targets_exist)

    groups_are_apart = provisions.all_changes(before.provisions, ((bill_id, _), _, now) => {
      provision = now else return true
      not Language.all.any(language => {
        grouping.has_mixed_targets(after, bill_id, provision.text.get(language))
          or grouping.has_mixed_targets(after, bill_id, provision.note.get(language))
      })
    })

    tx.guard_rule("a citation of a group has no target of another level", groups_are_apart)

    notes_fit = provisions.all_changes(before.provisions, ((bill_id, id), _, now) => {
      provision = now else return true
      provision.note == passage.blank
        or (not provision.is_repealed
          and after.find_level(bill_id, id) is some(level)
          and not is_group(level))
    })

    tx.guard_rule("a group or a repealed provision has no note", notes_fit)

    // A repeal erases the passages and keeps their revisions, but none can be saved after that.
    revisions_rise = provisions.all_changes(before.provisions, (_, was, now) => {
      (earlier, later) = (was else return true, now else return true)
      Kind.all.all(kind => Language.all.all(language => later.follows(earlier, kind, language)))
    })

    kept_revisions_rise = tx.keeps_rule("a new text or note has the next revision", revisions_rise)
    proved require kept_revisions_rise

    tx.guard_rule(
      "each provision is listed once, by its parent, at a level that fits",
      structure.is_kept(before, after),
    )

    tx.guard_rule("sections are in the order of their groups", grouping.is_kept(before, after))

    // This leaves out only the tests that break a rule on purpose: package.stet keeps routes from
    // skipping a proof.
    if not tx.skips_proof {
      proved require structure.keeps_shape_and_repeals(before, after)
      proved require if structure.is_sound(before) { keeps_frozen_labels(before, after) }
    }
  }
}

// Each Part or Division of a frozen bill has the word and the numerals that it had.
spec fn keeps_frozen_labels(before: State, after: State) -> Bool {
  every key: (Text, Text) {
    if before.bills.row(key.0) is some(bill)
        and bill.is_frozen
        and before.provisions.row(key) is not none
        and outer_group <= structure.level_of(before, key) <= inner_group {
      after.schemes.row(bill.scheme)?.groups == before.schemes.row(bill.scheme)?.groups
    }
  }
}
