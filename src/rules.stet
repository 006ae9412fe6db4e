// The rules that every change to the stored data follows, with a function for each subject.
//
// Every rule is checked on every change, which isn't saved if it breaks one. That's all that
// `guard_rule` does. With `keeps_rule` and the `proved require` after it, it's also proved that no
// route can break the rule. A proof starts from any stored rows at all, and sees only the change,
// so that suits a rule that the change itself makes sure of. Each `guard_rule` has a word on what
// else it rests on.
import server/saved_state { Tx }
import ./grouping
import ./language { Language }
import ./passage { Kind }
import ./scheme { inner_group, is_group, outer_group }
import ./state { Provision, State, administrator_role }
import ./structure

pub fn on_access(before: State, after: State, edit tx: Tx) {
  is_administrator = tx.role >= administrator_role
  may_define = after.schemes.all_changes(before.schemes, (_, _, _) => is_administrator)
  kept_may_define = tx.keeps_rule("only the administrator changes a scheme", may_define)
  proved require kept_may_define

  may_freeze = after.bills.all_changes(before.bills, (_, was, now) => {
    was?.is_frozen == true or now?.is_frozen != true or is_administrator
  })

  kept_may_freeze = tx.keeps_rule("only the administrator freezes a bill", may_freeze)
  proved require kept_may_freeze

  may_delete =
    after.bills.all_changes(before.bills, (_, _, now) => now is not none or is_administrator)
  kept_may_delete = tx.keeps_rule("only the administrator deletes a bill", may_delete)
  proved require kept_may_delete
}

pub fn on_schemes(before: State, after: State, edit tx: Tx) {
  // This is only guarded, since the route looks for a flaw before the change begins.
  is_usable = after.schemes.all_changes(before.schemes, (_, _, now) => {
    (now else return true).flaw() is none
  })

  tx.guard_rule("a scheme that's saved has no flaw", is_usable)

  // Other numerals or marks would change a frozen number as much as renumbering does.
  still_fits = after.schemes.all_changes(before.schemes, (name, was, now) => {
    earlier = was else return true
    not after.is_scheme_in_use(name) or (now is some(later) and later.can_replace(earlier))
  })

  kept_still_fits = tx.keeps_rule("a scheme in use still fits its bills", still_fits)
  proved require kept_still_fits

  has_scheme = after.bills.all_changes(before.bills, (_, was, now) => {
    bill = now else return true
    if was is some(earlier) {
      earlier.scheme == bill.scheme
    } else {
      after.schemes.has(bill.scheme)
    }
  })

  kept_has_scheme = tx.keeps_rule("a bill keeps the scheme that it began with", has_scheme)
  proved require kept_has_scheme
}

pub fn on_freezing(before: State, after: State, edit tx: Tx) {
  stays_frozen = after.bills.all_changes(before.bills, (_, was, now) => {
    was?.is_frozen != true or now?.is_frozen == true
  })

  kept_stays_frozen = tx.keeps_rule("a frozen bill is never unfrozen or deleted", stays_frozen)
  proved require kept_stays_frozen

  // The numbers in a Siblings are all different, so one that's kept can't be given again.
  numbers_stay = after.siblings.all_changes(before.siblings, ((bill_id, _), was, now) => {
    earlier = was else return true
    not before.is_frozen(bill_id) or (now is some(later) and later.keeps_numbers_of(earlier))
  })

  kept_numbers_stay = tx.keeps_rule("a frozen number never changes", numbers_stay)
  proved require kept_numbers_stay

  // A full number, such as 5(1)(a), begins with its parent's.
  parents_stay = after.provisions.all_changes(before.provisions, ((bill_id, _), was, now) => {
    was is none
      or not before.is_frozen(bill_id)
      or (now?.parent == was?.parent and now?.group == was?.group)
  })

  kept_parents_stay = tx.keeps_rule("a frozen provision keeps its parent", parents_stay)
  proved require kept_parents_stay

  // The word in "PART 1" is as much its number as the 1 is.
  words_stay = after.schemes.all_changes(before.schemes, (name, was, now) => {
    earlier = was else return true
    now?.groups == earlier.groups or not before.has_frozen_group(name)
  })

  kept_words_stay = tx.keeps_rule("a frozen group's label keeps its word", words_stay)
  proved require kept_words_stay
}

// These are only guarded, since they rest on what earlier changes saved: that only a frozen bill
// has a repeal, and that a repeal is whole. `State.rules` proves that whole repeals stay whole.
pub fn on_repeals(before: State, after: State, edit tx: Tx) {
  // New words under its number would be a way to reuse that.
  stays_repealed = after.provisions.all_old_rows(before.provisions, was => not was.is_repealed)
  tx.guard_rule("a repealed provision never changes", stays_repealed)

  // Placing a provision could break this, and so could repealing its parent. An earlier release
  // could save such a provision, so other edits to it aren't refused.
  repeals_contents = after.provisions.all_changes(before.provisions, ((bill_id, id), was, now) => {
    provision = now else return true
    if was?.holder() == provision.holder() and was?.is_repealed == provision.is_repealed {
      return true
    }

    if provision.is_repealed {
      after.contents(bill_id, id).all(child => after.is_repealed(bill_id, child))
    } else {
      not after.is_within_repeal(bill_id, provision.holder())
    }
  })

  tx.guard_rule("no provision in force is inside a repealed one", repeals_contents)
}

// These are only guarded, since they also rest on the citations that earlier changes saved.
pub fn on_citations(before: State, after: State, edit tx: Tx) {
  // Writing a citation could break this, and so could removing its target.
  targets_exist = after.provisions.all_changes(before.provisions, ((bill_id, id), _, now) => {
    if now is some(provision)
        and passage.all_targets(provision.text, provision.note)
          .any(target => not can_be_cited(after, bill_id, target)) {
      return false
    }

    can_be_cited(after, bill_id, id)
      or after.provisions.count_by(it => it.cites, (bill_id, id)) == 0
  })

  tx.guard_rule("a cited provision is in the bill, and isn't repealed", targets_exist)

  groups_are_apart = after.provisions.all_changes(before.provisions, ((bill_id, _), _, now) => {
    provision = now else return true
    not Kind.all.any(kind => Language.all.any(language => {
      grouping.has_mixed_targets(after, bill_id, provision.passages(kind).get(language))
    }))
  })

  tx.guard_rule("a citation of a group has no target of another level", groups_are_apart)
}

pub fn on_passages(before: State, after: State, edit tx: Tx) {
  // This is only guarded, since it also rests on the notes that earlier changes saved.
  notes_fit = after.provisions.all_changes(before.provisions, ((bill_id, id), _, now) => {
    provision = now else return true
    provision.note == passage.blank
      or (not provision.is_repealed
        and after.find_level(bill_id, id) is some(level)
        and not is_group(level))
  })

  tx.guard_rule("a group or a repealed provision has no note", notes_fit)

  // A repeal erases the passages and keeps their revisions, but none can be saved after that.
  revisions_rise = after.provisions.all_changes(before.provisions, (_, was, now) => {
    (earlier, later) = (was else return true, now else return true)
    Kind.all.all(kind => Language.all.all(language => follows(earlier, later, kind, language)))
  })

  kept_revisions_rise = tx.keeps_rule("a new text or note has the next revision", revisions_rise)
  proved require kept_revisions_rise
}

// These are only guarded, since they rest on the shape that a bill already had. What's proved in
// place of the first is that a bill that has its shape keeps it.
pub fn on_shape(before: State, after: State, edit tx: Tx) {
  tx.guard_rule(
    "each provision is listed once, by its parent, at a level that fits",
    structure.is_kept(before, after),
  )

  tx.guard_rule("sections are in the order of their groups", grouping.is_kept(before, after))
}

fn can_be_cited(state: State, bill_id: Str, id: Str) -> Bool {
  state.provisions.read((bill_id, id), provision => not provision.is_repealed) else false
}

// Whether someone who read `earlier` can tell from the revision that a passage has been replaced.
fn follows(earlier: Provision, later: Provision, kind: Kind, language: Language) -> Bool {
  (was, now) = (earlier.revisions(kind).get(language), later.revisions(kind).get(language))
  if later.is_repealed { return now == was }
  now == was + 1
    or (now == was and later.passages(kind).get(language) == earlier.passages(kind).get(language))
}

// Each Part or Division of a frozen bill has the word and the numerals that it had.
pub spec fn keeps_frozen_labels(before: State, after: State) -> Bool {
  every key: (Text, Text) {
    if before.bills.row(key.0) is some(bill)
        and bill.is_frozen
        and before.provisions.row(key) is not none
        and outer_group <= structure.level_of(before, key) <= inner_group {
      after.schemes.row(bill.scheme)?.groups == before.schemes.row(bill.scheme)?.groups
    }
  }
}
