// Saving a provision's texts and notes, and erasing them.
import error
import ../grouping
import ../language { Both, Language }
import ../passage { Kind, Passage }
import ../scheme { is_group }
import ../state { Bill, Provision, State }
import ../structure { keeps_shape_and_repeals }
import ./unchanged { keeps_schemes }

// A quota, which keeps a whole bill small enough to render in one request, unless it's full of
// citations whose numbers are hundreds of digits long (see NOTES.md).
const max_text_size = 10_000_000

// Replaces one language's text or note, and leaves the other's to its own drafter. `seen` is the
// revision that the writer read, if they gave it.
pub fn set_passage(
  edit state: State,
  bill_id: Str,
  id: Str,
  kind: Kind,
  language: Language,
  written: Passage,
  seen: Int? = none,
) {
  claim if succeeds { keeps_shape_and_repeals(old state, state) }

  // No number changes, and nothing about any provision but this one passage and its revision.
  claim identical(state.siblings, (old state).siblings) and keeps_schemes(old state, state)
  claim state.provisions.differs_only_at((old state).provisions, (bill_id, id))
  claim if succeeds {
    (old state).provisions.row((bill_id, id)) is some(was)
      and state.provisions.row((bill_id, id)) is some(now)
      and saves_only(was, now, kind, language, written)
  }

  // The passage that's replaced is the one that the writer read.
  claim if succeeds and seen is some(revision) {
    (old state).provisions.row((bill_id, id)) is some(was)
      and revision == (if kind is :text { was.revision } else { was.note_revision }).get(language)
  }

  provision = state.provision(bill_id, id)
  provision.refuse_if_repealed()
  refuse_if_faulty(state, bill_id, language, written)
  if kind is :note and is_group(state.level(bill_id, id)) {
    fail error.conflict("A group has a heading, and no note.", code: "wrong_level")
  }

  var revised = provision
  revised.passages(kind).get(language) = written
  revised.revisions(kind).get(language) += 1
  replace_provision(edit state, bill_id, id, revised)

  // Any other refusal comes first, even that of a full bill.
  if seen is some(revision) and revision != provision.revisions(kind).get(language) {
    fail error.conflict(
      "That isn't the {kind}'s present revision, so read it again.",
      code: "stale",
    )
  }
}

// The checks on a text's or a note's words and citations.
fn refuse_if_faulty(state: State, bill_id: Str, language: Language, written: Passage) {
  scheme = state.scheme_of(state.bill(bill_id))
  for piece in written {
    if piece is :words(words) { passage.refuse_controls(words) }
    :cite(citation) = piece else continue
    for target in citation.targets { state.named_provision(bill_id, target).refuse_if_repealed() }
    if scheme.style(language, citation.style) is none {
      fail error.bad_request(
        "The scheme has no such style in this language.",
        code: "unknown_style",
      )
    }
  }

  if grouping.has_mixed_targets(state, bill_id, written) {
    fail error.conflict(
      "A group can only be cited with others of its level, so use two citations.",
      code: "mixed_targets",
    )
  }
}

pub fn erase_passages(edit state: State, bill_id: Str, id: Str) {
  blank = Provision { ..state.provision(bill_id, id), text: passage.blank, note: passage.blank }
  replace_provision(edit state, bill_id, id, blank)
}

// Every change of a text or a note goes through here, so that the bill's total stays right.
fn replace_provision(edit state: State, bill_id: Str, id: Str, take revised: Provision) {
  (bill, provision) = (state.bill(bill_id), state.provision(bill_id, id))
  freed = passage.size(provision.text) + passage.size(provision.note)
  text_size = bill.text_size - freed + passage.size(revised.text) + passage.size(revised.note)
  if text_size > max_text_size {
    fail error.conflict("A bill's text can take {max_text_size} bytes.", code: "bill_full")
  }

  state.bills.put(bill_id, Bill { ..bill, text_size })
  state.provisions.put((bill_id, id), revised)
}

// `now` is `was` with one passage replaced, and that one's revision raised. This names each field
// itself, so that it doesn't share a slip with `Provision.passages` or `Provision.revisions`.
spec fn saves_only(
  was: Provision,
  now: Provision,
  kind: Kind,
  language: Language,
  written: Passage,
) -> Bool {
  match kind {
    :text => now == Provision { ..was, text: now.text, revision: now.revision }
      and replaces_one(was.text, now.text, language, written)
      and raises_one(was.revision, now.revision, language)
    :note => now == Provision { ..was, note: now.note, note_revision: now.note_revision }
      and replaces_one(was.note, now.note, language, written)
      and raises_one(was.note_revision, now.note_revision, language)
  }
}

spec fn replaces_one(
  was: Both<Passage>,
  now: Both<Passage>,
  language: Language,
  written: Passage,
) -> Bool {
  now.en == (if language is :en { written } else { was.en })
    and now.fr == (if language is :fr { written } else { was.fr })
}

spec fn raises_one(was: Both<Int>, now: Both<Int>, language: Language) -> Bool {
  now.en == was.en + (if language is :en { 1 } else { 0 })
    and now.fr == was.fr + (if language is :fr { 1 } else { 0 })
}
