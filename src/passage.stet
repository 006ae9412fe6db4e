// A provision's text or note in one language, as its drafter wrote it: words, and citations by id.
import error
import json { Json }
import ./language { Both, Language }
import ./name { Name }

// A line break would let words pass for another provision in the rendered bill.
pub type Words = Text where it.bytes.all(byte => byte >= ' '), "can't have a control character"

// Refuses the line breaks and other controls that `Words` lets through, such as one that reverses
// the citation after it. They aren't ruled out there, since saved text has to stay readable.
pub fn refuse_controls(words: Str) {
  if words.chars.any(char => char.is_unsafe_to_print()) {
    fail error.bad_request(
      "A text or a title can't have a line break, a control character or a change of direction."
    )
  }
}

pub type Targets = List<Text> where it.size >= 1, "needs at least one provision"

// `is_capitalized` is for a citation that begins a sentence.
pub data Citation { targets: Targets, style: Name? = none, is_capitalized: Bool = false }

pub type Piece = words(Words) | cite(Citation)
pub Piece is Json

pub type Passage = List<Piece>

// A provision has one passage of each kind in each language. A note is printed above its provision.
pub type Kind = text | note

pub const blank = Both<Passage> { en: [], fr: [] }

pub spec fn cites(passage: [Piece], id: Text) -> Bool {
  any piece in passage { piece is :cite(citation) and citation.targets.has(id) }
}

// Whether the English and the French of a text, or of a note, cite the same targets.
pub spec fn agrees(both: Both<Passage>) -> Bool {
  every id: Text { cites(both.en, id) == cites(both.fr, id) }
}

pub fn targets(passage: [Piece]) -> Set<Text> {
  claim every id: Text { result.has(id) == cites(passage, id) }

  var found = Set<Text>()
  for piece in passage {
    if piece is :cite(citation) { found.extend(citation.targets) }
  }

  found
}

// The provisions that just one of the two texts cites, or just one of the two notes. So a provision
// can be in both lists.
pub data Mismatch { only_en: List<Text>, only_fr: List<Text> }
pub Mismatch is Json

// It's none just if the two texts agree and so do the two notes. Otherwise it names just the
// targets on which either pair differs, once each.
pub spec fn is_mismatch_of(text: Both<Passage>, note: Both<Passage>, answer: Mismatch?) -> Bool {
  found = answer else return agrees(text) and agrees(note)
  not (agrees(text) and agrees(note))
    and has_no_repeats(found.only_en)
    and has_no_repeats(found.only_fr)
    and every id: Text {
      found.only_en.has(id)
          == (only_first_cites(text.en, text.fr, id) or only_first_cites(note.en, note.fr, id))
        and found.only_fr.has(id)
          == (only_first_cites(text.fr, text.en, id) or only_first_cites(note.fr, note.en, id))
    }
}

spec fn only_first_cites(first: [Piece], second: [Piece], id: Text) -> Bool {
  cites(first, id) and not cites(second, id)
}

spec fn has_no_repeats(ids: [Text]) -> Bool {
  every later, id in ids {
    every earlier in 0..later { ids[earlier] != id }
  }
}

// Returns none if the two texts cite the same provisions, in whatever order or grouping, and so do
// the two notes. A note can't make up for a text, or a text for a note.
pub fn mismatch(text: Both<Passage>, note: Both<Passage>) -> Mismatch? {
  claim is_mismatch_of(text, note, result)

  (text_en, text_fr) = (targets(text.en), targets(text.fr))
  (note_en, note_fr) = (targets(note.en), targets(note.fr))
  only_en = text_en.difference(text_fr).union(note_en.difference(note_fr)).keys()
  only_fr = text_fr.difference(text_en).union(note_fr.difference(note_en)).keys()
  if only_en.is_empty() and only_fr.is_empty() { none } else { Mismatch { only_en, only_fr } }
}

// The provisions that a text or a note cites, in either language.
pub fn all_targets(text: Both<Passage>, note: Both<Passage>) -> Set<Text> {
  claim every id: Text {
    result.has(id)
      == (cites(text.en, id) or cites(note.en, id) or cites(text.fr, id) or cites(note.fr, id))
  }

  var found = targets(text.en)
  found.add_all(targets(note.en))
  found.add_all(targets(text.fr))
  found.add_all(targets(note.fr))
  found
}

// The bytes that both languages take as JSON, which is what a bill's quota counts.
pub fn size(text: Both<Passage>) -> Int {
  Language.all.sum(language => text.get(language).sum(piece => json.encode(piece).size))
}
