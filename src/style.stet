// A citation style: how a citation is worded in one language. French needs one for each
// preposition, since "à" and "de" merge with the article, as in "à l'article" and "au paragraphe".
import ./name { Name }

// It's printed as it is, so it has to bring its own spaces.
pub type Phrase = Text where 1 <= it.size <= 60

pub data Nouns {
  one: Phrase,   // "section "
  many: Phrase,  // "sections "
  own: Phrase,   // "this section", for the provision that the citation is in
}

pub data Style {
  name: Name,
  nouns: Map<Name, Nouns>,  // by level
  separator: Phrase,        // ", "
  last_separator: Phrase,   // " and "
  range: Phrase,            // " to "
}

// Whether a reader could take a range for a list, or one level for another.
pub fn Style.is_ambiguous(self) -> Bool {
  var seen = Set<Text>()
  for _, nouns in @nouns {
    phrases = [nouns.one.trim(), nouns.many.trim(), nouns.own.trim()]
    if phrases.any(phrase => seen.has(phrase)) { return true }
    for phrase in phrases { seen.add(phrase) }
  }

  @range.trim() == @separator.trim() or @range.trim() == @last_separator.trim()
}
