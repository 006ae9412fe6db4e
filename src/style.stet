// A citation style: how a citation is worded in one language. French needs one for each
// preposition, since "à" and "de" merge with the article, as in "à l'article" and "au paragraphe".
import ./name { Name }

// It's printed as it is, so it has to bring its own spaces.
pub type Phrase = Text where 1 <= it.size <= 60

pub data Nouns {
  one: Phrase,   // "section "
  many: Phrase,  // "sections "
  own: Phrase,   // "this section", for the provision that the citation is in
  // "any of sections ", in place of `many` when the numbers after it include a range
  ranged: Phrase? = none,
  // " of Part ", between the inner group's numbers and that of the outer group that they're in
  within: Phrase? = none,
}

// The nouns that a number follows, which is all but `own`.
pub fn Nouns.before_numbers(self) -> List<Phrase> {
  var phrases: List<Phrase> = [@one, @many]
  if @ranged is some(phrase) { phrases.push(phrase) }
  phrases
}

fn Nouns.phrases(self) -> List<Phrase> { @before_numbers() + [@own] }

pub data Style {
  name: Name,
  nouns: Map<Name, Nouns>,  // by level or group
  separator: Phrase,        // ", "
  last_separator: Phrase,   // " and "
  range: Phrase,            // " to "
}

// Whether a reader could take a range for a list, or one level for another.
pub fn Style.is_ambiguous(self) -> Bool {
  var seen = Set<Text>()
  for _, nouns in @nouns {
    phrases = nouns.phrases().map(phrase => Text(phrase.trim()))
    if phrases.any(phrase => seen.has(phrase)) { return true }
    for phrase in phrases { seen.add(phrase) }
  }

  @range.trim() == @separator.trim() or @range.trim() == @last_separator.trim()
}

// The phrases that follow a number.
fn Style.joiners(self) -> List<Phrase> {
  [@separator, @last_separator, @range] + @nouns.filter_map((_, nouns) => nouns.within)
}

pub fn Style.phrases(self) -> List<Phrase> {
  var phrases = @joiners()
  for _, nouns in @nouns { phrases.extend(nouns.phrases()) }
  phrases
}

// Whether a word could touch the next one, as in "andsection", or a number, as in "paragrapha)".
// "s5" is fine, so a noun can end with a letter unless its level is one of `before_letters`.
pub fn Style.runs_together(self, before_letters: [Name]) -> Bool {
  @joiners().any(word => word[0].is_letter() or ends_with_letter(word))
    or before_letters.any(name => @nouns[name].before_numbers().any(noun => ends_with_letter(noun)))
}

fn ends_with_letter(phrase: Phrase) -> Bool { phrase[phrase.size - 1].is_letter() }
