// A numbering scheme: the levels that a bill's provisions can have, how each is numbered, and how
// citations are worded.
import error
import json { Json }
import unicode
import ./ambiguity
import ./language { Both, Language }
import ./name { Name }
import ./style { Style }

pub type Numerals = arabic | lower_letters | upper_letters | lower_roman | upper_roman

// A mark can't have anything that a reader could take for part of the number.
pub type Mark = Text
  where it.size <= 8
      and not it.bytes.any(byte => byte.is_digit() or byte.is_letter() or byte == '.'),
    "must be at most 8 bytes, with no letter, digit or full stop"

// What stands around a number, such as the parentheses of "(a)".
pub data Marks { before: Mark = "", after: Mark = "" }

pub data Level {
  name: Name,
  numerals: Numerals,
  marks: Both<Marks> = Both { en: Marks {}, fr: Marks {} },
  // Whether a bill may skip this level, as when a section has paragraphs but no subsections.
  is_optional: Bool = false,
}

// From the outermost to the innermost.
pub type Levels = List<Level> where 1 <= it.size <= 10

// A citation that names no style gets the first.
pub type Styles = List<Style> where 1 <= it.size <= 100

pub data Scheme { levels: Levels, styles: Both<Styles> }
pub Scheme is Json

pub table Flaw    | message: error.Sentence {
  repeated_level  | "Two levels have the same name."
  optional_top    | "The first level can't be optional."
  ambiguous_level | "An optional level needs marks that no level above it has, in each language."
  repeated_style  | "Two styles of one language have the same name."
  wrong_nouns     | "A style needs nouns for each of the scheme's levels, and for no others."
  ambiguous_style | "A style has to word each level differently, and a range unlike a list."
  unprintable     | "A mark or a phrase can't have a line break, or anything else that isn't seen."
  digit_in_words  | "A mark or a phrase can't have a digit."
  blank_phrase    | "A phrase needs more than spaces."
  runs_together   | "A word needs a space or a sign where it meets another, or a number in letters."
  two_readings    | "Some citation could be read in two ways, with these marks and all of these styles."
}

// Returns why the scheme can't be used, or none if it can.
pub fn Scheme.flaw(self) -> Flaw? {
  if has_repeats(@levels.map(level => level.name)) { return :repeated_level }
  if @levels[0].is_optional { return :optional_top }

  // A reader has to see from a citation whether a level was skipped, to know where it leads.
  for at, level in @levels {
    if level.is_optional and @levels[..at].any(above => above.looks_like(level)) {
      return :ambiguous_level
    }
  }

  level_names = Set.of(@levels.map(level => level.name))
  for language in Language.all {
    styles = @styles.get(language)
    if has_repeats(styles.map(style => style.name)) { return :repeated_style }
    if styles.any(style => Set.of(style.nouns.keys()) != level_names) { return :wrong_nouns }
    if styles.any(style => style.is_ambiguous()) { return :ambiguous_style }
    if @printing_flaw(language) is some(flaw) { return flaw }
    if ambiguity.exists(self, language) { return :two_readings }
  }

  none
}

// These aren't in the types of a mark and a phrase, since a saved scheme has to stay readable.
fn Scheme.printing_flaw(self, language: Language) -> Flaw? {
  styles = @styles.get(language)
  phrases = styles.flat_map(style => style.phrases())
  marks = @levels.map(level => level.marks.get(language))
  printed = phrases.join("") + marks.map(around => around.before + around.after).join("")
  for char in printed.chars {
    if char.is_unsafe_to_print() or unicode.is_default_ignorable(char) { return :unprintable }
    if unicode.is_digit(char) { return :digit_in_words }
  }

  if phrases.any(phrase => unicode.trim(phrase).is_empty()) { return :blank_phrase }

  has_bare_letters =
    @levels.any(level => level.numerals is not :arabic and level.marks.get(language).before == "")
  if styles.any(style => style.runs_together(has_bare_letters)) { return :runs_together }
  none
}

pub fn Scheme.style(self, language: Language, name: Name?) -> read Style? {
  @styles.get(language).first_where(style => name is none or name == style.name)
}

// Whether a provision at `level` can be directly under one at `above`, which is -1 for the bill.
pub fn Scheme.can_nest(self, above: Int, level: Int) -> Bool {
  claim result == nests(@levels, above, level)

  above < level < @levels.size and @levels[above + 1..level].all(skipped => skipped.is_optional)
}

pub spec fn nests(levels: [Level], above: Int, level: Int) -> Bool {
  -1 <= above < level < levels.size
    and every skipped in above + 1..level { levels[skipped].is_optional }
}

// Whether bills that were drafted under `earlier` can go on under this scheme.
pub fn Scheme.can_replace(self, earlier: Scheme) -> Bool {
  claim if result { @levels == earlier.levels }

  // Every citation stays in the style that it had, whether or not it names one.
  claim if result {
    every language: Language {
      every name: Name? {
        if earlier.style(language, name) is some(was) { @style(language, name)?.name == was.name }
      }
    }
  }

  @levels == earlier.levels and Language.all.all(language => {
    styles = earlier.styles.get(language)
    @styles.get(language)[0].name == styles[0].name
      and styles.all(style => @style(language, style.name) is not none)
  })
}

fn Level.looks_like(self, other: Level) -> Bool {
  Language.all.any(language => @marks.get(language) == other.marks.get(language))
}

fn has_repeats(names: [Name]) -> Bool { Set.of(names).size < names.size }
