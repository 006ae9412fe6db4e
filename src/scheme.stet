// A numbering scheme: the levels that a bill's provisions can have, how each is numbered, and how
// citations are worded.
import error
import json { Json }
import unicode
import ./ambiguity
import ./language { Both, Language }
import ./name { Name }
import ./style { Phrase, Style }

pub type Numerals = arabic | lower_letters | upper_letters | lower_roman | upper_roman

// A mark can't have anything that a reader could take for part of the number.
pub type Mark = Text
  where it.size <= 8
      and not it.bytes.any(byte => byte.is_digit() or byte.is_letter() or byte == '.'),
    "must be at most 8 bytes, with no letter, digit or full stop"

// What stands around a number, such as the parentheses of "(a)".
pub data Marks { before: Mark = "", after: Mark = "" }

pub data Level {
  name: Name,
  numerals: Numerals,
  marks: Both<Marks> = Both { en: Marks {}, fr: Marks {} },
  // Whether a bill may skip this level, as when a section has paragraphs but no subsections.
  is_optional: Bool = false,
}

// From the outermost to the innermost.
pub type Levels = List<Level> where 1 <= it.size <= 10

// Something that holds sections, such as a Part. Its `label` is the word before its number, "PART".
pub data Group { name: Name, numerals: Numerals, label: Both<Phrase> }

// The outer one is first.
pub type Groups = List<Group> where it.size <= 2

// In a bill, a level is a position in `levels`. Groups come before those, so that a scheme can gain
// them without changing any saved level. The bill itself has two levels, since it numbers its outer
// groups apart from its sections.
pub const above_groups = -4
pub const outer_group = -3
pub const inner_group = -2
pub const above_sections = -1

pub fn is_group(level: Int) -> Bool { outer_group <= level <= inner_group }

// A citation that names no style gets the first.
pub type Styles = List<Style> where 1 <= it.size <= 100

pub data Scheme { groups: Groups = [], levels: Levels, styles: Both<Styles> }
pub Scheme is Json { omits_defaults = true }

// Every level that a provision can have, from the outermost.
pub fn Scheme.all_levels(self) -> List<Int> {
  List.filled_by(@groups.size, at => outer_group + at) + List.filled_by(@levels.size, at => at)
}

// A group is cited like a level whose numbers have no marks.
pub fn Scheme.level(self, level: Int) -> Level {
  if not is_group(level) { return @levels[level] }
  group = @groups[level - outer_group]
  Level { name: group.name, numerals: group.numerals }
}

pub table Flaw    | message: error.Sentence {
  repeated_level  | "Two levels or groups have the same name."
  optional_top    | "The first level can't be optional."
  ambiguous_level | "An optional level needs marks that no level above it has, in each language."
  repeated_style  | "Two styles of one language have the same name."
  wrong_nouns     | "A style needs nouns for each of the scheme's levels and groups, and for no others."
  wrong_within    | "The inner of two groups needs `within` in each style, and nothing else has it."
  unclear_label   | "Each group needs its own word for its label, with no space around it."
  ambiguous_style | "A style has to word each level differently, and a range unlike a list."
  unprintable     | "A mark or a phrase can't have a line break, or anything else that isn't seen."
  digit_in_words  | "A mark or a phrase can't have a digit."
  blank_phrase    | "A phrase needs more than spaces."
  runs_together   | "A word needs a space or a sign where it meets another, or a number in letters."
  two_readings    | "Some citation could be read in two ways, with these marks and all of these styles."
}

// Returns why the scheme can't be used, or none if it can.
pub fn Scheme.flaw(self) -> Flaw? {
  level_names = @all_levels().map(level => @level(level).name)
  if has_repeats(level_names) { return :repeated_level }
  if @levels[0].is_optional { return :optional_top }

  // A reader has to see from a citation whether a level was skipped, to know where it leads.
  for at, level in @levels {
    if level.is_optional and @levels[..at].any(above => above.looks_like(level)) {
      return :ambiguous_level
    }
  }

  for language in Language.all {
    styles = @styles.get(language)
    if has_repeats(styles.map(style => style.name)) { return :repeated_style }
    if styles.any(style => Set.of(style.nouns.keys()) != Set.of(level_names)) {
      return :wrong_nouns
    }

    if styles.any(style => not @has_right_within(style)) { return :wrong_within }
    if styles.any(style => style.is_ambiguous()) { return :ambiguous_style }
    if @printing_flaw(language) is some(flaw) { return flaw }
    if ambiguity.exists(self, language) { return :two_readings }
  }

  none
}

fn Scheme.has_right_within(self, style: Style) -> Bool {
  style.nouns.all((name, nouns) => (nouns.within is not none) == (@groups.get(1)?.name == name))
}

// These aren't in the types of a mark and a phrase, since a saved scheme has to stay readable.
fn Scheme.printing_flaw(self, language: Language) -> Flaw? {
  styles = @styles.get(language)
  words = @groups.map(group => group.label.get(language))
  phrases = styles.flat_map(style => style.phrases()) + words
  marks = @levels.map(level => level.marks.get(language))
  printed = phrases.join("") + marks.map(around => around.before + around.after).join("")
  for char in printed.chars {
    if char.is_unsafe_to_print() or unicode.is_default_ignorable(char) { return :unprintable }
    if unicode.is_digit(char) { return :digit_in_words }
  }

  if phrases.any(phrase => unicode.trim(phrase).is_empty()) { return :blank_phrase }
  if has_repeats(words) or words.any(word => unicode.trim(word) != word) { return :unclear_label }

  before_letters = @cited_before_letters(language)
  if styles.any(style => style.runs_together(before_letters)) { return :runs_together }
  none
}

// The names of the levels and groups whose nouns may be followed by a number in letters, unmarked.
fn Scheme.cited_before_letters(self, language: Language) -> List<Name> {
  groups = @groups.filter(group => group.numerals is not :arabic).map(group => group.name)

  // A group's noun is followed by its own number, but a level's by one that may begin with a
  // parent's label, as in "le sous-alinéa a)(i)". So one level with bare letters is taken to affect
  // them all.
  has_bare_letters =
    @levels.any(level => level.numerals is not :arabic and level.marks.get(language).before == "")
  if has_bare_letters { @levels.map(level => level.name) + groups } else { groups }
}

pub fn Scheme.style(self, language: Language, name: Name?) -> read Style? {
  @styles.get(language).first_where(style => name is none or name == style.name)
}

// Whether a provision at `level` can be numbered directly under one at `above`. That's
// `above_sections` for a section, whatever group it's in.
pub fn Scheme.can_nest(self, above: Int, level: Int) -> Bool {
  claim result == nests(self, above, level)

  if above < above_sections {
    return level == above + 1 and 0 <= level - outer_group < @groups.size
  }

  above < level < @levels.size and @levels[above + 1..level].all(skipped => skipped.is_optional)
}

pub spec fn nests(scheme: Scheme, above: Int, level: Int) -> Bool {
  (above == above_groups and level == outer_group and scheme.groups.size >= 1)
    or (above == outer_group and level == inner_group and scheme.groups.size == 2)
    or (above_sections <= above < level < scheme.levels.size
      and every skipped in above + 1..level { scheme.levels[skipped].is_optional })
}

pub spec fn Scheme.name_of(self, level: Int) -> Name? {
  if level == outer_group { return @groups.get(0)?.name }
  if level == inner_group { return @groups.get(1)?.name }
  @levels.get(level)?.name
}

// Whether bills that were drafted under `earlier` can go on under this scheme. Its groups' labels
// may have new words, which only matters if `State.has_frozen_group`.
pub fn Scheme.can_replace(self, earlier: Scheme) -> Bool {
  claim if result { @keeps_numbering_of(earlier) }

  // Every citation stays in the style that it had, whether or not it names one.
  claim if result {
    every language: Language {
      every name: Name? {
        if earlier.style(language, name) is some(was) { @style(language, name)?.name == was.name }
      }
    }
  }

  if not earlier.groups.is_empty() and @group_numbering() != earlier.group_numbering() {
    return false
  }

  @levels == earlier.levels and Language.all.all(language => {
    styles = earlier.styles.get(language)
    @styles.get(language)[0].name == styles[0].name
      and styles.all(style => @style(language, style.name) is not none)
  })
}

fn Scheme.group_numbering(self) -> List<(Name, Numerals)> {
  @groups.map(group => (group.name, group.numerals))
}

// It has the same levels, and the same names and numerals for any groups that `earlier` had.
spec fn Scheme.keeps_numbering_of(self, earlier: Scheme) -> Bool {
  @levels == earlier.levels
    and (earlier.groups.is_empty() or @groups.size == earlier.groups.size)
    and every at, was in earlier.groups {
      @groups.get(at) is some(now) and now.name == was.name and now.numerals == was.numerals
    }
}

fn Level.looks_like(self, other: Level) -> Bool {
  Language.all.any(language => @marks.get(language) == other.marks.get(language))
}

fn has_repeats(texts: [Text]) -> Bool { Set.of(texts).size < texts.size }
