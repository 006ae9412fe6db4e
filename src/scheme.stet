// A numbering scheme: the levels that a bill's provisions can have, and how each is numbered.
import error
import json { Json }
import ./language { Both, Language }

const name_bytes = ascii_set("abcdefghijklmnopqrstuvwxyz0123456789_-")

// What the API calls a scheme or a level. It's never printed in a bill.
pub type Name = Text
  where 1 <= it.size <= 40 and it.bytes.all(byte => name_bytes.has(byte)),
    "must be 1 to 40 of a-z, 0-9, _ and -"

pub type Numerals = arabic | lower_letters | upper_letters | lower_roman | upper_roman

// A mark can't have anything that a reader could take for part of the number.
pub type Mark = Text
  where it.size <= 8
      and not it.bytes.any(byte => byte.is_digit() or byte.is_letter() or byte == '.'),
    "must be at most 8 bytes, with no letter, digit or full stop"

// What stands around a number, such as the parentheses of "(a)".
pub data Marks { before: Mark = "", after: Mark = "" }

pub data Level {
  name: Name,
  numerals: Numerals,
  marks: Both<Marks> = Both { en: Marks {}, fr: Marks {} },
  // Whether a bill may skip this level, as when a section has paragraphs but no subsections.
  is_optional: Bool = false,
}

// From the outermost to the innermost.
pub type Levels = List<Level> where 1 <= it.size <= 10

pub data Scheme { levels: Levels }
pub Scheme is Json

pub table Flaw    | message: error.Sentence {
  repeated_level  | "Two levels have the same name."
  optional_top    | "The first level can't be optional."
  ambiguous_level | "An optional level needs marks that no level above it has, in each language."
}

// Returns why the scheme can't be used, or none if it can.
pub fn Scheme.flaw(self) -> Flaw? {
  if has_repeats(@levels.map(level => level.name)) { return :repeated_level }
  if @levels[0].is_optional { return :optional_top }

  // A reader has to see from a citation whether a level was skipped, to know where it leads.
  for at, level in @levels {
    if level.is_optional and @levels[..at].any(above => above.looks_like(level)) {
      return :ambiguous_level
    }
  }

  none
}

// Whether a provision at `level` can be directly under one at `above`, which is -1 for the bill.
pub fn Scheme.can_nest(self, above: Int, level: Int) -> Bool {
  above < level < @levels.size and @levels[above + 1..level].all(skipped => skipped.is_optional)
}

// Whether bills that were drafted under `earlier` can go on under this scheme.
pub fn Scheme.can_replace(self, earlier: Scheme) -> Bool { @levels == earlier.levels }

fn Level.looks_like(self, other: Level) -> Bool {
  Language.all.any(language => @marks.get(language) == other.marks.get(language))
}

fn has_repeats(names: [Name]) -> Bool { Set.of(names).size < names.size }
