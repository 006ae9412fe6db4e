// Writing a number as its level does, such as "5.1", "(a.1)" or "iv)".
import ./language { Both, Language }
import ./number { Number }
import ./scheme { Level, Numerals, Scheme, is_group, outer_group }

// The number with its marks, in each language.
pub fn labels(level: Level, number: Number) -> Both<Text> {
  Both { en: label(level, number, :en), fr: label(level, number, :fr) }
}

// A label as it begins its line, where a group's has its word, as in "PART 1".
pub fn with_word(scheme: Scheme, level: Int, written: Both<Text>) -> Both<Text> {
  if not is_group(level) { return written }
  word = scheme.groups[level - outer_group].label
  Both { en: "{word.en} {written.en}", fr: "{word.fr} {written.fr}" }
}

fn label(level: Level, number: Number, language: Language) -> Text {
  marks = level.marks.get(language)
  var text = marks.before + whole_part(level.numerals, number.whole)
  if not number.decimals.is_empty() { text.add(".{number.decimals.utf8_lossy()}") }
  text + marks.after
}

fn whole_part(numerals: Numerals, whole: Size) -> Text {
  // An insertion before the first provision is 0.1, though letters and Roman numerals have no zero.
  if whole == 0 { return "0" }

  match numerals {
    :arabic => "{whole}"
    :lower_letters => letters(whole)
    :upper_letters => letters(whole).upper_ascii()
    :lower_roman => roman(whole)
    :upper_roman => roman(whole).upper_ascii()
  }
}

// a to z, and then aa, ab and so on.
fn letters(whole: Size) -> Text {
  var text = "", left: Int = whole
  while left > 0 {
    text.insert(0, "{Char(u8('a') + u8((left - 1) % 26))}")
    left = (left - 1) / 26
  }

  text
}

const roman_parts: List<(Int, Text)> = [
  (1000, "m"),
  (900, "cm"),
  (500, "d"),
  (400, "cd"),
  (100, "c"),
  (90, "xc"),
  (50, "l"),
  (40, "xl"),
  (10, "x"),
  (9, "ix"),
  (5, "v"),
  (4, "iv"),
  (1, "i"),
]

fn roman(whole: Size) -> Text {
  var text = "", left: Int = whole
  for (value, symbols) in roman_parts {
    while left >= value {
      text.add(symbols)
      left -= value
    }
  }

  text
}

// Joins the labels of a provision and its parents, as in "5(1)(a)". Where two would run together
// into what looks like one number, as "5" and "0.1)" would, a no-break space keeps them apart.
pub fn join_labels(parts: [Text]) -> Text {
  claim result.bytes == joined(parts)

  var text = ""
  for next in parts {
    if text.bytes.last() is some(left) and next.bytes.first() is some(right) {
      if (left.is_digit() and right.is_digit()) or (left.is_letter() and right.is_letter()) {
        text.add("\u{a0}")
      }
    }

    text.add(next)
  }

  text
}

pub spec fn joined(parts: [Text]) -> [u8] {
  last = parts.last() else return []
  followed_by(joined(parts[..parts.size - 1]), last.bytes)
}

pub spec fn followed_by(text: [u8], next: [u8]) -> [u8] {
  runs_together = text.last() is some(left)
    and next.first() is some(right)
    and ((left.is_digit() and right.is_digit()) or (left.is_letter() and right.is_letter()))
  if runs_together { text + "\u{a0}".bytes + next } else { text + next }
}
