// Reads a citation back from its words, as a person would. They have the printed bill and know the
// scheme, but not which style was used, and they overlook spaces. It tries every way to read it.
import unicode
import ./language { Language }
import ./outline { Outline, is_of_group }
import ./scheme { inner_group, outer_group }

// A text as it's seen: runs of digits, runs of letters, and single signs.
type Seen = List<Text>

fn seen(text: Str) -> Seen {
  var parts = Seen(), previous = ' '
  for next in text.chars {
    goes_on = (previous is '0'..='9' and next is '0'..='9')
      or (previous is 'a'..='z' | 'A'..='Z' and next is 'a'..='z' | 'A'..='Z')
    if goes_on {
      parts[parts.size - 1].push_char(next)
    } else if not next.is_space() and next != '\u{200b}' {
      parts.push("{next}")
    }

    if next != '\u{200b}' { previous = next }
  }

  parts
}

// Its lineage is the ids of its parents and then its own, and `labels` has a label for each. A
// section's groups aren't among those. `under` has the groups whose headings it's printed under.
data Printed { lineage: List<Text>, level: Int, labels: List<Seen>, under: List<Text> }

fn Printed.id(self) -> Text { @lineage[@lineage.size - 1] }

fn Printed.is_beside(self, other: Printed) -> Bool {
  @level == other.level and @lineage[..@lineage.size - 1] == other.lineage[..other.lineage.size - 1]
}

data Noun { words: Seen, level: Int, is_own: Bool }

pub type Reader {
  bill: List<Printed> = [],  // in reading order
  nouns: Set<Noun> = Set(),
  separators: Set<Seen> = Set(),
  ranges: Set<Seen> = Set(),
  withins: Set<Seen> = Set(),
}

pub fn Reader.new(outline: Outline, language: Language) -> Reader {
  var reader = Reader {}, under = List<Text>()
  for address in outline.reading_order() {
    skipped = if is_of_group(address) { 1 } else { 0 }
    line = List.filled_by(address.size - skipped, depth => {
      copy outline.node(address[..skipped + depth + 1])
    })

    lineage = line.map(outer => outer.id)
    if is_of_group(address) { under = lineage }
    labels = line.map(outer => seen(outer.label.get(language)))
    reader.bill.push(Printed { lineage, level: outline.node(address).level, labels, under })
  }

  for style in outline.scheme.styles.get(language) {
    reader.separators.extend([seen(style.separator), seen(style.last_separator)])
    reader.ranges.add(seen(style.range))
    for level in outline.scheme.all_levels() {
      nouns = style.nouns[outline.scheme.level(level).name]
      if nouns.within is some(words) { reader.withins.add(seen(words)) }
      for (words, is_own) in [(nouns.one, false), (nouns.many, false), (nouns.own, true)] {
        reader.nouns.add(Noun { words: seen(words), level, is_own })
      }

      if nouns.ranged is some(words) {
        reader.nouns.add(Noun { words: seen(words), level, is_own: false })
      }
    }
  }

  reader
}

// How far a reader has got. `level` is that of the last noun, if more numbers can follow it.
// `needs_part` is for Divisions that aren't in the reader's own Part, until theirs is named.
data Progress {
  at: Int,
  context: List<Text>,
  level: Int?,
  found: List<Text>,
  needs_part: Bool = false,
}

// Returns each different list of provisions that the words can mean, in the provision `here`.
// The ids are sorted, and one that the words name twice is there twice.
pub fn Reader.meanings(self, here: Str, words: Str) -> List<List<Text>> {
  home = @bill.first_where(one => one.id() == here) else panic("no such provision")
  text = seen(words)
  var meanings = List<List<Text>>(), tried = Set<Progress>()
  var pending: List<Progress> = [Progress { at: 0, context: home.lineage, level: none, found: [] }]
  while pending.pop() is some(progress) {
    if not tried.add(progress) { continue }
    items = @read_item(home, text, progress)
    for next in items + items.flat_map(item => @read_part(text, item)) {
      if next.at == text.size and not next.needs_part { meanings.push_unique(next.found.sorted()) }
      for separator in @separators {
        if past(text, next.at, separator) is some(at) { pending.push(Progress { ..next, at }) }
      }
    }
  }

  meanings
}

// Where these words end, if the text has them at `at`.
fn past(text: [Text], at: Int, words: [Text]) -> Int? {
  if text[at..].first_items(words.size) == words { at + words.size } else { none }
}

fn Reader.read_item(self, home: Printed, text: [Text], from: Progress) -> List<Progress> {
  var ways = @read_number(text, from)
  if from.needs_part { return ways }
  for noun in @nouns {
    is_capitalized = from.at == 0 and text.first_items(noun.words.size) == with_capital(noun.words)
    at = if is_capitalized {
      noun.words.size
    } else {
      past(text, from.at, noun.words) else continue
    }

    if noun.is_own {
      own = @bill.first_where(
        one => one.level == noun.level and (home.lineage + home.under).has(one.id())
      ) else continue
      ways.push(Progress { at, context: own.lineage, level: none, found: from.found + [own.id()] })
      continue
    }

    // These Divisions could turn out to be in any Part.
    if noun.level == inner_group {
      for part in @bill.filter(one => one.level == outer_group) {
        needs_part = not home.under.has(part.id())
        guess = Progress { ..from, at, level: noun.level, context: part.lineage, needs_part }
        ways.append(@read_number(text, guess))
      }

      continue
    }

    // After a noun, one reader goes on from the last number, and another starts from where they
    // are.
    onward = @read_number(text, Progress { ..from, at, level: noun.level })
    afresh = @read_number(text, Progress { ..from, at, level: noun.level, context: home.lineage })
    for one in onward {
      for other in afresh {
        if one.at == other.at { ways.extend([one, other]) }
      }
    }
  }

  ways
}

// The words after some Divisions that name their Part.
fn Reader.read_part(self, text: [Text], from: Progress) -> List<Progress> {
  if from.level != inner_group { return [] }
  part = @bill.first_where(one => one.id() == from.context[0]) else panic("no such Part")
  @withins.keys()
    .filter_map(within => past(text, from.at, within + part.labels[0]))
    .map(at => Progress { ..from, at, level: none, needs_part: false })
}

fn with_capital(words: [Text]) -> Seen {
  letters = (words.first() else return []).char_list()
  ["{unicode.upper_char(letters[0])}{words[0][letters[0].utf8_size()..]}"] + words[1..]
}

// A number, which may leave out parents that the context has, and may begin a range.
fn Reader.read_number(self, text: [Text], from: Progress) -> List<Progress> {
  var ways = List<Progress>()
  for index, first in @bill {
    if first.level != from.level { continue }
    for kept in 0..first.lineage.size {
      if from.context.first_items(kept) != first.lineage[..kept] { break }
      if first.level == inner_group and kept == 0 { continue }
      at = past(text, from.at, first.labels[kept..].flat_map(label => label)) else continue
      var found = from.found + [first.id()]
      ways.push(Progress { ..from, at, context: first.lineage, found })
      for last in @bill[index + 1..] {
        if not last.is_beside(first) { continue }
        found.push(last.id())
        for range in @ranges {
          end = past(text, at, range + last.labels[last.labels.size - 1]) else continue
          ways.push(Progress { ..from, at: end, context: last.lineage, found })
        }
      }
    }
  }

  ways
}
