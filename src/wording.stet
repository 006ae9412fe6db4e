// What it means for a text to word a citation correctly. Only claims use this.
import ./citation { capitalized, run_key }
import ./language { Language }
import ./outline { Outline, is_of_group }
import ./passage { Citation, Piece }
import ./ranges { Place, Span, covers }
import ./scheme { inner_group }
import ./style { Nouns, Style }

// The text has the drafter's words, with each citation worded in its place.
pub spec fn words_passage(
  text: Text,
  outline: Outline,
  here: List<Int>,
  pieces: [Piece],
  language: Language,
) -> Bool {
  any parts: List<Text> {
    parts.size == pieces.size
      and text.bytes == parts.join("")
      and every at, part in parts { words_piece(part, outline, here, pieces[at], language) }
  }
}

pub spec fn words_piece(
  text: Text,
  outline: Outline,
  here: List<Int>,
  piece: Piece,
  language: Language,
) -> Bool {
  match piece {
    :words(words) => text == words
    :cite(cited) => words_citation(text, outline, here, cited, language)
  }
}

// The text words single provisions and ranges that cover exactly the citation's targets.
pub spec fn words_citation(
  text: Text,
  outline: Outline,
  here: List<Int>,
  cited: Citation,
  language: Language,
) -> Bool {
  opaque

  style = outline.scheme.style(language, cited.style) else return false
  any spans: List<Span> {
    covers_exactly(outline, spans, cited.targets) and any plain: Text {
      words_spans(plain, Reader { outline, style, language, here }, spans)
        and text == if cited.is_capitalized { capitalized(plain) } else { plain }
    }
  }
}

// Everything in one of the spans is a target, and every target is in one of them.
pub spec fn covers_exactly(outline: Outline, spans: [Span], targets: [Text]) -> Bool {
  (every span in spans { span.first <= span.last })
    and (every place: Place {
      if covers(spans, place) { id_in(outline, place) is some(id) and targets.has(id) }
    })
    and every id in targets {
      any place: Place { covers(spans, place) and id_in(outline, place) == id }
    }
}

pub spec fn id_in(outline: Outline, place: Place) -> Text? {
  outline.nodes.get(place.parent + [place.position])?.id
}

// Who reads a citation: someone at the provision `here`, in one language and style.
pub spec data Reader { outline: Outline, style: Style, language: Language, here: List<Int> }

// The text is a list of runs, which between them have all of the spans, in order.
pub spec fn words_spans(text: [u8], reader: Reader, spans: [Span]) -> Bool {
  opaque

  runs = spans.chunks_by(span => run_key(reader.outline, span))
  any parts: List<Text> {
    parts.size == runs.size
      and text == listed(reader.style, parts, parts.size)
      and every at, part in parts {
        words_part(part, reader, runs, at, are_at_home(reader, spans))
      }
  }
}

pub spec fn words_part(
  text: [u8],
  reader: Reader,
  runs: [[Span]],
  at: Int,
  is_at_home: Bool,
) -> Bool {
  run = runs.get(at) else return false
  first = run.first() else return false
  if is_of_group(first.parent) {
    words_groups(text, reader, run, is_at_home)
  } else {
    words_run(text, reader, run, end_before(reader, runs, at))
  }
}

pub spec fn end_before(reader: Reader, runs: [[Span]], at: Int) -> [Int] {
  run = runs.get(at - 1) else return reader.here
  span = run.last() else return reader.here
  last_of(span)
}

// The text is the noun of the spans' level, and then a list with an item for each of them. Or it's
// "this section" or the like, for the one provision of that level that the reader is in.
pub spec fn words_run(text: [u8], reader: Reader, spans: [Span], previous: [Int]) -> Bool {
  first = spans.first() else return false
  nouns = nouns_at(reader, first_of(first)) else return false
  if is_one(spans) and begins_with(reader.here, first_of(first)) { return text == nouns.own.bytes }

  any items: List<Text> {
    items.size == spans.size
      and text == noun_for(nouns, spans) + listed(reader.style, items, items.size)
      and every at, item in items { words_item(item, reader, spans, previous, at) }
  }
}

// The same for groups, which each have just their own number. Divisions are followed by their Part,
// unless every one that's cited is in the reader's.
pub spec fn words_groups(text: [u8], reader: Reader, spans: [Span], is_at_home: Bool) -> Bool {
  first = spans.first() else return false
  nouns = nouns_at(reader, first_of(first)) else return false
  if is_one(spans) and begins_with(home_of(reader), first_of(first)) {
    return text == nouns.own.bytes
  }

  is_inner = reader.outline.nodes.get(first_of(first))?.level == inner_group
  outer: [u8] = if is_inner and not is_at_home and nouns.within is some(within) {
    within.bytes + reader.outline.label_at(first.parent, reader.language)
  } else {
    []
  }

  any items: List<Text> {
    items.size == spans.size
      and text == noun_for(nouns, spans) + listed(reader.style, items, items.size) + outer
      and every at, item in items {
        item.bytes == item_text(reader, spans[at], spans[at].parent.size)
      }
  }
}

// The address of the group whose heading the reader is at, or else of their section's group.
pub spec fn home_of(reader: Reader) -> [Int] {
  if is_of_group(reader.here) { return reader.here }
  section = reader.outline.nodes.get(reader.here.first_items(1)) else return []
  reader.outline.address(section.group) else []
}

pub spec fn are_at_home(reader: Reader, spans: [Span]) -> Bool {
  every span in spans { begins_with(home_of(reader), span.parent) }
}

spec fn nouns_at(reader: Reader, address: [Int]) -> Nouns? {
  node = try reader.outline.nodes.get(address)
  level = try reader.outline.scheme.name_of(node.level)
  reader.style.nouns.get(level)
}

spec fn is_one(spans: [Span]) -> Bool { spans.size == 1 and spans[0].first == spans[0].last }

spec fn noun_for(nouns: Nouns, spans: [Span]) -> [u8] {
  has_range = any span in spans { span.first < span.last }
  match nouns.ranged {
    some(ranged) if has_range => ranged.bytes
    else => if is_one(spans) { nouns.one.bytes } else { nouns.many.bytes }
  }
}

// The item has its span's first number, and then for a range, the word for that and the last label.
// The first number leaves out only parents that the reader already has: from the item before, or
// after a noun, both from `previous` and from where they are.
pub spec fn words_item(
  text: [u8],
  reader: Reader,
  spans: [Span],
  previous: [Int],
  at: Int,
) -> Bool {
  span = spans.get(at) else return false
  any omitted in 0..span.parent.size + 1 {
    can_omit(reader, spans, previous, at, omitted) and text == item_text(reader, span, omitted)
  }
}

pub spec fn can_omit(
  reader: Reader,
  spans: [Span],
  previous: [Int],
  at: Int,
  omitted: Int,
) -> Bool {
  span = spans.get(at) else return false
  if not (0 <= omitted <= span.parent.size) { return false }
  parents = span.parent[..omitted]
  if spans.get(at - 1) is some(before) {
    begins_with(last_of(before), parents)
  } else {
    begins_with(previous, parents) and begins_with(reader.here, parents)
  }
}

pub spec fn item_text(reader: Reader, span: Span, omitted: Int) -> [u8] {
  number = reader.outline.labels_from(first_of(span), reader.language, omitted)
  if span.last <= span.first { return number }
  number + reader.style.range.bytes + reader.outline.label_at(last_of(span), reader.language)
}

// The first `count` items of a list, with the separators between them.
pub spec fn listed(style: Style, items: [Text], count: Int) -> [u8] {
  decreases max(count, 0)

  item = items.get(count - 1) else return []
  if count == 1 { return item.bytes }
  separator = if count == items.size { style.last_separator } else { style.separator }
  listed(style, items, count - 1) + separator.bytes + item.bytes
}

pub spec fn first_of(span: Span) -> [Int] { span.parent + [span.first] }

pub spec fn last_of(span: Span) -> [Int] { span.parent + [span.last] }

spec fn begins_with(address: [Int], outer: [Int]) -> Bool {
  outer.size <= address.size and every depth in 0..outer.size { address[depth] == outer[depth] }
}
