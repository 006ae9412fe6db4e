// Wording a citation, as in "section 3 and paragraphs 5(1)(a) to (c) and (2)(b)".
import unicode
import ./language { Language }
import ./outline { Address, Outline }
import ./passage { Citation }
import ./ranges { Place, Span }
import ./style { Style }
import ./wording { Reader, covers_exactly, listed, words_run, words_item, words_spans }

// `here` is the provision whose text has the citation.
pub fn render(outline: Outline, here: [Int], citation: Citation, language: Language) -> Text {
  proved require outline.is_consistent()
  claim wording.words_citation(result, outline, here, citation, language)

  style = outline.scheme.style(language, citation.style) else panic("a style in use stays")
  text = render_spans(outline, style, language, here, spans_of(outline, citation.targets))
  if citation.is_capitalized { capitalized(text) } else { text }
}

fn render_spans(
  outline: Outline,
  style: Style,
  language: Language,
  here: [Int],
  spans: [Span],
) -> Text {
  claim words_spans(result, Reader { outline, style, language, here }, spans)

  // Each run of one level gets its own noun.
  var parts = List<Text>(), previous = copy here
  runs = spans.chunks_by(span => level_of(outline, span))
  spec reader = Reader { outline, style, language, here }
  for at, run in runs {
    invariant parts.size == at and previous == wording.end_before(reader, runs, at)
    invariant every done, part in parts {
      words_run(part, reader, runs[done], wording.end_before(reader, runs, done))
    }

    parts.push(render_run(outline, style, language, here, previous, run))
    previous = end(run[run.size - 1])
  }

  join_list(style, parts)
}

// `previous` is what the citation named just before this run, or else `here`.
fn render_run(
  outline: Outline,
  style: Style,
  language: Language,
  here: [Int],
  previous: [Int],
  spans: [Span],
) -> Text {
  claim words_run(result, Reader { outline, style, language, here }, spans, previous)

  spec reader = Reader { outline, style, language, here }
  first = start(spans[0])
  level = outline.scheme.levels[outline.node(first).level]
  nouns = style.nouns.get(level.name) else panic("a style has nouns for every level")
  is_single = spans.size == 1 and spans[0].first == spans[0].last
  if is_single and here.first_items(first.size) == first { return nouns.own }

  var items = List<Text>()
  for at, span in spans {
    invariant items.size == at
    invariant every done, written in items { words_item(written, reader, spans, previous, done) }

    // A reader completes a number in a list from the one before it. After a new noun, they might
    // start again from where they are, so both ways have to lead to the same provision.
    omitted = if at == 0 {
      min(shared_parents(here, first), shared_parents(previous, first))
    } else {
      shared_parents(end(spans[at - 1]), start(span))
    }

    var item = outline.number(start(span), language, omitted)
    if span.last > span.first {
      item.add(style.range + outline.node(end(span)).label.get(language))
    }

    prove wording.can_omit(reader, spans, previous, at, omitted)
    items.push(item)
  }

  noun = if is_single {
    nouns.one
  } else if spans.any(span => span.last > span.first) {
    nouns.ranged else nouns.many
  } else {
    nouns.many
  }

  noun + join_list(style, items)
}

// How many of the target's labels can be left out, for a reader who starts from `context`.
fn shared_parents(context: [Int], target: [Int]) -> Int {
  require not target.is_empty()

  // The target keeps its own label, and loses only labels that the reader already has.
  claim 0 <= result < target.size and result <= context.size
  claim every depth in 0..result { context[depth] == target[depth] }

  // It can't be any shorter.
  claim result == target.size - 1 or result == context.size or context[result] != target[result]

  var count = 0
  while count < min(context.size, target.size - 1) and context[count] == target[count] {
    count += 1
  }

  count
}

fn spans_of(outline: Outline, targets: [Text]) -> List<Span> {
  proved require outline.is_consistent()
  claim covers_exactly(outline, result, targets)

  ranges.collapse(targets.map(id => place_of(outline, id)))
}

fn place_of(outline: Outline, id: Str) -> Place {
  proved require outline.is_consistent()
  claim wording.id_in(outline, result) == id

  address = outline.address(id) else panic("a cited provision is in the bill")
  Place { parent: address[..address.size - 1], position: address[address.size - 1] }
}

pub fn level_of(outline: Outline, span: Span) -> Int? {
  claim result == outline.nodes.get(wording.first_of(span))?.level

  outline.nodes.get(start(span))?.level
}

fn start(span: Span) -> Address { span.parent + [span.first] }

fn end(span: Span) -> Address { span.parent + [span.last] }

fn join_list(style: Style, items: [Text]) -> Text {
  claim result.bytes == listed(style, items, items.size)

  var text = ""
  for at, item in items {
    if at > 0 {
      text.add(if at == items.size - 1 { style.last_separator } else { style.separator })
    }

    text.add(item)
  }

  text
}

pub fn capitalized(text: Str) -> Text {
  (initial, size) = text.decode_char(0) else return ""
  "{unicode.title_char(initial)}{text[size..]}"
}
