// Wording a citation, as in "section 3 and paragraphs 5(1)(a) to (c) and (2)(b)".
import unicode
import ./language { Language }
import ./outline { Address, Outline, is_of_group }
import ./passage { Citation }
import ./ranges { Place, Span }
import ./scheme { inner_group }
import ./style { Nouns, Style }
import ./wording {
  Reader, covers_exactly, listed, words_groups, words_item, words_part, words_run, words_spans,
}

// `here` is the provision whose text has the citation.
pub fn render(outline: Outline, here: [Int], citation: Citation, language: Language) -> Text {
  proved require outline.is_consistent()
  claim wording.words_citation(result, outline, here, citation, language)

  style = outline.scheme.style(language, citation.style) else panic("a style in use stays")
  text = render_spans(outline, style, language, here, spans_of(outline, citation.targets))
  if citation.is_capitalized { capitalized(text) } else { text }
}

fn render_spans(
  outline: Outline,
  style: Style,
  language: Language,
  here: [Int],
  spans: [Span],
) -> Text {
  claim words_spans(result, Reader { outline, style, language, here }, spans)

  var parts = List<Text>(), previous = copy here
  runs = spans.chunks_by(span => run_key(outline, span))
  home = outline.group_around(here)
  is_at_home = spans.all(span => home.first_items(span.parent.size) == span.parent)
  spec reader = Reader { outline, style, language, here }
  prove home == wording.home_of(reader) and is_at_home == wording.are_at_home(reader, spans)
  for at, run in runs {
    invariant parts.size == at and previous == wording.end_before(reader, runs, at)
    invariant every done, part in parts { words_part(part, reader, runs, done, is_at_home) }

    parts.push(
      if is_of_group(run[0].parent) {
        render_groups(outline, style, language, here, is_at_home, run)
      } else {
        render_run(outline, style, language, here, previous, run)
      }
    )

    previous = end(run[run.size - 1])
  }

  join_list(style, parts)
}

// `previous` is what the citation named just before this run, or else `here`.
fn render_run(
  outline: Outline,
  style: Style,
  language: Language,
  here: [Int],
  previous: [Int],
  spans: [Span],
) -> Text {
  claim words_run(result, Reader { outline, style, language, here }, spans, previous)

  spec reader = Reader { outline, style, language, here }
  first = start(spans[0])
  nouns = nouns_of(outline, style, first)
  if is_single(spans) and here.first_items(first.size) == first { return nouns.own }

  var items = List<Text>()
  for at, span in spans {
    invariant items.size == at
    invariant every done, written in items { words_item(written, reader, spans, previous, done) }

    // A reader completes a number in a list from the one before it. After a new noun, they might
    // start again from where they are, so both ways have to lead to the same provision.
    omitted = if at == 0 {
      min(shared_parents(here, first), shared_parents(previous, first))
    } else {
      shared_parents(end(spans[at - 1]), start(span))
    }

    prove wording.can_omit(reader, spans, previous, at, omitted)
    items.push(render_item(outline, style, language, span, omitted))
  }

  noun_before(nouns, spans) + join_list(style, items)
}

// Parts, or Divisions of one Part. `is_at_home` says that the citing provision is in the Part of
// every Division that's cited.
fn render_groups(
  outline: Outline,
  style: Style,
  language: Language,
  here: [Int],
  is_at_home: Bool,
  spans: [Span],
) -> Text {
  claim words_groups(result, Reader { outline, style, language, here }, spans, is_at_home)

  first = start(spans[0])
  nouns = nouns_of(outline, style, first)
  if is_single(spans) and outline.group_around(here).first_items(first.size) == first {
    return nouns.own
  }

  items = spans.map(span => render_item(outline, style, language, span, span.parent.size))
  text = noun_before(nouns, spans) + join_list(style, items)
  if outline.node(first).level != inner_group or is_at_home { return text }
  within = nouns.within else panic("a style has `within` for the inner group")
  text + within + outline.node(spans[0].parent).label.get(language)
}

fn nouns_of(outline: Outline, style: Style, address: [Int]) -> read Nouns {
  style.nouns.get(outline.scheme.level(outline.node(address).level).name)
    else panic("a style has nouns for every level")
}

fn is_single(spans: [Span]) -> Bool { spans.size == 1 and spans[0].first == spans[0].last }

fn noun_before(nouns: Nouns, spans: [Span]) -> Text {
  if is_single(spans) {
    nouns.one
  } else if spans.any(span => span.last > span.first) {
    nouns.ranged else nouns.many
  } else {
    nouns.many
  }
}

fn render_item(
  outline: Outline,
  style: Style,
  language: Language,
  span: Span,
  omitted: Int,
) -> Text {
  var item = outline.number(start(span), language, omitted)
  if span.last > span.first {
    item.add(style.range + outline.node(end(span)).label.get(language))
  }

  item
}

// How many of the target's labels can be left out, for a reader who starts from `context`.
fn shared_parents(context: [Int], target: [Int]) -> Int {
  require not target.is_empty()

  // The target keeps its own label, and loses only labels that the reader already has.
  claim 0 <= result < target.size and result <= context.size
  claim every depth in 0..result { context[depth] == target[depth] }

  // It can't be any shorter.
  claim result == target.size - 1 or result == context.size or context[result] != target[result]

  var count = 0
  while count < min(context.size, target.size - 1) and context[count] == target[count] {
    count += 1
  }

  count
}

fn spans_of(outline: Outline, targets: [Text]) -> List<Span> {
  proved require outline.is_consistent()
  claim covers_exactly(outline, result, targets)

  ranges.collapse(targets.map(id => place_of(outline, id)))
}

fn place_of(outline: Outline, id: Str) -> Place {
  proved require outline.is_consistent()
  claim wording.id_in(outline, result) == id

  address = outline.address(id) else panic("a cited provision is in the bill")
  Place { parent: address[..address.size - 1], position: address[address.size - 1] }
}

// Each run of one level gets its own noun, and so does each Part's run of Divisions.
pub fn run_key(outline: Outline, span: Span) -> (Int?, List<Int>) {
  claim result.0 == outline.nodes.get(wording.first_of(span))?.level
  claim if is_of_group(span.parent) { result.1 == span.parent } else { result.1.is_empty() }

  (outline.nodes.get(start(span))?.level, if is_of_group(span.parent) { span.parent } else { [] })
}

fn start(span: Span) -> Address { span.parent + [span.first] }

fn end(span: Span) -> Address { span.parent + [span.last] }

fn join_list(style: Style, items: [Text]) -> Text {
  claim result.bytes == listed(style, items, items.size)

  var text = ""
  for at, item in items {
    if at > 0 {
      text.add(if at == items.size - 1 { style.last_separator } else { style.separator })
    }

    text.add(item)
  }

  text
}

pub fn capitalized(text: Str) -> Text {
  (initial, size) = text.decode_char(0) else return ""
  "{unicode.title_char(initial)}{text[size..]}"
}
