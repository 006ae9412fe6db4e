// Wording a citation, as in "section 3 and paragraphs 5(1)(a) to (c) and (2)(b)".
import unicode
import ./language { Language }
import ./outline { Address, Outline }
import ./passage { Citation }
import ./ranges { Place, Span }
import ./style { Style }

// `here` is the provision whose text has the citation.
pub fn render(outline: Outline, here: [Int], citation: Citation, language: Language) -> Text {
  style = outline.scheme.style(language, citation.style) else panic("a style in use stays")
  spans = ranges.collapse(citation.targets.map(id => place_of(outline, id)))

  // Each run of one level gets its own noun.
  var groups = List<Text>(), previous = copy here
  for group in spans.chunks_by(span => outline.node(start(span)).level) {
    groups.push(render_group(outline, style, language, here, previous, group))
    previous = end(group[group.size - 1])
  }

  text = join_list(style, groups)
  if citation.is_capitalized { capitalized(text) } else { text }
}

// `previous` is what the citation named just before this group, or else `here`.
fn render_group(
  outline: Outline,
  style: Style,
  language: Language,
  here: [Int],
  previous: [Int],
  spans: [Span],
) -> Text {
  first = start(spans[0])
  level = outline.scheme.levels[outline.node(first).level]
  nouns = style.nouns.get(level.name) else panic("a style has nouns for every level")
  is_single = spans.size == 1 and spans[0].first == spans[0].last
  if is_single and here.first_items(first.size) == first { return nouns.own }

  var items = List<Text>()
  for at, span in spans {
    // A reader completes a number in a list from the one before it. After a new noun, they might
    // start again from where they are, so both ways have to lead to the same provision.
    omitted = if at == 0 {
      min(shared_parents(here, first), shared_parents(previous, first))
    } else {
      shared_parents(end(spans[at - 1]), start(span))
    }

    var item = outline.number(start(span), language, omitted)
    if span.last > span.first {
      item.add(style.range + outline.node(end(span)).label.get(language))
    }

    items.push(item)
  }

  (if is_single { nouns.one } else { nouns.many }) + join_list(style, items)
}

// How many of the target's labels can be left out, for a reader who starts from `context`.
fn shared_parents(context: [Int], target: [Int]) -> Int {
  require not target.is_empty()

  // The target keeps its own label, and loses only labels that the reader already has.
  claim 0 <= result < target.size and result <= context.size
  claim every depth in 0..result { context[depth] == target[depth] }

  // It can't be any shorter.
  claim result == target.size - 1 or result == context.size or context[result] != target[result]

  var count = 0
  while count < min(context.size, target.size - 1) and context[count] == target[count] {
    count += 1
  }

  count
}

fn place_of(outline: Outline, id: Str) -> Place {
  address = outline.address(id) else panic("a cited provision is in the bill")
  Place { parent: address[..address.size - 1], position: address[address.size - 1] }
}

fn start(span: Span) -> Address { span.parent + [span.first] }

fn end(span: Span) -> Address { span.parent + [span.last] }

fn join_list(style: Style, items: [Text]) -> Text {
  var text = ""
  for at, item in items {
    if at > 0 {
      text.add(if at == items.size - 1 { style.last_separator } else { style.separator })
    }

    text.add(item)
  }

  text
}

fn capitalized(text: Str) -> Text {
  (initial, size) = text.decode_char(0) else return ""
  "{unicode.title_char(initial)}{text[size..]}"
}
