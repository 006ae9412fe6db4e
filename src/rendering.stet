// A bill's text as its readers see it. Nothing rendered is stored, so it follows every renumbering.
import ./citation
import ./language { Both, Language }
import ./outline { Address, Outline, is_of_group, is_of_section }
import ./passage { Piece }
import ./siblings
import ./state { Provision, State, top }
import ./structure
import ./wording { words_passage, words_piece }

const repealed = Both<Text> { en: "[Repealed]", fr: "[Abrogé]" }

// The provision's own words, without its label or the provisions inside it.
pub fn provision_text(
  outline: Outline,
  address: [Int],
  provision: Provision,
  language: Language,
) -> Text {
  proved require outline.is_consistent()
  claim words_provision(result, outline, address, provision, language)

  if provision.is_repealed { return repealed.get(language) }
  passage_text(outline, address, provision.text.get(language), language)
}

// A text or a note of the provision at `address`.
pub fn passage_text(outline: Outline, address: [Int], pieces: [Piece], language: Language) -> Text {
  proved require outline.is_consistent()
  claim words_passage(result, outline, address, pieces, language)

  parts = pieces.map(piece => piece_text(outline, address, piece, language))
  parts.join("")
}

fn piece_text(outline: Outline, address: [Int], piece: Piece, language: Language) -> Text {
  proved require outline.is_consistent()
  claim words_piece(result, outline, address, piece, language)

  match piece {
    :words(words) => words
    :cite(cited) => citation.render(outline, address, cited, language)
  }
}

// The title, and then a line for each provision, indented by its depth in its section. A marginal
// note goes just above its provision's line.
pub fn bill_text(state: State, bill_id: Str, language: Language) -> Text {
  claim if succeeds {
    words_bill(result, state, bill_id, Outline(state, bill_id), language)
  }

  // The lines are in that order, so section numbers rise from the first to the last.
  claim if succeeds {
    sections_rise(state, bill_id, Outline(state, bill_id).reading_order())
  }

  outline = Outline(state, bill_id)
  order = outline.reading_order()
  prove sections_rise(state, bill_id, order) by { are_rising(state, bill_id, outline) }
  lines =
    List.filled_by(order.size, at => line(state, bill_id, outline, order[at], language, at == 0))
  prove every at, address in order {
    words_line(lines[at], state, bill_id, outline, address, language, at == 0)
  }

  state.bill(bill_id).title.get(language) + "\n\n" + lines.join("")
}

fn line(
  state: State,
  bill_id: Str,
  outline: Outline,
  address: [Int],
  language: Language,
  is_first: Bool,
) -> Text {
  proved require outline.is_consistent()
  claim if succeeds {
    words_line(result, state, bill_id, outline, address, language, is_first)
  }

  provision = state.provision(bill_id, outline.node(address).id)

  // The line of a repealed provision stands for all that was inside it, unless it's a group.
  if provision.is_repealed
      and address.size > 1
      and not is_of_group(address)
      and state.provision(bill_id, provision.parent).is_repealed {
    return ""
  }

  note = passage_text(outline, address, provision.note.get(language), language)
  words = provision_text(outline, address, provision, language)
  own = laid_out(address, is_first, outline.printed_label(address).get(language), words)
  if note.is_empty() { own } else { indent(address) + "[" + note + "]\n" + own }
}

fn indent(address: [Int]) -> Text { "  ".repeat(address.size - 1) }

// The first line already has a blank one above it, after the title.
fn laid_out(address: [Int], is_first: Bool, label: Str, words: Str) -> Text {
  space = if not is_of_group(address) { indent(address) } else if is_first { "" } else { "\n" }

  space + label + if words.is_empty() { "\n" } else { " {words}\n" }
}

pub spec fn words_provision(
  text: Text,
  outline: Outline,
  address: List<Int>,
  provision: Provision,
  language: Language,
) -> Bool {
  opaque

  if provision.is_repealed { return text == repealed.get(language) }
  words_passage(text, outline, address, provision.text.get(language), language)
}

spec fn words_bill(
  text: Text,
  state: State,
  bill_id: Text,
  outline: Outline,
  language: Language,
) -> Bool {
  bill = state.bills.row(bill_id) else return false
  order = outline.reading_order()
  any lines: List<Text> {
    lines.size == order.size
      and text.bytes == bill.title.get(language).bytes + "\n\n".bytes + lines.join("")
      and every at, address in order {
        words_line(lines[at], state, bill_id, outline, address, language, at == 0)
      }
  }
}

// Of any two sections among these addresses, the later has the higher saved number.
spec fn sections_rise(state: State, bill_id: Text, order: [Address]) -> Bool {
  every later, address in order {
    every earlier in 0..later {
      if is_of_section(address) and is_of_section(order[earlier]) {
        state.siblings.row((bill_id, top)) is some(sections)
          and sections.entries.get(order[earlier][0]) is some(low)
          and sections.entries.get(address[0]) is some(high)
          and low.number.is_before(high.number)
      }
    }
  }
}

proof fn are_rising(state: State, bill_id: Text, outline: Outline) {
  require outline.is_faithful(state, bill_id)
  claim sections_rise(state, bill_id, outline.reading_order())

  order = outline.reading_order()
  prove every address in order { outline.nodes.has(address) }
  prove every address in order {
    if is_of_section(address) {
      state.siblings.row((bill_id, top)) is some(sections)
        and 0 <= address[0] < sections.entries.size
    }
  }

  if state.siblings.row((bill_id, top)) is some(sections) { siblings.numbers_rise(sections) }
}

// Only a repealed provision that's inside another, in the same section, has no line. A note that
// isn't empty is in brackets on the line above, and otherwise the provision's own line is all.
spec fn words_line(
  text: Text,
  state: State,
  bill_id: Text,
  outline: Outline,
  address: List<Int>,
  language: Language,
  is_first: Bool,
) -> Bool {
  opaque

  node = outline.nodes.get(address) else return false
  provision = state.provisions.row((bill_id, node.id)) else return false
  if provision.is_repealed
      and address.size > 1
      and not is_of_group(address)
      and structure.is_repealed(state, (bill_id, provision.parent)) {
    return text == ""
  }

  any note: Text {
    words_passage(note, outline, address, provision.note.get(language), language)
      and any words: Text {
        own = laid_out(address, is_first, outline.printed_label(address).get(language), words)
        words_provision(words, outline, address, provision, language)
          and text == if note == "" { own } else { indent(address) + "[" + note + "]\n" + own }
      }
  }
}
