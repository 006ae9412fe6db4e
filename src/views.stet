// What the routes show of a bill's provisions.
import error
import json { Json }
import ./language { Both }
import ./outline { Outline, id_at, is_of_group }
import ./passage { Mismatch, Passage }
import ./rendering
import ./state { State, top }
import ./structure { is_sound }
import ./wording { words_passage }

pub data View {
  id: Text,
  parent: Text?,
  level: Text,
  number: Both<Text>,
  is_repealed: Bool,
  text: Both<Passage>,
  revision: Both<Int>,
  rendered: Both<Text>,
  note: Both<Passage>,
  note_revision: Both<Int>,
  rendered_note: Both<Text>,
  mismatch: Mismatch?,
  cited_by: List<Text>,
}

pub View is Json { writes_null = true }

pub data Views is Json { provisions: List<View> }

pub fn all(state: State, bill_id: Str) -> Views {
  claim if succeeds {
    every shown in result.provisions {
      is_true_view(state, bill_id, Outline(state, bill_id), shown)
    }
  }

  // Each of the bill's provisions is listed, and just once.
  claim if succeeds and is_sound(state) {
    every id: Text {
      result.provisions.any(shown => shown.id == id)
        == (state.provisions.row((bill_id, id)) is not none)
    }
  }

  claim if succeeds and is_sound(state) {
    every later, shown in result.provisions {
      every earlier in 0..later { result.provisions[earlier].id != shown.id }
    }
  }

  outline = Outline(state, bill_id)
  provisions = outline.reading_order().map(address => view(state, bill_id, outline, address))
  prove identical(outline, Outline(state, bill_id))
  Views { provisions }
}

pub fn one(state: State, bill_id: Str, id: Str) -> View {
  claim if succeeds {
    result.id == id and is_true_view(state, bill_id, Outline(state, bill_id), result)
  }

  outline = Outline(state, bill_id)
  view(state, bill_id, outline, error.found(outline.address(id)))
}

fn view(state: State, bill_id: Str, outline: Outline, address: [Int]) -> View {
  proved require outline.is_faithful(state, bill_id)
  claim if succeeds {
    id_at(state, bill_id, address) == result.id and is_true_view(state, bill_id, outline, result)
  }

  node = outline.node(address)
  provision = state.provision(bill_id, node.id)
  View {
    id: node.id,
    parent: if provision.holder() == top { none } else { provision.holder() },
    level: outline.scheme.level(node.level).name,
    number: outline.numbers(address),
    is_repealed: provision.is_repealed,
    text: provision.text,
    revision: provision.revision,
    rendered: Both {
      en: rendering.provision_text(outline, address, provision, :en),
      fr: rendering.provision_text(outline, address, provision, :fr),
    },
    note: provision.note,
    note_revision: provision.note_revision,
    rendered_note: Both {
      en: rendering.passage_text(outline, address, provision.note.en, :en),
      fr: rendering.passage_text(outline, address, provision.note.fr, :fr),
    },
    mismatch: passage.mismatch(provision.text, provision.note),
    cited_by: state.citing(bill_id, node.id),
  }
}

// It has the saved text and note with their revisions, a mismatch just if either cites different
// targets in the two languages, and the number and the wording that go with the provision's place.
spec fn is_true_view(state: State, bill_id: Text, outline: Outline, shown: View) -> Bool {
  opaque

  provision = state.provisions.row((bill_id, shown.id)) else return false
  shown.text == provision.text
    and shown.revision == provision.revision
    and shown.note == provision.note
    and shown.note_revision == provision.note_revision
    and passage.is_mismatch_of(provision.text, provision.note, shown.mismatch)
    and any address, node in outline.nodes {
      node.id == shown.id
        and is_number_of(outline, address, shown.number)
        and rendering.words_provision(shown.rendered.en, outline, address, provision, :en)
        and rendering.words_provision(shown.rendered.fr, outline, address, provision, :fr)
        and words_passage(shown.rendered_note.en, outline, address, provision.note.en, :en)
        and words_passage(shown.rendered_note.fr, outline, address, provision.note.fr, :fr)
    }
}

spec fn is_number_of(outline: Outline, address: List<Int>, number: Both<Text>) -> Bool {
  if is_of_group(address) { return number == outline.group_numbers(address) }
  number.en.bytes == outline.labels_from(address, :en, 0)
    and number.fr.bytes == outline.labels_from(address, :fr, 0)
}

pub data Flag is Json { id: Text, number: Both<Text>, mismatch: Mismatch }
pub data Flags is Json { flags: List<Flag> }

// Flags aren't stored, so none can be out of date.
pub fn flags(state: State, bill_id: Str) -> Flags {
  claim if is_sound(state) { fails == (state.bills.row(bill_id) is none) }

  // Each flag is for a provision whose two texts or two notes differ in targets, and names those.
  claim if succeeds {
    every flag in result.flags {
      state.provisions.row((bill_id, flag.id)) is some(provision)
        and passage.is_mismatch_of(provision.text, provision.note, flag.mismatch)
    }
  }

  // No such provision goes without one.
  claim if succeeds and is_sound(state) {
    every id: Text {
      if needs_flag(state, bill_id, id) { result.flags.any(flag => flag.id == id) }
    }
  }

  outline = Outline(state, bill_id)
  var found = List<Flag>()
  order = outline.reading_order()
  for done, address in order {
    invariant every seen in order[..done] {
      if outline.nodes.get(seen) is some(other) and needs_flag(state, bill_id, other.id) {
        found.any(flag => flag.id == other.id)
      }
    }

    node = outline.node(address)
    provision = state.provision(bill_id, node.id)
    mismatch = passage.mismatch(provision.text, provision.note) else continue
    found.push(Flag { id: node.id, number: outline.numbers(address), mismatch })
  }

  Flags { flags: found }
}

spec fn needs_flag(state: State, bill_id: Text, id: Text) -> Bool {
  provision = state.provisions.row((bill_id, id)) else return false
  not passage.agrees(provision.text) or not passage.agrees(provision.note)
}
