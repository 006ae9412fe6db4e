import ./freezing { freeze }
import ./removing { remove }
import ../samples { bill_with_parts, cite, listing, three_sections }

test "a citation needs a style of its language, and targets that are in force" {
  var state = three_sections()
  freeze(edit state, "bill")
  remove(edit state, "bill", "c")
  for (piece, code) in [
    (cite(["b"], "au"), "unknown_style"),
    (cite(["b", "lost"]), "unknown_provision"),
    (cite(["c"]), "repealed"),
  ] {
    expect set_passage(edit state, "bill", "a", :text, :en, [piece]) fails error.Error {
      code: refusal,
      ..,
    } and refusal == code
  }

  expect set_passage(edit state, "bill", "c", :text, :en, []) fails error.Error {
    code: "repealed",
    ..,
  }

  expect set_passage(edit state, "bill", "a", :text, :fr, [cite(["b"], "au")]) succeeds
}

test "a full bill's text can shrink, but not grow" {
  var state = three_sections()
  set_passage(edit state, "bill", "a", :text, :en, [:words("Bees")])
  _ = state.bills.update("bill", bill => bill.text_size = max_text_size)
  expect set_passage(edit state, "bill", "a", :text, :en, [:words("Wasps")]) fails error.Error {
    code: "bill_full",
    ..,
  }

  expect set_passage(edit state, "bill", "a", :text, :en, [:words("Ants")]) succeeds
  expect set_passage(edit state, "bill", "a", :text, :en, []) succeeds
}

test "a stale text that has another fault is refused for that one" {
  var state = three_sections()
  freeze(edit state, "bill")
  remove(edit state, "bill", "c")
  _ = state.bills.update("bill", bill => bill.text_size = max_text_size)
  faults: List<(Text, Passage, u16, Text)> = [
    ("lost", [], 404, ""),
    ("c", [], 409, "repealed"),
    ("a", [:words("\u{202e}")], 400, ""),
    ("a", [cite(["b"], "au")], 400, "unknown_style"),
    ("a", [cite(["lost"])], 409, "unknown_provision"),
    ("a", [:words("Bees")], 409, "bill_full"),
    ("a", [], 409, "stale"),
  ]

  (id, text, status, code) = each(faults)
  expect set_passage(edit state, "bill", id, :text, :en, text, 5) fails error.Error(refusal)
    and refusal.status == status
    and refusal.code == code
}

test "a note replaces only that language's note, also in a frozen bill" {
  var state = three_sections()
  set_passage(edit state, "bill", "b1", :text, :en, [:words("Bees")])
  if each(false, true) { freeze(edit state, "bill") }
  (before, numbers) = (state.provision("bill", "b1"), listing(state, :en))
  set_passage(edit state, "bill", "b1", :note, :en, [:words("Hives")])
  set_passage(edit state, "bill", "b1", :note, :fr, [:words("Ruches")])
  set_passage(edit state, "bill", "b1", :note, :en, [:words("Apiaries")])
  note = Both<Passage> { en: [:words("Apiaries")], fr: [:words("Ruches")] }
  note_revision = Both { en: 2, fr: 1 }
  expect state.provision("bill", "b1") == Provision { ..before, note, note_revision }
  expect listing(state, :en) == numbers

  set_passage(edit state, "bill", "b1", :text, :en, [])
  expect state.provision("bill", "b1").note == note
}

test "a note is refused as a text is, and on a group, whether or not it's stale too" {
  var state = bill_with_parts()
  freeze(edit state, "bill")
  remove(edit state, "bill", "p2")
  _ = state.bills.update("bill", bill => bill.text_size = max_text_size)
  faults: List<(Text, Passage, u16, Text)> = [
    ("lost", [], 404, ""),
    ("6", [], 409, "repealed"),
    ("p2", [], 409, "repealed"),
    ("1", [cite(["6"])], 409, "repealed"),
    ("1", [:words("\u{202e}")], 400, ""),
    ("1", [cite(["2"], "au")], 400, "unknown_style"),
    ("1", [cite(["lost"])], 409, "unknown_provision"),
    ("1", [cite(["p1", "2"])], 409, "mixed_targets"),
    ("1", [:words("Bees")], 409, "bill_full"),
    ("p1", [], 409, "wrong_level"),
    ("d1", [:words("Bees")], 409, "wrong_level"),
  ]

  (id, note, status, code) = each(faults)
  seen: Int? = each(none, 5)
  expect set_passage(edit state, "bill", id, :note, :en, note, seen) fails error.Error(refusal)
    and refusal.status == status
    and refusal.code == code
}

test "a note counts toward the quota until it's replaced, removed or repealed" {
  var state = three_sections()
  set_passage(edit state, "bill", "b1", :text, :en, [:words("Bees")])
  for words in ["Apiaries", "Hives"] {
    set_passage(edit state, "bill", "b1", :note, :fr, [:words(words)])
  }

  expect state.bill("bill").text_size == `{"words":"Bees"}{"words":"Hives"}`.size

  if each(false, true) { freeze(edit state, "bill") }
  remove(edit state, "bill", each("b", "b1"))
  expect state.bill("bill").text_size == 0
  expect state.provisions.all().values().all(provision => provision.note == passage.blank)
}
