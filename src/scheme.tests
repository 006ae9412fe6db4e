import ./samples { federal }

fn flaw_after(change: fn(edit Scheme)) -> Flaw? {
  var scheme = federal()
  change(edit scheme)
  scheme.flaw()
}

test "a scheme's levels have to be told apart" {
  expect federal().flaw() is none
  expect flaw_after(scheme => scheme.levels[3].name = "section") == :repeated_level
  expect flaw_after(scheme => scheme.levels[0].is_optional = true) == :optional_top

  // In English, "clause (i)(A)" could then be in paragraph (i) or in subparagraph (i).
  expect flaw_after(scheme => scheme.levels[3].is_optional = true) == :ambiguous_level
}

test "a mark can't be mistaken for part of a number" {
  expect Mark.of(each("", "(", "§ ", "°")) is not none
  expect Mark.of(each(".", "1", "s")) is none
}

test "a style words every level, and leaves no doubt" {
  expect flaw_after(scheme => scheme.styles.fr[1].name = "le") == :repeated_style
  expect flaw_after(scheme => _ = scheme.styles.fr[2].nouns.swap_remove("clause")) == :wrong_nouns
  expect flaw_after(scheme => scheme.styles.en[0].range = " and ") == :ambiguous_style

  sections = federal().styles.en[0].nouns.get("section") else panic("there's a section level")
  expect flaw_after(scheme => scheme.styles.en[0].nouns["clause"] = sections) == :ambiguous_style
}

test "a scheme in use can reword or gain a style, but can't lose one" {
  var reworded = federal(), fewer = federal()
  reworded.styles.en[0].range = " through "
  _ = fewer.styles.fr.pop()
  expect reworded.can_replace(federal()) and federal().can_replace(fewer)
  expect not fewer.can_replace(federal())
}
