import ./samples { federal }

fn flaw_after(change: fn(edit Scheme)) -> Flaw? {
  var scheme = federal()
  change(edit scheme)
  scheme.flaw()
}

test "a scheme's levels have to be told apart" {
  expect federal().flaw() is none
  expect flaw_after(scheme => scheme.levels[3].name = "section") == :repeated_level
  expect flaw_after(scheme => scheme.levels[0].is_optional = true) == :optional_top

  // In English, "clause (i)(A)" could then be in paragraph (i) or in subparagraph (i).
  expect flaw_after(scheme => scheme.levels[3].is_optional = true) == :ambiguous_level
}

test "a mark can't be mistaken for part of a number" {
  expect Mark.of(each("", "(", "§ ", "°")) is not none
  expect Mark.of(each(".", "1", "s")) is none
}
