import ./samples { cite }

test "order, grouping and repeats don't make a mismatch" {
  expect mismatch(Both { en: [], fr: [:words("Abeilles")] }) is none
  expect mismatch(Both { en: [cite(["a", "b"])], fr: [cite(["b"]), cite(["a", "b"])] }) is none
}

test "a mismatch names what each language cites alone" {
  expect mismatch(Both { en: [cite(["a", "b"])], fr: [cite(["b", "c"])] })
    == Mismatch { only_en: ["a"], only_fr: ["c"] }
  expect mismatch(Both { en: [], fr: [cite(["a"])] }) == Mismatch { only_en: [], only_fr: ["a"] }
}

test "a passage's JSON" {
  sent = `[{"words":"See "},{"cite":{"targets":["a"]}}]`
  expect json.decode<Passage>(sent) == [Piece.words("See "), cite(["a"])]
  expect json.try_decode<Passage>(each(`[{"words":"a\nb"}]`, `[{"cite":{"targets":[]}}]`)) is none
}
