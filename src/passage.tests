import ./samples { cite }

test "order, grouping and repeats don't make a mismatch" {
  expect mismatch(Both { en: [], fr: [:words("Abeilles")] }, blank) is none
  expect mismatch(Both { en: [cite(["a", "b"])], fr: [cite(["b"]), cite(["a", "b"])] }, blank)
    is none
}

test "a mismatch names what each language cites alone" {
  expect mismatch(Both { en: [cite(["a", "b"])], fr: [cite(["b", "c"])] }, blank)
    == Mismatch { only_en: ["a"], only_fr: ["c"] }
  expect mismatch(Both { en: [], fr: [cite(["a"])] }, blank)
    == Mismatch { only_en: [], only_fr: ["a"] }
}

test "texts are compared with texts, and notes with notes" {
  english = Both<Passage> { en: [cite(["a"])], fr: [] }
  french = Both<Passage> { en: [], fr: [cite(["a", "b"])] }
  expect mismatch(blank, english) == Mismatch { only_en: ["a"], only_fr: [] }
  expect mismatch(english, english) == Mismatch { only_en: ["a"], only_fr: [] }
  expect mismatch(english, french) == Mismatch { only_en: ["a"], only_fr: ["a", "b"] }
}

test "a passage's JSON" {
  sent = `[{"words":"See "},{"cite":{"targets":["a"]}}]`
  expect json.decode<Passage>(sent) == [Piece.words("See "), cite(["a"])]
  expect json.try_decode<Passage>(each(`[{"words":"a\nb"}]`, `[{"cite":{"targets":[]}}]`)) is none
}
