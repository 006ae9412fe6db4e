fn draft(ids: [Str]) -> Siblings {
  var siblings = Siblings(0)
  for at, id in ids { siblings.insert_and_renumber(at, id) }
  siblings
}

fn Siblings.listed(self) -> Text {
  @entries
    .map(entry => "{entry.id}={entry.number.whole}.{entry.number.decimals.utf8_lossy()}")
    .join(" ")
}

test "a draft is renumbered" {
  var siblings = draft(["a", "b"])
  siblings.insert_and_renumber(1, "c")
  expect siblings.listed() == "a=1. c=2. b=3."
  siblings.remove_and_renumber(Set.of(["a"]))
  expect siblings.listed() == "c=1. b=2."
}

test "once frozen, insertions get in-between numbers, or the next one at the end" {
  var siblings = draft(["a", "b"])
  for (at, id) in [(1, "c"), (1, "d"), (0, "e"), (5, "f")] {
    expect siblings.insert_between(at, id)
  }

  expect siblings.listed() == "e=0.1 a=1. d=1.01 c=1.1 b=2. f=3."
}

test "an insertion is refused once its number would have over 100 decimal places" {
  var siblings = draft(["a", "b"])
  for count in 0..100 { expect siblings.insert_between(1, "{count}") }
  expect not siblings.insert_between(1, "too many")
  expect siblings.insert_between(101, "elsewhere")
}

test "only an in-between insertion keeps the earlier numbers" {
  earlier = draft(["a", "b"])
  var later = copy earlier
  expect later.insert_between(each(0..3), "c") and later.keeps_numbers_of(earlier)
  expect not draft(["a", "c", "b"]).keeps_numbers_of(earlier)
  expect not draft(["a"]).keeps_numbers_of(earlier)
}
