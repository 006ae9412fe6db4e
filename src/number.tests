fn parse(text: Str) -> Number {
  (whole, decimals) = text.cut('.')
  Number {
    whole: whole.to_int() else panic("not a number"),
    decimals: copy (decimals else "").bytes,
  }
}

fn is_inserted_as(low: Str, high: Str, expected: Str) -> Bool {
  between(parse(low), parse(high)) == parse(expected)
}

test "insertions are numbered as in the federal statutes" {
  expect is_inserted_as("5", "6", "5.1")
  expect is_inserted_as("5.1", "6", "5.2")
  expect is_inserted_as("5.9", "6", "5.91")
  expect is_inserted_as("5.11", "6", "5.2")
  expect is_inserted_as("5", "5.1", "5.01")
  expect is_inserted_as("5.1", "5.2", "5.11")
  expect is_inserted_as("5.1", "5.11", "5.101")
  expect is_inserted_as("5.19", "5.2", "5.191")
  expect is_inserted_as("0", "1", "0.1")
  expect parse("5.91").next_whole() == parse("6")
}

// A number's value, in units of its 30th decimal place.
fn value(number: Number) -> i128 {
  var total = i128(number.whole)
  for at in 0..30 {
    total = total * 10 + i128((number.decimals.get(at) else '0') - '0')
  }

  total
}

type Gaps = List<u8> where it.size <= 30

test "by arithmetic too, each insertion is strictly between its neighbors" (gaps: Gaps) {
  var numbers: List<Number> = [zero, parse("1"), parse("2")]
  for gap in gaps {
    at = 1 + Int(gap) % (numbers.size - 1)
    inserted = between(numbers[at - 1], numbers[at])
    expect value(numbers[at - 1]) < value(inserted) < value(numbers[at])
    numbers.insert(at, inserted)
  }
}
