import ./samples { federal }

test whole_part {
  :arabic, 12         => "12"
  :lower_letters, 1   => "a"
  :lower_letters, 26  => "z"
  :lower_letters, 27  => "aa"
  :upper_letters, 703 => "AAA"
  :lower_roman, 4     => "iv"
  :upper_roman, 1994  => "MCMXCIV"
  :lower_roman, 0     => "0"
}

test "each language has its own marks" {
  (paragraph, number) = (federal().levels[2], Number { whole: 2, decimals: ['0', '1'] })
  expect label(paragraph, number, :en) == "(b.01)" and label(paragraph, number, :fr) == "b.01)"
}

test "no two numbers are written alike" {
  numerals = each(Numerals.all)
  expect Set.of(List.filled_by(5_001, whole => whole_part(numerals, whole))).size == 5_001
}

test "labels don't run together" {
  expect join_labels(["5", "(1)", "a)"]) == "5(1)a)"
  expect join_labels(["5", "a)"]) == "5a)"
  expect join_labels(["5", "0.1)"]) == "5\u{a0}0.1)"
}
