// A provision's number, before it's written in its level's numerals. Numbers are decimals, as in
// Canada's federal statutes, so there's always room between two: 5 < 5.01 < 5.1 < 5.11 < 5.2 < 6.

pub type Whole = Int where 0 <= it <= 1_000_000

// `decimals` are the digits after the point, in ASCII. They never end with 0, so that a number has
// only one spelling, and comparing them as text compares their values.
pub data Number { whole: Whole, decimals: List<u8> = [] }
  where decimals.all(digit => '0' <= digit <= '9') and decimals.last() != some('0')

// No provision has this number. It's the lower neighbor of the first one.
pub const zero = Number { whole: 0 }

pub fn Number.is_before(self, other: Number) -> Bool {
  @whole < other.whole or (@whole == other.whole and @decimals < other.decimals)
}

// The number for a provision that's added at the end, after this one.
pub fn Number.next_whole(self) -> Number {
  claim @is_before(result)

  Number { whole: @whole + 1 }
}

// The number for a provision that's inserted between these two. It's the shortest decimal of `low`
// that fits, and the lowest of those, which leaves the most room for the insertions that follow it.
pub fn between(low: Number, high: Number) -> Number {
  require low.is_before(high)
  claim low.is_before(result) and result.is_before(high)
  claim result.decimals.size <= max(low.decimals.size, high.decimals.size) + 1

  var kept = List<u8>()
  for at in 0..max(low.decimals.size, high.decimals.size) {
    // So each candidate agrees with `low` until its last digit, which is one higher.
    invariant kept.size == at and starts_like(kept, low.decimals, at)

    digit = low.decimals.get(at) else '0'
    if digit < '9' {
      candidate = Number { whole: low.whole, decimals: kept + [digit + 1] }
      proof sorts_after(low.decimals, candidate.decimals, min(at, low.decimals.size))
      if candidate.is_before(high) { return candidate }
    }

    kept.push(digit)
  }

  // One more place than either number has always fits.
  longer = Number { whole: low.whole, decimals: kept + ['1'] }
  proof sorts_after(low.decimals, longer.decimals, low.decimals.size)
  prove if low.whole == high.whole { longer.decimals < high.decimals } by {
    stays_below(low.decimals, high.decimals, longer.decimals, 0)
  }

  longer
}

// The first `count` digits are those of `decimals`, followed by zeros once it has run out.
spec fn starts_like(digits: [u8], decimals: [u8], count: Int) -> Bool {
  count <= digits.size and every at in 0..count {
    digits[at] == if at < decimals.size { decimals[at] } else { '0' }
  }
}

// The first place where two lists of digits differ decides their order.
proof fn sorts_after(low: [u8], high: [u8], at: Int) {
  require 0 <= at <= low.size, at < high.size, every same in 0..at { low[same] == high[same] }
  require at == low.size or low[at] < high[at]
  claim low < high
}

// Padding `low` with zeros to the length of `high`, and adding any digits, keeps it below `high`.
proof fn stays_below(low: [u8], high: [u8], padded: [u8], at: Int) {
  require low < high, starts_like(padded, low, high.size)
  require high.size > 0, high[high.size - 1] > '0', every digit in high { digit >= '0' }
  require 0 <= at < high.size, every same in 0..at { padded[same] == high[same] }
  claim padded < high
  decreases high.size - at

  if at <= low.size { less_past(low, high, at) }
  if padded[at] == high[at] { stays_below(low, high, padded, at + 1) }
}
