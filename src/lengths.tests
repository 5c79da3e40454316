test "a length's decimals may be of any size, and either side of its point may be empty" {
  expect parse_length(each("1.5{"0".repeat(40)}m", "1.m30.s", "1m.5m", "+.025h")) == 90_000_000_000
  expect parse_length("0.0000000000025h") == 9
  expect parse_length(each("1.{"9".repeat(40)}s", "1s.5ns", "-0.5ns")) fails Invalid { .. }
}

table Unit   | symbol: Str | nanos: Int {
  hour       | "h"         | 3_600_000_000_000
  minute     | "m"         | 60_000_000_000
  second     | "s"         | 1_000_000_000
  milli      | "ms"        | 1_000_000
  micro      | "us"        | 1000
  micro_sign | "µs"        | 1000
  nano       | "ns"        | 1
}

// A part of a length, such as 1.00250s, whose decimals are `digits` with zeros on either side.
type Zeros = Int where 0 <= it <= 10
data Term { whole: u8, leading: Zeros, digits: u8, trailing: Zeros, unit: Unit }
type Terms = List<Term> where 1 <= it.size <= 3

test "a length is read exactly, or refused if it can't be" (terms: Terms) {
  var text = "", total: i128 = 0, is_exact = true
  for term in terms {
    decimals = "{"0".repeat(term.leading)}{term.digits}"
    text.add("{term.whole}.{decimals}{"0".repeat(term.trailing)}{term.unit.symbol}")
    divisor = i128(Int(10).pow(decimals.size))
    scaled = (term.whole * divisor + term.digits) * term.unit.nanos
    total += scaled / divisor
    if scaled % divisor != 0 { is_exact = false }
  }

  if is_exact {
    expect parse_length(text) == total
  } else {
    expect parse_length(text) fails Invalid { .. }
  }
}
