// Reads lengths of time, for smears, turnarounds and `--min`.
import time
import ./mistakes { Invalid }

const digit_chars = ascii_set("0123456789")

// Reads a length of time such as 90s or 1h30m, in nanoseconds.
pub fn parse_length(text: Str) -> Int {
  claim if succeeds { result >= 0 and time.parsed_duration(text) == some(result) }

  invalid = Invalid { message: "'{text}' isn't a length of time such as 90s or 1h30m" }
  length = time.NanoDuration.parse(text) catch _ { fail invalid }
  if length.ns < 0 { fail invalid }

  // The library drops any such part, and a turnaround that was cut short could hide a conflict.
  if not text.split('.').list()[1..].all(are_whole_nanos) {
    fail Invalid { message: "'{text}' has a part that's finer than a nanosecond" }
  }

  length.ns
}

// Whether the decimals after a point in a valid length are a whole number of nanoseconds. For
// 1.5m30s, `after_point` is 5m30s.
fn are_whole_nanos(after_point: Str) -> Bool {
  rest = after_point.trim_start_chars(digit_chars)
  decimals = after_point[..after_point.size - rest.size].trim_end_chars("0")
  if decimals.is_empty() { return true }

  // Even an hour has no whole nanoseconds past its 13th decimal.
  divisor = Int(10).checked_pow(decimals.size) else return false
  numerator = decimals.to_int() else panic("it's less than the divisor")
  unit = time.NanoDuration.parse("1{rest.split_in(digit_chars)[0]}") catch _ {
    panic("a unit follows each number")
  }

  i128(numerator) * unit.ns % divisor == 0
}
