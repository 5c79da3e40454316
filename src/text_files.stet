// What the input files have in common: they're lines of UTF-8 text, and may have been cut short.
import ./mistakes { Mistake }

// Leaves out what follows the last line break, since it may stop anywhere, even in a character.
pub fn whole_lines(file: [u8]) -> [u8] {
  claim if file.ends_with("\n") { result == file }

  if file.find_last('\n') is some(at) { file[..at + 1] } else { file[..0] }
}

pub fn cut_short(file: [u8]) -> Mistake {
  Mistake {
    line: file.split('\n').count(),
    message: "the file may have been cut short: a whole one needs a line break (LF or CRLF) at its end",
  }
}

pub fn decode(file: [u8]) -> Str {
  // It's all of the file, but for a byte-order mark.
  claim if succeeds {
    file == result.bytes or file == "\u{feff}".bytes + result.bytes
  }

  text = file.utf8() else fail Mistake { line: none, message: "it isn't UTF-8 text" }
  text.trim_prefix("\u{feff}")
}
