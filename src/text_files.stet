// What the input files have in common: they're lines of UTF-8 text, and may have been cut short.
import ./mistakes { Mistake }

// Leaves out what follows the last line break, since it may stop anywhere, even in a character.
pub fn whole_lines(file: [u8]) -> [u8] {
  claim if file.ends_with("\n") { result == file }

  if file.find_last('\n') is some(at) { file[..at + 1] } else { file[..0] }
}

pub fn cut_short(file: [u8]) -> Mistake {
  Mistake {
    line: file.split('\n').count(),
    message: "the file may have been cut short: a whole one needs a line break (LF or CRLF) at its end",
  }
}

pub fn decode(file: [u8]) -> Str {
  // It's all of the file, but for a byte-order mark.
  claim if succeeds {
    file == result.bytes or file == "\u{feff}".bytes + result.bytes
  }

  text = file.utf8() else {
    at = file.find_invalid_utf8() else panic("the file isn't UTF-8")
    fail not_utf8(file[..at].split('\n').count())
  }

  text.trim_prefix("\u{feff}")
}

// The lines stay as bytes, so that those before one that isn't UTF-8 can still be read.
pub fn lines_of(file: [u8]) -> List<[u8]> {
  claim if every line in result { is_utf8(line) } { is_utf8(file) }
  claim if file.utf8() is some(text) {
    result.size == text.lines().size and every i, line in text.lines() { result[i] == line.bytes }
  }

  content = file.strip_prefix("\u{feff}") else file
  proof utf8_lines_join(content)
  content.lines()
}

pub fn not_utf8(line: Int) -> Mistake { Mistake { line, message: "it isn't UTF-8 text" } }

proof fn utf8_lines_join(bytes: [u8]) {
  claim if every line in bytes.line_list() { is_utf8(line) } { is_utf8(bytes) }

  end = bytes.find_or_end('\n')
  if end < bytes.size { utf8_lines_join(bytes[end + 1..]) }
}
