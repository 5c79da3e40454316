// Splits CSV into a header and rows, each of which is one line of UTF-8. CSV would let a quoted
// cell go on to later lines, but then two stray quotes could hide the rows between them.
import csv
import ./mistakes { Mistake }
import ./text_files { not_utf8 }

pub type RowReader {
  pub readonly lines: [[u8]],
  pub readonly line: Size = 0,  // the number of the last line that was read, counting from 1
  pub readonly header: List<Text> = [],  // trimmed and in lower case
  splitter: csv.LineReader,
}
  claim @line <= @lines.size
  claim every done in @lines[..@line] { is_utf8(done) }

pub spec fn filled_line_count(lines: [[u8]]) -> Int { lines.count(line => not line.is_empty()) }

// Reads the header, which has no columns if every line is blank.
pub fn RowReader.new(lines: [[u8]]) -> RowReader {
  var splitter = csv.line_reader(',')
  splitter.max_row_bytes = Size.largest()
  var reader = RowReader { lines, splitter }
  if not reader.split_next_line() { return reader }
  reader.header = reader.cells().map(name => name.trim().lower_ascii())
  names = reader.header.filter(name => not name.is_empty())
  if Set.of(names).size < names.size { fail broken_csv(reader.line, :duplicate_column) }
  reader
}

// Returns false if no row is left.
pub fn RowReader.next_row(edit self) -> Bool {
  if not @split_next_line() { return false }
  if @cells().size != @header.size { fail broken_csv(@line, :wrong_cell_count) }
  true
}

pub fn RowReader.cells(self) -> [Text] { @splitter.row }

// Skips blank lines, and returns false if there's no other.
fn RowReader.split_next_line(edit self) -> Bool {
  claim @lines == old @lines
  claim if succeeds {
    filled_line_count(@lines[..@line])
      == filled_line_count(@lines[..old @line]) + if result { 1 } else { 0 }
  }

  claim if succeeds and not result { @line == @lines.size }

  while @line < @lines.size {
    content = @lines[@line]
    line = @line + 1
    if content.utf8() is none { fail not_utf8(line) }
    @line = line
    if not content.is_empty() {
      @split(content)
      return true
    }
  }

  false
}

fn RowReader.split(edit self, content: [u8]) {
  match @splitter.add_line(content) {
    :row if not content.has('\r') => {}
    :invalid(kind) => fail broken_csv(@line, kind)
    :need_input if not @lines[@line..].any(later => later.has('"')) =>
      fail broken_csv(@line, :unclosed_quote)
    else => fail Mistake {
      line: @line,
      message: "a cell spans lines, and a stray quote may be why",
    }
  }
}

fn broken_csv(line: Int, kind: csv.ErrorKind) -> Mistake {
  Mistake { line, message: "{kind.message()}" }
}
