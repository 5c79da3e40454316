// What can be wrong with the input.

// Why some text, such as a time, a name or a whole row, can't be used. It doesn't say where that
// came from, which may be a file or the command line.
pub data Invalid { message: Text }

pub fn Invalid.on_line(self, line: Int) -> Mistake { Mistake { line, message: @message } }

// What's wrong with an input file. `line` counts from 1, and is none if the mistake is in the file
// as a whole.
pub data Mistake { line: Int?, message: Text }

pub fn Mistake.describe(self, file: Str) -> Text {
  if @line is some(line) { "{file}:{line}: {@message}" } else { "{file}: {@message}" }
}
