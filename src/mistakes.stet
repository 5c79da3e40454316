// What's wrong with an input file. `line` is none if the mistake is in the file as a whole.
pub data Mistake { line: Int?, message: Text }

pub fn Mistake.describe(self, file: Str) -> Text {
  if @line is some(line) { "{file}:{line}: {@message}" } else { "{file}: {@message}" }
}
