// What the rules file and the log have in common: lines of words, and mistakes in them.

// `line` is counted from 1, and is none if the mistake is in no one line.
pub data Mistake { line: Int?, message: Text }

pub Mistake is Shown {
  fn text(self) -> Text {
    if @line is some(line) { "line {line}: {@message}" } else { @message }
  }
}

pub data BadLine { message: Text }

// Passes on each line's number and words, skipping blank lines and comments. Only a whole line can
// be a comment, so that a name such as #2 can't hide the hoses that follow it.
pub fn each_line(text: Str, handle: fn(Int, [Str]) fails BadLine) {
  for index, line in text.trim_prefix("\u{feff}").lines() {
    words = line.words().list()
    if words.is_empty() or words[0].starts_with("#") { continue }
    handle(index + 1, words) catch e { fail Mistake { line: index + 1, message: e.message } }
  }
}
