// What the rules file and the log have in common: lines of words, and mistakes in them.
import unicode

// `line` is counted from 1, and is none if the mistake is in no one line.
pub data Mistake { line: Int?, message: Text }

pub Mistake is Shown {
  fn text(self) -> Text {
    if @line is some(line) { "line {line}: {@message}" } else { @message }
  }
}

pub data BadLine { message: Text }

// Passes on each line's number and words, skipping blank lines and comments. Only a whole line can
// be a comment, so that a name such as #2 can't hide the hoses that follow it.
pub fn each_line(text: Str, handle: fn(Int, [Str]) fails BadLine) {
  var number = 0
  for piece in text.lines() {
    for line in unicode.split_where(piece, is_rare_line_break) {
      number += 1
      words = unicode.words(line)
      if words.is_empty() or words[0].starts_with("#") { continue }
      handle(number, words) catch e { fail Mistake { line: number, message: e.message } }
    }
  }
}

// `Str.lines` only knows LF and CR LF. These may show as the end of a line too, so a comment
// mustn't run on past one.
fn is_rare_line_break(char: Char) -> Bool {
  char is '\r' | '\u{b}' | '\u{c}' | '\u{85}' | '\u{2028}' | '\u{2029}'
}
