// All that Unicode counts as ending a line, and the rest of what it counts as white space.
const line_breaks: List<Text> = [
  "\n",
  "\r\n",
  "\r",
  "\u{b}",
  "\u{c}",
  "\u{85}",
  "\u{2028}",
  "\u{2029}",
]

const spaces: Str = " \t\u{a0}\u{1680}\u{2000}\u{2001}\u{2002}\u{2003}\u{2004}\u{2005}\u{2006}\u{2007}\u{2008}\u{2009}\u{200a}\u{202f}\u{205f}\u{3000}"

const vocabulary: List<Text> = ["#", "#2", "lab", "via", "H1", "Ó-Súilleabháin"]

// Each number picks from one of the lists above.
data DrawnLine { words: List<(u8, u8)>, line_break: u8 }

test "every word outside a comment is read, on its own line, however the text is spaced" (
  drawn: List<DrawnLine>,
) {
  var text = "", expected = List<(Int, List<Text>)>()
  gaps = spaces.char_list()
  for index, line in drawn {
    var words = List<Text>()
    for (word, gap) in line.words {
      words.push(vocabulary[Int(word) % vocabulary.size])
      text.add("{words[words.size - 1]}{gaps[Int(gap) % gaps.size]}")
    }

    // Without this, a CR and then a blank line's LF would be one line break.
    if text.ends_with("\r") { text.add(" ") }
    text.add(line_breaks[Int(line.line_break) % line_breaks.size])
    if words.first() is some(first) and not first.starts_with("#") {
      expected.push((index + 1, words))
    }
  }

  var found = List<(Int, List<Text>)>()
  each_line(text, (number, words) => found.push((number, words.map(word => Text(copy word)))))
  expect found == expected
}
