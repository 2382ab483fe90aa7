// What the library's file and the sequences' file have in common.
import unicode

// Something in a file that can't be understood. Lines are numbered from 1.
pub data Mistake { line: Int, message: Text }

pub data Line { number: Int, words: List<Text> } where words.size > 0

// Returns the lines that say something. A comment runs from # to the end of its line.
pub fn lines_of(text: Str) -> List<Line> {
  var lines = List<Line>()
  for index, line in text.lines() {
    words = unicode.words(line.cut('#').0).map(word => copy word)
    if words.size > 0 { lines.push(Line { number: index + 1, words }) }
  }

  lines
}

expect lines_of("a  b # c\r\n\n# d\n\te")
  == [Line { number: 1, words: ["a", "b"] }, Line { number: 4, words: ["e"] }]
