// What the files of the library, the sequences and the get-out list have in common.
import unicode

// Something in a file that can't be understood. Lines are numbered from 1.
pub data Mistake { line: Int, message: Text }

pub data Line { number: Int, words: List<Text> } where words.size > 0

// Returns the lines that say something. A comment runs from # to the end of its line.
pub fn lines_of(text: Str) -> List<Line> {
  var lines = List<Line>()
  for index, line in text.lines() {
    words = unicode.words(line.cut('#').0).map(word => copy word)
    if words.size > 0 { lines.push(Line { number: index + 1, words }) }
  }

  lines
}

// A line that starts with a keyword, and the lines up to the next such line.
pub data Section { heading: Line, body: List<Line> }

pub fn Line.keyword(self) -> Text { @words[0].lower_ascii() }

pub fn Line.rest(self) -> [Text] { @words[1..] }

// Splits the lines at each one that starts with the keyword, which the first one has to.
pub fn sections(lines: [Line], keyword: Str) -> List<Section> {
  var found = List<Section>()
  for line in lines {
    if line.keyword() == keyword {
      found.push(Section { heading: line, body: [] })
    } else if found.is_empty() {
      fail Mistake { line: line.number, message: "expected a line that starts with \"{keyword}\"" }
    } else {
      found[found.size - 1].body.push(line)
    }
  }

  found
}

expect lines_of("a  b # c\r\n\n# d\n\te")
  == [Line { number: 1, words: ["a", "b"] }, Line { number: 4, words: ["e"] }]
