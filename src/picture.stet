// Reads a picture of a group of dancers, such as "cv dv / a^ b^".
//
// A dancer is a letter and an arrow, a dot is a gap, and a slash ends a row. Each row is centered,
// and so is the stack of rows, which puts the picture's middle at the origin.
import ./floor { Facing, Point, Spot, step }
import ./source { Mistake }

pub data Picture { dancers: Map<Text, Spot>, gaps: List<Point> }

// Returns the letter and the direction of a word such as "a^".
fn read_dancer(word: Str) -> (Text, Facing)? {
  facing = try Facing.all.first_where(each => word.ends_with(each.arrow))
  letter = try word.strip_suffix(facing.arrow)
  if letter.size == 1 and letter[0].is_letter() { (letter, facing) } else { none }
}

pub fn is_cell(word: Str) -> Bool { word == "." or read_dancer(word) is not none }

// `line` is where the picture starts.
pub fn read(words: [Text], line: Int) -> Picture {
  var picture = Picture { dancers: Map(), gaps: [] }
  rows = words.split_where(word => word == "/").list().filter(row => row.size > 0)
  for row_index, row in rows {
    for index, word in row {
      at = Point { x: step * index + 1 - row.size, y: rows.size - 1 - step * row_index }
      if word == "." {
        picture.gaps.push(at)
        continue
      }

      (letter, facing) = read_dancer(word) else fail Mistake {
        line,
        message: "expected a dancer (a letter and one of ^ > v <) or a dot, but found \"{word}\"",
      }

      if picture.dancers.has(letter) {
        fail Mistake { line, message: "the picture has two dancers called {letter}" }
      }

      picture.dancers[letter] = Spot { at, facing }
    }
  }

  if not (1 <= picture.dancers.size <= 8) {
    fail Mistake { line, message: "a picture needs from one to eight dancers" }
  }

  picture
}
