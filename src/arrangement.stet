// One way to start a call, and where it takes each dancer.
import ./floor { Facing, Point, Spot }
import ./hands { Hands }
import ./picture { Picture }
import ./source { Line, Mistake, Section }
import ./square { Part }

// What one dancer of a group does. Both spots are measured from the middle of the picture.
pub data Role {
  start: Spot,
  end: Spot,
  part: Part? = none,  // none if either a boy or a girl will do
  hands: Hands = Hands {},
  // false for a dancer who takes part unasked, like the one who is run around
  is_named: Bool = true,
}

pub data Arrangement { line: Int, roles: List<Role>, gaps: List<Point> }
  where roles.size > 0 and every i in 0..roles.size {
    every j in 0..i { roles[j].start.at != roles[i].start.at }
  }

fn mirrored_point(point: Point) -> Point { Point { x: -point.x, y: point.y } }

fn mirrored_spot(spot: Spot) -> Spot {
  facing: Facing = if spot.facing is :east | :west { spot.facing.turned(2) } else { spot.facing }
  Spot { at: mirrored_point(spot.at), facing }
}

fn Arrangement.mirrored(self) -> Arrangement {
  roles = @roles.map(role => Role {
    ..role,
    start: mirrored_spot(role.start),
    end: mirrored_spot(role.end),
    hands: role.hands.mirrored(),
  })

  Arrangement { line: @line, roles, gaps: @gaps.map(mirrored_point) }
}

// Returns the lines in lower case, with each further row of a picture joined to its first line.
fn statements(section: Section) -> List<Line> {
  var joined = List<Line>()
  for line in [section.heading] + section.body {
    words = line.words.map(word => word.lower_ascii())
    if picture.is_cell(words[0]) and joined.last()?.keyword() is some("from" | "to") {
      edit above = joined[joined.size - 1]
      above.words.push("/")
      above.words.append(words)
    } else {
      joined.push(Line { number: line.number, words })
    }
  }

  joined
}

// Pairs up the dancers of the two pictures, by their letters.
fn roles_of(start: Picture, to: Line) -> Map<Text, Role> {
  end = picture.read(to.rest(), to.number)
  if Set.of(start.dancers.keys()) != Set.of(end.dancers.keys()) {
    fail Mistake { line: to.number, message: "\"from\" and \"to\" need the same dancers" }
  }

  Map.of(
    start.dancers.keys(),
    letter => (letter, Role { start: start.dancers[letter], end: end.dancers[letter] }),
  )
}

// Checks that the words are letters from the picture, and that there are some.
fn check_letters(words: [Text], roles: Map<Text, Role>, line: Int) {
  if words.is_empty() {
    fail Mistake { line, message: "expected the letters of some dancers" }
  }

  for word in words {
    if not roles.has(word) {
      fail Mistake { line, message: "the picture has no dancer called {word}" }
    }
  }
}

fn set_part(edit roles: Map<Text, Role>, part: Part, line: Line) {
  check_letters(line.rest(), roles, line.number)
  for letter in line.rest() {
    edit role = roles[letter]
    if role.part is some(other) and other != part {
      fail Mistake { line: line.number, message: "{letter} can't be both a boy and a girl" }
    }

    role.part = part
  }
}

fn set_named(edit roles: Map<Text, Role>, edit is_given: Bool, line: Line) {
  check_letters(line.rest(), roles, line.number)
  if replace(edit is_given, true) {
    fail Mistake { line: line.number, message: "the named dancers have already been given" }
  }

  for letter in roles.keys() { roles[letter].is_named = line.rest().has(letter) }
}

// Reads a line such as "hands right then left for a b". Without "for", it's about every dancer.
// `given` has the letters that earlier lines were about.
fn set_hands(edit roles: Map<Text, Role>, edit given: Set<Text>, line: Line) {
  words = line.rest()
  for_at = words.find_where(word => word == "for") else words.size
  used = hands.read(words[..for_at]) else fail Mistake {
    line: line.number,
    message: "expected left, right or none, or several of those with \"then\" between",
  }

  letters: List<Text> = if for_at < words.size { copy words[for_at + 1..] } else { roles.keys() }
  check_letters(letters, roles, line.number)
  for letter in letters {
    if not given.add(letter) {
      fail Mistake { line: line.number, message: "{letter} has already been given hands" }
    }

    roles[letter].hands = used
  }
}

// Reads a section that starts with "from". Returns its arrangement, and the mirror image if the
// section asks for that.
pub fn read(section: Section) -> List<Arrangement> {
  lines = statements(section)
  from = lines[0]
  start = picture.read(from.rest(), from.number)
  if lines.size < 2 or lines[1].keyword() != "to" {
    line = if lines.size < 2 { from.number } else { lines[1].number }
    fail Mistake { line, message: "expected \"to\" and a picture after the \"from\" picture" }
  }

  var roles = roles_of(start, lines[1]), with_hands = Set<Text>()
  var has_named = false, is_mirrored = false
  for line in lines[2..] {
    match line.words {
      ["boys", ..] => set_part(edit roles, :boy, line)
      ["girls", ..] => set_part(edit roles, :girl, line)
      ["hand" | "hands", ..] => set_hands(edit roles, edit with_hands, line)
      ["named", ..] => set_named(edit roles, edit has_named, line)
      ["mirror"] => is_mirrored = true
      else => fail Mistake {
        line: line.number,
        message: "didn't expect \"{line.words.join(" ")}\"",
      }
    }
  }

  arrangement = Arrangement { line: from.number, roles: roles.values(), gaps: start.gaps }
  if is_mirrored { [arrangement, arrangement.mirrored()] } else { [arrangement] }
}
