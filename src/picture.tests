fn picture(text: Str) -> Picture { read(text.words().map(word => copy word), 7) }

fn complaint(text: Str) -> Text {
  _ = picture(text) catch e { return "{e.line}: {e.message}" }
  "none"
}

test "rows are centered, so a diamond's points are on half steps" {
  expect picture("a> / b^ vv / d<").dancers == Map.of_pairs([
    ("a", Spot(0, 2, :east)),
    ("b", Spot(-1, 0, :north)),
    ("v", Spot(1, 0, :south)),
    ("d", Spot(0, -2, :west)),
  ])
}

test "a dot takes up a spot, and an empty row doesn't" {
  expect picture("/ a^ . / /")
    == Picture { dancers: Map.of_pairs([("a", Spot(-1, 0, :north))]), gaps: [Point { x: 1, y: 0 }] }
}

test "a picture that can't be danced is refused" {
  word = each("b", "^", "1^", "ab^", "é^")
  expect complaint("a^ {word}")
    == "7: expected a dancer (a letter and one of ^ > v <) or a dot, but found \"{word}\""
  expect complaint("a^ av") == "7: the picture has two dancers called a"
  expect complaint(each("", ". .", "a^ b^ c^ d^ e^ f^ g^ h^ i^"))
    == "7: a picture needs from one to eight dancers"
}
