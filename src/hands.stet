// Which hands a dancer uses in a call.

pub type Hand = left | right

// The hands that a dancer starts and ends a call with. What comes between can't clash with another
// call.
pub data Hands { first: Hand? = none, last: Hand? = none }

fn Hand.other(self) -> Hand {
  if self is :left { :right } else { :left }
}

pub fn Hands.mirrored(self) -> Hands {
  Hands { first: @first.map(hand => hand.other()), last: @last.map(hand => hand.other()) }
}

// Returns the hand that's used twice running, if one call ends with it and the next starts with it.
pub fn reused(before: Hands, next: Hands) -> Hand? {
  if before.last == next.first { before.last } else { none }
}

expect reused(Hands { first: :right, last: :left }, Hands { first: :left }) == :left
expect reused(Hands { first: :right, last: :left }, Hands { first: each(:right, none) }) is none

// Reads words such as "right then left" or "left then none".
pub fn read(words: [Text]) -> Hands? {
  if words.size % 2 == 0 { return none }
  for index, word in words {
    is_expected = if index % 2 == 0 { word is "left" | "right" | "none" } else { word == "then" }
    if not is_expected { return none }
  }

  Hands { first: Hand.from_name(words[0]), last: Hand.from_name(words[words.size - 1]) }
}

expect read(["left"]) == Hands { first: :left, last: :left }
expect read(["right", "then", "left", "then", "none"]) == Hands { first: :right, last: none }
expect read([]) is none and read(["both"]) is none and read(["left", "then"]) is none
expect read(["left", "and", "right"]) is none
