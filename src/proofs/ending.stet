// Turning the whole square doesn't change an ending.
part of ending

proof fn couples_turn_with_the_square(square: Square, turns: Turns, couple: Couple) {
  spec turned = square.turned(turns)
  claim is_paired(turned, couple) == is_paired(square, couple)
  claim is_reversed(turned, couple) == is_reversed(square, couple)
  claim turns_left(turned, couple - 1, couple % 4) == turns_left(square, couple - 1, couple % 4)
}

pub proof fn turning_changes_no_ending(square: Square, turns: Turns) {
  require judge(square) returns _, judge(square.turned(turns)) returns _
  claim judge(square.turned(turns)) == judge(square)

  couples_turn_with_the_square(square, turns, 1)
  couples_turn_with_the_square(square, turns, 2)
  couples_turn_with_the_square(square, turns, 3)
  couples_turn_with_the_square(square, turns, 4)
}

pub proof fn turning_resolves_nothing(square: Square, turns: Turns) {
  claim is_resolved(square.turned(turns)) == is_resolved(square)

  couples_turn_with_the_square(square, turns, 1)
  couples_turn_with_the_square(square, turns, 2)
  couples_turn_with_the_square(square, turns, 3)
  couples_turn_with_the_square(square, turns, 4)
}
