// Drawing the dancers from left to right never writes one over another.
part of diagram

spec fn has_room(lines: [Text], square: Square, frame: Frame, dancer: Dancer) -> Bool {
  row = frame.row(square, dancer)
  0 <= row < lines.size and lines[row].size <= frame.column(square, dancer)
}

// Tells whether the only change is that the dancer has been added to the end of their line.
spec fn is_added(
  before: [Text],
  after: [Text],
  square: Square,
  frame: Frame,
  dancer: Dancer,
) -> Bool {
  row = frame.row(square, dancer)
  column = frame.column(square, dancer)
  has_room(before, square, frame, dancer)
    and after.size == before.size
    and is_drawn(after, square, frame, dancer)
    and after[row].size == column + 3
    and (every other in 0..after.size { other == row or after[other] == before[other] })
    and every i in 0..column {
      after[row][i] == if i < before[row].size { before[row][i] } else { ' ' }
    }
}

proof fn one_more_is_shown(
  before: [Text],
  after: [Text],
  square: Square,
  frame: Frame,
  drawn: [Dancer],
  dancer: Dancer,
) {
  require is_added(before, after, square, frame, dancer), shows(before, square, frame, drawn)
  claim shows(after, square, frame, drawn + [dancer])
}

proof fn room_is_left(
  before: [Text],
  after: [Text],
  square: Square,
  frame: Frame,
  dancer: Dancer,
  later: Dancer,
) {
  require is_added(before, after, square, frame, dancer), has_room(before, square, frame, later)
  require frame.holds(square.spots[Int(dancer)].at), frame.holds(square.spots[Int(later)].at)
  require dancer != later, square.spots[Int(dancer)].at.x <= square.spots[Int(later)].at.x
  claim has_room(after, square, frame, later)
}
