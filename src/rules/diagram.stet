// What a diagram has to show, in the terms that the claims use.
part of diagram

// Tells whether a place is in the frame, and falls exactly on a line.
spec fn Frame.holds(self, at: Point) -> Bool {
  @left <= at.x and @bottom <= at.y <= @top and (@line_height == 1 or (@top - at.y) % 2 == 0)
}

spec fn Frame.row(self, square: Square, dancer: Dancer) -> Int {
  down = @top - square.spots[Int(dancer)].at.y
  if @line_height == 1 { down } else { down / 2 }
}

spec fn Frame.column(self, square: Square, dancer: Dancer) -> Int {
  2 * (square.spots[Int(dancer)].at.x - @left)
}

// Tells whether the dancer's part, couple and facing are written at this column, as in B1^.
spec fn is_mark(line: [u8], column: Int, square: Square, dancer: Dancer) -> Bool {
  0 <= column <= line.size - 3
    and line[column] == (if dancer.part is :boy { 'B' } else { 'G' })
    and line[column + 1] == '0' + dancer.couple
    and line[column + 2] == match square.spots[Int(dancer)].facing {
      :north => '^'
      :east => '>'
      :south => 'v'
      :west => '<'
    }
}

spec fn is_drawn(lines: [Text], square: Square, frame: Frame, dancer: Dancer) -> Bool {
  row = frame.row(square, dancer)
  0 <= row < lines.size and is_mark(lines[row].bytes, frame.column(square, dancer), square, dancer)
}

spec fn covers(square: Square, frame: Frame, dancer: Dancer, row: Int, column: Int) -> Bool {
  row == frame.row(square, dancer) and 0 <= column - frame.column(square, dancer) < 3
}

// Tells whether the lines have these dancers, and nothing else but spaces.
spec fn shows(lines: [Text], square: Square, frame: Frame, dancers: [Dancer]) -> Bool {
  (every dancer in dancers { is_drawn(lines, square, frame, dancer) })
    and every row in 0..lines.size {
      every column in 0..lines[row].size {
        lines[row][column] == ' '
          or any dancer in dancers { covers(square, frame, dancer, row, column) }
      }
    }
}
