const definitions = """
  call Trade
    from a^ b^
    to   bv av
  call Turn Back
    from a^
    to   av
  call Hinge
    from a^ bv
    to   a> / b<
  """

fn walked(calls: Str) -> Walk {
  walk(Square.squared_set(), library.read(definitions), calls.split(',').map(call => copy call))
}

test "the ending is judged after the last call" {
  expect walked("Turn Back,Turn Back").verdict == :finished(:resolved)
  expect walked("Trade,Trade,Turn Back").verdict == :finished(:half_sashayed([1, 2, 3, 4]))
  expect walked("Trade,Trade,Turn Back").squares.size == 4
}

test "nothing is danced after the first impossible call" {
  result = walked("Trade,Hinge,Trade,Nonsense")
  expect result.verdict is :stopped(:no_group(_))
  expect result.squares == walked("Trade").squares
}

test "a call that isn't in the library stops the sequence too" {
  expect walked("Nonsense,Hinge")
    == Walk { squares: [Square.squared_set()], verdict: :stopped(:unknown) }
}
