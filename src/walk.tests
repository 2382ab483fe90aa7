import ./mainstream { called }

const definitions = """
  call Trade
    from a^ b^
    to   bv av
  call Turn Back
    from a^
    to   av
  call Right
    from a^
    to   a^
    hand right
  call Right Left
    from a^
    to   a^
    hands right then left
  call Arch
    from a^ b^
    to   a^ b^
    hand right for a
    hand left for b
  call Hinge
    from a^ bv
    to   a> / b<
  """

fn walked(calls: Str) -> Walk { called(calls, known: library.read(definitions)) }

test "the ending is judged after the last call" {
  expect walked("Turn Back,Turn Back").verdict == :finished(:resolved)
  expect walked("Trade,Trade,Turn Back").verdict == :finished(:half_sashayed([1, 2, 3, 4]))
  expect walked("Trade,Trade,Turn Back").steps.size == 3
}

test "nothing is danced after the first impossible call" {
  result = walked("Trade,Hinge,Trade,Nonsense")
  expect result.verdict is :stopped(:no_group(_))
  expect result.steps == walked("Trade").steps
}

test "a call that isn't in the library stops the sequence too" {
  expect walked("Nonsense,Hinge")
    == Walk { start: Square.squared_set(), steps: [], verdict: :stopped(:unknown) }
}

test "only the dancers who use a hand twice running are reported" {
  result = walked("Right,Arch,Arch")
  expect result.reusing(0, each(Hand.all)) == []
  expect result.reusing(1, :right) == [:boy_1, :boy_2, :boy_3, :boy_4]
  expect result.reusing(1, :left) == []
  expect result.reusing(2, :left) == [:girl_1, :girl_2, :girl_3, :girl_4]
  expect result.verdict == :finished(:resolved) and not result.is_faultless()
}

test "what counts is the last hand of one call and the first of the next" {
  expect walked("Right Left,Right Left,Right").is_faultless()
  expect not walked("Right,Right Left").is_faultless()
}

test "a call with no hands comes between" {
  expect walked("Right,Trade,Trade,Right").is_faultless()
}

test "the new heads step into the middle and back out as the heads do" {
  who = each("Heads", "Sides")
  call = each("Right and Left Thru", "Pass Thru", "Square Thru", "Lead Right")
  expect called("New {who} {call}") == called("{who} {call}")
}

test "the head positions stay where couples 1 and 3 started, however the square lay then" {
  calls = library.read("""
    {definitions}
    call Move Along
      from av bv / c> . . d< / e> . . f< / g^ h^
      to   dv fv / b> . . h< / a> . . g< / c^ e^
    """)
  start = Square.squared_set().turned(each(0..4))
  expect walk(start, calls, ["Move Along", "New Heads Trade"])
    == walk(start, calls, ["Move Along", "Sides Trade"])
  expect walk(start, calls, ["Move Along", "New Heads Trade"]).steps.size == 2
}
