fn designators_in(spoken: Str) -> List<Designator>? {
  calls = library.read("call Chain, Ladies Chain, Trade\nfrom a^\nto av")
  understand(spoken, calls)?.designators
}

test "designators come before the call's name" {
  expect designators_in("trade") == some([])
  expect designators_in("Head LADIES Trade") == some([:heads, :girls])
  expect designators_in("Head Ladies Chain") == some([:heads])
}

test "anything else isn't understood" {
  expect designators_in(each("Heads", "Trade Heads", "Couples Trade", "Heads Heads Trade")) is none
}

test "those who can goes with other designators" {
  calls = library.read("call Trade\nfrom a^\nto av")
  expect understand(each("Those Who Can Boys Trade", "Boys those who can Trade"), calls)
    is some(Cue { designators: [:boys], those_who_can: true, .. })
  expect understand(each("Those Who Can", "Those Who Trade"), calls) is none
}
