fn designators_in(spoken: Str) -> List<Designator>? {
  calls = library.read("call Chain, Ladies Chain, Trade\nfrom a^\nto av")
  understand(spoken, calls)?.designators
}

test "designators come before the call's name" {
  expect designators_in("trade") == some([])
  expect designators_in("Head LADIES Trade") == some([:heads, :girls])
  expect designators_in("Head Ladies Chain") == some([:heads])
}

test "anything else isn't understood" {
  expect designators_in(each("Heads", "Trade Heads", "Couples Trade", "Heads Heads Trade")) is none
}
