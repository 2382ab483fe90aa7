import ./mainstream { mainstream }

fn designators_in(spoken: Str) -> List<Designator>? {
  calls = library.read("call Chain, Ladies Chain, Trade\nfrom a^\nto av")
  understand(spoken, calls)?.designators
}

test "designators come before the call's name" {
  expect designators_in("trade") == some([])
  expect designators_in("Head LADIES Trade") == some([:heads, :girls])
  expect designators_in("Head Ladies Chain") == some([:heads])
}

test "anything else isn't understood" {
  expect designators_in(each("Heads", "Trade Heads", "Couples Trade", "Heads Heads Trade")) is none
}

test "those who can goes with other designators" {
  calls = library.read("call Trade\nfrom a^\nto av")
  expect understand(each("Those Who Can Boys Trade", "Boys those who can Trade"), calls)
    is some(Cue { designators: [:boys], those_who_can: true, .. })
  expect understand(each("Those Who Can", "Those Who Trade"), calls) is none
}

test "each word for the dancers goes with each name in the example library" {
  calls = mainstream()
  (words, designator) = each(
    ("all everyone everybody", Designator.everyone),
    ("heads head", Designator.heads),
    ("sides side", Designator.sides),
    ("boys men gents", Designator.boys),
    ("girls ladies women", Designator.girls),
    ("centers center centres centre", Designator.centers),
    ("ends end outsides", Designator.ends),
  )
  for line in mainstream.text.lines() {
    for name in (line.strip_prefix("call ") else continue).split(',') {
      call = calls.find(name) else panic("the call isn't defined")
      expect understand(name, calls) == Cue { designators: [], call }
      for word in words.words() {
        expect understand("{word} {name}", calls) == Cue { designators: [designator], call }
      }
    }
  }
}

test "case doesn't matter in letters with accents either" {
  expect understand("heads CHASSÉ", library.read("call Chassé\nfrom a^\nto av")) is not none
}

test "new goes before the heads or the sides, and they combine with the other words" {
  expect designators_in(each("New Heads Trade", "new  HEAD Ladies Chain")) == some([:new_heads])
  expect designators_in(each("New Sides Trade", "NEW side Trade")) == some([:new_sides])
  expect designators_in("New Side Girls Trade") == some([:new_sides, :girls])
  expect designators_in("Heads Those Who Can New Heads Trade") == some([:heads, :new_heads])
}

test "new goes before nothing else, and the new heads can't be said twice" {
  expect designators_in(
    each(
      "New",
      "New Heads",
      "New Trade",
      "New Boys Trade",
      "New New Heads Trade",
      "New Those Who Can Heads Trade",
      "Heads New Trade",
      "New Heads New Head Trade",
      "New Sides Boys New Sides Trade",
    )
  ) is none
}

test "a name in the library wins over the new words" {
  calls = library.read("call Trade, New Wave, New Heads Trade, Head Spin\nfrom a^\nto av")
  expect understand(each("New Wave", "New Heads Trade"), calls)?.designators == some([])
  expect understand(each("New Heads New Wave", "New Heads New Heads Trade"), calls)?.designators
    == some([:new_heads])
  expect understand("New Head Spin", calls) is none
}
