// Compares the whole report and the exit code with the slow models', on random sequences.
import random { Rng }
import server/scenarios
import ../cue
import ../dance
import ../library { Library }
import ../main { Run, with_tool }
import ../mainstream
import ../model_get_out
import ../model_report
import ../square { Square }

// Most of the calls can be danced, and many leave the square resolved.
fn random_calls(edit rng: Rng, calls: Library) -> List<Text> {
  who = [
    "", "", "", "", "Heads ", "Heads ", "Sides ", "Boys ", "Centers ", "Those Who Can ",
    "New Heads ", "New Sides ",
  ]
  names = [
    "California Twirl",
    "Allemande Left",
    "Four Ladies Chain 3/4",
    "Right and Left Thru",
    "Half Sashay",
    "Square Thru",
    "Star Thru",
    "Pass Thru",
    "Pass the Ocean",
    "Swing Thru",
    "Hinge",
    "Run",
    "Trade",
    "Forward",
    "Muddle",
    "Threes",
    "Nonsense",
  ]
  var spoken = List<Text>(), square = Square.squared_set()
  for _ in 0..=rng.below(6) {
    loop {
      call = "{who[rng.below(who.size)]}{names[rng.below(names.size)]}"
      outcome = cue.understand(call, calls)
        .map(understood => dance.perform(square, :north_and_south, understood))
      if outcome is some(:danced(step)) {
        square = step.after
      } else if rng.below(30) > 0 {
        continue
      }

      spoken.push(call)
      break
    }
  }

  spoken
}

// Checks a file of random sequences, and returns the report. It asks for get-outs if there's a
// list.
fn checked_against_the_model(edit rng: Rng, count: Int, list: [Text] = [], limit: Int = 1) -> Text {
  library_text = mainstream.text_with(mainstream.misfits)
  calls = library.read(library_text)
  shows_steps = rng.below(2) == 0
  var input = "", expected = "", line = 1, faulty = 0
  for number in 1..=count {
    spoken = random_calls(edit rng, calls)
    input.add("sequence\n{spoken.join("\n")}\n")
    model = model_report.expected(spoken, line, calls, shows_steps)
    expected.add("Sequence {number} (line {line}): {model.headline}\n{model.details}")
    if list.size > 0 and model.headline == "doesn't resolve" {
      expected.add(model_get_out.printed(model_get_out.expected(calls, spoken, list, limit), limit))
    }

    if model.headline != "resolves" { faulty += 1 }
    line += 1 + spoken.size
  }

  noun = if count == 1 { "sequence" } else { "sequences" }
  expected.add("{count.with_commas()} {noun} checked, {faulty} with problems\n")
  var run = Run { input, calls: library_text, options: if shows_steps { "--steps" } else { "" } }
  if list.size > 0 {
    run.list = list.join("\n")
    run.options.add(" --within {limit}")
  }

  with_tool(() => {
    result = run.result()
    ways = ["    either ", "    or ", "    as "]
    printed = result.stdout.lines().filter(one => not ways.any(start => one.starts_with(start)))
    expect printed == expected.lines()
    expect result.exit_code == (if faulty == 0 { 0 } else { 1 }) and result.stderr == ""
  })

  expected
}

test "the whole report and the exit code agree with the model" (seed: u32) with scenarios {
  var rng = random.new(seed)
  count = 1 + rng.below(3)
  _ = checked_against_the_model(edit rng, count)
}

test "they agree on a long file that has every kind of fault" with scenarios {
  var rng = random.new(1)
  printed = checked_against_the_model(edit rng, 1500)
  for words in [
    ": resolves\n", "resolves, but", "left hand", "right hand", "not in the library", "conflicting",
    "names nobody", "no starting", "can't all", "collide", "are apart", "partner's left",
    "out of order",
  ] {
    expect printed.contains(words)
  }
}

const short_list: List<Text> = [
  "Half Sashay",
  "Muddle",
  "California Twirl",
  "Boys Run",
  "Heads Half Sashay",
  "Star Thru",
  "Right and Left Thru",
  "Centers Pass Thru",
  "Forward",
  "Trade",
]

test "asking for get-outs adds the model's to the report, and changes nothing else" (seed: u32)
    with scenarios {
  var rng = random.new(seed), list = copy short_list
  if rng.below(2) == 0 { list.extend(["last: Allemande Left", "last: Trade"]) }
  rng.shuffle(edit list)
  limit = 1 + rng.below(3)
  _ = checked_against_the_model(edit rng, 3, list, limit)
}

test "so it does on a long file that has every kind of headline" with scenarios {
  var rng = random.new(2)
  printed = checked_against_the_model(edit rng, 200, short_list, 2)
  for words in [
    ": resolves\n",
    "resolves, but",
    "stops at",
    "get-out 3:",
    "no get-out within 2 calls",
  ] {
    expect printed.contains(words)
  }
}
