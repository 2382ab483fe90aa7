// The report that the model's dancing calls for, less the lines that list conflicting ways.
import ./cue
import ./dance { Outcome, Refusal }
import ./ending { Couple }
import ./hands { Hand, Hands }
import ./library { Library }
import ./model
import ./square { Dancer, Square }

pub data Expected { headline: Text, details: Text }

fn picture_of(square: Square) -> Text {
  xs = square.spots.map(spot => spot.at.x).sorted()
  ys = square.spots.map(spot => spot.at.y).sorted()
  has_half_steps = ys.any(y => (y - ys[0]) % 2 != 0)
  var out = "\n"
  for y in reverse ys[0]..=ys[7] {
    if not has_half_steps and not ys.has(y) { continue }
    var line = " ".repeat(6 + 2 * (xs[7] - xs[0]) + 3)
    for dancer in Dancer.all {
      spot = square.spot(dancer)
      column = 6 + 2 * (spot.at.x - xs[0])
      if spot.at.y == y {
        line = "{line[..column]}{dancer.label}{spot.facing.arrow}{line[column + 3..]}"
      }
    }

    out.add("{line.trim_end()}\n")
  }

  out + "\n"
}

fn listed(dancers: [Dancer]) -> Text {
  if dancers.size == 8 { "all eight dancers" } else { dancers.map(one => one.label).join(", ") }
}

fn kind_and_reason(refusal: Refusal) -> (Text, Text) {
  match refusal {
    :unknown => ("unknown", "not in the library")
    :ambiguous(_, _) => ("ambiguous", "ambiguous: it fits in conflicting ways")
    :nobody => ("impossible", "impossible: it names nobody in this formation")
    :no_group(idle) => ("impossible", "impossible: no starting arrangement fits {listed(idle)}")
    :no_split => ("impossible", "impossible: the groups that fit can't all dance at once")
    :collision(bumped) => ("impossible", "impossible: {listed(bumped)} would collide")
  }
}

// Every square that a sequence can reach is symmetric, so a fault is never one couple's alone.
fn numbers(couples: [Couple]) -> Text { couples.map(couple => "{couple}").join(", ") }

// The sequence's title is on line `line`, and its calls follow.
pub fn expected(calls: [Text], line: Int, library: Library, shows_steps: Bool) -> Expected {
  var square = Square.squared_set(), last = [Hands {}; 8], details = "", is_awkward = false
  for index, spoken in calls {
    label = "line {line + 1 + index}, {spoken}"
    outcome: Outcome = match cue.understand(spoken, library) {
      some(understood) => model.outcome(square, :north_and_south, understood)
      none => :refused(:unknown)
    }

    match outcome {
      :refused(refusal) => {
        (kind, reason) = kind_and_reason(refusal)
        details.add("  {label}: {reason}\n{picture_of(square)}")
        return Expected { headline: "stops at an {kind} call", details }
      }
      :danced(step) => {
        var reuses = ""
        for hand in Hand.all {
          who = Dancer.all.filter(
            one => last[Int(one)].last == hand and step.hands[Int(one)].first == hand
          )
          if who.size > 0 {
            reuses.add("  {label}: {hand.name} hand twice running for {listed(who)}\n")
          }
        }

        if reuses.size > 0 {
          is_awkward = true
          details.add("{reuses}{picture_of(square)}")
        }

        square = step.after
        last = step.hands
        if shows_steps { details.add("  after {label}:\n{picture_of(square)}") }
      }
    }
  }

  fault: Text = match ending.judge(square) {
    :resolved => {
      headline: Text = if is_awkward {
        "resolves, but uses a hand twice running"
      } else {
        "resolves"
      }

      return Expected { headline, details }
    }
    :apart(couples) => "partners are apart in couples {numbers(couples)}"
    :half_sashayed(couples) => "the girl is on her partner's left in couples {numbers(couples)}"
    :out_of_order => "partners are together, but the couples are out of order"
  }

  Expected {
    headline: "doesn't resolve",
    details: "{details}  at the end, {fault}\n{picture_of(square)}",
  }
}
