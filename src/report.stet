// Words what a walk found, for the caller.
import printf
import ./dance { Refusal, Way }
import ./diagram
import ./ending { Couple, Ending }
import ./get_out { GetOut, Limit }
import ./hands { Hand }
import ./sequences { Sequence }
import ./square { Dancer, Square }
import ./walk { Verdict, Walk }

fn labels(dancers: [Dancer]) -> Text {
  if dancers.size == 8 {
    "all eight dancers"
  } else {
    dancers.map(dancer => dancer.label).join(", ")
  }
}

fn numbered(couples: [Couple]) -> Text {
  noun = if couples.size == 1 { "couple" } else { "couples" }
  "{noun} {couples.map(couple => "{couple}").join(", ")}"
}

expect numbered([2]) == "couple 2" and numbered([1, 3]) == "couples 1, 3"

fn way_text(way: Way) -> Text {
  way
    .map(
      group => "{group.dancers().map(dancer => dancer.label).join("+")} (library line {group.line})"
    )
    .join(", ")
}

fn rivals_text(one: Way, other: Way) -> Text {
  if way_text(one) == way_text(other) {
    "    as {way_text(one)}, with a picture turned or mirrored differently"
  } else {
    "    either {way_text(one)}\n    or     {way_text(other)}"
  }
}

fn refusal_text(refusal: Refusal) -> Text {
  match refusal {
    :unknown => "not in the library"
    :nobody => "impossible: it names nobody in this formation"
    :no_group(dancers) => "impossible: no starting arrangement fits {labels(dancers)}"
    :no_split => "impossible: the groups that fit can't all dance at once"
    :collision(dancers) => "impossible: {labels(dancers)} would collide"
    :ambiguous(one, other) => "ambiguous: it fits in conflicting ways\n{rivals_text(one, other)}"
  }
}

// Returns none for a sequence that resolves.
fn ending_fault(ending: Ending) -> Text? {
  match ending {
    :resolved => none
    :apart(couples) => "partners are apart in {numbered(couples)}"
    :half_sashayed(couples) => "the girl is on her partner's left in {numbered(couples)}"
    :out_of_order => "partners are together, but the couples are out of order"
  }
}

table headline(verdict: Verdict, reuses_a_hand: Bool) -> Str {
  :finished(:resolved)       | false => "resolves"
  :finished(:resolved)       | true  => "resolves, but uses a hand twice running"
  :finished(_)               | _     => "doesn't resolve"
  :stopped(:unknown)         | _     => "stops at an unknown call"
  :stopped(:ambiguous(_, _)) | _     => "stops at an ambiguous call"
  :stopped(_)                | _     => "stops at an impossible call"
}

// No fault is ever passed off as a plain "resolves", and each kind of stop has its own words.
claim every verdict: Verdict {
  every reuses: Bool {
    words = headline(verdict, reuses)
    (words == "resolves") == (verdict is :finished(:resolved) and not reuses)
      and words.starts_with("resolves") == (verdict is :finished(:resolved))
      and words.starts_with("stops at") == (verdict is :stopped(_))
      and (words == "stops at an ambiguous call") == (verdict is :stopped(:ambiguous(_, _)))
      and (words == "stops at an unknown call") == (verdict is :stopped(:unknown))
  }
}

fn first_line(sequence: Sequence, words: Str) -> Text {
  "{printf.replace_control_chars(sequence.title)} (line {sequence.line}): {words}\n"
}

fn add_diagram(edit out: Text, square: Square) {
  out.add("\n")
  for line in diagram.draw(square) {
    out.add(if line.is_empty() { "\n" } else { "      {line}\n" })
  }

  out.add("\n")
}

fn call_label(sequence: Sequence, index: Int) -> Text {
  "line {sequence.call_lines[index]}, {printf.replace_control_chars(sequence.calls[index])}"
}

fn add_reused_hands(edit out: Text, sequence: Sequence, walk: Walk, index: Int) {
  reused = Hand.all.filter(hand => not walk.reusing(index, hand).is_empty())
  for hand in reused {
    dancers = labels(walk.reusing(index, hand))
    out.add("  {call_label(sequence, index)}: {hand.name} hand twice running for {dancers}\n")
  }

  if not reused.is_empty() { add_diagram(edit out, walk.square_after(index)) }
}

// A fault in a call comes with the formation that the call started from.
pub fn of_sequence(sequence: Sequence, walk: Walk, shows_steps: Bool) -> Text {
  claim result.starts_with(first_line(sequence, headline(walk.verdict, walk.has_a_reuse())))

  var out = first_line(sequence, headline(walk.verdict, walk.reuses_a_hand()))
  danced = walk.steps.size
  for index in 0..danced {
    add_reused_hands(edit out, sequence, walk, index)
    if shows_steps {
      out.add("  after {call_label(sequence, index)}:\n")
      add_diagram(edit out, walk.square_after(index + 1))
    }
  }

  match walk.verdict {
    :stopped(refusal) => {
      out.add("  {call_label(sequence, danced)}: {refusal_text(refusal)}\n")
      add_diagram(edit out, walk.square_after(danced))
    }
    :finished(ending) => if ending_fault(ending) is some(fault) {
      out.add("  at the end, {fault}\n")
      add_diagram(edit out, walk.square_after(danced))
    }
  }

  out
}

pub fn of_get_outs(found: [GetOut], limit: Limit) -> Text {
  if found.is_empty() {
    return "  no get-out within {limit.with_noun("call", "calls")}\n\n"
  }

  var out = ""
  for index, calls in found {
    out.add("  get-out {index + 1}:\n")
    for call in calls { out.add("    {printf.replace_control_chars(call.spoken)}\n") }
    out.add("\n")
  }

  out
}

pub fn summary(checked: Int, faulty: Int) -> Text {
  "{checked.with_noun("sequence", "sequences")} checked, {faulty} with problems\n"
}
