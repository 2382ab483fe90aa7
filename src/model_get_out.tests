// A slow and obvious account of get-outs, to compare with the real one. It adds every run of the
// list's lines to the sequence, and has the checker walk the whole of it from a squared set.
import ./hands { Hand }
import ./library { Library }
import ./square { Square }
import ./walk { Walk }

// Returns none if the added calls stop the sequence, or any of them uses a hand twice running.
fn with_added(calls: Library, sequence: [Text], added: [Text]) -> Walk? {
  walked = walk.walk(Square.squared_set(), calls, sequence + added)
  if walked.verdict is :stopped(_) { return none }
  for index in sequence.size..walked.steps.size {
    if Hand.all.any(hand => walked.reusing(index, hand).size > 0) { return none }
  }

  walked
}

// Each line of the list is a call, or "last: " and a call.
pub fn expected(calls: Library, sequence: [Text], lines: [Text], limit: Int) -> List<List<Text>> {
  plain = lines.filter(line => not line.starts_with("last: "))
  finishing: List<Text> = lines.filter_map(line => line.strip_prefix("last: ").map(x => copy x))
  var beginnings: List<List<Text>> = [[]]
  for _ in 0..limit {
    var found = List<List<Text>>(), longer = List<List<Text>>()
    for beginning in beginnings {
      for call in if finishing.is_empty() { plain } else { finishing } {
        if with_added(calls, sequence, beginning + [call])?.verdict is some(:finished(:resolved)) {
          found.push(beginning + [call])
        }
      }

      for call in plain {
        if with_added(calls, sequence, beginning + [call]) is not none {
          longer.push(beginning + [call])
        }
      }
    }

    if found.size > 0 { return found.first_items(3) }
    beginnings = longer
  }

  []
}

// Returns what the report says about these get-outs.
pub fn printed(found: [List<Text>], limit: Int) -> Text {
  if found.is_empty() {
    return "  no get-out within {limit} call{if limit > 1 { "s" } else { "" }}\n\n"
  }

  List
    .filled_by(found.size, at => "  get-out {at + 1}:\n    {found[at].join("\n    ")}\n\n")
    .join("")
}
