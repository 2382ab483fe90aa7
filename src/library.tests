import ./arrangement { Role }
import ./floor { Spot }
import ./hands { Hands }

fn arrangements_of(text: Str, name: Str) -> List<Arrangement> {
  call = read(text).find(name) else panic("the call isn't defined")
  call.arrangements
}

// A semicolon stands for a line break.
fn complaint(text: Str) -> Text {
  _ = read(text.replace(";", "\n")) catch e { return "{e.line}: {e.message}" }
  "none"
}

const star_thru = """
  # The girl goes under the arch.
  Call Star Thru, Star Through
    from bv
         a^
    to   A> / B>
    boys a
    girls b
  """

test "a call is found by any of its names, in any case" {
  expect arrangements_of(star_thru, each("Star Thru", " star  THROUGH")) == [
    Arrangement {
      line: 3,
      roles: [
        Role { start: Spot(0, 1, :south), end: Spot(0, -1, :east), part: :girl },
        Role { start: Spot(0, -1, :north), end: Spot(0, 1, :east), part: :boy },
      ],
      gaps: [],
    },
  ]
  expect read(star_thru).find("Star") is none
}

test "mirror adds the arrangement with left and right swapped" {
  both = arrangements_of("call X\nfrom a^ . b>\nto b< av\nmirror", "X")
  by_hand = arrangements_of("call X\nfrom b< . a^\nto av b>", "X")
  expect both.size == 2
  expect both[1].roles.reversed() == by_hand[0].roles
}

test "mirror moves the gaps too, and keeps who may stand where" {
  both = arrangements_of("call X\nfrom a^ b^ .\nto . bv av\nboys a\nnamed b\nmirror", "X")
  by_hand = arrangements_of("call X\nfrom . b^ a^\nto av bv .\nboys a\nnamed b", "X")
  expect both[1] == Arrangement { ..by_hand[0], roles: by_hand[0].roles.reversed() }
}

test "hands go to the dancers named, and swap in a mirror" {
  both = arrangements_of("call X\nfrom a^ bv\nto b^ av\nhands Right then Left for b\nmirror", "X")
  expect both[0].roles.map(role => role.hands) == [Hands {}, Hands { first: :right, last: :left }]
  expect both[1].roles.map(role => role.hands) == [Hands {}, Hands { first: :left, last: :right }]
}

test "each mistake is reported with its line" {
  expect complaint("from a^") == "1: expected a line that starts with \"call\""
  expect complaint("call X;to a^") == "2: expected a line that starts with \"from\""
  expect complaint("call X;call Y") == "1: the call needs a \"from\" picture"
  expect complaint("{each("call", "call X,")};from a^;to av") == "1: the call needs a name"
  expect complaint("call X;from a^;to av;call x;from a^;to av") == "4: \"x\" is already defined"
  expect complaint("call X;from a^")
    == "2: expected \"to\" and a picture after the \"from\" picture"
  expect complaint("call X;from a^;b")
    == "3: expected \"to\" and a picture after the \"from\" picture"
  expect complaint("call X;from a^;to {each("b^", "a^ b^")}")
    == "3: \"from\" and \"to\" need the same dancers"
  expect complaint("call X;from a^;to av;to a^") == "4: didn't expect \"to a^\""
  expect complaint("call X;from a^;to av;boys") == "4: expected the letters of some dancers"
  expect complaint("call X;from a^;to av;boys z") == "4: the picture has no dancer called z"
  expect complaint("call X;from a^;to av;boys a;girls a") == "5: a can't be both a boy and a girl"
  expect complaint("call X;from a^ b^;to av bv;named a;named b")
    == "5: the named dancers have already been given"
  expect complaint("call X;from a^;to av;hands {each("", "left right", "for a")}")
    == "4: expected left, right or none, or several of those with \"then\" between"
  expect complaint("call X;from a^;to av;hand left for z")
    == "4: the picture has no dancer called z"
  expect complaint("call X;from a^;to av;hand left;hand right for a")
    == "5: a has already been given hands"
}

test "a second \"named\" line is a mistake, even if the first names everyone" {
  expect complaint("call X;from a^ b^;to av bv;named a b;named a")
    == "5: the named dancers have already been given"
}

test "of any two lines about the dancers, neither undoes the other in silence" {
  kinds = ["named", "boys", "girls", "hand left for", "hand right for", "hand none for"]
  one = "{each(kinds)} {each("a", "b", "a b")}"
  other = "{each(kinds)} {each("a", "b", "a b")}"
  start = "call X\nfrom a^ b^\nto av bv"
  forward = read("{start}\n{one}\n{other}").find("X") catch _ { none }
  backward = read("{start}\n{other}\n{one}").find("X") catch _ { none }
  expect forward == backward
}
