#!/bin/sh
# Runs the built program, $PROGRAM, on the examples and on large files. Each check is a function,
# and the list at the end runs each in a folder of its own.
set -eu
tests=$(cd "$(dirname "$0")" && pwd)
library=$tests/../examples/calls.txt
sequences=$tests/../examples/sequences.txt
get_outs=$tests/../examples/get-outs.txt

fail() {
  echo "$check: $*" >&2
  exit 1
}

# expect_exit CODE ARGUMENT...: runs the program, and passes on what it prints.
expect_exit() {
  expected=$1
  shift
  code=0
  "$PROGRAM" "$@" 2> errors || code=$?
  [ "$code" = "$expected" ] || fail "$*: expected $expected, but got $code: $(cat errors)"
}

# expect_line REPORT LINE
expect_line() {
  grep -qxF -- "$2" "$1" || fail "expected '$2', but got: $(tail "$1")"
}

# repeat COUNT TEXT: prints the text on that many lines. A \n in it is a line break.
repeat() {
  awk -v count="$1" -v text="$2" 'BEGIN { while (count-- > 0) print text }'
}

# every_pair LIST BEFORE [AFTER]: prints a sequence for each two of the list's plain calls, between
# the calls BEFORE and AFTER. Its title is those two.
every_pair() {
  awk -v before="$2" -v after="${3:-}" '
    /^[A-Z]/ { calls[count++] = $0 }
    END {
      for (i = 0; i < count; i++) for (j = 0; j < count; j++) {
        print "sequence " calls[i] ", " calls[j]
        print before "\n" calls[i] "\n" calls[j]
        if (after != "") print after
      }
    }' "$1"
}

# titles_with WORDS REPORT: prints the titles of the sequences whose reports have the words, sorted.
titles_with() {
  awk -v words="$1" '
    /^[^ ]/ { title = $0; sub(/ \(line .*/, "", title) }
    index($0, words) { print title }' "$2" | sort
}

# with_get_outs SEQUENCES REPORT: prints a sequence for each get-out in the report, which is the one
# that it was offered for and then its own calls, each marked with a comment.
with_get_outs() {
  awk '
    NR == FNR {
      if ($1 == "sequence") heading = FNR
      written[heading] = written[heading] $0 "\n"
      next
    }
    match($0, /\(line [0-9]+\):/) { split(substr($0, RSTART, RLENGTH), words, /[ )]/) }
    /^  get-out/ { printf "%s", written[words[2]] }
    /^    [A-Z]/ { print $0 " # added" }' "$1" "$2"
}

# expect_get_outs_resolve SEQUENCES REPORT: checks that each get-out resolves its sequence, and that
# none of its calls is reported for a hand.
expect_get_outs_resolve() {
  with_get_outs "$1" "$2" > completed
  expect_exit 1 "$library" completed > completed_report  # Some used a hand twice to begin with.
  offered=$(grep -c '^  get-out' "$2")
  [ "$(grep -c '): resolves' completed_report)" = "$offered" ] || fail "not all $offered resolve"

  reported=$(awk 'NR == FNR { is_added[FNR] = /# added$/; next }
    /^  line/ && is_added[$2 + 0]' completed completed_report)
  [ -z "$reported" ] || fail "a get-out has a problem: $reported"
}

# expect_search_ends_within SECONDS [CALL...]: times the longest search with the example list and
# these calls. Its finishing call names nobody, so every square is tried.
expect_search_ends_within() {
  seconds=$1
  shift
  { grep -v '^last:' "$get_outs"; printf '%s\n' 'last: Boys Girls Trade' "$@"; } > list
  printf 'sequence\nHeads Square Thru\n' > input
  started=$(date +%s)
  expect_exit 1 "$library" --get-out list --within 12 < input > report
  [ $(($(date +%s) - started)) -le "$seconds" ] || fail "the search took over $seconds seconds"
  expect_line report '  no get-out within 12 calls'
}

the_examples_give_their_report() {
  expect_exit 1 "$library" "$sequences" > report
  diff "$tests/examples.out" report
}

a_bad_command_line_gives_2() {
  expect_exit 2 "$library" missing
  expect_exit 2 --no-such-option
}

a_report_that_is_lost_gives_3() {
  if [ -w /dev/full ]; then expect_exit 3 "$library" "$sequences" > /dev/full; fi
}

many_sequences() {
  figure='Heads Square Thru\nSwing Thru\nGirls Circulate\nBoys Trade\nBoys Run\nBend the Line'
  repeat 10000 "sequence\n$figure\nAllemande Left"
}

many_sequences_are_checked() {
  many_sequences > input
  expect_exit 0 "$library" < input > report
  expect_line report '10,000 sequences checked, 0 with problems'
}

a_reader_that_stops_early_gets_no_verdict() {
  many_sequences > input
  { code=0; "$PROGRAM" --steps "$library" input || code=$?; echo "$code" > code; } | head -1 > report
  [ "$(cat code)" = 141 ] || fail "expected 141, but got $(cat code)"
}

a_long_sequence_is_checked() {
  { echo 'sequence Long'; repeat 100000 'Heads Right and Left Thru'; } > input
  expect_exit 0 "$library" input > report
  expect_line report 'Long (line 1): resolves'
}

# Each boy fits in 300 ways, and the girls only in threes, so the search has to give up on a dead
# end without trying it again for every combination of the boys.
a_dead_end_is_tried_once() {
  cp "$library" calls
  awk 'BEGIN {
    print "call Line Up\nfrom a> b< c> d< / e> f< g> h<\nto a^ f^ e^ b^ gv dv cv hv"
    print "call Crowd\nfrom a^ b^ cv\nto a^ b^ cv\ngirls a b c"
    for (i = 0; i < 300; i++) { gaps = gaps " ."; print "from a^\nto a^" gaps "\nboys a" }
  }' >> calls
  printf 'sequence\nHeads Square Thru\nLine Up\nCrowd\n' > input
  expect_exit 1 calls < input > report
  expect_line report "  line 4, Crowd: impossible: the groups that fit can't all dance at once"
}

# Writes the files input and report, for an opener and then any two of the example list's calls.
ask_for_example_get_outs() {
  every_pair "$get_outs" 'Heads Star Thru\nCenters Pass Thru' > input
  expect_exit 1 "$library" input --get-out "$get_outs" > report
}

# The exceptions leave the centers in single file, where few of the list's calls fit.
the_example_list_has_a_get_out_for_nearly_every_ending() {
  printf '%s\n' 'Boys Run, Centers Pass Thru' 'Veer Left, Centers Pass Thru' > exceptions
  ask_for_example_get_outs
  titles_with 'no get-out' report | diff exceptions -
  titles_with "doesn't resolve" report > unresolved
  titles_with 'get-out 1:' report | sort - exceptions | diff unresolved -
}

get_outs_change_nothing_else_in_the_report() {
  ask_for_example_get_outs
  expect_exit 1 "$library" input > plain_report
  sed -e '/^  get-out /,/^$/d' -e '/^  no get-out /,/^$/d' report | diff plain_report -
}

get_outs_resolve_their_sequences() {
  ask_for_example_get_outs
  expect_get_outs_resolve input report
}

get_outs_that_name_the_new_heads_or_sides_resolve_too() {
  grep -vE '^(Heads|Sides) ' "$get_outs" > list
  printf 'New Heads Square Thru\nNew Sides Square Thru\n' >> list
  every_pair list 'Heads Square Thru' 'Allemande Left\nHead Ladies Chain' > input
  expect_exit 1 "$library" input --get-out list > report
  expect_line report '    New Heads Square Thru'
  expect_line report '    New Sides Square Thru'
  expect_get_outs_resolve input report
}

a_hopeless_search_ends_soon() {
  expect_search_ends_within 10
}

# They double the squares.
a_hopeless_search_with_the_new_heads_and_sides_ends_soon() {
  expect_search_ends_within 20 'Four Ladies Chain 3/4' 'New Heads Square Thru' 'New Sides Lead Right'
}

for check in \
  the_examples_give_their_report \
  a_bad_command_line_gives_2 \
  a_report_that_is_lost_gives_3 \
  many_sequences_are_checked \
  a_reader_that_stops_early_gets_no_verdict \
  a_long_sequence_is_checked \
  a_dead_end_is_tried_once \
  the_example_list_has_a_get_out_for_nearly_every_ending \
  get_outs_change_nothing_else_in_the_report \
  get_outs_resolve_their_sequences \
  get_outs_that_name_the_new_heads_or_sides_resolve_too \
  a_hopeless_search_ends_soon \
  a_hopeless_search_with_the_new_heads_and_sides_ends_soon
do
  echo "$check"
  mkdir "$check"
  (cd "$check"; "$check")
done
