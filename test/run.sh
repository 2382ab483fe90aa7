#!/bin/sh
# Runs the built program, $PROGRAM, on the examples and on large files.
set -eu
examples=$(dirname "$0")/../examples

# Runs the program, saves what it prints in the files out and err, and checks its exit code.
expect_exit() {
  expected=$1
  shift
  code=0
  "$PROGRAM" "$@" > out 2> err || code=$?
  [ "$code" = "$expected" ] || { echo "$*: expected $expected, but got $code: $(cat err)"; exit 1; }
}

expect_line() {
  grep -qxF -- "$1" out || { echo "expected '$1', but got: $(tail out)"; exit 1; }
}

expect_exit 1 "$examples/calls.txt" "$examples/sequences.txt"
diff "$(dirname "$0")/examples.out" out

expect_exit 2 "$examples/calls.txt" missing
expect_exit 2 --no-such-option

# A report that's lost isn't taken for a verdict.
if [ -w /dev/full ]; then
  code=0
  "$PROGRAM" "$examples/calls.txt" "$examples/sequences.txt" > /dev/full 2> err || code=$?
  [ "$code" = 3 ] || { echo "expected 3 for a full disk, but got $code: $(cat err)"; exit 1; }
fi

# Many sequences.
awk 'BEGIN { for (i = 0; i < 10000; i++)
  print "sequence\nHeads Square Thru\nSwing Thru\nGirls Circulate\nBoys Trade\nBoys Run\nBend the Line\nAllemande Left" }' > many
expect_exit 0 "$examples/calls.txt" < many
expect_line '10,000 sequences checked, 0 with problems'

# A report whose reader stops early gives no verdict.
{ code=0; "$PROGRAM" --steps "$examples/calls.txt" many || code=$?; echo "$code" > piped; } | head -1 > out
[ "$(cat piped)" = 141 ] || { echo "expected 141 for a closed pipe, but got $(cat piped)"; exit 1; }

# One long sequence.
awk 'BEGIN { print "sequence Long"; for (i = 0; i < 100000; i++) print "Heads Right and Left Thru" }' > long
expect_exit 0 "$examples/calls.txt" long
expect_line 'Long (line 1): resolves'

# Each boy fits in 300 ways, and the girls only in threes, so the search has to give up on a dead
# end without trying it again for every combination of the boys.
cp "$examples/calls.txt" crowded
awk 'BEGIN {
  print "call Line Up\nfrom a> b< c> d< / e> f< g> h<\nto a^ f^ e^ b^ gv dv cv hv"
  print "call Crowd\nfrom a^ b^ cv\nto a^ b^ cv\ngirls a b c"
  for (i = 0; i < 300; i++) { gaps = gaps " ."; print "from a^\nto a^" gaps "\nboys a" }
}' >> crowded
printf 'sequence\nHeads Square Thru\nLine Up\nCrowd\n' | expect_exit 1 crowded
expect_line "  line 4, Crowd: impossible: the groups that fit can't all dance at once"

# Get-outs from the example list, for an opener followed by any two of its plain calls.
awk '/^[A-Z]/ { calls[n++] = $0 } END { for (i = 0; i < n; i++) for (j = 0; j < n; j++)
  print "sequence\nHeads Star Thru\nCenters Pass Thru\n" calls[i] "\n" calls[j] }' \
  "$examples/get-outs.txt" > lost
expect_exit 1 "$examples/calls.txt" lost
mv out plain
expect_exit 1 "$examples/calls.txt" lost --get-out "$examples/get-outs.txt"
offered=$(grep -c '^  get-out' out)

# Each gets one, except for two that leave the centers in single file, where few of the list's calls
# fit.
awk 'NR == FNR { lines[FNR] = $0; next }
  /^Sequence/ { at = $4 + 0 }
  /^  no get-out/ { print lines[at + 3] ", " lines[at + 4] }' lost out > stuck
printf 'Veer Left, Centers Pass Thru\nBoys Run, Centers Pass Thru\n' | diff - stuck
[ $(($(grep -c 'get-out 1:' out) + 2)) = "$(grep -c "doesn't resolve" out)" ] || { echo "one has none"; exit 1; }

# They're all that's added to the report.
sed -e '/^  get-out /,/^$/d' -e '/^  no get-out /,/^$/d' out | diff plain -

# Each one resolves its sequence, and no call of it, from the fifth on, uses a hand twice running.
awk 'NR == FNR { lines[FNR] = $0; next }
  /^Sequence/ { at = $4 + 0 }
  /^  get-out/ { for (i = 0; i < 5; i++) print lines[at + i] }
  /^    [A-Z]/' lost out > found
expect_exit 1 "$examples/calls.txt" found
[ "$(grep -c '): resolves' out)" = "$offered" ] || { echo "not all $offered resolve"; exit 1; }
awk '/^Sequence/ { at = $4 + 0 } /^  line/ && $2 + 0 > at + 4 { print; exit 1 }' out

# The longest search with that list: its finishing call names nobody, so every square is tried.
{ grep -v '^last:' "$examples/get-outs.txt"; echo 'last: Boys Girls Trade'; } > hopeless
started=$(date +%s)
printf 'sequence\nHeads Square Thru\n' | expect_exit 1 "$examples/calls.txt" --get-out hopeless --within 12
expect_line '  no get-out within 12 calls'
[ $(($(date +%s) - started)) -le 10 ] || { echo "the search took over 10 seconds"; exit 1; }

# The same with the new heads and sides, which double the squares.
printf 'Four Ladies Chain 3/4\nNew Heads Square Thru\nNew Sides Lead Right\n' >> hopeless
started=$(date +%s)
printf 'sequence\nHeads Square Thru\n' | expect_exit 1 "$examples/calls.txt" --get-out hopeless --within 12
expect_line '  no get-out within 12 calls'
[ $(($(date +%s) - started)) -le 20 ] || { echo "the search took over 20 seconds"; exit 1; }

# Get-outs that have to name the new heads or sides resolve their sequences too.
grep -vE '^(Heads|Sides) ' "$examples/get-outs.txt" > new_list
printf 'New Heads Square Thru\nNew Sides Square Thru\n' >> new_list
awk '/^[A-Z]/ { calls[n++] = $0 } END { for (i = 0; i < n; i++) for (j = 0; j < n; j++)
  print "sequence\nHeads Square Thru\n" calls[i] "\n" calls[j] "\nAllemande Left\nHead Ladies Chain" }' \
  new_list > lost
expect_exit 1 "$examples/calls.txt" lost --get-out new_list
offered=$(grep -c '^  get-out' out)
grep -q '^    New Heads' out && grep -q '^    New Sides' out || { echo "one is never used"; exit 1; }
awk 'NR == FNR { lines[FNR] = $0; next }
  /^Sequence/ { at = $4 + 0 }
  /^  get-out/ { for (i = 0; i < 6; i++) print lines[at + i] }
  /^    [A-Z]/' lost out > found
expect_exit 1 "$examples/calls.txt" found
[ "$(grep -c '): resolves' out)" = "$offered" ] || { echo "not all $offered resolve"; exit 1; }
