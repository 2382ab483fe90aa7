# Reviews

## 2027-01-09, at aa55bec

One bug, in the example library. I found none in the program's code.

### Bug: California Twirl after Star Thru is reported as a hand used twice running

    sequence Twirl
      Heads Star Thru
      Heads California Twirl
      Dosado
      Allemande Left

**The right answer,** with examples/calls.txt, is `Twirl (line 1): resolves`, and exit code 0. Star Thru ends with the boy's right hand in the girl's left, and the same two twirl with that same hold. NOTES.md says "A hand that's still held isn't used again", as the owner ruled, and the library says that it lists "only a hand that's newly taken". It's a common pair of calls.

**The program** exits with 1, and prints:

    Twirl (line 1): resolves, but uses a hand twice running
      line 3, Heads California Twirl: left hand twice running for G1, G3
      line 3, Heads California Twirl: right hand twice running for B1, B3

It does the same when all eight dance the pair from facing lines. It also loses get-outs. For a sequence of just `Heads Star Thru`, a list of `Heads California Twirl`, `Dosado` and `last: Allemande Left` gives `no get-out within 8 calls`, though those three calls are one.

### For the owner to decide

I saw each of these. None breaks a stated rule, but each could hurt a caller.

1. **Heads who take two or more calls to face across again never step back out.** After `Heads Slide Thru` twice, they're left in the middle. `Sides Right and Left Thru` is then impossible, and `New Heads` names nobody. Real dancers would back out to the squared set, and the example library has no call for that.
2. **A hand used twice can go unreported with the example library,** since Step to a Wave lists no hand and a Swing Thru from a wave starts with none. After `Heads Slide Thru`, `Centers Square Thru 3`, both `Swing Thru` and `Touch 1/4` are reported for the right hand, but `Step to a Wave`, `Swing Thru` isn't.
3. **Point-to-point diamonds have no centers or ends.** In `Heads Square Thru`, `Pass the Ocean`, `Centers Hinge`, `Centers Trade`, the last call "names nobody", though the same four have just hinged as the centers.
4. **A search has no limit on time or memory.** I listed every example call, plain and with each of eight words such as Boys or New Heads, which is 461 lines. Finding nothing within the usual 8 calls took 28 s and 850 MB, and with a `last:` call that never fits, 113 s and 3.8 GB. README.md warns of such lists.
5. **`New Head Ladies Chain` is an unknown call** if the library has only "Head Ladies Chain", as NOTES.md says.
6. **Two files of sequences can't be joined with `cat` if the second begins with a byte order mark.** Its first line is taken for an unknown call of the sequence before, so neither of those two is judged. The report says `sequence A: not in the library`, and the mark can't be seen.

### What I tried

- The 15 given cases, which all pass, and README.md's sequence for the new sides.
- The example library's pictures, read against the calls as I know them. I also looked over the formations that a sample of short sequences reach, with and without a dozen more calls such as Fold and Peel Off.
- The new words in odd cases, orders and repeats, with the other words, and outside a squared set.
- 2.5 million random sequences that end with made-up calls, of which 215,000 were danced to the end. Nothing crashed, every square stayed symmetric, and reversing a call's arrangements changed no verdict or diagram.
- 4,000 damaged or cut-short copies of the three example files, with no crash. Also CR LF, a byte order mark, folders, empty files, a library given twice over, closed input and output, the report piped back in, and bad values for `--within`.
- Get-outs from 120 random endings, with the example list and `--within 12`. The slowest took 0.05 s.
- 200,000 sequences, one of 500,000 calls, a line of 2 million words and a library of 100,000 calls. Each took under 3 s.

## 2027-01-09, second review, at c695c4c

One new bug, in making room. It takes a call that the caller has added, and I saw no collision with the example library alone. The California Twirl bug above is still there.

### Bug: a call whose `to` picture is off center is refused as a collision

In Fold, one dancer walks around to face the other, who stays put. README.md says that the two pictures have the same center, so a caller who draws just that pads the `to` picture with dots. Add this to examples/calls.txt:

    call Fold
      from  a^ b^
      to    . av / . b^ / . .
      named a
      mirror

      from  a^ bv
      to    . . / . bv / . a^
      named a
      mirror

Then check:

    sequence Fold
      Heads Lead Right
      Circle to a Line
      Ends Fold
      U-Turn Back
      Allemande Left

**The right answer** is `Fold (line 1): resolves`, and exit code 0. From facing lines, the lines back away to let the ends fold in. Each pair changes shape, and README.md and NOTES.md say that room is made for such a group. NOTES.md also says that dancers who walk onto each other collide, but that can't be meant here: with the pictures `to av / b^` and `to bv / a^`, which have the same shapes and would put two ends on one spot, room is made and the sequence resolves.

**The program** exits with 1, and prints:

    Fold (line 1): stops at an impossible call
      line 4, Ends Fold: impossible: B1, G2, B3, G4 would collide

It also refuses `Centers Fold` from those lines, and `Heads Pass the Ocean`, `Head Boys Fold`. The same definition works from lines facing out, so the caller has no reason to suspect his picture. Leaving out the dots isn't a full way around it, since that moves the dancer who should stay put: `Heads Square Thru`, `Swing Thru`, `Girls Fold` then ends with the pairs level, and not offset.

### For the owner to decide

I saw each of these. None breaks a stated rule, but each could hurt a caller.

1. **Two routes to one formation can leave the outsides on different spots, and change a verdict.** After `Heads Lead Right`, `Circle to a Line`, `Centers Pass the Ocean`, `Centers Trade`, the ends can `Pass Thru`. With `Centers Hinge` twice in place of the trade, they're left a step apart, and it's impossible. Likewise, from diamonds, `Centers Spin the Top` twice leaves the points together, so `Diamond Circulate` is impossible. Real dancers would adjust.
2. **Some everyday choreography is "impossible" with the example library,** because it lacks the picture. That includes `Right and Left Thru` after `Spin the Top`, `Pass Thru` or `Right and Left Grand` from waves, `Heads Spin the Top`, and `Allemande Left` from lines facing out. The report reads just as it does for a real mistake.
3. **`Heads Pass Thru`, `Separate Around One to a Line` is impossible** unless `Heads` is said again, which callers don't do. The report says that no arrangement fits all eight dancers, though they stand just as the picture shows.
4. **A mistyped heading can hide a whole sequence.** `Sequence: B` is taken for a call of the sequence before. If that one has already stopped, B is never checked or mentioned, and only the count at the end shows it.
5. **A number sign in a title starts a comment.** `sequence #7`, first in its file, is reported as `Sequence 1`, which may be the number of another of the caller's sequences.

### What I tried

- Every square within five calls of home, with nearly all the example calls, each plain and for the heads, centers, ends and boys. That's about 8,900 squares in 26 floor plans, which I looked over. No call collided or was ambiguous.
- The same within four calls, with 13 more definitions such as Fold, Tag the Line and Couples Hinge. That's about 6,600 squares, and only an off-center Fold collided.
- A dozen pairs of routes that should end on the same floor plan, such as two hinges and a trade, from each of the 8,900 squares. That found point 1.
- Two dozen well-known figures and openers, and the example library's pictures and hands again. As before, I went by memory of the calls, with no reference to hand.
- Get-outs with the example list from 2,200 endings, many with dancers at right angles and most with no get-out. The slowest took 0.06 s, and all in one file with `--within 12` took 1.2 s and 88 MB.
- Interrupting a slow search at a terminal, where the report up to it had already been shown.
- Files reached through links, broken links and pipes, files given in the wrong order, a report appended to its own input, names that aren't ASCII, odd spaces and terminal escapes.

I didn't go over what README.md calls proved, as the issue asked me not to.
