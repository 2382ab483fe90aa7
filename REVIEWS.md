# Reviews

## 2027-01-09, at aa55bec

One bug, in the example library. I found none in the program's code.

### Bug: California Twirl after Star Thru is reported as a hand used twice running

    sequence Twirl
      Heads Star Thru
      Heads California Twirl
      Dosado
      Allemande Left

**The right answer,** with examples/calls.txt, is `Twirl (line 1): resolves`, and exit code 0. Star Thru ends with the boy's right hand in the girl's left, and the same two twirl with that same hold. NOTES.md says "A hand that's still held isn't used again", as the owner ruled, and the library says that it lists "only a hand that's newly taken". It's a common pair of calls.

**The program** exits with 1, and prints:

    Twirl (line 1): resolves, but uses a hand twice running
      line 3, Heads California Twirl: left hand twice running for G1, G3
      line 3, Heads California Twirl: right hand twice running for B1, B3

It does the same when all eight dance the pair from facing lines. It also loses get-outs. For a sequence of just `Heads Star Thru`, a list of `Heads California Twirl`, `Dosado` and `last: Allemande Left` gives `no get-out within 8 calls`, though those three calls are one.

### For the owner to decide

I saw each of these. None breaks a stated rule, but each could hurt a caller.

1. **Heads who take two or more calls to face across again never step back out.** After `Heads Slide Thru` twice, they're left in the middle. `Sides Right and Left Thru` is then impossible, and `New Heads` names nobody. Real dancers would back out to the squared set, and the example library has no call for that.
2. **A hand used twice can go unreported with the example library,** since Step to a Wave lists no hand and a Swing Thru from a wave starts with none. After `Heads Slide Thru`, `Centers Square Thru 3`, both `Swing Thru` and `Touch 1/4` are reported for the right hand, but `Step to a Wave`, `Swing Thru` isn't.
3. **Point-to-point diamonds have no centers or ends.** In `Heads Square Thru`, `Pass the Ocean`, `Centers Hinge`, `Centers Trade`, the last call "names nobody", though the same four have just hinged as the centers.
4. **A search has no limit on time or memory.** I listed every example call, plain and with each of eight words such as Boys or New Heads, which is 461 lines. Finding nothing within the usual 8 calls took 28 s and 850 MB, and with a `last:` call that never fits, 113 s and 3.8 GB. README.md warns of such lists.
5. **`New Head Ladies Chain` is an unknown call** if the library has only "Head Ladies Chain", as NOTES.md says.
6. **Two files of sequences can't be joined with `cat` if the second begins with a byte order mark.** Its first line is taken for an unknown call of the sequence before, so neither of those two is judged. The report says `sequence A: not in the library`, and the mark can't be seen.

### What I tried

- The 15 given cases, which all pass, and README.md's sequence for the new sides.
- The example library's pictures, read against the calls as I know them. I also looked over the formations that a sample of short sequences reach, with and without a dozen more calls such as Fold and Peel Off.
- The new words in odd cases, orders and repeats, with the other words, and outside a squared set.
- 2.5 million random sequences that end with made-up calls, of which 215,000 were danced to the end. Nothing crashed, every square stayed symmetric, and reversing a call's arrangements changed no verdict or diagram.
- 4,000 damaged or cut-short copies of the three example files, with no crash. Also CR LF, a byte order mark, folders, empty files, a library given twice over, closed input and output, the report piped back in, and bad values for `--within`.
- Get-outs from 120 random endings, with the example list and `--within 12`. The slowest took 0.05 s.
- 200,000 sequences, one of 500,000 calls, a line of 2 million words and a library of 100,000 calls. Each took under 3 s.
