# Notes

## Rules that must always hold
1. After every call, all eight dancers stand on different spots.
2. A call that fits in conflicting ways is reported as ambiguous. The checker never picks one for the caller.
3. Turning the whole square never changes a verdict. The head positions turn with it, since they're where couples 1 and 3 started.
4. Checking stops at a sequence's first impossible call, and not before.
5. A sequence is said to resolve only if every dancer is beside their partner and the couples are in order.
6. A dancer who ends one call with a hand and starts the next with the same hand is reported, and nobody else is.
7. Any get-out that's printed, added to the end of its sequence, makes it resolve with no new problem.
8. The list allows no shorter get-out than those printed, and "no get-out" is said only when there's none within the limit.
9. Asking for get-outs changes nothing else in the report, nor the exit code.
10. In a squared set, a call for the new heads is for exactly the dancers at the head positions, and one for the new sides is for exactly the others.
11. A group that changes shape around a dancer who stays put gets its room wherever a centered picture would.

## Other rules that a caller would notice
These are the ones that neither SPEC.md nor README.md gives.

### Calls
- Two ways conflict if they end with any dancer on another spot, facing another way, or having started or ended with another hand. That's judged before anyone steps back out of the middle. A way that collides still counts as a way. A group that would leave other dancers stranded doesn't.
- With "those who can", everyone who is in a group that fits has to dance, and if nobody can, the call is impossible.
- The centers are the box or the line of four in the middle, or in a line of eight, the middle two of each half. The ends are the other four. Where there's no such shape, as in a squared set, a call for either is impossible.
- These are understood too: head, side, men, gents, ladies, women, center, centre, centres, end, outsides, all, everyone and everybody. A name in the library wins over such a word, so "Head Ladies Chain" is "Ladies Chain" for the heads.
- `New` goes only right before heads, head, sides or side, in a sequence or a get-out list. Before any other word it makes an unknown call, as does saying `New Heads` twice, unless the library has that name. It takes the next word with it, so "New Head Ladies Chain" needs "Ladies Chain" in the library, and "Head Ladies Chain" won't do.
- A hand is used twice running only between two calls in a row, and never within one, so standing out a call frees it. It doesn't stop the checking, and a sequence that then doesn't resolve still gets a get-out. One that stops at a call gets none.

### Making room and closing up
- Only a group that changes shape gets room, and it uses any free floor between it and the middle first. Its room is shared between its two sides. If somebody would then collide, each group that changes shape around a dancer who stays put, or turns on the spot, gets room for as far as it reaches. So facing lines back away for Ends Fold, and pairs that fold from waves stay offset. If somebody would still collide, those groups are centered where they started.
- Dancers who keep their shape don't adjust. If they walk onto others, even by half a step, they collide, though only where they end is checked, and not their paths. And the outsides of a quarter tag who turn to face along the wave aren't the points of diamonds, which stand a step apart.
- A group that gets narrower gives back the floor that it left, even if others stand in the same rows or files. Dancers come in by half steps, as long as nobody collides, no group is bent, and no two who stand out draw level. Then every wholly empty row or column closes up, so a `from` picture that needs one between dancers never fits.

### Files
- A line that starts with the word "sequence" always starts a new sequence, even if the library has a call of that name.
- A mistake in any file, including a sequence with no calls or a file with no sequences, is reported with its line, and then nothing is checked. Files have to be UTF-8. Only the first mistake is reported, looking at the library, then the sequences, then the get-out list.
- The mistakes in a get-out list are a call that isn't in the library, `last:` alone, a line that repeats an earlier one apart from case and spacing, a call that starts with "sequence", and having no calls, which is reported at line 1. They count even if no sequence needs a get-out. `last:` has to be a word by itself, so `last:Promenade` is a call that isn't in the library. Two names for one call aren't a repeat, so a list that has both may get the same get-out under each name.

### The example library
- A hand that's still held isn't used again. So a call from a wave starts with no hand, and may follow Touch 1/4 or Step to a Wave, which take the right hand. California Twirl starts with none too, but it ends with the couple's hands, so a Star Thru after it is reported.
- Pass Thru, Turn Thru, Right and Left Thru, Swing Thru and Spin the Top end alike from facing couples and from the right-hand wave that those step to. Only Swing Thru starts from a left-hand wave too. No other call for facing dancers starts from a wave.
- Right and Left Grand also starts from parallel right-hand waves with the boys in the middle, and each boy ends beside the girl whose right hand he held. Allemande Left also starts from lines facing out where boys and girls alternate around the square, and each boy ends beside the next girl counterclockwise. Both end in a squared set, with the boys in the same order.
- Separate Around One to a Line ends alike whether or not the four who face out are named. Naming the other four is impossible.
