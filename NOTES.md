# Notes

## Open questions
- **Who has to dance a call?** The spec says that the checker "finds the groups that can perform each call". A call that leaves some of its dancers with nothing to do is a common slip, so here it's impossible. A caller who means it writes "those who can".
- **Must a sequence end at home?** The spec asks only for partners in order, so any formation will do, in any rotation.
- **Does standing out a call free a hand?** Here it does: "twice running" means in two calls in a row.

## Rules that must always hold
1. After every call, all eight dancers stand on different spots.
2. A call that fits in conflicting ways is reported as ambiguous. The checker never picks one for the caller.
3. Turning the whole square never changes a verdict.
4. Checking stops at a sequence's first impossible call, and not before.
5. A sequence is said to resolve only if every dancer is beside their partner and the couples are in order.
6. A dancer who ends one call with a hand and starts the next with the same hand is reported, and nobody else is.
