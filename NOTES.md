# Notes

## Open questions
SPEC.md leaves these open. Each has the answer that the program gives today.

- **Which value does a disputed cell have?** The one that rests on the oldest replacement. So where a replacement clashes with an adjustment, the adjusted value stands and the replacement is the alternative.
- **Is it a dispute if clashing edits come to the same number?** No, so two people who settle a dispute in the same way don't start another.
- **Do adjustments add together if they rest on different replacements of the same number?** No. If ann and bob each set a cell to 50 and add 5, unaware of each other, it's 55 and isn't disputed, so nothing warns that one +5 doesn't show. If bob adds 7 instead, it's "55 or 57". The other choices are to make it 60, or to call it a dispute.
- **What does an adjustment do to a cell that's already disputed?** It moves every alternative, and the cell stays disputed.
- **Can an adjustment that was replaced come back?** Only as part of an alternative, when someone else made a further adjustment on top of it without knowing of the replacement.
- **May old adjustments be folded into one number?** They aren't, so `pieces` can name every edit behind a value. But a few thousand large adjustments on top of each other take minutes and gigabytes (README.md has figures). Folding those that every node has saved would cut that, and `pieces` would no longer list them.

## Rules that must always hold
1. Every cell of a field lies in exactly one piece, and no piece leaves the grid.
2. A cell's value, and whether it's disputed, are what tracking that cell alone would give.
3. My edit is never thrown away by someone who hadn't seen it. Adjustments add together, each of them once, and a replacement that clashes is kept as an alternative.
4. Settling part of a disputed area changes nothing else, so the rest stays disputed.
5. Nodes that have heard of the same edits hold the same pieces, however messages were lost, repeated or reordered.
6. A crash never loses an edit that was made.
7. Neighboring cells with one history share a piece, so the cost follows the edits and not the size of the grid.

## Other rules
- Of two replacements, the older is the one with the lower logical time, which `pieces` prints as in `ann@3`. In a tie, it's the one whose node is listed first.
- Settling is a replacement, so it can clash with an edit that its author hadn't seen.
- `pick` leaves a cell disputed if it has fewer values than the number that was picked.
- Adjusting by 0, or setting a cell to the value that it has, is still an edit and can clash.
- A line that edits, prints or sends at a node that's down is skipped. The output says so, and the exit code is still 0.
- A node saves at each of its own edits, at every fourth tick and at the end of `sync`. A crash loses what it has heard since, even by `send`, until it hears that again.
- A node that crashes by chance restarts after 1 to 5 ticks. One that a script crashes stays down until `restart` or `sync`.
- `restart` does nothing to a node that's up.
- A new `split` takes the place of the last one. `send` ignores splits and faults.
- Numbers in a script have to fit in 64 bits, and their sums are exact beyond that.
- If any ticks have passed, the last line counts the messages and crashes, and says whether the nodes are in step: all up, and having seen the same edits.
- In that line, a message counts as lost if chance or a split stopped every copy of it. One that reaches a node that's down is ignored, and doesn't count as lost.
