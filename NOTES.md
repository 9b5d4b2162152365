# Notes

## Open questions
None.

## Rules that must always hold
1. Every cell of a field lies in exactly one piece, and no piece leaves the grid.
2. A cell's value, and whether it's disputed, are what tracking that cell alone, from its own first number, would give.
3. An edit is never lost in a crash, or thrown away by someone who hadn't seen it. Adjustments add together, each of them once, and a replacement that clashes is kept as an alternative.
4. Settling part of a disputed area changes nothing else, so the rest stays disputed.
5. Nodes that have heard of the same edits hold the same pieces, however messages were lost, repeated or reordered.
6. Neighboring cells with one history share a piece, so the cost follows the edits and not the size of the grid. However rough a map is, it's one piece while it's untouched, or adjusted all over.
7. An edit followed at once by its undo leaves every value, dispute and piece as it was, and an undo that's skipped changes nothing.
8. A map is written only if its writer sees no dispute in it, and every edit and undo before it in the script was carried out. It reads back as exactly the writer's values.
9. A file is replaced whole or not at all.
10. A file's name is used exactly as the script gives it, or the script is refused.

## Other rules

### Values and disputes
- A disputed cell has the value that rests on the oldest replacement. So where a replacement clashes with an adjustment, the adjusted value stands and the replacement is the alternative. The older of two has the lower logical time, or in a tie, the node that's listed first.
- An adjustment only starts or ends a dispute by moving a value off or onto a hole's number.
- An adjustment that was replaced comes back only as part of an alternative, when someone else made a further adjustment on top of it without knowing of the replacement.
- Settling a cell, adjusting it by 0 and setting it to the value that it has are all edits, so each can clash with one that its author hadn't seen.
- Numbers in a script have to fit in 64 bits, and their sums are exact beyond that.
- A picked plain number is a hole if it's the `NODATA_value`, and a picked `map+5` is one just where the map has one.

### Undo and skipped lines
- A line that edits, undoes, prints or sends at a node that's down is skipped. The output says so.
- After a skipped edit or undo, a `write` with a value beyond 64 bits is skipped like any other, and doesn't stop the run.
- A sent edit doesn't become undoable again if its receiver crashes. Hearing from others doesn't stop an undo, and nor does sending a `settle` or `pick` that changed no cell.
- Other nodes still hear of an undone edit's logical time, as they do of a `settle` that changed no cell. Until then the nodes aren't in step, and afterward their edits come later than it.

### Crashes and the network
- `send` doesn't make its receiver save, so a crash can lose what it brought, until the node hears that again.
- A node that crashes by chance restarts after 1 to 5 ticks. One that a script crashes stays down until `restart` or `sync`, and `restart` does nothing to a node that's up.
- A new `split` takes the place of the last one. `send` ignores splits and faults.
- The summary line says whether the nodes are in step: all up, and having seen the same edits. A message counts as lost if chance or a split stopped every copy of it. One that reaches a node that's down is ignored, and doesn't count as lost.

### Files
- A map's header ends at the first line that doesn't begin with a letter. Blank lines and a byte-order mark are dropped. A keyword may be repeated, but `ncols`, `nrows` and `NODATA_value` have to give the same number each time.
- A script's own mistakes are reported before any map is read, and then the first map that's bad or unreadable.
- After `from`, `-` is just a file's name.
