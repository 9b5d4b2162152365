# Reviews

## 2027-01-08, at c4f3cc8
Two bugs, neither of them in the rules for merging or undoing.

### What I tried
- 20,000 random scripts against a model of my own that keeps a full log for each cell. They had up to four nodes, maps with holes and many ties, every kind of edit, `undo`, `send`, `crash` and `restart`, but no `run` or `sync`. Every line of `show`, `pieces` and `write`, every skipped line and every exit code matched.
- Writing through links, to a pipe and onto a folder. Empty and oddly spelled maps, CRLF, a byte-order mark, the 64-bit limits, and piping the program into itself.
- Undo and `sync` on a 43200x21600 grid cut into rows, columns and up to 360,000 pieces. Disputes over the whole of a 9-million-cell map, long runs with crashes, and hundreds of nodes.

### Bugs
**1. A file's name that isn't UTF-8 is changed without warning, so one written map can replace another.** This script is in Latin-1, and names `höhe.asc` and `hähe.asc`:

    printf 'grid 1x1\nnodes ann\nfield a 1\nfield b 2\nann: write a h\366he.asc\nann: write b h\344he.asc\n' | tmp/main run -

It should write the two files that it names, or be refused as a mistake. It prints `wrote` twice and exits with 0, but neither file exists. There's just one, with U+FFFD in its name, and it holds field b. Field a's map is lost. Two Chinese names in GBK (`\270\337.asc` and `\272\376.asc`) collide in the same way.

**2. Crashes after large edits make a run take minutes, where seconds would do.**

    awk 'BEGIN {
      print "grid 43200x21600\nnodes ann bob cy\nfield h 100"
      for (i = 0; i < 10010; i++) print "ann: set h " i * 7919 % 42000 "," i * i % 20999, "250x250 1"
      for (i = 0; i < 60; i++) print "ann: add h 0,0 43200x21600 1"
      print "faults crash=5\nrun 1000\nsync"
    }' | tmp/main run -

That took 128 seconds. It should take about 9, as it does with more work: 65 adjustments in place of the 60, and the same ticks, messages and 125 crashes. With no crashes it takes 3, so this isn't the cost of deep overlaps that README.md gives.

Three edits are enough on a map. On a 4320x2160 map of random numbers from 1 to 16, ann adds 1 to every cell, bob sets every cell to 5 and sends that to ann, and ann picks value 1 everywhere. Followed by `faults crash=5`, `run 1000`, `sync` and a `write`, that took 202 seconds, against 7 with no crashes.

### For the owner to decide
README.md or NOTES.md allows each of these, but they could hurt a user.

- **An undo that comes too late doesn't stop a `write`, or change the exit code.** With `field h from t.asc`, the lines `ann: set h 0,0 2x1 0`, `ann: send bob`, `ann: undo` and `ann: write h t.asc` flatten the source map and exit with 0. The skipped line doesn't say that the edit had been sent. `run 2` in place of the `send` also stops the undo, before bob has the edit. The ticket names no such exception.
- **An undone edit can change which value someone else's `pick` keeps.** With `nodes ann bob cy`, the lines `ann: send bob`, `bob: set h 0,0 1x1 20`, `cy: set h 0,0 1x1 30`, `cy: send bob` and `bob: pick h 0,0 1x1 1` leave 20. Put `ann: set h 0,0 1x1 9` and `ann: undo` first, and they leave 30, since bob hears of the undone edit's logical time.
- **What `write h -` prints can't be read back if any tick has passed.** After `sync`, the line that counts messages follows the map on standard output. So `> out.asc` gives a file that's refused, with "there are more numbers than the grid has cells".
- **A `#` inside a file's name starts a comment.** `ann: write h out#2.asc` replaces the file `out`.
- **A map that's cut short inside its last number is read as whole.** A last row of `10 12`, with no newline, is accepted, though it may have been `10 1234`.
- **A header with `NODATA -9999`, and not `NODATA_value`, has no holes.** An adjustment moves its sea to -9998 without warning.
- **Hundreds of clashing nodes are costly.** On a 100x100 grid where each node makes one overlapping `set`, `sync` took 0.3 seconds for 100 nodes and 6 for 200. I stopped 500 at 100 seconds and 5 GB.

## 2027-01-08, second review, at 25d5c18
One more bug, of speed. I found no wrong value or dispute. The code hasn't changed since the review above, so its two bugs are still open.

### What I tried
- 10,000 random scripts on the simulated network, against a model of my own that keeps a full log for each cell. They had up to six nodes, maps with holes and ties, every kind of edit, 45,000 undos, splits, crashes, and messages that were lost, repeated or up to 40 ticks late. Every value and dispute matched, and `sync` brought every edit to every node. The model took from the program which edits a node had heard of, and which lines were skipped.
- A `write` that's killed by a signal, that meets a full disk or a limit on size, or that runs beside another of the same file. Maps read through a link or a pipe, and names such as `./-`, `link/../x`, one with a NUL and one of 255 bytes.
- `random` at the limits of its options, and with up to 40 nodes or 20,000 edits.
- Slopes, discs and coasts drawn in columns, very wide and very tall maps, 5,000 fields, long delays, and thousands of edits of one area.

### Bugs
**1. After a long slope is drawn a column at a time, one `show`, `write` or `set` takes minutes.** This script floods a triangle, with one node and no overlaps, disputes or crashes:

    awk 'BEGIN {
      print "grid 10800x5400\nnodes ann\nfield h 100"
      for (x = 0; x < 10800; x++) print "ann: set h " x ",0 1x" 5400 - int(x / 2), 0
      print "ann: show h"
    }' | tmp/main run -

That took 249 seconds, of which the edits took 0.1. It should take under a second, since the same edits in reverse order print the same bytes in 0.2. With `ann: write h -` in place of the `show`, it's 246 seconds against 1.

The reverse order isn't safe either. There `ann: set h 0,0 10800x5400 1` in place of the `show` took 360 seconds, against 0.4 in the order above. On a 4320x2160 grid the `show` takes 12 seconds, so the time grows about as the cube of the width. Discs and ragged coasts of 10,800 columns took at most 2.2 seconds.

### For the owner to decide
- **Edits can be missing from a written map, with exit code 0.** An edit at a node that has crashed by chance is skipped, and never tried again. The lines `faults crash=100`, `run 1`, `ann: set h 0,0 1x1 5`, `sync` and `ann: write h -` write the map without the 5. Only the `skipped line` says so.
- **Two people who settle a dispute the same way can lose an adjustment.** Where both see `50 or 60`, ann and bob each pick 1 and add 5. After `sync` the cell is 55 and isn't disputed, though the spec says that concurrent adjustments add together. The owner allowed this for equal replacements, and `pick` makes those likely.
- **A replacement that its own author has replaced stays in a dispute, and such values pile up.** Repeat `ann: add h 0,0 5x5 1`, `bob: set h 0,0 5x5 1` and `run 1` ten times on a field of 100, and `sync`. The cells are `110 or 8 or 7 or 6 or 5 or 4 or 3 or 2 or 1`. With a third node that adjusts too, 2,000 rounds took 92 seconds and 2.4 GB. README.md gives the cost of deep overlaps only where there's no replacement.
- **A `write` replaces a source map that has changed since it was read.** Two runs at once each corrected a different cell of one file, and wrote it back. Both exited with 0, and one correction was lost.
- **Printing to a full disk exits with 101,** which is Stet's code for lost output, and isn't in README.md. `ann: show h` with `> /dev/full` does that, and a later `write` still replaces its file. `ann: write h -` exits with 2 there.
