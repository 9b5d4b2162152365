# gridpatch

Several people correct the same large gridded fields, such as terrain height and land cover, on separate machines. An edit sets or adjusts a rectangle. Each node keeps a field as rectangular pieces whose cells share one edit history, so it finds exactly which cells are disputed without keeping a version for every cell. This command runs such nodes on a simulated network that loses, repeats and reorders messages, and crashes them.

    stet build
    tmp/main run examples/ridge.txt      # run a script, or - for standard input
    tmp/main random --seed 7 --nodes 4   # make up a script and run it
    tmp/main random --seed 7 --script    # print a made-up script
    tmp/main random --help               # sizes and fault rates

The same script and `--seed` always give the same run. The first example's output begins:

    height at bob, 0,0 10x5: 6 of 50 cells disputed
      120  120  120  120  120  120  100  100  100  100
      120  120  120  125  125  125  105  105  100  100
      120  120  120  125  125  125* 105* 105*  80   80
      100  100  100  105  105  105* 105* 105*  80   80
      100  100  100  100  100   80   80   80   80   80
      disputed 5,2 1x1: 125 or 80
      disputed 6,2 2x1: 105 or 80
      disputed 5,3 3x1: 105 or 80

It exits with 1 for a mistake in a script or a map, and nothing is then run. It exits with 2 for a wrong option or a file that can't be read or written, and with 3 if it ran to the end but skipped a `write`.

## From file to file
Maps are Esri ASCII grids, such as examples/coast.asc:

    ncols 4
    nrows 3
    xllcorner 10.5
    yllcorner -3.25
    cellsize 0.25
    NODATA_value -9999
    -9999 20 30 40
    -9999 75 70 90
    -9999 -9999 5 6

In examples/coast.txt, two people correct it, settle their differences and write it out:

    grid 4x3
    nodes ann bob
    field height from examples/coast.asc

    ann: add height 0,0 4x2 5            # The sea stays as it is.
    bob: set height 1,1 3x1 80           # One of these cells started at 75, so there the two agree.
    ann: send bob
    bob: show height
    bob: pick height 0,0 4x3 1           # Each disputed cell gets its own adjusted number.
    bob: write height tmp/corrected.asc

`tmp/main run examples/coast.txt` prints:

    height at bob, 0,0 4x3: 2 of 12 cells disputed
      -9999     25     35     45
      -9999     80     75*    95*
      -9999  -9999      5      6
      disputed 2,1 2x1: map+5 or 80
    height at bob: wrote tmp/corrected.asc

And tmp/corrected.asc then has:

    ncols 4
    nrows 3
    xllcorner 10.5
    yllcorner -3.25
    cellsize 0.25
    NODATA_value -9999
    -9999 25 35 45
    -9999 80 75 95
    -9999 -9999 5 6

- **Reading.** Each header line is a keyword, in any case, and one value. `ncols` and `nrows` have to match the grid, `NODATA_value` is optional, and the rest are only carried along. Then comes a 64-bit whole number for each cell, top row first. Paths are relative to the working folder, and maps are read once, before anything runs.
- **Holes.** Adjustments don't move a cell that has the `NODATA_value` in the map, or was replaced by that number, though they can still clash there. Any other replacement fills the hole.
- **Reports.** Drawn cells show numbers. In a rectangle's line, a value that comes from the map reads `map`, `map+5` or `map-5`, and it keeps that form when it's picked. Where alternatives come to the same number, the oldest gives the form.
- **Writing.** A `write` is skipped if its node is down or sees any disputed cell in the field. A value beyond 64 bits couldn't be read back, so it stops the run, as a file that can't be written does. A file is replaced whole or not at all, and may be the one that was read. A field without a map gets a header with its corner at 0,0 and a `cellsize` of 1.
- **After a skipped edit.** Once a `set`, `add`, `settle`, `pick` or `undo` has been skipped, at any node and in any field, every later `write` is skipped too, even to `-`. It names the first such line, as in `skipped line 7: line 6 was skipped, so the map may be wrong`, unless its node is down or sees a dispute, which it then says instead. No other skipped line stops a `write`, and nor does a `settle` or `pick` that changed no cell.

Two things to beware of:
- **A script can replace any file that its user can,** since a path may be absolute or use `..`. Read someone else's script before you run it.
- **A value that's adjusted onto the `NODATA_value` reads back as a hole** once it's written, though it isn't one in the run that wrote it.

## Scripts
A script begins with its grid, its nodes, and one or more fields with the value or the map that their cells start from. `#` starts a comment, which may have any bytes. A file's name has to be UTF-8, with no U+FFFD, the mark of a name that's already damaged. Any other is a mistake in the script.

    grid 10x5
    nodes ann bob cy
    field height 100
    field cover from cover.asc

An AREA is written `3,1 5x2`: the column and row of its top left cell, counted from 0, and then its width and height.

| Line | What it does |
|-|-|
| `ann: set FIELD AREA N` | Replaces each cell's value. If that clashes with an edit that ann hadn't seen, the cell is disputed. |
| `ann: add FIELD AREA N` | Adjusts each cell's value. Concurrent adjustments add together. |
| `ann: settle FIELD AREA N` | Sets just the cells that ann sees as disputed. |
| `ann: pick FIELD AREA N` | Settles each disputed cell on the Nth of its own values, as `show` lists them. |
| `ann: undo` | Takes back ann's latest `set`, `add`, `settle` or `pick`, in whichever field, unless it has been sent. |
| `ann: show FIELD [AREA]` | Prints values and disputed rectangles. Up to 40x40 cells are drawn, and more are listed as rectangles. |
| `ann: pieces FIELD [AREA]` | Prints each piece, with the edits behind its values. |
| `ann: write FIELD FILE` | Writes the whole field as ann has it, or prints it for `-`. That isn't an edit or a node's save. |
| `ann: send bob` | Gives bob all that ann knows, at once. |
| `ann: crash`, `ann: restart` | Stops a node, and starts it from what it had saved. |
| `faults loss=30 repeat=20 delay=3 crash=5` | Sets the percentages of messages lost and repeated, the most ticks that one is late by, and each node's percent chance of crashing in a tick. Any that's left out is 0. |
| `split ann bob`, `heal` | Cuts these nodes off from the rest, and joins them again. |
| `run TICKS` | Lets the nodes talk over the network. |
| `sync` | Restarts any node that's down, heals the network, and runs without faults until all have saved every edit. |

### Undo
After `ann: undo`, it's as if the edit had never been made. Its cells have their numbers, holes and disputes back, along with whatever ann has heard from others since. Its logical time isn't used again, and a file that was written stays as it is. An undo lasts through a crash.

It goes back one step, and there's no redo. A `settle` or `pick` that changed no cell still counts as that step. The line is skipped, with `ann has no edit that can be undone`, if ann has made no edit, has undone her latest, or has crashed since making it.

**It's also skipped once ann has sent the cells that the edit changed,** by `send`, by `sync` or in answer to a peer during `run`. The other node would keep the edit, and the two would never agree. That holds even if the message is lost, since ann can't tell.

## How it works
- **A cell** (src/history.stet, src/pooling.stet) keeps its latest edits, each with what the cell held for its author. Merging drops one only if the other side has seen it and moved on.
- **A field** (src/tiling.stet) is cut along each edit's edges, and neighbors with equal histories are rejoined.
- **A map** (src/raster.stet, src/source.stet, src/export.stet) is shared by all the nodes, and never changes. A piece says only `map+5` (src/form.stet), and each cell's number is looked up to show, settle or write it.
- **A node** (src/replica.stet, src/node.stet) sends its version vector to one peer in each tick, and gets back a patch of the pieces that are news to it. It saves an edit before anyone can hear of it, and refuses a patch that builds on something it lost in a crash.
- **An undo** (src/replica.stet, src/node.stet) lays back the pieces that the edit replaced. Until then the node merges each patch into those too, so they're always what it would have without the edit.
- **The simulation** is in src/network.stet and src/cluster.stet. A node's storage is simulated too, and a save is all or nothing. A restart replays what was saved since the last checkpoint, and makes a new one. If the node had nothing unsaved, that's proved to give the pieces that it had, so the simulation just keeps them. Only `write` writes a file.

Cost follows the pieces and not the cells. On a 43200x21600 grid with three nodes, 10,000 random edits of up to 500x500 took about 5 seconds and 35 MB. A piece lists every adjustment since it was last replaced, so deep overlaps cost more: 1,000 adjustments of up to 10000x10000, with no replacement and one in each tick, took 27 seconds and 0.7 GB, and 2,000 took 4 minutes and 5 GB. Each edit also looks through all of its field's pieces, so 100,000 small edits, with no ticks between them, took 30 seconds. Every node has its own pieces in memory, and there's no limit on the number of nodes or edits but that.

A rough 4320x2160 terrain map, with three nodes and 1,000 edits of 100 to 200 cells a side, was read, synced, settled and written in under a second and 110 MB. Settling has to cut around each cell where the clashing values happen to agree, so it costs more on a map with few different numbers. The same job took 2.5 seconds and 0.3 GB on 16 scattered kinds of land cover, and about 20 seconds and 1.6 GB on a checkerboard where every other cell agreed.

An undo costs about as much as its edit. After 15,000 edits on a 43200x21600 grid, flattening all of it and undoing that took under half a second.

A slope of 10,800 columns, drawn in any order, was shown, written or replaced in about a second or less. Laying many rows across many columns costs more, since each row cuts each column. With that whole slope disputed, undoing its `settle` took 5 seconds, and on a map the `settle` itself took a minute. Sending it to a node that still has the columns is slow in the same way.

Crashes add little. After three edits of a whole 4320x2160 land-cover map, 1,000 ticks and a `sync`, a run had taken about 8 seconds, with no crashes or with 120.

## What's proved
These rules of the nodes hold for all inputs, unless the program panics or never ends. That a script's lines and the simulator drive the nodes correctly is only tested.

An *adjustment* is an `add`. A *replacement* is a field's first value, a `set`, or a `settle` or `pick` that changed the cell. An *alternative* is a replacement with the adjustments made on top of it. An edit *knew of* another if its author had seen that one, and a cell's *history* is its latest edits, which no other knew of.

**Pieces and patches**
- A field's pieces always cover its grid exactly once, and nothing outside it.
- An edit changes each cell of its area as it would change that cell alone, and changes no other cell. A patch that's merged does the same for its cells, and one that's refused changes nothing.
- A patch holds just the cells with a latest edit that the peer hasn't seen, each of them once. After merging it, a node has seen just what it or the sender had, so a repeat changes nothing.
- The rectangles that reports are written from cover their window exactly once, and give each cell its own values.

**One cell**
- A cell has an alternative for each replacement that its latest edits rest on, with the adjustments that they made to it. Its values are what those come to, oldest first and without repeats. It's disputed just when two of them differ.
- An adjustment moves each of a cell's values by its amount, except that one which rests on a hole stays. Two concurrent adjustments of the same history move them by their sum.
- Settling leaves each disputed cell of its area with just the chosen value, unless `pick` names one that the cell lacks, and changes no other cell. So the rest of a disputed area stays disputed. A picked value keeps its form, such as `map+5`.
- Merging keeps a latest edit unless the other node has seen it and moved on, drops it if so, and makes none up. Two nodes that merge each other's cell get the same history, and a node that still has a dispute can't bring it back, except by an edit that clashes with the settling.

**Writing**
- A field with a disputed cell is refused. The rectangles that a file is written from cover the grid exactly once, and give each cell the writer's value. Turning them into text is only tested.
- No map is written or printed once an edit or undo has found its node down, or an undo has found nothing to take back. This holds of the whole program, which changes files in no other way.

**Undo**
- An edit followed at once by its undo leaves each cell with the history that it had, and so the same values and disputes. That a script's `undo` isn't skipped then is only tested.
- An undo that's skipped changes nothing. There's nothing to undo straight after an undo, or a restart from a crash.

**Crashes**
- A node saves at each of its own edits and undos and at every fourth tick, and restarts exactly as it last saved. No tick, crash, restart or `sync` makes it forget an edit that it has saved. A crash does lose what it has heard since, and below that no longer counts as seen.
- A restart that replays any saved edit, undo or patch leaves none to be replayed again.
- Old patches don't pile up. A node keeps at most 64 saved ones and 64 unsaved ones, and neither set has more pieces than the fields that it leads to. That limits pieces, and not bytes, and leaves out the pieces that it keeps for an undo.

**Whole runs.** These hold of every cell, for any number of nodes that edit, undo, save and crash in any order, while patches are lost, repeated, reordered or given to the wrong node.
- No name such as `ann@2` is used for two edits, even if one was undone, and nobody hears of an edit that its author could lose.
- While an edit of the cell can be undone, no other node or patch has it. Once it's undone, the rules below hold as if it had never been made, whatever its author heard in between. But its logical time still counts, so it can change the order of a later dispute's values, and with it what `pick` chooses.
- Nodes that have seen the same edits have the same history of the cell, and so the same values and disputes.
- Once a node has seen a replacement, it's among the values until the node sees another that knew of it. Each adjustment that knew of it, and that the node has seen, is added to it once, unless it's a hole, and no other is.
- That's the only value if every other edit that the node has seen was known to the replacement's author, or is an adjustment that knew of it.
- Once a node has seen an adjustment, it's part of an alternative until the node sees a replacement that knew of it. No alternative has it twice.

The whole-run proofs are in src/any_run.stet, which drives the real nodes and isn't part of the built program.

## What's only tested
- Exactly which other values a disputed cell has after a whole run, where they rest on a replacement that has itself been replaced. Every cell's values are compared with a model that keeps a full log for each cell, while messages are lost, repeated and reordered, and nodes crash.
- That nodes which agree on every cell also cut the field into the same rectangles, and that no two pieces which could join are left apart.
- That an undo leaves the field cut into the same rectangles as before the edit.
- That an undo is skipped only for the reasons given above. Runs with undos are compared with the same model, which deletes the edit from its logs.
- That a map which is untouched, or adjusted all over, is one piece.
- That a file's name is used exactly as the script gives it, or the script is refused.
- Reading maps, and finding a cell's number in one.
- That a field is written whenever it has no dispute, fits in 64 bits and follows no skipped edit or undo, that the file reads back as the writer's values, and that it's replaced whole or not at all.
- That every edit reaches every node in the end, and that rejoining and `sync` come to an end.
- How long anything takes.
- Reading scripts, the simulated network, when nodes crash and restart, the counts of messages, and the text of reports, including which cells they mark as disputed.

At run time, a restart checks that each patch that it replays merges again.
