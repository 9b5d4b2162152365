# gridpatch

Weather model developers correct maps of terrain height and land cover by hand, on separate machines. gridpatch merges their corrections. Where two people raise or lower the same ground, the changes add together. Where one replaces a value that another has changed, it keeps both and shows exactly which cells are in dispute, so that someone can settle them before the map is written.

It's one command on one machine. You give it a script that says who edits what and when they talk, and it simulates their machines, on a network that can lose, repeat and reorder messages while the machines crash. The maps that it reads and writes are real files.

## Terms
- The *grid* is a rectangle of *cells*. A *field*, such as height, has a whole number in each cell.
- A *map* is a file with a field's numbers, as an Esri ASCII grid. A *hole* is a cell with no data, such as the sea, which a map marks with its `NODATA_value`.
- A *node* is one person's machine, with its own copy of the fields. Nodes send each other their news in *patches*, and simulated time passes in *ticks*.
- An *edit* changes a rectangular *area*. The area `3,1 5x2` has its top left cell in column 3 and row 1, counted from 0, and is 5 cells wide and 2 high.
- An *adjustment* is an `add`. A *replacement* is a field's first value, a `set`, or a `settle` or `pick` that changed the cell.
- An edit *knew of* another if its author had seen that one. Two edits are *concurrent* if neither knew of the other, and they *clash* in a cell if one of them also replaces it.
- An *alternative* is a replacement with the adjustments made on top of it. A clash leaves a cell with several. It's *disputed* if they come to different numbers, until someone *settles* it on one value.
- An edit is named by its author and its *logical time*, as in `ann@3`. That time is later than the time of every edit that it knew of.
- A cell's *history* is its latest edits, which no other knew of. A *piece* is a rectangle of cells with the same history. Nodes keep pieces and not cells, which lets them handle very large grids.

## Correcting a map, from file to file
Build the program in this folder, which makes tmp/main:

    stet build

The map examples/coast.asc has four holes along its left and bottom edges:

    ncols 4
    nrows 3
    xllcorner 10.5
    yllcorner -3.25
    cellsize 0.25
    NODATA_value -9999
    -9999 20 30 40
    -9999 75 70 90
    -9999 -9999 5 6

In the script examples/coast.txt, ann raises the top two rows by 5, while bob sets three of those cells to 80. Then ann sends bob her edit, and he looks at the result, settles it and writes a new map:

    grid 4x3
    nodes ann bob
    field height from examples/coast.asc

    ann: add height 0,0 4x2 5            # The sea stays as it is.
    bob: set height 1,1 3x1 80           # One of these cells started at 75, so there the two agree.
    ann: send bob
    bob: show height
    bob: pick height 0,0 4x3 1           # Each disputed cell gets its own adjusted number.
    bob: write height tmp/corrected.asc

Run it from this folder:

    tmp/main run examples/coast.txt

It prints what bob sees, with a star on each disputed cell. Here `map+5` means the cell's number in the map, plus 5.

    height at bob, 0,0 4x3: 2 of 12 cells disputed
      -9999     25     35     45
      -9999     80     75*    95*
      -9999  -9999      5      6
      disputed 2,1 2x1: map+5 or 80
    height at bob: wrote tmp/corrected.asc

Since bob picked the first value of each disputed cell, tmp/corrected.asc now has:

    ncols 4
    nrows 3
    xllcorner 10.5
    yllcorner -3.25
    cellsize 0.25
    NODATA_value -9999
    -9999 25 35 45
    -9999 80 75 95
    -9999 -9999 5 6

To correct a map of your own, copy the script, give `grid` your map's `ncols` and `nrows`, and change the files and the edits. Read [Costs and limits](#costs-and-limits) before you write over a map that you need.

## The command

    tmp/main run examples/ridge.txt      # run a script, or - for standard input
    tmp/main random --seed 7 --nodes 4   # make up a script and run it
    tmp/main random --seed 7 --script    # print a made-up script
    tmp/main random --help               # sizes and fault rates

The script examples/ridge.txt has three nodes on a faulty network, and examples/ridge.out is what it prints. The same script and `--seed` always give the same run.

| Exit code | What it means |
|-|-|
| 0 | The script ran to its end, and no `write` was skipped. |
| 1 | The script or a map has a mistake, so nothing was run. |
| 2 | An option is wrong, a file can't be read, or a map can't be written. |
| 3 | The script ran to its end, but a `write` was skipped. |
| 101 | A report couldn't be printed. |

## Scripts
A script begins with its grid, its nodes, and one or more fields with the value or the map that their cells start from. `#` starts a comment, which may have any bytes.

    grid 10x5
    nodes ann bob cy
    field height 100
    field cover from cover.asc

Each line after those is one of the following.

| Line | What it does |
|-|-|
| `ann: set FIELD AREA N` | Replaces each cell's value. If that clashes with an edit that ann hadn't seen, the cell is disputed. |
| `ann: add FIELD AREA N` | Adjusts each cell's value. Concurrent adjustments add together. |
| `ann: settle FIELD AREA N` | Sets just the cells that ann sees as disputed. |
| `ann: pick FIELD AREA N` | Settles each disputed cell on the Nth of its own values, as `show` lists them. |
| `ann: undo` | Takes back ann's latest `set`, `add`, `settle` or `pick`, in whichever field, unless it has been sent. |
| `ann: show FIELD [AREA]` | Prints values and disputed rectangles. Up to 40x40 cells are drawn, and more are listed as rectangles. |
| `ann: pieces FIELD [AREA]` | Prints each piece, with the edits behind its values. |
| `ann: write FIELD FILE` | Writes the whole field as ann has it, or prints it for `-`. That isn't an edit or a node's save. |
| `ann: send bob` | Gives bob all that ann knows, at once. |
| `ann: crash`, `ann: restart` | Stops a node, and starts it from what it had saved. |
| `faults loss=30 repeat=20 delay=3 crash=5` | Sets the percentages of messages lost and repeated, the most ticks that one is late by, and each node's percent chance of crashing in a tick. Any that's left out is 0. |
| `split ann bob`, `heal` | Cuts these nodes off from the rest, and joins them again. |
| `run TICKS` | Lets the nodes talk over the network. |
| `sync` | Restarts any node that's down, heals the network, and runs without faults until all have saved every edit. |

### Maps
- **Reading.** Each header line is a keyword, in any case, and one value. `ncols` and `nrows` have to match the grid, `NODATA_value` is optional, and the rest are only carried along. Then comes a 64-bit whole number for each cell, top row first. Paths are relative to the working folder, and maps are read once, before anything runs.
- **Names.** A file's name is one word. It has to be UTF-8, with no U+FFFD, the mark of a name that's already damaged. Any other is a mistake in the script.
- **Holes.** Adjustments don't move a cell that has the `NODATA_value` in the map, or was replaced by that number, though they can still clash there. Any other replacement fills the hole.
- **Reports.** Drawn cells show numbers. In a rectangle's line, a value that comes from the map reads `map`, `map+5` or `map-5`, and it keeps that form when it's picked. Where alternatives come to the same number, the oldest gives the form.
- **Writing.** A `write` is skipped if its node is down or sees any disputed cell in the field. A value beyond 64 bits couldn't be read back, so it stops the run, as a file that can't be written does. A file is replaced whole or not at all, and may be the one that was read. A field without a map gets a header with its corner at 0,0 and a `cellsize` of 1.
- **After a skipped edit.** Once a `set`, `add`, `settle`, `pick` or `undo` has been skipped, at any node and in any field, every later `write` is skipped too, even to `-`. It names the first such line, as in `skipped line 7: line 6 was skipped, so the map may be wrong`, unless its node is down or sees a dispute, which it then says instead. No other skipped line stops a `write`, and nor does a `settle` or `pick` that changed no cell.

### Undo
After `ann: undo`, it's as if the edit had never been made. Its cells have their numbers, holes and disputes back, along with whatever ann has heard from others since. Its logical time isn't used again, and a file that was written stays as it is. An undo lasts through a crash.

It goes back one step, and there's no redo. A `settle` or `pick` that changed no cell still counts as that step. The line is skipped, with `ann has no edit that can be undone`, if ann has made no edit, has undone her latest, or has crashed since making it.

**It's also skipped once ann has sent the cells that the edit changed,** by `send`, by `sync` or in answer to a peer during `run`. The other node would keep the edit, and the two would never agree. That holds even if the message is lost, since ann can't tell.

## Costs and limits
**Files and output**
- A script can replace any file that its user can, since a path may be absolute or use `..`. Read someone else's script before you run it.
- A `#` in a file's name starts a comment, so writing `out#2.asc` replaces `out`.
- Of two runs that write one file, the last wins, and neither is warned.
- Only `NODATA_value` marks holes. If a header spells it another way, such as `NODATA`, adjustments move those cells.
- A value that's adjusted onto the `NODATA_value` reads back as a hole once it's written, though it isn't one in the run that wrote it.
- A map that's cut short inside its last number is read as whole, so `1234` may be read as `12`.
- After any tick, the output ends with a summary line that counts messages and crashes. That follows a map printed by `write FIELD -`, so the output can't be read back as a map. Write to a file instead.
- If a report can't be printed, as on a full disk, the exit code is 101, and a later `write` may still replace its file. A map that can't be printed gives 2.

**Disputes**
- Adjustments don't add together if they rest on different replacements, even of the same number. So if two people make the same `pick` or `set`, unaware of each other, and each adds 5, the 5 counts once and the cell isn't disputed.
- A replacement that its author has replaced can stay in a dispute. That happens when someone else adjusted it without knowing of the later one, and such values pile up until the cell is settled.

**Time and memory**

Cost follows the pieces and not the cells. Every node has its own pieces in memory, and nothing else limits the number of nodes or edits. An undo usually costs about as much as its edit, and crashes add little. These ordinary jobs are quick:

| Job | Rough cost |
|-|-|
| Three nodes make 10,000 random edits of up to 500x500 on a 43200x21600 grid. | 5 seconds, 35 MB |
| Three nodes make 1,000 edits of 100 to 200 cells a side on a rough 4320x2160 terrain map, and sync, settle and write it. | 1 second, 110 MB |
| A slope of 10,800 columns, drawn in any order, is shown, written or replaced. | 1 second |
| Three edits of a whole 4320x2160 land-cover map are followed by 1,000 ticks, with 120 crashes or none. | 8 seconds |

These kinds of work are slow:

| What's slow | Example |
|-|-|
| Deep overlaps are slow, since a piece lists every adjustment since it was last replaced. | With one in each tick, 1,000 adjustments of up to 10000x10000 took 27 seconds and 0.7 GB, and 2,000 took 4 minutes and 5 GB. |
| Very many edits are slow, since each looks through all of its field's pieces. | 100,000 small edits with no ticks between them took 30 seconds. |
| Settling on a map with few different numbers is slow, since it cuts around each cell where the clashing values agree. | The terrain job above took 2.5 seconds and 0.3 GB on 16 scattered kinds of land cover, and 20 seconds and 1.6 GB on a checkerboard. |
| Laying many rows across many columns is slow, since each row cuts each column. So is sending such rows to a node that has the columns. | With the whole slope above disputed, undoing its `settle` took 5 seconds, and on a map the `settle` itself took a minute. |
| Hundreds of clashing nodes are slow. | After one overlapping `set` each, `sync` took 0.3 seconds for 100 nodes and 6 for 200. For 500, it was stopped at 100 seconds and 5 GB. Where all of the edits overlapped, 150 nodes took 25 seconds. |
| Thousands of rounds of clashes on one area are slow. | With two nodes adjusting and one replacing in each tick, 2,000 rounds took 92 seconds and 2.4 GB. |

## What's proved
The compiler proves these rules of the nodes for all inputs, unless the program panics or never ends. That a script's lines and the simulator drive the nodes correctly is only tested. `stet prove` checks the proofs, and `stet test --scripts` runs the tests.

**Pieces and patches**
- A field's pieces always cover its grid exactly once, and nothing outside it.
- An edit changes each cell of its area as it would change that cell alone, and changes no other cell. A patch that's merged does the same for its cells, and one that's refused changes nothing.
- A patch holds just the cells with a latest edit that the peer hasn't seen, each of them once. After merging it, a node has seen just what it or the sender had, so a repeat changes nothing.
- The rectangles that reports are written from cover their window exactly once, and give each cell its own values.

**One cell**
- A cell has an alternative for each replacement that its latest edits rest on, with the adjustments that they made to it. Its values are what those come to, oldest first and without repeats. It's disputed just when two of them differ.
- An adjustment moves each of a cell's values by its amount, except that one which rests on a hole stays. Two concurrent adjustments of the same history move them by their sum.
- Settling leaves each disputed cell of its area with just the chosen value, unless `pick` names one that the cell lacks, and changes no other cell. So the rest of a disputed area stays disputed. A picked value keeps its form, such as `map+5`.
- Merging keeps a latest edit unless the other node has seen it and moved on, drops it if so, and makes none up. Two nodes that merge each other's cell get the same history, and a node that still has a dispute can't bring it back, except by an edit that clashes with the settling.

**Writing**
- A field with a disputed cell is refused. The rectangles that a file is written from cover the grid exactly once, and give each cell the writer's value. Turning them into text is only tested.
- No map is written or printed once an edit or undo has found its node down, or an undo has found nothing to take back. This holds of the whole program, which changes files in no other way.

**Undo**
- An edit followed at once by its undo leaves each cell with the history that it had, and so the same values and disputes. That a script's `undo` isn't skipped then is only tested.
- An undo that's skipped changes nothing. There's nothing to undo straight after an undo, or a restart from a crash.

**Crashes**
- A node saves at each of its own edits and undos and at every fourth tick, and restarts exactly as it last saved. No tick, crash, restart or `sync` makes it forget an edit that it has saved. A crash does lose what it has heard since, and below that no longer counts as seen.
- A node that's down refuses edits and undos, ignores the network's messages, and neither saves nor asks for news in its turn of a tick.
- A restart that replays any saved edit, undo or patch leaves none to be replayed again.
- Old patches don't pile up. A node keeps at most 64 saved ones and 64 unsaved ones, and neither set has more pieces than the fields that it leads to. That limits pieces, and not bytes, and leaves out the pieces that it keeps for an undo.

**Whole runs.** These hold of every cell, for any number of nodes that edit, undo, save and crash in any order, while patches are lost, repeated, reordered or given to the wrong node.
- No name such as `ann@2` is used for two edits, even if one was undone, and nobody hears of an edit that its author could lose.
- While an edit of the cell can be undone, no other node or patch has it. Once it's undone, the rules below hold as if it had never been made, whatever its author heard in between. But its logical time still counts, so it can change the order of a later dispute's values, and with it what `pick` chooses.
- Nodes that have seen the same edits have the same history of the cell, and so the same values and disputes.
- Once a node has seen a replacement, it's among the values until the node sees another that knew of it. Each adjustment that knew of it, and that the node has seen, is added to it once, unless it's a hole, and no other is.
- That's the only value if every other edit that the node has seen was known to the replacement's author, or is an adjustment that knew of it.
- Once a node has seen an adjustment, it's part of an alternative until the node sees a replacement that knew of it. No alternative has it twice.

The whole-run proofs are in src/any_run.stet, which drives the real nodes and isn't part of the built program.

## What's only tested
Tests cover the following, and no proof does.

- Exactly which other values a disputed cell has after a whole run, where they rest on a replacement that has itself been replaced. Every cell's values are compared with a model that keeps a full log for each cell, while messages are lost, repeated and reordered, and nodes crash.
- That nodes which agree on every cell also cut the field into the same rectangles, and that no two pieces which could join are left apart.
- That an undo leaves the field cut into the same rectangles as before the edit.
- That an undo is skipped only for the reasons given above. Runs with undos are compared with the same model, which deletes the edit from its logs.
- That a map which is untouched, or adjusted all over, is one piece.
- That a file's name is used exactly as the script gives it, or the script is refused.
- Reading maps, and finding a cell's number in one.
- That a field is written whenever it has no dispute, fits in 64 bits and follows no skipped edit or undo, that the file reads back as the writer's values, and that it's replaced whole or not at all.
- That every edit reaches every node in the end, and that rejoining and `sync` come to an end.
- How long anything takes.
- Reading scripts, the simulated network, when nodes crash and restart, the counts of messages, and the text of reports, including which cells they mark as disputed.

At run time, a restart checks that each patch that it replays merges again.

## How it works
- **A cell** (src/history.stet, src/pooling.stet) keeps its latest edits, each with what the cell held for its author. Merging drops one only if the other side has seen it and moved on.
- **A field** (src/tiling.stet) is a list of pieces (src/piece.stet). They're cut along each edit's edges (src/cutting.stet), and neighbors with equal histories are rejoined (src/rejoining.stet).
- **A map** (src/raster.stet, src/source.stet, src/export.stet) is shared by all the nodes, and never changes. A piece says only `map+5` (src/form.stet), and each cell's number is looked up to show, settle or write it.
- **A node** (src/replica.stet, src/node.stet) sends its version vector to one peer in each tick, and gets back a patch of the pieces that are news to it. It saves an edit before anyone can hear of it, and refuses a patch that builds on something it lost in a crash.
- **An undo** (src/replica.stet, src/node.stet) lays back the pieces that the edit replaced. Until then the node merges each patch into those too, so they're always what it would have without the edit.
- **The simulation** is in src/network.stet, src/machine.stet and src/cluster.stet. A node's storage is simulated too, and a save is all or nothing. A restart replays what was saved since the last checkpoint, and makes a new one. If the node had nothing unsaved, that's proved to give the pieces that it had, so the simulation just keeps them. Only `write` writes a file.
- **A script** is read by src/script.stet and carried out by src/simulation.stet, and src/skip.stet has the reasons to skip a line. The tests in src/end_to_end/ run whole scripts, and are grouped by subject.
