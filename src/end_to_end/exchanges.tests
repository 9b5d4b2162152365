// What the nodes hear over the network, and the line that sums it up.
import server/scenarios
import ./harness { lowland, run_on, text_of, two_cells, with_tool }

test "an edit waits behind a split until it heals" with scenarios {
  with_tool(() => {
    outcome = run_on(lowland, [
      "split ann",
      "ann: set height 1,0 1x1 7",
      "run 5",
      "bob: show height",
      "heal",
      "run 3",
      "bob: show height",
    ])
    expect outcome.stdout.lines() == [
      "height at bob, 0,0 3x1: 0 of 3 cells disputed",
      "  0  0  0",
      "height at bob, 0,0 3x1: 0 of 3 cells disputed",
      "  0  7  0",
      "8 ticks, 18 messages (8 lost, 0 repeated), 0 crashes: the nodes are in step",
    ]
  })
}

test "the nodes aren't in step while one is down or lacks an edit" with scenarios {
  cause = each("bob: crash", "ann: add height 0,0 1x1 0")
  with_tool(() => {
    expect run_on(lowland, ["run 1", cause]).stdout.ends_with(": the nodes are not in step\n")
  })
}

test "a send gets past splits and faults, and is only saved at a fourth tick" with scenarios {
  with_tool(() => {
    outcome = run_on(two_cells, [
      "faults loss=100",
      "split ann",
      "ann: set h 0,0 1x1 5",
      "ann: send bob",
      "run 3",
      "bob: crash",
      "bob: restart",
      "bob: show h",
      "ann: send bob",
      "run 1",
      "bob: crash",
      "bob: restart",
      "bob: show h",
    ])
    expect outcome.exit_code == 0
    expect outcome.stdout == text_of([
      "h at bob, 0,0 2x1: 0 of 2 cells disputed",
      "  1  1",
      "h at bob, 0,0 2x1: 0 of 2 cells disputed",
      "  5  1",
      "4 ticks, 8 messages (8 lost, 0 repeated), 2 crashes: the nodes are in step",
    ])
  })
}
