// An undo strikes its edit from a cell's log. These proofs show that the log then still explains
// what everyone holds, so long as nobody else had seen the edit.
import ./edit_log { Event, is_causal, tracks }
import ./history { History }
import ./log_values { explains, explains_every_head }
import ./pooling { Alternative }
import ./version { Seen, Stamp }

pub spec fn without(log: [Event], stamp: Stamp) -> [Event] {
  log.filter(event => event.head.stamp != stamp)
}

// Says whether no other edit's author had seen this one.
pub spec fn is_not_built_on(log: [Event], stamp: Stamp) -> Bool {
  stamp.time > 0 and every event in log { event.head.stamp == stamp or not event.seen.has(stamp) }
}

pub proof fn stays_causal(log: [Event], stamp: Stamp) {
  require is_causal(log)
  claim is_causal(without(log, stamp))
}

pub proof fn still_tracks(log: [Event], stamp: Stamp, seen: Seen, cell: History) {
  about tracks(without(log, stamp), seen, cell)

  require tracks(log, seen, cell), not seen.has(stamp)

  claim tracks(without(log, stamp), seen, cell)
}

proof fn still_explains(log: [Event], stamp: Stamp, seen: Seen, held: [Alternative]) {
  require explains(log, seen, held), not seen.has(stamp)
  claim explains(without(log, stamp), seen, held)
}

pub proof fn still_explains_every_head(log: [Event], stamp: Stamp) {
  require explains_every_head(log), is_not_built_on(log, stamp)
  claim explains_every_head(without(log, stamp))

  rest = without(log, stamp)
  prove every event in rest { explains(rest, event.seen, event.head.alternatives) } by {
    still_explains(log, stamp, event.seen, event.head.alternatives)
  }
}

// What an undo would restore doesn't depend on its own edit, or on one that its node hasn't seen.
pub proof fn unseen_edit_changes_nothing(
  log: [Event],
  stamp: Stamp,
  seen: Seen,
  cell: History,
  next: Event,
) {
  require tracks(without(log, stamp), seen, cell), stamp == next.head.stamp or not next.is_in(seen)
  require every event in log { not next.is_in(event.seen) }
  claim tracks(without(log + [next], stamp), seen, cell)
}

// Nor does it depend on another node's undo.
pub proof fn other_undo_changes_nothing(
  log: [Event],
  theirs: Stamp,
  ours: Stamp,
  seen: Seen,
  cell: History,
) {
  about tracks(without(without(log, theirs), ours), seen, cell)

  require tracks(without(log, ours), seen, cell), not seen.has(theirs)

  claim tracks(without(without(log, theirs), ours), seen, cell)

  still_tracks(without(log, ours), theirs, seen, cell)
  either_order(log, theirs, ours)
}

proof fn either_order(log: [Event], one: Stamp, other: Stamp) {
  claim without(without(log, one), other) == without(without(log, other), one)

  if not log.is_empty() { either_order(log[..log.size - 1], one, other) }
}
