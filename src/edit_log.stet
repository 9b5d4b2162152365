// Tracks one cell alone, for proofs: a log of every edit that any node has made of it, and what
// each one's author had seen. A node keeps no such log, but its history is just what the log gives.
import ./form { Form }
import ./history { Head, History, merged }
import ./history_laws { same_heads }
import ./version { Seen, Stamp }

pub type Effect = replace(Form) | adjust(Int)

// `seen` is what the author had seen, including this edit.
pub data Event { head: Frozen<Head>, seen: Seen, effect: Effect }

pub spec fn Event.is_in(self, seen: Seen) -> Bool { seen.has(@head.stamp) }

// Whoever has seen an edit has seen all that its author had.
pub spec fn has_no_gaps(log: [Event], seen: Seen) -> Bool {
  every later in log {
    every earlier in log {
      if later.is_in(seen) and earlier.is_in(later.seen) { earlier.is_in(seen) }
    }
  }
}

// A stamp names one edit, and is later than those that its author had seen.
pub spec fn is_causal(log: [Event]) -> Bool {
  opaque
  every later in log {
    later.is_in(later.seen) and has_no_gaps(log, later.seen) and every earlier in log {
      if earlier.is_in(later.seen) {
        earlier == later or earlier.head.stamp.time < later.head.stamp.time
      }
    }
  }
}

pub spec fn is_latest(log: [Event], seen: Seen, event: Event) -> Bool {
  event.is_in(seen) and every later in log {
    if later.is_in(seen) and event.is_in(later.seen) { later == event }
  }
}

// Each head is one of the latest edits that have been seen, and each edit that's been seen is a
// head or lies under one.
pub spec fn tracks(log: [Event], seen: Seen, cell: History) -> Bool {
  opaque
  has_no_gaps(log, seen)
    and cell.fits(seen)
    and (every head in cell.heads {
      any event in log { event.head == head and is_latest(log, seen, event) }
    })
    and (every event in log { not event.is_in(seen) or is_under_a_head(log, cell, event) })
}

pub spec fn is_under_a_head(log: [Event], cell: History, event: Event) -> Bool {
  any top in log { cell.heads.has(top.head) and event.is_in(top.seen) }
}

pub spec fn see_the_same(log: [Event], one: Seen, other: Seen) -> Bool {
  every event in log { event.is_in(one) == event.is_in(other) }
}

pub proof fn heads_are_the_latest(log: [Event], seen: Seen, cell: History) {
  require is_causal(log), tracks(log, seen, cell)
  claim every event in log { cell.heads.has(event.head) == is_latest(log, seen, event) }
}

pub proof fn same_edits_same_history(
  log: [Event],
  ours: History,
  we_saw: Seen,
  theirs: History,
  they_saw: Seen,
) {
  require is_causal(log), tracks(log, we_saw, ours), tracks(log, they_saw, theirs)
  require see_the_same(log, we_saw, they_saw)
  claim ours == theirs

  same_heads(ours, theirs)
}

pub proof fn merging_keeps_track(
  log: [Event],
  ours: History,
  we_saw: Seen,
  theirs: History,
  they_saw: Seen,
  both_saw: Seen,
) {
  require is_causal(log), tracks(log, we_saw, ours), tracks(log, they_saw, theirs)
  require every stamp: Stamp {
    both_saw.has(stamp) == (we_saw.has(stamp) or they_saw.has(stamp))
  }

  claim if merged(ours, we_saw, theirs, they_saw) returns both { tracks(log, both_saw, both) }

  heads_are_the_latest(log, we_saw, ours)
  heads_are_the_latest(log, they_saw, theirs)
  both = merged(ours, we_saw, theirs, they_saw)
  prove has_no_gaps(log, both_saw)
  prove both.fits(both_saw)
  prove every event in log {
    if both.heads.has(event.head) { is_latest(log, both_saw, event) }
  }

  prove every event in log {
    if ours.heads.has(event.head) { is_under_a_head(log, both, event) }
  }

  prove every event in log {
    if theirs.heads.has(event.head) { is_under_a_head(log, both, event) }
  }
}

pub proof fn other_cells_change_nothing(log: [Event], seen: Seen, more_seen: Seen, cell: History) {
  require tracks(log, seen, cell), see_the_same(log, seen, more_seen)
  claim tracks(log, more_seen, cell)
}

// This is why a patch can leave out a cell whose heads the receiver has seen.
pub proof fn no_news_is_nothing_new(log: [Event], we_saw: Seen, theirs: History, they_saw: Seen) {
  require has_no_gaps(log, we_saw), tracks(log, they_saw, theirs), not theirs.is_news_to(we_saw)
  claim every event in log {
    if event.is_in(they_saw) { event.is_in(we_saw) }
  }
}

// Says whether this could be a new edit by a node that has seen these.
pub spec fn comes_next(log: [Event], author_saw: Seen, next: Event) -> Bool {
  next.is_in(next.seen)
    and has_no_gaps(log, author_saw)
    and see_the_same(log, author_saw, next.seen)
    and every event in log {
      not next.is_in(event.seen)
        and (not event.is_in(author_saw) or event.head.stamp.time < next.head.stamp.time)
    }
}

pub proof fn editing_keeps_track(log: [Event], author_saw: Seen, next: Event, edited: History) {
  require is_causal(log), comes_next(log, author_saw, next), edited.heads == [next.head]
  claim is_causal(log + [next])
  claim tracks(log + [next], next.seen, edited)
}
