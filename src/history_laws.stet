// Proved rules that compare several calls of the one-cell rules. None of this is built.
import ./history { Action, History, merged }
import ./version { Seen, Stamp }

proof fn same_heads(a: History, b: History) {
  require a.is_in_order(), b.is_in_order()
  require every head in a.heads { b.heads.has(head) }, every head in b.heads { a.heads.has(head) }
  claim a == b

  same_members_sorted(a.heads, b.heads, (x, y) => x.stamp < y.stamp)
}

// Two nodes that merge each other's cell end up with the same history.
pub proof fn merging_agrees(ours: History, we_saw: Seen, theirs: History, they_saw: Seen) {
  require ours.fits(we_saw), theirs.fits(they_saw)
  claim merged(ours, we_saw, theirs, they_saw) == merged(theirs, they_saw, ours, we_saw)

  same_heads(merged(ours, we_saw, theirs, they_saw), merged(theirs, they_saw, ours, we_saw))
}

// A node that hasn't heard of an edit can't undo it, and takes it up once it hears. So a settled
// dispute doesn't come back from a node that still has it.
pub proof fn old_news_undoes_nothing(
  before: History,
  they_saw: Seen,
  stamp: Stamp,
  action: Action,
  we_saw: Seen,
) {
  require before.fits(they_saw), not they_saw.has(stamp)
  require we_saw.has_all(they_saw), we_saw.has(stamp)
  claim if before.after(stamp, action) returns edited {
    merged(edited, we_saw, before, they_saw) == edited
      and merged(before, they_saw, edited, we_saw) == edited
  }

  edited = before.after(stamp, action)
  same_heads(merged(edited, we_saw, before, they_saw), edited)
  merging_agrees(edited, we_saw, before, they_saw)
}
