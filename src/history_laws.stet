// Proved rules that compare several calls of the one-cell rules. None of this is built.
import ./form { Ground }
import ./history { Action, History, merged }
import ./pooling {
  Adjustment, Alternative, counts_once, has_adjustment, has_hole, is_adjusted, is_moved,
  is_oldest_first, is_pool_of, rests_on,
}
import ./version { Seen, Stamp }

pub proof fn same_heads(a: History, b: History) {
  require a.is_in_order(), b.is_in_order()
  require every head in a.heads { b.heads.has(head) }, every head in b.heads { a.heads.has(head) }
  claim a == b
}

// Two nodes that merge each other's cell end up with the same history.
pub proof fn merging_agrees(ours: History, we_saw: Seen, theirs: History, they_saw: Seen) {
  require ours.fits(we_saw), theirs.fits(they_saw)
  claim merged(ours, we_saw, theirs, they_saw) == merged(theirs, they_saw, ours, we_saw)

  same_heads(merged(ours, we_saw, theirs, they_saw), merged(theirs, they_saw, ours, we_saw))
}

// A node that hasn't heard of an edit can't overwrite it, and takes it up once it hears. So a
// settled dispute doesn't come back from a node that still has it.
pub proof fn old_news_changes_nothing(
  before: History,
  they_saw: Seen,
  stamp: Stamp,
  action: Action,
  we_saw: Seen,
  ground: Ground,
) {
  require before.fits(they_saw), not they_saw.has(stamp)
  require we_saw.has_all(they_saw), we_saw.has(stamp)
  claim if before.after(stamp, action, ground) returns edited {
    merged(edited, we_saw, before, they_saw) == edited
      and merged(before, they_saw, edited, we_saw) == edited
  }

  edited = before.after(stamp, action, ground)
  same_heads(merged(edited, we_saw, before, they_saw), edited)
  merging_agrees(edited, we_saw, before, they_saw)
}

// Two concurrent adjustments move each of a cell's values but a hole by their sum. Earlier ones,
// which both nodes have, still count once.
pub proof fn adjustments_add_together(
  before: History,
  ours: Adjustment,
  we_saw: Seen,
  theirs: Adjustment,
  they_saw: Seen,
  ground: Ground,
) {
  require we_saw.has(ours.stamp), not they_saw.has(ours.stamp)
  require they_saw.has(theirs.stamp), not we_saw.has(theirs.stamp)
  require counts_once(before.alternatives())
  require every each in before.alternatives() {
    not each.adjustments.has(ours) and not each.adjustments.has(theirs)
  }

  claim if before.values(ground) returns earlier
      and before.after(ours.stamp, :add(ours.amount), ground) returns here
      and before.after(theirs.stamp, :add(theirs.amount), ground) returns there
      and merged(here, we_saw, there, they_saw) returns both
      and both.values(ground) returns values {
    is_moved(both.alternatives(), before.alternatives(), ours.amount + theirs.amount, ground)
      and (has_hole(before.alternatives(), ground)
        or values == earlier.map(value => value + ours.amount + theirs.amount))
  }

  here = before.after(ours.stamp, :add(ours.amount), ground)
  there = before.after(theirs.stamp, :add(theirs.amount), ground)
  both = merged(here, we_saw, there, they_saw)
  pool_has_both(
    both.alternatives(),
    history.offered_by(both.heads),
    before.alternatives(),
    here.heads[0].alternatives,
    there.heads[0].alternatives,
    ours,
    theirs,
    ground,
  )
  history.moving_keeps_repeats(
    before.alternatives().map(each => each.total(ground)),
    ours.amount + theirs.amount,
  )
}

proof fn pool_has_both(
  pooled: [Alternative],
  offered: [Alternative],
  before: [Alternative],
  here: [Alternative],
  there: [Alternative],
  ours: Adjustment,
  theirs: Adjustment,
  ground: Ground,
) {
  require is_pool_of(pooled, offered), is_oldest_first(pooled), is_oldest_first(before)
  require every each in offered { here.has(each) or there.has(each) }
  require every each in here { offered.has(each) }, every each in there { offered.has(each) }
  require is_adjusted(here, before, [ours]), is_adjusted(there, before, [theirs])
  require counts_once(before), ours != theirs
  require every each in before {
    not each.adjustments.has(ours) and not each.adjustments.has(theirs)
  }

  claim is_moved(pooled, before, ours.amount + theirs.amount, ground)

  prove counts_once(here) and counts_once(there)
  prove every each in pooled {
    rests_on(pooled, each.origin) and rests_on(before, each.origin)
  }

  prove every each in before {
    rests_on(before, each.origin) and rests_on(pooled, each.origin)
  }

  same_members_sorted(
    pooled.map(each => each.origin),
    before.map(each => each.origin),
    (a, b) => a < b,
  )
  prove every index in 0..before.size {
    pooled[index].total(ground)
      == before[index].total(ground)
        + if before[index].base.is_hole(ground) { 0 } else { ours.amount + theirs.amount }
  } by {
    prove pooled[index].origin == before[index].origin
    prove pooled[index].base == before[index].base
    prove every each: Adjustment {
      has_adjustment(pooled, before[index].origin, each) == pooled[index].adjustments.has(each)
    }

    prove offered.has(here[index]) and offered.has(there[index])
    prove every each: Adjustment {
      has_adjustment(offered, before[index].origin, each)
        == (before[index].adjustments + [ours, theirs]).has(each)
    }

    pooling.same_adjustments_same_sum(
      pooled[index].adjustments,
      before[index].adjustments + [ours, theirs],
    )
  }
}
