// What a cell's full log says of its values. These rules are worked out from each edit's effect and
// what its author had seen, with no heads, pooling or merging, in case those share a mistake.
import ./edit_log { Event, comes_next, is_causal, see_the_same, tracks }
import ./form { Form, Ground }
import ./history { History, offered_by }
import ./pooling {
  Adjustment, Alternative, counts_once, has_adjustment, has_base, is_adjusted, is_pool_of, rests_on,
}
import ./version { Seen, Stamp }

spec fn adjustment_of(event: Event) -> Adjustment {
  Adjustment {
    stamp: event.head.stamp,
    amount: if event.effect is :adjust(amount) { amount } else { 0 },
  }
}

// An edit stands if it has been seen, and nobody has knowingly replaced it.
pub spec fn stands(log: [Event], seen: Seen, event: Event) -> Bool {
  event.is_in(seen) and every later in log {
    if later.is_in(seen) and later.effect is :replace(_) and event.is_in(later.seen) {
      later == event
    }
  }
}

pub spec fn is_added_after(seen: Seen, origin: Stamp, event: Event) -> Bool {
  event.is_in(seen) and event.effect is :adjust(_) and event.seen.has(origin)
}

// The sum of the adjustments that have been seen, and whose authors knew of this replacement.
pub spec fn added_after(log: [Event], seen: Seen, origin: Stamp) -> Int {
  log.filter(event => is_added_after(seen, origin, event)).sum(event => adjustment_of(event).amount)
}

// A replacement has no clash if it replaced every other edit, except adjustments that knew of it.
pub spec fn has_no_clash(log: [Event], seen: Seen, replacement: Event) -> Bool {
  replacement.is_in(seen) and replacement.effect is :replace(_) and every event in log {
    if event.is_in(seen) {
      event.is_in(replacement.seen) or is_added_after(seen, replacement.head.stamp, event)
    }
  }
}

spec fn invents_nothing(log: [Event], seen: Seen, held: [Alternative]) -> Bool {
  counts_once(held)
    and (every origin: Stamp, base: Form {
      if has_base(held, origin, base) {
        any event in log {
          event.is_in(seen) and event.head.stamp == origin and event.effect == :replace(base)
        }
      }
    })
    and (every origin: Stamp, each: Adjustment {
      if has_adjustment(held, origin, each) {
        any event in log {
          is_added_after(seen, origin, event) and adjustment_of(event) == each
        }
      }
    })
}

spec fn keeps_replacements(log: [Event], seen: Seen, held: [Alternative]) -> Bool {
  every event in log {
    if event.effect is :replace(_) and stands(log, seen, event) {
      rests_on(held, event.head.stamp) and every later in log {
        if is_added_after(seen, event.head.stamp, later) {
          has_adjustment(held, event.head.stamp, adjustment_of(later))
        }
      }
    }
  }
}

spec fn keeps_adjustments(log: [Event], seen: Seen, held: [Alternative]) -> Bool {
  not held.is_empty() and every event in log {
    if event.effect is :adjust(_) and stands(log, seen, event) {
      any each in held { each.adjustments.has(adjustment_of(event)) }
    }
  }
}

spec fn drops_the_replaced(log: [Event], seen: Seen, held: [Alternative]) -> Bool {
  every event in log {
    if has_no_clash(log, seen, event) {
      every each in held { each.origin == event.head.stamp }
    }
  }
}

// Says whether a node that has seen these edits may hold these alternatives.
pub spec fn explains(log: [Event], seen: Seen, held: [Alternative]) -> Bool {
  opaque
  invents_nothing(log, seen, held)
    and keeps_replacements(log, seen, held)
    and keeps_adjustments(log, seen, held)
    and drops_the_replaced(log, seen, held)
}

// The log begins with an edit that everyone has seen, and explains what each author held.
pub spec fn explains_every_head(log: [Event]) -> Bool {
  opaque
  log.first() is some(first)
    and first.head.stamp == version.start
    and every event in log { explains(log, event.seen, event.head.alternatives) }
}

proof fn offers_are_explained(log: [Event], seen: Seen, cell: History) {
  require is_causal(log), explains_every_head(log), tracks(log, seen, cell)
  claim explains(log, seen, offered_by(cell.heads))

  offered = offered_by(cell.heads)
  tops = log.filter(event => cell.heads.has(event.head))

  edit_log.heads_are_the_latest(log, seen, cell)
  prove every top in tops { edit_log.is_latest(log, seen, top) and top.is_in(top.seen) }
  prove every event in log {
    event.is_in(seen) == any top in tops { event.is_in(top.seen) }
  }

  prove every each in offered {
    any top in tops { top.head.alternatives.has(each) }
  }

  union_is_explained(log, seen, tops, offered)
}

proof fn union_is_explained(log: [Event], seen: Seen, tops: [Event], offered: [Alternative]) {
  require not tops.is_empty(), every top in tops { edit_log.has_no_gaps(log, top.seen) }
  require every top in tops {
    log.has(top) and explains(log, top.seen, top.head.alternatives)
  }

  require every top in tops { edit_log.is_latest(log, seen, top) and top.is_in(top.seen) }
  require every event in log {
    event.is_in(seen) == any top in tops { event.is_in(top.seen) }
  }

  require every top in tops {
    every each in top.head.alternatives { offered.has(each) }
  }

  require every each in offered {
    any top in tops { top.head.alternatives.has(each) }
  }

  claim explains(log, seen, offered)

  prove every top in tops {
    every event in log {
      if stands(log, seen, event) and event.is_in(top.seen) { stands(log, top.seen, event) }
    }
  }

  prove every top in tops {
    every origin: Stamp, each: Adjustment {
      if has_adjustment(top.head.alternatives, origin, each) {
        has_adjustment(offered, origin, each)
      }
    }
  }

  prove every top in tops {
    keeps_replacements(log, top.seen, top.head.alternatives)
      and keeps_adjustments(log, top.seen, top.head.alternatives)
  }

  prove every top in tops {
    keeps_replacements(log, top.seen, offered) and keeps_adjustments(log, top.seen, offered)
  }

  prove keeps_replacements(log, seen, offered)
}

proof fn pool_is_explained(
  log: [Event],
  seen: Seen,
  pooled: [Alternative],
  offered: [Alternative],
) {
  require explains(log, seen, offered), is_pool_of(pooled, offered)
  claim explains(log, seen, pooled)

  prove every offer in offered {
    every each in offer.adjustments { has_adjustment(pooled, offer.origin, each) }
  }
}

pub proof fn alternatives_are_explained(
  log: [Event],
  seen: Seen,
  cell: History,
  held: [Alternative],
) {
  require is_causal(log), explains_every_head(log), tracks(log, seen, cell)
  require is_pool_of(held, offered_by(cell.heads))
  claim explains(log, seen, held)

  offers_are_explained(log, seen, cell)
  pool_is_explained(log, seen, held, offered_by(cell.heads))
}

proof fn unseen_edit_explains_the_same(log: [Event], seen: Seen, held: [Alternative], next: Event) {
  require explains(log, seen, held), not next.is_in(seen)
  claim explains(log + [next], seen, held)
}

proof fn one_more_head(log: [Event], next: Event) {
  require explains_every_head(log), explains(log + [next], next.seen, next.head.alternatives)
  require every event in log { not next.is_in(event.seen) }
  claim explains_every_head(log + [next])

  prove every event in log { explains(log + [next], event.seen, event.head.alternatives) } by {
    unseen_edit_explains_the_same(log, event.seen, event.head.alternatives, next)
  }
}

// `before` is what the cell held for the new edit's author.
pub proof fn edit_is_explained(log: [Event], author_saw: Seen, next: Event, before: [Alternative]) {
  require explains_every_head(log), comes_next(log, author_saw, next)
  require explains(log, author_saw, before)
  require match next.effect {
    :replace(base) => next.head.alternatives == [Alternative { origin: next.head.stamp, base }]
    :adjust(amount) =>
      is_adjusted(next.head.alternatives, before, [Adjustment { stamp: next.head.stamp, amount }])
  }

  claim explains_every_head(log + [next])

  match next.effect {
    :replace(base) => replacement_is_explained(log, author_saw, next, base)
    :adjust(amount) => adjustment_is_explained(log, author_saw, next, amount, before)
  }
}

proof fn replacement_is_explained(log: [Event], author_saw: Seen, next: Event, base: Form) {
  require explains_every_head(log), comes_next(log, author_saw, next), next.effect == :replace(base)
  require next.head.alternatives == [Alternative { origin: next.head.stamp, base }]
  claim explains_every_head(log + [next])

  one_more_head(log, next)
}

proof fn adjustment_is_explained(
  log: [Event],
  author_saw: Seen,
  next: Event,
  amount: Int,
  before: [Alternative],
) {
  require explains_every_head(log),
    comes_next(log, author_saw, next),
    next.effect == :adjust(amount)
  require explains(log, author_saw, before)
  require is_adjusted(next.head.alternatives, before, [
    Adjustment { stamp: next.head.stamp, amount },
  ])
  claim explains_every_head(log + [next])

  held = next.head.alternatives
  added = adjustment_of(next)
  prove every each in before {
    has_base(before, each.origin, each.base) and next.seen.has(each.origin)
  }

  adjusting_adds_one(held, before, added)

  prove every event in log {
    if has_no_clash(log + [next], next.seen, event) { has_no_clash(log, author_saw, event) }
  }

  prove invents_nothing(log + [next], next.seen, held)
  prove keeps_replacements(log + [next], next.seen, held)
  prove held[0].adjustments.has(added)
  prove keeps_adjustments(log + [next], next.seen, held)
  one_more_head(log, next)
}

proof fn adjusting_adds_one(after: [Alternative], before: [Alternative], added: Adjustment) {
  require is_adjusted(after, before, [added]), counts_once(before)
  require every each in before { not each.adjustments.has(added) }
  claim counts_once(after)
  claim every origin: Stamp { rests_on(after, origin) == rests_on(before, origin) }
  claim every origin: Stamp, base: Form {
    has_base(after, origin, base) == has_base(before, origin, base)
  }

  claim every origin: Stamp, each: Adjustment {
    has_adjustment(after, origin, each)
      == (has_adjustment(before, origin, each) or (each == added and rests_on(before, origin)))
  }
}

pub proof fn replacement_has_its_total(
  log: [Event],
  seen: Seen,
  held: [Alternative],
  event: Event,
  base: Form,
  ground: Ground,
) {
  require is_causal(log),
    log.all_distinct(each => each.head.stamp),
    explains(log, seen, held),
    held.all_distinct(each => each.origin)
  require log.has(event), event.effect == :replace(base), stands(log, seen, event)
  claim any each in held {
    each.total(ground)
      == base.total(ground)
        + if base.is_hole(ground) { 0 } else { added_after(log, seen, event.head.stamp) }
  }

  origin = event.head.stamp
  later = log.filter(each => is_added_after(seen, origin, each))
  added = later.map(each => adjustment_of(each))
  if held.first_where(each => each.origin == origin) is some(kept) {
    prove has_base(held, origin, kept.base)
    prove every each: Adjustment {
      has_adjustment(held, origin, each) == kept.adjustments.has(each)
    }

    pooling.same_adjustments_same_sum(kept.adjustments, added)
  }
}

pub proof fn no_clash_no_alternative(log: [Event], seen: Seen, held: [Alternative], event: Event) {
  require explains(log, seen, held), held.all_distinct(each => each.origin)
  claim if log.has(event) and has_no_clash(log, seen, event) { held.size == 1 }
}
