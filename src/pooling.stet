// The things that a cell might hold, and how concurrent adjustments of one of them add together.
import ./form { Form, Ground }
import ./version { Stamp }

pub data Adjustment { stamp: Stamp, amount: Int }

pub Adjustment is Ordered

// One thing that a cell might hold: a replacement, and the adjustments that were made on top of it.
pub data Alternative { origin: Stamp, base: Form, adjustments: List<Adjustment> = [] }

// Adjustments don't move a value that rests on a hole.
pub spec fn Alternative.total(self, ground: Ground) -> Int {
  @base.total(ground)
    + if @base.is_hole(ground) { 0 } else { @adjustments.sum(each => each.amount) }
}

pub fn Alternative.form(self, no_data: Int?) -> Form {
  claim every ground: Ground {
    if ground.no_data == no_data { result.total(ground) == @total(ground) }
  }

  @base.adjusted(@adjustments.sum(each => i128(each.amount)), no_data)
}

pub spec fn has_hole(alternatives: [Alternative], ground: Ground) -> Bool {
  any each in alternatives { each.base.is_hole(ground) }
}

// Says whether each alternative but a hole has moved by this amount.
pub spec fn is_moved(
  after: [Alternative],
  before: [Alternative],
  amount: Int,
  ground: Ground,
) -> Bool {
  after.size == before.size and every index, each in before {
    after[index].total(ground)
      == each.total(ground) + if each.base.is_hole(ground) { 0 } else { amount }
  }
}

// Says whether one of the alternatives rests on this replacement.
pub spec fn rests_on(alternatives: [Alternative], origin: Stamp) -> Bool {
  any each in alternatives { each.origin == origin }
}

pub spec fn has_base(alternatives: [Alternative], origin: Stamp, base: Form) -> Bool {
  any each in alternatives { each.origin == origin and each.base == base }
}

pub spec fn has_adjustment(
  alternatives: [Alternative],
  origin: Stamp,
  adjustment: Adjustment,
) -> Bool {
  any each in alternatives { each.origin == origin and each.adjustments.has(adjustment) }
}

pub spec fn is_oldest_first(alternatives: [Alternative]) -> Bool {
  alternatives.strictly_sorted((a, b) => a.origin < b.origin)
}

pub spec fn counts_once(alternatives: [Alternative]) -> Bool {
  every each in alternatives { each.adjustments.all_distinct(adjustment => adjustment) }
}

// Says whether the alternatives include this replacement, and none makes anything else of it.
pub spec fn has_unadjusted(alternatives: [Alternative], origin: Stamp, base: Form) -> Bool {
  rests_on(alternatives, origin) and every each in alternatives {
    each.origin != origin or each == Alternative { origin, base }
  }
}

// Says whether each alternative has gained just these adjustments.
pub spec fn is_adjusted(after: [Alternative], before: [Alternative], added: [Adjustment]) -> Bool {
  after.size == before.size and every index, each in before {
    after[index].origin == each.origin
      and after[index].base == each.base
      and after[index].adjustments == each.adjustments + added
  }
}

// A pool has one alternative for each replacement that the offered ones rest on. That has every
// adjustment which any of them made to the replacement, each of them once, and no other.
pub spec fn is_pool_of(pooled: [Alternative], offered: [Alternative]) -> Bool {
  pooled.all_distinct(each => each.origin)
    and (every origin: Stamp { rests_on(pooled, origin) == rests_on(offered, origin) })
    and (every each in pooled { has_base(offered, each.origin, each.base) })
    and (every origin: Stamp, each: Adjustment {
      has_adjustment(pooled, origin, each) == has_adjustment(offered, origin, each)
    })
    and (counts_once(pooled) or not counts_once(offered))
}

pub fn pool(edit pooled: List<Alternative>, added: Alternative) {
  proved require pooled.all_distinct(each => each.origin)
  claim is_pool_of(pooled, old pooled + [added])
  claim rests_on(old pooled, added.origin) or pooled == old pooled + [added]

  if pooled.find_where(each => each.origin == added.origin) is some(index) {
    edit adjustments = pooled[index].adjustments
    adjustments.extend(added.adjustments)
    adjustments.sort()
    adjustments.dedup()
  } else {
    pooled.push(added)
  }
}

pub proof fn replacement_is_kept(
  pooled: [Alternative],
  offered: [Alternative],
  origin: Stamp,
  base: Form,
) {
  about is_pool_of(pooled, offered), has_unadjusted(offered, origin, base)

  require is_pool_of(pooled, offered), has_unadjusted(offered, origin, base)

  claim pooled.has(Alternative { origin, base })

  prove every each in pooled {
    each.adjustments.is_empty() or has_adjustment(pooled, each.origin, each.adjustments[0])
  }
}

pub proof fn same_adjustments_same_sum(a: [Adjustment], b: [Adjustment]) {
  require a.all_distinct(each => each), b.all_distinct(each => each)
  require every each in a { b.has(each) }, every each in b { a.has(each) }
  claim a.sum(each => each.amount) == b.sum(each => each.amount)
  decreases a.size

  if a.last() is some(last) and b.find(last) is some(index) {
    same_adjustments_same_sum(a[..a.size - 1], b.without(index))
  }
}
