// The rules for one cell. Nothing here knows about rectangles: a piece is just many cells whose
// histories are equal.
import ./form { Form, Ground, first_of_each }
import ./pooling {
  Adjustment, Alternative, has_hole, has_unadjusted, is_adjusted, is_moved, is_oldest_first,
  is_pool_of, pool,
}
import ./version { Seen, Stamp }

// What a cell held for an edit's author, just after that edit.
pub data Head { stamp: Stamp, alternatives: List<Alternative> }

// A head for each of the cell's latest edits, which are those that no other edit of it has seen.
// They're in order of stamp, so that equal histories compare as equal. A head never changes, so
// pieces and patches can share it.
pub type History { pub readonly heads: List<Frozen<Head>> }

pub spec fn History.is_in_order(self) -> Bool {
  @heads.strictly_sorted((a, b) => a.stamp < b.stamp)
}

// Says whether a node that has seen these edits could have this history.
pub spec fn History.fits(self, seen: Seen) -> Bool {
  @is_in_order() and every head in @heads { seen.has(head.stamp) }
}

pub spec fn offered_by(heads: [Frozen<Head>]) -> [Alternative] {
  heads.flat_map(head => head.alternatives)
}

pub type Action =
  | set(Int)
  | add(Int)
  | settle(Int)  // replaces the value, but only of a disputed cell
  | pick(Size)   // settles on the value at this index, if the cell is disputed and has one there

pub fn History.new(first: Form) -> History { replaced(version.start, first) }

fn replaced(stamp: Stamp, base: Form) -> History {
  claim result.alternatives() == [Alternative { origin: stamp, base }]

  with_one_head(stamp, [Alternative { origin: stamp, base }])
}

fn with_one_head(stamp: Stamp, take alternatives: List<Alternative>) -> History {
  History { heads: [Frozen.of(Head { stamp, alternatives })] }
}

// Returns one alternative for each replacement that a head rests on, oldest first. Where heads rest
// on the same one, their adjustments are pooled, and one that they share counts once.
pub fn History.alternatives(self) -> List<Alternative> {
  claim if @heads is [head] and is_oldest_first(head.alternatives) { result == head.alternatives }
  claim is_oldest_first(result)
  claim is_pool_of(result, offered_by(@heads))

  var pooled = List<Alternative>()
  for at, head in @heads {
    invariant is_pool_of(pooled, offered_by(@heads[..at]))
    invariant if @heads is [only] and is_oldest_first(only.alternatives) {
      pooled == offered_by(@heads[..at])
    }

    for index, each in head.alternatives {
      spec done = offered_by(@heads[..at]) + head.alternatives[..index]

      invariant is_pool_of(pooled, done)
      invariant if @heads is [only] and is_oldest_first(only.alternatives) { pooled == done }

      pool(edit pooled, each)
    }
  }

  pooled.sorted_by(each => each.origin)
}

// Returns the form of each alternative, which is the same for all the cells of a piece.
pub fn History.all_forms(self, no_data: Int?) -> List<Form> {
  claim @alternatives() returns _
  claim every ground: Ground {
    if ground.no_data == no_data {
      result.map(each => each.total(ground)) == @alternatives().map(each => each.total(ground))
    }
  }

  @alternatives().map(each => each.form(no_data))
}

// Returns the form of each of the cell's values. Where alternatives come to the same number, the
// oldest gives the form.
pub fn History.forms(self, ground: Ground) -> List<Form> {
  form.distinct(@all_forms(ground.no_data), ground)
}

// Returns the cell's value, followed by each different value that it might have instead.
pub fn History.values(self, ground: Ground) -> List<i128> {
  claim if @alternatives() is [only] { result is [value] and value == only.total(ground) }
  claim @alternatives() returns _
  claim result == without_repeats(@alternatives().map(each => each.total(ground)))
  claim @forms(ground) returns _
  claim result == @forms(ground).map(each => each.total(ground))

  // A replacement is among them, whatever it clashes with.
  claim every origin: Stamp, base: Form {
    if has_unadjusted(offered_by(@heads), origin, base) {
      any value in result { value == base.total(ground) }
    }
  }

  values = @forms(ground).map(each => each.value(ground))
  proof one_form_for_each_number(@all_forms(ground.no_data), ground)
  values
}

proof fn one_form_for_each_number(forms: [Form], ground: Ground) {
  claim first_of_each(forms, ground).map(each => each.total(ground))
    == without_repeats(forms.map(each => each.total(ground)))
}

// The first of each number, in the order that they come.
pub spec fn without_repeats(numbers: [Int]) -> [Int] {
  claim every number in numbers { result.has(number) }
  claim every number in result { numbers.has(number) }
  claim result.all_distinct(number => number) and result.first() == numbers.first()

  last = numbers.last() else return []
  earlier = without_repeats(numbers[..numbers.size - 1])
  if earlier.has(last) { earlier } else { earlier + [last] }
}

pub fn History.is_disputed(self, ground: Ground) -> Bool {
  claim result == any one in @alternatives() {
    any other in @alternatives() { one.total(ground) != other.total(ground) }
  }

  // So it's disputed if a replacement clashes with anything that comes to another number.
  claim every origin: Stamp, base: Form {
    if has_unadjusted(offered_by(@heads), origin, base) {
      result == (@values(ground) != [base.value(ground)])
    }
  }

  @values(ground).size > 1
}

pub fn History.is_news_to(self, seen: Seen) -> Bool {
  claim result == any head in @heads { head.stamp.time > seen.time_of(head.stamp.node) }

  @heads.any(head => not seen.has(head.stamp))
}

// Returns the history after an edit by someone who has seen all of this one.
pub fn History.after(self, stamp: Stamp, action: Action, ground: Ground) -> History {
  claim if action is :set(value) and result.values(ground) returns values {
    values == [i128(value)]
  }

  // An adjustment moves each value but a hole by its amount. So where there's no hole, it neither
  // starts a dispute nor ends one.
  claim if action is :add(amount) and result.alternatives() returns moved {
    is_moved(moved, @alternatives(), amount, ground)
  }

  claim if action is :add(amount)
      and not has_hole(@alternatives(), ground)
      and @values(ground) returns before
      and result.values(ground) returns values {
    values == before.map(value => value + amount)
  } by {
    if action is :add(added) and result.alternatives() returns moved {
      values_move_together(moved, @alternatives(), added, ground)
    }
  }

  claim if action is :add(amount) {
    result.heads is [head]
      and is_adjusted(head.alternatives, @alternatives(), [Adjustment { stamp, amount }])
  }

  // Settling ends a dispute with the value that was chosen, and does nothing else.
  claim if action is :settle(value)
      and @is_disputed(ground)
      and result.values(ground) returns values {
    values == [i128(value)]
  }

  claim if action is :pick(index)
      and @is_disputed(ground)
      and result.values(ground) returns values {
    if index < @values(ground).size { values == [@values(ground)[index]] } else { result == self }
  }

  // A picked value keeps its form, so cells with different numbers can still share a history.
  claim if action is :pick(index) and @forms(ground) returns forms and forms.size > max(index, 1) {
    result.heads is [head]
      and head.alternatives == [Alternative { origin: stamp, base: forms[index] }]
  }

  claim if action is :settle(_) | :pick(_) and not @is_disputed(ground) { result == self }

  // Any other edit takes the place of all the heads.
  claim (action is :settle(_) | :pick(_) and result == self)
    or (result.heads is [head] and head.stamp == stamp)

  match action {
    :set(value) => replaced(stamp, :plain(value))
    :add(amount) => @adjusted(Adjustment { stamp, amount })
    :settle(_) | :pick(_) => @settled(stamp, action, @forms(ground))
  }
}

// Returns the history after settling a cell whose values have these forms.
pub fn History.settled(self, stamp: Stamp, action: Action, forms: [Form]) -> History {
  replaced(stamp, action.choice(forms) else return self)
}

// Returns the form that settles such a cell, or none if this leaves it as it is.
pub fn Action.choice(self, forms: [Form]) -> Form? {
  if forms.size <= 1 { return none }
  match self {
    :settle(value) => :plain(value)
    :pick(index) => forms.get(index)
    else => none
  }
}

fn History.adjusted(self, adjustment: Adjustment) -> History {
  claim if result.alternatives() returns after { is_adjusted(after, @alternatives(), [adjustment]) }

  var alternatives = @alternatives()
  for edit alternative in alternatives { alternative.adjustments.push(adjustment) }

  prove is_oldest_first(alternatives)
  with_one_head(adjustment.stamp, alternatives)
}

proof fn values_move_together(
  after: [Alternative],
  before: [Alternative],
  amount: Int,
  ground: Ground,
) {
  require is_moved(after, before, amount, ground), not has_hole(before, ground)
  claim without_repeats(after.map(each => each.total(ground)))
    == without_repeats(before.map(each => each.total(ground))).map(total => total + amount)

  totals = before.map(each => each.total(ground))
  prove after.map(each => each.total(ground)) == totals.map(total => total + amount)
  moving_keeps_repeats(totals, amount)
}

pub proof fn moving_keeps_repeats(numbers: [Int], amount: Int) {
  claim without_repeats(numbers.map(number => number + amount))
    == without_repeats(numbers).map(number => number + amount)
}

// Merges two nodes' histories of one cell. A node that has seen an edit, and no longer has its
// head, knows of a later edit that took its place. That's the only reason to drop a head.
pub fn merged(ours: History, we_saw: Seen, theirs: History, they_saw: Seen) -> History {
  // No edit is dropped by a node that hadn't seen it, and none is made up.
  claim every head in ours.heads { they_saw.has(head.stamp) or result.heads.has(head) }
  claim every head in theirs.heads { we_saw.has(head.stamp) or result.heads.has(head) }
  claim every head in ours.heads {
    if theirs.heads.has(head) { result.heads.has(head) }
  }

  claim every head in result.heads { ours.heads.has(head) or theirs.heads.has(head) }

  // A head that either node has seen and replaced is dropped.
  claim every head in result.heads { ours.heads.has(head) or not we_saw.has(head.stamp) }
  claim every head in result.heads { theirs.heads.has(head) or not they_saw.has(head.stamp) }

  claim if ours.fits(we_saw) and theirs.fits(they_saw) { result.is_in_order() }

  kept = ours.heads.filter(head => not they_saw.has(head.stamp) or theirs.heads.has(head))
  learned = theirs.heads.filter(head => not we_saw.has(head.stamp))
  History { heads: (kept + learned).sorted_by(head => head.stamp) }
}
