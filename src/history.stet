// The rules for one cell. Nothing here knows about rectangles: a piece is just many cells whose
// histories are equal.
import ./version { Seen, Stamp }

pub data Adjustment { stamp: Stamp, amount: Int }

// One thing that a cell might hold: a replacement, and the adjustments that were made on top of it.
pub data Alternative { origin: Stamp, base: i128, adjustments: List<Adjustment> = [] }

pub fn Alternative.value(self) -> i128 { @base + @adjustments.sum(each => i128(each.amount)) }

// What a cell held for an edit's author, just after that edit.
pub data Head { stamp: Stamp, alternatives: List<Alternative> }

// A head for each of the cell's latest edits, which are those that no other edit of it has seen.
// They're in order of stamp, so that equal histories compare as equal. A head never changes, so
// pieces and patches can share it.
pub type History { pub readonly heads: List<Frozen<Head>> }

pub spec fn History.is_in_order(self) -> Bool {
  @heads.strictly_sorted((a, b) => a.stamp < b.stamp)
}

// Says whether a node that has seen these edits could have this history.
pub spec fn History.fits(self, seen: Seen) -> Bool {
  @is_in_order() and every head in @heads { seen.has(head.stamp) }
}

pub type Action =
  | set(Int)
  | add(Int)
  | settle(Int)  // replaces the value, but only of a disputed cell
  | pick(Size)   // settles on the value at this index, if the cell is disputed and has one there

pub fn History.new(value: Int) -> History { replaced(version.start, value) }

fn replaced(stamp: Stamp, value: i128) -> History {
  claim result.values() == [value]

  with_one_head(stamp, [Alternative { origin: stamp, base: value }])
}

fn with_one_head(stamp: Stamp, take alternatives: List<Alternative>) -> History {
  History { heads: [Frozen.of(Head { stamp, alternatives })] }
}

// Returns one alternative for each replacement that a head rests on, oldest first. Where heads rest
// on the same one, their adjustments are pooled, and one that they share counts once.
pub fn History.alternatives(self) -> List<Alternative> {
  claim if @heads is [head] and head.alternatives is [only] { result == [only] }

  var pooled = List<Alternative>()
  for head in @heads {
    for alternative in head.alternatives {
      if pooled.find_where(other => other.origin == alternative.origin) is some(index) {
        edit adjustments = pooled[index].adjustments
        adjustments.extend(alternative.adjustments)
        adjustments.sort_by(adjustment => adjustment.stamp)
        adjustments.dedup()
      } else {
        pooled.push(alternative)
      }
    }
  }

  pooled.sorted_by(alternative => alternative.origin)
}

// Returns the cell's value, followed by each different value that it might have instead.
pub fn History.values(self) -> List<i128> {
  claim if @alternatives() is [only] { result == [only.value()] }

  var values = List<i128>()
  for alternative in @alternatives() { values.push_unique(alternative.value()) }
  values
}

pub fn History.is_disputed(self) -> Bool { @values().size > 1 }

pub fn History.is_news_to(self, seen: Seen) -> Bool {
  claim result == any head in @heads { head.stamp.time > seen.time_of(head.stamp.node) }

  @heads.any(head => not seen.has(head.stamp))
}

// Returns the history after an edit by someone who has seen all of this one.
pub fn History.after(self, stamp: Stamp, action: Action) -> History {
  claim if action is :set(value) and result.values() returns values { values == [i128(value)] }

  // Settling ends a dispute with the value that was chosen, and does nothing else.
  claim if action is :settle(value) and @is_disputed() and result.values() returns values {
    values == [i128(value)]
  }

  claim if action is :pick(index) and @is_disputed() and result.values() returns values {
    if index < @values().size { values == [@values()[index]] } else { result == self }
  }

  claim if action is :settle(_) | :pick(_) and not @is_disputed() { result == self }

  // Any other edit takes the place of all the heads.
  claim (action is :settle(_) | :pick(_) and result == self)
    or (result.heads is [head] and head.stamp == stamp)

  match action {
    :set(value) => replaced(stamp, value)
    :add(amount) => @adjusted(Adjustment { stamp, amount })
    :settle(value) if @is_disputed() => replaced(stamp, value)
    :pick(index) if @is_disputed() and @values().get(index) is some(value) => replaced(stamp, value)
    :settle(_) | :pick(_) => self
  }
}

fn History.adjusted(self, adjustment: Adjustment) -> History {
  var alternatives = @alternatives()
  for edit alternative in alternatives { alternative.adjustments.push(adjustment) }
  with_one_head(adjustment.stamp, alternatives)
}

// Merges two nodes' histories of one cell. A node that has seen an edit, and no longer has its
// head, knows of a later edit that took its place. That's the only reason to drop a head.
pub fn merged(ours: History, we_saw: Seen, theirs: History, they_saw: Seen) -> History {
  // No edit is dropped by a node that hadn't seen it, and none is made up.
  claim every head in ours.heads { they_saw.has(head.stamp) or result.heads.has(head) }
  claim every head in theirs.heads { we_saw.has(head.stamp) or result.heads.has(head) }
  claim every head in ours.heads {
    if theirs.heads.has(head) { result.heads.has(head) }
  }

  claim every head in result.heads { ours.heads.has(head) or theirs.heads.has(head) }

  // A head that either node has seen and replaced is dropped.
  claim every head in result.heads { ours.heads.has(head) or not we_saw.has(head.stamp) }
  claim every head in result.heads { theirs.heads.has(head) or not they_saw.has(head.stamp) }

  claim if ours.fits(we_saw) and theirs.fits(they_saw) { result.is_in_order() }

  kept = ours.heads.filter(head => not they_saw.has(head.stamp) or theirs.heads.has(head))
  learned = theirs.heads.filter(head => not we_saw.has(head.stamp))
  History { heads: (kept + learned).sorted_by(head => head.stamp) }
}
