// One node's copy of the fields, and the patches that bring another copy up to date.
import ./cutting
import ./form { no_map }
import ./history { Action, History }
import ./piece { Piece, can_restore, coverage, holds }
import ./rect { Cell, Rect }
import ./source { Source, disputed_regions }
import ./tiling { Tiling }
import ./version { NodeId, Seen, Stamp }

// A field's position in the list of all fields.
pub type FieldId = Size

pub data Edit { field: FieldId, area: Rect, action: Action }

// Takes an edit back. It has the cells that the edit changed, as they would be without it, and no
// pieces at all if it changed none.
pub data Undo { field: FieldId, pieces: List<Piece<History>> }

// All that a sender knows beyond `since`: for each field, the pieces that have a newer edit.
pub data Patch { since: Seen, seen: Seen, fields: List<List<Piece<History>>> }

// A patch is early if it leaves out edits that its receiver doesn't have.
pub type Receipt = merged | nothing_new | early

pub type Replica {
  pub readonly node: NodeId,
  pub readonly seen: Seen,
  pub readonly fields: List<Tiling<History>>,
  pub readonly sources: List<Source>,
}
  claim @sources.size == @fields.size
  claim every method { @node == old @node and @fields.size == old @fields.size }
  claim every method { @sources == old @sources }

// Every node has to start with the same grid and the same source for each field.
pub fn Replica.new(node: NodeId, grid: Rect, sources: [Source]) -> Replica {
  claim result.node == node and result.seen == Seen() and result.fields.size == sources.size
  claim result.sources == sources
  claim every field, each in sources {
    every cell: Cell {
      result.has(field, cell, History(each.first_form())) == grid.has(cell)
    }
  }

  Replica {
    node,
    seen: Seen(),
    fields: sources.map(each => Tiling.filled(grid, History(each.first_form()))),
    sources,
  }
}

// Says whether this is the cell's history. Each cell of the grid has exactly one.
pub spec fn Replica.has(self, field: FieldId, cell: Cell, value: History) -> Bool {
  field < @fields.size and holds(@fields[field].pieces, cell, value)
}

// Says whether this would be the cell's history after an undo.
pub spec fn Replica.would_have(
  self,
  undo: Undo,
  field: FieldId,
  cell: Cell,
  value: History,
) -> Bool {
  if field == undo.field and coverage(undo.pieces, cell) > 0 {
    coverage(undo.pieces, cell) == 1 and holds(undo.pieces, cell, value)
  } else {
    @has(field, cell, value)
  }
}

pub fn Replica.piece_count(self) -> Int { @fields.sum(field => field.pieces.size) }

// The stamp of this node's latest edit.
pub spec fn Replica.last_stamp(self) -> Stamp { Stamp { time: @seen.time_of(@node), node: @node } }

pub fn Replica.make(edit self, change: Edit) -> Undo {
  require change.field < @fields.size

  // The edit's stamp is new, and is later than every one that the node had seen.
  claim not (old @seen).has(@last_stamp())
  claim every stamp: Stamp {
    if (old @seen).has(stamp) { @seen.has(stamp) and stamp.time < @last_stamp().time }
  }

  // No other node's edit comes to count as seen.
  claim every other: NodeId {
    other == @node or @seen.time_of(other) == (old @seen).time_of(other)
  }

  // Each cell of the area changes as it would alone.
  claim every cell: Cell, before: History {
    if change.area.has(cell)
        and (old self).has(change.field, cell, before)
        and @sources[change.field].at(cell) returns ground
        and before.after(@last_stamp(), change.action, ground) returns edited {
      @has(change.field, cell, edited)
    }
  }

  // No other cell changes, so settling one part of a disputed area leaves the rest disputed.
  claim every field: FieldId, cell: Cell, before: History {
    if (field != change.field or not change.area.has(cell))
        and (old self).has(field, cell, before) {
      @has(field, cell, before)
    }
  }

  // Undoing it would give every cell its history back.
  claim result.field == change.field
  claim every field: FieldId, cell: Cell, before: History {
    if (old self).has(field, cell, before) { @would_have(result, field, cell, before) }
  }

  stamp = @seen.stamp_next(@node)

  // Only settling depends on the map, since it changes just the cells that are disputed.
  pieces = if change.action is :settle(_) | :pick(_) and @sources[change.field] is :map(_) {
    settle_on_map(edit @fields[change.field], @sources[change.field], stamp, change)
  } else {
    @fields[change.field].update(change.area, before => before.after(stamp, change.action, no_map))
  }

  Undo { field: change.field, pieces }
}

// Returns the area's pieces as they were, if any cell changes.
fn settle_on_map(
  edit field: Tiling<History>,
  source: Source,
  stamp: Stamp,
  change: Edit,
) -> List<Piece<History>> {
  claim can_restore(result, field.pieces, old field.pieces)
  claim every cell: Cell, before: History {
    if change.area.has(cell)
        and holds(old field.pieces, cell, before)
        and source.at(cell) returns ground
        and before.forms(ground) returns forms {
      holds(field.pieces, cell, before.settled(stamp, change.action, forms))
    }
  }

  claim every cell: Cell, before: History {
    if not change.area.has(cell) and holds(old field.pieces, cell, before) {
      holds(field.pieces, cell, before)
    }
  }

  part = field.cropped(change.area) else return []
  disputes = disputed_regions(source.regions(part, change.area))
  if disputes.all(region => change.action.choice(region.value) is none) { return [] }

  field.overlay(disputes, (before, forms) => before.settled(stamp, change.action, forms))
  part.pieces
}

// The edit's stamp still counts as seen, so it's never used again.
pub fn Replica.take_back(edit self, undo: Undo) {
  require undo.field < @fields.size
  claim @seen == old @seen
  claim every field: FieldId, cell: Cell, edited: History, restored: History {
    if (old self).has(field, cell, edited) and (old self).would_have(undo, field, cell, restored) {
      @has(field, cell, restored)
    }
  }

  @fields[undo.field].overlay(undo.pieces, (_, restored) => restored)
}

// Returns none if the peer lacks nothing. No log is needed, since the pieces say what's new.
pub fn Replica.patch_for(self, peer: Seen) -> Patch? {
  claim (result is none) == peer.has_all(@seen)
  claim if result is some(patch) { patch.since == peer and patch.seen == @seen }

  // It has just the cells that have news for the peer, each of them once.
  claim if result is some(patch) {
    patch.fields.size == @fields.size and every field in 0..@fields.size {
      every cell: Cell, value: History {
        coverage(patch.fields[field], cell) <= 1
          and holds(patch.fields[field], cell, value)
            == (@has(field, cell, value) and value.is_news_to(peer))
      }
    }
  }

  claim every field: FieldId, cell: Cell, value: History {
    if result is some(patch) and @has(field, cell, value) {
      coverage(patch.fields[field], cell) == Int(value.is_news_to(peer))
    }
  }

  if peer.has_all(@seen) { return none }

  fields = @fields.map(field => field.pieces.filter(piece => piece.value.is_news_to(peer)))
  Patch { since: peer, seen: @seen, fields }
}

pub fn Replica.merge(edit self, patch: Patch) -> Receipt {
  require patch.fields.size == @fields.size
  claim (result is :merged)
    == ((old @seen).has_all(patch.since) and not (old @seen).has_all(patch.seen))
  claim result is :merged or self == old self

  // The node has then seen the edits that it had and the patch's, and no others. So the same
  // patch, or an older one, is never merged again.
  claim (result is :nothing_new) == (old @seen).has_all(patch.seen)
  claim result is :early or @seen.has_all(patch.seen)
  claim every stamp: Stamp {
    @seen.has(stamp) == ((old @seen).has(stamp) or (result is :merged and patch.seen.has(stamp)))
  }

  // Each cell of the patch merges as it would alone.
  claim every field: FieldId, cell: Cell, ours: History, theirs: History {
    if result is :merged
        and (old self).has(field, cell, ours)
        and coverage(patch.fields[field], cell) == 1
        and holds(patch.fields[field], cell, theirs) {
      @has(field, cell, history.merged(ours, old @seen, theirs, patch.seen))
    }
  }

  // No other cell changes.
  claim every field: FieldId, cell: Cell, ours: History {
    if (old self).has(field, cell, ours) and coverage(patch.fields[field], cell) == 0 {
      @has(field, cell, ours)
    }
  }

  if @seen.has_all(patch.seen) { return :nothing_new }
  if not @seen.has_all(patch.since) { return :early }

  for field, pieces in patch.fields {
    @fields[field].overlay(
      pieces,
      (ours, theirs) => history.merged(ours, @seen, theirs, patch.seen),
    )
  }

  @seen = @seen.union(patch.seen)
  :merged
}

// Keeps an undo up to date with a patch that its replica has merged, so that it takes back nobody
// else's edit. The sender mustn't have seen the edit.
pub fn Undo.merge(edit self, patch: Patch, we_saw: Seen) {
  cutting.trim_and_overlay(
    edit @pieces,
    patch.fields[@field],
    (ours, theirs) => history.merged(ours, we_saw, theirs, patch.seen),
  )
}
