// One node's copy of the fields, and the patches that bring another copy up to date.
import ./history { Action, History }
import ./rect { Rect }
import ./tiling { Piece, Tiling }
import ./version { NodeId, Seen }

// A field's position in the list of all fields.
pub type FieldId = Size

pub data Edit { field: FieldId, area: Rect, action: Action }

// All that a sender knows beyond `since`: for each field, the pieces that have a newer edit.
pub data Patch { since: Seen, seen: Seen, fields: List<List<Piece<History>>> }

// A patch is early if it leaves out edits that its receiver doesn't have.
pub type Receipt = merged | nothing_new | early

pub type Replica {
  pub readonly node: NodeId,
  pub readonly seen: Seen,
  pub readonly fields: List<Tiling<History>>,
}

// Every node has to start with the same grid and the same value for each field.
pub fn Replica.new(node: NodeId, grid: Rect, first_values: [Int]) -> Replica {
  Replica {
    node,
    seen: Seen(),
    fields: first_values.map(value => Tiling.filled(grid, History(value))),
  }
}

pub fn Replica.make(edit self, change: Edit) {
  require change.field < @fields.size

  stamp = @seen.stamp_next(@node)
  @fields[change.field].update(change.area, before => before.after(stamp, change.action))
}

// Returns none if the peer lacks nothing. No log is needed, since the pieces say what's new.
pub fn Replica.patch_for(self, peer: Seen) -> Patch? {
  if peer.has_all(@seen) { return none }

  fields = @fields.map(field => field.pieces.filter(piece => piece.value.is_news_to(peer)))
  Patch { since: peer, seen: @seen, fields }
}

pub fn Replica.merge(edit self, patch: Patch) -> Receipt {
  require patch.fields.size == @fields.size

  if @seen.has_all(patch.seen) { return :nothing_new }
  if not @seen.has_all(patch.since) { return :early }

  for field, pieces in patch.fields {
    @fields[field].overlay(
      pieces,
      (ours, theirs) => history.merged(ours, @seen, theirs, patch.seen),
    )
  }

  @seen = @seen.union(patch.seen)
  :merged
}
