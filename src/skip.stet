// Why a line of a script is skipped. A script can't know when a node will crash by chance, or what
// it will have heard, so these aren't its mistakes, and the run goes on.
import ./replica { FieldId }
import ./version { NodeId }

pub type Skip =
  | node_down(NodeId)
  | nothing_to_undo(NodeId)
  | disputed(NodeId, FieldId, cell_count: i128)
  | missed_edit(line_number: Int)  // a write that comes after a skipped edit or undo
