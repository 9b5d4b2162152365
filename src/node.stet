// The rules that a node follows: what it says to its peers, and what it saves so as to survive a
// crash.
import ./replica { Edit, Patch, Replica, Undo }
import ./version { NodeId, Seen }

// Nodes keep asking each other for news, so nothing has to be acknowledged or sent again.
pub type Message = ask(Seen) | patch(Patch)

type Record = made(Edit) | undone(Undo) | merged(Patch)

fn piece_count(records: [Record]) -> Int {
  records.sum(record => match record {
    :made(_) => 0
    :undone(undo) => undo.pieces.size
    :merged(patch) => patch.fields.sum(pieces => pieces.size)
  })
}

// What survives a crash: an earlier replica, and what has happened to it since.
pub type Storage {
  checkpoint: Replica,
  journal: List<Record> = [],
  pub readonly saved: ProofOnly<Replica>,
}
  claim replayed(@checkpoint, @journal) == @saved
  claim @journal.size <= 64 and piece_count(@journal) <= @saved.piece_count()

// Only claims call this. It's ordinary code because a spec function can't call a method that edits.
fn after_record(take before: Replica, record: Record) -> Replica? {
  match record {
    :made(change) => _ = before.make(change)
    :undone(undo) => before.take_back(undo)
    :merged(patch) => if before.merge(patch) is not :merged { return none }
  }

  before
}

spec fn replayed(checkpoint: Replica, records: [Record]) -> Replica? {
  last = records.last() else return checkpoint
  after_record(try replayed(checkpoint, records[..records.size - 1]), last)
}

const max_journal_size = 64
const ticks_between_saves = 4

// A checkpoint is better than many records, which make a restart slow, or than patches with more
// pieces than it has, which keep old histories in memory.
fn is_worth_keeping(records: [Record], state: Replica) -> Bool {
  records.size <= max_journal_size and piece_count(records) <= state.piece_count()
}

// `unsaved` has the patches that the node has merged since it last saved. It's none once they
// aren't worth keeping, and the next save is then a checkpoint.
pub type Node {
  pub readonly replica: Replica,
  pub readonly storage: Storage,
  unsaved: List<Record>? = [],
  // Takes back the latest edit, while that can be done. It isn't saved, so a crash loses it.
  pub readonly way_back: Undo? = none,
}
  claim @storage.can_reach(@replica, @unsaved)
  claim @replica.seen.includes(@storage.saved.seen)
  // However much it hears, a node doesn't pile up old versions of its fields.
  claim if @unsaved is some(records) {
    records.size <= 64 and piece_count(records) <= @replica.piece_count()
  }

fn Storage.new(take first: Replica) -> Storage {
  claim result.saved == old first

  Storage { saved: proof_only(first), checkpoint: first }
}

spec fn Storage.can_reach(self, state: Replica, unsaved: List<Record>?) -> Bool {
  if unsaved is some(records) { replayed(@checkpoint, @journal + records) == state } else { true }
}

fn Storage.save(edit self, state: Replica, take unsaved: List<Record>?) {
  proved require @can_reach(state, unsaved)
  claim @saved == state

  if take unsaved is some(records) {
    @journal.append(records)
    @saved = proof_only(state)
    if is_worth_keeping(@journal, state) { return }
  }

  self = Storage(state)
}

// Saves a node's own edit or undo, after the patches that it had merged and not yet saved.
fn Storage.save_with(edit self, state: Replica, edit unsaved: List<Record>?, take latest: Record) {
  proved require if unsaved is some(records) {
    replayed(@checkpoint, @journal + records + [latest]) == state
  }

  claim @saved == state and unsaved is some([])

  if edit unsaved is some(records) { records.push(latest) }
  @save(state, replace(edit unsaved, []))
}

// Replays the journal, and keeps the result as the new checkpoint.
fn Storage.recover(edit self) -> Replica {
  claim result == old @saved and @saved == old @saved and @journal.is_empty()

  var restored = @checkpoint
  for at, record in @journal {
    invariant replayed(@checkpoint, @journal[..at]) == restored

    match record {
      :made(change) => _ = restored.make(change)
      :undone(undo) => restored.take_back(undo)
      :merged(patch) => if restored.merge(patch) is not :merged {
        panic("a saved patch merges as it did the first time")
      }
    }
  }

  if not @journal.is_empty() { self = Storage(restored) }
  restored
}

pub fn Node.new(take first: Replica) -> Node {
  claim result.replica == old first and result.storage.saved == old first
  claim result.way_back is none

  Node { storage: Storage(first), replica: first }
}

// Starts again after a crash.
pub fn Node.restart(edit self) {
  // A node restarts exactly as it was when it last saved.
  claim @replica == old @storage.saved and @storage.saved == old @storage.saved
  claim @way_back is none

  // However often it crashes, it replays no edit, undo or patch twice.
  claim @storage.journal.is_empty()
    or (Replica.make never called and Replica.take_back never called and Replica.merge never called)

  // With nothing unsaved, the storage is proved to give back this very replica. So the simulation
  // keeps it, since even copying a large one at every crash would take most of a run.
  if @unsaved is not some([]) { @replica = @storage.recover() }
  @unsaved = []
  @way_back = none
}

pub fn Node.save(edit self) {
  claim @replica == old @replica and @storage.saved == @replica

  @storage.save(@replica, replace(edit @unsaved, []))
}

// An edit is saved, with all that it has seen, before anyone can hear of it. Otherwise a node could
// forget it in a crash, and give its stamp to a different edit.
pub fn Node.make(edit self, change: Edit) {
  claim after_record(old @replica, :made(change)) == @replica and @storage.saved == @replica

  @way_back = @replica.make(change)
  @storage.save_with(@replica, edit @unsaved, :made(change))
}

// Takes back the latest edit. Returns false if there's none that can be.
pub fn Node.undo(edit self) -> Bool {
  claim result == (old @way_back is not none) and @way_back is none
  claim result or identical(self, old self)
  claim if old @way_back is some(undo) {
    after_record(old @replica, :undone(undo)) == @replica and @storage.saved == @replica
  }

  undo = @way_back.take() else return false
  @replica.take_back(undo)
  @storage.save_with(@replica, edit @unsaved, :undone(undo))
  true
}

// Only saves time, and is for a caller who knows that no undo is coming. While a node has a way
// back, `receive` merges each patch into that as well as into the replica.
pub fn Node.drop_way_back(edit self) {
  claim @way_back is none and @replica == old @replica and @storage.saved == old @storage.saved

  @way_back = none
}

// Does a tick's chores, and returns the peer to ask for news. Each peer gets its turn.
pub fn Node.tick(edit self, now: Size, node_count: Size) -> NodeId? {
  claim @replica == old @replica
  claim @storage.saved == if now % 4 == 0 { @replica } else { old @storage.saved }

  if now % ticks_between_saves == 0 { @save() }
  if node_count < 2 { return none }

  (@replica.node + 1 + now % (node_count - 1)) % node_count
}

pub fn Node.ask(self) -> Message { :ask(@replica.seen) }

// Returns the reply, if there is one. A patch needn't be saved at once, since it can be fetched
// again.
pub fn Node.receive(edit self, take message: Message) -> Message? {
  claim @storage.saved == old @storage.saved
  claim match old message {
    :ask(seen) => @replica == old @replica
      and result == @replica.patch_for(seen).map(patch => Message.patch(patch))
    :patch(_) => result is none
  }

  match take message {
    :ask(seen) => {
      patch = try @replica.patch_for(seen)

      // An edit that has been sent is final. The peer may keep it, and an undo here would then
      // leave the two different for good.
      if @way_back is some(undo) and not undo.pieces.is_empty() { @way_back = none }
      :patch(patch)
    }
    :patch(patch) => {
      we_saw = @replica.seen
      if @replica.merge(patch) is not :merged { return none }

      if edit @way_back is some(undo) { undo.merge(patch, we_saw) }
      if edit @unsaved is some(records) {
        records.push(:merged(patch))
        if not is_worth_keeping(records, @replica) { @unsaved = none }
      }

      none
    }
  }
}
