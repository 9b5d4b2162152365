// Proves what holds of any cell after any run of real nodes. They can edit, undo, save and crash in
// any order, and get any patch that a node has ever sent, any number of times. The program
// doesn't use this module. Its claims fail if a change to the nodes' rules breaks them.
import ./edit_log { Effect, Event, is_causal, tracks }
import ./form { Form, Ground }
import ./history { Action, Head, History }
import ./log_undo { is_not_built_on, without }
import ./log_values { added_after, explains, explains_every_head, has_no_clash, stands }
import ./node { Node }
import ./piece { coverage, holds }
import ./pooling { Adjustment }
import ./rect { Cell, Rect }
import ./replica { Edit, FieldId, Replica, Undo }
import ./source { Source }
import ./version { NodeId, Seen, Stamp }

// The cell that's tracked alone.
pub data Place { field: FieldId, cell: Cell }

fn Place.history_at(self, state: Replica) -> History {
  claim every cell: History { state.has(@field, @cell, cell) == (cell == result) }

  state.fields[@field].at(@cell) else panic("the cell is in the grid")
}

spec fn Place.is_tracked(self, log: [Event], state: Replica) -> Bool {
  every cell: History {
    if state.has(@field, @cell, cell) { tracks(log, state.seen, cell) }
  }
}

// How many of an undo's pieces have the cell.
spec fn Place.count_in(self, way_back: Undo?) -> Int {
  if way_back is some(undo) and undo.field == @field { coverage(undo.pieces, @cell) } else { 0 }
}

spec fn Place.goes_back_to(self, way_back: Undo?, cell: History) -> Bool {
  way_back is some(undo) and undo.field == @field and holds(undo.pieces, @cell, cell)
}

spec fn Place.is_undo_tracked(self, log: [Event], author: Node) -> Bool {
  every cell: History {
    if @goes_back_to(author.way_back, cell) {
      tracks(without(log, author.replica.last_stamp()), author.replica.seen, cell)
    }
  }
}

fn Place.history_in(self, way_back: Undo?) -> History? {
  claim (result is none) == (@count_in(way_back) == 0)
  claim every cell: History {
    if @count_in(way_back) <= 1 { @goes_back_to(way_back, cell) == (result == cell) }
  }

  undo = try way_back
  if undo.field != @field { return none }
  undo.pieces[try undo.pieces.find_where(piece => piece.area.has(@cell))].value
}

spec fn authors_have_saved(nodes: [Node], seen: Seen) -> Bool {
  every stamp: Stamp {
    if seen.has(stamp) and stamp.node < nodes.size {
      nodes[stamp.node].storage.saved.seen.has(stamp)
    }
  }
}

// Says whether a node has each of its own edits that's among these.
spec fn has_own_edits(state: Replica, seen: Seen) -> Bool {
  every stamp: Stamp {
    if stamp.node == state.node and seen.has(stamp) { state.seen.has(stamp) }
  }
}

// `states` has every state that any node has been in, `sent` those in which it sent a patch, and
// `log` every edit of the cell. An undo strikes out its edit, and the states that had it.
pub type Run {
  place: Place,
  nodes: List<Node>,
  states: List<Replica>,
  sent: List<Replica> = [],
  log: List<Event>,
}
  claim is_causal(@log) and @log.all_distinct(event => event.head.stamp)
  claim explains_every_head(@log)
  // Every node holds just the latest of the edits that it has seen.
  claim every state in @states { @place.is_tracked(@log, state) }
  claim every each in @nodes {
    @states.has(each.replica) and @states.has(each.storage.saved)
  }
  // Every node keeps the same maps, so equal histories give equal values.
  claim every one in @states {
    every other in @states { one.sources == other.sources }
  }
  // Nobody hears of an edit that its author could lose in a crash.
  claim every id, each in @nodes { each.replica.node == id and each.storage.saved.node == id }
  claim every state in @states { authors_have_saved(@nodes, state.seen) }
  claim every event in @log { authors_have_saved(@nodes, event.seen) }
  claim every state in @sent { @states.has(state) }
  // While an edit of the cell can be undone, no other node or patch has it, and no edit builds on
  // it.
  claim every id, each in @nodes {
    if @place.count_in(each.way_back) > 0 {
      @place.count_in(each.way_back) == 1
        and is_not_built_on(@log, each.replica.last_stamp())
        and (every state in @sent { not state.seen.has(each.replica.last_stamp()) })
        and every state in @states {
          state.node == id or not state.seen.has(each.replica.last_stamp())
        }
    }
  }
  // An undo would leave the cell with the latest of all the other edits that its node has seen.
  claim every each in @nodes { @place.is_undo_tracked(@log, each) }
  // It only leaves the cell alone if its edit did.
  claim every each in @nodes {
    if each.way_back is not none and @place.count_in(each.way_back) == 0 {
      every event in @log { event.head.stamp != each.replica.last_stamp() }
    }
  }

// Says whether a node has been in this state, and had this history of the cell.
pub spec fn Run.has_had(self, state: Replica, cell: History) -> Bool {
  @states.has(state) and state.has(@place.field, @place.cell, cell)
}

// Nodes that have heard of the same edits have the same history of the cell, however they heard.
pub proof fn nodes_agree(run: Run, one: Replica, ours: History, other: Replica, theirs: History) {
  require run.has_had(one, ours), run.has_had(other, theirs)
  require one.seen.includes(other.seen), other.seen.includes(one.seen)
  claim ours == theirs

  edit_log.same_edits_same_history(run.log, ours, one.seen, theirs, other.seen)
}

// A replacement that nobody has knowingly replaced is among the values, with each adjustment that
// knew of it added once, unless it's a hole. If it clashes with no other edit, that's the only
// value. The field's first value counts as a replacement.
pub proof fn replacements_are_kept(
  run: Run,
  state: Replica,
  cell: History,
  event: Event,
  base: Form,
  ground: Ground,
) {
  require run.has_had(state, cell), run.log.has(event)
  require event.effect == :replace(base), stands(run.log, state.seen, event)

  spec added = added_after(run.log, state.seen, event.head.stamp)
  spec total = base.total(ground) + if base.is_hole(ground) { 0 } else { added }
  claim if cell.values(ground) returns values {
    (any value in values { value == total })
      and (values.size == 1 or not has_no_clash(run.log, state.seen, event))
  }

  held = cell.alternatives()
  log_values.alternatives_are_explained(run.log, state.seen, cell, held)
  log_values.replacement_has_its_total(run.log, state.seen, held, event, base, ground)
  log_values.no_clash_no_alternative(run.log, state.seen, held, event)
}

// An adjustment that nobody has knowingly replaced is part of an alternative, and no alternative
// has any adjustment twice.
pub proof fn adjustments_are_kept(
  run: Run,
  state: Replica,
  cell: History,
  event: Event,
  amount: Int,
) {
  require run.has_had(state, cell), run.log.has(event), event.effect == :adjust(amount)
  claim pooling.counts_once(cell.alternatives())
  claim if stands(run.log, state.seen, event) {
    any each in cell.alternatives() {
      each.adjustments.has(Adjustment { stamp: event.head.stamp, amount })
    }
  }

  log_values.alternatives_are_explained(run.log, state.seen, cell, cell.alternatives())
}

pub fn Run.new(node_count: Size, grid: Rect, sources: [Source], place: Place) -> Run {
  require place.field < sources.size and grid.has(place.cell)

  first = sources[place.field].first_form()
  states = List.filled_by(node_count, id => Replica(id, grid, sources))
  first_event = Event { head: History(first).heads[0], seen: Seen(), effect: :replace(first) }
  Run { place, nodes: states.map(state => Node(state)), states, log: [first_event] }
}

pub fn Run.save(edit self, id: NodeId) { @nodes[id].save() }

pub fn Run.tick(edit self, id: NodeId, now: Size) { _ = @nodes[id].tick(now, @nodes.size) }

pub fn Run.crash_and_restart(edit self, id: NodeId) { @nodes[id].restart() }

pub fn Run.answer(edit self, id: NodeId, question: Seen) {
  if @nodes[id].receive(:ask(question)) is not none { @sent.push(@nodes[id].replica) }
}

// Delivers an answer that was sent, or the one that its sender would have given to any question.
pub fn Run.deliver(edit self, id: NodeId, sent_index: Size, question: Seen) {
  if @place.hear_and_track(edit @nodes[id], @sent[sent_index], question, @log) {
    @states.push(@nodes[id].replica)
  }
}

// Gives a node a patch, and shows that the log still tracks its cell and what an undo would
// restore. Returns whether the patch was merged.
fn Place.hear_and_track(
  self,
  edit receiver: Node,
  sender: Replica,
  question: Seen,
  log: [Event],
) -> Bool {
  proved require is_causal(log), @is_tracked(log, sender)
  proved require @is_tracked(log, receiver.replica), @is_undo_tracked(log, receiver)

  // The sender knows of no edit by the receiver that it has lost, or could still undo.
  proved require has_own_edits(receiver.replica, sender.seen)
  proved require if @count_in(receiver.way_back) > 0 {
    @count_in(receiver.way_back) == 1 and not sender.seen.has(receiver.replica.last_stamp())
  }

  claim @is_tracked(log, receiver.replica) and @is_undo_tracked(log, receiver)
  claim receiver.replica.last_stamp() == (old receiver.replica).last_stamp()

  before = receiver.replica
  way_back = receiver.way_back
  hear(edit receiver, sender, question)
  if not is_accepted(before.seen, sender.seen, question) { return false }

  state = receiver.replica
  exchange = Exchange { question, we_saw: before.seen, they_saw: sender.seen, both_saw: state.seen }
  theirs = @history_at(sender)
  expected = exchange.merged(@history_at(before), theirs, proof_only(log))
  now = @history_at(state)
  prove now == expected

  // The same holds of what an undo would restore, in a log without the edit.
  if @history_in(way_back) is some(restored) {
    spec rest = without(log, before.last_stamp())
    expected_back = exchange.merged(restored, theirs, proof_only(rest))
    prove @goes_back_to(receiver.way_back, expected_back)
    now_back = @history_in(receiver.way_back)
    prove now_back == expected_back
  }

  true
}

// What a patch answered, what its receiver and its sender had seen, and what the receiver has then.
data Exchange { question: Seen, we_saw: Seen, they_saw: Seen, both_saw: Seen }

// What the patch makes of one history. The node has done this too, but doing it here shows the
// prover that the merge returns.
fn Exchange.merged(self, ours: History, theirs: History, log: ProofOnly<[Event]>) -> History {
  proved require is_causal(log), tracks(log, @we_saw, ours), tracks(log, @they_saw, theirs)
  proved require @we_saw.includes(@question)
  proved require every stamp: Stamp {
    @both_saw.has(stamp) == (@we_saw.has(stamp) or @they_saw.has(stamp))
  }

  claim tracks(log, @both_saw, result)

  if theirs.is_news_to(@question) {
    proof edit_log.merging_keeps_track(log, ours, @we_saw, theirs, @they_saw, @both_saw)
    return history.merged(ours, @we_saw, theirs, @they_saw)
  }

  // The patch leaves the cell out, since the sender has no edit of it that the receiver lacks.
  proof edit_log.no_news_is_nothing_new(log, @we_saw, theirs, @they_saw)
  proof edit_log.other_cells_change_nothing(log, @we_saw, @both_saw, ours)
  ours
}

fn is_accepted(we_saw: Seen, they_saw: Seen, question: Seen) -> Bool {
  not question.has_all(they_saw) and we_saw.has_all(question) and not we_saw.has_all(they_saw)
}

fn hear(edit receiver: Node, sender: Replica, question: Seen) {
  spec before = old receiver.replica
  spec accepted = is_accepted(before.seen, sender.seen, question)
  claim receiver.storage.saved == old receiver.storage.saved
    and receiver.replica.node == before.node
  claim accepted or receiver.replica == before
  claim every stamp: Stamp {
    receiver.replica.seen.has(stamp)
      == (before.seen.has(stamp) or (accepted and sender.seen.has(stamp)))
  }

  claim every field: FieldId, cell: Cell, ours: History, theirs: History {
    if accepted and before.has(field, cell, ours) and sender.has(field, cell, theirs) {
      receiver.replica.has(
        field,
        cell,
        if theirs.is_news_to(question) {
          history.merged(ours, before.seen, theirs, sender.seen)
        } else {
          ours
        },
      )
    }
  }

  // What an undo would restore merges in the same way.
  claim (receiver.way_back is none) == (old receiver.way_back is none)
  claim accepted or receiver.way_back == old receiver.way_back
  claim every place: Place {
    place.count_in(receiver.way_back) == place.count_in(old receiver.way_back)
  }

  claim every place: Place, ours: History, theirs: History {
    if accepted
        and place.goes_back_to(old receiver.way_back, ours)
        and sender.has(place.field, place.cell, theirs) {
      place.goes_back_to(
        receiver.way_back,
        if theirs.is_news_to(question) {
          history.merged(ours, before.seen, theirs, sender.seen)
        } else {
          ours
        },
      )
    }
  }

  if sender.patch_for(question) is some(patch) { _ = receiver.receive(:patch(patch)) }
}

// What an edit does to a cell with these values, if it does anything.
fn effect_of(action: Action, values: [Form]) -> Effect? {
  match action {
    :set(value) => :replace(:plain(value))
    :add(amount) => :adjust(amount)
    :settle(value) if values.size > 1 => :replace(:plain(value))
    :pick(index) if values.size > max(index, 1) => :replace(values[index])
    :settle(_) | :pick(_) => none
  }
}

pub fn Run.make(edit self, id: NodeId, change: Edit) {
  require id < @nodes.size

  // No node has ever seen the edit's stamp, even before a crash.
  claim every state in old @states { not state.seen.has(@nodes[id].replica.last_stamp()) }

  @place.make_and_track(edit @nodes[id], change, edit @log)
  state = @nodes[id].replica
  prove authors_have_saved(@nodes, state.seen)
  @states.push(state)
}

// Has a node make an edit, and logs it if it changed the cell.
fn Place.make_and_track(self, edit author: Node, change: Edit, edit log: List<Event>) {
  proved require is_causal(log), explains_every_head(log), @is_tracked(log, author.replica)
  proved require every event in log { has_own_edits(author.replica, event.seen) }
  claim is_causal(log) and explains_every_head(log)
  claim @is_tracked(log, author.replica) and @is_undo_tracked(log, author)

  // The log gains at most this edit, and nothing changes for those who haven't seen it.
  claim is_not_built_on(log, author.replica.last_stamp())
  claim every event in log { (old log).has(event) or event.seen == author.replica.seen }
  claim every seen: Seen, cell: History {
    if tracks(old log, seen, cell) and not seen.has(author.replica.last_stamp()) {
      tracks(log, seen, cell)
    }
  }

  claim every undone: Stamp, seen: Seen, cell: History {
    if tracks(without(old log, undone), seen, cell) and not seen.has(author.replica.last_stamp()) {
      tracks(without(log, undone), seen, cell)
    }
  }

  author_saw = author.replica.seen
  before = @history_at(author.replica)
  prove tracks(log, author_saw, before) and edit_log.has_no_gaps(log, author_saw)
  effect = @make_and_observe(edit author, change)
  state = author.replica
  edited = @history_at(state)

  // The node has seen one more stamp, but no edit in the log has it yet.
  spec stamp = state.last_stamp()
  prove every event in log { not event.seen.has(stamp) }
  prove every event in log { event.head.stamp != stamp }
  prove without(log, stamp) == log
  proof edit_log.other_cells_change_nothing(log, author_saw, state.seen, before)

  next = Event { effect: effect else return, head: edited.heads[0], seen: state.seen }
  held = before.alternatives()
  proof log_values.alternatives_are_explained(log, author_saw, before, held)
  proof log_values.edit_is_explained(log, author_saw, next, held)
  record(edit log, next, author_saw, edited)
}

// Has a node make an edit, and returns what that did to the cell, if anything.
fn Place.make_and_observe(self, edit author: Node, change: Edit) -> Effect? {
  claim @count_in(author.way_back) <= 1
  claim every before: History, cell: History {
    if (old author.replica).has(@field, @cell, before) and @goes_back_to(author.way_back, cell) {
      cell == before
    }
  }

  before = @history_at(author.replica)
  author.make(change)
  state = author.replica
  edited = @history_at(state)

  stamp = Stamp { time: state.seen.time_of(state.node), node: state.node }
  ground = state.sources[@field].at(@cell)
  is_touched = change.field == @field and change.area.has(@cell)
  expected = if is_touched { before.after(stamp, change.action, ground) } else { copy before }
  prove edited == expected
  prove author.way_back is some(undo) and state.would_have(undo, @field, @cell, before)

  effect = if is_touched { effect_of(change.action, before.forms(ground)) } else { none }
  prove effect is not none or edited == before
  effect
}

fn record(edit log: List<Event>, next: Event, author_saw: Seen, edited: History) {
  proved require is_causal(log),
    edit_log.comes_next(log, author_saw, next),
    edited.heads == [next.head]
  claim log == old log + [next] and is_causal(log) and tracks(log, next.seen, edited)
  claim every seen: Seen, cell: History {
    if tracks(old log, seen, cell) and not next.is_in(seen) { tracks(log, seen, cell) }
  }

  claim every stamp: Stamp, seen: Seen, cell: History {
    if tracks(without(old log, stamp), seen, cell)
        and (stamp == next.head.stamp or not next.is_in(seen)) {
      tracks(without(log, stamp), seen, cell)
    }
  } by {
    log_undo.unseen_edit_changes_nothing(old log, stamp, seen, cell, next)
  }

  // The edit is its author's only head, and nothing changes for those who haven't seen it.
  proof edit_log.editing_keeps_track(log, author_saw, next, edited)
  log.push(next)
}

// The edit is gone from the log, so all that's proved of a run holds as if it had never been made.
pub fn Run.undo(edit self, id: NodeId) -> Bool {
  require id < @nodes.size
  claim @log
    == if result { without(old @log, (old @nodes[id].replica).last_stamp()) } else { old @log }

  // Its stamp stays seen, so no later edit gets it.
  claim @nodes[id].replica.seen == old @nodes[id].replica.seen

  stamp = Stamp { time: @nodes[id].replica.seen.time_of(id), node: id }
  edited = @place.history_at(@nodes[id].replica)
  restored = @place.history_in(@nodes[id].way_back)
  if not @nodes[id].undo() { return false }

  state = @nodes[id].replica
  now = @place.history_at(state)
  prove now == (restored else edited)
  if restored is not none {
    prove tracks(without(@log, stamp), state.seen, now)
    proof log_undo.stays_causal(@log, stamp)
    proof log_undo.still_explains_every_head(@log, stamp)
    @log = @log.filter(event => event.head.stamp != stamp)
    @states.retain(other => not other.seen.has(stamp))
    prove every other in @states { @place.is_tracked(@log, other) }
  }

  prove tracks(@log, state.seen, now)
  @states.push(state)
  true
}

// Any edit can be undone at once, and any cell then has the history that it had before.
pub fn make_and_undo(edit author: Node, change: Edit, place: Place) -> Bool {
  claim result
  claim every before: History {
    if (old author.replica).has(place.field, place.cell, before) {
      author.replica.has(place.field, place.cell, before)
    }
  }

  author.make(change)
  _ = place.history_at(author.replica)  // This shows the prover that the cell has one.
  author.undo()
}
