// Carries out a script on a cluster.
import ./cluster { Cluster }
import ./export { Export, Undisputed }
import ./rect { Rect }
import ./replica { FieldId }
import ./report
import ./script { FileName, Script, Setup, Step }
import ./skip { Skip }
import ./source { Source }
import ./version { NodeId }

pub type Outcome = complete | skipped_a_write

pub data Unwritable { line_number: Int, message: Text }

// Says whether every edit and undo so far was carried out.
pub spec fn no_edit_was_skipped() -> Bool {
  Cluster.make never failed and Cluster.undo never failed and Cluster.undo never returned false
}

type Simulation {
  setup: read Setup,
  cluster: Cluster,
  first_missed: Int? = none,  // the line of the first edit or undo that was skipped
  outcome: Outcome = :complete,
}

// Stops at the first map that can't be written.
pub fn run<E>(
  plan: Script,
  sources: [Source],
  seed: Int,
  print: fn(Str),
  write: fn(FileName?, Export) fails E,
) -> Outcome {
  setup = plan.setup
  will_never_undo = not plan.steps.any(step => step.command is :undo(_))
  cluster = Cluster(setup.nodes.size, setup.grid, sources, seed, will_never_undo)

  var simulation = Simulation { setup, cluster }
  for step in plan.steps {
    invariant simulation.first_missed is not none or no_edit_was_skipped()

    simulation.carry_out(step, print, write) catch Skip(why) {
      print("skipped line {step.line_number}: {explain(why, setup)}")
    }
  }

  if simulation.cluster.network.now > 0 { print(summary(simulation.cluster)) }
  simulation.outcome
}

// Fails with a Skip if the line is skipped.
fn Simulation.carry_out<E>(
  edit self,
  step: Step,
  print: fn(Str),
  write: fn(FileName?, Export) fails E,
) {
  match step.command {
    :make(id, change) => @cluster.make(id, change) catch why { @skip_edit(step.line_number, why) }
    :undo(id) => @undo(id) catch why { @skip_edit(step.line_number, why) }
    :show(id, field, window) => for line in @values(id, field, window) { print(line) }
    :pieces(id, field, window) => for line in @pieces(id, field, window) { print(line) }
    :write(id, field, file) => {
      exported = @export(id, field, file, step.line_number) catch Skip(why) { @skip_write(why) }
      write(file, exported)
      if file is some(name) { print("{title_of(id, field, @setup)}: wrote {name}") }
    }
    :send(sender, receiver) => @cluster.send(sender, receiver)
    :crash(id) => @cluster.crash(id)
    :restart(id) => @cluster.restart(id)
    :faults(faults, crash_chance) => {
      @cluster.network.faults = faults
      @cluster.crash_chance = crash_chance
    }
    :split(ids) => @cluster.network.cut_off = Set.of(ids)
    :run(ticks) => for _ in 0..ticks { @cluster.tick() }
    :sync => @cluster.sync()
  }
}

fn Simulation.skip_edit(edit self, line_number: Int, why: Skip) -> never {
  if @first_missed is none { @first_missed = line_number }
  fail why
}

fn Simulation.skip_write(edit self, why: Skip) -> never {
  @outcome = :skipped_a_write
  fail why
}

fn Simulation.undo(edit self, id: NodeId) {
  if not @cluster.undo(id) { fail Skip.nothing_to_undo(id) }
}

fn Simulation.values(self, id: NodeId, field: FieldId, window: Rect) -> List<Text> {
  state = @cluster.replica_of(id)
  report.values(title_of(id, field, @setup), state.fields[field], state.sources[field], window)
}

fn Simulation.pieces(self, id: NodeId, field: FieldId, window: Rect) -> List<Text> {
  state = @cluster.replica_of(id)
  report.pieces(title_of(id, field, @setup), state.fields[field], window, @setup.nodes)
}

// A write is refused for the first of these: its node is down, it sees a dispute, an edit was
// missed, or a value is too large. Only the last stops the run.
fn Simulation.export(
  self,
  id: NodeId,
  field: FieldId,
  file: FileName?,
  line_number: Int,
) -> Export {
  state = @cluster.replica_of(id)
  undisputed = Undisputed(state.fields[field], state.sources[field]) catch found {
    fail Skip.disputed(id, field, found.cell_count)
  }

  if @first_missed is some(missed) { fail Skip.missed_edit(missed) }

  Export(undisputed) catch found {
    cause = "{title_of(id, field, @setup)} is beyond 64 bits at {found.cell.x},{found.cell.y}"
    fail Unwritable { line_number, message: "can't write {file else "the map"}: {cause}" }
  }
}

fn explain(why: Skip, setup: Setup) -> Text {
  match why {
    :node_down(id) => "{setup.nodes[id]} is down"
    :nothing_to_undo(id) => "{setup.nodes[id]} has no edit that can be undone"
    :disputed(id, field, count) =>
      "{title_of(id, field, setup)} has {count} of {setup.grid.cell_count()} cells disputed"
    :missed_edit(line_number) => "line {line_number} was skipped, so the map may be wrong"
  }
}

fn title_of(id: NodeId, field: FieldId, setup: Setup) -> Text {
  "{setup.fields[field].name} at {setup.nodes[id]}"
}

fn summary(cluster: Cluster) -> Text {
  counts = cluster.network.counts
  ticks = cluster.network.now.with_noun("tick", "ticks")
  messages = counts.sent.with_noun("message", "messages")
  faults = "{counts.lost.with_commas()} lost, {counts.repeated.with_commas()} repeated"
  crashes = cluster.crash_count.with_noun("crash", "crashes")
  state = if cluster.is_in_step() { "in step" } else { "not in step" }
  "{ticks}, {messages} ({faults}), {crashes}: the nodes are {state}"
}
