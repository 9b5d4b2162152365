// Carries out a script on a cluster.
import ./cluster { Cluster, NodeDown }
import ./export { Disputed, Export, Undisputed }
import ./replica { FieldId }
import ./report
import ./script { FileName, Script, Setup, Step }
import ./source { Source }
import ./version { NodeId }

pub type Outcome = complete | skipped_a_write

pub data Unwritable { line_number: Int, message: Text }

// Says whether every edit and undo so far was carried out.
pub spec fn no_edit_was_skipped() -> Bool {
  Cluster.make never failed and Cluster.undo never failed and Cluster.undo never returned false
}

// Stops at the first map that can't be written.
pub fn run<E>(
  plan: Script,
  sources: [Source],
  seed: Int,
  print: fn(Str),
  write: fn(FileName?, Export) fails E,
) -> Outcome {
  setup = plan.setup
  var nodes = Cluster(setup.nodes.size, setup.grid, sources, seed), outcome = Outcome.complete

  // To stay ready for an undo, a node merges patches twice in its latest edit's area.
  nodes.allows_undo = plan.steps.any(step => step.command is :undo(_))

  var first_missed: Int? = none  // the line of the first edit or undo that was skipped
  for step in plan.steps {
    invariant first_missed is not none or no_edit_was_skipped()

    // A script can't know when a node will crash by chance, or what it will have heard, so these
    // aren't its mistakes.
    reason = carry_out(edit nodes, step, setup, first_missed, print, write) catch NodeDown(down) {
      "{setup.nodes[down.id]} is down"
    }

    if reason is some(why) {
      print("skipped line {step.line_number}: {why}")
      if step.command is :write(_, _, _) { outcome = :skipped_a_write }
      if step.command is :make(_, _) | :undo(_) and first_missed is none {
        first_missed = step.line_number
      }
    }
  }

  if nodes.network.now > 0 { print(summary(nodes)) }
  outcome
}

// Returns the reason if an undo or a write is skipped.
fn carry_out<E>(
  edit nodes: Cluster,
  step: Step,
  setup: Setup,
  first_missed: Int?,
  print: fn(Str),
  write: fn(FileName?, Export) fails E,
) -> Text? {
  command = step.command
  match command {
    :make(id, change) => nodes.make(id, change)
    :undo(id) => if not nodes.undo(id) { return "{setup.nodes[id]} has no edit that can be undone" }
    :show(id, field, window) | :pieces(id, field, window) => {
      title = title_of(id, field, setup)
      state = nodes.replica_of(id)
      lines = if command is :show(_, _, _) {
        report.values(title, state.fields[field], state.sources[field], window)
      } else {
        report.pieces(title, state.fields[field], window, setup.nodes)
      }

      for line in lines { print(line) }
    }
    :write(id, field, file) => return write_field(
      nodes, setup, step.line_number, first_missed, id, field, file, print, write,
    )
    :send(sender, receiver) => nodes.send(sender, receiver)
    :crash(id) => nodes.crash(id)
    :restart(id) => nodes.restart(id)
    :faults(faults, crash_chance) => {
      nodes.network.faults = faults
      nodes.crash_chance = crash_chance
    }
    :split(ids) => nodes.network.cut_off = Set.of(ids)
    :run(ticks) => for _ in 0..ticks { nodes.tick() }
    :sync => nodes.sync()
  }

  none
}

// Returns the reason if the write is skipped. Where several refusals apply, the first is given.
fn write_field<E>(
  nodes: Cluster,
  setup: Setup,
  line_number: Int,
  first_missed: Int?,
  id: NodeId,
  field: FieldId,
  file: FileName?,
  print: fn(Str),
  write: fn(FileName?, Export) fails E,
) -> Text? {
  title = title_of(id, field, setup)
  state = nodes.replica_of(id)
  undisputed = Undisputed(state.fields[field], state.sources[field]) catch found {
    return "{title} has {found.cell_count} of {setup.grid.cell_count()} cells disputed"
  }

  if first_missed is some(line) { return "line {line} was skipped, so the map may be wrong" }

  exported = Export(undisputed) catch found {
    cause = "{title} is beyond 64 bits at {found.cell.x},{found.cell.y}"
    fail Unwritable { line_number, message: "can't write {file else "the map"}: {cause}" }
  }

  write(file, exported)
  if file is some(name) { print("{title}: wrote {name}") }
  none
}

fn title_of(id: NodeId, field: FieldId, setup: Setup) -> Text {
  "{setup.fields[field].name} at {setup.nodes[id]}"
}

fn summary(nodes: Cluster) -> Text {
  counts = nodes.network.counts
  ticks = nodes.network.now.with_noun("tick", "ticks")
  messages = counts.sent.with_noun("message", "messages")
  faults = "{counts.lost.with_commas()} lost, {counts.repeated.with_commas()} repeated"
  crashes = nodes.crash_count.with_noun("crash", "crashes")
  state = if nodes.is_in_step() { "in step" } else { "not in step" }
  "{ticks}, {messages} ({faults}), {crashes}: the nodes are {state}"
}
