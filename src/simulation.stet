// Carries out a script on a cluster.
import ./cluster { Cluster, NodeDown }
import ./report
import ./script { Command, Script, Setup }
import ./source { Source }

pub fn run(plan: Script, sources: [Source], seed: Int, print: fn(Str)) {
  setup = plan.setup
  var nodes = Cluster(setup.nodes.size, setup.grid, sources, seed)
  for step in plan.steps {
    // A script can't know when a node will crash by chance, so this isn't its mistake.
    carry_out(edit nodes, step.command, setup, print) catch NodeDown(down) {
      print("skipped line {step.line_number}: {setup.nodes[down.id]} is down")
    }
  }

  if nodes.network.now > 0 { print(summary(nodes)) }
}

fn carry_out(edit nodes: Cluster, command: Command, setup: Setup, print: fn(Str)) {
  match command {
    :make(id, change) => nodes.make(id, change)
    :show(id, field, window) | :pieces(id, field, window) => {
      title = "{setup.fields[field].name} at {setup.nodes[id]}"
      state = nodes.replica_of(id)
      lines = if command is :show(_, _, _) {
        report.values(title, state.fields[field], state.sources[field], window)
      } else {
        report.pieces(title, state.fields[field], window, setup.nodes)
      }

      for line in lines { print(line) }
    }
    :send(sender, receiver) => nodes.send(sender, receiver)
    :crash(id) => nodes.crash(id)
    :restart(id) => nodes.restart(id)
    :faults(faults, crash_chance) => {
      nodes.network.faults = faults
      nodes.crash_chance = crash_chance
    }
    :split(ids) => nodes.network.cut_off = Set.of(ids)
    :run(ticks) => for _ in 0..ticks { nodes.tick() }
    :sync => nodes.sync()
  }
}

fn summary(nodes: Cluster) -> Text {
  counts = nodes.network.counts
  ticks = nodes.network.now.with_noun("tick", "ticks")
  messages = counts.sent.with_noun("message", "messages")
  faults = "{counts.lost.with_commas()} lost, {counts.repeated.with_commas()} repeated"
  crashes = nodes.crash_count.with_noun("crash", "crashes")
  state = if nodes.is_in_step() { "in step" } else { "not in step" }
  "{ticks}, {messages} ({faults}), {crashes}: the nodes are {state}"
}
