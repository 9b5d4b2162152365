// Sends the numbers below 10,000 from node 0 to node 1, and returns those that arrive in time.
fn carry(edit network: Network<Int>) -> List<Int> {
  var rng = random.new(1), arrived = List<Int>()
  for message in 0..10_000 {
    network.send(Envelope { sender: 0, receiver: 1, message }, edit rng)
  }

  for _ in 0..=network.faults.delay { arrived.append(network.tick().map(each => each.message)) }
  expect network.arriving_at.is_empty() and network.copies_left.is_empty()
  arrived
}

test "with no faults, each message arrives once and in order" {
  var network = Network<Int>()
  expect carry(edit network) == List.filled_by(10_000, message => message)
}

test "faults lose, repeat and reorder messages, and are counted" {
  var network = Network<Int>()
  network.faults = Faults { loss: 30, repeat: 20, delay: 5 }
  arrived = carry(edit network)
  Counts { sent, lost, repeated } = network.counts
  expect sent == 10_000 and 2800 < lost < 3200 and 1250 < repeated < 1550
  expect arrived.size == sent - lost + repeated and Set.of(arrived).size == sent - lost
  expect not arrived.is_sorted()
}

test "messages can't cross a split, but flow on each side of it" {
  var network = Network<Int>()
  network.cut_off.add(each(0, 1))
  expect carry(edit network).is_empty() and network.counts.lost == 10_000

  network.cut_off.extend([0, 1])
  expect carry(edit network).size == 10_000
}

test "a repeated message that a split stops is lost only once" {
  var network = Network<Int>()
  network.faults = Faults { repeat: 100 }
  network.cut_off.add(0)
  expect carry(edit network).is_empty()
  expect network.counts == Counts { sent: 10_000, lost: 10_000, repeated: 10_000 }
}

type Delay = Int where 0 <= it <= 3
type Step = send | tick | split | heal

test "the lost messages are just those of which no copy arrives" (
  loss: Percent,
  repeat: Percent,
  delay: Delay,
  steps: List<Step>,
  seed: Int,
) {
  var network = Network<Int>(), rng = random.new(seed), arrived = Set<Int>()
  network.faults = Faults { loss, repeat, delay }
  for message, step in steps + List.filled(delay + 1, Step.tick) {
    match step {
      :send => network.send(Envelope { sender: 0, receiver: 1, message }, edit rng)
      :tick => arrived.extend(network.tick().map(each => each.message))
      :split => network.cut_off = Set.of([0])
      :heal => network.cut_off = Set()
    }
  }

  expect network.counts.sent == steps.count(step => step is :send)
  expect network.counts.lost == network.counts.sent - arrived.size
}
