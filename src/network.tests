import ./messages { News }
import ./people { ann, bo, cy, dee }

fn Network.send_beat(edit self) {
  message = Message { from: ann, news: News.opening(ann, [bo]), body: :beat }
  @send(message, Delivery { message: 7, to: bo })
}

// Returns the tick at which each copy arrives.
fn Network.drain(edit self) -> List<Int> {
  var ticks = List<Int>()
  for _ in 0..30 {
    for _ in @advance() { ticks.push(@now) }
  }

  ticks
}

fn arrivals_with(faults: [Fault]) -> List<Int> {
  var network = Network(1)
  for fault in faults { network.add_fault(fault) }
  network.send_beat()
  network.drain()
}

test "each fault has its effect" {
  expect arrivals_with([]) == [1]
  expect arrivals_with([Fault { effect: :lose }]) == []
  expect arrivals_with([Fault { effect: :delay(5) }]) == [6]
  expect arrivals_with([Fault { effect: :repeat(5) }]) == [1, 6]
}

test "the latest fault that matches is the one that applies" {
  expect arrivals_with([Fault { effect: :lose, kind: :beat, from: ann, to: bo }]) == []
  expect arrivals_with([Fault { effect: :lose, kind: :draw }]) == [1]
  expect arrivals_with([Fault { effect: :lose, from: bo }]) == [1]
  expect arrivals_with([Fault { effect: :lose, to: ann }]) == [1]
  expect arrivals_with([Fault { effect: :lose }, Fault { effect: :delay(2), to: bo }]) == [3]
}

test "a message that's said to be lost for all reaches nobody" {
  var network = Network(1)
  for _ in 0..2 {
    effect: Effect = each(:lose, :delay(1))
    network.add_fault(Fault { effect, from: each(none, ann, bo), to: each(none, bo, cy) })
  }

  message = Message { from: ann, news: News.opening(ann, [bo]), body: :beat }
  for to in [bo, cy, dee] { network.send(message, Delivery { message: 7, to }) }
  if network.loses_for_all(message) { expect network.drain() == [] }
}

test "a held message arrives once the network is mended" {
  var network = Network(1)
  network.add_fault(Fault { effect: :hold })
  network.send_beat()
  expect network.drain() == [] and network.is_carrying(7)
  network.mend()
  network.send_beat()
  expect network.drain() == [31, 31] and not network.is_carrying(7)
}

test "noise loses, delays and repeats messages" {
  var network = Network(1), counts = Set<Int>()
  network.set_noise(100)
  for _ in 0..50 {
    sent = network.now
    network.send_beat()
    ticks = network.drain()
    expect ticks != [sent + 1]
    counts.add(ticks.size)
  }

  expect counts == Set.of([0, 1, 2])
}
