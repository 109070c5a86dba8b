// Starts the whole crowd's wait again at every tick. Returns when the first of them spoke, and how
// many did then.
fn first_to_speak(edit crowd: [Relay]) -> (Int, Int) {
  for tick in 0..100 {
    var speakers = 0
    for edit relay in crowd {
      relay.start()
      speakers += Int(relay.tick(:prompted))
    }

    if speakers > 0 {
      for edit relay in crowd { relay.finish() }
      return (tick, speakers)
    }
  }

  panic("nobody spoke")
}

test "someone always speaks in time, and on average fewer than two of any crowd do" {
  size = each(1, 2, 30, 1000)
  gap = each(1, 2, 64)
  var crowd = List.filled_by(size, index => Relay(DeviceId(5 + index * gap))), total = 0
  for turn in 0..200 {
    (tick, speakers) = first_to_speak(edit crowd)
    rest = if turn == 0 { 0 } else { 12 }
    expect rest <= tick <= rest + 12
    total += speakers
  }

  expect total < 2 * 200
}

test "a wait ends in silence if everyone is told first" {
  var relay = Relay(0)
  relay.start()
  relay.finish()
  for _ in 0..100 { expect not relay.tick(:prompted) }
}

test "an unprompted voice speaks every 13 ticks or sooner, and a routine one leaves a wait alone" {
  var relay = Relay(each(0..20)), silence = 0
  for _ in 0..100 {
    silence = if relay.tick(:unprompted) { 0 } else { silence + 1 }
    expect silence < 13
  }

  relay.start()
  for _ in 0..100 { expect not relay.tick(:routine) }
}
