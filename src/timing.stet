// The pace at which devices speak. src/takeover.stet and src/relay.stet both keep time by it.

// A device repeats itself once in this many ticks. That's longer than a request and its reply take.
pub const beat_ticks = 3

// A dealer who hasn't been heard for this long may have gone.
pub const patience_ticks = 4 * beat_ticks

// Times something that's heard again at every beat for as long as it lasts, such as an alarm.
pub type Stopwatch { pub readonly ticks: Size = 0, ticks_to_run: Size = 0 }

pub fn Stopwatch.new() -> Stopwatch { Stopwatch {} }

// Keeps it running until the next beat is due.
pub fn Stopwatch.run_for_a_beat(edit self) { @ticks_to_run = beat_ticks }

pub fn Stopwatch.is_running(self) -> Bool { @ticks_to_run > 0 }

pub fn Stopwatch.tick(edit self) {
  if not @is_running() { return }
  @ticks_to_run -= 1
  @ticks += 1
}

test "a stopwatch counts only the beat after each hearing, and overlapping ones once" {
  var stopwatch = Stopwatch()
  for tick in 0..20 {
    if tick is 2 | 3 | 10 { stopwatch.run_for_a_beat() }
    stopwatch.tick()
  }

  expect stopwatch.ticks == 4 + 3 and not stopwatch.is_running()
}
