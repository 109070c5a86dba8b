// When a device with no seat passes on what it knows. A whole crowd may know the same thing, and if
// each told all the others, the traffic would grow with the square of their number. So each waits
// for a while, and gives up if someone else says it first.
import random
import ./game { DeviceId }
import ./timing { beat_ticks }

// Whoever is behind is heard within 15 ticks, so this leaves time to catch up within 30.
const longest_wait = 12

// Once everyone has been told, no wait runs for this long, so someone who can't hear isn't told
// again and again. It's shorter than those 15 ticks, so the 30 still hold.
const full_rest = 12

type Wait = Int where 0 <= it <= longest_wait

pub type Relay {
  rng: random.Rng,  // It has its own, so that the shuffles don't depend on it.
  ticks_left: Wait? = none,
  rest_ticks: Size = 0,
  lag_ticks: Size = 0,  // for how long someone has kept being heard to be behind
  lag_end: Size = 0,    // They'd have been heard again by then, if they still were.
}

pub fn Relay.new(id: DeviceId) -> Relay { Relay { rng: random.new(id) } }

// Begins the wait, unless it's under way.
fn Relay.start(edit self) { @ticks_left = @ticks_left else longest_wait }

pub fn Relay.start_without_rest(edit self) {
  @rest_ticks = 0
  @start()
}

// Called once this device, or another with no seat, has passed on all that this one knows.
pub fn Relay.finish(edit self) {
  @ticks_left = none
  @rest_ticks = full_rest
}

pub fn Relay.hear_someone_behind(edit self) {
  @lag_end = @lag_ticks + beat_ticks
  @start()
}

// Called when a dealer or a player sends everyone all that this device knows. Whoever stays behind
// after that can't hear them, or else is slow to. On a slow network onlookers can't stop each other
// in time, so each gives it longer than the one before.
pub fn Relay.hear_routine_news(edit self, patience_ticks: Int) {
  if @lag_ticks <= patience_ticks { @finish() }
}

// Lets one tick pass, and returns whether to speak now. The chance doubles at each tick until it's
// certain, so only one or two of a crowd are first, whoever happens to be in the room.
pub fn Relay.tick(edit self) -> Bool {
  if @lag_ticks < @lag_end {
    @lag_ticks += 1
  } else {
    @lag_ticks = 0
    @lag_end = 0
  }

  if @rest_ticks > 0 {
    @rest_ticks -= 1
    return false
  }

  ticks_left = @ticks_left else return false
  is_due = ticks_left == 0 or @rng.below(1 << ticks_left) == 0
  if is_due { @finish() } else { @ticks_left = ticks_left - 1 }
  is_due
}
