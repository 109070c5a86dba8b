// When a device with no seat passes on what it knows. A whole crowd may know the same thing, and if
// each told all the others, the traffic would grow with the square of their number. So each waits
// for a while, and gives up if someone else says it first.
import random
import ./game { DeviceId }

// Whoever is behind is heard within 15 ticks, so this leaves time to catch up within 30.
const longest_wait = 12

type Wait = Int where 0 <= it <= longest_wait

pub type Relay {
  rng: random.Rng,  // It has its own, so that the shuffles don't depend on it.
  ticks_left: Wait? = none,
}

pub fn Relay.new(id: DeviceId) -> Relay { Relay { rng: random.new(id) } }

// Begins the wait, unless it's under way.
pub fn Relay.start(edit self) { @ticks_left = @ticks_left else longest_wait }

pub fn Relay.cancel(edit self) { @ticks_left = none }

// Lets one tick pass, and returns whether to speak now. The chance doubles at each tick until it's
// certain, so only one or two of a crowd are first, whoever happens to be in the room.
pub fn Relay.tick(edit self) -> Bool {
  ticks_left = @ticks_left else return false
  is_due = ticks_left == 0 or @rng.below(1 << ticks_left) == 0
  @ticks_left = if is_due { none } else { ticks_left - 1 }
  is_due
}
