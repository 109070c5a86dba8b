// When a device sends a `play` just to pass on the news. Every message carries its sender's news,
// so the routine ones usually do the job. They fall short in two cases:
// - A knockout's winner has news that nobody else can work out, so it tells everyone at once.
// - An onlooker may be the only one in the room who knows. But so may a whole crowd, and if each
//   told all the others, the traffic would grow with the square of their number. So each waits for
//   a while, and gives up if someone else says it first.
import random
import ./game { DeviceId }
import ./messages { Message, News }
import ./takeover { wait_in_line }
import ./timing { Stopwatch, beat_ticks, patience_ticks }

// On a sound network, whoever is in the game has all the news in the room within this long.
const catch_up_ticks = 30

// Whoever is in the game and behind is heard within this long. The slowest is a seated player with
// no dealer, who says nothing until their patience has run out and their next beat is due.
const longest_unheard = patience_ticks + beat_ticks

// An onlooker may wait for the rest of the time, less a beat for its message to arrive.
const longest_wait = catch_up_ticks - longest_unheard - beat_ticks

// Once everyone has been told, no wait runs for this long, so someone who can't hear isn't told
// again and again. It's shorter than `longest_unheard`, so it adds nothing to the worst case.
const full_rest = longest_unheard - beat_ticks

type Wait = Int where 0 <= it <= longest_wait

// How a device's news gets out at one tick.
pub type Voice =
  | routine     // Its routine messages carry it.
  | prompted    // It speaks after a wait, which begins when it hears someone who is behind.
  | unprompted  // It may be behind itself, and has no other way to show it. So it's always waiting.

pub type Relay {
  rng: random.Rng,  // It has its own, so that the shuffles don't depend on it.
  // This device has won a knockout, and heard from someone who didn't know.
  pub readonly is_urgent: Bool = false,
  ticks_left: Wait? = none,
  rest_ticks: Size = 0,
  lag: Stopwatch = Stopwatch(),  // for how long someone has been heard to be behind, with no break
}

pub fn Relay.new(id: DeviceId) -> Relay { Relay { rng: random.new(id) } }

// Called for each message, once it has been merged into the device's news.
pub fn Relay.hear(edit self, id: DeviceId, message: Message, news: News) {
  if news.table.knockout_winner == id and message.news.table.knockout_winner is none {
    @is_urgent = true
  }

  if message.news.is_behind(news) {
    @lag.run_for_a_beat()
    @start()
  } else if message.body is :play and not news.table.seats.has(message.from) {
    @finish()  // Another onlooker has said it.
  } else if message.is_for_all() and @lag.ticks <= wait_in_line(id, news) {
    // A routine message has said it. Whoever stays behind after that can't hear its sender, or else
    // is slow to. On a slow network onlookers can't stop each other in time, so each gives it
    // longer than the one before.
    @finish()
  }
}

// Returns whether there's urgent news, which the device then has to send.
pub fn Relay.take_urgent(edit self) -> Bool { replace(edit @is_urgent, false) }

// Lets one tick pass, and returns whether to speak now.
pub fn Relay.tick(edit self, voice: Voice) -> Bool {
  if @take_urgent() { return true }

  match voice {
    :routine => false
    :prompted => @count_down()
    :unprompted => {
      // A rest would leave no time for the reply.
      @rest_ticks = 0
      @start()
      @count_down()
    }
  }
}

// Begins the wait, unless it's under way.
fn Relay.start(edit self) { @ticks_left = @ticks_left else longest_wait }

// Called once everyone has been sent all that this device knows.
fn Relay.finish(edit self) {
  @ticks_left = none
  @rest_ticks = full_rest
}

// The chance of speaking doubles at each tick until it's certain, so only one or two of a crowd are
// first, whoever happens to be in the room.
fn Relay.count_down(edit self) -> Bool {
  if @lag.is_running() { @lag.tick() } else { @lag = Stopwatch() }

  if @rest_ticks > 0 {
    @rest_ticks -= 1
    return false
  }

  ticks_left = @ticks_left else return false
  is_due = ticks_left == 0 or @rng.below(1 << ticks_left) == 0
  if is_due { @finish() } else { @ticks_left = ticks_left - 1 }
  is_due
}
