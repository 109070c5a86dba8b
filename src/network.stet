// The simulated network. It decides when each message arrives, and can't change what one says.
import random
import ./game { DeviceId }
import ./messages { Kind, Message }
import ./round { MessageId }

// The longest that noise holds up a message. Devices lose patience with a dealer sooner than that.
const max_noise_ticks = 20

pub type Ticks = u32
pub type Percent = Int where 0 <= it <= 100

pub type Effect = lose | hold | delay(Ticks) | repeat(Ticks)

// A fault affects every message that matches it. A field that's none matches any message.
pub data Fault { effect: Effect, kind: Kind? = none, from: DeviceId? = none, to: DeviceId? = none }

pub data Delivery { message: MessageId, to: DeviceId }

pub type Network {
  rng: random.Rng,
  faults: List<Fault> = [],
  noise: Percent = 0,
  pub readonly now: Size = 0,
  arrivals: Map<Int, List<Delivery>> = Map(),  // by tick
  held: List<Delivery> = [],
  copies: Map<MessageId, Int> = Map(),  // how many deliveries of each message are still to be made
}

pub fn Network.new(seed: u64) -> Network { Network { rng: random.new(seed) } }

pub fn Network.add_fault(edit self, fault: Fault) { @faults.push(fault) }

pub fn Network.set_noise(edit self, noise: Percent) { @noise = noise }

// Ends every fault and the noise. Held messages arrive at the next tick.
pub fn Network.mend(edit self) {
  @faults.clear()
  @noise = 0
  @arrivals.get_or_insert(@now + 1, []).append(replace(edit @held, []))
}

// Drops every message, and keeps the faults.
pub fn Network.empty(edit self) {
  @arrivals.clear()
  @held.clear()
  @copies.clear()
}

pub fn Network.send(edit self, message: Message, delivery: Delivery) {
  fault = @faults.last_where(fault => fault.matches(message, delivery.to))
  match fault?.effect else @noise_effect() {
    none => @schedule(delivery, 0)
    some(:lose) => {}
    some(:hold) => {
      @held.push(delivery)
      @copies.increment(delivery.message)
    }
    some(:delay(ticks)) => @schedule(delivery, ticks)
    some(:repeat(ticks)) => {
      @schedule(delivery, 0)
      @schedule(delivery, ticks)
    }
  }
}

// Whether a fault loses this message, whoever it's for. Onlookers who can't hear each other all
// pass on the news, so it saves time not to try every pair of them.
pub fn Network.loses_for_all(self, message: Message) -> Bool {
  @faults.last_where(fault => fault.may_match(message)) is some(fault)
    and fault.effect is :lose
    and fault.to is none
}

fn Fault.may_match(self, message: Message) -> Bool {
  (@kind is none or @kind == message.kind()) and (@from is none or @from == message.from)
}

fn Fault.matches(self, message: Message, to: DeviceId) -> Bool {
  @may_match(message) and (@to is none or @to == to)
}

fn Network.noise_effect(edit self) -> Effect? {
  if @rng.below(100) >= @noise { return none }
  ticks = Ticks(@rng.between(1, max_noise_ticks))
  @rng.choice([Effect.lose, :delay(ticks), :repeat(ticks)])
}

fn Network.schedule(edit self, delivery: Delivery, delay: Ticks) {
  @arrivals.get_or_insert(@now + 1 + delay, []).push(delivery)
  @copies.increment(delivery.message)
}

// Moves to the next tick, and returns what arrives then.
pub fn Network.advance(edit self) -> List<Delivery> {
  @now += 1
  arrived = @arrivals.swap_remove(@now) else []
  for delivery in arrived {
    @copies[delivery.message] -= 1
    if @copies[delivery.message] == 0 { @copies.swap_remove(delivery.message) }
  }

  arrived
}

pub fn Network.is_carrying(self, message: MessageId) -> Bool { @copies.has(message) }
