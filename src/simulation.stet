// Runs a script: passes time, carries the devices' messages and records their screens.
import random
import ./game { DeviceId, Move }
import ./network { Delivery, Network, Ticks }
import ./notices { Notice, Screen }
import ./reports { may_show }
import ./round { Action, Round }
import ./script { Line, Script }
import ./transcript { Transcript }

// The time that passes after a deal or a move. On a sound network, that's enough to complete it.
const move_ticks = 3

type Simulation {
  people: Size,
  rng: random.Rng,
  network: Network,
  transcript: Transcript,
  round: Round? = none,
  rounds_dealt: Size = 0,
  away: Set<DeviceId> = Set(),  // Their devices sleep, and keep what they know.
}
  claim every method except [current_round] { @transcript.viewer == old @transcript.viewer }

// Returns what the viewer saw, or what everyone did.
pub fn run(script: Script, viewer: DeviceId?) -> Text {
  var simulation = Simulation(script, viewer)
  for line in script.lines { simulation.follow(line) }
  simulation.summarize()
  simulation.transcript.text
}

fn Simulation.new(script: Script, viewer: DeviceId?) -> Simulation {
  claim result.transcript.viewer == viewer

  var rng = random.new(script.seed)
  network = Network(rng.next())
  Simulation {
    people: script.names.size,
    rng,
    network,
    transcript: Transcript(script.names, viewer),
  }
}

fn Simulation.current_round(self) -> edit Round {
  @round else panic("a script deals before anyone moves or waits")
}

fn Simulation.follow(edit self, line: Line) {
  if line.step is not :deal(_, _, _) | :look {
    @transcript.add_script_line(@network.now, line.text)
  }

  match line.step {
    :deal(dealer, players, is_knockout) => {
      @deal(dealer, players, is_knockout)
      @wait(move_ticks)
    }
    :move(person, move) => {
      @move(person, move)
      @wait(move_ticks)
    }
    :leave(person) => @away.add(person)
    :come_back(person) => @away.swap_remove(person)
    :fault(fault) => @network.add_fault(fault)
    :noise(percent) => @network.set_noise(percent)
    :mend => @network.mend()
    :wait(ticks) => @wait(ticks)
    :autoplay(ticks) => @autoplay(ticks)
    :look => {
      @summarize()
      @transcript.add_gap()
    }
  }
}

fn Simulation.summarize(edit self) {
  if @round is some(round) { @transcript.add_summary(@network.now, round, @away) }
}

fn Simulation.deal(edit self, dealer: DeviceId, players: [DeviceId], is_knockout: Bool) {
  @summarize()
  @network.empty()
  @round = Round(@people, dealer, players, is_knockout, edit @rng)
  @rounds_dealt += 1
  @transcript.add_heading(@rounds_dealt, dealer, players, is_knockout)

  // The dealer's first beat goes out at once.
  var screen = Screen()
  @step(dealer, :tick, edit screen)
}

fn Simulation.move(edit self, person: DeviceId, move: Move) {
  var screens = List.filled(@people, Screen())
  @try_step(person, :move(move), edit screens[person]) catch refusal {
    @transcript.add_refusal(@network.now, person, move, refusal)
  }

  @show(screens)
}

fn Simulation.wait(edit self, ticks: Ticks) {
  for _ in 0..ticks { @tick() }
}

// Everyone who is present moves as soon as they can. It stops early once they all know that the
// round is over.
fn Simulation.autoplay(edit self, ticks: Ticks) {
  for _ in 0..ticks {
    if @has_ended_for_all() { return }
    for person in 0..@people {
      if @away.has(person) { continue }
      if @current_round().devices[person].draw_refusal() is none { @move(person, :draw) }
      if @current_round().devices[person].discard_refusal() is none {
        @move(person, :discard(none))
      }
    }

    @tick()
  }
}

fn Simulation.has_ended_for_all(self) -> Bool {
  round = @current_round()
  round.overview.table.is_over()
    and round.devices.all(device => @away.has(device.id) or device.news.table.is_over())
}

fn Simulation.tick(edit self) {
  var screens = List.filled(@people, Screen())
  arrivals = @network.advance()
  for Delivery { message, to } in arrivals {
    // One device's step never makes another's screen show too much.
    invariant are_discreet(@round, screens)

    @step(to, :receive(message), edit screens[to])
  }

  for Delivery { message, .. } in arrivals {
    if not @network.is_carrying(message) { @current_round().forget(message) }
  }

  for person in 0..@people {
    // Nor does its tick.
    invariant are_discreet(@round, screens)

    @step(person, :tick, edit screens[person])
  }

  @show(screens)
}

fn Simulation.show(edit self, screens: [Screen]) {
  proved require are_discreet(@round, screens)

  @transcript.add_screens(@network.now, screens)
}

// Each person's screen has only what their own device may show.
spec fn are_discreet(round: Round?, screens: [Screen]) -> Bool {
  every id, screen in screens {
    every notice in screen { is_showable(round, id, notice) }
  }
}

spec fn is_showable(round: Round?, id: Int, notice: Notice) -> Bool {
  round is some(current)
    and 0 <= id < current.devices.size
    and may_show(current.devices[id], notice)
}

fn Simulation.step(edit self, device: DeviceId, action: Action, edit screen: Screen) {
  claim every id: DeviceId {
    every notice: Notice {
      if is_showable(old @round, id, notice) { is_showable(@round, id, notice) }
    }
  }

  claim every notice in screen {
    (old screen).has(notice) or is_showable(@round, device, notice)
  }

  if @away.has(device) { return }
  @try_step(device, action, edit screen) catch _ {
    panic("a device refuses only its owner's moves")
  }
}

// Has a device act, and hands what it sends to the network.
fn Simulation.try_step(edit self, device: DeviceId, action: Action, edit screen: Screen) {
  id = @current_round().act(device, action, edit screen) else return
  message = @current_round().mail[id]
  if not @network.loses_for_all(message) {
    for to in 0..@people {
      if message.is_for(to) { @network.send(message, Delivery { message: id, to }) }
    }
  }

  if not @network.is_carrying(id) { @current_round().forget(id) }
}
