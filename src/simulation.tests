// Night runs a script a line at a time and makes up trouble, for the tests in src/nights/ and
// src/transcript.tests. The tests at the end are of the simulation itself: its time and its rounds.
import ./cards { Card, card_name, deck_size, full_deck }
import ./device { Role }
import ./messages { Kind }
import ./network { Effect, Fault, Percent }
import ./people { ann, bo, cy, dee, everyone, flo, gus }
import ./script { Step }
import ./scripted { cards_dealt, run_script, table_of_two }

// Everyone after Flo begins as a player. With all fourteen, the pile usually runs out, and there
// may be no room for a newcomer.
pub type People = Int where 6 <= it <= 14

// Short enough that the round usually isn't over.
pub type StormLength = Int where 0 <= it <= 15

// Cy and Flo may join. Dee and Eve never do, so some device can always deal.
const joiners: List<DeviceId> = [cy, flo]

// A script that's run as it's written, so that each line can suit what has happened.
pub type Night {
  pub readonly script: Script,
  simulation: Simulation,
  pub rng: random.Rng,
  has_folds: Bool = false,
}

pub fn Night.before_dealing(seed: u64, people: Size, viewer: DeviceId? = none) -> Night {
  script = Script { names: copy everyone[..people], seed }
  Night { script, simulation: Simulation(script, viewer), rng: random.new(seed) }
}

// Dee deals to Ann, Bo and everyone after Flo.
pub fn Night.new(
  seed: u64,
  people: People,
  has_folds: Bool = false,
  is_knockout: Bool = false,
) -> Night {
  var night = Night { ..Night.before_dealing(seed, people), has_folds }
  var players: List<DeviceId> = [ann, bo]
  for person in gus..people { players.push(person) }
  night.take_step(:deal(dee, players, is_knockout))
  night
}

pub fn Night.follow(edit self, take line: Line) {
  @simulation.follow(line)
  @script.lines.push(line)
}

pub fn Night.take_step(edit self, take step: Step) { @follow(Line { text: "", step }) }

// Mends the network, and brings everyone back.
pub fn Night.mend_and_gather(edit self, except: [DeviceId] = []) {
  @take_step(:mend)
  for person in 0..@simulation.people {
    if not except.has(person) { @take_step(:come_back(person)) }
  }
}

pub fn Night.round(self) -> read Round { @simulation.current_round() }

pub fn Night.role(self, person: DeviceId) -> Role { @round().devices[person].role }

// Everyone who neither plays nor has asked to.
pub fn Night.possible_dealers(self) -> List<DeviceId> {
  @round().devices.filter(device => device.role is not :player(_)).map(device => device.id)
}

pub fn Night.away(self) -> List<DeviceId> { @simulation.away.keys() }

pub fn Night.printed(self) -> Str { @simulation.transcript.text }

pub fn random_fault(people: Int, edit rng: random.Rng) -> Fault {
  ticks = Ticks(rng.below(60))
  Fault {
    effect: rng.choice([Effect.lose, :hold, :delay(ticks), :repeat(ticks)]) else :lose,
    kind: if rng.chance(0.6) { rng.choice(Kind.all) } else { none },
    from: if rng.chance(0.5) { rng.below(people) } else { none },
    to: if rng.chance(0.5) { rng.below(people) } else { none },
  }
}

fn Simulation.random_trouble(self, edit rng: random.Rng) -> Step {
  person = rng.below(@people)
  joiner = joiners[rng.below(joiners.size)]
  match rng.below(10) {
    0 | 1 => :leave(@current_round().overview.term.dealer)
    2 => :leave(person)
    3 | 4 | 5 => :come_back(rng.choice(@away.keys()) else person)
    6 => :fault(random_fault(@people, edit rng))
    7 => :noise(Percent(rng.below(70)))
    8 if not @away.has(joiner) => :move(joiner, :join)
    else => :mend
  }
}

// Someone tries a move, often out of turn, and may name a card in their own or another's hand.
fn Simulation.random_attempt(self, edit rng: random.Rng) -> Line {
  person = rng.below(@people)
  if @away.has(person) { return Line { text: "look", step: :look } }
  if rng.chance(0.2) {
    return Line { text: "{everyone[person]} draws", step: :move(person, :draw) }
  }

  device = @current_round().devices[person]
  hand: List<Card> = if device.role is :player(player) {
    player.hand(device.news.table)
  } else {
    []
  }

  card: Card = (if rng.chance(0.7) { rng.choice(hand) } else { none }) else rng.below(deck_size)
  Line {
    text: "{everyone[person]} discards {card_name(card)}",
    step: :move(person, :discard(card)),
  }
}

// Someone tries to fold. It's often the player on turn, who may be in the middle of a draw.
fn Night.try_folding(edit self) {
  anyone = @rng.below(@simulation.people)
  on_turn = @round().overview.table.turn()
  person = (if @rng.chance(0.6) { on_turn } else { none }) else anyone
  if @simulation.away.has(person) { return }
  if @rng.chance(0.5) { @take_step(:move(person, :draw)) }
  @take_step(:move(person, :fold))
}

pub fn Night.make_trouble(edit self) {
  if @has_folds and @rng.chance(0.15) { @try_folding() }

  // Folds come in bursts in a knockout, so that the last ones often cross.
  if @round().overview.table.is_knockout and @rng.chance(0.3) {
    for _ in 0..@simulation.people { @try_folding() }
  }

  @take_step(@simulation.random_trouble(edit @rng))
  if @rng.chance(0.25) { @follow(@simulation.random_attempt(edit @rng)) }
  @take_step(:autoplay(Ticks(@rng.below(15))))
}

// Plays a round through every kind of trouble, and then lets it finish in peace.
pub fn stormy_night(
  seed: u64,
  people: People,
  has_folds: Bool = false,
  is_knockout: Bool = false,
) -> Night {
  var night = Night(seed, people, has_folds, is_knockout)
  for _ in 0..40 {
    night.make_trouble()
    round = night.round()
    expect full_deck().all(card => round.places(card).size == 1)
  }

  night.mend_and_gather()
  night.take_step(:autoplay(500))
  night.take_step(:look)
  night
}

// Everyone but those who are gone knows how the round ended, and each turn had one new card.
pub fn Night.expect_played_out(self, gone: [DeviceId]) {
  round = @round()
  expect round.overview.table.is_over()
  expect round.devices.all(
    device => gone.has(device.id) or device.news.table == round.overview.table
  )

  var seen = List<Card>()
  for person, name in @script.names {
    dealt = cards_dealt(@printed(), name)
    seen.extend(dealt)

    // A knockout may be won in the middle of a draw. The card still comes, unless the dealer has
    // gone, since nobody takes over a round that's over.
    table = round.overview.table
    device = round.devices[person]
    var has_fifth = table.fifths.has(person)
    if table.knockout_winner == person and device.role is :player(player) {
      expect not player.is_waiting() or gone.has(device.news.term.dealer)
      has_fifth = player.has_drawn(person, table) and not player.is_waiting()
    }

    // A newcomer who is seated just before the end may not have been dealt in.
    turns = table.turns_taken(person) + Int(has_fifth)
    if turns > 0 { expect dealt.size == 4 + turns } else { expect dealt.size is 0 | 4 }
  }

  expect Set.of(seen).size == seen.size
}

// ---- Time and rounds

test "messages are freed once they've been delivered" {
  var night = Night.before_dealing(seed: 1, people: everyone.size)
  night.take_step(:noise(50))
  night.take_step(:deal(dee, [ann, bo], is_knockout: false))
  night.take_step(:wait(1000))
  night.take_step(:mend)
  night.take_step(:wait(100))
  expect night.round().mail.size <= 1
}

test "a card that's held up in one round doesn't arrive in the next" {
  seen = run_script(table_of_two + "hold cards\nAnn draws\nDee deals to Bo\nmend\nwait 9")
  (first, some(second)) = seen.cut_text("Round 2") else panic("a second round was dealt")
  expect first.contains("43 undealt, 8 in hands, 0 discarded, 1 unsettled")
  expect second.contains("48 undealt, 4 in hands, 0 discarded, 0 unsettled")
  expect cards_dealt(second, "Ann").is_empty() and cards_dealt(second, "Bo").size == 4
}

test "absences and faults carry over to the next round" {
  seen = run_script(table_of_two + "Eve leaves\nlose cards to Bo\nDee deals to Ann Bo")
  (_, some(second)) = seen.cut_text("Round 2") else panic("a second round was dealt")
  expect second.contains("Eve (away) sits out")
  expect second.contains("Bo plays, and holds nothing, with a draw unsettled.")
}

test "a player who is away makes no move, and the turn waits" {
  seen = run_script(table_of_two + "Ann leaves\nautoplay 50")
  expect not seen.contains("You ask for a card")
  expect seen.ends_with("No discards. It's Ann's turn.\n")
}

test "autoplay lets time pass in an empty room" {
  seen = run_script(table_of_two + "Ann leaves\nBo leaves\nDee leaves\nEve leaves\nautoplay 50")
  expect seen.contains("At tick 53\n")
}

test "autoplay stops early only if the round is over, whoever is away" {
  ticks: Ticks = each(0, 1, 10, 100)
  var night = Night.before_dealing(seed: 1, people: 4)
  night.take_step(:deal(cy, [ann, bo], is_knockout: false))
  for person in [ann, bo, cy, dee] {
    if each(false, true) { night.take_step(:leave(person)) }
  }

  start = night.simulation.network.now
  night.take_step(:autoplay(ticks))
  has_stopped_early = night.simulation.network.now < start + ticks
  expect has_stopped_early == night.round().overview.table.is_over()
}
