// Who takes over and when, as src/takeover.stet has it.
import ../game { DeviceId }
import ../network { Fault, Ticks }
import ../people { ann, bo, cy, dee, eve, everyone, flo, gus, hal }
import ../scripted { run_script }
import ../simulation { Night, People, StormLength }

// Lets time pass until the device is collecting hands, and returns how long that took.
fn wait_for_takeover(edit night: Night, person: DeviceId) -> Int {
  for ticks in 0..100 {
    if night.role(person) is :collecting(_) { return ticks }
    night.take_step(:autoplay(1))
  }

  panic("{everyone[person]} never took over")
}

// ---- The line

test "the second in line takes over six ticks later if the first is away" {
  night = """
    people Ann Bo Dee Eve Flo
    Dee deals to Ann Bo
    Dee leaves
    Eve leaves
    wait 30
    """
  expect run_script(night) == """
    Round 1: Dee deals to Ann, Bo
        2  [Dee] You deal 4D 7D 3H 10H to Ann.
        2  [Dee] You deal 4C 7H 3S 8S to Bo.
        3  [Ann] You're dealt 4D 7D 3H 10H.
        3  [Bo] You're dealt 4C 7H 3S 8S.
        3  > Dee leaves
        3  > Eve leaves
        3  > wait 30
       15  [Ann, Bo] Dee has gone quiet.
       23  [Flo] You take over from Dee, and call for the hands.
       24  [Ann, Bo] Flo is taking over. Play is paused.
       25  [Flo] Ann holds 4D 7D 3H 10H.
       25  [Flo] You're waiting for Bo.
       25  [Flo] Bo holds 4C 7H 3S 8S.
       25  [Flo] Every hand is in. You shuffle the 44 cards that nobody has had.
       25  [Flo] It's Ann's turn.
       26  [Ann, Bo] Flo is the dealer now. Play resumes.
       26  [Ann, Bo] It's Ann's turn.

    At tick 33
      52 cards: 44 undealt, 8 in hands, 0 discarded, 0 unsettled
      Ann plays, and holds 4D 7D 3H 10H.
        No discards. It's Ann's turn.
      Bo plays, and holds 4C 7H 3S 8S.
        No discards. It's Ann's turn.
      Dee (away) deals from a pile of 44. Ann has 4D 7D 3H 10H; Bo has 4C 7H 3S 8S.
        No discards. It's Ann's turn.
        (Out of date: Flo has taken over since.)
      Eve (away) sits out, and has seen no hand.
        No discards. It's Ann's turn.
        (Out of date: Flo has taken over since.)
      Flo deals from a pile of 44. Ann has 4D 7D 3H 10H; Bo has 4C 7H 3S 8S.
        No discards. It's Ann's turn.

    """
}

test "only the first idle device takes over when the players come back to no dealer" {
  night = """
    people Ann Dee Eve Flo Gus
    Dee deals to Ann
    Ann leaves
    Dee leaves
    wait 40
    Ann returns
    wait 40
    Flo joins
    """
  seen = run_script(night)
  expect seen.contains("[Eve] You take over from Dee") and seen.count("You take over") == 1
  expect seen.contains("[Flo] You ask for a seat.")
}

test "only the first in line takes over, however the alarms come and go" (seed: u64) {
  set_time_limit(120s)
  players: List<DeviceId> = [ann, bo]
  var night = Night(seed, people: 8)
  night.take_step(:deal(dee, players, is_knockout: false))

  // Some of those at the head of the line are out of the room throughout.
  var line: List<DeviceId> = [cy, eve, flo, gus, hal]
  for _ in 0..night.rng.below(4) { night.take_step(:leave(line.remove(0))) }
  night.take_step(:leave(dee))

  for _ in 0..20 {
    player = players[night.rng.below(players.size)]
    night.take_step(match night.rng.below(8) {
      0 | 1 | 2 => :leave(player)
      3 => :come_back(player)
      4 => :fault(Fault { effect: :lose, kind: :alarm })
      5 => :fault(Fault { effect: :hold, kind: :alarm })
      else => :mend
    })

    night.take_step(:wait(Ticks(night.rng.below(12))))
  }

  night.take_step(:mend)
  for player in players { night.take_step(:come_back(player)) }
  night.take_step(:wait(60))
  expect night.role(line[0]) is :dealing(_)
  expect line[1..].all(id => night.role(id) is :idle)
}

test "a successor who leaves for good while collecting is replaced in turn" {
  var night = Night(seed: 1, people: 6)

  // Dee leaves at each moment of the first turns. Cy leaves with no hand record, or with just
  // Ann's.
  night.take_step(:autoplay(Ticks(each(0..8))))
  night.take_step(:leave(dee))
  lost_call = Fault { effect: :lose, kind: :call, to: bo }
  held_record = Fault { effect: :hold, kind: :hand, from: bo }
  night.take_step(:fault(each(lost_call, held_record)))
  expect wait_for_takeover(edit night, cy) <= 12 + 4
  night.take_step(:autoplay(Ticks(each(0..4))))
  expect night.role(cy) is :collecting(_)
  night.take_step(:leave(cy))
  night.take_step(:mend)

  // Dee's place in line is kept, so Eve waits six ticks more than Cy did.
  expect wait_for_takeover(edit night, eve) <= 12 + 6 + 4
  night.take_step(:autoplay(2))
  expect night.role(eve) is :dealing(_)
  night.take_step(:autoplay(500))
  night.expect_played_out(gone: [cy, dee])
}

// ---- Takeovers with no discard between them

// The dealer leaves, and the other device is there in their place. Returns how much longer than a
// first successor it waits, to the nearest 12 ticks.
fn swap_dealers(edit night: Night, dealer: DeviceId, other: DeviceId) -> Int {
  night.take_step(:come_back(other))
  night.take_step(:wait(6))
  night.take_step(:leave(dealer))
  (wait_for_takeover(edit night, other) - 12 + 6) / 12 * 12
}

test "takeovers come more slowly until someone plays" {
  var night = Night(seed: 2, people: 6)

  // It's Ann's turn, so nobody plays while she's away.
  for person in [ann, eve, flo] { night.take_step(:leave(person)) }
  expect swap_dealers(edit night, dee, cy) == 0
  expect swap_dealers(edit night, cy, dee) == 0
  expect swap_dealers(edit night, dee, cy) == 12
  expect swap_dealers(edit night, cy, dee) == 24

  night.take_step(:come_back(ann))
  night.take_step(:autoplay(10))
  expect swap_dealers(edit night, dee, cy) == 0
}

// ---- Being passed over

// Dee and Eve can't hear each other, and Bo hears neither.
const duel = """
  lose from Dee to Bo
  lose from Dee to Eve
  lose from Eve to Bo
  lose from Eve to Dee
  """

// Returns who took over, in order.
fn successors(lines: Str) -> List<Text> {
  run_script("people Ann Bo Dee Eve Flo Gus\nDee deals to Ann Bo\n{lines}")
    .lines()
    .filter(line => line.contains("] You take over"))
    .filter_map(line => line.cut('[').1.map(rest => Text(rest.cut(']').0)))
}

test "a device that's passed over steps in, whether or not it hears its rivals" {
  deaf = each("", "lose from Dee to Flo\nlose from Eve to Flo")
  expect successors("{duel}\n{deaf}\nwait 300") == ["Eve", "Dee", "Eve", "Flo"]
}

test "a device that's passed over takes over from a dealer whom it hears" {
  night = """
    people Ann Bo Dee Eve Flo
    Dee deals to Ann Bo
    lose from Dee to Bo
    lose from Dee to Eve
    lose from Eve to Bo
    lose from Eve to Dee
    wait 120
    """
  expect run_script(night, viewer: "Flo") == """
    Round 1: Dee deals to Ann, Bo
       18  [Flo] Eve is taking over. Play is paused.
       33  [Flo] Dee is taking over. Play is paused.
       63  [Flo] Eve is taking over. Play is paused.
       83  [Flo] You take over from Eve, and call for the hands.
       85  [Flo] Ann holds 4D 7D 3H 10H.
       85  [Flo] You're waiting for Bo.
       85  [Flo] Bo holds 4C 7H 3S 8S.
       85  [Flo] Every hand is in. You shuffle the 44 cards that nobody has had.
       85  [Flo] It's Ann's turn.

    At tick 123
      Flo deals from a pile of 44. Ann has 4D 7D 3H 10H; Bo has 4C 7H 3S 8S.
        No discards. It's Ann's turn.

    """
}

test "after a discard, the line is as it was, and a dealer who is heard isn't replaced" {
  played = "{duel}\nwait 300\nmend\nAnn draws\nAnn discards"
  expect successors("{played}\nFlo leaves\nwait 100")[4..] == ["Dee"]
  expect successors("{played}\nlose from Flo to Bo\nwait 1000").size == 4
}

test "takeovers by different devices don't unseat a dealer whom the idle devices hear" {
  night = "Dee leaves\nwait 40\nEve leaves\nwait 40\nlose from Flo to Bo\nwait 1000"
  expect successors(night) == ["Eve", "Flo"]
}

test "a slow device that loses a tie for its try gets another" {
  bad_gus = "lose from Gus to Bo\nlose from Gus to Dee\nlose from Gus to Eve"
  expect successors("{duel}\n{bad_gus}\ndelay from Flo by 10\nwait 3000").last() == "Flo"
}

test "the one device that everyone hears gets to deal, though two others keep taking over" {
  night = """
    people Ann Bo Dee Eve Flo Gus
    Dee deals to Ann Bo
    Gus leaves
    lose from Dee to Bo
    lose from Dee to Eve
    lose from Dee to Flo
    lose from Eve to Bo
    lose from Eve to Dee
    lose from Eve to Flo
    wait 300
    hold to Gus
    Gus returns
    wait 6
    mend
    wait 1
    """
  expect run_script(night, viewer: "Gus") == """
    Round 1: Dee deals to Ann, Bo
      310  [Gus] Flo is the dealer now. Play resumes.
      310  [Gus] It's Ann's turn.

    At tick 310
      Gus sits out, and has seen no hand.
        No discards. It's Ann's turn.

    """
}

test "the round is played out if one device that may deal is sound, however the others fight" (
  seed: u64,
  people: People,
  storm: StormLength,
) {
  set_time_limit(120s)
  var night = Night(seed, people)
  night.take_step(:deal(dee, [ann, bo], is_knockout: false))
  for _ in 0..storm { night.make_trouble() }
  night.mend_and_gather()

  // The sound device may be anywhere in line, may have dealt, and may be slow to be heard.
  var others = night.possible_dealers()
  night.rng.shuffle(edit others)
  sound = others.remove(0)
  if night.rng.chance(0.5) {
    night.take_step(:fault(Fault { effect: :delay(Ticks(night.rng.below(30))), from: sound }))
  }

  // Of the rest, some leave. Bo hears none of those who stay, and nor does the next of them, so
  // they take over from each other. The sound device may hear them all.
  rivals = others[..night.rng.between(1, others.size)]
  for id in others[rivals.size..] { night.take_step(:leave(id)) }
  chance = each(0.0, 0.6)
  for at, from in rivals {
    next = if rivals.size > 1 { rivals[(at + 1) % rivals.size] } else { sound }
    for to in 0..people {
      if to == bo or to == next or (to != ann and night.rng.chance(chance)) {
        night.take_step(:fault(Fault { effect: :lose, from, to }))
      }
    }
  }

  night.take_step(:autoplay(10_000))
  devices = night.round().devices
  expect [ann, bo, sound].all(id => devices[id].news.table.is_over())
}
