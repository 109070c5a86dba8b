// Play resumes, and the round is played out with one card for each turn, whatever went wrong.
import ../game { DeviceId }
import ../messages { Kind }
import ../network { Effect, Fault, Ticks }
import ../scripted { run_script, table_of_two }
import ../simulation { Night, People, StormLength, random_fault, stormy_night }

// ---- Scripted trouble

test "a player gets one card, though the request comes twice and the reply is late" {
  night = """
    # Ann gets one card, though her request comes twice and the reply is late.
    people Ann Bo Dee
    Dee deals to Ann Bo
    repeat draw after 2
    delay cards to Ann by 4
    Ann draws
    look
    Ann discards
    wait 3
    Ann discards 3H
    """
  expect run_script(night) == """
    Round 1: Dee deals to Ann, Bo
        2  [Dee] You deal 4D 7D 3H 10H to Ann.
        2  [Dee] You deal 4C 7H 3S 8S to Bo.
        3  [Ann] You're dealt 4D 7D 3H 10H.
        3  [Bo] You're dealt 4C 7H 3S 8S.
        3  > repeat draw after 2
        3  > delay cards to Ann by 4
        3  > Ann draws
        3  [Ann] You ask for a card.
        4  [Dee] You deal 2C to Ann.

    At tick 6
      52 cards: 43 undealt, 8 in hands, 0 discarded, 1 unsettled
      Ann plays, and holds 4D 7D 3H 10H, with a draw unsettled.
        No discards. It's Ann's turn.
      Bo plays, and holds 4C 7H 3S 8S.
        No discards. It's Ann's turn.
      Dee deals from a pile of 43. Ann has 2C 4D 7D 3H 10H; Bo has 4C 7H 3S 8S.
        No discards. It's Ann's turn.

        6  > Ann discards
        6  [Ann] Can't discard: the drawn card hasn't arrived.
        9  [Ann] You draw 2C, and hold 2C 4D 7D 3H 10H.
        9  > wait 3
       12  > Ann discards 3H
       12  [Ann] Ann discards 3H.
       12  [Ann] It's Bo's turn.
       13  [Bo, Dee] Ann discards 3H.
       13  [Bo, Dee] It's Bo's turn.

    At tick 15
      52 cards: 43 undealt, 8 in hands, 1 discarded, 0 unsettled
      Ann plays, and holds 2C 4D 7D 10H.
        Discards: 3H. It's Bo's turn.
      Bo plays, and holds 4C 7H 3S 8S.
        Discards: 3H. It's Bo's turn.
      Dee deals from a pile of 43. Ann has 2C 4D 7D 10H; Bo has 4C 7H 3S 8S.
        Discards: 3H. It's Bo's turn.

    """
}

test "play resumes though every beat is late" {
  seen = run_script(table_of_two + "delay beat by 20\nwait 20\nautoplay 1000")
  expect seen.ends_with("wins with four of a suit.\n")
}

test "a round is played out through noise, though its dealer leaves at once" {
  night = """
    people Ann Bo Dee Eve
    seed 30
    noise 40
    Dee deals to Ann Bo
    Dee leaves
    autoplay 60
    """
  expect run_script(night, viewer: "Ann") == """
    Round 1: Dee deals to Ann, Bo
        3  [Ann] You're dealt AD 5D JD 2H.
        3  [Ann] You ask for a card.
       15  [Ann] Dee has gone quiet.
       20  [Ann] Eve is taking over. Play is paused.
       23  [Ann] Eve is the dealer now. Play resumes.
       23  [Ann] It's Ann's turn.
       25  [Ann] You draw 7H, and hold AD 5D JD 2H 7H.
       25  [Ann] Ann discards 2H.
       25  [Ann] It's Bo's turn.
       32  [Ann] Bo discards 10H.
       32  [Ann] It's Ann's turn.
       32  [Ann] You ask for a card.
       34  [Ann] You draw AS, and hold AD 5D JD 7H AS.
       34  [Ann] Ann discards 7H.
       34  [Ann] It's Bo's turn.
       38  [Ann] Bo discards KD.
       38  [Ann] It's Ann's turn.
       38  [Ann] You ask for a card.
       42  [Ann] You draw 10D, and hold AD 5D 10D JD AS.
       42  [Ann] Ann discards AS.
       42  [Ann] Ann wins with four of a suit.

    At tick 44
      Ann plays, and holds AD 5D 10D JD.
        Discards: 2H 10H 7H KD AS. Ann wins with four of a suit.

    """
}

test "a successor deals the last card, and the round ends with no winner" {
  night = """
    people A B C D E F G H I J K L Dee Eve Flo
    seed 2
    Dee deals to A B C D E F G H I J K L
    Flo joins
    B draws
    autoplay 9
    Dee leaves
    autoplay 100
    """
  seen = run_script(night)
  expect seen.contains("[Flo] Can't join: there aren't enough cards left for another hand.")
  expect seen.contains("[B] Can't draw: it's someone else's turn.")
  expect seen.contains("[Eve] Every hand is in. You shuffle the 1 card that nobody has had.")
  expect seen.contains("The pile has run out, and nobody wins.")
  expect seen.contains("52 cards: 0 undealt, 48 in hands, 4 discarded, 0 unsettled")
}

// ---- Generated trouble

test "after any trouble, the round is played out and no card is dealt twice" (
  seed: u64,
  people: People,
) {
  set_time_limit(120s)
  stormy_night(seed, people).expect_played_out(gone: [])
}

// The person leaves the room, or else stays with a device that can neither send nor receive.
fn vanish(edit night: Night, person: DeviceId) {
  if night.rng.chance(0.7) {
    night.take_step(:leave(person))
  } else {
    night.take_step(:fault(Fault { effect: :lose, from: person }))
    night.take_step(:fault(Fault { effect: :lose, to: person }))
  }
}

test "the round is played out though all but one of its dealers vanish for good" (
  seed: u64,
  people: People,
  storm: StormLength,
) {
  set_time_limit(120s)
  var night = Night(seed, people)
  for _ in 0..storm { night.make_trouble() }

  // Only the players, and one device that isn't playing, are sure to be there from now on.
  var others = night.possible_dealers()
  others.swap_remove(night.rng.below(others.size))
  night.mend_and_gather(except: others)

  // Any of the others who deals or takes over soon vanishes, most often while collecting.
  var gone = night.away()
  for _ in 0..200 {
    for id in others {
      is_in_charge = night.role(id) is :collecting(_) | :dealing(_)
      if is_in_charge and not gone.has(id) and night.rng.chance(0.5) {
        vanish(edit night, id)
        gone.push(id)
      }
    }

    night.take_step(:autoplay(1))
  }

  night.take_step(:autoplay(500))
  night.expect_played_out(gone)
}

test "the round is played out on a network that stays slow, but loses nothing" (
  seed: u64,
  people: People,
  storm: StormLength,
) {
  set_time_limit(120s)
  var night = Night(seed, people)
  for _ in 0..storm { night.make_trouble() }
  night.mend_and_gather()

  // Some kinds of message, and some links, are slow from now on. Then the dealer goes.
  for kind in Kind.all {
    effect: Effect = :delay(Ticks(night.rng.below(60)))
    if night.rng.chance(0.4) { night.take_step(:fault(Fault { effect, kind })) }
  }

  for _ in 0..4 {
    fault = random_fault(people, edit night.rng)
    if fault.effect is :delay(_) | :repeat(_) { night.take_step(:fault(fault)) }
  }

  dealer = night.round().overview.term.dealer
  night.take_step(:leave(dealer))
  night.take_step(:autoplay(20_000))
  night.expect_played_out(gone: [dealer])
}
