// How the news reaches someone who missed it, as src/relay.stet has it.
import ../game { DeviceId }
import ../messages { News }
import ../scripted { bo_wins, cards_dealt, knockout_of_two, run_script }
import ../simulation { Night, People }

// ---- From a knockout's winner or the dealer

test "a knockout's win gets out though the winner's replies to the dealer never do" {
  // Bo misses the fold, and then hears of it from a call or a beat.
  trouble = each("lose hand\nDee leaves\nwait 24", "Ann draws\nAnn discards\nlose draw\nBo draws")

  // His first word of the win may be lost too.
  loss = each("", "lose play from Bo")
  night =
    "{trouble}\nlose from Ann to Bo\n{loss}\nAnn folds\nwait 6\ndelay play from Bo by 0\nwait 6"
  expect run_script(knockout_of_two + night, viewer: "Ann").count("] {bo_wins}") == 1
}

test "a knockout's win gets out with no dealer, though the first word of it is lost" {
  night = "Dee leaves\nEve leaves\nlose from Bo\nAnn folds\nmend\nwait 12"
  expect run_script(knockout_of_two + night, viewer: "Ann").count("] {bo_wins}") == 1
}

test "someone who was away hears of a knockout's win on returning" {
  night = """
    people Ann Bo Dee Eve
    Dee deals a knockout to Ann Bo
    Eve leaves
    Bo folds
    wait 3
    Eve returns
    wait 3
    Eve joins
    """
  expect run_script(night, viewer: "Eve") == """
    Round 1: Dee deals a knockout to Ann, Bo
       10  [Eve] Bo folds.
       10  [Eve] Ann wins, as everyone else has folded.
       12  [Eve] Can't join: the round is over.

    At tick 15
      Eve sits out, and has seen no hand.
        No discards. Folded: Bo. Ann wins, as everyone else has folded.

    """
}

// ---- From an idle device to a player

test "an idle device tells a player who comes back of the discard that won" {
  night = """
    people Ann Bo Dee Eve
    seed 30
    Dee deals to Ann Bo
    Ann draws
    Dee leaves
    Bo leaves
    Ann discards
    Ann leaves
    hold from Eve
    Bo returns
    wait 30
    mend
    wait 1
    """
  expect run_script(night, viewer: "Bo") == """
    Round 1: Dee deals to Ann, Bo
        3  [Bo] You're dealt 2D 4D 8H 10H.
       18  [Bo] Dee has gone quiet.
       40  [Bo] Ann discards 2H.
       40  [Bo] Ann wins with four of a suit.

    At tick 40
      Bo plays, and holds 2D 4D 8H 10H.
        Discards: 2H. Ann wins with four of a suit.

    """
}

test "an idle device tells a player who comes back of the win, within 30 ticks" {
  night = """
    people Ann Bo Dee Eve Flo Gus
    seed 30
    Dee deals to Ann Bo
    Ann draws
    Dee leaves
    Bo leaves
    Ann discards
    Ann leaves
    Bo returns
    wait 30
    """
  expect run_script(night, viewer: "Bo") == """
    Round 1: Dee deals to Ann, Bo
        3  [Bo] You're dealt 2D 4D 8H 10H.
       18  [Bo] Dee has gone quiet.
       29  [Bo] Ann discards 2H.
       29  [Bo] Ann wins with four of a suit.

    At tick 39
      Bo plays, and holds 2D 4D 8H 10H.
        Discards: 2H. Ann wins with four of a suit.

    """
}

test "an idle device tells a folded player who comes back of a knockout's win" {
  night = """
    people Ann Bo Cy Dee Eve
    Dee deals a knockout to Ann Bo Cy
    Dee leaves
    Ann folds
    Ann leaves
    Cy folds
    Bo leaves
    Cy leaves
    hold from Eve
    Ann returns
    wait 30
    mend
    wait 1
    """
  expect run_script(night, viewer: "Ann") == """
    Round 1: Dee deals a knockout to Ann, Bo, Cy
        3  [Ann] You're dealt KD 4H 5H JH.
        3  [Ann] Ann folds.
        3  [Ann] It's Bo's turn.
       18  [Ann] Dee has gone quiet.
       40  [Ann] Cy folds.
       40  [Ann] Bo wins, as everyone else has folded.

    At tick 40
      Ann has folded KD 4H 5H JH.
        No discards. Folded: Ann, Cy. Bo wins, as everyone else has folded.

    """
}

test "the last player left wins on hearing of the fold from an idle device" {
  night = """
    people Ann Bo Dee Eve
    Dee deals a knockout to Ann Bo
    Bo leaves
    Dee leaves
    Ann folds
    Ann leaves
    hold from Eve
    Bo returns
    Dee returns
    wait 30
    mend
    wait 1
    """
  expect run_script(night, viewer: "Bo") == """
    Round 1: Dee deals a knockout to Ann, Bo
        3  [Bo] You're dealt 4C 7H 3S 8S.
       37  [Bo] Ann folds.
       37  [Bo] Bo wins, as everyone else has folded.

    At tick 37
      Bo plays, and holds 4C 7H 3S 8S.
        No discards. Folded: Ann. Bo wins, as everyone else has folded.

    """
}

test "an idle device tells a player who can't hear the dealer or the winner" {
  night = "lose from Dee to Ann\nlose from Bo to Ann\nAnn folds\nwait 60"
  expect run_script(knockout_of_two + night, viewer: "Ann").count("] {bo_wins}") == 1
}

// ---- To and from a newcomer

test "a newcomer who missed being seated hears of it from an idle device" {
  night = """
    people Ann Bo Dee Eve Flo
    Dee deals to Ann Bo
    Eve joins
    Eve leaves
    Ann draws
    Ann discards
    Dee leaves
    Ann folds
    Ann leaves
    Bo folds
    Bo leaves
    hold from Flo
    Eve returns
    wait 30
    mend
    wait 1
    """
  expect run_script(night, viewer: "Eve") == """
    Round 1: Dee deals to Ann, Bo
        3  [Eve] You ask for a seat.
       49  [Eve] Ann discards 2C.
       49  [Eve] Eve takes a seat.
       49  [Eve] Ann folds.
       49  [Eve] Bo folds.
       49  [Eve] It's Eve's turn.

    At tick 49
      Eve plays, and holds nothing, with a draw unsettled.
        Discards: 2C. Folded: Ann, Bo. It's Eve's turn.

    """
}

test "a newcomer who missed being seated wins a knockout on hearing of it" {
  night = """
    people Ann Bo Dee Eve Flo
    Dee deals a knockout to Ann Bo
    Eve joins
    Eve leaves
    Ann draws
    Ann discards
    Dee leaves
    Ann folds
    Ann leaves
    Bo folds
    Bo leaves
    hold from Flo
    Eve returns
    wait 30
    mend
    wait 1
    """
  expect run_script(night, viewer: "Eve") == """
    Round 1: Dee deals a knockout to Ann, Bo
        3  [Eve] You ask for a seat.
       49  [Eve] Ann discards 2C.
       49  [Eve] Eve takes a seat.
       49  [Eve] Ann folds.
       49  [Eve] Bo folds.
       49  [Eve] Eve wins, as everyone else has folded.

    At tick 49
      Eve plays, and holds nothing, with a draw unsettled.
        Discards: 2C. Folded: Ann, Bo. Eve wins, as everyone else has folded.

    """
}

test "a newcomer who missed being seated is dealt in by the device that tells her" {
  night = """
    people Ann Bo Dee Eve Flo
    Dee deals to Ann Bo
    Eve joins
    Eve leaves
    Ann draws
    Ann discards
    Dee leaves
    Ann folds
    Ann leaves
    Bo folds
    Bo leaves
    Eve returns
    wait 1000
    """
  seen = run_script(night)
  expect seen.contains("[Flo] You take over from Dee") and cards_dealt(seen, "Eve").size == 4
}

test "a newcomer who has stopped asking for a seat still hears the result, or passes it on" {
  // Gus takes the last seat. One person misses the folds, and only one other is left to tell them.
  (knows, missed) = each(("Eve", "Flo"), ("Flo", "A"))
  players = "A B C D E F G H I J K"
  var night = """
    people {players} Dee Eve Flo Gus
    Dee deals a knockout to {players}
    Gus joins
    Flo joins
    A draws
    A discards
    wait 6
    A folds
    {missed} leaves

    """
  for name in "B C D E F G H I J K".words() { night.add("{name} folds\n") }
  for name in "{players} Dee Eve Flo Gus".words() {
    if name != knows and name != missed { night.add("{name} leaves\n") }
  }

  seen = run_script("{night}wait 3\n{missed} returns\nwait 30")
  expect seen.contains("[{missed}] Gus wins, as everyone else has folded.")
}

// ---- After any trouble

// Whether the news has something that the other needs in order to play, or to stop waiting.
fn has_news_for(news: News, other: News) -> Bool {
  merged = other.merged(news)
  merged.table != other.table or (other.is_held_up() and not merged.is_paused)
}

test "within 30 ticks of a mend, nobody in the game lacks news that's in the room" (
  seed: u64,
  people: People,
) {
  set_time_limit(120s)
  var night = Night(seed, people, has_folds: true, is_knockout: each(false, true))
  for _ in 0..12 {
    for _ in 0..night.rng.below(4) { night.make_trouble() }

    // Whatever is still in flight arrives in an empty room. Then a few people come back.
    var after = copy night
    after.take_step(:mend)
    for person in 0..people { after.take_step(:leave(person)) }
    after.take_step(:wait(60))
    for _ in 0..4 {
      var room = copy after
      present = List.filled_by(night.rng.between(2, 4), _ => DeviceId(night.rng.below(people)))
      for person in present { room.take_step(:come_back(person)) }
      room.take_step(:wait(30))
      for person in present {
        device = room.round().devices[person]
        if device.role is :idle | :retired { continue }
        for other in present {
          expect not has_news_for(after.round().devices[other].news, device.news)
        }
      }
    }
  }
}
