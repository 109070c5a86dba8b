// Folding: who may, what becomes of the cards, and how a fold crosses a takeover or the end.
import ../game { DeviceId }
import ../network { Fault }
import ../people { ann, bo }
import ../scripted { run_script, table_of_three }
import ../simulation { Night, People, StormLength }

// ---- Who may fold, and how play goes on

test "turns skip a player who has folded and gone" {
  night = """
    people Ann Bo Cy Dee
    Dee deals to Ann Bo Cy
    Ann folds
    Ann leaves
    Bo draws
    Bo discards 7H
    Cy draws
    Cy discards 8D
    """
  expect run_script(night) == """
    Round 1: Dee deals to Ann, Bo, Cy
        2  [Dee] You deal KD 4H 5H JH to Ann.
        2  [Dee] You deal 6C KC 4S KS to Bo.
        2  [Dee] You deal 2C 4C 8D 7S to Cy.
        3  [Ann] You're dealt KD 4H 5H JH.
        3  [Bo] You're dealt 6C KC 4S KS.
        3  [Cy] You're dealt 2C 4C 8D 7S.
        3  > Ann folds
        3  [Ann] Ann folds.
        3  [Ann] It's Bo's turn.
        4  [Bo, Cy, Dee] Ann folds.
        4  [Bo, Cy, Dee] It's Bo's turn.
        6  > Ann leaves
        6  > Bo draws
        6  [Bo] You ask for a card.
        7  [Dee] You deal 7H to Bo.
        8  [Bo] You draw 7H, and hold 6C KC 7H 4S KS.
        9  > Bo discards 7H
        9  [Bo] Bo discards 7H.
        9  [Bo] It's Cy's turn.
       10  [Cy, Dee] Bo discards 7H.
       10  [Cy, Dee] It's Cy's turn.
       12  > Cy draws
       12  [Cy] You ask for a card.
       13  [Dee] You deal 10C to Cy.
       14  [Cy] You draw 10C, and hold 2C 4C 10C 8D 7S.
       15  > Cy discards 8D
       15  [Cy] Cy discards 8D.
       15  [Cy] It's Bo's turn.
       16  [Bo, Dee] Cy discards 8D.
       16  [Bo, Dee] It's Bo's turn.

    At tick 18
      52 cards: 38 undealt, 8 in hands, 2 discarded, 0 unsettled, 4 folded
      Ann (away) has folded KD 4H 5H JH.
        No discards. Folded: Ann. It's Bo's turn.
      Bo plays, and holds 6C KC 4S KS.
        Discards: 7H 8D. Folded: Ann. It's Bo's turn.
      Cy plays, and holds 2C 4C 10C 7S.
        Discards: 7H 8D. Folded: Ann. It's Bo's turn.
      Dee deals from a pile of 38. Ann has folded KD 4H 5H JH; Bo has 6C KC 4S KS; Cy has 2C 4C 10C 7S.
        Discards: 7H 8D. Folded: Ann. It's Bo's turn.

    """
}

test "a folded player's moves are refused, and the public lines go on" {
  night = """
    people Ann Bo Cy Dee
    Dee deals to Ann Bo Cy
    Bo folds
    Ann draws
    Ann discards 4H
    Bo draws
    Bo discards
    Bo joins
    Bo folds
    Ann folds
    """
  expect run_script(night, viewer: "Bo") == """
    Round 1: Dee deals to Ann, Bo, Cy
        3  [Bo] You're dealt 6C KC 4S KS.
        3  [Bo] Bo folds.
       10  [Bo] Ann discards 4H.
       10  [Bo] It's Cy's turn.
       12  [Bo] Can't draw: this hand has been folded.
       15  [Bo] Can't discard: this hand has been folded.
       18  [Bo] Can't join: this hand has been folded.
       21  [Bo] Can't fold: this hand has been folded.
       25  [Bo] Ann folds.

    At tick 27
      Bo has folded 6C KC 4S KS.
        Discards: 4H. Folded: Ann, Bo. It's Cy's turn.

    """
}

test "a fold needs a seat and four cards, and the last one ends the round" {
  night = """
    people Ann Bo Dee
    hold cards to Bo
    Dee deals to Ann Bo
    Bo folds
    mend
    Dee folds
    Bo folds
    Ann folds
    """
  expect run_script(night) == """
        0  > hold cards to Bo

    Round 1: Dee deals to Ann, Bo
        2  [Dee] You deal 4D 7D 3H 10H to Ann.
        2  [Dee] You deal 4C 7H 3S 8S to Bo.
        3  [Ann] You're dealt 4D 7D 3H 10H.
        3  > Bo folds
        3  [Bo] Can't fold: the first four cards haven't arrived.
        6  > mend
        6  > Dee folds
        6  [Dee] Can't fold: only a seated player can.
        7  [Bo] You're dealt 4C 7H 3S 8S.
        9  > Bo folds
        9  [Bo] Bo folds.
       10  [Ann, Dee] Bo folds.
       12  > Ann folds
       12  [Ann] Ann folds.
       12  [Ann] Everyone has folded, and nobody wins.
       13  [Bo, Dee] Ann folds.
       13  [Bo, Dee] Everyone has folded, and nobody wins.

    At tick 15
      52 cards: 44 undealt, 0 in hands, 0 discarded, 0 unsettled, 8 folded
      Ann has folded 4D 7D 3H 10H.
        No discards. Folded: Ann, Bo. Everyone has folded, and nobody wins.
      Bo has folded 4C 7H 3S 8S.
        No discards. Folded: Ann, Bo. Everyone has folded, and nobody wins.
      Dee deals from a pile of 44. Ann has folded 4D 7D 3H 10H; Bo has folded 4C 7H 3S 8S.
        No discards. Folded: Ann, Bo. Everyone has folded, and nobody wins.

    """
}

test "a newcomer can't fold before a seat" {
  seen = run_script(table_of_three + "Eve joins\nEve folds")
  expect seen.contains("[Eve] Can't fold: only a seated player can.")
}

// ---- A card that's on its way

test "a card on its way to a folded player is dropped, and goes back in the pile" {
  night = """
    people Ann Bo Dee
    Dee deals to Ann Bo
    hold cards to Ann
    Ann draws
    Ann folds
    mend
    Bo draws
    """
  expect run_script(night) == """
    Round 1: Dee deals to Ann, Bo
        2  [Dee] You deal 4D 7D 3H 10H to Ann.
        2  [Dee] You deal 4C 7H 3S 8S to Bo.
        3  [Ann] You're dealt 4D 7D 3H 10H.
        3  [Bo] You're dealt 4C 7H 3S 8S.
        3  > hold cards to Ann
        3  > Ann draws
        3  [Ann] You ask for a card.
        4  [Dee] You deal 2C to Ann.
        6  > Ann folds
        6  [Ann] Ann folds.
        6  [Ann] It's Bo's turn.
        7  [Bo, Dee] Ann folds.
        7  [Bo, Dee] It's Bo's turn.
        9  > mend
        9  > Bo draws
        9  [Bo] You ask for a card.
       10  [Ann] Late cards from Dee are dropped unseen.
       10  [Dee] You deal 4H to Bo.
       11  [Bo] You draw 4H, and hold 4C 4H 7H 3S 8S.

    At tick 12
      52 cards: 43 undealt, 5 in hands, 0 discarded, 0 unsettled, 4 folded
      Ann has folded 4D 7D 3H 10H.
        No discards. Folded: Ann. It's Bo's turn.
      Bo plays, and holds 4C 4H 7H 3S 8S.
        No discards. Folded: Ann. It's Bo's turn.
      Dee deals from a pile of 43. Ann has folded 4D 7D 3H 10H; Bo has 4C 4H 7H 3S 8S.
        No discards. Folded: Ann. It's Bo's turn.

    """
}

test "a card on its way is unsettled until the dealer hears of the fold" {
  night = "lose cards\nAnn draws\nlose to Dee\nAnn folds\nlook\nmend\nwait 6"
  seen = run_script(table_of_three + night)
  (before, some(after)) = seen.cut_text("> mend") else panic("the script mends the network")
  expect before.contains("39 undealt, 8 in hands, 0 discarded, 1 unsettled, 4 folded")
  expect before.contains("Ann has folded KD 4H 5H JH.\n")
  expect after.contains("40 undealt, 8 in hands, 0 discarded, 0 unsettled, 4 folded")
}

test "a request that's overtaken by its player's fold is ignored" {
  seen = run_script(table_of_three + "hold draw\nAnn draws\nAnn folds\nmend\nwait 6")
  expect not seen.contains("You deal 7H") and not seen.contains("Late cards")
  expect seen.contains("40 undealt, 8 in hands, 0 discarded, 0 unsettled, 4 folded")
}

// ---- Folds and takeovers

test "a folded fifth card outlasts both the player and the dealer" {
  night = """
    people Ann Bo Cy Dee Eve
    Dee deals to Ann Bo Cy
    Ann draws
    Ann folds
    Ann leaves
    Dee leaves
    wait 21
    Bo draws
    """
  expect run_script(night) == """
    Round 1: Dee deals to Ann, Bo, Cy
        2  [Dee] You deal KD 4H 5H JH to Ann.
        2  [Dee] You deal 6C KC 4S KS to Bo.
        2  [Dee] You deal 2C 4C 8D 7S to Cy.
        3  [Ann] You're dealt KD 4H 5H JH.
        3  [Bo] You're dealt 6C KC 4S KS.
        3  [Cy] You're dealt 2C 4C 8D 7S.
        3  > Ann draws
        3  [Ann] You ask for a card.
        4  [Dee] You deal 7H to Ann.
        5  [Ann] You draw 7H, and hold KD 4H 5H 7H JH.
        6  > Ann folds
        6  [Ann] Ann folds.
        6  [Ann] It's Bo's turn.
        7  [Bo, Cy, Dee, Eve] Ann folds.
        7  [Bo, Cy, Dee, Eve] It's Bo's turn.
        9  > Ann leaves
        9  > Dee leaves
        9  > wait 21
       21  [Bo, Cy] Dee has gone quiet.
       23  [Eve] You take over from Dee, and call for the hands.
       24  [Bo, Cy] Eve is taking over. Play is paused.
       25  [Eve] Bo holds 6C KC 4S KS.
       25  [Eve] You're waiting for Cy.
       25  [Eve] Cy holds 2C 4C 8D 7S.
       25  [Eve] Every hand is in. You shuffle the 39 cards that nobody has had.
       25  [Eve] It's Bo's turn.
       26  [Bo, Cy] Eve is the dealer now. Play resumes.
       26  [Bo, Cy] It's Bo's turn.
       30  > Bo draws
       30  [Bo] You ask for a card.
       31  [Eve] You deal 9D to Bo.
       32  [Bo] You draw 9D, and hold 6C KC 9D 4S KS.

    At tick 33
      52 cards: 38 undealt, 9 in hands, 0 discarded, 0 unsettled, 5 folded
      Ann (away) has folded KD 4H 5H 7H JH.
        No discards. Folded: Ann. It's Bo's turn.
        (Out of date: Eve has taken over since.)
      Bo plays, and holds 6C KC 9D 4S KS.
        No discards. Folded: Ann. It's Bo's turn.
      Cy plays, and holds 2C 4C 8D 7S.
        No discards. Folded: Ann. It's Bo's turn.
      Dee (away) deals from a pile of 39. Ann has folded KD 4H 5H 7H JH; Bo has 6C KC 4S KS; Cy has 2C 4C 8D 7S.
        No discards. Folded: Ann. It's Bo's turn.
        (Out of date: Eve has taken over since.)
      Eve deals from a pile of 38. Ann has folded KD 4H 5H 7H JH; Bo has 6C KC 9D 4S KS; Cy has 2C 4C 8D 7S.
        No discards. Folded: Ann. It's Bo's turn.

    """
}

test "a successor who is waiting for one player resumes on hearing of their fold" {
  night = """
    people Ann Bo Cy Dee Eve
    Dee deals to Ann Bo Cy
    lose cards to Ann
    lose hand from Ann
    Ann draws
    Dee leaves
    wait 21
    Ann folds
    Bo draws
    """
  expect run_script(night) == """
    Round 1: Dee deals to Ann, Bo, Cy
        2  [Dee] You deal KD 4H 5H JH to Ann.
        2  [Dee] You deal 6C KC 4S KS to Bo.
        2  [Dee] You deal 2C 4C 8D 7S to Cy.
        3  [Ann] You're dealt KD 4H 5H JH.
        3  [Bo] You're dealt 6C KC 4S KS.
        3  [Cy] You're dealt 2C 4C 8D 7S.
        3  > lose cards to Ann
        3  > lose hand from Ann
        3  > Ann draws
        3  [Ann] You ask for a card.
        4  [Dee] You deal 7H to Ann.
        6  > Dee leaves
        6  > wait 21
       18  [Ann, Bo, Cy] Dee has gone quiet.
       20  [Eve] You take over from Dee, and call for the hands.
       21  [Ann, Bo, Cy] Eve is taking over. Play is paused.
       22  [Eve] Bo holds 6C KC 4S KS.
       22  [Eve] You're waiting for Ann, Cy.
       22  [Eve] Cy holds 2C 4C 8D 7S.
       22  [Eve] You're waiting for Ann.
       27  > Ann folds
       27  [Ann] Ann folds.
       28  [Bo, Cy] Ann folds.
       28  [Eve] Ann folds.
       28  [Eve] Every hand is in. You shuffle the 40 cards that nobody has had.
       28  [Eve] It's Bo's turn.
       29  [Ann, Bo, Cy] Eve is the dealer now. Play resumes.
       29  [Ann, Bo, Cy] It's Bo's turn.
       30  > Bo draws
       30  [Bo] You ask for a card.
       31  [Eve] You deal 10D to Bo.
       32  [Bo] You draw 10D, and hold 6C KC 10D 4S KS.

    At tick 33
      52 cards: 39 undealt, 9 in hands, 0 discarded, 0 unsettled, 4 folded
      Ann has folded KD 4H 5H JH.
        No discards. Folded: Ann. It's Bo's turn.
      Bo plays, and holds 6C KC 10D 4S KS.
        No discards. Folded: Ann. It's Bo's turn.
      Cy plays, and holds 2C 4C 8D 7S.
        No discards. Folded: Ann. It's Bo's turn.
      Dee (away) deals from a pile of 39. Ann has KD 4H 5H 7H JH; Bo has 6C KC 4S KS; Cy has 2C 4C 8D 7S.
        No discards. It's Ann's turn.
        (Out of date: Eve has taken over since.)
      Eve deals from a pile of 39. Ann has folded KD 4H 5H JH; Bo has 6C KC 10D 4S KS; Cy has 2C 4C 8D 7S.
        No discards. Folded: Ann. It's Bo's turn.

    """
}

test "a successor learns of a fold from a record that it already has" {
  night = """
    lose from Ann to Eve
    Dee leaves
    wait 21
    Ann folds
    Ann leaves
    wait 5
    """
  seen = run_script(table_of_three + night)
  expect seen.contains("[Eve] You're waiting for Ann.") and not seen.contains("Ann holds")
  expect seen.count("[Eve] Bo holds") == 1
  expect seen.contains("Eve deals from a pile of 40. Ann has folded KD 4H 5H JH;")
}

test "a folded player's own record tells a successor of the fold, and isn't shown" {
  night = """
    lose from Ann
    Ann folds
    Dee leaves
    wait 21
    repeat hand from Ann after 1
    wait 6
    """
  seen = run_script(table_of_three + night)
  expect seen.contains("[Eve] Ann folds.") and not seen.contains("Ann holds")
  expect seen.count("Every hand is in. You shuffle the 40 cards") == 1
}

test "a folded hand stays out of the pile through one takeover after another" {
  night = """
    Ann draws
    lose from Ann
    delay from Ann to Cy by 1
    Ann folds
    Ann leaves
    Dee leaves
    wait 30
    Eve leaves
    wait 40
    """
  seen = run_script(table_of_three + night)
  expect seen.contains("[Eve] Every hand is in. You shuffle the 39 cards")
  expect seen.contains("[Flo] Every hand is in. You shuffle the 39 cards")
  expect seen.contains("Flo deals from a pile of 39. Ann has folded KD 4H 5H 7H JH;")
}

test "once one player has heard of a fold, the round is played out without its player or dealer" (
  seed: u64,
  people: People,
  storm: StormLength,
) {
  set_time_limit(120s)
  var night = Night(seed, people, is_knockout: each(false, true))
  for _ in 0..storm { night.make_trouble() }
  for person in [ann, bo] { night.take_step(:come_back(person)) }

  // Only Bo can hear Ann, and she may fold with a card on its way.
  night.take_step(:fault(Fault { effect: :lose, from: ann }))
  night.take_step(:fault(Fault { effect: :delay(0), from: ann, to: bo }))
  night.take_step(:move(ann, :fold))
  has_folded = night.round().devices[bo].news.table.folded.has(ann)
  dealer = night.round().overview.term.dealer
  gone: List<DeviceId> = if has_folded { [ann, dealer] } else { [dealer] }

  for person in gone { night.take_step(:leave(person)) }
  night.mend_and_gather(except: gone)
  night.take_step(:autoplay(1000))
  night.take_step(:wait(10))
  night.expect_played_out(gone)
}

// ---- Folds and the end of a round

test "a folded fifth card may be the last of the pile" {
  night = """
    people Dee Ann Bo Cy Eve Flo Gus Hal Ida Jo Kit Lou Max
    Dee deals to Ann Bo Cy Eve Flo Gus Hal Ida Jo Kit Lou Max
    Ann draws
    Ann discards
    Bo draws
    Bo discards
    Cy draws
    Cy discards
    Eve draws
    Eve folds
    Flo folds
    """
  expect run_script(night, viewer: "Flo") == """
    Round 1: Dee deals to Ann, Bo, Cy, Eve, Flo, Gus, Hal, Ida, Jo, Kit, Lou, Max
        3  [Flo] You're dealt 6C QD KD QH.
        7  [Flo] Ann discards 9C.
        7  [Flo] It's Bo's turn.
       13  [Flo] Bo discards 10D.
       13  [Flo] It's Cy's turn.
       19  [Flo] Cy discards 7D.
       19  [Flo] It's Eve's turn.
       25  [Flo] Eve folds.
       25  [Flo] The pile has run out, and nobody wins.
       27  [Flo] Can't fold: the round is over.

    At tick 30
      Flo plays, and holds 6C QD KD QH.
        Discards: 9C 10D 7D. Folded: Eve. The pile has run out, and nobody wins.

    """
}

test "if the last to fold takes the last card, it's the pile's end that's announced" {
  var night = """
    people A B C D E F G H I J K L Dee
    seed 2
    Dee deals to A B C D E F G H I J K L
    autoplay 9

    """
  for name in "L K J I H G F E A B C".words() { night.add("{name} folds\n") }
  seen = run_script("{night}D draws\nD folds")
  expect seen.contains("0 undealt, 0 in hands, 3 discarded, 0 unsettled, 49 folded")
  expect seen.ends_with("K, L. The pile has run out, and nobody wins.\n")
  expect not seen.contains("Everyone has folded")
}

test "the last fold ends a round that's paused, and play doesn't resume" {
  night = "lose hand\nDee leaves\nwait 21\nCy folds\nAnn folds\nBo folds\nwait 3"
  seen = run_script(table_of_three + night)
  expect seen.contains("[Eve] Every hand is in. You shuffle the 40 cards")
  expect not seen.contains("Play resumes") and not seen.contains("] It's")
  expect seen.ends_with("Folded: Ann, Bo, Cy. Everyone has folded, and nobody wins.\n")
}

test "a fold that crosses with a win stands, and those who knew of the win aren't told" {
  night = """
    people Ann Bo Dee
    seed 30
    Dee deals to Ann Bo
    Ann draws
    hold to Bo
    Ann discards
    Bo folds
    mend
    wait 6
    Bo draws
    Ann folds
    """
  seen = run_script(night)
  expect seen.contains("[Bo] Bo folds.") and seen.count("] Bo folds.") == 1
  expect seen.count("Folded: Bo. Ann wins with four of a suit.") == 3
  expect seen.contains("[Bo] Can't draw: this hand has been folded.")
  expect seen.contains("[Ann] Can't fold: the round is over.")
}
