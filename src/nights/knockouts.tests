// Who wins a knockout, and when. How the others hear of it through faults is in news.tests.
import ../scripted { bo_wins, knockout_of_two, run_script }

// ---- Winning

test "the last player left wins a knockout, and the next round is an ordinary one" {
  night = """
    people Ann Bo Dee
    Dee deals a knockout to Ann Bo
    Ann folds
    Bo draws
    Bo folds
    Dee deals to Ann Bo
    Ann folds
    Bo draws
    """
  expect run_script(night, viewer: "Bo") == """
    Round 1: Dee deals a knockout to Ann, Bo
        3  [Bo] You're dealt 4C 7H 3S 8S.
        4  [Bo] Ann folds.
        4  [Bo] Bo wins, as everyone else has folded.
        6  [Bo] Can't draw: the round is over.
        9  [Bo] Can't fold: the round is over.

    At tick 12
      Bo plays, and holds 4C 7H 3S 8S.
        No discards. Folded: Ann. Bo wins, as everyone else has folded.

    Round 2: Dee deals to Ann, Bo
       15  [Bo] You're dealt QC 5D 10D 7S.
       16  [Bo] Ann folds.
       16  [Bo] It's Bo's turn.
       18  [Bo] You ask for a card.
       20  [Bo] You draw 9H, and hold QC 5D 10D 9H 7S.

    At tick 21
      Bo plays, and holds QC 5D 10D 9H 7S.
        No discards. Folded: Ann. It's Bo's turn.

    """
}

test "a knockout goes on while two players are in" {
  night = """
    people Ann Bo Cy Dee
    Dee deals a knockout to Ann Bo Cy
    Ann folds
    Bo draws
    Bo discards 7H
    """
  expect run_script(night) == """
    Round 1: Dee deals a knockout to Ann, Bo, Cy
        2  [Dee] You deal KD 4H 5H JH to Ann.
        2  [Dee] You deal 6C KC 4S KS to Bo.
        2  [Dee] You deal 2C 4C 8D 7S to Cy.
        3  [Ann] You're dealt KD 4H 5H JH.
        3  [Bo] You're dealt 6C KC 4S KS.
        3  [Cy] You're dealt 2C 4C 8D 7S.
        3  > Ann folds
        3  [Ann] Ann folds.
        3  [Ann] It's Bo's turn.
        4  [Bo, Cy, Dee] Ann folds.
        4  [Bo, Cy, Dee] It's Bo's turn.
        6  > Bo draws
        6  [Bo] You ask for a card.
        7  [Dee] You deal 7H to Bo.
        8  [Bo] You draw 7H, and hold 6C KC 7H 4S KS.
        9  > Bo discards 7H
        9  [Bo] Bo discards 7H.
        9  [Bo] It's Cy's turn.
       10  [Ann, Cy, Dee] Bo discards 7H.
       10  [Ann, Cy, Dee] It's Cy's turn.

    At tick 12
      52 cards: 39 undealt, 8 in hands, 1 discarded, 0 unsettled, 4 folded
      Ann has folded KD 4H 5H JH.
        Discards: 7H. Folded: Ann. It's Cy's turn.
      Bo plays, and holds 6C KC 4S KS.
        Discards: 7H. Folded: Ann. It's Cy's turn.
      Cy plays, and holds 2C 4C 8D 7S.
        Discards: 7H. Folded: Ann. It's Cy's turn.
      Dee deals from a pile of 39. Ann has folded KD 4H 5H JH; Bo has 6C KC 4S KS; Cy has 2C 4C 8D 7S.
        Discards: 7H. Folded: Ann. It's Cy's turn.

    """
}

test "a knockout is won during a pause" {
  night = """
    people Ann Bo Dee Eve
    Dee deals a knockout to Ann Bo
    lose hand from Ann
    Dee leaves
    wait 24
    Ann folds
    wait 6
    """
  expect run_script(night, viewer: "Bo") == """
    Round 1: Dee deals a knockout to Ann, Bo
        3  [Bo] You're dealt 4C 7H 3S 8S.
       15  [Bo] Dee has gone quiet.
       18  [Bo] Eve is taking over. Play is paused.
       28  [Bo] Ann folds.
       28  [Bo] Bo wins, as everyone else has folded.

    At tick 36
      Bo plays, and holds 4C 7H 3S 8S.
        No discards. Folded: Ann. Bo wins, as everyone else has folded.

    """
}

test "every screen has a knockout's win within the last fold's three ticks" {
  // Bo may be out of turn, in turn or holding five, with a dealer, without one, or in a pause.
  turn = each("", "Ann draws\nAnn discards", "Ann draws\nAnn discards\nBo draws")
  dealer = each("", "Dee leaves", "Dee leaves\nwait 15", "lose hand\nDee leaves\nwait 24")
  night = "{turn}\n{dealer}\nwait {each(0..3)}\nAnn folds"
  viewer = each("Ann", "Bo", "Dee", "Eve")
  is_away = viewer == "Dee" and dealer != ""
  seen = run_script(knockout_of_two + night, viewer)
  expect seen.count("] {bo_wins}") == Int(not is_away)
  expect seen.ends_with("Folded: Ann. {bo_wins}\n") == not is_away
}

test "a knockout waits for a last player who is away" {
  seen = run_script(knockout_of_two + "Bo leaves\nAnn folds\nwait 30\nlook\nBo returns\nwait 4")
  (before, some(after)) = seen.cut_text("> Bo returns") else panic("Bo returns")
  expect not before.contains("wins") and before.count("Folded: Ann. It's Bo's turn.") == 3
  expect after.count("Folded: Ann. {bo_wins}") == 4
}

// ---- Newcomers

test "a knockout's winner still gets their card, and an unseated newcomer doesn't count" {
  night = """
    people Ann Bo Cy Dee Eve
    Dee deals a knockout to Ann Bo Cy
    Ann folds
    Bo draws
    Bo discards 7H
    Eve joins
    hold cards to Cy
    Cy draws
    Bo folds
    mend
    wait 2
    """
  expect run_script(night, viewer: "Cy") == """
    Round 1: Dee deals a knockout to Ann, Bo, Cy
        3  [Cy] You're dealt 2C 4C 8D 7S.
        4  [Cy] Ann folds.
        4  [Cy] It's Bo's turn.
       10  [Cy] Bo discards 7H.
       10  [Cy] It's Cy's turn.
       15  [Cy] You ask for a card.
       19  [Cy] Bo folds.
       19  [Cy] Cy wins, as everyone else has folded.
       22  [Cy] You draw 10C, and hold 2C 4C 10C 8D 7S.

    At tick 23
      Cy plays, and holds 2C 4C 10C 8D 7S.
        Discards: 7H. Folded: Ann, Bo. Cy wins, as everyone else has folded.

    """
}

test "a newcomer who has been seated counts, and may win a knockout" {
  night = """
    people Ann Bo Dee Eve
    Dee deals a knockout to Ann Bo
    Eve joins
    Ann draws
    Ann discards
    wait 6
    Ann folds
    Bo folds
    """
  expect run_script(night, viewer: "Eve") == """
    Round 1: Dee deals a knockout to Ann, Bo
        3  [Eve] You ask for a seat.
       10  [Eve] Ann discards 2C.
       10  [Eve] Eve takes a seat.
       10  [Eve] It's Bo's turn.
       15  [Eve] You're dealt JC 8D AH 4H.
       19  [Eve] Ann folds.
       22  [Eve] Bo folds.
       22  [Eve] Eve wins, as everyone else has folded.

    At tick 24
      Eve plays, and holds JC 8D AH 4H.
        Discards: 2C. Folded: Ann, Bo. Eve wins, as everyone else has folded.

    """
}

// ---- A last fold that meets another ending

test "if a knockout's last fold takes the last card, it's the pile's end that's announced" {
  night = """
    people Dee Ann Bo Cy Eve Flo Gus Hal Ida Jo Kit Lou Max
    Dee deals a knockout to Ann Bo Cy Eve Flo Gus Hal Ida Jo Kit Lou Max
    Ann draws
    Ann discards
    Bo draws
    Bo discards
    Cy draws
    Cy discards
    Eve draws
    Ann folds
    Bo folds
    Cy folds
    Gus folds
    Hal folds
    Ida folds
    Jo folds
    Kit folds
    Lou folds
    Max folds
    Eve folds
    """
  expect run_script(night, viewer: "Flo") == """
    Round 1: Dee deals a knockout to Ann, Bo, Cy, Eve, Flo, Gus, Hal, Ida, Jo, Kit, Lou, Max
        3  [Flo] You're dealt 6C QD KD QH.
        7  [Flo] Ann discards 9C.
        7  [Flo] It's Bo's turn.
       13  [Flo] Bo discards 10D.
       13  [Flo] It's Cy's turn.
       19  [Flo] Cy discards 7D.
       19  [Flo] It's Eve's turn.
       25  [Flo] Ann folds.
       28  [Flo] Bo folds.
       31  [Flo] Cy folds.
       34  [Flo] Gus folds.
       37  [Flo] Hal folds.
       40  [Flo] Ida folds.
       43  [Flo] Jo folds.
       46  [Flo] Kit folds.
       49  [Flo] Lou folds.
       52  [Flo] Max folds.
       55  [Flo] Eve folds.
       55  [Flo] The pile has run out, and nobody wins.

    At tick 57
      Flo plays, and holds 6C QD KD QH.
        Discards: 9C 10D 7D. Folded: Ann, Bo, Cy, Eve, Gus, Hal, Ida, Jo, Kit, Lou, Max. The pile has run out, and nobody wins.

    """
}

test "no screen names a winner if a knockout's last two folds cross" {
  night = "hold to Bo\nAnn folds\nhold from Bo\nBo folds\nwait 6\nmend\nwait 3"
  seen = run_script(knockout_of_two + night)
  expect not seen.contains("as everyone else")
  expect seen.count("Folded: Ann, Bo. Everyone has folded, and nobody wins.") == 4
}

test "a winning discard that crosses with a knockout's last fold is the result" {
  night = """
    people Ann Bo Dee
    seed 30
    Dee deals a knockout to Ann Bo
    Ann draws
    hold to Ann
    Bo folds
    Ann discards
    mend
    wait 6
    """
  seen = run_script(night)
  expect not seen.contains("as everyone else")
  expect seen.count("Folded: Bo. Ann wins with four of a suit.") == 3
}

test "a knockout goes on if its last fold crosses with a discard that seats a newcomer" {
  night = """
    Ann draws
    Ann discards
    Eve joins
    Bo draws
    hold to Bo
    Ann folds
    Bo discards
    mend
    wait 6
    """
  seen = run_script(knockout_of_two + night)
  expect not seen.contains("wins") and seen.count("Folded: Ann. It's Eve's turn.") == 4
}
