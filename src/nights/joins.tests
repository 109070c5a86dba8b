// Who may join a round that's under way.
import ../scripted { run_script }

test "a dealer who comes back can't join that round, and may play in the next" {
  night = """
    people Ann Bo Dee Eve
    Dee deals to Ann Bo
    Dee leaves
    wait 20
    Dee returns
    wait 4
    Dee joins
    Eve deals to Dee Ann
    Dee draws
    """
  expect run_script(night, viewer: "Dee") == """
    Round 1: Dee deals to Ann, Bo
        2  [Dee] You deal 4D 7D 3H 10H to Ann.
        2  [Dee] You deal 4C 7H 3S 8S to Bo.
       26  [Dee] Eve is the dealer now. Play resumes.
       26  [Dee] It's Ann's turn.
       26  [Dee] You're no longer the dealer.
       27  [Dee] Can't join: a device that has dealt can't play in the same round.

    At tick 30
      Dee sits out, and has dealt this round.
        No discards. It's Ann's turn.

    Round 2: Eve deals to Dee, Ann
       33  [Dee] You're dealt 8C 3H 4H AS.
       33  [Dee] You ask for a card.
       35  [Dee] You draw 7C, and hold 7C 8C 3H 4H AS.

    At tick 36
      Dee plays, and holds 7C 8C 3H 4H AS.
        No discards. It's Dee's turn.

    """
}

test "an idle device that carries a folded hand may join, and is shown none of it" {
  night = """
    people Ann Bo Dee Eve
    Dee deals to Ann Bo
    lose from Ann to Eve
    Ann folds
    Ann leaves
    wait 3
    Eve joins
    Bo draws
    Bo discards 2C
    wait 3
    """
  expect run_script(night, viewer: "Eve") == """
    Round 1: Dee deals to Ann, Bo
        7  [Eve] Ann folds.
        7  [Eve] It's Bo's turn.
        9  [Eve] You ask for a seat.
       16  [Eve] Bo discards 2C.
       16  [Eve] Eve takes a seat.
       16  [Eve] It's Eve's turn.
       21  [Eve] You're dealt JC 8D AH 4H.

    At tick 21
      Eve plays, and holds JC 8D AH 4H.
        Discards: 2C. Folded: Ann. It's Eve's turn.

    """
}

test "with five cards left a join is refused, and that device can still take over" {
  night = """
    people A B C D E F G H I J K Dee Eve
    Dee deals to A B C D E F G H I J K
    A draws
    A discards
    B draws
    B discards
    C draws
    C discards
    Eve joins
    Dee leaves
    wait 21
    """
  expect run_script(night, viewer: "Eve") == """
    Round 1: Dee deals to A, B, C, D, E, F, G, H, I, J, K
        7  [Eve] A discards 8C.
        7  [Eve] It's B's turn.
       13  [Eve] B discards 4C.
       13  [Eve] It's C's turn.
       19  [Eve] C discards 7C.
       19  [Eve] It's D's turn.
       21  [Eve] Can't join: there aren't enough cards left for another hand.
       38  [Eve] You take over from Dee, and call for the hands.
       40  [Eve] A holds AD 4D 9H QH.
       40  [Eve] You're waiting for B, C, D, E, F, G, H, I, J, K.
       40  [Eve] B holds 3D 5H 8H 10S.
       40  [Eve] You're waiting for C, D, E, F, G, H, I, J, K.
       40  [Eve] C holds QD AH 3H 5S.
       40  [Eve] You're waiting for D, E, F, G, H, I, J, K.
       40  [Eve] D holds 6C 7D JD 6S.
       40  [Eve] You're waiting for E, F, G, H, I, J, K.
       40  [Eve] E holds JC 4H JH 8S.
       40  [Eve] You're waiting for F, G, H, I, J, K.
       40  [Eve] F holds 5C 9D 2H QS.
       40  [Eve] You're waiting for G, H, I, J, K.
       40  [Eve] G holds KC KD AS 3S.
       40  [Eve] You're waiting for H, I, J, K.
       40  [Eve] H holds AC 10D 6H 7H.
       40  [Eve] You're waiting for I, J, K.
       40  [Eve] I holds 10C 5D 10H 2S.
       40  [Eve] You're waiting for J, K.
       40  [Eve] J holds QC 2D KH 4S.
       40  [Eve] You're waiting for K.
       40  [Eve] K holds 2C 7S 9S JS.
       40  [Eve] Every hand is in. You shuffle the 5 cards that nobody has had.
       40  [Eve] It's D's turn.

    At tick 45
      Eve deals from a pile of 5. A has AD 4D 9H QH; B has 3D 5H 8H 10S; C has QD AH 3H 5S; D has 6C 7D JD 6S; E has JC 4H JH 8S; F has 5C 9D 2H QS; G has KC KD AS 3S; H has AC 10D 6H 7H; I has 10C 5D 10H 2S; J has QC 2D KH 4S; K has 2C 7S 9S JS.
        Discards: 8C 4C 7C. It's D's turn.

    """
}

test "with six cards left, counting one that's drawn, a newcomer is seated" {
  night = """
    people A B C D E F G H I J K Dee Eve
    Dee deals to A B C D E F G H I J K
    A draws
    A discards
    B draws
    B discards
    C draws
    Eve joins
    C discards
    wait 6
    """
  expect run_script(night, viewer: "Eve") == """
    Round 1: Dee deals to A, B, C, D, E, F, G, H, I, J, K
        7  [Eve] A discards 8C.
        7  [Eve] It's B's turn.
       13  [Eve] B discards 4C.
       13  [Eve] It's C's turn.
       18  [Eve] You ask for a seat.
       22  [Eve] C discards 7C.
       22  [Eve] Eve takes a seat.
       22  [Eve] It's D's turn.
       27  [Eve] You're dealt 3C 6D 8D KS.

    At tick 30
      Eve plays, and holds 3C 6D 8D KS.
        Discards: 8C 4C 7C. It's D's turn.

    """
}
