Round 1: Dee deals to Ann, Bo
    2  [Dee] You deal 4D 7D 3H 10H to Ann.
    2  [Dee] You deal 4C 7H 3S 8S to Bo.
    3  [Ann] You're dealt 4D 7D 3H 10H.
    3  [Bo] You're dealt 4C 7H 3S 8S.
    3  > Ann draws
    3  [Ann] You ask for a card.
    4  [Dee] You deal 2C to Ann.
    5  [Ann] You draw 2C, and hold 2C 4D 7D 3H 10H.
    6  > Ann discards
    6  [Ann] Ann discards 2C.
    6  [Ann] It's Bo's turn.
    7  [Bo, Dee, Eve] Ann discards 2C.
    7  [Bo, Dee, Eve] It's Bo's turn.
    9  > hold cards to Bo
    9  > Bo draws
    9  [Bo] You ask for a card.
   10  [Dee] You deal 4H to Bo.
   12  > Dee leaves
   12  > Ann leaves
   12  > wait 20
   24  [Bo] Dee has gone quiet.
   26  [Eve] You take over from Dee, and call for the hands.
   27  [Bo] Eve is taking over. Play is paused.
   28  [Eve] Bo holds 4C 7H 3S 8S, and is owed 1 card that never arrived.
   28  [Eve] You're waiting for Ann.

At tick 32
  52 cards: 42 undealt, 8 in hands, 1 discarded, 1 unsettled
  Ann (away) plays, and holds 4D 7D 3H 10H.
    Discards: 2C. It's Bo's turn.
  Bo plays, and holds 4C 7H 3S 8S, with a draw unsettled.
    Discards: 2C. Eve is taking over. Play is paused.
  Dee (away) deals from a pile of 42. Ann has 4D 7D 3H 10H; Bo has 4C 4H 7H 3S 8S.
    Discards: 2C. It's Bo's turn.
  Eve is taking over, and waits for Ann.
    Discards: 2C. Eve is taking over. Play is paused.

   32  > mend
   32  > Ann returns
   32  > wait 8
   33  [Bo] Late cards from Dee are dropped unseen.
   35  [Ann] Eve is taking over. Play is paused.
   36  [Eve] Ann holds 4D 7D 3H 10H.
   36  [Eve] Every hand is in. You shuffle the 43 cards that nobody has had.
   36  [Eve] It's Bo's turn.
   37  [Ann, Bo] Eve is the dealer now. Play resumes.
   37  [Ann, Bo] It's Bo's turn.
   38  [Eve] You deal QD to Bo.
   39  [Bo] You draw QD, and hold 4C QD 7H 3S 8S.
   40  > Bo discards
   40  [Bo] Bo discards 4C.
   40  [Bo] It's Ann's turn.
   41  [Ann, Eve] Bo discards 4C.
   41  [Ann, Eve] It's Ann's turn.

At tick 43
  52 cards: 42 undealt, 8 in hands, 2 discarded, 0 unsettled
  Ann plays, and holds 4D 7D 3H 10H.
    Discards: 2C 4C. It's Ann's turn.
  Bo plays, and holds QD 7H 3S 8S.
    Discards: 2C 4C. It's Ann's turn.
  Dee (away) deals from a pile of 42. Ann has 4D 7D 3H 10H; Bo has 4C 4H 7H 3S 8S.
    Discards: 2C. It's Bo's turn.
    (Out of date: Eve has taken over since.)
  Eve deals from a pile of 42. Ann has 4D 7D 3H 10H; Bo has QD 7H 3S 8S.
    Discards: 2C 4C. It's Ann's turn.
