Round 1: Dee deals to Ann, Bo
    2  [Dee] You deal 4D 7D 3H 10H to Ann.
    2  [Dee] You deal 4C 7H 3S 8S to Bo.
    3  [Ann] You're dealt 4D 7D 3H 10H.
    3  [Bo] You're dealt 4C 7H 3S 8S.
    3  > Ann draws
    3  [Ann] You ask for a card.
    4  [Dee] You deal 2C to Ann.
    5  [Ann] You draw 2C, and hold 2C 4D 7D 3H 10H.
    6  > lose from Dee
    6  > lose to Dee
    6  > wait 20
   18  [Ann, Bo] Dee has gone quiet.
   20  [Eve] You take over from Dee, and call for the hands.
   21  [Ann, Bo] Eve is taking over. Play is paused.
   22  [Eve] Ann holds 2C 4D 7D 3H 10H.
   22  [Eve] You're waiting for Bo.
   22  [Eve] Bo holds 4C 7H 3S 8S.
   22  [Eve] Every hand is in. You shuffle the 43 cards that nobody has had.
   22  [Eve] It's Ann's turn.
   23  [Ann, Bo] Eve is the dealer now. Play resumes.
   23  [Ann, Bo] It's Ann's turn.
   26  > Ann discards
   26  [Ann] Ann discards 2C.
   26  [Ann] It's Bo's turn.
   27  [Bo, Eve] Ann discards 2C.
   27  [Bo, Eve] It's Bo's turn.
   29  > Bo draws
   29  [Bo] You ask for a card.
   30  [Eve] You deal QD to Bo.
   31  [Bo] You draw QD, and hold 4C QD 7H 3S 8S.

At tick 32
  52 cards: 42 undealt, 9 in hands, 1 discarded, 0 unsettled
  Ann plays, and holds 4D 7D 3H 10H.
    Discards: 2C. It's Bo's turn.
  Bo plays, and holds 4C QD 7H 3S 8S.
    Discards: 2C. It's Bo's turn.
  Dee deals from a pile of 43. Ann has 2C 4D 7D 3H 10H; Bo has 4C 7H 3S 8S.
    No discards. It's Ann's turn.
    (Out of date: Eve has taken over since.)
  Eve deals from a pile of 42. Ann has 4D 7D 3H 10H; Bo has 4C QD 7H 3S 8S.
    Discards: 2C. It's Bo's turn.

   32  > mend
   32  > wait 3
   35  [Dee] Ann discards 2C.
   35  [Dee] Eve is the dealer now. Play resumes.
   35  [Dee] It's Bo's turn.
   35  [Dee] You're no longer the dealer.
   35  > Bo discards
   35  [Bo] Bo discards 4C.
   35  [Bo] It's Ann's turn.
   36  [Ann, Dee, Eve] Bo discards 4C.
   36  [Ann, Dee, Eve] It's Ann's turn.

At tick 38
  52 cards: 42 undealt, 8 in hands, 2 discarded, 0 unsettled
  Ann plays, and holds 4D 7D 3H 10H.
    Discards: 2C 4C. It's Ann's turn.
  Bo plays, and holds QD 7H 3S 8S.
    Discards: 2C 4C. It's Ann's turn.
  Dee sits out, and has dealt this round.
    Discards: 2C 4C. It's Ann's turn.
  Eve deals from a pile of 42. Ann has 4D 7D 3H 10H; Bo has QD 7H 3S 8S.
    Discards: 2C 4C. It's Ann's turn.
