Round 1: Dee deals to Ann, Bo
    2  [Dee] You deal 4D 7D 3H 10H to Ann.
    2  [Dee] You deal 4C 7H 3S 8S to Bo.
    3  [Ann] You're dealt 4D 7D 3H 10H.
    3  [Bo] You're dealt 4C 7H 3S 8S.
    3  > Dee leaves
    3  > Ann draws
    3  [Ann] You ask for a card.
    6  > wait 18
   15  [Ann, Bo] Dee has gone quiet.
   17  [Eve] You take over from Dee, and call for the hands.
   18  [Ann, Bo] Eve is taking over. Play is paused.
   19  [Eve] Ann holds 4D 7D 3H 10H, and is owed 1 card that never arrived.
   19  [Eve] You're waiting for Bo.
   19  [Eve] Bo holds 4C 7H 3S 8S.
   19  [Eve] Every hand is in. You shuffle the 44 cards that nobody has had.
   19  [Eve] It's Ann's turn.
   20  [Ann, Bo] Eve is the dealer now. Play resumes.
   20  [Ann, Bo] It's Ann's turn.
   21  [Eve] You deal QD to Ann.
   22  [Ann] You draw QD, and hold 4D 7D QD 3H 10H.
   24  > Ann discards
   24  [Ann] Ann discards 3H.
   24  [Ann] It's Bo's turn.
   25  [Bo, Eve] Ann discards 3H.
   25  [Bo, Eve] It's Bo's turn.

At tick 27
  52 cards: 43 undealt, 8 in hands, 1 discarded, 0 unsettled
  Ann plays, and holds 4D 7D QD 10H.
    Discards: 3H. It's Bo's turn.
  Bo plays, and holds 4C 7H 3S 8S.
    Discards: 3H. It's Bo's turn.
  Dee (away) deals from a pile of 44. Ann has 4D 7D 3H 10H; Bo has 4C 7H 3S 8S.
    No discards. It's Ann's turn.
    (Out of date: Eve has taken over since.)
  Eve deals from a pile of 43. Ann has 4D 7D QD 10H; Bo has 4C 7H 3S 8S.
    Discards: 3H. It's Bo's turn.
