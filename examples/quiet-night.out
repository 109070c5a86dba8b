Round 1: Dee deals to Ann, Bo
    2  [Dee] You deal 4D 7D 3H 10H to Ann.
    2  [Dee] You deal 4C 7H 3S 8S to Bo.
    3  [Ann] You're dealt 4D 7D 3H 10H.
    3  [Bo] You're dealt 4C 7H 3S 8S.
    3  > Ann draws
    3  [Ann] You ask for a card.
    4  [Dee] You deal 2C to Ann.
    5  [Ann] You draw 2C, and hold 2C 4D 7D 3H 10H.
    6  > Ann discards
    6  [Ann] Ann discards 2C.
    6  [Ann] It's Bo's turn.
    7  [Bo, Dee] Ann discards 2C.
    7  [Bo, Dee] It's Bo's turn.
    9  > lose cards to Bo
    9  > Bo draws
    9  [Bo] You ask for a card.
   10  [Dee] You deal 4H to Bo.
   12  > Bo discards
   12  [Bo] Can't discard: the drawn card hasn't arrived.

At tick 15
  52 cards: 42 undealt, 8 in hands, 1 discarded, 1 unsettled
  Ann plays, and holds 4D 7D 3H 10H.
    Discards: 2C. It's Bo's turn.
  Bo plays, and holds 4C 7H 3S 8S, with a draw unsettled.
    Discards: 2C. It's Bo's turn.
  Dee deals from a pile of 42. Ann has 4D 7D 3H 10H; Bo has 4C 4H 7H 3S 8S.
    Discards: 2C. It's Bo's turn.

   15  > mend
   15  > wait 5
   18  [Bo] You draw 4H, and hold 4C 4H 7H 3S 8S.
   20  > Bo discards
   20  [Bo] Bo discards 4C.
   20  [Bo] It's Ann's turn.
   21  [Ann, Dee] Bo discards 4C.
   21  [Ann, Dee] It's Ann's turn.

At tick 23
  52 cards: 42 undealt, 8 in hands, 2 discarded, 0 unsettled
  Ann plays, and holds 4D 7D 3H 10H.
    Discards: 2C 4C. It's Ann's turn.
  Bo plays, and holds 4H 7H 3S 8S.
    Discards: 2C 4C. It's Ann's turn.
  Dee deals from a pile of 42. Ann has 4D 7D 3H 10H; Bo has 4H 7H 3S 8S.
    Discards: 2C 4C. It's Ann's turn.
