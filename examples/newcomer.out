Round 1: Dee deals to Ann
    2  [Dee] You deal 4D 7D 3H 10H to Ann.
    3  [Ann] You're dealt 4D 7D 3H 10H.
    3  > Cy joins
    3  [Cy] You ask for a seat.
    6  > Ann draws
    6  [Ann] You ask for a card.
    7  [Dee] You deal 3S to Ann.
    8  [Ann] You draw 3S, and hold 4D 7D 3H 10H 3S.
    9  > Ann discards
    9  [Ann] Ann discards 3S.
    9  [Ann] Cy takes a seat.
    9  [Ann] It's Cy's turn.
   10  [Cy, Dee, Eve] Ann discards 3S.
   10  [Cy, Dee, Eve] Cy takes a seat.
   10  [Cy, Dee, Eve] It's Cy's turn.
   12  > wait 3
   14  [Dee] You deal 2C 4C 7H 8S to Cy.
   15  [Cy] You're dealt 2C 4C 7H 8S.
   15  > Dee leaves
   15  > wait 20
   27  [Ann, Cy] Dee has gone quiet.
   29  [Eve] You take over from Dee, and call for the hands.
   30  [Ann, Cy] Eve is taking over. Play is paused.
   31  [Eve] Ann holds 4D 7D 3H 10H.
   31  [Eve] You're waiting for Cy.
   31  [Eve] Cy holds 2C 4C 7H 8S.
   31  [Eve] Every hand is in. You shuffle the 43 cards that nobody has had.
   31  [Eve] It's Cy's turn.
   32  [Ann, Cy] Eve is the dealer now. Play resumes.
   32  [Ann, Cy] It's Cy's turn.
   35  > Dee returns
   35  > Dee joins
   35  [Dee] Can't join: a device that has dealt can't play in the same round.
   38  [Dee] Eve is the dealer now. Play resumes.
   38  [Dee] It's Cy's turn.
   38  [Dee] You're no longer the dealer.
   38  > Cy draws
   38  [Cy] You ask for a card.
   39  [Eve] You deal QD to Cy.
   40  [Cy] You draw QD, and hold 2C 4C QD 7H 8S.
   41  > Cy discards
   41  [Cy] Cy discards QD.
   41  [Cy] It's Ann's turn.
   42  [Ann, Dee, Eve] Cy discards QD.
   42  [Ann, Dee, Eve] It's Ann's turn.

At tick 44
  52 cards: 42 undealt, 8 in hands, 2 discarded, 0 unsettled
  Ann plays, and holds 4D 7D 3H 10H.
    Discards: 3S QD. It's Ann's turn.
  Cy plays, and holds 2C 4C 7H 8S.
    Discards: 3S QD. It's Ann's turn.
  Dee sits out, and has dealt this round.
    Discards: 3S QD. It's Ann's turn.
  Eve deals from a pile of 42. Ann has 4D 7D 3H 10H; Cy has 2C 4C 7H 8S.
    Discards: 3S QD. It's Ann's turn.

Round 2: Eve deals to Dee, Ann, Cy
   46  [Eve] You deal 5D 8H JH 7S to Ann.
   46  [Eve] You deal 8C 3H 4H AS to Cy.
   46  [Eve] You deal 2C 4C 7C 2H to Dee.
   47  [Ann] You're dealt 5D 8H JH 7S.
   47  [Cy] You're dealt 8C 3H 4H AS.
   47  [Dee] You're dealt 2C 4C 7C 2H.

At tick 47
  52 cards: 40 undealt, 12 in hands, 0 discarded, 0 unsettled
  Ann plays, and holds 5D 8H JH 7S.
    No discards. It's Dee's turn.
  Cy plays, and holds 8C 3H 4H AS.
    No discards. It's Dee's turn.
  Dee plays, and holds 2C 4C 7C 2H.
    No discards. It's Dee's turn.
  Eve deals from a pile of 40. Dee has 2C 4C 7C 2H; Ann has 5D 8H JH 7S; Cy has 8C 3H 4H AS.
    No discards. It's Dee's turn.
