Round 1: Dee deals a knockout to Ann, Bo, Cy
    2  [Dee] You deal KD 4H 5H JH to Ann.
    2  [Dee] You deal 6C KC 4S KS to Bo.
    2  [Dee] You deal 2C 4C 8D 7S to Cy.
    3  [Ann] You're dealt KD 4H 5H JH.
    3  [Bo] You're dealt 6C KC 4S KS.
    3  [Cy] You're dealt 2C 4C 8D 7S.
    3  > Ann folds
    3  [Ann] Ann folds.
    3  [Ann] It's Bo's turn.
    4  [Bo, Cy, Dee] Ann folds.
    4  [Bo, Cy, Dee] It's Bo's turn.
    6  > hold cards
    6  > Bo draws
    6  [Bo] You ask for a card.
    7  [Dee] You deal 7H to Bo.
    9  > Cy folds
    9  [Cy] Cy folds.
   10  [Ann, Dee] Cy folds.
   10  [Bo] Cy folds.
   10  [Bo] Bo wins, as everyone else has folded.
   11  [Ann, Cy, Dee] Bo wins, as everyone else has folded.
   12  > mend
   12  > wait 1
   13  [Bo] You draw 7H, and hold 6C KC 7H 4S KS.

At tick 13
  52 cards: 39 undealt, 5 in hands, 0 discarded, 0 unsettled, 8 folded
  Ann has folded KD 4H 5H JH.
    No discards. Folded: Ann, Cy. Bo wins, as everyone else has folded.
  Bo plays, and holds 6C KC 7H 4S KS.
    No discards. Folded: Ann, Cy. Bo wins, as everyone else has folded.
  Cy has folded 2C 4C 8D 7S.
    No discards. Folded: Ann, Cy. Bo wins, as everyone else has folded.
  Dee deals from a pile of 39. Ann has folded KD 4H 5H JH; Bo has 6C KC 7H 4S KS; Cy has folded 2C 4C 8D 7S.
    No discards. Folded: Ann, Cy. Bo wins, as everyone else has folded.

Round 2: Dee deals a knockout to Ann, Bo
   15  [Dee] You deal 5D 8H JH 7S to Ann.
   15  [Dee] You deal 8C 3H 4H AS to Bo.
   16  [Ann] You're dealt 5D 8H JH 7S.
   16  [Bo] You're dealt 8C 3H 4H AS.
   16  > hold
   16  > Ann folds
   16  [Ann] Ann folds.
   16  [Ann] It's Bo's turn.
   19  > Bo folds
   19  [Bo] Bo folds.
   22  > mend
   22  > wait 1
   23  [Ann] Bo folds.
   23  [Ann] Everyone has folded, and nobody wins.
   23  [Bo] Ann folds.
   23  [Bo] Everyone has folded, and nobody wins.
   23  [Cy, Dee] Ann folds.
   23  [Cy, Dee] It's Bo's turn.
   23  [Cy, Dee] Bo folds.
   23  [Cy, Dee] Everyone has folded, and nobody wins.

At tick 23
  52 cards: 44 undealt, 0 in hands, 0 discarded, 0 unsettled, 8 folded
  Ann has folded 5D 8H JH 7S.
    No discards. Folded: Ann, Bo. Everyone has folded, and nobody wins.
  Bo has folded 8C 3H 4H AS.
    No discards. Folded: Ann, Bo. Everyone has folded, and nobody wins.
  Cy sits out, and has seen no hand.
    No discards. Folded: Ann, Bo. Everyone has folded, and nobody wins.
  Dee deals from a pile of 44. Ann has folded 5D 8H JH 7S; Bo has folded 8C 3H 4H AS.
    No discards. Folded: Ann, Bo. Everyone has folded, and nobody wins.
