Round 1: Dee deals to Ann, Bo, Cy
    2  [Dee] You deal KD 4H 5H JH to Ann.
    2  [Dee] You deal 6C KC 4S KS to Bo.
    2  [Dee] You deal 2C 4C 8D 7S to Cy.
    3  [Ann] You're dealt KD 4H 5H JH.
    3  [Bo] You're dealt 6C KC 4S KS.
    3  [Cy] You're dealt 2C 4C 8D 7S.
    3  > Ann draws
    3  [Ann] You ask for a card.
    4  [Dee] You deal 7H to Ann.
    5  [Ann] You draw 7H, and hold KD 4H 5H 7H JH.
    6  > lose from Ann to Dee
    6  > lose from Ann to Eve
    6  > Dee leaves
    6  > Ann folds
    6  [Ann] Ann folds.
    6  [Ann] It's Bo's turn.
    7  [Bo, Cy] Ann folds.
    7  [Bo, Cy] It's Bo's turn.
    9  > Ann leaves
    9  > wait 20
   18  [Bo, Cy] Dee has gone quiet.
   20  [Eve] Ann folds.
   20  [Eve] It's Bo's turn.
   20  [Eve] You take over from Dee, and call for the hands.
   21  [Bo, Cy] Eve is taking over. Play is paused.
   22  [Eve] Bo holds 6C KC 4S KS.
   22  [Eve] You're waiting for Cy.
   22  [Eve] Cy holds 2C 4C 8D 7S.
   22  [Eve] Every hand is in. You shuffle the 39 cards that nobody has had.
   22  [Eve] It's Bo's turn.
   23  [Bo, Cy] Eve is the dealer now. Play resumes.
   23  [Bo, Cy] It's Bo's turn.
   29  > Bo draws
   29  [Bo] You ask for a card.
   30  [Eve] You deal 9D to Bo.
   31  [Bo] You draw 9D, and hold 6C KC 9D 4S KS.
   32  > Bo discards
   32  [Bo] Bo discards 9D.
   32  [Bo] It's Cy's turn.
   33  [Cy, Eve] Bo discards 9D.
   33  [Cy, Eve] It's Cy's turn.
   35  > Cy folds
   35  [Cy] Cy folds.
   35  [Cy] It's Bo's turn.
   36  [Bo, Eve] Cy folds.
   36  [Bo, Eve] It's Bo's turn.

At tick 38
  52 cards: 38 undealt, 4 in hands, 1 discarded, 0 unsettled, 9 folded
  Ann (away) has folded KD 4H 5H 7H JH.
    No discards. Folded: Ann. It's Bo's turn.
    (Out of date: Eve has taken over since.)
  Bo plays, and holds 6C KC 4S KS.
    Discards: 9D. Folded: Ann, Cy. It's Bo's turn.
  Cy has folded 2C 4C 8D 7S.
    Discards: 9D. Folded: Ann, Cy. It's Bo's turn.
  Dee (away) deals from a pile of 39. Ann has KD 4H 5H 7H JH; Bo has 6C KC 4S KS; Cy has 2C 4C 8D 7S.
    No discards. It's Ann's turn.
    (Out of date: Eve has taken over since.)
  Eve deals from a pile of 38. Ann has folded KD 4H 5H 7H JH; Bo has 6C KC 4S KS; Cy has folded 2C 4C 8D 7S.
    Discards: 9D. Folded: Ann, Cy. It's Bo's turn.
