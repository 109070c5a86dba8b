    0  > noise 30

Round 1: Dee deals to Ann, Bo
    3  > Cy joins
    3  [Cy] You ask for a seat.
    5  [Dee] You deal KD 4H 5H JH to Bo.
    6  [Bo] You're dealt KD 4H 5H JH.
    6  > autoplay 25
    6  [Ann] You ask for a card.
    7  [Dee] You deal 6C KC 8D 4S KS to Ann.
    8  [Ann] You're dealt 6C KC 8D 4S KS.
    8  [Ann] Ann discards 8D.
    8  [Ann] Cy takes a seat.
    8  [Ann] It's Bo's turn.
    9  [Cy] Ann discards 8D.
    9  [Cy] Cy takes a seat.
    9  [Cy] It's Bo's turn.
   11  [Dee] Ann discards 8D.
   11  [Dee] Cy takes a seat.
   11  [Dee] It's Bo's turn.
   11  [Dee] You deal 2C 4C 7H 7S to Cy.
   12  [Cy] You're dealt 2C 4C 7H 7S.
   13  [Bo, Eve, Flo] Ann discards 8D.
   13  [Bo, Eve, Flo] Cy takes a seat.
   13  [Bo, Eve, Flo] It's Bo's turn.
   13  [Bo] You ask for a card.
   14  [Dee] You deal 10C to Bo.
   15  [Bo] You draw 10C, and hold 10C KD 4H 5H JH.
   15  [Bo] Bo discards 10C.
   15  [Bo] It's Cy's turn.
   16  [Cy, Dee, Eve, Flo] Bo discards 10C.
   16  [Cy, Dee, Eve, Flo] It's Cy's turn.
   16  [Cy] You ask for a card.
   17  [Ann] Bo discards 10C.
   17  [Ann] It's Cy's turn.
   26  [Dee] You deal 2H to Cy.
   27  [Cy] You draw 2H, and hold 2C 4C 2H 7H 7S.
   27  [Cy] Cy discards 7S.
   27  [Cy] It's Ann's turn.
   28  [Ann, Bo, Dee, Flo] Cy discards 7S.
   28  [Ann, Bo, Dee, Flo] It's Ann's turn.
   28  [Ann] You ask for a card.
   29  [Dee] You deal JD to Ann.
   29  [Eve] Cy discards 7S.
   29  [Eve] It's Ann's turn.
   30  [Ann] You draw JD, and hold 6C KC JD 4S KS.
   30  [Ann] Ann discards JD.
   30  [Ann] It's Bo's turn.
   31  [Bo, Cy, Dee, Eve, Flo] Ann discards JD.
   31  [Bo, Cy, Dee, Eve, Flo] It's Bo's turn.
   31  > Dee leaves
   31  > autoplay 60
   31  [Bo] You ask for a card.
   41  [Bo] Dee has gone quiet.
   43  [Cy] Dee has gone quiet.
   44  [Eve] You take over from Dee, and call for the hands.
   45  [Ann, Bo, Cy, Flo] Eve is taking over. Play is paused.
   46  [Eve] Ann holds 6C KC 4S KS.
   46  [Eve] You're waiting for Bo, Cy.
   46  [Eve] Bo holds KD 4H 5H JH, and is owed 1 card that never arrived.
   46  [Eve] You're waiting for Cy.
   46  [Eve] Cy holds 2C 4C 2H 7H.
   46  [Eve] Every hand is in. You shuffle the 36 cards that nobody has had.
   46  [Eve] It's Bo's turn.
   47  [Ann, Bo, Cy, Flo] Eve is the dealer now. Play resumes.
   47  [Ann, Bo, Cy, Flo] It's Bo's turn.
   48  [Eve] You deal 9D to Bo.
   49  [Bo] You draw 9D, and hold 9D KD 4H 5H JH.
   49  [Bo] Bo discards 9D.
   49  [Bo] It's Cy's turn.
   50  [Ann, Cy, Eve, Flo] Bo discards 9D.
   50  [Ann, Cy, Eve, Flo] It's Cy's turn.
   50  [Cy] You ask for a card.
   51  [Eve] You deal QH to Cy.
   52  [Cy] You draw QH, and hold 2C 4C 2H 7H QH.
   52  [Cy] Cy discards 2C.
   52  [Cy] It's Ann's turn.
   53  [Bo, Eve, Flo] Cy discards 2C.
   53  [Bo, Eve, Flo] It's Ann's turn.
   54  [Ann] Cy discards 2C.
   54  [Ann] It's Ann's turn.
   54  [Ann] You ask for a card.
   55  [Eve] You deal 3C to Ann.
   56  [Ann] You draw 3C, and hold 3C 6C KC 4S KS.
   56  [Ann] Ann discards 4S.
   56  [Ann] It's Bo's turn.
   57  [Bo, Cy, Eve] Ann discards 4S.
   57  [Bo, Cy, Eve] It's Bo's turn.
   57  [Bo] You ask for a card.
   58  [Eve] You deal 2D to Bo.
   59  [Bo] You draw 2D, and hold 2D KD 4H 5H JH.
   59  [Flo] Ann discards 4S.
   59  [Flo] It's Bo's turn.
   59  [Bo] Bo discards 2D.
   59  [Bo] It's Cy's turn.
   60  [Ann, Cy, Eve] Bo discards 2D.
   60  [Ann, Cy, Eve] It's Cy's turn.
   60  [Cy] You ask for a card.
   61  [Eve] You deal 7C to Cy.
   62  [Cy] You draw 7C, and hold 4C 7C 2H 7H QH.
   62  [Flo] Bo discards 2D.
   62  [Flo] It's Cy's turn.
   62  [Cy] Cy discards 4C.
   62  [Cy] It's Ann's turn.
   63  [Ann, Bo, Eve, Flo] Cy discards 4C.
   63  [Ann, Bo, Eve, Flo] It's Ann's turn.
   63  [Ann] You ask for a card.
   64  [Eve] You deal AS to Ann.
   67  [Ann] You draw AS, and hold 3C 6C KC AS KS.
   67  [Ann] Ann discards AS.
   67  [Ann] It's Bo's turn.
   68  [Bo, Cy, Eve, Flo] Ann discards AS.
   68  [Bo, Cy, Eve, Flo] It's Bo's turn.
   68  [Bo] You ask for a card.
   78  [Eve] You deal 10S to Bo.
   79  [Bo] You draw 10S, and hold KD 4H 5H JH 10S.
   79  [Bo] Bo discards KD.
   79  [Bo] It's Cy's turn.
   80  [Eve, Flo] Bo discards KD.
   80  [Eve, Flo] It's Cy's turn.
   81  [Ann] Bo discards KD.
   81  [Ann] It's Cy's turn.
   83  [Cy] Bo discards KD.
   83  [Cy] It's Cy's turn.
   83  [Cy] You ask for a card.
   84  [Eve] You deal 3D to Cy.
   85  [Cy] You draw 3D, and hold 7C 3D 2H 7H QH.
   85  [Cy] Cy discards 7C.
   85  [Cy] It's Ann's turn.
   86  [Ann, Bo, Flo] Cy discards 7C.
   86  [Ann, Bo, Flo] It's Ann's turn.
   86  [Ann] You ask for a card.
   87  [Eve] Cy discards 7C.
   87  [Eve] It's Ann's turn.
   87  [Eve] You deal 6D to Ann.
   88  [Ann] You draw 6D, and hold 3C 6C KC 6D KS.
   88  [Ann] Ann discards 6D.
   88  [Ann] It's Bo's turn.
   89  [Bo, Cy, Flo] Ann discards 6D.
   89  [Bo, Cy, Flo] It's Bo's turn.
   89  [Bo] You ask for a card.
   90  [Eve] Ann discards 6D.
   90  [Eve] It's Bo's turn.
   90  [Eve] You deal 9S to Bo.
   91  [Bo] You draw 9S, and hold 4H 5H JH 9S 10S.
   91  > Eve leaves
   91  > autoplay 2000
   91  [Bo] Bo discards 9S.
   91  [Bo] It's Cy's turn.
   92  [Ann, Cy, Flo] Bo discards 9S.
   92  [Ann, Cy, Flo] It's Cy's turn.
   92  [Cy] You ask for a card.
  103  [Ann] Eve has gone quiet.
  106  [Bo] Eve has gone quiet.
  108  [Cy] Eve has gone quiet.
  128  [Flo] You take over from Eve, and call for the hands.
  129  [Ann, Bo] Flo is taking over. Play is paused.
  131  [Cy] Flo is taking over. Play is paused.
  132  [Flo] Ann holds 3C 6C KC KS.
  132  [Flo] You're waiting for Bo, Cy.
  134  [Flo] Bo holds 4H 5H JH 10S.
  134  [Flo] You're waiting for Cy.
  135  [Flo] Cy holds 3D 2H 7H QH, and is owed 1 card that never arrived.
  135  [Flo] Every hand is in. You shuffle the 26 cards that nobody has had.
  135  [Flo] It's Cy's turn.
  136  [Ann, Bo, Cy] Flo is the dealer now. Play resumes.
  136  [Ann, Bo, Cy] It's Cy's turn.
  138  [Flo] You deal 3H to Cy.
  139  [Cy] You draw 3H, and hold 3D 2H 3H 7H QH.
  139  [Cy] Cy discards 3D.
  139  [Cy] Cy wins with four of a suit.
  140  [Ann, Flo] Cy discards 3D.
  140  [Ann, Flo] Cy wins with four of a suit.
  142  [Bo] Cy discards 3D.
  142  [Bo] Cy wins with four of a suit.

At tick 142
  52 cards: 25 undealt, 12 in hands, 15 discarded, 0 unsettled
  Ann plays, and holds 3C 6C KC KS.
    Discards: 8D 10C 7S JD 9D 2C 4S 2D 4C AS KD 7C 6D 9S 3D. Cy wins with four of a suit.
  Bo plays, and holds 4H 5H JH 10S.
    Discards: 8D 10C 7S JD 9D 2C 4S 2D 4C AS KD 7C 6D 9S 3D. Cy wins with four of a suit.
  Cy plays, and holds 2H 3H 7H QH.
    Discards: 8D 10C 7S JD 9D 2C 4S 2D 4C AS KD 7C 6D 9S 3D. Cy wins with four of a suit.
  Dee (away) deals from a pile of 36. Ann has 6C KC 4S KS; Bo has KD 4H 5H JH; Cy has 2C 4C 2H 7H.
    Discards: 8D 10C 7S JD. It's Bo's turn.
    (Out of date: Flo has taken over since.)
  Eve (away) deals from a pile of 26. Ann has 3C 6C KC KS; Bo has 4H 5H JH 9S 10S; Cy has 3D 2H 7H QH.
    Discards: 8D 10C 7S JD 9D 2C 4S 2D 4C AS KD 7C 6D. It's Bo's turn.
    (Out of date: Flo has taken over since.)
  Flo deals from a pile of 25. Ann has 3C 6C KC KS; Bo has 4H 5H JH 10S; Cy has 2H 3H 7H QH.
    Discards: 8D 10C 7S JD 9D 2C 4S 2D 4C AS KD 7C 6D 9S 3D. Cy wins with four of a suit.
