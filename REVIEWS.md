# Reviews

Bugs 1, 3, 4 and 5 below have since been fixed, and so has the stall in question 2. The owner has
settled bug 2 and the other questions: see "What's settled" in README.md.

## 2027-01-08, after the knockout ticket
Two bugs, both in how news spreads. No card was lost, dealt twice or shown to the wrong person, and
no two screens gave different results. In the scripts below, `;` stands for a new line.

### Tried
- 30,000 random scripts with 1 to 12 players, knockouts, folds, joins, departures and every fault.
  A separate model judged the printed turns, hands, results and privacy, and `--as` was compared
  with the whole transcript. In two, someone present never heard the result, as in bug 1.
- By hand: a winner, folder or dealer who is away, the pile's last card, a newcomer who leaves, and
  each gap that README.md and NOTES.md name.
- Names such as `to` and `knockout`, other alphabets, CRLF, an empty script, the largest seed and
  delay, a folder as the script, a full disk, and the output piped back in.
- 1,000 people, waits of ten million ticks, and 300,000 ticks of held messages. None took over 5 s.

### Bug 1: a player waits for ever in a round that an idle device knows is over
    people A B C D E F G H I J K L Dee Eve; seed 2; Dee deals to A B C D E F G H I J K L
    autoplay 9
    B folds; B leaves; C folds; C leaves; E folds; E leaves; F folds; F leaves; G folds; G leaves
    H folds; H leaves; I folds; I leaves; J folds; J leaves; K folds; K leaves; L folds; L leaves
    D draws; Dee leaves; A leaves; D folds; D leaves; A returns; wait 1000; A draws

**Right:** A is told `D folds.` and `The pile has run out, and nobody wins.` A is the only player
still in, Eve may deal, both are present and there are no faults. So rule 6 rules out a stall, and
rule 5 gives both the same result. If D's fold doesn't take the last card, A does hear of it.

**Seen:** Eve announces the end at tick 46. A never does. At tick 1048 A gets `Can't draw: it's
someone else's turn.`, and A's summary says `It's D's turn.`, with no `Out of date` line. Add an
idle Flo who is out of the room with A, and Flo takes over the finished round: A is paused for good,
and Flo waits for D.

It also happens when a winner leaves, with either kind of win. Here Eve knows the result throughout:

    people Ann Bo Dee Eve; seed 30; Dee deals to Ann Bo; Ann draws; Dee leaves; Bo leaves
    Ann discards; Ann leaves; Bo returns; wait 1000

Ann has won, and Bo's summary says `It's Ann's turn.`

    people Ann Bo Cy Dee Eve; Dee deals a knockout to Ann Bo Cy; Dee leaves; Ann folds; Ann leaves
    Cy folds; Bo leaves; Cy leaves; Ann returns; wait 1000

Bo has won, and Ann's summary says `It's Bo's turn.` The ticket has each screen announce that win.

### Bug 2 (slight): a knockout's win is late, with everyone present and no faults
    people Ann Bo Cy Dee; Dee deals a knockout to Ann Bo Cy; Bo leaves; Cy leaves; Ann folds; wait 1
    Bo returns; Cy returns; Cy folds

**Right:** all four have said `Bo wins, as everyone else has folded.` by tick 10. The ticket says
"With everyone present and no faults, all the others have said it by the end of that fold's three
ticks", and everyone is back before Cy folds.

**Seen:** only Bo has. The run ends with `It's Bo's turn.` in the other three summaries. Given
another tick, they say it at 11. README.md promises the three ticks only if nobody has been away,
which is less than the ticket asks.

### For the owner to decide
README.md or NOTES.md allows each of these, but they could hurt a player.
1. **A knockout's last player can lose the win by folding long afterwards.** `people Ann Bo Dee;
   Dee deals a knockout to Ann Bo; Bo leaves; Ann folds; wait 100; Bo returns; Bo folds` ends with
   `Everyone has folded, and nobody wins.` Ann and Dee had known for 100 ticks that only Bo was
   left. If Bo never returns, nobody announces a win. These are NOTES.md's two open questions.
2. **A fold that only an idle device heard stalls the round.** After `people Ann Bo Dee Eve; Dee
   deals a knockout to Ann Bo; Bo leaves; Dee leaves; Ann folds; Ann leaves; Bo returns; Dee
   returns; wait 1000`, Bo and Dee still wait for Ann, though Eve is there and knows of the fold.
   Rule 7 allows that, but rule 6 reads as if play would go on.
3. **A dealer whom only the idle devices can hear stalls the round.** After `people Ann Bo Dee Eve;
   Dee deals to Ann Bo; lose from Dee to Ann; lose from Dee to Bo; Ann draws; autoplay 1000`, Eve
   hasn't taken over and Ann has no card. NOTES.md says so, but rule 6 doesn't list this exception.
4. **A winner's lost card never comes if the dealer has gone.** After `people Ann Bo Dee Eve; Dee
   deals a knockout to Ann Bo; lose cards; Ann draws; Dee leaves; mend; Bo folds; wait 1000`, Ann
   has won `with a draw unsettled`. The ticket says that a card on its way still arrives.
5. **A newcomer who asks and then leaves is seated anyway, and stalls the round.** After `people Ann
   Bo Dee Eve; Dee deals a knockout to Ann Bo; Eve joins; Eve leaves; Ann draws; Ann discards; Bo
   folds`, Ann doesn't win. The turn waits for Eve, who had no way to withdraw, and no hand to fold.

## 2027-01-08, a second look
Three more bugs. Each can leave a round stalled for good beside a device that could deal. The code
hasn't changed since the review above, so its findings stand too. `;` stands for a new line.

### Tried
- 30,000 random scripts that end with the network mended and the players who are still in present,
  along with a device that may deal. Everyone else was gone for good, present, or heard by only some
  devices. Most stalls were a player who is cut off, a fold that nobody present had heard, or the
  owner's questions 2, 3 and 5 above. The rest led to bugs 3 and 4.
- 10,000 scripts with no knockout, against a build from before that ticket. The only difference is
  the ticket's correction. The given cases all match, apart from the one that it corrects.
- Joining near the end of the pile, drawing before the first hand arrives, and summaries in the
  middle of a takeover.
- Each example cut short at every byte, a script reached through a link, a byte order mark, names
  with commas or combining accents, control characters, and odd arguments. Nothing panicked.
- 10,000 rounds, 50,000 `look`s, 50,000 faults, and every message 10,000 ticks late. None took over
  9 s. A million ticks of `hold` at a table of three takes 765 MB.

### Bug 3: a newcomer who missed being seated waits for ever, and nobody takes over
    people Ann Bo Dee Eve Flo; Dee deals to Ann Bo; Eve joins; Eve leaves; Ann draws; Ann discards
    Dee leaves; Ann folds; Ann leaves; Bo folds; Bo leaves; Eve returns; wait 1000; Eve draws

**Right:** Eve learns of her seat, Flo takes over, and Eve is dealt in and plays. She is the only
player still in, Flo may deal, both are present and there are no faults. So rule 6 rules out a
stall. That is what happens if Bo, who has folded, stays in the room.

**Seen:** Flo's screen says `Eve takes a seat.` at tick 10, and `It's Eve's turn.` at 16. Eve's says
neither, and Flo never takes over. At tick 1018 Eve gets `Can't draw: only a seated player can.`,
and her summary says `has asked for a seat` and `It's Ann's turn.` With `deals a knockout to`, she
never gets her win, though rule 8 says that it needs no dealer.

Unlike bug 1, the round isn't over. Unlike question 2 above, there's no dealer, and no alarm either.

### Bug 4: two badly heard devices take over from each other for ever, and a sound one never does
    people Ann Bo Dee Eve Flo; Dee deals to Ann Bo
    lose from Dee to Bo; lose from Dee to Eve; lose from Dee to Flo
    lose from Eve to Bo; lose from Eve to Dee; lose from Eve to Flo; autoplay 100000

**Right:** Flo takes over and the round is played out, by rule 6. Ann, Bo and Flo hear each other
perfectly. No idle device can hear the dealer, so this isn't question 3 above. Nor is it the dealer
who's "heard but can't hear", since Dee and Eve hear both players and Flo, and miss only each other.

**Seen:** Dee and Eve take over 129 times between them, and Flo never does. At tick 100003 play is
still paused, with one discard made. With `people Ann Bo Flo Dee Eve` and the same faults, there's
one takeover and the round is won. Switching Dee off with `leaves` also frees it.

### Bug 5 (slight): a join that can never be seated is accepted, and costs the spare dealer
    people A B C D E F G H I J K Dee Eve; Dee deals to A B C D E F G H I J K
    A draws; A discards; B draws; B discards; C draws; C discards
    Eve joins; Dee leaves; autoplay 1000

**Right:** `Can't join: there aren't enough cards left for another hand.`, and then Eve takes over.
Five cards are left, and the discard that would seat her leaves four. So by NOTES.md's rule for
newcomers she can never be seated, whatever anyone does. No page says just when a join is refused,
but one turn later it is, for this very reason, and the round is then played out.

**Seen:** `You ask for a seat.` Eve is never seated and never told so. Having asked, she won't take
over, so at tick 1024 D is still waiting for a card.

### For the owner to decide
6. **Should `(Out of date: …)` cover a device that missed only part of a takeover?** NOTES.md
   says that it marks "any device that has missed a takeover". After `people Ann Bo Dee Eve; Dee
   deals to Ann Bo; Dee leaves; Bo leaves; wait 1000`, Eve has been taking over since tick 17, but
   Bo's `It's Ann's turn.` and Dee's `deals from a pile of 44` have no mark. examples/walk-away.out
   has the same, so it may be meant. With `wait 15; Bo leaves; wait 9` after `Dee leaves` instead,
   play has resumed, and Bo's `Play is paused.` has no mark either.
