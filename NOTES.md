# Notes

## Rules that must always hold
1. Every card is in exactly one place: a hand, a folded hand, the undealt pile, the discard pile or
   an unsettled draw.
2. A card that a player has seen is never dealt again, even if it's folded. So a successor doesn't
   reshuffle until it has every player's hand, from a record or from a fold.
3. No player is shown a card of someone else's hand, live or folded. Any device may carry a folded
   hand, sealed, but only its player's device and one that has dealt may show it.
4. A device that has dealt, or called for the hands, can't join that round as a player, though it
   may take over again. A player's device never deals, even after a fold. Nor does that of a
   newcomer, even if nobody else can.
5. Everyone sees the same discards in the same order, and the same result, in whatever order folds
   reach them. No discard or fold is ever undone.
6. Play resumes once the players who are still in, and a device that may deal, are present and can
   hear each other. Nobody gains or loses a draw by the takeover. Play waits in these cases:
   - Someone who leaves without folding is waited for, by their turn and by any successor. So is a
     newcomer who asks and leaves, since they're seated anyway.
   - So is a player whose fold no device in the room knows of.
   - A knockout waits for a last player who is away or cut off.
   - A dealer or successor who's heard but can't hear has to be switched off first, with `leaves`.
   - A dealer whom the idle devices hear isn't replaced, even if a player can't hear it, except by
     a device that has been passed over.
   - Nobody takes over a round that's over. So a winner's lost card needs a dealer, and if the
     dealer has gone, that draw stays unsettled.
7. Once a player who's still in has heard of a fold, the round can finish without the one who
   folded, even if the dealer goes too.
8. Only a knockout is won by being the last one left. That win needs neither the turn, nor a dealer,
   nor the end of a pause.
9. Once the network is mended, no player waits for news that a device in the room has. A player,
   newcomer or dealer has its discards, seats, folds and result within 30 ticks, counted from when
   the delayed messages have all arrived.
10. While takeovers keep coming with no discard between them, every idle device gets its try.

## Other rules
### Moves
- A move that the rules refuse is shown on that person's screen, and the script goes on. Having
  someone act while they're away is a mistake in the script.
- A discard needs no dealer, so a player who has drawn can finish the turn while the dealer is gone.
  Nobody can draw or discard between hearing of a takeover and its end.
- The six cards that a join needs are counted as that device knows them, with this turn's card until
  it's discarded or folded. A device that's refused stays idle. A newcomer is seated at the end of
  the table by the next discard of a player who heard them ask, if a card would be left to draw
  after their hand. They stop asking once there's no room.

### Folds
- A player who has folded is told so at any later move, even once the round is over. Their device
  asks for no more cards, but still misses the dealer, raises alarms, answers calls and passes on
  the news.
- A card that was on its way to them counts as unsettled until the dealer hears of the fold, or a
  successor reshuffles. A dealer who knows of the fold ignores their requests.
- A fold that crosses with the end of the round stands, and doesn't change the result. A device that
  knew of the end says nothing, but lists the fold in its summary.

### Knockouts
- The round goes on as any other until the last player's device hears of the last fold. So their
  discard may still win with four of a suit, use up the pile, or seat a newcomer who plays on. The
  pile hasn't run out while they hold its last card, so they can still win then. A winner who is
  owed cards goes on asking for them, and a dealer still deals them.
- The winner sends everyone a `play` whenever it hears a message that lacks the win. The others
  announce it once word comes, and until then may say that it's that player's turn. With no faults,
  word comes within the last fold's three ticks, but only if nobody has been away.

### Takeovers
- An idle device first waits for 12 ticks without the dealer. After two takeovers with no discard
  since, that wait is 12 ticks longer, after three it's 24 longer, and so on until someone discards.
  A fold doesn't count. Idle devices then step in by their order in `people`, six ticks apart,
  counting only the time in which they hear alarms.
- A device is passed over once another has taken over twice since the last discard, and since its
  own last try. Losing a tie for a term isn't a try. Until its try or the next discard, it counts
  its first wait from the latest takeover, even if it hears the dealer. Only the takeovers up to its
  last try lengthen that wait, so it gains 12 ticks on its rivals at each of theirs.
- A dealer who has been replaced may go on dealing until it hears so. No player takes those cards.

### Passing on the news
- An onlooker waits up to 12 ticks to send its `play`, after hearing from someone who lacks a
  discard, a seat, a fold, the result or the end of a pause. The wait's length varies, but is the
  same in every run. It doesn't run until 12 ticks after everyone was last told, or at a tick when a
  newcomer asks for a seat.
- Another onlooker's `play` ends the wait. So does any other message to all that has the news,
  unless someone has stayed behind for more than six ticks for each device ahead in line.
- An idle device that's behind says nothing, so it may stay behind. A newcomer who has stopped
  asking sends a `play` if nobody has told everyone all that it knows for 13 ticks, or sometimes
  sooner.

### Screens
- News that arrives together is shown as discards, then new seats, then folds in seat order, and
  then the turn or the result.
- Once a device knows that the round is over, it announces no more turns, folds, pauses or new
  takeovers. A successor that had already called for the hands may still list them and reshuffle.
- A successor says whom it's waiting for after each record that it needed, and not after a fold.
- Late cards are said to be dropped only if one of them is a card that the player hasn't had.
- `Out of date` marks the summary of any device that hasn't heard of the latest takeover to finish,
  and no other.
- `--as` shows none of the script's lines or other people's refusals, and a refusal names no card.

### Rounds and faults
- A new round is agreed in person, so every device knows of it, even one that's away, and one that
  has dealt may play. The old round's messages are dropped. Faults and absences carry over.
- If several faults match a message, the latest applies. A fault affects only later messages.
