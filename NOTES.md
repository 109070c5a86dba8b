# Notes

## Rules that must always hold
1. Every card is in exactly one place: a hand, a folded hand, the undealt pile, the discard pile or
   an unsettled draw.
2. A card that a player has seen is never dealt again, even if it's folded. So a successor doesn't
   reshuffle until it has every player's hand, from a record or from a fold.
3. No player is shown a card of someone else's hand, live or folded. Any device may carry a folded
   hand, sealed, but only its player's device and one that has dealt may show it.
4. A device that has dealt can't join that round as a player, and a player's device never deals,
   even after a fold.
5. Everyone sees the same discards in the same order, and the same result, in whatever order folds
   reach them. No discard or fold is ever undone.
6. Play resumes once the players who are still in, and a device that may deal, are present and can
   hear each other. Nobody gains or loses a draw by the takeover. The exceptions are these:
   - A dealer or successor who's heard but can't hear has to be switched off first.
   - A dealer whom the idle devices hear isn't replaced, even if a player can't hear it, except by
     a device that has been passed over.
   - A newcomer who asks and leaves is seated, and waited for like any player who's still in.
   - A player whose fold no device in the room knows of is waited for too.
   - A knockout waits for a last player who is away or cut off.
   - Nobody takes over a round that's over, so a winner's lost card needs a dealer.
7. Once a player who's still in has heard of a fold, the round can finish without the one who
   folded, even if the dealer goes too.
8. Winning a knockout needs neither the turn, nor a dealer, nor the end of a pause.
9. A round that isn't a knockout is never won by being the last one left.
10. Once the network is mended, no player waits for news that a device in the room has. A player,
    newcomer or dealer has its discards, seats, folds and result within 30 ticks. Those count from
    when the delayed messages have all arrived.
11. While takeovers keep coming with no discard between them, every device that may deal gets its
    try, even one that has dealt before.

## Other rules
- A device counts as having dealt from the moment that it calls for the hands, even if it never gets
  to deal. It may take over again in the same round, and may play in the next.
- A join needs six cards left, as far as that device knows. This turn's card counts until it's
  discarded or folded. A device that's refused may still take over.
- A newcomer is seated at the end of the table by the next discard of a player who heard them ask,
  if a card would be left to draw after their hand. From asking, their device won't take over.
- A player leaves the game only by folding. If they just leave the room, their turn waits for them.
- A player who has folded is told so at any later move, even once the round is over.
- A folded player's device, while it's there, still misses the dealer, raises alarms, answers calls
  and passes on the news. It asks for no more cards.
- News that arrives together is shown as discards, then new seats, then folds in seat order, and
  then the turn or the result.
- A fold that crosses with the end of the round stands, and doesn't change the result. A device that
  knew of the end says nothing, but lists the fold in its summary.
- A card that was on its way to a folded player counts as unsettled until the dealer hears of the
  fold, or a successor reshuffles. A dealer who knows of the fold ignores that player's requests.
- `Out of date` marks a folded player's summary like anyone else's.
- A knockout is won when the last player's own device hears of the last fold. The others announce it
  once word comes from there. Until then they go on as in any round, and may say that it's that
  player's turn.
- A move that the last player makes before hearing of the last fold stands. So a discard may still
  win with four of a suit, use up the pile, or seat a newcomer, with whom the round goes on.
- The pile hasn't run out while its last card is drawn but neither discarded nor folded. So a player
  who holds that card can still win a knockout.
- A device with no seat sends its `play` within 12 ticks of hearing from someone who lacks a
  discard, a seat, a fold, the result or the end of a pause, unless another does first. A message to
  all from a dealer or a player will do too, unless someone has stayed behind for more than six
  ticks for each device ahead in line. The wait doesn't run until 12 ticks after everyone was last
  told. Its length varies, but is the same in every run. An onlooker who is behind says nothing, so
  it may stay behind.
- A newcomer stops asking once there's no room. It then sends a `play` if nobody has told everyone
  all that it knows for 13 ticks, or sometimes sooner.
- A knockout's winner sends everyone a `play` whenever it hears a message that lacks the win.
- A winner who is still owed cards goes on asking for them, and a dealer still deals them.
- A successor says whom it's waiting for after each record that it needed, and not after a fold.
- A discard needs no dealer, so a player who has drawn can finish the turn while the dealer is gone.
  Nobody can draw or discard between hearing of a takeover and its end.
- Idle devices step in by their order in `people`, six ticks apart, counting only the time in which
  they hear alarms. With none present, or once the round is over, nobody takes over.
- After two takeovers with no discard since, the next waits 12 ticks longer, the one after that 24,
  and so on until someone discards. So a dealer who is only slow to be heard gets time enough in the
  end. A fold doesn't count, since it needs no dealer.
- A device is passed over once another has taken over twice since the last discard, and since its
  own last try. It then waits longer only for the takeovers up to that try, so it gains 12 ticks on
  its rivals at each of theirs. Losing a tie for a term doesn't count as a try.
- Until its try or the next discard, a device that has been passed over answers an alarm whether or
  not it hears the dealer.
- A dealer who has been replaced may go on dealing until it hears so. No player takes those cards.
- A move that the rules refuse is shown on that person's screen, and the script goes on. Having
  someone act while they're away is a mistake in the script.
- A new round is agreed in person, so every device knows of it, even one that's away. The old
  round's messages are dropped. Faults and absences carry over.
- If several faults match a message, the latest applies. A fault affects only later messages.
