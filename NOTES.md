# Notes

## Open questions
- **Should a dealer who can be heard, but can't hear, be replaced?** After `lose to Dee`, everyone
  still gets Dee's beats, so nobody takes over, and play stalls until `mend`. So does `lose from Dee
  to Ann`, and so does a successor who calls but can't hear (`lose hand to Eve`). That follows the
  rule below about a dealer whom the idle devices can hear, but falls short of rule 6 as it's
  worded. The alternative is to take over on a player's word alone. Then one deaf player would
  unseat dealer after dealer, pausing everyone and barring each successor from joining.
- **Should a newcomer with no seat be able to take over?** If the last idle person asks to join and
  the dealer is gone, nobody can deal, and play stalls until a dealer returns. The alternative is to
  let them withdraw, which is safe only once every player has agreed not to seat them.
- **Which game is it?** The spec only says draw-and-discard. Here each player holds four cards, and
  a turn is one draw from the pile and one discard. Discards are never picked up or reshuffled,
  since that would deal a card that has been seen.
- **What if a player never comes back?** The successor waits for ever, as the spec says to wait.
  The only way out is a new round.
- **Has a card been seen if it reaches a device too late?** We say no. A device that knows of a
  successor drops the old dealer's cards without showing them, so they may be dealt afresh. This
  trusts the devices: nobody cheats by reading the network or changing the program.

## Rules that must always hold
1. Every card is in exactly one place: a hand, the undealt pile, the discard pile or an unsettled
   draw.
2. A card that a player has seen is never dealt again. So a successor doesn't reshuffle until it has
   every player's hand.
3. No player is shown a card of someone else's hand.
4. A device that has dealt can't join that round as a player, and a player's device never deals.
5. Everyone sees the same plays in the same order, and no play is ever undone.
6. Play resumes once the players and an idle device are present and can hear each other, and nobody
   gains or loses a draw by the takeover.

## Other rules
- A device counts as having dealt from the moment that it calls for the hands, even if it never gets
  to deal. It may take over again in the same round, and may play in the next.
- A newcomer is seated at the end of the table by the next discard of a player who heard them ask,
  if a card would be left to draw after their hand. From asking, their device won't take over.
- A player can't leave the game, only the room. Their turn waits for them.
- A discard needs no dealer, so a player who has drawn can finish the turn while the dealer is gone.
  Nobody can draw or discard between hearing of a takeover and its end.
- Idle devices step in by their order in `people`, six ticks apart, counting only the time in which
  they hear alarms. With none present, or once the round is over, nobody takes over.
- After two takeovers with no play since, the next waits 12 ticks longer, the one after that 24, and
  so on until someone plays. So a dealer who is only slow to be heard gets time enough in the end.
- A dealer whom the idle devices can still hear isn't replaced, even if a player can't reach it.
- A dealer who has been replaced may go on dealing until it hears so. No player takes those cards.
- A move that the rules refuse is shown on that person's screen, and the script goes on. Having
  someone act while they're away is a mistake in the script.
- A new round is agreed in person, so every device knows of it, even one that's away. The old
  round's messages are dropped. Faults and absences carry over.
- If several faults match a message, the latest applies. A fault affects only later messages.
