# Notes

## Open questions
- **Which game is it?** The spec only says draw-and-discard. Here each player holds four cards, and
  a turn is one draw from the pile and one discard. Discards are never picked up or reshuffled,
  since that would deal a card that has been seen.
- **What if a player never comes back?** The successor waits for ever, as the spec says to wait.
  The only way out is a new round.
- **Has a card been seen if it reaches a device too late?** We say no. A device that knows of a
  successor drops the old dealer's cards without showing them, so they may be dealt afresh. This
  trusts the devices: nobody cheats by reading the network or changing the program.

## Rules that must always hold
1. Every card is in exactly one place: a hand, the undealt pile, the discard pile or an unsettled
   draw.
2. A card that a player has seen is never dealt again. So a successor doesn't reshuffle until it has
   every player's hand.
3. No player is shown a card of someone else's hand.
4. A device that has dealt can't join that round as a player, and a player's device never deals.
5. Everyone sees the same plays in the same order, and no play is ever undone.
6. Play resumes once the players and an idle device are present and can hear each other, and nobody
   gains or loses a draw by the takeover.
