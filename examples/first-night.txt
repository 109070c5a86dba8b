people Ann Bo Dee Eve
Dee deals to Ann Bo
Dee leaves     # The dealer walks away.
Ann draws      # Nobody is there to give her a card.
wait 18        # Eve's device takes over.
Ann discards
