# The dealer is cut off but keeps going, so for a while two devices think that they're dealing.
people Ann Bo Dee Eve
Dee deals to Ann Bo
Ann draws       # This card arrives, so it stands.

lose from Dee
lose to Dee
wait 20
Ann discards
Bo draws
look

mend
wait 3
Bo discards
