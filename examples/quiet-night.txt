# Nobody leaves, but the network loses a card for a while.
people Ann Bo Dee
Dee deals to Ann Bo
Ann draws
Ann discards

lose cards to Bo
Bo draws
Bo discards
look

mend
wait 5
Bo discards
