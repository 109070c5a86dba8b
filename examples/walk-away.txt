# The dealer is called away while Bo's card is still in flight.
people Ann Bo Dee Eve
Dee deals to Ann Bo
Ann draws
Ann discards

hold cards to Bo
Bo draws
Dee leaves
Ann leaves      # So the successor has to wait for her hand.
wait 20
look

mend            # Dee's card reaches Bo's device, too late.
Ann returns
wait 8
Bo discards
