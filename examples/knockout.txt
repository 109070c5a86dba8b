# Bo outlasts the others while his card is held up. In the next round the last two folds cross.
people Ann Bo Cy Dee
Dee deals a knockout to Ann Bo Cy
Ann folds
hold cards
Bo draws
Cy folds
mend
wait 1

Dee deals a knockout to Ann Bo
hold
Ann folds
Bo folds
mend
wait 1
