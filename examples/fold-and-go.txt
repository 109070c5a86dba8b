# Ann is called away for good in the middle of her turn, and then the dealer goes too.
people Ann Bo Cy Dee Eve
Dee deals to Ann Bo Cy
Ann draws

lose from Ann to Dee   # Only Bo and Cy hear her fold.
lose from Ann to Eve
Dee leaves
Ann folds
Ann leaves

wait 20
Bo draws
Bo discards
Cy folds
