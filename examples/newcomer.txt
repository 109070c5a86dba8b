# Cy sits down in the middle of a round. Dee has dealt, so she has to wait for the next one.
people Ann Cy Dee Eve
Dee deals to Ann
Cy joins
Ann draws
Ann discards
wait 3

Dee leaves
wait 20
Dee returns
Dee joins
Cy draws
Cy discards

Eve deals to Dee Ann Cy
