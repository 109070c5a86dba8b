# A whole round on a bad network, with three dealers in turn.
people Ann Bo Cy Dee Eve Flo
noise 30
Dee deals to Ann Bo
Cy joins
autoplay 25
Dee leaves
autoplay 60
Eve leaves
autoplay 2000
