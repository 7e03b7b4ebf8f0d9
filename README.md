# smallweights

Approximates precise proportions with small whole weights that fit a table of limited size.
