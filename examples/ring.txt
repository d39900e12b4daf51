# Five fermions that repel each other, on a ring of ten sites.
particles fermions
start 1010101010
ring 1 2
