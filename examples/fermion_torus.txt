# Fermions that repel each other, on the largest lattice that fits.
particles fermions
start 10101010 01010101 10101010 01010101 10101010 01010101 10101010 01010101
torus 8 1 2
