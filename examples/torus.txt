# A half-filled 6 by 6 torus has nine billion arrangements, so most have to be discarded.
# Subtract 18 to get the energy of the Heisenberg antiferromagnet.
particles bosons
start 101010 010101 101010 010101 101010 010101
torus 6 -0.5 1
