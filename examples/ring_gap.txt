# The same model as ring.txt. A pattern minus its shifted copy has no overlap with its lowest level.
particles fermions
start 1010101010
start 0101010101 weight -1
ring 1 2
