# A half-filled ring of 24 has 2.7 million arrangements, which are all kept in 128M.
particles bosons
start 101010101010101010101010
ring -0.5 1
