# The Hubbard model on a 4 by 4 torus. Sites 0 to 15 have one spin, and 16 to 31 the other.
particles fermions
start 1010 0101 1010 0101  0101 1010 0101 1010
bond 0 1 1 0
bond 0 4 1 0
bond 1 2 1 0
bond 1 5 1 0
bond 2 3 1 0
bond 2 6 1 0
bond 3 0 1 0
bond 3 7 1 0
bond 4 5 1 0
bond 4 8 1 0
bond 5 6 1 0
bond 5 9 1 0
bond 6 7 1 0
bond 6 10 1 0
bond 7 4 1 0
bond 7 11 1 0
bond 8 9 1 0
bond 8 12 1 0
bond 9 10 1 0
bond 9 13 1 0
bond 10 11 1 0
bond 10 14 1 0
bond 11 8 1 0
bond 11 15 1 0
bond 12 13 1 0
bond 12 0 1 0
bond 13 14 1 0
bond 13 1 1 0
bond 14 15 1 0
bond 14 2 1 0
bond 15 12 1 0
bond 15 3 1 0
bond 16 17 1 0
bond 16 20 1 0
bond 17 18 1 0
bond 17 21 1 0
bond 18 19 1 0
bond 18 22 1 0
bond 19 16 1 0
bond 19 23 1 0
bond 20 21 1 0
bond 20 24 1 0
bond 21 22 1 0
bond 21 25 1 0
bond 22 23 1 0
bond 22 26 1 0
bond 23 20 1 0
bond 23 27 1 0
bond 24 25 1 0
bond 24 28 1 0
bond 25 26 1 0
bond 25 29 1 0
bond 26 27 1 0
bond 26 30 1 0
bond 27 24 1 0
bond 27 31 1 0
bond 28 29 1 0
bond 28 16 1 0
bond 29 30 1 0
bond 29 17 1 0
bond 30 31 1 0
bond 30 18 1 0
bond 31 28 1 0
bond 31 19 1 0
bond 0 16 0 4
bond 1 17 0 4
bond 2 18 0 4
bond 3 19 0 4
bond 4 20 0 4
bond 5 21 0 4
bond 6 22 0 4
bond 7 23 0 4
bond 8 24 0 4
bond 9 25 0 4
bond 10 26 0 4
bond 11 27 0 4
bond 12 28 0 4
bond 13 29 0 4
bond 14 30 0 4
bond 15 31 0 4
