# A bedroom with one slanted wall. Its corners are A, B, C and D.
distance A B 4.20
distance B C 3.10
distance C D 4.23
distance D A 3.60
distance A C 5.22
distance B D 5.53
right-angle A B C
C left of A B
D left of A B
