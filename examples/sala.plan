# A living room with one slanted wall, and a door from P to Q.
base A B
distance A B 5,20
distance B C 3,10
distance C D 2,60
distance D E 3,29
distance E A 4,85
right-angle E A B
parallel A E B C
diagonal: distance A D 5,87
distance B E 7,11
distance A C 6,06
aligned A P Q B
distance A P 0,60
distance P Q 0,80
E left of A B
C left of A B
D left of A C
