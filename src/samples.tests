// Plans that the tests of several subjects use.

// A rectangle, one of whose diagonals is 2 cm too long.
pub const room = """
  distance A B 4
  distance B C 3
  distance C D 4
  distance D A 3
  distance A C 5
  distance B D 5.02
  C left of A B
  D left of A C
  """

// Five corners with every diagonal, each a few millimeters off.
pub const quarto_plan = """
  base A B
  distance A B 4.507
  distance B C 2.748
  distance C D 3.134
  distance D E 3.183
  distance E A 2.825
  distance A C 5.821
  distance A D 4.964
  distance B D 4.733
  distance B E 5.577
  distance C E 5.505
  C left of A B
  D left of A C
  E left of A D
  """

// This is `quarto_plan`, compiled.
pub const quarto_program = """
  riscar program 1

  input A-B = distance A B 4.507
  input A-C = distance A C 5.821
  input A-D = distance A D 4.964
  input B-C = distance B C 2.748
  input B-D = distance B D 4.733
  input B-E = distance B E 5.577
  input C-D = distance C D 3.134
  input C-E = distance C E 5.505
  input D-E = distance D E 3.183
  input E-A = distance E A 2.825

  start A B by A-B
  fix C
    on circle around A radius A-C
    on circle around B radius B-C
    where C left of A B
  fix D
    on circle around A radius A-D
    on circle around C radius C-D
    where D left of A C
  fix E
    on circle around C radius C-E
    on circle around A radius E-A
    where E left of A D

  check B-D
  check B-E
  check D-E
  base A B
  end
  """

// The best fit would bend the corner at B the other way.
pub const kink_plan = """
  base A B
  distance A B 3.00
  distance B C 2.00
  angle A B C 179.8
  C left of A B
  distance A D 4.00
  distance B D 2.65
  D left of A B
  distance C D 3.40
  """

// The circles of M only touch.
pub const touching_plan = """
  distance A B 4
  distance A M 1.3
  distance B M 2.7
  """

// The steps put both ends of the base in one place, and a fit parts them.
pub const twins_plan = """
  base C D
  distance A B 4
  distance A C 5
  distance B C 3
  C left of A B
  distance A D 5
  distance B D 3
  D left of A B
  distance D B 3.01
  """
