// The section `Suspects`, which ends a fit's report if something disagrees.
import server/scenarios { CommandResult, run_command }
import ../main { with_tool }
import ../samples { quarto_program }

test "a fit names the one measurement that slipped, and what it should be" with scenarios {
  stdout = """
    Points, in meters, with A at the origin and B on the x axis
      point       x      y
      A       0.000  0.000
      B       4.534  0.000
      C       5.259  2.676
      D       2.553  4.278
      E      -0.264  2.815

    Measurements, allowing 0.01 m and 0.5°
      measurement   stated    drawn    off by
      A-B          4.507 m  4.534 m   0.027 m  DISAGREES
      A-C          5.941 m  5.901 m  -0.040 m  DISAGREES
      A-D          4.964 m  4.982 m   0.018 m  DISAGREES
      B-C          2.748 m  2.773 m   0.025 m  DISAGREES
      B-D          4.733 m  4.714 m  -0.019 m  DISAGREES
      B-E          5.577 m  5.563 m  -0.014 m  DISAGREES
      C-D          3.134 m  3.145 m   0.011 m  DISAGREES
      C-E          5.505 m  5.525 m   0.020 m  DISAGREES
      D-E          3.183 m  3.174 m  -0.009 m  ok
      E-A          2.825 m  2.828 m   0.003 m  ok

    Suspects
      A-C: the others agree without it, and make it 5.831 m

    """
  with_tool(() => {
    expect run_command("fit - --set A-C=5.941", input: quarto_program)
      == CommandResult { exit_code: 1, stdout }
  })
}

test "a fit says so if no one measurement explains what disagrees" with scenarios {
  stdout = """
    Points, in meters, with A at the origin and B on the x axis
      point       x      y
      A       0.000  0.000
      B       4.562  0.000
      C       5.300  2.692
      D       2.511  4.238
      E      -0.176  2.869

    Measurements, allowing 0.01 m and 0.5°
      measurement   stated    drawn    off by
      A-B          4.507 m  4.562 m   0.055 m  DISAGREES
      A-C          5.981 m  5.944 m  -0.037 m  DISAGREES
      A-D          4.964 m  4.926 m  -0.038 m  DISAGREES
      B-C          2.748 m  2.792 m   0.044 m  DISAGREES
      B-D          4.733 m  4.708 m  -0.025 m  DISAGREES
      B-E          5.577 m  5.539 m  -0.038 m  DISAGREES
      C-D          3.134 m  3.188 m   0.054 m  DISAGREES
      C-E          5.505 m  5.479 m  -0.026 m  DISAGREES
      D-E          2.953 m  3.016 m   0.063 m  DISAGREES
      E-A          2.825 m  2.874 m   0.049 m  DISAGREES

    Suspects
      no one measurement explains it

    """
  with_tool(() => {
    expect run_command("fit - --set A-C=5.981 --set D-E=2.953", input: quarto_program)
      == CommandResult { exit_code: 1, stdout }
  })
}

test "a right angle can be the suspect" with scenarios {
  input = """
    base A B
    distance A B 4.00
    distance B C 3.00
    distance C D 4.18
    distance D A 2.98
    distance A C 5.00
    distance B D 5.13
    right-angle D A B
    right-angle A B C
    C left of A B
    D left of A B
    """
  stdout = """
    Points, in meters, with A at the origin and B on the x axis
      point       x      y
      A       0.000  0.000
      B       4.011  0.000
      C       4.022  2.992
      D      -0.146  2.985

    Measurements, allowing 0.01 m and 0.5°
      measurement         stated    drawn    off by
      A-B                4.000 m  4.011 m   0.011 m  DISAGREES
      A-C                5.000 m  5.013 m   0.013 m  DISAGREES
      B-C                3.000 m  2.992 m  -0.008 m  ok
      B-D                5.130 m  5.118 m  -0.012 m  DISAGREES
      C-D                4.180 m  4.168 m  -0.012 m  DISAGREES
      D-A                2.980 m  2.988 m   0.008 m  ok
      right-angle-A-B-C   90.00°   90.20°     0.20°  ok
      right-angle-D-A-B   90.00°   92.80°     2.80°  DISAGREES

    Suspects
      right-angle-D-A-B: the others agree without it, and make it 93.46°

    """
  with_tool(() => {
    expect run_command("fit -", input: input) == CommandResult { exit_code: 1, stdout }
  })
}

test "an alignment that agrees can be a suspect, and is given no value" with scenarios {
  input = """
    base A B
    distance A B 4
    aligned A P B
    distance A P 1.5
    distance P B 2.59
    """
  stdout = """
    Points, in meters, with A at the origin and B on the x axis
      point      x      y
      A      0.000  0.000
      B      4.030  0.000
      P      1.470  0.000

    Measurements, allowing 0.01 m and 0.5°
      measurement     stated    drawn    off by
      A-B            4.000 m  4.030 m   0.030 m  DISAGREES
      A-P            1.500 m  1.470 m  -0.030 m  DISAGREES
      P-B            2.590 m  2.560 m  -0.030 m  DISAGREES
      aligned-A-P-B  0.000 m  0.000 m   0.000 m  ok

    Suspects
      A-B: the others agree without it, and make it 4.090 m
      A-P: the others agree without it, and make it 1.410 m
      P-B: the others agree without it, and make it 2.500 m
      aligned-A-P-B: the others agree without it

    """
  with_tool(() => {
    expect run_command("fit -", input: input) == CommandResult { exit_code: 1, stdout }
  })
}

test "a false side is a suspect, ahead of the distances that it strains" with scenarios {
  input = """
    distance A B 4
    distance B C 3
    distance C D 4
    distance D A 3
    distance A C 5
    distance B D 5
    C left of A B
    D right of A C
    """
  stdout = """
    Points, in meters, with A at the origin and B on the x axis
      point      x       y
      A      0.000   0.000
      B      4.915   0.000
      C      3.614   2.169
      D      1.301  -2.169

    Measurements, allowing 0.01 m and 0.5°
      measurement   stated    drawn    off by
      A-B          4.000 m  4.915 m   0.915 m  DISAGREES
      A-C          5.000 m  4.215 m  -0.785 m  DISAGREES
      B-C          3.000 m  2.529 m  -0.471 m  DISAGREES
      B-D          5.000 m  4.215 m  -0.785 m  DISAGREES
      C-D          4.000 m  4.915 m   0.915 m  DISAGREES
      D-A          3.000 m  2.529 m  -0.471 m  DISAGREES

    Suspects
      `C left of A B`: all agree with `C right of A B`
      `D right of A C`: all agree with `D left of A C`
      A-B: the others agree without it, and make it 7.211 m
      A-C: the others agree without it, and make it 1.400 m
      B-D: the others agree without it, and make it 1.400 m
      C-D: the others agree without it, and make it 7.211 m

    """
  with_tool(() => {
    expect run_command("fit -", input: input) == CommandResult { exit_code: 1, stdout }
  })
}
