// The owner's own cases for how names are printed and ordered, each with its whole statement.
import server/scenarios { CommandResult }
import ./runs { expect_run }

test "an Arabic name has a left-to-right mark on each side, in every table" with scenarios {
  file = """
    tank, 90 kg
    Bo, 250 kg, 18%
    سمير, 250 kg, 18%
    سمير, took, 50000 g
    """
  stdout = """
    Oil in the tank: 90000 g

    1. Each delivery claims its weight times its tested oil content.

    Grower  Fruit (kg)  Oil (%)  Claim (g)
    Bo             250       18      45000
    \u{200e}سمير\u{200e}           250       18      45000

    Total          500               90000

    2. A grower's exact share is 90000 g x their claims / 90000.

    Grower  Claims (g)  Rounded down (g)  Fraction lost
    Bo           45000             45000              0
    \u{200e}سمير\u{200e}         45000             45000              0

    Total        90000             90000

    3. Every share came out whole, so nothing is left over.

    4. Each grower's share is:

    Grower  Share (g)
    Bo          45000
    \u{200e}سمير\u{200e}        45000

    Total       90000

    5. The mill's toll, rounded down, and the oil already taken come off each share.

    Grower  Share (g)  Toll (%)  Toll (g)  Taken (g)  Due (g)
    Bo          45000         0         0          0    45000
    \u{200e}سمير\u{200e}        45000         0         0      50000    -5000

    Total       90000                   0      50000    40000

    6. The 40000 g left in the tank doesn't cover what the growers are due.
       A grower's exact part is 40000 g x their due / 45000, rounded as in 2 and 3.

    Grower  Due (g)  Rounded down (g)  Fraction lost  Leftover (g)
    Bo        45000             40000              0             0

    Total     45000             40000                            0

    7. Pour from the tank:

    Grower    Pour (g)  Still owed (g)  Owes back (g)
    Bo           40000            5000              0
    \u{200e}سمير\u{200e}             0               0           5000

    The mill         0               0              0
    Total        40000            5000           5000

    """
  expect_run(file, CommandResult { exit_code: 0, stdout })
}

test "the marks around a Hebrew name don't widen its column" with scenarios {
  file = """
    tank, 90 kg
    דוד אברהם, 300 kg, 20%
    Bo, 250 kg, 16%
    """
  stdout = """
    Oil in the tank: 90000 g

    1. Each delivery claims its weight times its tested oil content.

    Grower     Fruit (kg)  Oil (%)  Claim (g)
    Bo                250       16      40000
    \u{200e}דוד אברהם\u{200e}         300       20      60000

    Total             550              100000

    2. A grower's exact share is 90000 g x their claims / 100000.

    Grower     Claims (g)  Rounded down (g)  Fraction lost
    Bo              40000             36000              0
    \u{200e}דוד אברהם\u{200e}       60000             54000              0

    Total          100000             90000

    3. Every share came out whole, so nothing is left over.

    4. Each grower takes home:

    Grower     Share (g)
    Bo             36000
    \u{200e}דוד אברהם\u{200e}      54000

    Total          90000

    """
  expect_run(file, CommandResult { exit_code: 0, stdout })
}

test "a plain Greek letter comes before its accented one, and wins the tie" with scenarios {
  file = """
    tank, 90001 g
    Όλγα, 250 kg, 18%
    Οδυσσέας, 250 kg, 18%
    """
  stdout = """
    Oil in the tank: 90001 g

    1. Each delivery claims its weight times its tested oil content.

    Grower    Fruit (kg)  Oil (%)  Claim (g)
    Οδυσσέας         250       18      45000
    Όλγα             250       18      45000

    Total            500               90000

    2. A grower's exact share is 90001 g x their claims / 90000.

    Grower    Claims (g)  Rounded down (g)  Fraction lost
    Οδυσσέας       45000             45000            1/2
    Όλγα           45000             45000            1/2

    Total          90000             90000

    3. That leaves 1 g. The largest fractions lost get one gram apiece.
       There was an exact tie for the last gram, settled in order of name.

    Grower    Fraction lost  About  Leftover (g)
    Οδυσσέας            1/2  0.500             1
    Όλγα                1/2  0.500             0

    Total                                      1

    4. Each grower takes home:

    Grower    Share (g)
    Οδυσσέας      45001
    Όλγα          45000

    Total         90001

    """
  expect_run(file, CommandResult { exit_code: 0, stdout })
}

test "a plain Cyrillic letter wins a tie for what's left" with scenarios {
  file = """
    tank, 60 kg
    Ёлкин, 100 kg, 20%
    Егор, 100 kg, 20%
    Жуков, 100 kg, 20%
    Жуков, took, 22901 g
    """
  stdout = """
    Oil in the tank: 60000 g

    1. Each delivery claims its weight times its tested oil content.

    Grower  Fruit (kg)  Oil (%)  Claim (g)
    Егор           100       20      20000
    Ёлкин          100       20      20000
    Жуков          100       20      20000

    Total          300               60000

    2. A grower's exact share is 60000 g x their claims / 60000.

    Grower  Claims (g)  Rounded down (g)  Fraction lost
    Егор         20000             20000              0
    Ёлкин        20000             20000              0
    Жуков        20000             20000              0

    Total        60000             60000

    3. Every share came out whole, so nothing is left over.

    4. Each grower's share is:

    Grower  Share (g)
    Егор        20000
    Ёлкин       20000
    Жуков       20000

    Total       60000

    5. The mill's toll, rounded down, and the oil already taken come off each share.

    Grower  Share (g)  Toll (%)  Toll (g)  Taken (g)  Due (g)
    Егор        20000         0         0          0    20000
    Ёлкин       20000         0         0          0    20000
    Жуков       20000         0         0      22901    -2901

    Total       60000                   0      22901    37099

    6. The 37099 g left in the tank doesn't cover what the growers are due.
       A grower's exact part is 37099 g x their due / 40000, rounded as in 2 and 3.
       There was an exact tie for the last gram, settled in order of name.

    Grower  Due (g)  Rounded down (g)  Fraction lost  Leftover (g)
    Егор      20000             18549            1/2             1
    Ёлкин     20000             18549            1/2             0

    Total     40000             37098                            1

    7. Pour from the tank:

    Grower    Pour (g)  Still owed (g)  Owes back (g)
    Егор         18550            1450              0
    Ёлкин        18549            1451              0
    Жуков            0               0           2901

    The mill         0               0              0
    Total        37099            2901           2901

    """
  expect_run(file, CommandResult { exit_code: 0, stdout })
}

test "a plain letter comes first even before a curly apostrophe" with scenarios {
  file = """
    tank, 90001 g
    Ólafur, 250 kg, 18%
    O’Neill, 250 kg, 18%
    """
  stdout = """
    Oil in the tank: 90001 g

    1. Each delivery claims its weight times its tested oil content.

    Grower   Fruit (kg)  Oil (%)  Claim (g)
    O’Neill         250       18      45000
    Ólafur          250       18      45000

    Total           500               90000

    2. A grower's exact share is 90001 g x their claims / 90000.

    Grower   Claims (g)  Rounded down (g)  Fraction lost
    O’Neill       45000             45000            1/2
    Ólafur        45000             45000            1/2

    Total         90000             90000

    3. That leaves 1 g. The largest fractions lost get one gram apiece.
       There was an exact tie for the last gram, settled in order of name.

    Grower   Fraction lost  About  Leftover (g)
    O’Neill            1/2  0.500             1
    Ólafur             1/2  0.500             0

    Total                                     1

    4. Each grower takes home:

    Grower   Share (g)
    O’Neill      45001
    Ólafur       45000

    Total        90001

    """
  expect_run(file, CommandResult { exit_code: 0, stdout })
}

test "names are matched and ordered by Unicode's rules, ignoring capitals" with scenarios {
  file = """
    tank, 75001 g
    Østby, 100 kg, 20%
    weiss, 60.5 kg, 1.825E+01%
    Plot 2, 100 kg, 20%
    Weiß, +40000 g, 21%
    Plot   10, 100 kg, 20%
    Zeno, 0 kg, 18%
    """
  stdout = """
    Oil in the tank: 75001 g

    1. Each delivery claims its weight times its tested oil content.

    Grower   Fruit (kg)  Oil (%)  Claim (g)
    Plot 10       100.0    20.00   20000.00
    Plot 2        100.0    20.00   20000.00
    Weiß           40.0    21.00    8400.00
    Weiß           60.5    18.25   11041.25
    Zeno            0.0    18.00       0.00
    Østby         100.0    20.00   20000.00

    Total         400.5            79441.25

    2. A grower's exact share is 75001 g x their claims / 79441.25.

    Grower   Claims (g)  Rounded down (g)  Fraction lost
    Plot 10    20000.00             18882     8254/63553
    Plot 2     20000.00             18882     8254/63553
    Weiß       19441.25             18354    38791/63553
    Zeno           0.00                 0              0
    Østby      20000.00             18882     8254/63553

    Total      79441.25             75000

    3. That leaves 1 g. The largest fractions lost get one gram apiece.

    Grower   Fraction lost  About  Leftover (g)
    Weiß       38791/63553  0.610             1
    Plot 10     8254/63553  0.130             0
    Plot 2      8254/63553  0.130             0
    Østby       8254/63553  0.130             0
    Zeno                 0  0.000             0

    Total                                     1

    4. Each grower takes home:

    Grower   Share (g)
    Plot 10      18882
    Plot 2       18882
    Weiß         18355
    Zeno             0
    Østby        18882

    Total        75001

    """
  expect_run(file, CommandResult { exit_code: 0, stdout })
}

test "a very wide name is printed in full, and isn't lined up" with scenarios {
  file = """
    tank, 240 kg
    "Società Cooperativa Agricola Olivicoltori della Valle del Belice, Castelvetrano", 1200 kg, 19%
    Bo, 250 kg, 16%
    """
  stdout = """
    Oil in the tank: 240000 g

    1. Each delivery claims its weight times its tested oil content.

    Grower  Fruit (kg)  Oil (%)  Claim (g)
    Bo             250       16      40000
    Società Cooperativa Agricola Olivicoltori della Valle del Belice, Castelvetrano  1200       19     228000

    Total         1450              268000

    2. A grower's exact share is 240000 g x their claims / 268000.

    Grower  Claims (g)  Rounded down (g)  Fraction lost
    Bo           40000             35820          60/67
    Società Cooperativa Agricola Olivicoltori della Valle del Belice, Castelvetrano  228000            204179           7/67

    Total       268000            239999

    3. That leaves 1 g. The largest fractions lost get one gram apiece.

    Grower  Fraction lost  About  Leftover (g)
    Bo              60/67  0.896             1
    Società Cooperativa Agricola Olivicoltori della Valle del Belice, Castelvetrano  7/67  0.104             0

    Total                                    1

    4. Each grower takes home:

    Grower  Share (g)
    Bo          35821
    Società Cooperativa Agricola Olivicoltori della Valle del Belice, Castelvetrano  204179

    Total      240000

    """
  expect_run(file, CommandResult { exit_code: 0, stdout })
}
