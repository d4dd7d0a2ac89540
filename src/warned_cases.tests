// The owner's own cases for slips that are warned of, each with the whole of its statement.
import server/scenarios { CommandResult }
import ./runs { expect_run, far_tank, heavy_tank, no_oil_found, refusal, row_of_totals }

test "a tank just under half the claims is divided, with a warning" with scenarios {
  file = """
    tank, 44999 g
    Ana, 250 kg, 18%
    Bo, 250 kg, 18%
    """
  stdout = """
    Oil in the tank: 44999 g

    1. Each delivery claims its weight times its tested oil content.

    Grower  Fruit (kg)  Oil (%)  Claim (g)
    Ana            250       18      45000
    Bo             250       18      45000

    Total          500               90000

    2. A grower's exact share is 44999 g x their claims / 90000.

    Grower  Claims (g)  Rounded down (g)  Fraction lost
    Ana          45000             22499            1/2
    Bo           45000             22499            1/2

    Total        90000             44998

    3. That leaves 1 g. The largest fractions lost get one gram apiece.
       There was an exact tie for the last gram, settled in order of name.

    Grower  Fraction lost  About  Leftover (g)
    Ana               1/2  0.500             1
    Bo                1/2  0.500             0

    Total                                    1

    4. Each grower takes home:

    Grower  Share (g)
    Ana         22500
    Bo          22499

    Total       44999

    """
  expect_run(file, CommandResult { exit_code: 0, stdout, stderr: far_tank })
}

test "a tank just over one and a half times the claims is divided, with a warning" with scenarios {
  file = """
    tank, 135001 g
    Ana, 250 kg, 18%
    Bo, 250 kg, 18%
    """
  stdout = """
    Oil in the tank: 135001 g

    1. Each delivery claims its weight times its tested oil content.

    Grower  Fruit (kg)  Oil (%)  Claim (g)
    Ana            250       18      45000
    Bo             250       18      45000

    Total          500               90000

    2. A grower's exact share is 135001 g x their claims / 90000.

    Grower  Claims (g)  Rounded down (g)  Fraction lost
    Ana          45000             67500            1/2
    Bo           45000             67500            1/2

    Total        90000            135000

    3. That leaves 1 g. The largest fractions lost get one gram apiece.
       There was an exact tie for the last gram, settled in order of name.

    Grower  Fraction lost  About  Leftover (g)
    Ana               1/2  0.500             1
    Bo                1/2  0.500             0

    Total                                    1

    4. Each grower takes home:

    Grower  Share (g)
    Ana         67501
    Bo          67500

    Total      135001

    """
  expect_run(file, CommandResult { exit_code: 0, stdout, stderr: far_tank })
}

test "a row of totals is still counted, with a warning" with scenarios {
  file = """
    tank, 90 kg
    Ana, 250 kg, 18%
    Bo, 250 kg, 18%
    TOTAL, 500 kg, 18%
    """
  stdout = """
    Oil in the tank: 90000 g

    1. Each delivery claims its weight times its tested oil content.

    Grower  Fruit (kg)  Oil (%)  Claim (g)
    Ana            250       18      45000
    Bo             250       18      45000
    TOTAL          500       18      90000

    Total         1000              180000

    2. A grower's exact share is 90000 g x their claims / 180000.

    Grower  Claims (g)  Rounded down (g)  Fraction lost
    Ana          45000             22500              0
    Bo           45000             22500              0
    TOTAL        90000             45000              0

    Total       180000             90000

    3. Every share came out whole, so nothing is left over.

    4. Each grower takes home:

    Grower  Share (g)
    Ana         22500
    Bo          22500
    TOTAL       45000

    Total       90000

    """
  expect_run(file, CommandResult { exit_code: 0, stdout, stderr: row_of_totals(4) })
}

test "oil that outweighs the fruit is divided, with a warning" with scenarios {
  file = "tank, 90 kg\rAna, 300 g, 20%\rBo, 250 g, 16%"
  stdout = """
    Oil in the tank: 90000 g

    1. Each delivery claims its weight times its tested oil content.

    Grower  Fruit (kg)  Oil (%)  Claim (g)
    Ana           0.30       20         60
    Bo            0.25       16         40

    Total         0.55                 100

    2. A grower's exact share is 90000 g x their claims / 100.

    Grower  Claims (g)  Rounded down (g)  Fraction lost
    Ana             60             54000              0
    Bo              40             36000              0

    Total          100             90000

    3. Every share came out whole, so nothing is left over.

    4. Each grower takes home:

    Grower  Share (g)
    Ana         54000
    Bo          36000

    Total       90000

    """
  expect_run(file, CommandResult { exit_code: 0, stdout, stderr: heavy_tank })
}

test "an empty tank with no claims is refused, and not warned of" with scenarios {
  file = """
    tank, 0 g
    Ana, 250 kg, 0%
    Bo, 0 kg, 18%
    """
  expect_run(file, refusal([no_oil_found]))
}
