// The owner's own cases for tolls and takings, each with the whole of its statement.
import server/scenarios { CommandResult, run_command }
import ./main

fn expect_run(file: Str, expected: CommandResult) {
  scenarios.run(main.main, autostart: false, files: [("pressing.txt", file.bytes)], () => {
    expect run_command("pressing.txt") == expected
    expect run_command("-", input: file) == expected
  })
}

test "a toll and takings come off the shares" with scenarios {
  file = """
    # The pressing of 6 January
    tank, 184.35 kg
    mill toll, 12.5%
    Maria Rossi, 412.5 kg, 18.2%
    Luca Bianchi, 300 kg, 21%
    Álvaro Díaz, 255.2 kg, 16.75%
    Maria Rossi, 120 kg, 19.5%
    Luca Bianchi, toll, 0%
    Maria Rossi, took, 4.58 kg
    MARIA ROSSI, Took, 9160 g
    """
  stdout = """
    Oil in the tank: 184350 g

    1. Each delivery claims its weight times its tested oil content.

    Grower        Fruit (kg)  Oil (%)  Claim (g)
    Álvaro Díaz        255.2    16.75      42746
    Luca Bianchi       300.0    21.00      63000
    Maria Rossi        120.0    19.50      23400
    Maria Rossi        412.5    18.20      75075

    Total             1087.7              204221

    2. A grower's exact share is 184350 g x their claims / 204221.

    Grower        Claims (g)  Rounded down (g)  Fraction lost
    Álvaro Díaz        42746             38586  153594/204221
    Luca Bianchi       63000             56870    1730/204221
    Maria Rossi        98475             88893   48897/204221

    Total             204221            184349

    3. That leaves 1 g. The largest fractions lost get one gram apiece.

    Grower        Fraction lost  About  Leftover (g)
    Álvaro Díaz   153594/204221  0.752             1
    Maria Rossi    48897/204221  0.239             0
    Luca Bianchi    1730/204221  0.008             0

    Total                                          1

    4. Each grower's share is:

    Grower        Share (g)
    Álvaro Díaz       38587
    Luca Bianchi      56870
    Maria Rossi       88893

    Total            184350

    5. The mill's toll, rounded down, and the oil already taken come off each share.

    Grower        Share (g)  Toll (%)  Toll (g)  Taken (g)  Due (g)
    Álvaro Díaz       38587      12.5      4823          0    33764
    Luca Bianchi      56870       0.0         0          0    56870
    Maria Rossi       88893      12.5     11111      13740    64042

    Total            184350               15934      13740   154676

    6. The 170610 g left in the tank covers what the growers are due.

    7. Pour from the tank:

    Grower        Pour (g)  Still owed (g)  Owes back (g)
    Álvaro Díaz      33764               0              0
    Luca Bianchi     56870               0              0
    Maria Rossi      64042               0              0

    The mill         15934               0              0
    Total           170610               0              0

    """
  expect_run(file, CommandResult { exit_code: 0, stdout })
}

test "a grower who took too much owes it back, and the mill goes short" with scenarios {
  file = """
    Ana, took, 20 kg
    Mill Toll, 10%
    tank, 100 kg
    Ana, 100 kg, 20%
    Toll, 400 kg, 20%
    """
  stdout = """
    Oil in the tank: 100000 g

    1. Each delivery claims its weight times its tested oil content.

    Grower  Fruit (kg)  Oil (%)  Claim (g)
    Ana            100       20      20000
    Toll           400       20      80000

    Total          500              100000

    2. A grower's exact share is 100000 g x their claims / 100000.

    Grower  Claims (g)  Rounded down (g)  Fraction lost
    Ana          20000             20000              0
    Toll         80000             80000              0

    Total       100000            100000

    3. Every share came out whole, so nothing is left over.

    4. Each grower's share is:

    Grower  Share (g)
    Ana         20000
    Toll        80000

    Total      100000

    5. The mill's toll, rounded down, and the oil already taken come off each share.

    Grower  Share (g)  Toll (%)  Toll (g)  Taken (g)  Due (g)
    Ana         20000        10      2000      20000    -2000
    Toll        80000        10      8000          0    72000

    Total      100000               10000      20000    70000

    6. The 80000 g left in the tank covers what the growers are due.

    7. Pour from the tank:

    Grower    Pour (g)  Still owed (g)  Owes back (g)
    Ana              0               0           2000
    Toll         72000               0              0

    The mill      8000            2000              0
    Total        80000            2000           2000

    """
  expect_run(file, CommandResult { exit_code: 0, stdout })
}

test "what's left is divided if it doesn't cover the dues" with scenarios {
  file = """
    tank, 90 kg
    mill toll, 10%
    Ana, 50 kg, 20%
    Bo, 250 kg, 20%
    Cy, 150 kg, 20%
    Cy, toll, 5%
    Ana, took, 22.9 kg
    """
  stdout = """
    Oil in the tank: 90000 g

    1. Each delivery claims its weight times its tested oil content.

    Grower  Fruit (kg)  Oil (%)  Claim (g)
    Ana             50       20      10000
    Bo             250       20      50000
    Cy             150       20      30000

    Total          450               90000

    2. A grower's exact share is 90000 g x their claims / 90000.

    Grower  Claims (g)  Rounded down (g)  Fraction lost
    Ana          10000             10000              0
    Bo           50000             50000              0
    Cy           30000             30000              0

    Total        90000             90000

    3. Every share came out whole, so nothing is left over.

    4. Each grower's share is:

    Grower  Share (g)
    Ana         10000
    Bo          50000
    Cy          30000

    Total       90000

    5. The mill's toll, rounded down, and the oil already taken come off each share.

    Grower  Share (g)  Toll (%)  Toll (g)  Taken (g)  Due (g)
    Ana         10000        10      1000      22900   -13900
    Bo          50000        10      5000          0    45000
    Cy          30000         5      1500          0    28500

    Total       90000                7500      22900    59600

    6. The 67100 g left in the tank doesn't cover what the growers are due.
       A grower's exact part is 67100 g x their due / 73500, rounded as in 2 and 3.

    Grower  Due (g)  Rounded down (g)  Fraction lost  Leftover (g)
    Bo        45000             41081          31/49             1
    Cy        28500             26018          18/49             0

    Total     73500             67099                            1

    7. Pour from the tank:

    Grower    Pour (g)  Still owed (g)  Owes back (g)
    Ana              0               0          13900
    Bo           41082            3918              0
    Cy           26018            2482              0

    The mill         0            7500              0
    Total        67100           13900          13900

    """
  expect_run(file, CommandResult { exit_code: 0, stdout })
}

test "a tie for the last gram of what's left goes to the earlier name" with scenarios {
  file = """
    tank, 60 kg
    Cy, 100 kg, 20%
    Bo, 100 kg, 20%
    Ana, 100 kg, 20%
    Ana, took, 22901 g
    """
  stdout = """
    Oil in the tank: 60000 g

    1. Each delivery claims its weight times its tested oil content.

    Grower  Fruit (kg)  Oil (%)  Claim (g)
    Ana            100       20      20000
    Bo             100       20      20000
    Cy             100       20      20000

    Total          300               60000

    2. A grower's exact share is 60000 g x their claims / 60000.

    Grower  Claims (g)  Rounded down (g)  Fraction lost
    Ana          20000             20000              0
    Bo           20000             20000              0
    Cy           20000             20000              0

    Total        60000             60000

    3. Every share came out whole, so nothing is left over.

    4. Each grower's share is:

    Grower  Share (g)
    Ana         20000
    Bo          20000
    Cy          20000

    Total       60000

    5. The mill's toll, rounded down, and the oil already taken come off each share.

    Grower  Share (g)  Toll (%)  Toll (g)  Taken (g)  Due (g)
    Ana         20000         0         0      22901    -2901
    Bo          20000         0         0          0    20000
    Cy          20000         0         0          0    20000

    Total       60000                   0      22901    37099

    6. The 37099 g left in the tank doesn't cover what the growers are due.
       A grower's exact part is 37099 g x their due / 40000, rounded as in 2 and 3.
       There was an exact tie for the last gram, settled in order of name.

    Grower  Due (g)  Rounded down (g)  Fraction lost  Leftover (g)
    Bo        20000             18549            1/2             1
    Cy        20000             18549            1/2             0

    Total     40000             37098                            1

    7. Pour from the tank:

    Grower    Pour (g)  Still owed (g)  Owes back (g)
    Ana              0               0           2901
    Bo           18550            1450              0
    Cy           18549            1451              0

    The mill         0               0              0
    Total        37099            2901           2901

    """
  expect_run(file, CommandResult { exit_code: 0, stdout })
}

test "if the whole tank was taken, nothing is poured" with scenarios {
  file = """
    tank, 40 kg
    Ana, 100 kg, 20%
    Bo, 100 kg, 20%
    Bo, toll, 100%
    Bo, took, 40 kg
    """
  stdout = """
    Oil in the tank: 40000 g

    1. Each delivery claims its weight times its tested oil content.

    Grower  Fruit (kg)  Oil (%)  Claim (g)
    Ana            100       20      20000
    Bo             100       20      20000

    Total          200               40000

    2. A grower's exact share is 40000 g x their claims / 40000.

    Grower  Claims (g)  Rounded down (g)  Fraction lost
    Ana          20000             20000              0
    Bo           20000             20000              0

    Total        40000             40000

    3. Every share came out whole, so nothing is left over.

    4. Each grower's share is:

    Grower  Share (g)
    Ana         20000
    Bo          20000

    Total       40000

    5. The mill's toll, rounded down, and the oil already taken come off each share.

    Grower  Share (g)  Toll (%)  Toll (g)  Taken (g)  Due (g)
    Ana         20000         0         0          0    20000
    Bo          20000       100     20000      40000   -40000

    Total       40000               20000      40000   -20000

    6. The 0 g left in the tank doesn't cover what the growers are due.
       A grower's exact part is 0 g x their due / 20000, rounded as in 2 and 3.

    Grower  Due (g)  Rounded down (g)  Fraction lost  Leftover (g)
    Ana       20000                 0              0             0

    Total     20000                 0                            0

    7. Pour from the tank:

    Grower    Pour (g)  Still owed (g)  Owes back (g)
    Ana              0           20000              0
    Bo               0               0          40000

    The mill         0           20000              0
    Total            0           40000          40000

    """
  expect_run(file, CommandResult { exit_code: 0, stdout })
}

fn refusal(problem: Str) -> CommandResult {
  CommandResult { exit_code: 1, stderr: "oilshare: {problem}\noilshare: nothing was divided\n" }
}

test "a taking under a misspelled name is refused" with scenarios {
  file = """
    tank, 90 kg
    mill toll, 10%
    Maria Rossi, 250 kg, 18%
    Bo, 250 kg, 18%
    Maria Rosi, took, 5 kg
    """
  problem = "line 5: this name has no delivery, so check its spelling"
  expect_run(file, refusal(problem))
}

test "a second toll is refused, even at the same rate" with scenarios {
  file = """
    tank, 90 kg
    Ana, toll, 5%
    Ana, 250 kg, 18%
    Bo, 250 kg, 18%
    ANA, toll, 5%
    """
  problem = "line 5: this toll was already given on line 2"
  expect_run(file, refusal(problem))
}

test "takings of more than the tank are refused" with scenarios {
  file = """
    tank, 90 kg
    Ana, 250 kg, 18%
    Bo, 250 kg, 18%
    Ana, took, 45 kg
    Bo, took, 45001 g
    """
  problem = "the oil taken adds up to 90001 g, more than the tank's 90000 g"
  expect_run(file, refusal(problem))
}
