// The owner's own cases for tolls and takings, each with the whole of its statement.
import server/scenarios { CommandResult }
import ./runs { expect_run, refusal }

test "a toll and takings come off the shares" with scenarios {
  file = """
    # The pressing of 6 January
    tank, 184.35 kg
    mill toll, 12.5%
    Maria Rossi, 412.5 kg, 18.2%
    Luca Bianchi, 300 kg, 21%
    Álvaro Díaz, 255.2 kg, 16.75%
    Maria Rossi, 120 kg, 19.5%
    Luca Bianchi, toll, 0%
    Maria Rossi, took, 4.58 kg
    MARIA ROSSI, Took, 9160 g
    """
  stdout = """
    Oil in the tank: 184350 g

    1. Each delivery claims its weight times its tested oil content.

    Grower        Fruit (kg)  Oil (%)  Claim (g)
    Álvaro Díaz        255.2    16.75      42746
    Luca Bianchi       300.0    21.00      63000
    Maria Rossi        120.0    19.50      23400
    Maria Rossi        412.5    18.20      75075

    Total             1087.7              204221

    2. A grower's exact share is 184350 g x their claims / 204221.

    Grower        Claims (g)  Rounded down (g)  Fraction lost
    Álvaro Díaz        42746             38586  153594/204221
    Luca Bianchi       63000             56870    1730/204221
    Maria Rossi        98475             88893   48897/204221

    Total             204221            184349

    3. That leaves 1 g. The largest fractions lost get one gram apiece.

    Grower        Fraction lost  About  Leftover (g)
    Álvaro Díaz   153594/204221  0.752             1
    Maria Rossi    48897/204221  0.239             0
    Luca Bianchi    1730/204221  0.008             0

    Total                                          1

    4. Each grower's share is:

    Grower        Share (g)
    Álvaro Díaz       38587
    Luca Bianchi      56870
    Maria Rossi       88893

    Total            184350

    5. The mill's toll, rounded down, and the oil already taken come off each share.

    Grower        Share (g)  Toll (%)  Toll (g)  Taken (g)  Due (g)
    Álvaro Díaz       38587      12.5      4823          0    33764
    Luca Bianchi      56870       0.0         0          0    56870
    Maria Rossi       88893      12.5     11111      13740    64042

    Total            184350               15934      13740   154676

    6. The 170610 g left in the tank covers what the growers are due.

    7. Pour from the tank:

    Grower        Pour (g)  Still owed (g)  Owes back (g)
    Álvaro Díaz      33764               0              0
    Luca Bianchi     56870               0              0
    Maria Rossi      64042               0              0

    The mill         15934               0              0
    Total           170610               0              0

    """
  expect_run(file, CommandResult { exit_code: 0, stdout })
}

test "a grower who took too much owes it back, and the mill goes short" with scenarios {
  file = """
    Ana, took, 20 kg
    Mill Toll, 10%
    tank, 100 kg
    Ana, 100 kg, 20%
    Toll, 400 kg, 20%
    """
  stdout = """
    Oil in the tank: 100000 g

    1. Each delivery claims its weight times its tested oil content.

    Grower  Fruit (kg)  Oil (%)  Claim (g)
    Ana            100       20      20000
    Toll           400       20      80000

    Total          500              100000

    2. A grower's exact share is 100000 g x their claims / 100000.

    Grower  Claims (g)  Rounded down (g)  Fraction lost
    Ana          20000             20000              0
    Toll         80000             80000              0

    Total       100000            100000

    3. Every share came out whole, so nothing is left over.

    4. Each grower's share is:

    Grower  Share (g)
    Ana         20000
    Toll        80000

    Total      100000

    5. The mill's toll, rounded down, and the oil already taken come off each share.

    Grower  Share (g)  Toll (%)  Toll (g)  Taken (g)  Due (g)
    Ana         20000        10      2000      20000    -2000
    Toll        80000        10      8000          0    72000

    Total      100000               10000      20000    70000

    6. The 80000 g left in the tank covers what the growers are due.

    7. Pour from the tank:

    Grower    Pour (g)  Still owed (g)  Owes back (g)
    Ana              0               0           2000
    Toll         72000               0              0

    The mill      8000            2000              0
    Total        80000            2000           2000

    """
  expect_run(file, CommandResult { exit_code: 0, stdout })
}

test "what's left is divided if it doesn't cover the dues" with scenarios {
  file = """
    tank, 90 kg
    mill toll, 10%
    Ana, 50 kg, 20%
    Bo, 250 kg, 20%
    Cy, 150 kg, 20%
    Cy, toll, 5%
    Ana, took, 22.9 kg
    """
  stdout = """
    Oil in the tank: 90000 g

    1. Each delivery claims its weight times its tested oil content.

    Grower  Fruit (kg)  Oil (%)  Claim (g)
    Ana             50       20      10000
    Bo             250       20      50000
    Cy             150       20      30000

    Total          450               90000

    2. A grower's exact share is 90000 g x their claims / 90000.

    Grower  Claims (g)  Rounded down (g)  Fraction lost
    Ana          10000             10000              0
    Bo           50000             50000              0
    Cy           30000             30000              0

    Total        90000             90000

    3. Every share came out whole, so nothing is left over.

    4. Each grower's share is:

    Grower  Share (g)
    Ana         10000
    Bo          50000
    Cy          30000

    Total       90000

    5. The mill's toll, rounded down, and the oil already taken come off each share.

    Grower  Share (g)  Toll (%)  Toll (g)  Taken (g)  Due (g)
    Ana         10000        10      1000      22900   -13900
    Bo          50000        10      5000          0    45000
    Cy          30000         5      1500          0    28500

    Total       90000                7500      22900    59600

    6. The 67100 g left in the tank doesn't cover what the growers are due.
       A grower's exact part is 67100 g x their due / 73500, rounded as in 2 and 3.

    Grower  Due (g)  Rounded down (g)  Fraction lost  Leftover (g)
    Bo        45000             41081          31/49             1
    Cy        28500             26018          18/49             0

    Total     73500             67099                            1

    7. Pour from the tank:

    Grower    Pour (g)  Still owed (g)  Owes back (g)
    Ana              0               0          13900
    Bo           41082            3918              0
    Cy           26018            2482              0

    The mill         0            7500              0
    Total        67100           13900          13900

    """
  expect_run(file, CommandResult { exit_code: 0, stdout })
}

test "a tie for the last gram of what's left goes to the earlier name" with scenarios {
  file = """
    tank, 60 kg
    Cy, 100 kg, 20%
    Bo, 100 kg, 20%
    Ana, 100 kg, 20%
    Ana, took, 22901 g
    """
  stdout = """
    Oil in the tank: 60000 g

    1. Each delivery claims its weight times its tested oil content.

    Grower  Fruit (kg)  Oil (%)  Claim (g)
    Ana            100       20      20000
    Bo             100       20      20000
    Cy             100       20      20000

    Total          300               60000

    2. A grower's exact share is 60000 g x their claims / 60000.

    Grower  Claims (g)  Rounded down (g)  Fraction lost
    Ana          20000             20000              0
    Bo           20000             20000              0
    Cy           20000             20000              0

    Total        60000             60000

    3. Every share came out whole, so nothing is left over.

    4. Each grower's share is:

    Grower  Share (g)
    Ana         20000
    Bo          20000
    Cy          20000

    Total       60000

    5. The mill's toll, rounded down, and the oil already taken come off each share.

    Grower  Share (g)  Toll (%)  Toll (g)  Taken (g)  Due (g)
    Ana         20000         0         0      22901    -2901
    Bo          20000         0         0          0    20000
    Cy          20000         0         0          0    20000

    Total       60000                   0      22901    37099

    6. The 37099 g left in the tank doesn't cover what the growers are due.
       A grower's exact part is 37099 g x their due / 40000, rounded as in 2 and 3.
       There was an exact tie for the last gram, settled in order of name.

    Grower  Due (g)  Rounded down (g)  Fraction lost  Leftover (g)
    Bo        20000             18549            1/2             1
    Cy        20000             18549            1/2             0

    Total     40000             37098                            1

    7. Pour from the tank:

    Grower    Pour (g)  Still owed (g)  Owes back (g)
    Ana              0               0           2901
    Bo           18550            1450              0
    Cy           18549            1451              0

    The mill         0               0              0
    Total        37099            2901           2901

    """
  expect_run(file, CommandResult { exit_code: 0, stdout })
}

test "if the whole tank was taken, nothing is poured" with scenarios {
  file = """
    tank, 40 kg
    Ana, 100 kg, 20%
    Bo, 100 kg, 20%
    Bo, toll, 100%
    Bo, took, 40 kg
    """
  stdout = """
    Oil in the tank: 40000 g

    1. Each delivery claims its weight times its tested oil content.

    Grower  Fruit (kg)  Oil (%)  Claim (g)
    Ana            100       20      20000
    Bo             100       20      20000

    Total          200               40000

    2. A grower's exact share is 40000 g x their claims / 40000.

    Grower  Claims (g)  Rounded down (g)  Fraction lost
    Ana          20000             20000              0
    Bo           20000             20000              0

    Total        40000             40000

    3. Every share came out whole, so nothing is left over.

    4. Each grower's share is:

    Grower  Share (g)
    Ana         20000
    Bo          20000

    Total       40000

    5. The mill's toll, rounded down, and the oil already taken come off each share.

    Grower  Share (g)  Toll (%)  Toll (g)  Taken (g)  Due (g)
    Ana         20000         0         0          0    20000
    Bo          20000       100     20000      40000   -40000

    Total       40000               20000      40000   -20000

    6. The 0 g left in the tank doesn't cover what the growers are due.
       A grower's exact part is 0 g x their due / 20000, rounded as in 2 and 3.

    Grower  Due (g)  Rounded down (g)  Fraction lost  Leftover (g)
    Ana       20000                 0              0             0

    Total     20000                 0                            0

    7. Pour from the tank:

    Grower    Pour (g)  Still owed (g)  Owes back (g)
    Ana              0           20000              0
    Bo               0               0          40000

    The mill         0           20000              0
    Total            0           40000          40000

    """
  expect_run(file, CommandResult { exit_code: 0, stdout })
}

test "a taking under a misspelled name is refused" with scenarios {
  file = """
    tank, 90 kg
    mill toll, 10%
    Maria Rossi, 250 kg, 18%
    Bo, 250 kg, 18%
    Maria Rosi, took, 5 kg
    """
  problem = "line 5: this name has no delivery, so check its spelling"
  expect_run(file, refusal([problem]))
}

test "a second toll is refused, even at the same rate" with scenarios {
  file = """
    tank, 90 kg
    Ana, toll, 5%
    Ana, 250 kg, 18%
    Bo, 250 kg, 18%
    ANA, toll, 5%
    """
  problem = "line 5: this toll was already given on line 2"
  expect_run(file, refusal([problem]))
}

test "takings of more than the tank are refused" with scenarios {
  file = """
    tank, 90 kg
    Ana, 250 kg, 18%
    Bo, 250 kg, 18%
    Ana, took, 45 kg
    Bo, took, 45001 g
    """
  problem = "the oil taken adds up to 90001 g, more than the tank's 90000 g"
  expect_run(file, refusal([problem]))
}

test "takings in litres and millilitres come off the shares, in grams" with scenarios {
  file = """
    tank, 184.35 kg
    Maria Rossi, 412.5 kg, 18.2%
    Luca Bianchi, 300 kg, 21%
    Álvaro Díaz, 255.2 kg, 16.75%
    Maria Rossi, 120 kg, 19.5%
    mill toll, 10%
    Maria Rossi, took, 5 L
    Luca Bianchi, took, 750 ml
    """
  stdout = """
    Oil in the tank: 184350 g

    1. Each delivery claims its weight times its tested oil content.

    Grower        Fruit (kg)  Oil (%)  Claim (g)
    Álvaro Díaz        255.2    16.75      42746
    Luca Bianchi       300.0    21.00      63000
    Maria Rossi        120.0    19.50      23400
    Maria Rossi        412.5    18.20      75075

    Total             1087.7              204221

    2. A grower's exact share is 184350 g x their claims / 204221.

    Grower        Claims (g)  Rounded down (g)  Fraction lost
    Álvaro Díaz        42746             38586  153594/204221
    Luca Bianchi       63000             56870    1730/204221
    Maria Rossi        98475             88893   48897/204221

    Total             204221            184349

    3. That leaves 1 g. The largest fractions lost get one gram apiece.

    Grower        Fraction lost  About  Leftover (g)
    Álvaro Díaz   153594/204221  0.752             1
    Maria Rossi    48897/204221  0.239             0
    Luca Bianchi    1730/204221  0.008             0

    Total                                          1

    4. Each grower's share is:

    Grower        Share (g)
    Álvaro Díaz       38587
    Luca Bianchi      56870
    Maria Rossi       88893

    Total            184350

    5. The mill's toll, rounded down, and the oil already taken come off each share.
       A litre of oil counts as 916 g.

    Grower        Share (g)  Toll (%)  Toll (g)  Taken (g)  Due (g)
    Álvaro Díaz       38587        10      3858          0    34729
    Luca Bianchi      56870        10      5687        687    50496
    Maria Rossi       88893        10      8889       4580    75424

    Total            184350               18434       5267   160649

    6. The 179083 g left in the tank covers what the growers are due.

    7. Pour from the tank:

    Grower        Pour (g)  Still owed (g)  Owes back (g)
    Álvaro Díaz      34729               0              0
    Luca Bianchi     50496               0              0
    Maria Rossi      75424               0              0

    The mill         18434               0              0
    Total           179083               0              0

    """
  expect_run(file, CommandResult { exit_code: 0, stdout })
}

test "a volume is counted to the nearest gram, and half a gram goes up" with scenarios {
  file = """
    tank, 60 kg
    Ana, 100 kg, 20%
    Bo, 100 kg, 20%
    Cy, 100 kg, 20%
    Ana, took, 2.3 l
    Bo, took, 125ML
    Cy, took, 0.700 L
    """
  stdout = """
    Oil in the tank: 60000 g

    1. Each delivery claims its weight times its tested oil content.

    Grower  Fruit (kg)  Oil (%)  Claim (g)
    Ana            100       20      20000
    Bo             100       20      20000
    Cy             100       20      20000

    Total          300               60000

    2. A grower's exact share is 60000 g x their claims / 60000.

    Grower  Claims (g)  Rounded down (g)  Fraction lost
    Ana          20000             20000              0
    Bo           20000             20000              0
    Cy           20000             20000              0

    Total        60000             60000

    3. Every share came out whole, so nothing is left over.

    4. Each grower's share is:

    Grower  Share (g)
    Ana         20000
    Bo          20000
    Cy          20000

    Total       60000

    5. The mill's toll, rounded down, and the oil already taken come off each share.
       A litre of oil counts as 916 g.

    Grower  Share (g)  Toll (%)  Toll (g)  Taken (g)  Due (g)
    Ana         20000         0         0       2107    17893
    Bo          20000         0         0        115    19885
    Cy          20000         0         0        641    19359

    Total       60000                   0       2863    57137

    6. The 57137 g left in the tank covers what the growers are due.

    7. Pour from the tank:

    Grower    Pour (g)  Still owed (g)  Owes back (g)
    Ana          17893               0              0
    Bo           19885               0              0
    Cy           19359               0              0

    The mill         0               0              0
    Total        57137               0              0

    """
  expect_run(file, CommandResult { exit_code: 0, stdout })
}

test "a grower may have takings of both kinds" with scenarios {
  file = """
    tank, 60 kg
    Ana, 100 kg, 20%
    Bo, 100 kg, 20%
    Cy, 100 kg, 20%
    mill toll, 5%
    Ana, took, 25 L
    Ana, took, 1.5 kg
    ANA, took, 500 mL
    """
  stdout = """
    Oil in the tank: 60000 g

    1. Each delivery claims its weight times its tested oil content.

    Grower  Fruit (kg)  Oil (%)  Claim (g)
    Ana            100       20      20000
    Bo             100       20      20000
    Cy             100       20      20000

    Total          300               60000

    2. A grower's exact share is 60000 g x their claims / 60000.

    Grower  Claims (g)  Rounded down (g)  Fraction lost
    Ana          20000             20000              0
    Bo           20000             20000              0
    Cy           20000             20000              0

    Total        60000             60000

    3. Every share came out whole, so nothing is left over.

    4. Each grower's share is:

    Grower  Share (g)
    Ana         20000
    Bo          20000
    Cy          20000

    Total       60000

    5. The mill's toll, rounded down, and the oil already taken come off each share.
       A litre of oil counts as 916 g.

    Grower  Share (g)  Toll (%)  Toll (g)  Taken (g)  Due (g)
    Ana         20000         5      1000      24858    -5858
    Bo          20000         5      1000          0    19000
    Cy          20000         5      1000          0    19000

    Total       60000                3000      24858    32142

    6. The 35142 g left in the tank doesn't cover what the growers are due.
       A grower's exact part is 35142 g x their due / 38000, rounded as in 2 and 3.

    Grower  Due (g)  Rounded down (g)  Fraction lost  Leftover (g)
    Bo        19000             17571              0             0
    Cy        19000             17571              0             0

    Total     38000             35142                            0

    7. Pour from the tank:

    Grower    Pour (g)  Still owed (g)  Owes back (g)
    Ana              0               0           5858
    Bo           17571            1429              0
    Cy           17571            1429              0

    The mill         0            3000              0
    Total        35142            5858           5858

    """
  expect_run(file, CommandResult { exit_code: 0, stdout })
}

test "the whole tank can be taken in litres" with scenarios {
  file = """
    tank, 45.8 kg
    Ana, 125 kg, 20%
    Bo, 125 kg, 20%
    Ana, took, 25 L
    Bo, took, 25 L
    """
  stdout = """
    Oil in the tank: 45800 g

    1. Each delivery claims its weight times its tested oil content.

    Grower  Fruit (kg)  Oil (%)  Claim (g)
    Ana            125       20      25000
    Bo             125       20      25000

    Total          250               50000

    2. A grower's exact share is 45800 g x their claims / 50000.

    Grower  Claims (g)  Rounded down (g)  Fraction lost
    Ana          25000             22900              0
    Bo           25000             22900              0

    Total        50000             45800

    3. Every share came out whole, so nothing is left over.

    4. Each grower's share is:

    Grower  Share (g)
    Ana         22900
    Bo          22900

    Total       45800

    5. The mill's toll, rounded down, and the oil already taken come off each share.
       A litre of oil counts as 916 g.

    Grower  Share (g)  Toll (%)  Toll (g)  Taken (g)  Due (g)
    Ana         22900         0         0      22900        0
    Bo          22900         0         0      22900        0

    Total       45800                   0      45800        0

    6. The 0 g left in the tank covers what the growers are due.

    7. Pour from the tank:

    Grower    Pour (g)  Still owed (g)  Owes back (g)
    Ana              0               0              0
    Bo               0               0              0

    The mill         0               0              0
    Total            0               0              0

    """
  expect_run(file, CommandResult { exit_code: 0, stdout })
}

test "volumes that weigh a gram more than the tank are refused" with scenarios {
  file = """
    tank, 45799 g
    Ana, 125 kg, 20%
    Bo, 125 kg, 20%
    Ana, took, 25 L
    Bo, took, 25 L
    """
  problem = "the oil taken adds up to 45800 g, more than the tank's 45799 g"
  expect_run(file, refusal([problem]))
}

test "a volume that may have a point between thousands is refused" with scenarios {
  file = """
    tank, 45.8 kg
    Ana, 125 kg, 20%
    Bo, 125 kg, 20%
    Ana, took, 1.250 L
    """
  problem = `line 4: the volume "1.250 L" can be read in two ways: write 1250 L or 1250 ml`
  expect_run(file, refusal([problem]))
}

test "a volume in ml has no decimals" with scenarios {
  file = """
    tank, 45.8 kg
    Ana, 125 kg, 20%
    Bo, 125 kg, 20%
    Ana, took, 5 L
    Bo, took, 750.5 ml
    """
  problem = `line 5: can't read the weight or volume "750.5 ml": `
    + "write it to the gram or millilitre, as in 4.58 kg, 4580 g, 5 L or 750 ml"
  expect_run(file, refusal([problem]))
}

test "the tank can't be a volume" with scenarios {
  file = """
    Ana, 125 kg, 20%
    Bo, 125 kg, 20%
    tank, 50 L
    Ana, took, 5 L
    """
  problem = `line 3: can't read the weight "50 L": write it to the gram, as in 412.5 kg or 412500 g`
  expect_run(file, refusal([problem]))
}

test "two tins of 125 ml count as much as one of 250 ml" with scenarios {
  file = """
    tank, 40 kg
    Ana, took, 125 ml
    Ana, 100 kg, 20%
    Bo, 100 kg, 20%
    Ana, took, 125 ml
    Bo, took, 250 ml
    """
  stdout = """
    Oil in the tank: 40000 g

    1. Each delivery claims its weight times its tested oil content.

    Grower  Fruit (kg)  Oil (%)  Claim (g)
    Ana            100       20      20000
    Bo             100       20      20000

    Total          200               40000

    2. A grower's exact share is 40000 g x their claims / 40000.

    Grower  Claims (g)  Rounded down (g)  Fraction lost
    Ana          20000             20000              0
    Bo           20000             20000              0

    Total        40000             40000

    3. Every share came out whole, so nothing is left over.

    4. Each grower's share is:

    Grower  Share (g)
    Ana         20000
    Bo          20000

    Total       40000

    5. The mill's toll, rounded down, and the oil already taken come off each share.
       A litre of oil counts as 916 g.

    Grower  Share (g)  Toll (%)  Toll (g)  Taken (g)  Due (g)
    Ana         20000         0         0        229    19771
    Bo          20000         0         0        229    19771

    Total       40000                   0        458    39542

    6. The 39542 g left in the tank covers what the growers are due.

    7. Pour from the tank:

    Grower    Pour (g)  Still owed (g)  Owes back (g)
    Ana          19771               0              0
    Bo           19771               0              0

    The mill         0               0              0
    Total        39542               0              0

    """
  expect_run(file, CommandResult { exit_code: 0, stdout })
}

test "growers can be called Mill Toll and The mill" with scenarios {
  file = """
    tank, 90 kg
    mill toll, 10%
    Mill Toll, 300 kg, 20%
    The mill, 250 kg, 16%
    MILL TOLL, toll, 2.5%
    mill toll, took, 4 kg
    """
  stdout = """
    Oil in the tank: 90000 g

    1. Each delivery claims its weight times its tested oil content.

    Grower     Fruit (kg)  Oil (%)  Claim (g)
    Mill Toll         300       20      60000
    The mill          250       16      40000

    Total             550              100000

    2. A grower's exact share is 90000 g x their claims / 100000.

    Grower     Claims (g)  Rounded down (g)  Fraction lost
    Mill Toll       60000             54000              0
    The mill        40000             36000              0

    Total          100000             90000

    3. Every share came out whole, so nothing is left over.

    4. Each grower's share is:

    Grower     Share (g)
    Mill Toll      54000
    The mill       36000

    Total          90000

    5. The mill's toll, rounded down, and the oil already taken come off each share.

    Grower     Share (g)  Toll (%)  Toll (g)  Taken (g)  Due (g)
    Mill Toll      54000       2.5      1350       4000    48650
    The mill       36000      10.0      3600          0    32400

    Total          90000                4950       4000    81050

    6. The 86000 g left in the tank covers what the growers are due.

    7. Pour from the tank:

    Grower     Pour (g)  Still owed (g)  Owes back (g)
    Mill Toll     48650               0              0
    The mill      32400               0              0

    The mill       4950               0              0
    Total         86000               0              0

    """
  expect_run(file, CommandResult { exit_code: 0, stdout })
}

test "a taking is reported too if its grower's only delivery can't be split into cells"
    with scenarios {
  file = """
    tank, 90 kg
    Ana, "250 kg, 18%
    Bo, 250 kg, 18%
    Ana, took, 5 L
    """
  expect_run(file, refusal([
    "line 2: a quote is out of place: put quotes around a whole name, or none",
    "line 4: this name has no delivery, so check its spelling",
  ]))
}

test "a rate needs its percent sign" with scenarios {
  file = """
    tank, 90 kg
    Ana, 250 kg, 18%
    mill toll, 0.1
    """
  problem = `line 3: can't read the rate "0.1": write it as in 12.5%, with up to 4 decimals`
  expect_run(file, refusal([problem]))
}
