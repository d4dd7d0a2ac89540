import ./pressing_file

fn statement_for(text: Str) -> Text {
  file = pressing_file.parse(text)
  write(file.tank, file.deliveries, pressing.divide(file.tank, file.deliveries))
}

test "the statement shows each step" {
  file = """
    tank, 184.35 kg
    Maria Rossi, 412.5 kg, 18.2%
    Luca Bianchi, 300 kg, 21%
    Álvaro Díaz, 255.2 kg, 16.75%
    maria rossi, 120 kg, 19.5%
    """
  expect statement_for(file) == """
    Oil in the tank: 184350 g

    1. Each delivery claims its weight times its tested oil content.

    Grower        Fruit (kg)  Oil (%)  Claim (g)
    Álvaro Díaz        255.2    16.75      42746
    Luca Bianchi       300.0    21.00      63000
    Maria Rossi        120.0    19.50      23400
    Maria Rossi        412.5    18.20      75075

    Total             1087.7              204221

    2. A grower's exact share is 184350 g x their claims / 204221.

    Grower        Claims (g)  Rounded down (g)  Fraction lost
    Álvaro Díaz        42746             38586  153594/204221
    Luca Bianchi       63000             56870    1730/204221
    Maria Rossi        98475             88893   48897/204221

    Total             204221            184349

    3. That leaves 1 g. The largest fractions lost get one gram apiece.

    Grower        Fraction lost  About  Leftover (g)
    Álvaro Díaz   153594/204221  0.752             1
    Maria Rossi    48897/204221  0.239             0
    Luca Bianchi    1730/204221  0.008             0

    Total                                          1

    4. Each grower takes home:

    Grower        Share (g)
    Álvaro Díaz       38587
    Luca Bianchi      56870
    Maria Rossi       88893

    Total            184350

    """
}

test "a tie is mentioned only if it decided a gram" {
  growers = "A, 1 kg, 10%\nB, 1 kg, 10%\nC, 3 kg, 10%"
  expect statement_for("tank, 2 g\n{growers}").contains("exact tie")      // 0.4, 0.4 and 1.2
  expect not statement_for("tank, 1 g\n{growers}").contains("exact tie")  // 0.2, 0.2 and 0.6
  expect statement_for("tank, 5 g\n{growers}").contains("nothing is left over")
}

test "the smallest claim is shown in full" {
  expect statement_for("tank, 1 g\nA, 1 g, 0.0001%")
    .contains("A            0.001   0.0001   0.000001")
}
