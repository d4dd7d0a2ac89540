// Examples that run the real main on a simulated machine. The owner's own are in the *_cases.tests
// files, and drawn_runs.tests does the same with drawn files.
import server/scenarios { CommandResult, run_command, start_command, write_file }
import ./runs {
  far_tank, heavy_tank, no_oil_found, refusal, row_of_totals, run_on, shares_in, skipped_delivery,
  unlikely_test, with_tool,
}

const small_pressing = "tank, 900 g\nAna, 5 kg, 10%\nBo, 5 kg, 20%\n"

test "a file is divided" with scenarios {
  with_tool(() => {
    write_file("pressing.txt", small_pressing)
    result = run_command("pressing.txt")
    expect result.exit_code == 0 and result.stderr == ""
    expect shares_in(result) == ["Ana 300", "Bo 600", "Total 900"]
  })
}

test "a tie goes to the earlier name, whatever its capitals or its place in the file"
    with scenarios {
  with_tool(() => {
    expect shares_in(run_on("tank, 2 g\nCy, 1 kg, 9%\nbo, 1 kg, 9%\nÁgata, 1 kg, 9%"))
      == ["Ágata 1", "bo 1", "Cy 0", "Total 2"]
  })
}

test "identical lines both count, and a grower who claims nothing is listed" with scenarios {
  with_tool(() => {
    expect shares_in(run_on("tank, 9 g\nAna, 1 kg, 9%\nAna, 1 kg, 9%\nBo, 1 kg, 9%\nCy, 1 kg, 0%"))
      == ["Ana 6", "Bo 3", "Cy 0", "Total 9"]
  })
}

test "a file that was saved with a byte order mark can be shuffled" with scenarios {
  lines = "tank, 3 g\nAna, 1 kg, 9%"
  with_tool(() => {
    expect shares_in(run_on("\u{feff}# Monday\n{lines}")) == ["Ana 3", "Total 3"]
    expect shares_in(run_on("{lines}\n\u{feff}# Monday")) == ["Ana 3", "Total 3"]
  })
}

test "an invisible mark before a quoted name doesn't make a new grower" with scenarios {
  with_tool(() => {
    file = "tank, 1 g\nAna, 3 kg, 9%\nBo, 2 kg, 9%\n\u{200e}\"Bo\", 2 kg, 9%"
    expect shares_in(run_on(file)) == ["Ana 0", "Bo 1", "Total 1"]
  })
}

test "if anything is wrong with the file, nobody gets a share" with scenarios {
  with_tool(() => {
    expect run_on("tank, 9 g\nAna, 5 kg, 9%\nBo, 5 kg\nCy, 5 kg, -2%") == refusal([
      "line 3: the test result is missing",
      "line 4: the test result \"-2%\" is impossible: it must be from 0% to 100%",
    ])
    expect run_on("tank, 9 g\nAna, 5 kg, 0%") == refusal([no_oil_found])
    expect run_on("tank, 9 g\nAna, 9000000000 kg, 9%\nBo, 1 g, 9%")
      == refusal(["the fruit adds up to more than 9000000000 kg"])

    write_file("latin1.txt", concat(["tank, 9 g\nJos", [0xe9], ", 5 kg, 9%"]))
    expect run_command("latin1.txt")
      == refusal(["the file isn't UTF-8 text: save it again as UTF-8"])
  })
}

test "a weight that may have a point between thousands is refused" with scenarios {
  with_tool(() => {
    expect run_on("tank, 360 kg\nAna, 1.250 kg, 18%\nBo, 750 kg, 18%\n")
      == refusal([`line 2: the weight "1.250 kg" can be read in two ways: write 1250 kg or 1250 g`])
    expect run_on("Ana, 4000 kg, 18%\nBo, 2000 kg, 18%\ntank, +1.200KG\n")
      == refusal([`line 3: the weight "+1.200KG" can be read in two ways: write 1200 kg or 1200 g`])
  })
}

test "any other weight with a point is divided" with scenarios {
  file = """
    tank, 12.500 kg
    Ana, 0.750 kg, 20%
    Ana, 1.25 kg, 20%
    Bo, 1255 g, 20%
    Cy, 62.125 kg, 20%
    """
  with_tool(() => {
    result = run_on(file)
    expect result.exit_code == 0 and result.stderr == ""
    expect shares_in(result) == ["Ana 382", "Bo 240", "Cy 11878", "Total 12500"]
  })
}

test "more oil than fruit is divided, with a warning" with scenarios {
  with_tool(() => {
    expect run_on("tank, 5 g\nAna, 5 g, 9%").stderr == far_tank
    result = run_on("tank, 6 g\nAna, 5 g, 9%")
    expect result.exit_code == 0 and result.stderr == heavy_tank
    expect shares_in(result) == ["Ana 6", "Total 6"]
  })
}

test "a tank that's far from the claims gets one warning, whatever was taken" with scenarios {
  (tank, warning) = each(
    ("0 g", far_tank),
    ("90 g", far_tank),
    ("9 kg", far_tank),
    ("45 kg", ""),
    ("135 kg", ""),
    ("490 kg", far_tank),
    ("500 kg", far_tank),
    ("500001 g", heavy_tank),
  )
  taking = each("", "Ana, took, {tank}")
  with_tool(() => {
    result = run_on("tank, {tank}\nAna, 250 kg, 18%\nBo, 250 kg, 18%\n{taking}")
    expect result.exit_code == 0 and result.stderr == warning
  })
}

test "the tank is compared with the claims exactly, however small or large" with scenarios {
  (tank, delivery, is_far) = each(
    ("1 g", "10 g, 20%", false),
    ("1 g", "10 g, 20.0001%", true),
    ("3 g", "10 g, 20%", false),
    ("3 g", "10 g, 19.9999%", true),
    ("4500000000000 g", "9000000000 kg, 100%", false),
    ("4499999999999 g", "9000000000 kg, 100%", true),
    ("8100000000000 g", "9000000000 kg, 60%", false),
    ("8100000000001 g", "9000000000 kg, 60%", true),
  )
  with_tool(() => {
    result = run_on("tank, {tank}\nAna, {delivery}")
    expect result.exit_code == 0 and result.stderr.ends_with(far_tank) == is_far
  })
}

test "an unlikely test result is divided, with a warning" with scenarios {
  with_tool(() => {
    swapped = run_on("tank, 100 kg\nAna, 250 kg, 81%\nBo, 250 kg, 18%\n")
    expect swapped.exit_code == 0 and swapped.stderr == unlikely_test(2, "81") + far_tank
    expect shares_in(swapped) == ["Ana 81818", "Bo 18182", "Total 100000"]

    fraction = run_on("tank, 100 kg\nAna, 250 kg, 0.18%\nBo, 250 kg, 18%\n")
    expect fraction.exit_code == 0 and fraction.stderr == unlikely_test(2, "0.18") + far_tank
    expect shares_in(fraction) == ["Ana 990", "Bo 99010", "Total 100000"]
  })
}

test "exactly 5% or 40% gets no warning, and anything beyond does" with scenarios {
  (beyond, about_tank) = each(("4.9999", ""), ("40.0001", far_tank), ("0", ""), ("100", far_tank))
  with_tool(() => {
    result = run_on("tank, 40 kg\nAna, 100 kg, 5%\nBo, 100 kg, 40%\nCy, 100 kg, {beyond}%\n")
    expect result.exit_code == 0 and result.stderr == unlikely_test(4, beyond) + about_tank
    if beyond == "4.9999" {
      expect shares_in(result) == ["Ana 4000", "Bo 32000", "Cy 4000", "Total 40000"]
    }
  })
}

test "only a delivery's whole name reads like a row of totals" with scenarios {
  name = each("Total Farm", "Sumner", "Sub total", "Grandtotal", "Total:", "Totàl", "Sums")
  lines = "Sum, 1 kg, 9%\nSum, toll, 1%\nSum, took, 1 g\n# Sum, 1 kg, 9%\ntank, 180 g"
  with_tool(() => {
    expect run_on("{lines}\n{name}, 1 kg, 9%").stderr == row_of_totals(1) + skipped_delivery(4)
  })
}

test "a comment that reads like a delivery is skipped, with a warning" with scenarios {
  with_tool(() => {
    result = run_on("tank, 90 kg\n# 12, 250 kg, 18%\nBo, 250 kg, 18%\n")
    expect result.exit_code == 0 and result.stderr == skipped_delivery(2) + far_tank
    expect shares_in(result) == ["Bo 90000", "Total 90000"]
  })
}

test "a spreadsheet's comments are skipped" with scenarios {
  comments = "\"# Monday, first pressing\",,\r\n#,,\r\n"
  with_tool(() => {
    result = run_on("{comments}tank,90 kg,\r\nAna,300 kg,20%\r\nBo,250 kg,16%\r\n")
    expect result.exit_code == 0 and result.stderr == ""
    expect shares_in(result) == ["Ana 54000", "Bo 36000", "Total 90000"]
  })
}

test "a spreadsheet's comment gets a warning if its cell reads like a delivery" with scenarios {
  row = each(`"# 12, 250 kg, 18%",,`, `"# ""Rossi, M."", 250 kg, 18%"`, "# 12,250 kg,18%,,")
  with_tool(() => {
    result = run_on("tank,90 kg,\n{row}\nBo,250 kg,18%\n")
    expect result.exit_code == 0 and result.stderr == skipped_delivery(2) + far_tank
    expect shares_in(result) == ["Bo 90000", "Total 90000"]
  })
}

test "a spreadsheet's row isn't a comment if it has other cells, or no space after its #"
    with scenarios {
  row = each(`"# 12",250 kg,18%`, "#12,250 kg,18%", `"# 12",,18%`, "#,250 kg,", `"#12",,`)
  with_tool(() => {
    expect run_on("tank,90 kg,\n{row}\nBo,250 kg,18%\n")
      == refusal(["line 2: a comment needs a space after its #, and a name can't begin with #"])
  })
}

test "any rate brings the settlement with it, and is never warned of" with scenarios {
  (rate, for_mill) = each(("0", 0), ("1", 9), ("100", 900))
  with_tool(() => {
    result = run_on("tank, 900 g\nAna, 5 kg, 10%\nmill toll, {rate}%")
    expect result.exit_code == 0 and result.stderr == far_tank
    expect result.stdout.lines()
      .any(line => { line.words().list().join(" ") == "The mill {for_mill} 0 0" })
  })
}

test "two tins of 125 ml are settled as one of 250 ml" with scenarios {
  file = "tank, 229 g\nAna, 1 kg, 20%\nBo, 1 kg, 20%\n"
  with_tool(() => {
    whole = run_on("{file}Ana, took, 250 ml")
    expect whole.exit_code == 0 and whole.stdout.contains("6. The 0 g left in the tank")
    expect run_on("{file}Ana, took, 125 ml\nAna, took, 125 ml") == whole
  })
}

test "a volume of nothing adds only the line about litres" with scenarios {
  file = "tank, 900 g\nAna, 5 kg, 10%\nAna, took, "
  with_tool(() => {
    weighed = run_on("{file}0 kg").stdout
    expect not weighed.contains("litre")
    expect run_on("{file}0 L").stdout == weighed.replace(
      "off each share.\n",
      "off each share.\n   A litre of oil counts as 916 g.\n",
    )
  })
}

test "a missing file or a wrong command line exits with 2" with scenarios {
  with_tool(() => {
    expect run_command("x")
      == CommandResult { exit_code: 2, stderr: "oilshare: \"x\": no such file or folder\n" }
    expect run_command("").exit_code == 2
    expect run_command("--help").stdout.contains("tank, 184.35 kg")
  })
}

test "the help shows the lines for tolls and takings" with scenarios {
  line = each(
    "mill toll, 10%",
    "Luca Bianchi, toll, 0%",
    "Maria Rossi, took, 4.58 kg",
    "Luca Bianchi, took, 5 L",
  )
  with_tool(() => { expect run_command("--help").stdout.contains(line) })
}

test "the help says what the tank's line is, after its examples of takings" with scenarios {
  with_tool(() => {
    help = run_command("--help").stdout
    (_, some(rest)) = help.cut_text("took, 5 L\n") else panic("the help has no taking")
    expect rest.contains("The tank's line is all the oil, including any that was already taken.")
  })
}

test "a statement that can't be written exits with 3" with scenarios {
  with_tool(() => {
    write_file("pressing.txt", small_pressing)
    process = start_command("pressing.txt")
    process.close_output()
    expect process.wait_for_exit(1m) == 3
  })
}

test "a statement that can't be written isn't followed by warnings" with scenarios {
  with_tool(() => {
    write_file("unlikely.txt", "tank, 6 g\nAna, 5 g, 81%")
    process = start_command("unlikely.txt")
    process.close_output()
    expect process.wait_for_exit(1m) == 3 and not process.stderr().contains("warning")
  })
}
