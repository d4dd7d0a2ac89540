// Runs the real main on drawn files, and compares each run with a plain model or with another run.
import random
import server/scenarios { CommandResult }
import ./drawn_files { BadLine, Content, File, Grower, Load, SettledFile, Style, Term, Thousands }
import ./models { model_shares, model_taken, model_warnings }
import ./runs { no_oil_found, refusal, row_of_totals, run_on, shares_in, unlikely_test, with_tool }

// A warning moves with its line, so this drops the line numbers and sorts what's left.
fn ignoring_line_order(result: CommandResult) -> CommandResult {
  messages = result.stderr.lines().map(message => {
    numbered = message.strip_prefix("oilshare: warning: line ") else return "{message}"
    "{numbered.cut(':').1 else panic("a colon follows the line's number")}"
  })

  CommandResult { ..result, stderr: messages.sorted().join("\n") }
}

// Returns all of the statement from part 5 on.
fn settlement_in(result: CommandResult) -> Text { result.stdout.cut_text("\n5. ").1 else "" }

test "the printed shares match a plain model" (file: File) with scenarios {
  with_tool(() => {
    expect shares_in(run_on(file.text())) == model_shares(file.tank, file.loads())
  })
}

test "a file that's divided gets each of its warnings in order, and a refused one gets none" (
  file: File,
) with scenarios {
  with_tool(() => {
    result = run_on(file.text())
    if model_shares(file.tank, file.loads()).is_empty() {
      expect result == refusal([no_oil_found])
    } else {
      expect result.exit_code == 0 and result.stderr == model_warnings(file)
    }
  })
}

// A drawn tank is seldom near the claims, so this tries the grams around both limits.
test "a tank on either side of a limit gets the right warnings" (drawn: File) with scenarios {
  found = drawn.loads().sum(load => i128(load.grams) * load.oil)
  if found == 0 { return }  // Such a file is refused.
  with_tool(() => {
    for halves in [1, 3] {
      limit = Int(found * halves / 2_000_000)
      for tank in max(limit - 1, 0)..=limit + 1 {
        file = File { ..drawn, tank }
        expect run_on(file.text()).stderr == model_warnings(file)
      }
    }
  })
}

test "every name for totals gets one warning, however it's written" (style: Style) with scenarios {
  with_tool(() => {
    for name in ["Total", "Totals", "Totale", "Subtotal", "Grand total", "Sum"] {
      row = style.line([style.word(name), "1 kg", "81%"])
      result = run_on("Ana, 1 kg, 1%\n{row}\nBo, 1 kg, 2%\n{name}, 1 kg, 9%\ntank, 900 g")
      expect result.exit_code == 0
      expect result.stderr
        == unlikely_test(1, "1") + row_of_totals(2) + unlikely_test(3, "2") + row_of_totals(4)
    }
  })
}

test "a shuffled file gives the same statement" (file: File, seed: u64) with scenarios {
  var shuffled = file.lines(), rng = random.new(seed)
  rng.shuffle(edit shuffled)
  with_tool(() => {
    expect ignoring_line_order(run_on(file.joined(shuffled)))
      == ignoring_line_order(run_on(file.text()))
  })
}

test "a split delivery gives the same shares" (file: File, whole: Load, cut: u32, style: Style)
    with scenarios {
  piece = Load { ..whole, grams: u32(cut % (Int(whole.grams) + 1)) }
  rest = Load {
    ..whole,
    grams: whole.grams - piece.grams,
    style: Style { ..style, in_capitals: whole.style.in_capitals },
  }

  split = File { ..file, contents: [Content.load(piece)] + file.contents + [Content.load(rest)] }
  unsplit = File { ..file, contents: file.contents + [Content.load(whole)] }
  with_tool(() => {
    expect shares_in(run_on(split.text())) == shares_in(run_on(unsplit.text()))
  })
}

test "each bad line in a file is reported, and nobody gets a share" (
  file: File,
  first: BadLine,
  others: List<BadLine>,
) with scenarios {
  var lines = file.lines(), reports: List<Text> = List.filled(lines.size, "")
  for bad in [first] + others {
    at = Int(bad.position) % (lines.size + 1)
    lines.insert(at, bad.text())
    reports.insert(at, bad.report())
  }

  var expected = List<Text>()
  for at, report in reports {
    if not report.is_empty() { expected.push("oilshare: line {at + 1}: {report}") }
  }

  expected.push("oilshare: nothing was divided")
  with_tool(() => {
    result = run_on(file.joined(lines))
    expect result.exit_code == 1 and result.stdout == ""
    expect result.stderr.lines().size == expected.size
    for at, line in result.stderr.lines() { expect line.starts_with(expected[at]) }
  })
}

test "a tank with a point between thousands is never divided" (file: File, weight: Thousands)
    with scenarios {
  var lines = file.lines()
  at = Int(file.tank_position) % lines.size
  lines[at] = file.tank_style.line(["tank", weight.cell(file.tank_style)])
  with_tool(() => {
    expect run_on(file.joined(lines))
      == refusal(["line {at + 1}: {weight.report(file.tank_style)}"])
  })
}

test "tolls and takings leave parts 1 to 4 and the warnings as they were" (drawn: SettledFile)
    with scenarios {
  with_tool(() => {
    plain = run_on(drawn.file.text())
    settled = run_on(drawn.file.text_with(drawn.terms()))
    expect settled.exit_code == plain.exit_code and settled.stderr == plain.stderr
    if plain.exit_code == 0 and not drawn.terms().is_empty() {
      first_parts = plain.stdout.replace("4. Each grower takes home:", "4. Each grower's share is:")
      expect settled.stdout.starts_with("{first_parts}\n5. ")
    } else {
      expect settled.stdout == plain.stdout
    }
  })
}

test "what's poured and taken is the whole tank, and what's still owed is owed back" (
  drawn: SettledFile,
) with scenarios {
  taken = Grower.all.sum(grower => model_taken(grower, drawn.terms()))
  with_tool(() => {
    result = run_on(drawn.file.text_with(drawn.terms()))
    if drawn.terms().is_empty() or model_shares(drawn.file.tank, drawn.file.loads()).is_empty() {
      return
    }

    (_, some(last_table)) = result.stdout.cut_text("Owes back (g)\n") else panic("no part 7")
    var rows = last_table.lines().filter(line => not line.is_blank()).map(line => {
      line.words().list().last_items(3).map(cell => cell.to_int() else panic("it's not a number"))
    })

    total = rows.pop() else panic("part 7 has no total")
    for column in 0..3 { expect rows.sum(row => row[column]) == total[column] }
    expect total[0] + taken == drawn.file.tank and total[1] == total[2]
  })
}

test "a shuffled file gives the same settlement" (drawn: SettledFile, seed: u64) with scenarios {
  var shuffled = drawn.file.lines_with(drawn.terms()), rng = random.new(seed)
  rng.shuffle(edit shuffled)
  with_tool(() => {
    expect ignoring_line_order(run_on(drawn.file.joined(shuffled)))
      == ignoring_line_order(run_on(drawn.file.text_with(drawn.terms())))
  })
}

test "split deliveries and takings give the same settlement" (drawn: SettledFile, cut: u32)
    with scenarios {
  var contents = List<Content>(), terms = List<Term>()
  for content in drawn.file.contents {
    if content is :load(whole) {
      piece = u32(cut % (Int(whole.grams) + 1))
      contents.insert(0, :load(Load { ..whole, grams: piece }))
      contents.push(:load(Load { ..whole, grams: whole.grams - piece }))
    }
  }

  for term in drawn.terms() {
    if term is :taking(grower, amount, measure, style) {
      terms.insert(0, :taking(grower, cut % (amount + 1), measure, style))
      terms.push(:taking(grower, amount - cut % (amount + 1), measure, style))
    } else {
      terms.push(term)
    }
  }

  with_tool(() => {
    expect settlement_in(run_on(File { ..drawn.file, contents }.text_with(terms)))
      == settlement_in(run_on(drawn.file.text_with(drawn.terms())))
  })
}

test "a second toll or a name with no delivery is reported, however it's written" (
  drawn: SettledFile,
  style: Style,
) with scenarios {
  var terms = drawn.terms(), problems = List<Text>()
  above = drawn.file.lines().size
  for at, term in drawn.terms() {
    match term {
      :mill_toll(toll) => terms.push(:mill_toll(drawn_files.Toll { ..toll, style }))
      :toll(grower, toll) => terms.push(:toll(grower, drawn_files.Toll { ..toll, style }))
      :taking(_, _, _, _) => continue
    }

    problems.push("line {above + terms.size}: this toll was already given on line {above + at + 1}")
  }

  for grower in Grower.all {
    if drawn.file.loads().any(load => load.grower == grower) { continue }
    for term in [
      Term.taking(grower, 0, :grams, style),
      :taking(grower, 0, :millilitres, style),
      :toll(grower, drawn_files.Toll { rate: 0, style }),
    ] {
      terms.push(term)
      problems.push("line {above + terms.size}: this name has no delivery, so check its spelling")
    }
  }

  if problems.is_empty() { return }
  with_tool(() => {
    expect run_on(drawn.file.text_with(terms)) == refusal(problems.map(problem => problem[..]))
  })
}
