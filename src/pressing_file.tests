import ./drawn_files { File, SettledFile }
import ./pressing_line { explain }

const unusual_breaks: List<Text> = ["\u{b}", "\u{c}", "\u{85}", "\u{2028}", "\u{2029}"]

fn problems_in(text: Str) -> List<Text> {
  _ = parse(text) catch e { return e.problems }
  []
}

const maria = Delivery { grower: "maria", spelling: "Maria", fruit: 412_500, oil: 182_000 }

test "a file has a tank and deliveries, in any order" {
  text = each(
    "tank, 70 kg\nMaria, 412.5 kg, 18.2%\n",
    "Maria, 412.5 kg, 18.2%\n\n# Luca's \"late\n#\nTank, 70000 g",
    "\u{feff}tank,70 kg,\r\n,,\r\n\"Maria\",412.5 kg,18.2%\r\n",
    "tank, 70 kg\n# An old Mac's line ending\rMaria, 412.5 kg, 18.2%",
  )
  expect parse(text)
    == Pressing { tank: 70_000, deliveries: [maria], terms: [], doubtful_lines: [] }
}

test "a comment with a quote inside it can still read like a delivery, as a name may have one" {
  text = "Maria, 412.5 kg, 18.2%\n\n# Luca's \"late, 5 kg, 9%\n#\nTank, 70000 g"
  doubtful_lines = [DoubtfulLine { line_number: 3, doubt: :delivery_in_comment }]
  expect parse(text) == Pressing { tank: 70_000, deliveries: [maria], terms: [], doubtful_lines }
}

test "a name in quotes may have a comma" {
  expect parse("tank, 1 g\n \"Rossi, M.\" , 1 kg, 2%").deliveries[0].spelling == "Rossi, M."
}

test "a name may have quotes inside it" {
  expect parse("tank, 1 g\nPodere \"Il Poggio\", 1 kg, 2%").deliveries[0].spelling
    == "Podere \"Il Poggio\""
}

test "a line without commas is told to use them" {
  line = each("Ana;5 kg;9%", "Ana\t5 kg\t9%", "Ana 5 kg 9%", "tank")
  expect problems_in("tank, 1 g\n{line}") == ["line 2: {explain(:no_commas)}"]
}

test "every bad line is reported, by its number" {
  text = "tank, 1 kg\r\nAna, 5 kg\r\n\r\nBo, 5 kg, 182%\r\nCy, 5 kg, 9%\r\n, 5 kg, 9%\r\nDi,, 9%"
  expect problems_in(text) == [
    "line 2: the test result is missing",
    "line 4: the test result \"182%\" is impossible: it must be from 0% to 100%",
    "line 6: the grower's name is missing",
    "line 7: the weight is missing",
  ]
}

test "there's exactly one tank" {
  expect problems_in("") == ["the tank is missing: add a line such as: tank, 184.35 kg"]
  expect problems_in("tank,") == ["line 1: the weight is missing"]
  expect problems_in("tank, 1 g\ntank, 1 g") == ["line 2: the tank was already given on line 1"]
  expect problems_in("tank, 184,35 kg") == ["line 1: {explain(:extra_tank_cells)}"]
}

test "a grower called Tank is refused, and isn't taken for the tank" {
  expect problems_in("Tank, 5 kg, 9%") == ["line 1: {explain(:extra_tank_cells)}"]
  expect problems_in("tank, 1 g\nTank, 5 kg, 9%")
    == ["line 2: the tank was already given on line 1"]
}

test "the mill's toll is matched as a name is" {
  line = each("mill toll, 12.5%", "MILL \t Toll,12.5 %,,", "\"Mill\u{200b}\u{a0}toll\", 12.5%")
  expect parse("{line}\ntank, 1 g").terms == [Term.mill_toll(125_000)]
  expect problems_in("milltoll, 12.5%\ntank, 1 g")[0].starts_with("line 1: can't read the weight")
}

test "the mill's toll takes one rate, and is given once" {
  text = "mill toll, 9%\ntank, 1 g\nMill Toll, 9%"
  expect problems_in(text) == ["line 3: this toll was already given on line 1"]
  expect problems_in("mill toll,\ntank, 1 g\nmill toll, 9%")
    == ["line 1: the toll's rate is missing", "line 3: this toll was already given on line 1"]
  expect problems_in("tank, 1 g\nmill toll, 5 kg")
    == [`line 2: can't read the rate "5 kg": write it as in 12.5%, with up to 4 decimals`]
  expect problems_in("tank, 1 g\nmill toll, {each("12,5%", "10%, 5%", ", 5%")}")
    == ["line 2: {explain(:extra_mill_toll_cells)}"]
}

test "a grower called Mill Toll can still deliver" {
  read = parse("tank, 1 g\nMill Toll, 5 KG, 9%\nmill toll, 10%")
  expect read.deliveries.map(each => each.spelling) == ["Mill Toll"] and read.terms.size == 1
  expect problems_in("tank, 1 g\nMill Toll, 5 kg, 109%\nmill toll, 10%")
    == [`line 2: the test result "109%" is impossible: it must be from 0% to 100%`]
}

test "a grower's toll and takings are matched as names are, and may come before the delivery" {
  text = "ANA , TOOK, 5 g\nana, \u{200b}Toll , 0%,,\ntank, 1 g\nAna, 1 kg, 9%\nAna,\"took\",5 g"
  expect parse(text).terms
    == [Term.taking("ana", :weight(5)), Term.toll("ana", 0), Term.taking("ana", :weight(5))]
}

test "a grower can be called Toll, Took or Mill Toll" {
  name = each("toll", "took", "mill toll")
  read = parse("tank, 1 g\n{name}, 5 kg, 9%\n{name}, toll, 3%\n{name}, took, 1 g\nmill toll, 4%")
  expect read.deliveries.map(each => each.grower) == [name]
  expect read.terms
    == [Term.toll(name, 30_000), Term.taking(name, :weight(1)), Term.mill_toll(40_000)]
}

test "every bad toll or taking is reported with the other mistakes" {
  text = """
    Ana, toll
    Bo, toll, 101%
    Cy, toll, 7,5%
    Ana, took,
    Ana, took, 5%
    Ana, took, 1.250 kg
    Ana, took, 4,58 kg
    Ana, 5 kg, 9%
    ANA, toll, 5%
    Anna, took, 1 g
    Anna, toll, 5%
    Di, 5 kg
    """
  expect problems_in(text) == [
    "line 1: the toll's rate is missing",
    `line 2: the rate "101%" is impossible: it must be from 0% to 100%`,
    "line 3: {explain(:extra_toll_cells)}",
    "line 4: the weight is missing",
    `line 5: can't read the weight or volume "5%": `
      + "write it to the gram or millilitre, as in 4.58 kg, 4580 g, 5 L or 750 ml",
    `line 6: the weight "1.250 kg" can be read in two ways: write 1250 kg or 1250 g`,
    "line 7: {explain(:extra_taking_cells)}",
    "line 9: this toll was already given on line 1",
    "line 10: this name has no delivery, so check its spelling",
    "line 11: this name has no delivery, so check its spelling",
    "line 12: the test result is missing",
    "the tank is missing: add a line such as: tank, 184.35 kg",
  ]
}

test "every bad volume is reported, by its number" {
  text = """
    tank, 90 kg
    Ana, 500 kg, 19%
    Ana, took, 750.5 ml
    Ana, took, 5 L
    Ana, took, 1.250 L
    Ana, took, -1 ml
    Ana, took, 2,5 L
    Anna, took, 5 L
    """
  expect problems_in(text) == [
    `line 3: can't read the weight or volume "750.5 ml": `
      + "write it to the gram or millilitre, as in 4.58 kg, 4580 g, 5 L or 750 ml",
    `line 5: the volume "1.250 L" can be read in two ways: write 1250 L or 1250 ml`,
    `line 6: the volume "-1 ml" is impossible: it must be from 0 to 9000000000 L`,
    "line 7: {explain(:extra_taking_cells)}",
    "line 8: this name has no delivery, so check its spelling",
  ]
}

test "the tank and the fruit can't be volumes" {
  volume = each("50 L", "750 ml", "1.250 L")
  problem = "can't read the weight \"{volume}\": write it to the gram, as in 412.5 kg or 412500 g"
  expect problems_in("tank, {volume}\nAna, {volume}, 9%")
    == ["line 1: {problem}", "line 2: {problem}"]
}

test "a comment with a volume in it is skipped without a warning" {
  read = parse("tank, 1 g\n# Ana, took, 5 L\n# Ana, 5 L, 9%")
  expect read.terms.is_empty() and read.doubtful_lines.is_empty()
}

test "a bad delivery isn't reported again at its grower's taking, but a struck-out one is" {
  expect problems_in("tank, 1 g\nAna, 5 kg\nAna, took, 1 g")
    == ["line 2: the test result is missing"]
  expect problems_in("tank, 1 g\n# Ana, 5 kg, 9%\nAna, took, 1 g")
    == ["line 3: this name has no delivery, so check its spelling"]
}

test "a toll or a taking that's struck out is skipped without a warning" {
  read = parse("tank, 1 g\nAna, 5 kg, 9%\n# mill toll, 9%\n# Ana, toll, 9%\n# Ana, took, 1 g")
  expect read.terms.is_empty() and read.doubtful_lines.is_empty()
}

test "a decimal comma is never misread" {
  expect problems_in("tank, 1 g\nAna, 412,5 kg, 18%")
    == ["line 2: {explain(:extra_delivery_cells)}"]
  expect problems_in("tank, 1 g\nAna, 412 kg, 18,5%")
    == ["line 2: {explain(:extra_delivery_cells)}"]
}

test "member #12 isn't dropped as a comment" {
  expect problems_in("tank, 1 g\n#12, 5 kg, 9%") == ["line 2: {explain(:hash_before_name)}"]
}

test "a comment doesn't swallow a delivery that an editor shows on the next line" {
  line_break = each(unusual_breaks)
  expect problems_in("tank, 1 g\n# Monday{line_break}Ana, 5 kg, 9%")
    == ["line 2: {explain(:break_in_line)}"]

  // At either end of the comment, it hides nothing.
  expect problems_in("tank, 1 g\n{line_break}# Monday{line_break}") == []
}

test "a name doesn't swallow what an editor shows on the line above it" {
  line_break = each(unusual_breaks)
  expect problems_in("tank, 1 g\nMonday{line_break}Ana, 5 kg, 9%")
    == ["line 2: {explain(:break_in_line)}"]
}

test "an open quote doesn't swallow the next line" {
  expect problems_in("\"Ana, 5 kg, 9%\ntank, 1 g") == ["line 1: {explain(:bad_quotes)}"]
}

test "a damaged file is read or refused, and never panics" (position: u8, new_char: Char?) {
  var chars = "# Monday\ntank, 184.35 kg\n\"Rossi, M.\", 412500 g, 18.2%\n".char_list()
  at = Int(position) % chars.size
  if new_char is some(c) { chars[at] = c } else { chars.truncate(at) }
  _ = problems_in(chars.map(c => "{c}").join(""))
}

test "every delivery is read as it was meant, however the file is written" (file: File) {
  deliveries = file.loads().map(load => Delivery {
    grower: load.grower.key,
    spelling: load.spelling(),
    fruit: Int(load.grams),
    oil: load.oil,
  })

  read = parse(file.text())
  expect read.tank == file.tank and read.deliveries == deliveries
}

test "every toll and taking is read as it was meant, however it's written" (drawn: SettledFile) {
  terms = drawn.terms().map(term => match term {
    :mill_toll(toll) => Term.mill_toll(toll.rate)
    :toll(grower, toll) => Term.toll(grower.key, toll.rate)
    :taking(grower, grams, :grams, _) => Term.taking(grower.key, :weight(grams))
    :taking(grower, millilitres, :millilitres, _) => Term.taking(grower.key, :volume(millilitres))
  })

  expect parse(drawn.file.text_with(drawn.terms()))
    == Pressing { ..parse(drawn.file.text()), terms }
}

type UnusualBreak = Int where 0 <= it < 5

test "a file that's accepted means the same to an editor that breaks more lines" (
  file: File,
  position: u16,
  kind: UnusualBreak,
) {
  chars = file.text().char_list().map(c => "{c}")
  at = Int(position) % (chars.size + 1)
  (before, after) = (chars[..at].join(""), chars[at..].join(""))
  read = parse("{before}{unusual_breaks[kind]}{after}") catch _ { return }

  as_shown = "{before}\n{after}"
  expect problems_in(as_shown) == []
  shown = parse(as_shown)
  expect shown.tank == read.tank and shown.deliveries == read.deliveries
  expect shown.doubtful_lines.map(line => line.doubt) == read.doubtful_lines.map(line => line.doubt)
}
