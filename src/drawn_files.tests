// Pressing files for generated tests, written in the many ways that an operator or a spreadsheet
// might write them. Each knows what it means, and none of this calls the program's code.

// An acute accent, as a name's key has it.
const acute = "\u{10ffff}\u{301}"

// These are in order of name. There are few, so that they often have several deliveries, and some
// are easy to mistake for each other or for another kind of line.
pub table Grower | usual: Str           | capitals: Str        | key: Str {
  alvaro         | "Alvaro Diaz"        | "ALVARO DIAZ"        | "alvaro diaz"
  accented       | "Álvaro Díaz"        | "ÁLVARO DÍAZ"        | "a{acute}lvaro di{acute}az"
  de_luca        | "De Luca"            | "DE LUCA"            | "de luca"
  deluca         | "DeLuca"             | "DELUCA"             | "deluca"
  plot_10        | "Plot # 10"          | "PLOT # 10"          | "plot # 10"
  plot_2         | "Plot # 2"           | "PLOT # 2"           | "plot # 2"
  poggio         | `Podere "Il Poggio"` | `PODERE "IL POGGIO"` | `podere "il poggio"`
  rossi          | "Rossi, M."          | "ROSSI, M."          | "rossi, m."
  tank_farm      | "Tank Farm"          | "TANK FARM"          | "tank farm"
  total          | "Total"              | "TOTAL"              | "total"
  nikos          | "Νικος"              | "ΝΙΚΟΣ"              | "νικοσ"
  odysseas       | "Οδυσσεας"           | "ΟΔΥΣΣΕΑΣ"           | "οδυσσεασ"
  olga           | "Όλγα"               | "ΌΛΓΑ"               | "ο{acute}λγα"
}

pub type Typing = plain | extra_spaces | no_break_spaces | invisible_marks | separate_accents
pub type Unit = g | kg | upper_kg

pub table Gap | text: Str {
  closed      | ""
  space       | " "
  wide        | " \t "
}

// What can't be seen at either end of a line, wherever that line is in the file.
pub table Margin  | text: Str {
  bare            | ""
  byte_order_mark | "\u{feff}"
  direction_mark  | "\u{200e}"
  mixed           | "\u{feff}\u{a0}\u{200b} "
}

pub data Margins { left: Margin, right: Margin }

fn Margins.around(self, line: Str) -> Text { "{@left.text}{line}{@right.text}" }

// How a line is written, which has no bearing on what it means.
pub data Style {
  in_capitals: Bool,
  typing: Typing,
  unit: Unit,
  drops_zeros: Bool,
  quotes_every_cell: Bool,
  around_cells: Gap,
  before_units: Gap,
  has_empty_cells: Bool,
  margins: Margins,
}

pub type PartsPerMillion = Int where 0 <= it <= 1_000_000
pub type TankGrams = Int where 0 <= it <= 9_000_000_000_000
pub data Load { grower: Grower, grams: u32, oil: PartsPerMillion, style: Style }

pub table Filler | text: Str {
  empty          | ""
  spaces         | " \t\u{a0}"
  empty_cells    | ", ,,"
  bare_hash      | "#"
  remark         | "  # Luca's \"late, so ring him"
  old_tank       | "#\ttank, 5 kg"
}

// What a comment says. Only the first would be a delivery without its #.
pub type Note = delivery(Load) | bad_line(BadLine) | struck_out_twice(Load) | other(Filler)

// With a `row_style`, it's the first cell of a row, as a spreadsheet would save it.
pub data Comment { note: Note, has_wide_gap: Bool, margins: Margins, row_style: Style? }

fn Comment.text(self) -> Text {
  said = match @note {
    :delivery(load) => load.style.line(load.cells())
    :bad_line(bad) => bad.text()
    :struck_out_twice(load) => "# {load.style.line(load.cells())}"
    :other(filler) => "{filler.text}"
  }

  gap = if @has_wide_gap { "\t " } else if said.is_empty() { "" } else { " " }
  typed = @margins.around("#{gap}{said}")
  if @row_style is some(style) { style.line([typed]) } else { typed }
}

pub type Content = load(Load) | filler(Filler, Margins) | comment(Comment)

pub table Ending | text: Str {
  lf             | "\n"
  cr_lf          | "\r\n"
  cr             | "\r"
}

// A file with nothing wrong in it. The lines take their endings from `endings` in turn.
pub data File {
  tank: TankGrams,
  tank_style: Style,
  tank_position: u8,
  contents: List<Content>,
  endings: [Ending; 3],
  has_byte_order_mark: Bool,
  ends_last_line: Bool,
}

pub fn Load.spelling(self) -> Text {
  if @style.in_capitals { @grower.capitals } else { @grower.usual }
}

fn Style.name(self, name: Str) -> Text {
  match @typing {
    :plain => name
    :extra_spaces => name.replace(" ", " \t ")
    :no_break_spaces => name.replace(" ", "\u{a0}")
    :invisible_marks => "\u{200e}{name.replace(" ", "\u{200b} ")}\u{ad}"
    :separate_accents => name.replace("Á", "A\u{301}").replace("í", "i\u{301}")
  }
}

fn Style.number(self, whole: Int, decimals: Str) -> Text {
  var shown = "{decimals}"
  while @drops_zeros and shown.ends_with("0") { _ = shown.pop() }
  if shown.is_empty() { "{whole}" } else { "{whole}.{shown}" }
}

fn Style.weight(self, grams: Int) -> Text {
  var kilograms = @number(grams / 1000, (grams % 1000).zero_pad(3))

  // 1.250 kg would be refused, and 1.2500 kg is the nearest way to write it that isn't.
  if 1000 <= grams <= 9999 and kilograms.size == 5 { kilograms.add("0") }
  match @unit {
    :g => "{grams}{@before_units.text}g"
    :kg => "{kilograms}{@before_units.text}kg"
    :upper_kg => "{kilograms}{@before_units.text}KG"
  }
}

fn Style.volume(self, millilitres: Int) -> Text {
  @weight(millilitres).replace("KG", "L").replace("kg", "l").replace("g", "ml")
}

fn Style.percentage(self, oil: Int) -> Text {
  "{@number(oil / 10_000, (oil % 10_000).zero_pad(4))}{@before_units.text}%"
}

pub fn Style.line(self, cells: [Text]) -> Text {
  written = cells.map(cell => if @quotes_every_cell or cell.has(',') {
    "{@around_cells.text}\"{cell.replace(`"`, `""`)}\"{@around_cells.text}"
  } else {
    "{@around_cells.text}{cell}{@around_cells.text}"
  })

  @margins.around(written.join(",") + if @has_empty_cells { ",, " } else { "" })
}

pub fn Load.cells(self) -> List<Text> {
  [@style.name(@spelling()), @style.weight(@grams), @style.percentage(@oil)]
}

pub fn File.loads(self) -> List<Load> {
  @contents.filter_map(content => if content is :load(load) { some(load) } else { none })
}

pub fn File.lines(self) -> List<Text> {
  var lines = @contents.map(content => match content {
    :load(load) => load.style.line(load.cells())
    :filler(filler, margins) => margins.around(filler.text)
    :comment(comment) => comment.text()
  })

  word = @tank_style.name(if @tank_style.in_capitals { "TANK" } else { "tank" })
  tank_line = @tank_style.line([word, @tank_style.weight(@tank)])
  lines.insert(Int(@tank_position) % (lines.size + 1), tank_line)
  lines
}

// The number of the line that has `@contents[at]`.
pub fn File.line_number(self, at: Int) -> Int {
  if at < Int(@tank_position) % (@contents.size + 1) { at + 1 } else { at + 2 }
}

// Joins `lines`, which may have been shuffled or spoiled, as this file joins its own.
pub fn File.joined(self, lines: [Text]) -> Text {
  var text = if @has_byte_order_mark { "\u{feff}" } else { "" }
  for at, line in lines {
    text.add(line)
    if at == lines.size - 1 and not @ends_last_line { break }

    // An LF just after a CR would be part of that line's ending, and not end a line of its own.
    ending = @endings[at % 3]
    text.add(if ending is :lf and text.ends_with("\r") { "\r\n" } else { ending.text })
  }

  text
}

pub fn File.text(self) -> Text { @joined(@lines()) }

pub type Cell = name | weight | percentage

// A way to spoil a delivery by rewriting one cell, and how the report of it begins.
pub table Slip    | cell: Cell  | written: Str    | report: Str {
  no_name         | :name       | "\u{200b}"      | "the grower's name is missing"
  control_in_name | :name       | "Ana\u{7}"      | "the grower's name has a control character"
  hash_in_name    | :name       | "#12"           | "a comment needs a space after its #"
  comment_as_name | :name       | "# Rossi, M."   | "a comment needs a space after its #"
  no_weight       | :weight     | ""              | "the weight is missing"
  no_unit         | :weight     | "412"           | `can't read the weight "412"`
  part_of_a_gram  | :weight     | "1.2345 kg"     | `can't read the weight "1.2345 kg"`
  point_in_grams  | :weight     | "184.000 g"     | `can't read the weight "184.000 g"`
  comma_in_weight | :weight     | "1,250 kg"      | `can't read the weight "1,250 kg"`
  negative_weight | :weight     | "-5 kg"         | `the weight "-5 kg" is impossible`
  huge_weight     | :weight     | "9000000001 kg" | `the weight "9000000001 kg" is impossible`
  no_test         | :percentage | ""              | "the test result is missing"
  no_percent_sign | :percentage | "0.18"          | `can't read the test result "0.18"`
  five_decimals   | :percentage | "18.12345%"     | `can't read the test result "18.12345%"`
  negative_test   | :percentage | "-0.0001%"      | `the test result "-0.0001%" is impossible`
  over_100        | :percentage | "100.0001%"     | `the test result "100.0001%" is impossible`
}

pub type FewTonnes = Int where 1000 <= it <= 9999

// A weight in kg, as someone who puts a point between thousands writes it.
pub data Thousands { kilograms: FewTonnes, has_plus: Bool }

pub fn Thousands.cell(self, style: Style) -> Text {
  sign = if @has_plus { "+" } else { "" }
  unit = if style.unit is :upper_kg { "KG" } else { "kg" }
  "{sign}{@kilograms / 1000}.{(@kilograms % 1000).zero_pad(3)}{style.before_units.text}{unit}"
}

pub fn Thousands.report(self, style: Style) -> Text {
  "the weight \"{@cell(style)}\" can be read in two ways: write {@kilograms} kg or {@kilograms} g"
}

pub type Fault = slip(Slip) | thousands(Thousands) | extra_cell | open_quote | semicolons
pub data BadLine { load: Load, fault: Fault, position: u8 }

pub fn BadLine.text(self) -> Text {
  var cells = @load.cells()
  match @fault {
    :slip(slip) => cells[Int(slip.cell)] = slip.written
    :thousands(weight) => cells[1] = weight.cell(@load.style)
    :extra_cell => cells.push("9%")
    :open_quote => return "\"Ana, {cells[1]}, {cells[2]}"
    :semicolons => return "Ana;{cells[1]};{cells[2]}"
  }

  @load.style.line(cells)
}

pub fn BadLine.report(self) -> Text {
  match @fault {
    :slip(slip) => slip.report
    :thousands(weight) => weight.report(@load.style)
    :extra_cell => "too many commas"
    :open_quote => "a quote is out of place"
    :semicolons => "expected cells with commas between them"
  }
}

pub data Toll { rate: PartsPerMillion, style: Style }

// `load` picks the delivery whose grower this is, so that every name has one.
pub data OwnToll { load: u8, toll: Toll }
pub type Measure = grams | millilitres
pub data Taking { load: u8, wanted: TankGrams, measure: Measure, style: Style }

// A file with tolls and takings, and nothing wrong in it.
pub data SettledFile { file: File, mill_toll: Toll?, tolls: List<OwnToll>, takings: List<Taking> }

pub type Term = mill_toll(Toll) | toll(Grower, Toll) | taking(Grower, Int, Measure, Style)

// A grower's second toll is left out, and a taking is cut down to fit in what's left of the tank.
// A millilitre weighs less than a gram, so that does for volumes too.
pub fn SettledFile.terms(self) -> List<Term> {
  growers = @file.loads().map(load => load.grower)
  if growers.is_empty() { return [] }

  var terms = List<Term>(), tolled = List<Grower>(), left = Int(@file.tank)
  if @mill_toll is some(toll) { terms.push(:mill_toll(toll)) }
  for own in @tolls {
    grower = growers[Int(own.load) % growers.size]
    if not tolled.has(grower) { terms.push(:toll(grower, own.toll)) }
    tolled.push(grower)
  }

  for taking in @takings {
    grower = growers[Int(taking.load) % growers.size]
    amount = taking.wanted % (left + 1)
    terms.push(:taking(grower, amount, taking.measure, taking.style))
    left -= amount
  }

  terms
}

pub fn Style.word(self, usual: Str) -> Text {
  @name(if @in_capitals { usual.upper_ascii() } else { usual })
}

fn Style.grower(self, grower: Grower) -> Text {
  @name(if @in_capitals { grower.capitals } else { grower.usual })
}

pub fn Term.text(self) -> Text {
  match self {
    :mill_toll(Toll { rate, style }) =>
      style.line([style.word("mill toll"), style.percentage(rate)])
    :toll(grower, Toll { rate, style }) =>
      style.line([style.grower(grower), style.word("toll"), style.percentage(rate)])
    :taking(grower, amount, measure, style) => {
      cell = if measure is :grams { style.weight(amount) } else { style.volume(amount) }
      style.line([style.grower(grower), style.word("took"), cell])
    }
  }
}

// The terms come last, so that the other lines keep their numbers.
pub fn File.lines_with(self, terms: [Term]) -> List<Text> {
  @lines() + terms.map(term => term.text())
}

pub fn File.text_with(self, terms: [Term]) -> Text { @joined(@lines_with(terms)) }
