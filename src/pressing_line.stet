// Reads one line of a pressing file. A line makes sense by itself, so it can stand anywhere.
//
//     # A comment
//     tank, 184.35 kg
//     Maria Rossi, 412.5 kg, 18.2%
//     mill toll, 10%
//     Maria Rossi, toll, 5%
//     Maria Rossi, took, 4.58 kg
//     Maria Rossi, took, 5 L
import csv
import unicode
import ./cells
import ./names
import ./pressing { Delivery, Grams }
import ./settlement { Term }

// What a line says, taken by itself. A bad one holds what's wrong with it, and its subject if
// that much could be read.
pub type Line =
  | blank
  | comment(Text)
  | delivery(Delivery)
  | tank(Grams)
  | term(Term)
  | bad(Subject?, Text)

// What a line sets out to give, whether or not its figures can be read. A Text is a name's key.
pub type Subject = tank | delivery(Text) | mill_toll | toll(Text) | taking(Text)

pub type LayoutMistake =
  | no_commas
  | bad_quotes
  | hash_before_name
  | break_in_line
  | extra_tank_cells
  | extra_delivery_cells
  | extra_mill_toll_cells
  | extra_toll_cells
  | extra_taking_cells

pub table explain(mistake: LayoutMistake) -> Str {
  :no_commas             => "expected cells with commas between them, as in: Maria Rossi, 412.5 kg, 18.2%"
  :bad_quotes            => "a quote is out of place: put quotes around a whole name, or none"
  :hash_before_name      => "a comment needs a space after its #, and a name can't begin with #"
  :break_in_line         => "this line has an unusual line break in it: retype that with Enter"
  :extra_tank_cells      => "the tank's line takes one weight, as in: tank, 184.35 kg"
  :extra_delivery_cells  =>
    "too many commas: write decimals with a point, and put quotes around a name that has a comma"
  :extra_mill_toll_cells => "the mill's toll takes one rate, as in: mill toll, 12.5%"
  :extra_toll_cells      => "a grower's toll takes one rate, as in: Luca Bianchi, toll, 7.5%"
  :extra_taking_cells    => "a taking has one weight or volume, as in: Maria Rossi, took, 4.58 kg or 2.5 L"
}

// Some editors start a new line at these, and others don't, so there's no telling whether what
// follows one was meant as a line of its own.
fn is_unusual_line_break(c: Char) -> Bool {
  c is '\u{b}' | '\u{c}' | '\u{85}' | '\u{2028}' | '\u{2029}'
}

// This drops a byte order mark too, which sorting or joining files can leave on any line.
fn trim_margins(text: Str) -> Str {
  unicode.trim_where(text, c => c.is_space() or unicode.is_default_ignorable(c))
}

// Returns what follows the #, if `written` is a # alone or begins with one and a space.
fn comment_in(written: Str) -> Str? {
  if unicode.words(written).first() == "#" { written.trim_prefix("#") } else { none }
}

// A comment holds what follows its #. A blank line has no cells.
pub type Row = comment(Text) | cells(List<Text>)

pub fn split_line(line: Str) -> Row {
  written = trim_margins(line)
  if written.chars.any(c => is_unusual_line_break(c)) { fail LayoutMistake.break_in_line }
  if comment_in(written) is some(text) { return :comment(text) }

  strict = csv.repair(written, ',', csv.Leniency { quotes: :allow_bare, trim_around_quotes: true })
  var rows = csv.rows(strict, ',') catch _ { fail LayoutMistake.bad_quotes }
  var row = rows.pop() else return :cells([])

  // A spreadsheet pads its short rows with empty cells.
  while row.last() is some(cell) and unicode.trim(cell).is_empty() { _ = row.pop() }

  // It saves a comment as a row too, in quotes if there's a comma in it.
  if row is [cell] and comment_in(trim_margins(cell)) is some(text) { return :comment(text) }
  :cells(row)
}

pub fn key_of(cell: Str) -> Text? {
  name = names.read_name(cell) catch _ { return none }
  name.key
}

// Every weight ends in its unit, so a grower who's called Mill Toll can still deliver.
fn subject_of(name: Str, row: [Text]) -> Subject {
  if name == "tank" { return :tank }

  second = row.get(1) else ""
  if cells.ends_in_weight_unit(second) {
    return if name == "mill toll" and row.size == 2 { :mill_toll } else { :delivery(name) }
  }

  word = key_of(second)
  if word == "toll" { return :toll(name) }
  if word == "took" { return :taking(name) }
  if name == "mill toll" { :mill_toll } else { :delivery(name) }
}

// A cell that's left off the end of a row is read as an empty one, and so is reported as missing.
fn read_figures(subject: Subject, take name: names.Name, row: [Text]) -> Line {
  (second, third) = (row.get(1) else "", row.get(2) else "")
  match subject {
    :tank => {
      if row.size > 2 { fail LayoutMistake.extra_tank_cells }
      :tank(cells.read_weight(second))
    }
    :delivery(_) => {
      if row.size > 3 { fail LayoutMistake.extra_delivery_cells }
      fruit = cells.read_weight(second)
      oil = cells.read_test(third)
      :delivery(Delivery { grower: name.key, spelling: name.spelling, fruit, oil })
    }
    :mill_toll => {
      if row.size > 2 { fail LayoutMistake.extra_mill_toll_cells }
      :term(:mill_toll(cells.read_rate(second)))
    }
    :toll(grower) => {
      if row.size > 3 { fail LayoutMistake.extra_toll_cells }
      :term(:toll(grower, cells.read_rate(third)))
    }
    :taking(grower) => {
      if row.size > 3 { fail LayoutMistake.extra_taking_cells }
      :term(:taking(grower, cells.read_taking(third)))
    }
  }
}

pub fn read_line(line: Str) -> Line {
  // Only a comment or a line with no cells is passed over, and a comment's text is kept.
  claim (result is :blank) == (split_line(line) returns :cells(row) and row.is_empty())
  claim (result is :comment(_)) == (split_line(line) returns :comment(_))
  claim if result is :comment(text) { split_line(line) == :comment(text) }

  // Each figure comes from its own cell, and no cell is made up or left unread.
  claim if result is :tank(grams) {
    split_line(line) returns :cells(row)
      and row.size == 2
      and names.read_name(row[0]).key == "tank"
      and grams == cells.read_weight(row[1])
  }

  claim if result is :delivery(delivery) {
    split_line(line) returns :cells(row)
      and row.size == 3
      and delivery.grower == names.read_name(row[0]).key
      and delivery.spelling == names.read_name(row[0]).spelling
      and delivery.fruit == cells.read_weight(row[1])
      and delivery.oil == cells.read_test(row[2])
  }

  claim if result is :term(term) {
    split_line(line) returns :cells(row) and match term {
      :mill_toll(rate) => row.size == 2
        and names.read_name(row[0]).key == "mill toll"
        and rate == cells.read_rate(row[1])
      :toll(grower, rate) => row.size == 3
        and grower == names.read_name(row[0]).key
        and names.read_name(row[1]).key == "toll"
        and rate == cells.read_rate(row[2])
      :taking(grower, oil) => row.size == 3
        and grower == names.read_name(row[0]).key
        and names.read_name(row[1]).key == "took"
        and oil == cells.read_taking(row[2])
    }
  }

  // A name, a weight and a test result are a delivery, even if the name is Mill Toll.
  claim if line.has(',')
      and split_line(line) returns :cells(row)
      and row.size == 3
      and names.read_name(row[0]) returns name
      and name.key != "tank"
      and not name.key.starts_with("#")
      and cells.read_weight(row[1]) returns _
      and cells.read_test(row[2]) returns _ {
    result is :delivery(_)
  }

  // A line with a weight in its second cell is never taken for a toll or a taking.
  claim if result is :term(_) {
    split_line(line) returns :cells(row) and row.size >= 2 and not cells.ends_in_weight_unit(row[1])
  }

  split = split_line(line) catch mistake { return :bad(none, explain(mistake)) }
  row = match take split {
    :comment(text) => return :comment(text)
    :cells(found) => found
  }

  first = row.first() else return :blank
  name = names.read_name(first) catch mistake { return :bad(none, mistake.message) }
  if name.key.starts_with("#") { return :bad(none, explain(:hash_before_name)) }
  if not line.has(',') { return :bad(none, explain(:no_commas)) }

  subject = subject_of(name.key, row)
  read_figures(subject, name, row) catch e {
    match e {
      LayoutMistake(mistake) => :bad(subject, explain(mistake))
      cells.Mistake(mistake) => :bad(subject, mistake.message())
    }
  }
}
