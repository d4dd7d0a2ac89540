// Reads a pressing file. Each line makes sense by itself, so the lines can be in any order.
//
//     # A comment
//     tank, 184.35 kg
//     Maria Rossi, 412.5 kg, 18.2%
import csv
import unicode
import ./cells
import ./pressing { Delivery, Grams }

pub data Pressing { tank: Grams, deliveries: List<Delivery> }

// Everything that's wrong with a file, so that the operator can mend it in one go.
pub data Unreadable { problems: List<Text> }

type LayoutMistake =
  | no_commas
  | bad_quotes
  | hash_before_name
  | break_in_comment
  | extra_tank_cells
  | extra_delivery_cells

table explain(mistake: LayoutMistake) -> Str {
  :no_commas            => "expected cells with commas between them, as in: Maria Rossi, 412.5 kg, 18.2%"
  :bad_quotes           => "a quote is out of place: put quotes around a whole name, or none"
  :hash_before_name     => "a comment needs a space after its #, and a name can't begin with #"
  :break_in_comment     => "this comment has an unusual line break in it: retype that with Enter"
  :extra_tank_cells     => "the tank's line takes one weight, as in: tank, 184.35 kg"
  :extra_delivery_cells =>
    "too many commas: write decimals with a point, and put quotes around a name that has a comma"
}

// Some editors start a new line at these, and others don't, so there's no telling whether what
// follows one was meant as part of a comment.
fn is_unusual_line_break(c: Char) -> Bool {
  c is '\u{b}' | '\u{c}' | '\u{85}' | '\u{2028}' | '\u{2029}'
}

// Returns no cells for a comment or a blank line.
fn split_cells(line: Str) -> List<Text> {
  written = unicode.trim(line)
  if unicode.words(written).first() == "#" {
    if written.chars.any(c => is_unusual_line_break(c)) { fail LayoutMistake.break_in_comment }
    return []
  }

  strict = csv.repair(written, ',', csv.Leniency { quotes: :allow_bare, trim_around_quotes: true })
  var rows = csv.rows(strict, ',') catch _ { fail LayoutMistake.bad_quotes }
  var row = rows.pop() else return []

  // A spreadsheet pads its short rows with empty cells.
  while row.last() is some(cell) and unicode.trim(cell).is_empty() { _ = row.pop() }
  row
}

type Reader {
  tank_line: Int? = none,
  tank: Grams? = none,
  deliveries: List<Delivery> = [],
  problems: List<Text> = [],
}

fn Reader.add_problem(edit self, line_number: Int, message: Str) {
  @problems.push("line {line_number}: {message}")
}

// A cell that's left off the end of a row is read as an empty one, and so is reported as missing.
fn Reader.read_line(edit self, line_number: Int, line: Str) {
  row = split_cells(line)
  name = cells.read_name(row.first() else return)
  if name.key.starts_with("#") { fail LayoutMistake.hash_before_name }
  if not line.has(',') { fail LayoutMistake.no_commas }

  if name.key == "tank" {
    if @tank_line is some(first) {
      @add_problem(line_number, "the tank was already given on line {first}")
      return
    }

    @tank_line = line_number
    if row.size > 2 { fail LayoutMistake.extra_tank_cells }
    @tank = cells.read_weight(row.get(1) else "")
  } else {
    if row.size > 3 { fail LayoutMistake.extra_delivery_cells }
    fruit = cells.read_weight(row.get(1) else "")
    oil = cells.read_test(row.get(2) else "")
    @deliveries.push(Delivery { grower: name.key, spelling: name.spelling, fruit, oil })
  }
}

pub fn parse(text: Str) -> Pressing {
  var reader = Reader {}

  // A lone CR ends a line too, or a comment could swallow the delivery after it.
  for index, line in text.replace("\r\n", "\n").replace("\r", "\n").lines() {
    reader.read_line(index + 1, line) catch e {
      match e {
        LayoutMistake(mistake) => reader.add_problem(index + 1, explain(mistake))
        cells.Mistake(mistake) => reader.add_problem(index + 1, mistake.message())
      }
    }
  }

  if reader.tank_line is none {
    reader.problems.push("the tank is missing: add a line such as: tank, 184.35 kg")
  }

  if not reader.problems.is_empty() { fail Unreadable { problems: reader.problems } }
  tank = reader.tank else panic("a tank line is either read or reported")
  Pressing { tank, deliveries: reader.deliveries }
}
