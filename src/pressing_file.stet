// Reads a pressing file. Each line makes sense by itself, so the lines can be in any order.
//
//     # A comment
//     tank, 184.35 kg
//     Maria Rossi, 412.5 kg, 18.2%
//     mill toll, 10%
//     Maria Rossi, toll, 5%
//     Maria Rossi, took, 4.58 kg
//     Maria Rossi, took, 5 L
import csv
import decimal
import unicode
import ./cells
import ./names
import ./pressing { Delivery, Grams, PartsPerMillion }
import ./settlement { Term }

pub data Pressing {
  tank: Grams,
  deliveries: List<Delivery>,
  terms: List<Term>,
  warnings: List<Warning>,
}

// A line that's allowed, but may well be a slip.
pub data Warning { line_number: Int, doubt: Doubt }
pub type Doubt = row_of_totals | unlikely_test(PartsPerMillion) | delivery_in_comment

pub fn Warning.message(self) -> Text {
  advice = match @doubt {
    :row_of_totals => "this name reads like a row of totals, so check that it's a grower"
    :unlikely_test(oil) => {
      percent = decimal.text(oil, 4).without_trailing_zeros()
      "the test result {percent}% is unlikely, so check its digits: most are from 5% to 40%"
    }
    :delivery_in_comment =>
      "this comment reads like a delivery, so check that it's meant to get no oil"
  }

  "line {@line_number}: {advice}"
}

// Everything that's wrong with a file, so that the operator can mend it in one go.
pub data Unreadable { problems: List<Text> }

type LayoutMistake =
  | no_commas
  | bad_quotes
  | hash_before_name
  | break_in_line
  | extra_tank_cells
  | extra_delivery_cells
  | extra_mill_toll_cells
  | extra_toll_cells
  | extra_taking_cells

table explain(mistake: LayoutMistake) -> Str {
  :no_commas             => "expected cells with commas between them, as in: Maria Rossi, 412.5 kg, 18.2%"
  :bad_quotes            => "a quote is out of place: put quotes around a whole name, or none"
  :hash_before_name      => "a comment needs a space after its #, and a name can't begin with #"
  :break_in_line         => "this line has an unusual line break in it: retype that with Enter"
  :extra_tank_cells      => "the tank's line takes one weight, as in: tank, 184.35 kg"
  :extra_delivery_cells  =>
    "too many commas: write decimals with a point, and put quotes around a name that has a comma"
  :extra_mill_toll_cells => "the mill's toll takes one rate, as in: mill toll, 12.5%"
  :extra_toll_cells      => "a grower's toll takes one rate, as in: Luca Bianchi, toll, 7.5%"
  :extra_taking_cells    => "a taking has one weight or volume, as in: Maria Rossi, took, 4.58 kg or 2.5 L"
}

// Some editors start a new line at these, and others don't, so there's no telling whether what
// follows one was meant as a line of its own.
fn is_unusual_line_break(c: Char) -> Bool {
  c is '\u{b}' | '\u{c}' | '\u{85}' | '\u{2028}' | '\u{2029}'
}

// This drops a byte order mark too, which sorting or joining files can leave on any line.
fn trim_margins(text: Str) -> Str {
  unicode.trim_where(text, c => c.is_space() or unicode.is_default_ignorable(c))
}

// Returns what follows the #, if `written` is a # alone or begins with one and a space.
fn comment_in(written: Str) -> Str? {
  if unicode.words(written).first() == "#" { written.trim_prefix("#") } else { none }
}

// A comment holds what follows its #. A blank line has no cells.
type Row = comment(Text) | cells(List<Text>)

fn split_line(line: Str) -> Row {
  written = trim_margins(line)
  if written.chars.any(c => is_unusual_line_break(c)) { fail LayoutMistake.break_in_line }
  if comment_in(written) is some(text) { return :comment(text) }

  strict = csv.repair(written, ',', csv.Leniency { quotes: :allow_bare, trim_around_quotes: true })
  var rows = csv.rows(strict, ',') catch _ { fail LayoutMistake.bad_quotes }
  var row = rows.pop() else return :cells([])

  // A spreadsheet pads its short rows with empty cells.
  while row.last() is some(cell) and unicode.trim(cell).is_empty() { _ = row.pop() }

  // It saves a comment as a row too, in quotes if there's a comma in it.
  if row is [cell] and comment_in(trim_margins(cell)) is some(text) { return :comment(text) }
  :cells(row)
}

// What a line sets out to give, whether or not its figures can be read. A Text is a name's key.
type Subject = tank | delivery(Text) | mill_toll | toll(Text) | taking(Text)

fn key_of(cell: Str) -> Text? {
  name = names.read_name(cell) catch _ { return none }
  name.key
}

// Every weight ends in its unit, so a grower who's called Mill Toll can still deliver.
fn subject_of(name: Str, row: [Text]) -> Subject {
  if name == "tank" { return :tank }

  second = row.get(1) else ""
  if cells.ends_in_weight_unit(second) {
    return if name == "mill toll" and row.size == 2 { :mill_toll } else { :delivery(name) }
  }

  word = key_of(second)
  if word == "toll" { return :toll(name) }
  if word == "took" { return :taking(name) }
  if name == "mill toll" { :mill_toll } else { :delivery(name) }
}

// What a line says, taken by itself. A bad one holds what's wrong with it, and its subject if
// that much could be read.
type Line =
  | blank
  | comment(Text)
  | delivery(Delivery)
  | tank(Grams)
  | term(Term)
  | bad(Subject?, Text)

// A cell that's left off the end of a row is read as an empty one, and so is reported as missing.
fn read_figures(subject: Subject, take name: names.Name, row: [Text]) -> Line {
  (second, third) = (row.get(1) else "", row.get(2) else "")
  match subject {
    :tank => {
      if row.size > 2 { fail LayoutMistake.extra_tank_cells }
      :tank(cells.read_weight(second))
    }
    :delivery(_) => {
      if row.size > 3 { fail LayoutMistake.extra_delivery_cells }
      fruit = cells.read_weight(second)
      oil = cells.read_test(third)
      :delivery(Delivery { grower: name.key, spelling: name.spelling, fruit, oil })
    }
    :mill_toll => {
      if row.size > 2 { fail LayoutMistake.extra_mill_toll_cells }
      :term(:mill_toll(cells.read_rate(second)))
    }
    :toll(grower) => {
      if row.size > 3 { fail LayoutMistake.extra_toll_cells }
      :term(:toll(grower, cells.read_rate(third)))
    }
    :taking(grower) => {
      if row.size > 3 { fail LayoutMistake.extra_taking_cells }
      :term(:taking(grower, cells.read_taking(third)))
    }
  }
}

fn read_line(line: Str) -> Line {
  // Only a comment or a line with no cells is passed over, and a comment's text is kept.
  claim (result is :blank) == (split_line(line) returns :cells(row) and row.is_empty())
  claim (result is :comment(_)) == (split_line(line) returns :comment(_))
  claim if result is :comment(text) { split_line(line) == :comment(text) }

  // Each figure comes from its own cell, and no cell is made up or left unread.
  claim if result is :tank(grams) {
    split_line(line) returns :cells(row)
      and row.size == 2
      and names.read_name(row[0]).key == "tank"
      and grams == cells.read_weight(row[1])
  }

  claim if result is :delivery(delivery) {
    split_line(line) returns :cells(row)
      and row.size == 3
      and delivery.grower == names.read_name(row[0]).key
      and delivery.spelling == names.read_name(row[0]).spelling
      and delivery.fruit == cells.read_weight(row[1])
      and delivery.oil == cells.read_test(row[2])
  }

  claim if result is :term(term) {
    split_line(line) returns :cells(row) and match term {
      :mill_toll(rate) => row.size == 2
        and names.read_name(row[0]).key == "mill toll"
        and rate == cells.read_rate(row[1])
      :toll(grower, rate) => row.size == 3
        and grower == names.read_name(row[0]).key
        and names.read_name(row[1]).key == "toll"
        and rate == cells.read_rate(row[2])
      :taking(grower, oil) => row.size == 3
        and grower == names.read_name(row[0]).key
        and names.read_name(row[1]).key == "took"
        and oil == cells.read_taking(row[2])
    }
  }

  // A name, a weight and a test result are a delivery, even if the name is Mill Toll.
  claim if line.has(',')
      and split_line(line) returns :cells(row)
      and row.size == 3
      and names.read_name(row[0]) returns name
      and name.key != "tank"
      and not name.key.starts_with("#")
      and cells.read_weight(row[1]) returns _
      and cells.read_test(row[2]) returns _ {
    result is :delivery(_)
  }

  // A line with a weight in its second cell is never taken for a toll or a taking.
  claim if result is :term(_) {
    split_line(line) returns :cells(row) and row.size >= 2 and not cells.ends_in_weight_unit(row[1])
  }

  var subject_found: Subject? = none
  {
    row = match split_line(line) {
      :comment(text) => return :comment(text)
      :cells(found) => found
    }

    name = names.read_name(row.first() else return :blank)
    if name.key.starts_with("#") { fail LayoutMistake.hash_before_name }
    if not line.has(',') { fail LayoutMistake.no_commas }

    subject = subject_of(name.key, row)
    subject_found = subject
    read_figures(subject, name, row)
  } catch e {
    match e {
      LayoutMistake(mistake) => :bad(subject_found, explain(mistake))
      names.Mistake(mistake) => :bad(subject_found, mistake.message)
      cells.Mistake(mistake) => :bad(subject_found, mistake.message())
    }
  }
}

// All that stands between one line ending and the next, with nothing dropped.
spec fn written_lines(text: Str) -> [Str] {
  text.replace("\r\n", "\n").replace("\r", "\n").split_text("\n")
}

// A lone CR ends a line too, or a comment could swallow the delivery after it.
fn read_lines(text: Str) -> List<Line> {
  // Every line is read once, by itself, and in the same way wherever it stands.
  claim result == written_lines(text).map(line => read_line(line))

  text.replace("\r\n", "\n").replace("\r", "\n").split_text("\n").map(line => read_line(line))
}

// Returns the line's subject, if a file may have only one line about it.
fn Line.sole_subject(self) -> Subject? {
  match self {
    :tank(_) | :bad(some(:tank), _) => :tank
    :term(:mill_toll(_)) | :bad(some(:mill_toll), _) => :mill_toll
    :term(:toll(grower, _)) | :bad(some(:toll(grower)), _) => :toll(grower)
    else => none
  }
}

spec fn has_terms(name: Text, lines: [Line]) -> Bool {
  any line in lines {
    line is :term(:toll(grower, _) | :taking(grower, _)) and grower == name
  }
}

spec fn tried_to_deliver(name: Text, lines: [Line]) -> Bool {
  any line in lines {
    (line is :delivery(delivery) and delivery.grower == name)
      or (line is :bad(some(:delivery(grower)), _) and grower == name)
  }
}

// Returns the names that have a toll or a taking, but no delivery. A delivery with a mistake in it
// will do, since that mistake is the one to mend.
fn find_strangers(lines: [Line]) -> Set<Text> {
  claim every name: Text {
    result.has(name) == (has_terms(name, lines) and not tried_to_deliver(name, lines))
  }

  var named = Set<Text>()
  for at, line in lines {
    invariant every name: Text { named.has(name) == has_terms(name, lines[..at]) }

    if line is :term(:toll(grower, _) | :taking(grower, _)) { named.add(grower) }
  }

  for at, line in lines {
    invariant every name: Text {
      named.has(name) == (has_terms(name, lines) and not tried_to_deliver(name, lines[..at]))
    }

    if line is :delivery(delivery) { _ = named.swap_remove(delivery.grower) }
    if line is :bad(some(:delivery(grower)), _) { _ = named.swap_remove(grower) }
  }

  named
}

// Lists all that's wrong with a file, in the order of its lines.
fn find_problems(lines: [Line]) -> List<Text> {
  claim result.is_empty() == is_complete(lines)

  strangers = find_strangers(lines)
  var problems = List<Text>(), first_lines = Map<Subject, Int>()
  for at, line in lines {
    invariant every subject: Subject {
      first_lines.has(subject) == (lines_about(subject, lines[..at]) > 0)
    }

    invariant problems.is_empty() == has_no_problems(lines[..at], strangers)

    if line.sole_subject() is some(subject) {
      if first_lines.get(subject) is some(first) {
        what = if subject is :tank { "the tank" } else { "this toll" }
        problems.push("line {at + 1}: {what} was already given on line {first}")
        continue
      }

      first_lines[subject] = at + 1
    }

    if line is :bad(_, problem) { problems.push("line {at + 1}: {problem}") }
    if line is :term(:toll(grower, _) | :taking(grower, _)) and strangers.has(grower) {
      problems.push("line {at + 1}: this name has no delivery, so check its spelling")
    }
  }

  proof complete_without_problems(lines, strangers)
  if not first_lines.has(:tank) {
    problems.push("the tank is missing: add a line such as: tank, 184.35 kg")
  }

  problems
}

spec fn lines_about(subject: Subject, lines: [Line]) -> Int {
  lines.count(line => line.sole_subject() == subject)
}

spec fn has_no_problems(lines: [Line], strangers: Set<Text>) -> Bool {
  every subject: Subject { lines_about(subject, lines) <= 1 } and every line in lines {
    line is not :bad(_, _)
      and not (line is :term(:toll(grower, _) | :taking(grower, _)) and strangers.has(grower))
  }
}

proof fn complete_without_problems(lines: [Line], strangers: Set<Text>) {
  require every name: Text {
    strangers.has(name) == (has_terms(name, lines) and not tried_to_deliver(name, lines))
  }

  claim is_complete(lines) == (has_no_problems(lines, strangers) and lines_about(:tank, lines) > 0)

  if lines.all(line => line is not :bad(_, _)) {
    prove lines_about(:tank, lines) == lines.count(line => line is :tank(_))
    prove lines_about(:mill_toll, lines) == lines.count(line => line is :term(:mill_toll(_)))
    prove every grower: Text {
      lines_about(:toll(grower), lines)
        == lines.count(line => line is :term(:toll(name, _)) and name == grower)
    }

    prove every subject: Subject {
      if subject is :delivery(_) | :taking(_) { lines_about(subject, lines) == 0 }
    }
  }
}

const names_of_totals: List<Text> = ["total", "totals", "totale", "subtotal", "grand total", "sum"]

fn Line.doubt(self) -> Doubt? {
  claim (result is some(:row_of_totals))
    == (self is :delivery(delivery) and names_of_totals.has(delivery.grower))
  claim (result is some(:unlikely_test(_)))
    == (self is :delivery(delivery)
      and not names_of_totals.has(delivery.grower)
      and (delivery.oil < 5 * 10_000 or delivery.oil > 40 * 10_000))
  claim (result is some(:delivery_in_comment))
    == (self is :comment(text) and read_line(text) is :delivery(_))

  match self {
    :delivery(delivery) if names_of_totals.has(delivery.grower) => :row_of_totals
    :delivery(delivery) if delivery.oil is not 50_000..=400_000 => :unlikely_test(delivery.oil)
    :comment(text) if read_line(text) is :delivery(_) => :delivery_in_comment
    else => none
  }
}

fn find_warnings(lines: [Line]) -> List<Warning> {
  // Each doubtful line gets one warning, with its own number and in order, and no other gets any.
  claim result.strictly_sorted((a, b) => a.line_number < b.line_number)
  claim every warning in result {
    1 <= warning.line_number <= lines.size
      and lines[warning.line_number - 1].doubt() == warning.doubt
  }

  claim every at in 0..lines.size {
    if lines[at].doubt() is not none {
      any warning in result { warning.line_number == at + 1 }
    }
  }

  var warnings = List<Warning>()
  for at, line in lines {
    if line.doubt() is some(doubt) { warnings.push(Warning { line_number: at + 1, doubt }) }
  }

  warnings
}

// There's exactly one tank, no toll is given twice, no line is bad, and whoever has a toll or a
// taking has a delivery.
spec fn is_complete(lines: [Line]) -> Bool {
  lines.count(line => line is :tank(_)) == 1
    and lines.count(line => line is :term(:mill_toll(_))) <= 1
    and every grower: Text {
      lines.count(line => line is :term(:toll(name, _)) and name == grower) <= 1
    }
    and every line in lines { line is not :bad(_, _) }
    and every line in lines {
      if line is :term(:toll(grower, _) | :taking(grower, _)) {
        any other in lines { other is :delivery(delivery) and delivery.grower == grower }
      }
    }
}

spec fn deliveries_in(lines: [Line]) -> [Delivery] {
  lines.filter_map(line => if line is :delivery(delivery) { some(delivery) } else { none })
}

spec fn terms_in(lines: [Line]) -> [Term] {
  lines.filter_map(line => if line is :term(term) { some(term) } else { none })
}

pub fn parse(text: Str) -> Pressing {
  claim succeeds == is_complete(read_lines(text))

  // No delivery, toll or taking is dropped, repeated or altered.
  claim if succeeds { result.deliveries == deliveries_in(read_lines(text)) }
  claim if succeeds { result.terms == terms_in(read_lines(text)) }
  claim if succeeds { read_lines(text).has(:tank(result.tank)) }
  claim if succeeds { result.warnings == find_warnings(read_lines(text)) }

  // No toll has two rates, and whoever has a toll or a taking has a delivery.
  claim if succeeds { settlement.rates_agree(result.terms) }
  claim if succeeds {
    every term in result.terms {
      if term is :toll(grower, _) | :taking(grower, _) {
        pressing.has_delivered(grower, result.deliveries)
      }
    }
  }

  lines = read_lines(text)
  problems = find_problems(lines)
  if not problems.is_empty() { fail Unreadable { problems } }

  warnings = find_warnings(lines)
  spec all = lines
  proof terms_have_deliveries(all)
  proof tolls_are_given_once(all)
  var tank: Grams = 0, deliveries = List<Delivery>(), terms = List<Term>()
  for at, line in take lines {
    invariant all[..at].count(done => done is :tank(_)) == 0 or all.has(:tank(tank))

    match take line {
      :tank(grams) => tank = grams
      :delivery(delivery) => deliveries.push(delivery)
      :term(term) => terms.push(term)
      :blank | :comment(_) | :bad(_, _) => {}
    }
  }

  Pressing { tank, deliveries, terms, warnings }
}

// A file is never accepted if a tank, a delivery or a taking in it has a weight like 1.250 kg,
// or a taking has a volume like 1.250 L.
pub proof fn two_readings_are_never_divided(text: Str, at: Int) {
  require 0 <= at < written_lines(text).size
  require split_line(written_lines(text)[at]) returns :cells(row)
    and ((row.size >= 2 and cells.has_two_readings(row[1], "kg"))
      or (row.size >= 3
        and key_of(row[1]) == "took"
        and (cells.has_two_readings(row[2], "kg") or cells.has_two_readings(row[2], "l"))))
  claim not (parse(text) returns _)

  if read_line(written_lines(text)[at]) returns line { prove line is :bad(_, _) }
}

// Shuffling a file's lines changes neither whether it's accepted nor anyone's share.
pub proof fn shuffling_lines_changes_nothing(text: Str, shuffled: Str) {
  require is_permutation(written_lines(text), written_lines(shuffled))
  require read_lines(shuffled) returns _  // It can't fail, so this only rules out a panic.
  claim if parse(text) returns first {
    parse(shuffled) returns second
      and second.tank == first.tank
      and if pressing.divide(first.tank, first.deliveries) returns division {
        pressing.divide(second.tank, second.deliveries) == division
      }
  }

  if parse(text) returns first {
    // Each line is read by itself, so what's read is only shuffled too.
    permutation_map(written_lines(text), written_lines(shuffled), line => read_line(line))
    lines_in_any_order(read_lines(text), read_lines(shuffled))
    if parse(shuffled) returns second {
      prove second.tank == first.tank  // Both files have the same single line for the tank.
      pressing.shuffling_changes_nothing(first.tank, first.deliveries, second.deliveries)
    }
  }
}

// Nor does it change what anyone is poured, is owed or owes.
pub proof fn shuffling_lines_settles_the_same(text: Str, shuffled: Str) {
  require is_permutation(written_lines(text), written_lines(shuffled))
  require read_lines(shuffled) returns _  // It can't fail, so this only rules out a panic.
  claim if parse(text) returns first
      and pressing.divide(first.tank, first.deliveries) returns division
      and settlement.settle(first.tank, division, first.terms) returns settled {
    parse(shuffled) returns second
      and pressing.divide(second.tank, second.deliveries) == division
      and settlement.settle(second.tank, division, second.terms) == settled
  }

  shuffling_lines_changes_nothing(text, shuffled)
  if parse(text) returns first and pressing.divide(first.tank, first.deliveries) returns division {
    terms_in_any_order(read_lines(text), read_lines(shuffled))
    if parse(shuffled) returns second {
      prove second.tank == first.tank
      settlement.shuffling_changes_nothing(first.tank, division, first.terms, second.terms)
    }
  }
}

proof fn lines_in_any_order(a: [Line], b: [Line]) {
  require is_permutation(a, b), is_complete(a)
  claim is_complete(b)
  claim every x: Grams {
    every y: Grams {
      if a.has(:tank(x)) and b.has(:tank(y)) { x == y }
    }
  }

  claim is_permutation(deliveries_in(a), deliveries_in(b))

  // Each delivery occurs as often as its line does, and that's the same in both files.
  prove every delivery: Delivery {
    deliveries_in(a).count_of(delivery) == deliveries_in(b).count_of(delivery)
  } by {
    one_delivery_per_line(a, delivery)
    one_delivery_per_line(b, delivery)
    permutation_count_of(a, b, :delivery(delivery))
  }
}

proof fn one_delivery_per_line(lines: [Line], delivery: Delivery) {
  claim deliveries_in(lines).count_of(delivery) == lines.count_of(:delivery(delivery))

  if not lines.is_empty() { one_delivery_per_line(lines[..lines.size - 1], delivery) }
}

proof fn terms_in_any_order(a: [Line], b: [Line]) {
  require is_permutation(a, b)
  claim is_permutation(terms_in(a), terms_in(b))

  // Each term occurs as often as its line does, and that's the same in both files.
  prove every term: Term { terms_in(a).count_of(term) == terms_in(b).count_of(term) } by {
    one_term_per_line(a, term)
    one_term_per_line(b, term)               // It holds for the shuffled file too.
    permutation_count_of(a, b, :term(term))  // Shuffling keeps each line's count.
  }
}

proof fn one_term_per_line(lines: [Line], term: Term) {
  claim terms_in(lines).count_of(term) == lines.count_of(:term(term))

  if not lines.is_empty() { one_term_per_line(lines[..lines.size - 1], term) }
}

proof fn tolls_are_given_once(lines: [Line]) {
  require is_complete(lines)
  claim settlement.rates_agree(terms_in(lines))

  prove every one in terms_in(lines) {
    every other in terms_in(lines) {
      if one is :toll(grower, _) and other is :toll(name, _) and name == grower { one == other }
    }
  } by {
    if one is :toll(grower, _) { one_toll_for(grower, lines, :term(one), :term(other)) }
  }
}

proof fn one_toll_for(grower: Text, lines: [Line], a: Line, b: Line) {
  require is_complete(lines), lines.has(a), lines.has(b)
  claim if a is :term(:toll(x, _)) and b is :term(:toll(y, _)) and x == grower and y == grower {
    a == b
  }

  prove lines.count(line => line is :term(:toll(name, _)) and name == grower) <= 1
}

proof fn terms_have_deliveries(lines: [Line]) {
  require is_complete(lines)
  claim every term in terms_in(lines) {
    if term is :toll(grower, _) | :taking(grower, _) {
      pressing.has_delivered(grower, deliveries_in(lines))
    }
  }
}
