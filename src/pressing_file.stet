// Reads a whole pressing file, and checks that its lines fit together, whatever their order.
import ./cells
import ./pressing { Delivery, Grams }
import ./pressing_line { Line, Subject, key_of, read_line, split_line }
import ./settlement { Term }
import ./warnings { DoubtfulLine }

pub data Pressing {
  tank: Grams,
  deliveries: List<Delivery>,
  terms: List<Term>,
  doubtful_lines: List<DoubtfulLine>,
}

// Everything that's wrong with a file, so that the operator can mend it in one go.
pub data Unreadable { problems: List<Text> }

// All that stands between one line ending and the next, with nothing dropped.
spec fn written_lines(text: Str) -> [Str] {
  text.replace("\r\n", "\n").replace("\r", "\n").split_text("\n")
}

// A lone CR ends a line too, or a comment could swallow the delivery after it.
fn read_lines(text: Str) -> List<Line> {
  // Every line is read once, by itself, and in the same way wherever it stands.
  claim result == written_lines(text).map(line => read_line(line))

  text.replace("\r\n", "\n").replace("\r", "\n").split_text("\n").map(line => read_line(line))
}

// Returns the line's subject, if a file may have only one line about it.
fn sole_subject(line: Line) -> Subject? {
  match line {
    :tank(_) | :bad(some(:tank), _) => :tank
    :term(:mill_toll(_)) | :bad(some(:mill_toll), _) => :mill_toll
    :term(:toll(grower, _)) | :bad(some(:toll(grower)), _) => :toll(grower)
    else => none
  }
}

spec fn has_terms(name: Text, lines: [Line]) -> Bool {
  any line in lines {
    line is :term(:toll(grower, _) | :taking(grower, _)) and grower == name
  }
}

spec fn tried_to_deliver(name: Text, lines: [Line]) -> Bool {
  any line in lines {
    (line is :delivery(delivery) and delivery.grower == name)
      or (line is :bad(some(:delivery(grower)), _) and grower == name)
  }
}

// Returns the names that have a toll or a taking, but no delivery. A delivery with a mistake in it
// will do, since that mistake is the one to mend.
fn find_strangers(lines: [Line]) -> Set<Text> {
  claim every name: Text {
    result.has(name) == (has_terms(name, lines) and not tried_to_deliver(name, lines))
  }

  var named = Set<Text>()
  for at, line in lines {
    invariant every name: Text { named.has(name) == has_terms(name, lines[..at]) }

    if line is :term(:toll(grower, _) | :taking(grower, _)) { named.add(grower) }
  }

  for at, line in lines {
    invariant every name: Text {
      named.has(name) == (has_terms(name, lines) and not tried_to_deliver(name, lines[..at]))
    }

    if line is :delivery(delivery) { _ = named.swap_remove(delivery.grower) }
    if line is :bad(some(:delivery(grower)), _) { _ = named.swap_remove(grower) }
  }

  named
}

// Lists all that's wrong with a file, in the order of its lines.
fn find_problems(lines: [Line]) -> List<Text> {
  claim result.is_empty() == is_complete(lines)

  strangers = find_strangers(lines)
  var problems = List<Text>(), first_lines = Map<Subject, Int>()
  for at, line in lines {
    invariant every subject: Subject {
      first_lines.has(subject) == (lines_about(subject, lines[..at]) > 0)
    }

    invariant problems.is_empty() == has_no_problems(lines[..at], strangers)

    if sole_subject(line) is some(subject) {
      if first_lines.get(subject) is some(first) {
        what = if subject is :tank { "the tank" } else { "this toll" }
        problems.push("line {at + 1}: {what} was already given on line {first}")
        continue
      }

      first_lines[subject] = at + 1
    }

    if line is :bad(_, problem) { problems.push("line {at + 1}: {problem}") }
    if line is :term(:toll(grower, _) | :taking(grower, _)) and strangers.has(grower) {
      problems.push("line {at + 1}: this name has no delivery, so check its spelling")
    }
  }

  proof complete_without_problems(lines, strangers)
  if not first_lines.has(:tank) {
    problems.push("the tank is missing: add a line such as: tank, 184.35 kg")
  }

  problems
}

spec fn lines_about(subject: Subject, lines: [Line]) -> Int {
  lines.count(line => sole_subject(line) == subject)
}

spec fn has_no_problems(lines: [Line], strangers: Set<Text>) -> Bool {
  every subject: Subject { lines_about(subject, lines) <= 1 } and every line in lines {
    line is not :bad(_, _)
      and not (line is :term(:toll(grower, _) | :taking(grower, _)) and strangers.has(grower))
  }
}

proof fn complete_without_problems(lines: [Line], strangers: Set<Text>) {
  require every name: Text {
    strangers.has(name) == (has_terms(name, lines) and not tried_to_deliver(name, lines))
  }

  claim is_complete(lines) == (has_no_problems(lines, strangers) and lines_about(:tank, lines) > 0)

  if lines.all(line => line is not :bad(_, _)) {
    prove lines_about(:tank, lines) == lines.count(line => line is :tank(_))
    prove lines_about(:mill_toll, lines) == lines.count(line => line is :term(:mill_toll(_)))
    prove every grower: Text {
      lines_about(:toll(grower), lines)
        == lines.count(line => line is :term(:toll(name, _)) and name == grower)
    }

    prove every subject: Subject {
      if subject is :delivery(_) | :taking(_) { lines_about(subject, lines) == 0 }
    }
  }
}

// There's exactly one tank, no toll is given twice, no line is bad, and whoever has a toll or a
// taking has a delivery.
spec fn is_complete(lines: [Line]) -> Bool {
  lines.count(line => line is :tank(_)) == 1
    and lines.count(line => line is :term(:mill_toll(_))) <= 1
    and every grower: Text {
      lines.count(line => line is :term(:toll(name, _)) and name == grower) <= 1
    }
    and every line in lines { line is not :bad(_, _) }
    and every line in lines {
      if line is :term(:toll(grower, _) | :taking(grower, _)) {
        any other in lines { other is :delivery(delivery) and delivery.grower == grower }
      }
    }
}

spec fn deliveries_in(lines: [Line]) -> [Delivery] {
  lines.filter_map(line => if line is :delivery(delivery) { some(delivery) } else { none })
}

spec fn terms_in(lines: [Line]) -> [Term] {
  lines.filter_map(line => if line is :term(term) { some(term) } else { none })
}

pub fn parse(text: Str) -> Pressing {
  claim succeeds == is_complete(read_lines(text))

  // No delivery, toll or taking is dropped, repeated or altered.
  claim if succeeds { result.deliveries == deliveries_in(read_lines(text)) }
  claim if succeeds { result.terms == terms_in(read_lines(text)) }
  claim if succeeds { read_lines(text).has(:tank(result.tank)) }
  claim if succeeds {
    result.doubtful_lines == warnings.find_doubtful(read_lines(text))
  }

  // No toll has two rates, and whoever has a toll or a taking has a delivery.
  claim if succeeds { settlement.rates_agree(result.terms) }
  claim if succeeds {
    every term in result.terms {
      if term is :toll(grower, _) | :taking(grower, _) {
        pressing.has_delivered(grower, result.deliveries)
      }
    }
  }

  lines = read_lines(text)
  problems = find_problems(lines)
  if not problems.is_empty() { fail Unreadable { problems } }

  doubtful_lines = warnings.find_doubtful(lines)
  spec all = lines
  proof terms_have_deliveries(all)
  proof tolls_are_given_once(all)
  var tank: Grams = 0, deliveries = List<Delivery>(), terms = List<Term>()
  for at, line in take lines {
    invariant all[..at].count(done => done is :tank(_)) == 0 or all.has(:tank(tank))

    match take line {
      :tank(grams) => tank = grams
      :delivery(delivery) => deliveries.push(delivery)
      :term(term) => terms.push(term)
      :blank | :comment(_) | :bad(_, _) => {}
    }
  }

  Pressing { tank, deliveries, terms, doubtful_lines }
}

// A file is never accepted if a tank, a delivery or a taking in it has a weight like 1.250 kg,
// or a taking has a volume like 1.250 L.
pub proof fn two_readings_are_never_divided(text: Str, at: Int) {
  require 0 <= at < written_lines(text).size
  require split_line(written_lines(text)[at]) returns :cells(row)
    and ((row.size >= 2 and cells.has_two_readings(row[1], "kg"))
      or (row.size >= 3
        and key_of(row[1]) == "took"
        and (cells.has_two_readings(row[2], "kg") or cells.has_two_readings(row[2], "l"))))
  claim not (parse(text) returns _)

  if read_line(written_lines(text)[at]) returns line { prove line is :bad(_, _) }
}

// Shuffling a file's lines changes neither whether it's accepted nor anyone's share.
pub proof fn shuffling_lines_changes_nothing(text: Str, shuffled: Str) {
  require is_permutation(written_lines(text), written_lines(shuffled))
  require read_lines(shuffled) returns _  // It can't fail, so this only rules out a panic.
  claim if parse(text) returns first {
    parse(shuffled) returns second
      and second.tank == first.tank
      and if pressing.divide(first.tank, first.deliveries) returns division {
        pressing.divide(second.tank, second.deliveries) == division
      }
  }

  if parse(text) returns first {
    // Each line is read by itself, so what's read is only shuffled too.
    permutation_map(written_lines(text), written_lines(shuffled), line => read_line(line))
    lines_in_any_order(read_lines(text), read_lines(shuffled))
    if parse(shuffled) returns second {
      prove second.tank == first.tank  // Both files have the same single line for the tank.
      pressing.shuffling_changes_nothing(first.tank, first.deliveries, second.deliveries)
    }
  }
}

// Nor does it change what anyone is poured, is owed or owes.
pub proof fn shuffling_lines_settles_the_same(text: Str, shuffled: Str) {
  require is_permutation(written_lines(text), written_lines(shuffled))
  require read_lines(shuffled) returns _  // It can't fail, so this only rules out a panic.
  claim if parse(text) returns first
      and pressing.divide(first.tank, first.deliveries) returns division
      and settlement.settle(first.tank, division, first.terms) returns settled {
    parse(shuffled) returns second
      and pressing.divide(second.tank, second.deliveries) == division
      and settlement.settle(second.tank, division, second.terms) == settled
  }

  shuffling_lines_changes_nothing(text, shuffled)
  if parse(text) returns first and pressing.divide(first.tank, first.deliveries) returns division {
    terms_in_any_order(read_lines(text), read_lines(shuffled))
    if parse(shuffled) returns second {
      prove second.tank == first.tank
      settlement.shuffling_changes_nothing(first.tank, division, first.terms, second.terms)
    }
  }
}

proof fn lines_in_any_order(a: [Line], b: [Line]) {
  require is_permutation(a, b), is_complete(a)
  claim is_complete(b)
  claim every x: Grams {
    every y: Grams {
      if a.has(:tank(x)) and b.has(:tank(y)) { x == y }
    }
  }

  claim is_permutation(deliveries_in(a), deliveries_in(b))

  // Each delivery occurs as often as its line does, and that's the same in both files.
  prove every delivery: Delivery {
    deliveries_in(a).count_of(delivery) == deliveries_in(b).count_of(delivery)
  } by {
    one_delivery_per_line(a, delivery)
    one_delivery_per_line(b, delivery)
    permutation_count_of(a, b, :delivery(delivery))
  }
}

proof fn one_delivery_per_line(lines: [Line], delivery: Delivery) {
  claim deliveries_in(lines).count_of(delivery) == lines.count_of(:delivery(delivery))

  if not lines.is_empty() { one_delivery_per_line(lines[..lines.size - 1], delivery) }
}

proof fn terms_in_any_order(a: [Line], b: [Line]) {
  require is_permutation(a, b)
  claim is_permutation(terms_in(a), terms_in(b))

  // Each term occurs as often as its line does, and that's the same in both files.
  prove every term: Term { terms_in(a).count_of(term) == terms_in(b).count_of(term) } by {
    one_term_per_line(a, term)
    one_term_per_line(b, term)               // It holds for the shuffled file too.
    permutation_count_of(a, b, :term(term))  // Shuffling keeps each line's count.
  }
}

proof fn one_term_per_line(lines: [Line], term: Term) {
  claim terms_in(lines).count_of(term) == lines.count_of(:term(term))

  if not lines.is_empty() { one_term_per_line(lines[..lines.size - 1], term) }
}

proof fn tolls_are_given_once(lines: [Line]) {
  require is_complete(lines)
  claim settlement.rates_agree(terms_in(lines))

  prove every one in terms_in(lines) {
    every other in terms_in(lines) {
      if one is :toll(grower, _) and other is :toll(name, _) and name == grower { one == other }
    }
  } by {
    if one is :toll(grower, _) { one_toll_for(grower, lines, :term(one), :term(other)) }
  }
}

proof fn one_toll_for(grower: Text, lines: [Line], a: Line, b: Line) {
  require is_complete(lines), lines.has(a), lines.has(b)
  claim if a is :term(:toll(x, _)) and b is :term(:toll(y, _)) and x == grower and y == grower {
    a == b
  }

  prove lines.count(line => line is :term(:toll(name, _)) and name == grower) <= 1
}

proof fn terms_have_deliveries(lines: [Line]) {
  require is_complete(lines)
  claim every term in terms_in(lines) {
    if term is :toll(grower, _) | :taking(grower, _) {
      pressing.has_delivered(grower, deliveries_in(lines))
    }
  }
}
