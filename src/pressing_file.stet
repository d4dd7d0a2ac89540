// Reads a whole pressing file, and checks that its lines fit together, whatever their order.
part pressing_file_proofs

import ./cells
import ./pressing { Delivery, Grams }
import ./pressing_line { Line, Subject, key_of, read_line, split_line }
import ./settlement { Term }
import ./warnings { DoubtfulLine }

pub data Pressing {
  tank: Grams,
  deliveries: List<Delivery>,
  terms: List<Term>,
  doubtful_lines: List<DoubtfulLine>,
}

// Everything that's wrong with a file, so that the operator can mend it in one go.
pub data Unreadable { problems: List<Text> }

pub fn parse(text: Str) -> Pressing {
  claim succeeds == is_complete(read_lines(text))

  // No delivery, toll or taking is dropped, repeated or altered.
  claim if succeeds { result.deliveries == deliveries_in(read_lines(text)) }
  claim if succeeds { result.terms == terms_in(read_lines(text)) }
  claim if succeeds { read_lines(text).has(:tank(result.tank)) }
  claim if succeeds {
    result.doubtful_lines == warnings.find_doubtful(read_lines(text))
  }

  // No toll has two rates, and whoever has a toll or a taking has a delivery.
  claim if succeeds { settlement.rates_agree(result.terms) }
  claim if succeeds {
    every term in result.terms {
      if term is :toll(grower, _) | :taking(grower, _) {
        pressing.has_delivered(grower, result.deliveries)
      }
    }
  }

  lines = read_lines(text)
  problems = find_problems(lines)
  if not problems.is_empty() { fail Unreadable { problems } }

  doubtful_lines = warnings.find_doubtful(lines)
  spec all = lines
  proof terms_have_deliveries(all)
  proof tolls_are_given_once(all)
  var tank: Grams = 0, deliveries = List<Delivery>(), terms = List<Term>()
  for at, line in take lines {
    invariant all[..at].count(done => done is :tank(_)) == 0 or all.has(:tank(tank))

    match take line {
      :tank(grams) => tank = grams
      :delivery(delivery) => deliveries.push(delivery)
      :term(term) => terms.push(term)
      :blank | :comment(_) | :bad(_, _) => {}
    }
  }

  Pressing { tank, deliveries, terms, doubtful_lines }
}

spec fn deliveries_in(lines: [Line]) -> [Delivery] {
  lines.filter_map(line => if line is :delivery(delivery) { some(delivery) } else { none })
}

spec fn terms_in(lines: [Line]) -> [Term] {
  lines.filter_map(line => if line is :term(term) { some(term) } else { none })
}

// All that stands between one line ending and the next, with nothing dropped.
spec fn written_lines(text: Str) -> [Str] {
  text.replace("\r\n", "\n").replace("\r", "\n").split_text("\n")
}

// A lone CR ends a line too, or a comment could swallow the delivery after it.
fn read_lines(text: Str) -> List<Line> {
  // Every line is read once, by itself, and in the same way wherever it stands.
  claim result == written_lines(text).map(line => read_line(line))

  text.replace("\r\n", "\n").replace("\r", "\n").split_text("\n").map(line => read_line(line))
}

// There's exactly one tank, no toll is given twice, no line is bad, and whoever has a toll or a
// taking has a delivery.
spec fn is_complete(lines: [Line]) -> Bool {
  lines.count(line => line is :tank(_)) == 1
    and lines.count(line => line is :term(:mill_toll(_))) <= 1
    and every grower: Text {
      lines.count(line => line is :term(:toll(name, _)) and name == grower) <= 1
    }
    and every line in lines { line is not :bad(_, _) }
    and every line in lines {
      if line is :term(:toll(grower, _) | :taking(grower, _)) {
        any other in lines { other is :delivery(delivery) and delivery.grower == grower }
      }
    }
}

// Lists all that's wrong with a file, in the order of its lines.
fn find_problems(lines: [Line]) -> List<Text> {
  claim result.is_empty() == is_complete(lines)

  strangers = find_strangers(lines)
  var problems = List<Text>(), first_lines = Map<Subject, Int>()
  for at, line in lines {
    invariant every subject: Subject {
      first_lines.has(subject) == (lines_about(subject, lines[..at]) > 0)
    }

    invariant problems.is_empty() == has_no_problems(lines[..at], strangers)

    if sole_subject(line) is some(subject) {
      if first_lines.get(subject) is some(first) {
        what = if subject is :tank { "the tank" } else { "this toll" }
        problems.push("line {at + 1}: {what} was already given on line {first}")
        continue
      }

      first_lines[subject] = at + 1
    }

    if line is :bad(_, problem) { problems.push("line {at + 1}: {problem}") }
    if line is :term(:toll(grower, _) | :taking(grower, _)) and strangers.has(grower) {
      problems.push("line {at + 1}: this name has no delivery, so check its spelling")
    }
  }

  proof complete_without_problems(lines, strangers)
  if not first_lines.has(:tank) {
    problems.push("the tank is missing: add a line such as: tank, 184.35 kg")
  }

  problems
}

// Returns the line's subject, if a file may have only one line about it.
fn sole_subject(line: Line) -> Subject? {
  match line {
    :tank(_) | :bad(some(:tank), _) => :tank
    :term(:mill_toll(_)) | :bad(some(:mill_toll), _) => :mill_toll
    :term(:toll(grower, _)) | :bad(some(:toll(grower)), _) => :toll(grower)
    else => none
  }
}

spec fn has_terms(name: Text, lines: [Line]) -> Bool {
  any line in lines {
    line is :term(:toll(grower, _) | :taking(grower, _)) and grower == name
  }
}

spec fn tried_to_deliver(name: Text, lines: [Line]) -> Bool {
  any line in lines {
    (line is :delivery(delivery) and delivery.grower == name)
      or (line is :bad(some(:delivery(grower)), _) and grower == name)
  }
}

// Returns the names that have a toll or a taking, but no delivery. A delivery with a mistake in it
// will do, since that mistake is the one to mend.
fn find_strangers(lines: [Line]) -> Set<Text> {
  claim every name: Text {
    result.has(name) == (has_terms(name, lines) and not tried_to_deliver(name, lines))
  }

  var named = Set<Text>()
  for at, line in lines {
    invariant every name: Text { named.has(name) == has_terms(name, lines[..at]) }

    if line is :term(:toll(grower, _) | :taking(grower, _)) { named.add(grower) }
  }

  for at, line in lines {
    invariant every name: Text {
      named.has(name) == (has_terms(name, lines) and not tried_to_deliver(name, lines[..at]))
    }

    if line is :delivery(delivery) { _ = named.swap_remove(delivery.grower) }
    if line is :bad(some(:delivery(grower)), _) { _ = named.swap_remove(grower) }
  }

  named
}
