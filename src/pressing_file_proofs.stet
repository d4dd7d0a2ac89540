// What's proved of whole files, and then the lemmas that those proofs and `parse` rest on.
part of pressing_file

// A file is never accepted if a tank, a delivery or a taking in it has a weight like 1.250 kg,
// or a taking has a volume like 1.250 L.
pub proof fn two_readings_are_never_divided(text: Str, at: Int) {
  require 0 <= at < written_lines(text).size
  require split_line(written_lines(text)[at]) returns :cells(row)
    and ((row.size >= 2 and cells.has_two_readings(row[1], "kg"))
      or (row.size >= 3
        and key_of(row[1]) == "took"
        and (cells.has_two_readings(row[2], "kg") or cells.has_two_readings(row[2], "l"))))
  claim not (parse(text) returns _)

  if read_line(written_lines(text)[at]) returns line { prove line is :bad(_, _) }
}

// Shuffling a file's lines changes neither whether it's accepted nor anyone's share.
pub proof fn shuffling_lines_changes_nothing(text: Str, shuffled: Str) {
  require is_permutation(written_lines(text), written_lines(shuffled))
  require read_lines(shuffled) returns _  // It can't fail, so this only rules out a panic.
  claim if parse(text) returns first {
    parse(shuffled) returns second
      and second.tank == first.tank
      and if pressing.divide(first.tank, first.deliveries) returns division {
        pressing.divide(second.tank, second.deliveries) == division
      }
  }

  if parse(text) returns first {
    // Each line is read by itself, so what's read is only shuffled too.
    permutation_map(written_lines(text), written_lines(shuffled), line => read_line(line))
    lines_in_any_order(read_lines(text), read_lines(shuffled))
    if parse(shuffled) returns second {
      prove second.tank == first.tank  // Both files have the same single line for the tank.
      pressing.shuffling_changes_nothing(first.tank, first.deliveries, second.deliveries)
    }
  }
}

// Nor does it change what anyone is poured, is owed or owes.
pub proof fn shuffling_lines_settles_the_same(text: Str, shuffled: Str) {
  require is_permutation(written_lines(text), written_lines(shuffled))
  require read_lines(shuffled) returns _  // It can't fail, so this only rules out a panic.
  claim if parse(text) returns first
      and pressing.divide(first.tank, first.deliveries) returns division
      and settlement.settle(first.tank, division, first.terms) returns settled {
    parse(shuffled) returns second
      and pressing.divide(second.tank, second.deliveries) == division
      and settlement.settle(second.tank, division, second.terms) == settled
  }

  shuffling_lines_changes_nothing(text, shuffled)
  if parse(text) returns first and pressing.divide(first.tank, first.deliveries) returns division {
    lines_in_any_order(read_lines(text), read_lines(shuffled))
    if parse(shuffled) returns second {
      prove second.tank == first.tank
      settlement.shuffling_changes_nothing(first.tank, division, first.terms, second.terms)
    }
  }
}

proof fn lines_in_any_order(a: [Line], b: [Line]) {
  require is_permutation(a, b), is_complete(a)
  claim is_complete(b)
  claim every x: Grams {
    every y: Grams {
      if a.has(:tank(x)) and b.has(:tank(y)) { x == y }
    }
  }

  claim is_permutation(deliveries_in(a), deliveries_in(b))
  claim is_permutation(terms_in(a), terms_in(b))

  picking_in_any_order(a, b, line => if line is :delivery(delivery) {
    some(delivery)
  } else {
    none
  })

  picking_in_any_order(a, b, line => if line is :term(term) { some(term) } else { none })
}

// Shuffling the lines only shuffles whatever is picked out of them.
proof fn picking_in_any_order<T: Exact>(a: [Line], b: [Line], pick: fn(Line) -> T?) {
  require is_permutation(a, b)
  claim is_permutation(a.filter_map(pick), b.filter_map(pick))

  // Each item occurs as often as the lines that give it, and that's the same in both files.
  prove every item in a.filter_map(pick) + b.filter_map(pick) {
    a.filter_map(pick).count_of(item) == b.filter_map(pick).count_of(item)
  } by {
    one_item_per_line(a, pick, item)
    one_item_per_line(b, pick, item)  // It holds for the shuffled file too.
  }
}

proof fn one_item_per_line<T: Exact>(lines: [Line], pick: fn(Line) -> T?, item: T) {
  claim lines.filter_map(pick).count_of(item) == lines.count(line => pick(line) == some(item))

  if not lines.is_empty() { one_item_per_line(lines[..lines.size - 1], pick, item) }
}

proof fn tolls_are_given_once(lines: [Line]) {
  require is_complete(lines)
  claim settlement.rates_agree(terms_in(lines))

  prove every one in terms_in(lines) {
    every other in terms_in(lines) {
      if one is :toll(grower, _) and other is :toll(name, _) and name == grower { one == other }
    }
  } by {
    if one is :toll(grower, _) { one_toll_for(grower, lines, :term(one), :term(other)) }
  }
}

proof fn one_toll_for(grower: Text, lines: [Line], a: Line, b: Line) {
  require is_complete(lines), lines.has(a), lines.has(b)
  claim if a is :term(:toll(x, _)) and b is :term(:toll(y, _)) and x == grower and y == grower {
    a == b
  }

  prove lines.count(line => line is :term(:toll(name, _)) and name == grower) <= 1
}

proof fn terms_have_deliveries(lines: [Line]) {
  require is_complete(lines)
  claim every term in terms_in(lines) {
    if term is :toll(grower, _) | :taking(grower, _) {
      pressing.has_delivered(grower, deliveries_in(lines))
    }
  }
}

spec fn lines_about(subject: Subject, lines: [Line]) -> Int {
  lines.count(line => sole_subject(line) == subject)
}

spec fn has_no_problems(lines: [Line], strangers: Set<Text>) -> Bool {
  every subject: Subject { lines_about(subject, lines) <= 1 } and every line in lines {
    line is not :bad(_, _)
      and not (line is :term(:toll(grower, _) | :taking(grower, _)) and strangers.has(grower))
  }
}

proof fn complete_without_problems(lines: [Line], strangers: Set<Text>) {
  require every name: Text {
    strangers.has(name) == (has_terms(name, lines) and not tried_to_deliver(name, lines))
  }

  claim is_complete(lines) == (has_no_problems(lines, strangers) and lines_about(:tank, lines) > 0)

  if lines.all(line => line is not :bad(_, _)) {
    prove lines_about(:tank, lines) == lines.count(line => line is :tank(_))
    prove lines_about(:mill_toll, lines) == lines.count(line => line is :term(:mill_toll(_)))
    prove every grower: Text {
      lines_about(:toll(grower), lines)
        == lines.count(line => line is :term(:toll(name, _)) and name == grower)
    }

    prove every subject: Subject {
      if subject is :delivery(_) | :taking(_) { lines_about(subject, lines) == 0 }
    }
  }
}
