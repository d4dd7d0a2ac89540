// Reads the cells that hold a figure: a weight, a taking, a test result and a toll's rate.
import decimal
import unicode
import ./pressing { Grams, Millilitres, PartsPerMillion, Quantity }

// Weights and volumes are written alike, each in a small unit or in a thousand of those.
pub table Measure | small: Str | large: Str {
  weight          | "g"        | "kg"
  volume          | "ml"       | "L"
}

// A number of grams or of millilitres, which have the same range.
pub type Count = Int where 0 <= it <= pressing.max_grams

// Test results and rates are written alike too.
pub table Percentage | noun: Str     | example: Str {
  test_result        | "test result" | "18.25%"
  rate               | "rate"        | "12.5%"
}

// The cases that hold a Text hold the cell as it was written.
pub type Mistake =
  | missing_weight
  | unreadable_weight(Text)
  | unreadable_taking(Text)
  | ambiguous_count(Measure, Text, Count)
  | impossible_count(Measure, Text)
  | missing_percentage(Percentage)
  | unreadable_percentage(Percentage, Text)
  | impossible_percentage(Percentage, Text)

pub fn Mistake.message(self) -> Text {
  match self {
    :missing_weight => "the weight is missing"
    :unreadable_weight(cell) =>
      "can't read the weight \"{cell}\": write it to the gram, as in 412.5 kg or 412500 g"
    :unreadable_taking(cell) => "can't read the weight or volume \"{cell}\": "
      + "write it to the gram or millilitre, as in 4.58 kg, 4580 g, 5 L or 750 ml"
    :ambiguous_count(measure, cell, count) =>
      "the {measure.name} \"{cell}\" can be read in two ways: "
        + "write {count} {measure.large} or {count} {measure.small}"
    :impossible_count(measure, cell) => "the {measure.name} \"{cell}\" is impossible: "
      + "it must be from 0 to {pressing.max_grams / 1000} {measure.large}"
    :missing_percentage(:test_result) => "the test result is missing"
    :missing_percentage(:rate) => "the toll's rate is missing"
    :unreadable_percentage(kind, cell) =>
      "can't read the {kind.noun} \"{cell}\": write it as in {kind.example}, with up to 4 decimals"
    :impossible_percentage(kind, cell) =>
      "the {kind.noun} \"{cell}\" is impossible: it must be from 0% to 100%"
  }
}

// From 1.000 to 9.999 of `unit`, in any capitals, and with or without a + or a space before it.
pub spec fn has_two_readings(cell: Str, unit: Str) -> Bool {
  any thousandths in 1000..=9999 {
    any sign in ["", "+"] {
      any gap in ["", " "] {
        unicode.trim(cell).bytes.lower_ascii()
          == sign.bytes + fixed_point_text(thousandths, 3) + gap.bytes + unit.bytes
      }
    }
  }
}

// The unit is required, since a guess could be wrong by a factor of a thousand.
pub fn read_weight(cell: Str) -> Grams {
  claim if has_two_readings(cell, "kg") { fails }
  claim if unicode.trim(cell).bytes.last() is some('l' | 'L') { fails }  // It's never a volume.

  // Any other that's written in full is read exactly, in either unit, ignoring outer spaces.
  claim every grams: Grams {
    if unicode.trim(cell) == "{grams} g" { succeeds and result == grams }
  }

  claim every grams: Grams {
    if unicode.trim(cell).bytes == fixed_point_text(grams, 3) + " kg".bytes {
      if 1000 <= grams <= 9999 { fails } else { succeeds and result == grams }
    }
  }

  written = unicode.trim(cell)
  if written.is_empty() { fail Mistake.missing_weight }
  read_count(written, :weight) else fail Mistake.unreadable_weight(written)
}

// True of every weight, even one that can't be read, so long as it has its unit.
pub fn ends_in_weight_unit(cell: Str) -> Bool {
  claim if has_two_readings(cell, "kg") or read_weight(cell) returns _ { result }

  unicode.trim(cell).bytes.last() is some('g' | 'G')
}

// Only a taking may be a volume. Both of a volume's units end in L, and neither of a weight's does.
pub fn read_taking(cell: Str) -> Quantity {
  claim if has_two_readings(cell, "kg") or has_two_readings(cell, "l") { fails }

  // A weight is read as it is on any other line, and nothing else is taken for one.
  claim if read_weight(cell) returns grams { succeeds and result == :weight(grams) }
  claim if succeeds and result is :weight(grams) {
    read_weight(cell) returns read and read == grams
  }

  // Any other volume that's written in full is read exactly, in either unit.
  claim every millilitres: Millilitres {
    if unicode.trim(cell) == "{millilitres} ml" { succeeds and result == :volume(millilitres) }
  }

  claim every millilitres: Millilitres {
    if unicode.trim(cell).bytes == fixed_point_text(millilitres, 3) + " L".bytes {
      if 1000 <= millilitres <= 9999 { fails } else { succeeds and result == :volume(millilitres) }
    }
  }

  written = unicode.trim(cell)
  if written.is_empty() { fail Mistake.missing_weight }

  measure: Measure = if written.bytes.last() is some('l' | 'L') { :volume } else { :weight }
  count = read_count(written, measure) else fail Mistake.unreadable_taking(written)
  if measure is :volume { :volume(count) } else { :weight(count) }
}

// Returns none if `written` isn't a number with one of the measure's units.
fn read_count(written: Str, measure: Measure) -> Count? {
  lower = written.lower_ascii()
  count =
    Count.of(try parse_count(lower, measure)) else fail Mistake.impossible_count(measure, written)
  if may_separate_thousands(lower, measure) {
    fail Mistake.ambiguous_count(measure, written, count)
  }

  count
}

fn parse_count(lower: Str, measure: Measure) -> Int? {
  claim every count: Count {
    if lower == "{count} {measure.small}" { result == count }
  }

  claim every count: Count {
    if lower.bytes == fixed_point_text(count, 3) + " ".bytes + measure.large.bytes.lower_ascii() {
      result == count
    }
  }

  (number, is_large) = try cut_unit(lower, measure)

  // Unlike `read`, `read_entered` refuses 184.000 g, which is how much of Europe writes 184000 g.
  if is_large { decimal.read(number, 3) } else { decimal.read_entered(number, 0) }
}

// Much of Europe writes 1250 kg as 1.250 kg, and 1250 L as 1.250 L.
fn may_separate_thousands(lower: Str, measure: Measure) -> Bool {
  claim every thousandths in 1000..=9999 {
    every sign in ["", "+"] {
      every gap in ["", " "] {
        if lower.bytes
            == sign.bytes
              + fixed_point_text(thousandths, 3)
              + gap.bytes
              + measure.large.bytes.lower_ascii() {
          result
        }
      }
    }
  }

  some((number, true)) = cut_unit(lower, measure) else return false
  number.trim_prefix("+").bytes is ['1'..='9', '.', '0'..='9', '0'..='9', '0'..='9']
}

// Returns the number before the unit, and whether that's the large one. Of a measure's two units,
// one ends in the other, so the longer is tried first.
fn cut_unit(lower: Str, measure: Measure) -> (Str, Bool)? {
  match measure {
    :weight if lower.strip_suffix("kg") is some(number) => (trim_number(number), true)
    :weight => (trim_number(try lower.strip_suffix("g")), false)
    :volume if lower.strip_suffix("ml") is some(number) => (trim_number(number), false)
    :volume => (trim_number(try lower.strip_suffix("l")), true)
  }
}

// `unicode.trim` would drop the usual space before a unit too, but proofs follow this more easily.
fn trim_number(text: Str) -> Str {
  claim every grams: Grams {
    if text == "{grams} " { result == "{grams}" }
  }

  claim every grams: Grams {
    if text.bytes == fixed_point_text(grams, 3) + " ".bytes {
      result.bytes == fixed_point_text(grams, 3)
    }
  }

  unicode.trim(text.trim_suffix(" "))
}

pub fn read_test(cell: Str) -> PartsPerMillion {
  // A percentage that's written in full is read exactly, or refused if it's impossible.
  claim every parts: Int {
    if unicode.trim(cell).bytes == fixed_point_text(parts, 4) + "%".bytes {
      if 0 <= parts <= 1_000_000 { succeeds and result == parts } else { fails }
    }
  }

  read_percentage(cell, :test_result)
}

// A rate is written just like a test result.
pub fn read_rate(cell: Str) -> PartsPerMillion {
  claim succeeds == (read_test(cell) returns _)
  claim if succeeds { result == read_test(cell) }
  claim if ends_in_weight_unit(cell) { fails }

  read_percentage(cell, :rate)
}

// The % is required, since a spreadsheet may save 18% as 0.18.
fn read_percentage(cell: Str, kind: Percentage) -> PartsPerMillion {
  written = unicode.trim(cell)
  if written.is_empty() { fail Mistake.missing_percentage(kind) }

  number = written.strip_suffix("%") else fail Mistake.unreadable_percentage(kind, written)
  parts =
    decimal.read(unicode.trim(number), 4) else fail Mistake.unreadable_percentage(kind, written)
  PartsPerMillion.of(parts) else fail Mistake.impossible_percentage(kind, written)
}
