test "a weight is read exactly, in either unit" (grams: Grams) {
  expect read_weight("{grams} g") == grams
  if grams < 1000 or grams > 9999 {
    expect read_weight("{grams / 1000}.{(grams % 1000).zero_pad(3)} kg") == grams
  }
}

fn reading_of(cell: Str) -> Grams? {
  read_weight(cell) catch _ { return none }
}

test "just the weights from 1.000 kg to 9.999 kg are refused, however they're typed" {
  sign = each("", "+", " +")
  unit = each("kg", " kg", " KG ", "Kg", " \t kg", "\u{a0}kg", "\u{202f}kG")
  for grams in 0..=11_000 {
    expected: Grams? = if 1000 <= grams <= 9999 { none } else { grams }
    expect reading_of("{sign}{grams / 1000}.{(grams % 1000).zero_pad(3)}{unit}") == expected
  }
}

test "a weight of a few kilos can be written in any other way" {
  cell = each("1.25 kg", "1.2500 kg", "01.250 kg", "1.250e0 kg", "1250 g", "125e-2 kg")
  expect read_weight(cell) == 1250
  expect read_weight("1.5e1 kg") == 15_000  // It's as long as 1.250, with its point in that place.
  expect read_weight("-1.250 kg") fails :impossible_count(:weight, _)
  expect read_weight("1.250 g") fails :unreadable_weight(_)
}

test "a weight's spaces and capitals don't matter" {
  expect read_weight(each("412.5kg", " 412.5 KG ", "412.5\u{a0}kg", "412500g")) == 412_500
}

test "a weight is never guessed or rounded" {
  expect read_weight(" ") fails :missing_weight
  cell = each("412", "kg", "412 lb", "5 mg", "1,250 kg", "1 250 kg", "0.0005 kg", "184.000 g")
  expect read_weight(cell) fails :unreadable_weight(_)
  expect read_weight(each("-1 g", "9000000000.001 kg")) fails :impossible_count(:weight, _)
}

test "extra zeros and exponents are read, since they change nothing" {
  expect read_weight(each("1.50000 kg", "1.5e0 kg", "15e2 g", "+1500 g")) == 1500
  expect read_test(each("18.500000%", "1.85E+01%")) == 185_000
}

test "a taking is a weight or a volume" {
  expect read_taking(each("4.58 kg", " 4580G ")) == :weight(4580)
  expect read_taking(each("2.5 L", "2.5l", " 2500 ML ", "2500\u{a0}mL", "+25e2 ml"))
    == :volume(2500)
  expect read_taking(each("0 L", "0 ml")) == :volume(0)
  expect read_taking("9000000000 L") == :volume(9_000_000_000_000)
}

test "a volume is never guessed or rounded" {
  cell =
    each("5", "L", "ml", "75 cl", "1 gal", "5 litres", "5 m l", "5 kg L", "0.0005 L", "750.0 ml")
  expect read_taking(cell) fails :unreadable_taking(_)
  expect read_taking(each("-1 ml", "9000000000.001 L", "9000000000001 ml")) fails :impossible_count(
    :volume, _,
  )
  expect read_taking(each("1.250 L", "+1.250l")) fails :ambiguous_count(:volume, _, 1250)
}

// Returns what's read, or the kind of mistake, with no regard to whether it's a weight or a volume.
fn verdict_on(cell: Str) -> Text {
  oil = read_taking(cell) catch e {
    return match e {
      :ambiguous_count(_, _, figure) => "{figure} or a thousand times that"
      :impossible_count(_, _) => "impossible"
      else => "unreadable"
    }
  }

  match oil {
    :weight(grams) => "{grams}"
    :volume(millilitres) => "{millilitres}"
  }
}

test "a volume is written just as a weight is" {
  sign = each("", "+", "-")
  whole = each("", "0", "1", "9", "01", "12", "9000000000", "9000000000000", "99999999999999999999")
  (weight, volume) = each(("kg", "L"), ("KG", "l"), ("g", "ml"), ("G", "Ml"))
  for rest in [
    "", ".", ".0", ".25", ".000", ".001", ".250", ".2500", ".2501", ".250e0", "e3", ",5",
  ] {
    for gap in ["", " ", " \t ", "\u{202f}"] {
      number = "{sign}{whole}{rest}{gap}"
      expect verdict_on("{number}{volume}") == verdict_on("{number}{weight}")
    }
  }
}

test "a test result is read exactly" (parts: PartsPerMillion) {
  expect read_test("{parts / 10_000}.{(parts % 10_000).zero_pad(4)}%") == parts
}

test "a test result runs from 0% to 100%" {
  expect read_test("0%") == 0
  expect read_test(" 18.25 % ") == 182_500
  expect read_test("100%") == 1_000_000
  impossible = each("-0.0001%", "100.0001%", "182%")
  expect read_test(impossible) fails :impossible_percentage(:test_result, _)
}

test "a test result is never guessed or rounded" {
  expect read_test("") fails :missing_percentage(:test_result)
  cell = each("%", "n/a", "NaN%", "0.18", "18,2%", "18.33333%")
  expect read_test(cell) fails :unreadable_percentage(:test_result, _)
}

test "a rate is read like a test result, and its mistakes are its own" {
  expect read_rate("0%") == 0 and read_rate(" 12.5 % ") == 125_000
  expect read_rate("100%") == 1_000_000
  expect read_rate(" ") fails :missing_percentage(:rate)
  unreadable = each("10", "0.1", "5 kg", "1/8", "8.33333%")
  expect read_rate(unreadable) fails :unreadable_percentage(:rate, _)
  expect read_rate(each("-0.0001%", "100.0001%")) fails :impossible_percentage(:rate, _)
}
