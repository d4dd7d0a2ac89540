test "a weight is read exactly, in either unit" (grams: Grams) {
  expect read_weight("{grams} g") == grams
  if grams < 1000 or grams > 9999 {
    expect read_weight("{grams / 1000}.{(grams % 1000).zero_pad(3)} kg") == grams
  }
}

fn reading_of(cell: Str) -> Grams? {
  read_weight(cell) catch _ { return none }
}

test "just the weights from 1.000 kg to 9.999 kg are refused, however they're typed" {
  sign = each("", "+", " +")
  unit = each("kg", " kg", " KG ", "Kg", " \t kg", "\u{a0}kg", "\u{202f}kG")
  for grams in 0..=11_000 {
    expected: Grams? = if 1000 <= grams <= 9999 { none } else { grams }
    expect reading_of("{sign}{grams / 1000}.{(grams % 1000).zero_pad(3)}{unit}") == expected
  }
}

test "a weight of a few kilos can be written in any other way" {
  cell = each("1.25 kg", "1.2500 kg", "01.250 kg", "1.250e0 kg", "1250 g", "125e-2 kg")
  expect read_weight(cell) == 1250
  expect read_weight("1.5e1 kg") == 15_000  // It's as long as 1.250, with its point in that place.
  expect read_weight("-1.250 kg") fails :impossible_weight(_)
  expect read_weight("1.250 g") fails :unreadable_weight(_)
}

test "a weight's spaces and capitals don't matter" {
  expect read_weight(each("412.5kg", " 412.5 KG ", "412.5\u{a0}kg", "412500g")) == 412_500
}

test "a weight is never guessed or rounded" {
  expect read_weight(" ") fails :missing_weight
  cell = each("412", "kg", "412 lb", "5 mg", "1,250 kg", "1 250 kg", "0.0005 kg", "184.000 g")
  expect read_weight(cell) fails :unreadable_weight(_)
  expect read_weight(each("-1 g", "9000000000.001 kg")) fails :impossible_weight(_)
}

test "extra zeros and exponents are read, since they change nothing" {
  expect read_weight(each("1.50000 kg", "1.5e0 kg", "15e2 g", "+1500 g")) == 1500
  expect read_test(each("18.500000%", "1.85E+01%")) == 185_000
}

test "a taking is a weight or a volume" {
  expect read_taking(each("4.58 kg", " 4580G ")) == :weight(4580)
  expect read_taking(each("2.5 L", "2.5l", " 2500 ML ", "2500\u{a0}mL", "+25e2 ml"))
    == :volume(2500)
  expect read_taking(each("0 L", "0 ml")) == :volume(0)
  expect read_taking("9000000000 L") == :volume(9_000_000_000_000)
}

test "a volume is never guessed or rounded" {
  cell =
    each("5", "L", "ml", "75 cl", "1 gal", "5 litres", "5 m l", "5 kg L", "0.0005 L", "750.0 ml")
  expect read_taking(cell) fails :unreadable_taking(_)
  expect read_taking(
    each("-1 ml", "9000000000.001 L", "9000000000001 ml")
  ) fails :impossible_volume(_)
  expect read_taking(each("1.250 L", "+1.250l")) fails :ambiguous_volume(_, 1250)
}

// Returns what's read, or the kind of mistake, with no regard to whether it's a weight or a volume.
fn verdict_on(cell: Str) -> Text {
  oil = read_taking(cell) catch e {
    return match e {
      :ambiguous_weight(_, figure) => "{figure} or a thousand times that"
      :ambiguous_volume(_, figure) => "{figure} or a thousand times that"
      :impossible_weight(_) | :impossible_volume(_) => "impossible"
      else => "unreadable"
    }
  }

  match oil {
    :weight(grams) => "{grams}"
    :volume(millilitres) => "{millilitres}"
  }
}

test "a volume is written just as a weight is" {
  sign = each("", "+", "-")
  whole = each("", "0", "1", "9", "01", "12", "9000000000", "9000000000000", "99999999999999999999")
  (weight, volume) = each(("kg", "L"), ("KG", "l"), ("g", "ml"), ("G", "Ml"))
  for rest in [
    "", ".", ".0", ".25", ".000", ".001", ".250", ".2500", ".2501", ".250e0", "e3", ",5",
  ] {
    for gap in ["", " ", " \t ", "\u{202f}"] {
      number = "{sign}{whole}{rest}{gap}"
      expect verdict_on("{number}{volume}") == verdict_on("{number}{weight}")
    }
  }
}

test "a test result is read exactly" (parts: PartsPerMillion) {
  expect read_test("{parts / 10_000}.{(parts % 10_000).zero_pad(4)}%") == parts
}

test "a test result runs from 0% to 100%" {
  expect read_test("0%") == 0
  expect read_test(" 18.25 % ") == 182_500
  expect read_test("100%") == 1_000_000
  expect read_test(each("-0.0001%", "100.0001%", "182%")) fails :impossible_test(_)
}

test "a test result is never guessed or rounded" {
  expect read_test("") fails :missing_test
  expect read_test(each("%", "n/a", "NaN%", "0.18", "18,2%", "18.33333%")) fails :unreadable_test(_)
}

test "a rate is read like a test result, and its mistakes are its own" {
  expect read_rate("0%") == 0 and read_rate(" 12.5 % ") == 125_000
  expect read_rate("100%") == 1_000_000
  expect read_rate(" ") fails :missing_rate
  expect read_rate(each("10", "0.1", "5 kg", "1/8", "8.33333%")) fails :unreadable_rate(_)
  expect read_rate(each("-0.0001%", "100.0001%")) fails :impossible_rate(_)
}

test "capitals, extra spaces and invisible characters don't make a new grower" {
  other = each("JOSÉ RUIZ", " josé \t ruiz ", "Jose\u{301}\u{a0}Ruiz", "José\u{200b} Ruiz\u{200f}")
  expect read_name(other).key == read_name("José Ruiz").key
}

test "capitals are matched by Unicode's default rules, and not by Turkish ones" {
  expect read_name("Strauß").key == read_name("STRAUSS").key
  expect read_name("Weiß").key == read_name("Weiss").key
  expect read_name("Νίκος").key == read_name("ΝΊΚΟΣ").key
  expect read_name("Işık").key != read_name("IŞIK").key
  expect read_name("ipek").key != read_name("İPEK").key
}

test "a space that's left out, or any other change, makes a new grower" {
  other = each("DeLuca", "De-Luca", "De Luca.", "Luca De", "De Luc\u{430}")
  expect read_name(other).key != read_name("De Luca").key
  expect read_name("Νίκος").key != read_name("ΝΙΚΟΣ").key  // Greek capitals drop their accents.
}

test "accents count, and sort with their letter" {
  expect read_name("José").key != read_name("Jose").key
  expect read_name("Álvarez").key < read_name("bruno").key
  expect read_name("Azzurra").key < read_name("Álvarez").key
}

test "every accented letter comes after its plain one, whatever follows either" {
  script: unicode.Script = each(:latin, :greek, :cyrillic, :hebrew, :arabic, :hiragana, :katakana)
  for code in 0..=0xffff {
    letter = Char.of(u32(code)) else continue
    if unicode.script(letter) != script { continue }
    parts = unicode.nfd("{letter}").char_list()

    // An iota under a Greek letter is matched as a letter of its own, and not as an accent.
    if not unicode.is_letter(letter) or parts.size == 1 or parts[1] == '\u{345}' { continue }
    for rest in ["", " z", "’", "ω", "я", "ی", "李", "🫒", "\u{10ffff}\u{10ffff}"] {
      expect read_name("{parts[0]}{rest}").key < read_name("{letter}").key
    }
  }
}

// Accented letters come just after their plain ones. All else is in Unicode order, including the
// vowel signs of Hindi and Thai.
const alphabet = "' 1 a à á á\u{308} ä b z ø α ά β е ё ж и й "
  + "\u{5d1} \u{5d1}\u{5bc} \u{5d2} \u{627} \u{622} \u{623} \u{628} \u{6cc} "
  + "ज ज\u{93c} झ \u{941} \u{94b} ก \u{e31} า ’ か が き 李 🫒 \u{10fffe} \u{10ffff}"

test "names are in the order of their letters, and no two that differ are one grower" {
  letters = alphabet.words().list()
  start = each([""] + letters)
  var previous = ""
  for first in letters {
    for second in [""] + letters {
      key = read_name("{start}{first}{second}").key
      expect previous < key
      previous = key
    }
  }
}

test "an accent that isn't on a letter is in Unicode order" {
  start = each("", "1", "a ", "\u{10ffff}")
  expect read_name("{start}z").key < read_name("{start}\u{301}").key < read_name("{start}α").key
}

test "a letter with a stroke sorts after Z" {
  expect read_name("Zeno").key < read_name(each("Østby", "Łukasz")).key
}

test "a name is tidied, and has to be printable" {
  expect read_name("  Ana   DÍAZ ").spelling == "Ana DÍAZ"
  expect read_name(each("", " ", "\u{200b}")) fails :missing_name
  expect read_name("Ana\u{1b}[2J") fails :unprintable_name
}
