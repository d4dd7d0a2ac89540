test "a name is tidied, and has to be printable" {
  expect read_name("  Ana   DÍAZ ").spelling == "Ana DÍAZ"
  expect read_name(each("", " ", "\u{200b}")) fails :missing_name
  expect read_name("Ana\u{1b}[2J") fails :unprintable_name
}

test "capitals, extra spaces and invisible characters don't make a new grower" {
  other = each("JOSÉ RUIZ", " josé \t ruiz ", "Jose\u{301}\u{a0}Ruiz", "José\u{200b} Ruiz\u{200f}")
  expect read_name(other).key == read_name("José Ruiz").key
}

test "capitals are matched by Unicode's default rules, and not by Turkish ones" {
  expect read_name("Strauß").key == read_name("STRAUSS").key
  expect read_name("Weiß").key == read_name("Weiss").key
  expect read_name("Νίκος").key == read_name("ΝΊΚΟΣ").key
  expect read_name("Işık").key != read_name("IŞIK").key
  expect read_name("ipek").key != read_name("İPEK").key
}

test "a space that's left out, or any other change, makes a new grower" {
  other = each("DeLuca", "De-Luca", "De Luca.", "Luca De", "De Luc\u{430}")
  expect read_name(other).key != read_name("De Luca").key
  expect read_name("Νίκος").key != read_name("ΝΙΚΟΣ").key  // Greek capitals drop their accents.
}

test "accents count, and sort with their letter" {
  expect read_name("José").key != read_name("Jose").key
  expect read_name("Álvarez").key < read_name("bruno").key
  expect read_name("Azzurra").key < read_name("Álvarez").key
}

test "every accented letter comes after its plain one, whatever follows either" {
  script: unicode.Script = each(:latin, :greek, :cyrillic, :hebrew, :arabic, :hiragana, :katakana)
  for code in 0..=0xffff {
    letter = Char.of(u32(code)) else continue
    if unicode.script(letter) != script { continue }
    parts = unicode.nfd("{letter}").char_list()

    // An iota under a Greek letter is matched as a letter of its own, and not as an accent.
    if not unicode.is_letter(letter) or parts.size == 1 or parts[1] == '\u{345}' { continue }
    for rest in ["", " z", "’", "ω", "я", "ی", "李", "🫒", "\u{10ffff}\u{10ffff}"] {
      expect read_name("{parts[0]}{rest}").key < read_name("{letter}").key
    }
  }
}

// Accented letters come just after their plain ones. All else is in Unicode order, including the
// vowel signs of Hindi and Thai.
const alphabet = "' 1 a à á á\u{308} ä b z ø α ά β е ё ж и й "
  + "\u{5d1} \u{5d1}\u{5bc} \u{5d2} \u{627} \u{622} \u{623} \u{628} \u{6cc} "
  + "ज ज\u{93c} झ \u{941} \u{94b} ก \u{e31} า ’ か が き 李 🫒 \u{10fffe} \u{10ffff}"

test "names are in the order of their letters, and no two that differ are one grower" {
  letters = alphabet.words().list()
  start = each([""] + letters)
  var previous = ""
  for first in letters {
    for second in [""] + letters {
      key = read_name("{start}{first}{second}").key
      expect previous < key
      previous = key
    }
  }
}

test "an accent that isn't on a letter is in Unicode order" {
  start = each("", "1", "a ", "\u{10ffff}")
  expect read_name("{start}z").key < read_name("{start}\u{301}").key < read_name("{start}α").key
}

test "a letter with a stroke sorts after Z" {
  expect read_name("Zeno").key < read_name(each("Østby", "Łukasz")).key
}
