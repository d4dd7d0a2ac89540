// Reads growers' names, and decides which are the same grower and what order they come in.
import unicode

pub table Mistake  | message: Str {
  missing_name     | "the grower's name is missing"
  unprintable_name | "the grower's name has a control character in it"
}

// Names with the same `key` are the same grower. Keys also put growers in order.
pub data Name { key: Text, spelling: Text }

// Drops invisible characters and extra spaces. Whether there's a space at all still counts.
pub fn read_name(cell: Str) -> Name {
  var visible = ""
  for c in cell.chars {
    if not unicode.is_default_ignorable(c) { visible.push_char(c) }
  }

  spelling = unicode.nfc(unicode.words(visible).join(" "))
  if spelling.is_empty() { fail Mistake.missing_name }
  if spelling.chars.any(c => c.is_unsafe_to_print()) { fail Mistake.unprintable_name }

  Name { key: key_for(spelling), spelling }
}

const last_char: Char = '\u{10ffff}'

// An accented letter becomes its plain one, `last_char` and the accent. So it sorts after anything
// else that can follow the plain letter, and before the next letter.
fn key_for(spelling: Str) -> Text {
  decomposed = unicode.nfd(unicode.name_key(spelling))
  if decomposed.is_ascii() { return decomposed }

  var key = "", is_on_letter = false
  for c in decomposed.chars {
    if not is_mark(c) {
      is_on_letter = unicode.is_letter(c)
    } else if is_on_letter and is_accent(c) {
      key.push_char(last_char)
    }

    key.push_char(c)

    // A name's own `last_char` mustn't pass for the start of an accent.
    if c == last_char { key.push(' ') }
  }

  key
}

fn is_mark(c: Char) -> Bool {
  unicode.category(c) is :nonspacing_mark | :spacing_mark | :enclosing_mark
}

const diacritics = code_points_with("Diacritic")

fn code_points_with(property: Str) -> Set<Int> {
  ranges = unicode.property_ranges(property) else panic("it's a property in Unicode")
  var codes = Set<Int>()
  for range in ranges.chunks(2) {
    for code in range[0]..=range[1] { codes.add(code) }
  }

  codes
}

// An accent is a mark that scripts share, or one script's own diacritic. That leaves out marks
// such as the vowel signs of Hindi and Thai, which have their own places in those alphabets.
fn is_accent(mark: Char) -> Bool {
  unicode.script(mark) is :inherited or diacritics.has(Int(mark))
}
