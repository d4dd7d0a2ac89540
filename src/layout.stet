// Lays out the statement's tables, whatever they say.
import decimal
import unicode

// A row is a name and then its figures, which are in ASCII. It may stop short of the last column.
pub type Rows = List<List<Text>>

// A wider name is printed in full, but its row isn't lined up, or every row would be as long.
const widest_aligned_name = 60

// A blank line sets the closing rows apart, since a grower could be called Total or The mill too.
pub fn section(heading: Str, rows: Rows, closing: Rows) -> Text {
  var widths = List<Int>()
  for row in rows { widen_to_fit(edit widths, row) }
  for row in closing { widen_to_fit(edit widths, row) }

  var text = "{heading}\n\n"
  for row in rows { add_row(edit text, row, widths) }
  text.add("\n")
  for row in closing { add_row(edit text, row, widths) }
  text
}

fn widen_to_fit(edit widths: List<Int>, row: [Text]) {
  widths.grow_to(row.size, 0)
  name_width = unicode.display_width(row[0])
  if name_width <= widest_aligned_name { widths[0] = max(widths[0], name_width) }
  for at in 1..row.size { widths[at] = max(widths[at], row[at].size) }
}

// The name is on the left of its column, and each figure on the right of its own.
fn add_row(edit text: Text, row: [Text], widths: [Int]) {
  var figures = ""
  for at in 1..row.size { figures.add("  {row[at].pad_start(widths[at])}") }

  name_width = unicode.display_width(row[0])
  if name_width <= widest_aligned_name {
    text.add("{marked(row[0])}{" ".repeat(widths[0] - name_width)}{figures}\n")
  } else {
    text.add("{marked(row[0])}  {figures.trim_start()}\n")
  }
}

// Without a left-to-right mark on each side, an Arabic or Hebrew name would turn its row around.
fn marked(name: Str) -> Text {
  if name.chars.any(c => is_right_to_left(c)) { "\u{200e}{name}\u{200e}" } else { name }
}

fn is_right_to_left(c: Char) -> Bool {
  c is '\u{590}'..='\u{8ff}' | '\u{fb1d}'..='\u{fdff}' | '\u{fe70}'..='\u{fefc}'
}

// Shows a column of counts as decimals that line up, without zeros that all of them end in.
pub type ColumnFormat { divisor: Int, places: decimal.Places }

pub fn ColumnFormat.fitting(counts: [Int], places: decimal.Places) -> ColumnFormat {
  var format = ColumnFormat { divisor: 1, places }
  while format.places > 0 and counts.all(count => count % (format.divisor * 10) == 0) {
    format = ColumnFormat { divisor: format.divisor * 10, places: format.places - 1 }
  }

  format
}

pub fn ColumnFormat.show(self, count: Int) -> Text {
  require count % @divisor == 0  // Nothing is rounded for show.

  decimal.text(count / @divisor, @places)
}
