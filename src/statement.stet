// Writes the statement that shows how each share was reached. It has no line numbers, and all of it
// is sorted, so a shuffled file gives the same statement.
import decimal
import unicode
import ./apportion { Share }
import ./pressing { Delivery, Division, Grams }
import ./settlement { Payout, Settlement, Term }

type Statement {
  tank: Grams,
  deliveries: List<Delivery>,
  division: Division,
  by_name: List<Share>,
  spellings: Map<Text, Text>,
  claim_format: ColumnFormat,
  common_factor: Int,
}
  claim is_permutation(@by_name, @division.shares)
  claim is_common_factor(@common_factor, @division)

spec fn is_common_factor(factor: Int, division: Division) -> Bool {
  factor > 0
    and division.total % factor == 0
    and every share in division.shares { share.lost % factor == 0 }
}

pub fn write(
  tank: Grams,
  deliveries: [Delivery],
  terms: [Term],
  division: Division,
  settled: Settlement?,
) -> Text {
  statement = Statement {
    tank,
    deliveries: deliveries.sorted_by(each => (each.grower[..], each.fruit, each.oil)),
    division,
    by_name: division.by_name(),
    spellings: choose_spellings(deliveries),
    claim_format: ColumnFormat.fitting(deliveries.map(delivery => delivery.claimed()), 6),
    common_factor: common_factor(division),
  }

  var parts: List<Text> = [
    "Oil in the tank: {tank} g\n",
    statement.claims(),
    statement.exact_shares(),
    statement.leftovers(),
  ]

  if settled is some(figures) {
    parts.push(statement.final_shares("4. Each grower's share is:"))
    parts.push(statement.dues(figures, terms))
    parts.push(statement.what_is_left(figures))
    parts.push(statement.payouts(figures))
  } else {
    parts.push(statement.final_shares("4. Each grower takes home:"))
  }

  parts.join("\n")
}

// Of a grower's spellings, takes the one that sorts first, and not the one that the file has first.
fn choose_spellings(deliveries: [Delivery]) -> Map<Text, Text> {
  var spellings = Map<Text, Text>()
  for delivery in deliveries {
    edit chosen = spellings.get_or_insert(delivery.grower, delivery.spelling)
    if delivery.spelling < chosen { chosen = delivery.spelling }
  }

  spellings
}

fn common_factor(division: Division) -> Int {
  claim is_common_factor(result, division)

  var factor = division.total
  for share in division.shares { factor = factor.gcd(share.lost) }
  factor
}

fn Statement.name_of(self, grower: Str) -> Text {
  @spellings.get(grower) else panic("every grower has a delivery")
}

// All fractions keep one denominator, so that a reader can compare them.
fn fraction_lost(share: Share, division: Division, factor: Int) -> Text {
  proved require division.shares.has(share), is_common_factor(factor, division)

  // What's printed is exactly the fraction that was lost.
  claim if share.lost == 0 {
    result == "0"
  } else {
    any above: Int {
      any below: Int {
        result == "{above}/{below}" and below > 0 and above * division.total == share.lost * below
      }
    }
  }

  if share.lost == 0 { return "0" }
  "{share.lost / factor}/{division.total / factor}"
}

// Returns a line to add to a heading, or nothing if no tie decided a gram.
fn tie_note(division: Division) -> Str {
  if not apportion.tie_decided_a_gram(division.shares) { return "" }
  "\n   There was an exact tie for the last gram, settled in order of name."
}

fn Statement.claims(self) -> Text {
  fruit = ColumnFormat.fitting(@deliveries.map(delivery => Int(delivery.fruit)), 3)
  oil = ColumnFormat.fitting(@deliveries.map(delivery => Int(delivery.oil)), 4)
  var rows: Rows = [["Grower", "Fruit (kg)", "Oil (%)", "Claim (g)"]]
  for delivery in @deliveries {
    rows.push([
      @name_of(delivery.grower),
      fruit.show(delivery.fruit),
      oil.show(delivery.oil),
      @claim_format.show(delivery.claimed()),
    ])
  }

  all_fruit = fruit.show(@deliveries.sum(delivery => Int(delivery.fruit)))
  section("1. Each delivery claims its weight times its tested oil content.", rows, total: [
    "Total",
    all_fruit,
    "",
    @claim_format.show(@division.total),
  ])
}

fn Statement.exact_shares(self) -> Text {
  var rows: Rows = [["Grower", "Claims (g)", "Rounded down (g)", "Fraction lost"]]
  for share in @by_name {
    rows.push([
      @name_of(share.basis.grower),
      @claim_format.show(share.basis.amount),
      "{share.rounded_down}",
      fraction_lost(share, @division, @common_factor),
    ])
  }

  total = @claim_format.show(@division.total)
  section("2. A grower's exact share is {@tank} g x their claims / {total}.", rows, total: [
    "Total",
    total,
    "{@by_name.sum(share => Int(share.rounded_down))}",
  ])
}

fn Statement.leftovers(self) -> Text {
  leftover = apportion.leftover_grams(@division.shares)
  if leftover == 0 {
    return "3. Every share came out whole, so nothing is left over.\n"
  }

  var rows: Rows = [["Grower", "Fraction lost", "About", "Leftover (g)"]]
  for share in @division.shares {
    thousandths =
      share.lost.mul_div(1000, @division.total, :half_up) else panic("it's at most 1000")
    rows.push([
      @name_of(share.basis.grower),
      fraction_lost(share, @division, @common_factor),
      decimal.text(thousandths, 3),
      "{Int(share.gets_leftover)}",
    ])
  }

  heading = "3. That leaves {leftover} g. The largest fractions lost get one gram apiece."
  section(heading + tie_note(@division), rows, total: ["Total", "", "", "{leftover}"])
}

fn Statement.final_shares(self, heading: Str) -> Text {
  var rows: Rows = [["Grower", "Share (g)"]]
  for share in @by_name { rows.push([@name_of(share.basis.grower), "{share.grams()}"]) }
  section(heading, rows, total: ["Total", "{@by_name.sum(share => share.grams())}"])
}

// Returns a line to add to a heading, or nothing if no taking is a volume.
fn litre_note(terms: [Term]) -> Text {
  if not terms.any(term => term is :taking(_, :volume(_))) { return "" }
  "\n   A litre of oil counts as {pressing.grams_per_litre} g."
}

fn Statement.dues(self, settled: Settlement, terms: [Term]) -> Text {
  accounts = settled.accounts
  rate = ColumnFormat.fitting(accounts.map(account => Int(account.rate)), 4)
  var rows: Rows = [["Grower", "Share (g)", "Toll (%)", "Toll (g)", "Taken (g)", "Due (g)"]]
  for account in accounts {
    rows.push([
      @name_of(account.grower),
      "{account.share}",
      rate.show(account.rate),
      "{account.toll()}",
      "{account.taken}",
      "{account.due()}",
    ])
  }

  heading = "5. The mill's toll, rounded down, and the oil already taken come off each share."
  section(heading + litre_note(terms), rows, total: [
    "Total",
    "{accounts.sum(account => Int(account.share))}",
    "",
    "{accounts.sum(account => account.toll())}",
    "{accounts.sum(account => Int(account.taken))}",
    "{accounts.sum(account => account.due())}",
  ])
}

fn Statement.what_is_left(self, settled: Settlement) -> Text {
  opening = "6. The {settled.left} g left in the tank"
  rationing = settled.rationing else return "{opening} covers what the growers are due.\n"

  factor = common_factor(rationing)
  var rows: Rows = [["Grower", "Due (g)", "Rounded down (g)", "Fraction lost", "Leftover (g)"]]
  for share in rationing.by_name() {
    if share.basis.amount == 0 { continue }
    rows.push([
      @name_of(share.basis.grower),
      "{share.basis.amount}",
      "{share.rounded_down}",
      fraction_lost(share, rationing, factor),
      "{Int(share.gets_leftover)}",
    ])
  }

  heading = "{opening} doesn't cover what the growers are due.\n"
    + "   A grower's exact part is {settled.left} g x their due / {rationing.total}, "
    + "rounded as in 2 and 3.{tie_note(rationing)}"
  section(heading, rows, total: [
    "Total",
    "{rationing.total}",
    "{rationing.shares.sum(share => Int(share.rounded_down))}",
    "",
    "{apportion.leftover_grams(rationing.shares)}",
  ])
}

// The mill's row is below the blank line, since a grower could be called The mill too.
fn Statement.payouts(self, settled: Settlement) -> Text {
  var rows: Rows = [["Grower", "Pour (g)", "Still owed (g)", "Owes back (g)"]]
  for at, account in settled.accounts {
    rows.push(payout_row(@name_of(account.grower), [settled.payouts[at]]))
  }

  rows.push([])
  rows.push(payout_row("The mill", [settled.mill]))
  rows.push(payout_row("Total", settled.payouts + [settled.mill]))
  "7. Pour from the tank:\n\n{line_up(rows)}"
}

fn payout_row(name: Str, payouts: [Payout]) -> List<Text> {
  [
    name,
    "{payouts.sum(payout => Int(payout.poured))}",
    "{payouts.sum(payout => payout.still_owed())}",
    "{payouts.sum(payout => payout.owes_back())}",
  ]
}

type Rows = List<List<Text>>

// A blank line sets the total apart, since a grower could be called Total too.
fn section(heading: Str, take rows: Rows, take total: List<Text>) -> Text {
  rows.push([])
  rows.push(total)
  "{heading}\n\n{line_up(rows)}"
}

const widest_aligned_name = 60

// A wider name is printed in full, but its row isn't lined up, or every row would be as long.
fn line_up(take rows: Rows) -> Text {
  var wide_names = Map<Int, Text>()
  for at, edit row in rows {
    if not row.is_empty() and unicode.display_width(row[0]) > widest_aligned_name {
      wide_names[at] = replace(edit row[0], "")
    }
  }

  aligned = unicode.format_table(rows, [:left, :right, :right, :right, :right, :right])
  var text = ""
  for at, line in aligned.lines() {
    if wide_names.get(at) is some(name) {
      text.add("{marked(name)}  {line.trim_start()}\n")
    } else {
      // The marks go on last, since `format_table` drops them.
      name = rows[at].first() else ""
      figures = line.strip_prefix(name) else panic("a row begins with its name")
      text.add("{marked(name)}{figures}\n")
    }
  }

  text
}

// Without a left-to-right mark on each side, an Arabic or Hebrew name would turn its row around.
fn marked(name: Str) -> Text {
  if name.chars.any(c => is_right_to_left(c)) { "\u{200e}{name}\u{200e}" } else { name }
}

fn is_right_to_left(c: Char) -> Bool {
  c is '\u{590}'..='\u{8ff}' | '\u{fb1d}'..='\u{fdff}' | '\u{fe70}'..='\u{fefc}'
}

// Shows a column of counts as decimals that line up, without zeros that all of them end in.
type ColumnFormat { divisor: Int, places: decimal.Places }

fn ColumnFormat.fitting(counts: [Int], places: decimal.Places) -> ColumnFormat {
  var format = ColumnFormat { divisor: 1, places }
  while format.places > 0 and counts.all(count => count % (format.divisor * 10) == 0) {
    format = ColumnFormat { divisor: format.divisor * 10, places: format.places - 1 }
  }

  format
}

fn ColumnFormat.show(self, count: Int) -> Text {
  require count % @divisor == 0  // Nothing is rounded for show.

  decimal.text(count / @divisor, @places)
}
