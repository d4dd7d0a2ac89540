// Writes the statement that shows how each share was reached. It has no line numbers, and all of it
// is sorted, so a shuffled file gives the same statement.
import decimal
import ./apportion { Share }
import ./layout { ColumnFormat, Rows, section }
import ./pressing { Delivery, Division, Grams }
import ./settlement { Payout, Settlement, Term }

type Statement {
  tank: Grams,
  deliveries: List<Delivery>,
  division: Division,
  by_name: List<Share>,
  spellings: Map<Text, Text>,
  claim_format: ColumnFormat,
}
  claim is_permutation(@by_name, @division.shares)

pub fn write(
  tank: Grams,
  deliveries: [Delivery],
  terms: [Term],
  division: Division,
  settled: Settlement?,
) -> Text {
  statement = Statement {
    tank,
    deliveries: deliveries.sorted_by(each => (each.grower[..], each.fruit, each.oil)),
    division,
    by_name: division.by_name(),
    spellings: choose_spellings(deliveries),
    claim_format: ColumnFormat.fitting(deliveries.map(delivery => delivery.claimed()), 6),
  }

  var parts: List<Text> = [
    "Oil in the tank: {tank} g\n",
    statement.part_1_claims(),
    statement.part_2_exact_shares(),
    statement.part_3_leftovers(),
  ]

  if settled is some(figures) {
    parts.push(statement.part_4_final_shares("4. Each grower's share is:"))
    parts.push(statement.part_5_dues(figures, terms))
    parts.push(statement.part_6_what_is_left(figures))
    parts.push(statement.part_7_payouts(figures))
  } else {
    parts.push(statement.part_4_final_shares("4. Each grower takes home:"))
  }

  parts.join("\n")
}

// Of a grower's spellings, takes the one that sorts first, and not the one that the file has first.
fn choose_spellings(deliveries: [Delivery]) -> Map<Text, Text> {
  var spellings = Map<Text, Text>()
  for delivery in deliveries {
    edit chosen = spellings.get_or_insert(delivery.grower, delivery.spelling)
    if delivery.spelling < chosen { chosen = delivery.spelling }
  }

  spellings
}

fn Statement.name_of(self, grower: Str) -> Text {
  @spellings.get(grower) else panic("every grower has a delivery")
}

fn Statement.part_1_claims(self) -> Text {
  fruit = ColumnFormat.fitting(@deliveries.map(delivery => Int(delivery.fruit)), 3)
  oil = ColumnFormat.fitting(@deliveries.map(delivery => Int(delivery.oil)), 4)
  var rows: Rows = [["Grower", "Fruit (kg)", "Oil (%)", "Claim (g)"]]
  for delivery in @deliveries {
    rows.push([
      @name_of(delivery.grower),
      fruit.show(delivery.fruit),
      oil.show(delivery.oil),
      @claim_format.show(delivery.claimed()),
    ])
  }

  all_fruit = fruit.show(@deliveries.sum(delivery => Int(delivery.fruit)))
  total_row: List<Text> = ["Total", all_fruit, "", @claim_format.show(@division.total)]
  heading = "1. Each delivery claims its weight times its tested oil content."
  section(heading, rows, closing: [total_row])
}

fn Statement.part_2_exact_shares(self) -> Text {
  factor = common_factor(@division)
  var rows: Rows = [["Grower", "Claims (g)", "Rounded down (g)", "Fraction lost"]]
  for share in @by_name {
    rows.push([
      @name_of(share.basis.grower),
      @claim_format.show(share.basis.amount),
      "{share.rounded_down}",
      fraction_lost(share, @division, factor),
    ])
  }

  total = @claim_format.show(@division.total)
  total_row: List<Text> = ["Total", total, "{@by_name.sum(share => Int(share.rounded_down))}"]
  heading = "2. A grower's exact share is {@tank} g x their claims / {total}."
  section(heading, rows, closing: [total_row])
}

fn Statement.part_3_leftovers(self) -> Text {
  leftover = apportion.leftover_grams(@division.shares)
  if leftover == 0 {
    return "3. Every share came out whole, so nothing is left over.\n"
  }

  factor = common_factor(@division)
  var rows: Rows = [["Grower", "Fraction lost", "About", "Leftover (g)"]]
  for share in @division.shares {
    thousandths =
      share.lost.mul_div(1000, @division.total, :half_up) else panic("it's at most 1000")
    rows.push([
      @name_of(share.basis.grower),
      fraction_lost(share, @division, factor),
      decimal.text(thousandths, 3),
      "{Int(share.gets_leftover)}",
    ])
  }

  heading = "3. That leaves {leftover} g. The largest fractions lost get one gram apiece."
  total_row: List<Text> = ["Total", "", "", "{leftover}"]
  section(heading + tie_note(@division), rows, closing: [total_row])
}

fn Statement.part_4_final_shares(self, heading: Str) -> Text {
  var rows: Rows = [["Grower", "Share (g)"]]
  for share in @by_name { rows.push([@name_of(share.basis.grower), "{share.grams()}"]) }
  total_row: List<Text> = ["Total", "{@by_name.sum(share => share.grams())}"]
  section(heading, rows, closing: [total_row])
}

fn Statement.part_5_dues(self, settled: Settlement, terms: [Term]) -> Text {
  accounts = settled.accounts
  rate = ColumnFormat.fitting(accounts.map(account => Int(account.rate)), 4)
  var rows: Rows = [["Grower", "Share (g)", "Toll (%)", "Toll (g)", "Taken (g)", "Due (g)"]]
  for account in accounts {
    rows.push([
      @name_of(account.grower),
      "{account.share}",
      rate.show(account.rate),
      "{account.toll()}",
      "{account.taken}",
      "{account.due()}",
    ])
  }

  heading = "5. The mill's toll, rounded down, and the oil already taken come off each share."
  total_row: List<Text> = [
    "Total",
    "{accounts.sum(account => Int(account.share))}",
    "",
    "{accounts.sum(account => account.toll())}",
    "{accounts.sum(account => Int(account.taken))}",
    "{accounts.sum(account => account.due())}",
  ]
  section(heading + litre_note(terms), rows, closing: [total_row])
}

fn Statement.part_6_what_is_left(self, settled: Settlement) -> Text {
  opening = "6. The {settled.left} g left in the tank"
  rationing = settled.rationing else return "{opening} covers what the growers are due.\n"

  factor = common_factor(rationing)
  var rows: Rows = [["Grower", "Due (g)", "Rounded down (g)", "Fraction lost", "Leftover (g)"]]
  for share in rationing.by_name() {
    if share.basis.amount == 0 { continue }
    rows.push([
      @name_of(share.basis.grower),
      "{share.basis.amount}",
      "{share.rounded_down}",
      fraction_lost(share, rationing, factor),
      "{Int(share.gets_leftover)}",
    ])
  }

  heading = "{opening} doesn't cover what the growers are due.\n"
    + "   A grower's exact part is {settled.left} g x their due / {rationing.total}, "
    + "rounded as in 2 and 3.{tie_note(rationing)}"
  total_row: List<Text> = [
    "Total",
    "{rationing.total}",
    "{rationing.shares.sum(share => Int(share.rounded_down))}",
    "",
    "{apportion.leftover_grams(rationing.shares)}",
  ]
  section(heading, rows, closing: [total_row])
}

fn Statement.part_7_payouts(self, settled: Settlement) -> Text {
  var rows: Rows = [["Grower", "Pour (g)", "Still owed (g)", "Owes back (g)"]]
  for at, account in settled.accounts {
    rows.push(payout_row(@name_of(account.grower), [settled.payouts[at]]))
  }

  section("7. Pour from the tank:", rows, closing: [
    payout_row("The mill", [settled.mill]),
    payout_row("Total", settled.payouts + [settled.mill]),
  ])
}

fn payout_row(name: Str, payouts: [Payout]) -> List<Text> {
  [
    name,
    "{payouts.sum(payout => Int(payout.poured))}",
    "{payouts.sum(payout => payout.still_owed())}",
    "{payouts.sum(payout => payout.owes_back())}",
  ]
}

spec fn is_common_factor(factor: Int, division: Division) -> Bool {
  factor > 0
    and division.total % factor == 0
    and every share in division.shares { share.lost % factor == 0 }
}

fn common_factor(division: Division) -> Int {
  claim is_common_factor(result, division)

  var factor = division.total
  for share in division.shares { factor = factor.gcd(share.lost) }
  factor
}

// All fractions keep one denominator, so that a reader can compare them.
fn fraction_lost(share: Share, division: Division, factor: Int) -> Text {
  proved require division.shares.has(share), is_common_factor(factor, division)

  // What's printed is exactly the fraction that was lost.
  claim if share.lost == 0 {
    result == "0"
  } else {
    any above: Int {
      any below: Int {
        result == "{above}/{below}" and below > 0 and above * division.total == share.lost * below
      }
    }
  }

  if share.lost == 0 { return "0" }
  "{share.lost / factor}/{division.total / factor}"
}

// Returns a line to add to a heading, or nothing if no tie decided a gram.
fn tie_note(division: Division) -> Str {
  if not apportion.tie_decided_a_gram(division.shares) { return "" }
  "\n   There was an exact tie for the last gram, settled in order of name."
}

// Returns a line to add to a heading, or nothing if no taking is a volume.
fn litre_note(terms: [Term]) -> Text {
  if not terms.any(term => term is :taking(_, :volume(_))) { return "" }
  "\n   A litre of oil counts as {pressing.grams_per_litre} g."
}
