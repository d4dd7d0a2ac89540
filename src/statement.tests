import ./pressing_file
import ./settlement { Term }

fn statement_for(text: Str) -> Text {
  file = pressing_file.parse(text)
  write(file.tank, file.deliveries, [], pressing.divide(file.tank, file.deliveries), none)
}

test "the statement shows each part" {
  file = """
    tank, 184.35 kg
    Maria Rossi, 412.5 kg, 18.2%
    Luca Bianchi, 300 kg, 21%
    Álvaro Díaz, 255.2 kg, 16.75%
    maria rossi, 120 kg, 19.5%
    """
  expect statement_for(file) == """
    Oil in the tank: 184350 g

    1. Each delivery claims its weight times its tested oil content.

    Grower        Fruit (kg)  Oil (%)  Claim (g)
    Álvaro Díaz        255.2    16.75      42746
    Luca Bianchi       300.0    21.00      63000
    Maria Rossi        120.0    19.50      23400
    Maria Rossi        412.5    18.20      75075

    Total             1087.7              204221

    2. A grower's exact share is 184350 g x their claims / 204221.

    Grower        Claims (g)  Rounded down (g)  Fraction lost
    Álvaro Díaz        42746             38586  153594/204221
    Luca Bianchi       63000             56870    1730/204221
    Maria Rossi        98475             88893   48897/204221

    Total             204221            184349

    3. That leaves 1 g. The largest fractions lost get one gram apiece.

    Grower        Fraction lost  About  Leftover (g)
    Álvaro Díaz   153594/204221  0.752             1
    Maria Rossi    48897/204221  0.239             0
    Luca Bianchi    1730/204221  0.008             0

    Total                                          1

    4. Each grower takes home:

    Grower        Share (g)
    Álvaro Díaz       38587
    Luca Bianchi      56870
    Maria Rossi       88893

    Total            184350

    """
}

test "a tie is mentioned only if it decided a gram" {
  growers = "A, 1 kg, 10%\nB, 1 kg, 10%\nC, 3 kg, 10%"
  expect statement_for("tank, 2 g\n{growers}").contains("exact tie")      // 0.4, 0.4 and 1.2
  expect not statement_for("tank, 1 g\n{growers}").contains("exact tie")  // 0.2, 0.2 and 0.6
  expect statement_for("tank, 5 g\n{growers}").contains("nothing is left over")
}

test "a tie is looked for on either side of the last gram" {
  // The fractions are 0.8, 0.6 and 0.6, so only one of the tied growers gets a gram.
  expect statement_for("tank, 2 g\nA, 3 kg, 10%\nB, 3 kg, 10%\nC, 4 kg, 10%").contains("""
    3. That leaves 2 g. The largest fractions lost get one gram apiece.
       There was an exact tie for the last gram, settled in order of name.

    Grower  Fraction lost  About  Leftover (g)
    C                 4/5  0.800             1
    A                 3/5  0.600             1
    B                 3/5  0.600             0

    Total                                    2
    """)

  // They're 0.8, 0.8 and 0.4, so both do.
  expect statement_for("tank, 2 g\nA, 2 kg, 10%\nB, 2 kg, 10%\nC, 1 kg, 10%")
    .contains("3. That leaves 2 g. The largest fractions lost get one gram apiece.\n\n")
}

test "the smallest claim is shown in full" {
  expect statement_for("tank, 1 g\nA, 1 g, 0.0001%")
    .contains("A            0.001   0.0001   0.000001")
}

test "one very long name doesn't make every row as long" {
  others = List.filled_by(100, at => "Plot {at}, 1 kg, 9%").join("\n")
  file = "tank, 1 g\n{"x".repeat(2000)}, 1 kg, 9%\n{others}"
  expect statement_for(file).size < 20 * file.size
}

// The rest of this file reads a statement as a grower with a calculator would. It works out each
// figure afresh from the deliveries, and shares no arithmetic or formatting with the program.

// What hasn't been read yet of a statement, cut at its blank lines.
type Paper { paragraphs: List<Text> }

fn Paper.next(edit self) -> Text { @paragraphs.remove(0) }

fn needs_marks(text: Str) -> Bool {
  ranges = [(0x590, 0x8ff), (0xfb1d, 0xfdff), (0xfe70, 0xfefc)]
  text.chars.any(c => ranges.any(((first, last)) => first <= Int(c) <= last))
}

// A cell that could turn its row around has a mark directly on each side, and no other has any.
fn without_marks(cell: Str) -> Text {
  visible = cell.replace("\u{200e}", "")
  expect cell == if needs_marks(visible) { "\u{200e}{visible}\u{200e}" } else { visible }
  visible
}

// Returns the cells of each row, leaving out the empty ones.
fn Paper.next_rows(edit self) -> Rows {
  @next().lines().map(line => {
    line.split_text("  ")
      .filter(cell => not cell.is_blank())
      .map(cell => without_marks(cell.trim()))
  })
}

// Reads a printed decimal as a count of its `places`th place, so 1.5 at 3 places is 1500.
fn units(cell: Str, places: Size) -> Int {
  (whole, fraction) = cell.cut('.')
  expect (fraction else "").size <= places
  "{whole}{(fraction else "").pad_end(places, '0')}".to_int() else panic("it's not a number")
}

data Figures { name: Text, claimed: Int, rounded_down: Int, lost: Int }

fn figures_for(tank: Int, deliveries: [Delivery], total: Int) -> List<Figures> {
  Set.of(deliveries.map(line => line.grower)).keys().sorted().map(grower => {
    own = deliveries.filter(line => line.grower == grower)
    claimed = own.sum(line => line.fruit * line.oil)
    Figures {
      name: own.map(line => line.spelling).sorted()[0],
      claimed,
      rounded_down: Int(i128(tank) * claimed / total),
      lost: Int(i128(tank) * claimed % total),
    }
  })
}

fn Paper.check_deliveries(edit self, deliveries: [Delivery], total: Int) {
  expect @next() == "1. Each delivery claims its weight times its tested oil content."
  rows = @next_rows()
  expect rows[0] == ["Grower", "Fruit (kg)", "Oil (%)", "Claim (g)"]
  expect rows[1..].map(row => (row[0].lower_ascii(), units(row[1], 3), units(row[2], 4)))
    == deliveries.map(line => (line.grower, Int(line.fruit), Int(line.oil))).sorted()
  for row in rows[1..] {
    expect units(row[3], 6) == units(row[1], 3) * units(row[2], 4)
  }

  [["Total", fruit, claimed]] = @next_rows() else panic("part 1 has no total")
  expect units(fruit, 3) == deliveries.sum(line => Int(line.fruit))
  expect units(claimed, 6) == total
}

// Returns each grower's fraction as it's printed, since part 3 has to repeat it.
fn Paper.check_exact_shares(edit self, tank: Int, growers: [Figures], total: Int) -> List<Text> {
  heading = @next()
  rows = @next_rows()
  expect rows[0] == ["Grower", "Claims (g)", "Rounded down (g)", "Fraction lost"]
  expect rows.size == growers.size + 1

  var denominators = Set<Int>()
  for at, grower in growers {
    [name, claimed, rounded_down, fraction] = rows[at + 1] else panic("a cell is missing")
    expect name == grower.name and units(claimed, 6) == grower.claimed
    expect rounded_down == "{grower.rounded_down}"
    if grower.lost == 0 {
      expect fraction == "0"
    } else {
      (above, some(below)) = fraction.cut('/') else panic("it's not a fraction")
      expect i128(units(above, 0)) * total == i128(grower.lost) * units(below, 0)
      denominators.add(units(below, 0))
    }
  }

  expect denominators.size <= 1 and not denominators.has(0)
  [["Total", claimed, rounded_down]] = @next_rows() else panic("part 2 has no total")
  expect units(claimed, 6) == total
  expect rounded_down == "{growers.sum(grower => grower.rounded_down)}"
  expect heading == "2. A grower's exact share is {tank} g x their claims / {claimed}."
  rows[1..].map(row => row[3])
}

// How many growers are ahead of this one in the queue for leftover grams.
fn place_of(at: Int, growers: [Figures]) -> Int {
  growers[..at].count(other => other.lost >= growers[at].lost)
    + growers[at..].count(other => other.lost > growers[at].lost)
}

fn Paper.check_leftovers(
  edit self,
  leftover: Int,
  growers: [Figures],
  fractions: [Text],
  total: Int,
) {
  if leftover == 0 {
    expect @next() == "3. Every share came out whole, so nothing is left over."
    return
  }

  heading = @next().lines().map(line => "{line}")
  rows = @next_rows()
  expect rows[0] == ["Grower", "Fraction lost", "About", "Leftover (g)"]
  expect rows.size == growers.size + 1

  var lost_by_winners = Set<Int>(), lost_by_others = Set<Int>()
  for at, grower in growers {
    place = place_of(at, growers)
    [name, fraction, about, grams] = rows[place + 1] else panic("a cell is missing")
    expect name == grower.name and fraction == fractions[at]
    expect units(about, 3) == (i128(grower.lost) * 2000 + total) / (i128(total) * 2)
    expect grams == if place < leftover { "1" } else { "0" }
    if place < leftover {
      lost_by_winners.add(grower.lost)
    } else {
      lost_by_others.add(grower.lost)
    }
  }

  expect @next_rows() == [["Total", "{leftover}"]]
  expect heading[0]
    == "3. That leaves {leftover} g. The largest fractions lost get one gram apiece."
  if lost_by_winners.has_any(lost_by_others) {
    expect heading[1..]
      == ["   There was an exact tie for the last gram, settled in order of name."]
  } else {
    expect heading.size == 1
  }
}

fn final_grams(leftover: Int, growers: [Figures]) -> List<Int> {
  List.filled_by(
    growers.size,
    at => growers[at].rounded_down + Int(place_of(at, growers) < leftover),
  )
}

fn Paper.check_final_shares(edit self, heading: Str, tank: Int, leftover: Int, growers: [Figures]) {
  var expected: Rows = [["Grower", "Share (g)"]]
  for at, grams in final_grams(leftover, growers) { expected.push([growers[at].name, "{grams}"]) }
  expect @next() == heading
  expect @next_rows() == expected
  expect @next_rows() == [["Total", "{tank}"]]
}

data Due { name: Text, share: Int, rate: Int, toll: Int, taken: Int, due: Int }

fn due_for(name: Str, share: Int, terms: [Term]) -> Due {
  var rate = 0, taken = 0, millilitres = 0
  for term in terms {
    if term is :mill_toll(everyones) { rate = everyones }
  }

  for term in terms {
    if term is :toll(grower, own) and grower == name.lower_ascii() { rate = own }
    if term is :taking(grower, oil) and grower == name.lower_ascii() {
      match oil {
        :weight(grams) => taken += grams
        :volume(more) => millilitres += more
      }
    }
  }

  taken += millilitres.mul_div(916, 1000, :half_up) else panic("it's less than the volume")
  toll = Int(i128(share) * rate / 100 / 10_000)
  Due { name, share, rate, toll, taken, due: share - toll - taken }
}

fn Paper.check_dues(edit self, dues: [Due], terms: [Term]) {
  var heading = "5. The mill's toll, rounded down, and the oil already taken come off each share."
  if terms.any(term => term is :taking(_, :volume(_))) {
    heading.add("\n   A litre of oil counts as 916 g.")
  }

  expect @next() == heading
  rows = @next_rows()
  expect rows[0] == ["Grower", "Share (g)", "Toll (%)", "Toll (g)", "Taken (g)", "Due (g)"]
  expect rows.size == dues.size + 1

  // Every rate has as many decimals as the one that needs the most.
  places = [0, 1, 2, 3, 4].first_where(n => dues.all(each => each.rate % 10.pow(4 - n) == 0))
  for at, due in dues {
    rate = rows[at + 1][2]
    expect units(rate, 4) == due.rate and places == (rate.cut('.').1 else "").size
    expect rows[at + 1] == [due.name, "{due.share}", rate, "{due.toll}", "{due.taken}", "{due.due}"]
  }

  expect @next_rows() == [
    [
      "Total",
      "{dues.sum(each => each.share)}",
      "{dues.sum(each => each.toll)}",
      "{dues.sum(each => each.taken)}",
      "{dues.sum(each => each.due)}",
    ],
  ]
}

// `waiting` are the growers with a positive due. Returns what each of them is poured.
fn Paper.check_what_is_left(edit self, left_in_tank: Int, waiting: [Due]) -> List<Int> {
  total = waiting.sum(each => each.due)
  if left_in_tank >= total {
    expect @next() == "6. The {left_in_tank} g left in the tank covers what the growers are due."
    return waiting.map(each => each.due)
  }

  rations = waiting.map(each => Figures {
    name: each.name,
    claimed: each.due,
    rounded_down: Int(i128(left_in_tank) * each.due / total),
    lost: Int(i128(left_in_tank) * each.due % total),
  })

  leftover = left_in_tank - rations.sum(each => each.rounded_down)
  var heading: List<Text> = [
    "6. The {left_in_tank} g left in the tank doesn't cover what the growers are due.",
    "   A grower's exact part is {left_in_tank} g x their due / {total}, rounded as in 2 and 3.",
  ]

  losses = rations.map(each => each.lost).sorted().reversed()
  if leftover > 0 and losses[leftover - 1] == losses[leftover] {
    heading.push("   There was an exact tie for the last gram, settled in order of name.")
  }

  var factor = total
  for lost in losses { factor = factor.gcd(lost) }
  var expected: Rows = [["Grower", "Due (g)", "Rounded down (g)", "Fraction lost", "Leftover (g)"]]
  for at, each in rations {
    fraction = if each.lost == 0 { "0" } else { "{each.lost / factor}/{total / factor}" }
    extra = if place_of(at, rations) < leftover { "1" } else { "0" }
    expected.push([each.name, "{each.claimed}", "{each.rounded_down}", fraction, extra])
  }

  expect @next() == heading.join("\n")
  expect @next_rows() == expected
  expect @next_rows() == [["Total", "{total}", "{left_in_tank - leftover}", "{leftover}"]]
  final_grams(leftover, rations)
}

fn Paper.check_settlement(edit self, tank: Int, dues: [Due], terms: [Term]) {
  @check_dues(dues, terms)
  left_in_tank = tank - dues.sum(each => each.taken)
  var pours = @check_what_is_left(left_in_tank, dues.filter(each => each.due > 0))
  for_mill = left_in_tank - pours.sum()

  var expected: Rows = [["Grower", "Pour (g)", "Still owed (g)", "Owes back (g)"]], debts = 0
  for each in dues {
    if each.due > 0 {
      poured = pours.remove(0)
      expected.push([each.name, "{poured}", "{each.due - poured}", "0"])
    } else {
      expected.push([each.name, "0", "0", "{-each.due}"])
      debts -= each.due
    }
  }

  expect @next() == "7. Pour from the tank:"
  expect @next_rows() == expected
  expect @next_rows() == [
    ["The mill", "{for_mill}", "{dues.sum(each => each.toll) - for_mill}", "0"],
    ["Total", "{left_in_tank}", "{debts}", "{debts}"],
  ]
}

fn check_every_figure(tank: Grams, deliveries: [Delivery], terms: [Term] = []) {
  total = deliveries.sum(line => line.fruit * line.oil)
  if total == 0 { return }  // Such a pressing is refused, and has no statement.
  growers = figures_for(tank, deliveries, total)
  leftover = tank - growers.sum(grower => grower.rounded_down)

  division = pressing.divide(tank, deliveries)
  settled = settlement.settle_if_needed(tank, division, terms)
  printed = write(tank, deliveries, terms, division, settled)
  var paper = Paper { paragraphs: printed.split_text("\n\n").map(paragraph => "{paragraph}") }
  expect paper.next() == "Oil in the tank: {tank} g"
  paper.check_deliveries(deliveries, total)
  fractions = paper.check_exact_shares(tank, growers, total)
  paper.check_leftovers(leftover, growers, fractions, total)
  if terms.is_empty() {
    paper.check_final_shares("4. Each grower takes home:", tank, leftover, growers)
  } else {
    paper.check_final_shares("4. Each grower's share is:", tank, leftover, growers)
    shares = final_grams(leftover, growers)
    dues = List.filled_by(growers.size, at => due_for(growers[at].name, shares[at], terms))
    paper.check_settlement(tank, dues, terms)
  }

  expect paper.paragraphs.is_empty()
}

// Small numbers often tie, and these put a tie before, at and after the last gram.
test "every figure is right in every small pressing" {
  for tank in 0..=7 {
    for digits in 0..256 {
      check_every_figure(tank, List.filled_by(4, at => {
        Delivery {
          grower: "g{at}",
          spelling: "G{at}",
          fruit: (digits >> (2 * at)) & 3,
          oil: 180_000,
        }
      }))
    }
  }
}

// These leave just enough for the dues, a gram more, a gram less and nothing, with many ties.
test "every figure is right in every small settlement" {
  rate = each(0, 250_000, 1_000_000)
  for tank in 0..=9 {
    for taken in 0..=tank {
      for digits in 0..27 {
        deliveries = List.filled_by(4, at => {
          Delivery { grower: "g{at}", spelling: "G{at}", fruit: 1 + digits / 3.pow(at) % 3, oil: 1 }
        })

        check_every_figure(tank, deliveries, [:mill_toll(rate), :taking("g1", :weight(taken))])
      }
    }
  }
}

// Every fraction of a gram comes up within 250 ml, and 0 ml is a volume too.
test "every figure is right for every small volume" {
  deliveries = List.filled_by(3, at => {
    Delivery { grower: "g{at}", spelling: "G{at}", fruit: 1, oil: 1 }
  })

  for millilitres in 0..=250 {
    terms: List<Term> = [:taking("g0", :volume(millilitres)), :taking("g1", :weight(7))]
    check_every_figure(600, deliveries, terms)
    check_every_figure(600, deliveries, terms + terms + [Term.taking("g2", :volume(125))])
  }
}

type Member = Int where 0 <= it < 12
type Zeros = Int where 0 <= it <= 4
data MemberDelivery { member: Member, in_capitals: Bool, fruit: u32, oil: pressing.PartsPerMillion }

// A column drops the zeros that all of its figures end in, so round figures are drawn too.
test "every figure is right in any pressing" (
  tank: Grams,
  drawn: List<MemberDelivery>,
  fruit_zeros: Zeros,
  oil_zeros: Zeros,
) {
  check_every_figure(tank, drawn.map(line => Delivery {
    grower: "plot {line.member}",
    spelling: if line.in_capitals { "PLOT {line.member}" } else { "Plot {line.member}" },
    fruit: Int(line.fruit) - Int(line.fruit) % 10.pow(fruit_zeros),
    oil: line.oil - line.oil % 10.pow(oil_zeros),
  }))
}

data Customer { fruit: u32, rate: pressing.PartsPerMillion?, takings: List<(Grams, Bool)> }

test "every figure is right in any settlement" (
  tank: Grams,
  customers: List<Customer>,
  mill_toll: pressing.PartsPerMillion?,
  zeros: Zeros,
) {
  var deliveries = List<Delivery>(), terms = List<Term>(), left_in_tank = Int(tank)
  for at, customer in customers {
    grower = "plot {at}"
    deliveries.push(Delivery { grower, spelling: "Plot {at}", fruit: Int(customer.fruit), oil: 9 })
    if customer.rate is some(rate) { terms.push(:toll(grower, rate - rate % 10.pow(zeros))) }
    for (wanted, is_volume) in customer.takings {
      // A millilitre weighs less than a gram, so either kind fits in what's left.
      amount = wanted % (left_in_tank + 1)
      terms.push(:taking(grower, if is_volume { :volume(amount) } else { :weight(amount) }))
      left_in_tank -= amount
    }
  }

  if mill_toll is some(rate) { terms.push(:mill_toll(rate - rate % 10.pow(zeros))) }
  check_every_figure(tank, deliveries, terms)
}

test "every figure is right in the largest pressing" {
  tank = each(pressing.max_grams, pressing.max_grams - 1, 1)
  terms: List<Term> = [
    :mill_toll(1),
    :toll("total", 1_000_000),
    :taking("total", :weight(tank / 7)),
  ]
  deliveries = [
    Delivery { grower: "a", spelling: "A", fruit: 4_499_999_999_999, oil: 1_000_000 },
    Delivery { grower: "b", spelling: "B", fruit: 4_500_000_000_000, oil: 999_999 },
    Delivery { grower: "total", spelling: "Total", fruit: 1, oil: 1 },
  ]

  check_every_figure(tank, deliveries)
  check_every_figure(tank, deliveries, terms)
}

type NameSize = Int where 1 <= it <= 500

test "a row is only long if its own name is" (
  tank: Grams,
  drawn: List<MemberDelivery>,
  sizes: [NameSize; 3],
) {
  deliveries = drawn.map(line => Delivery {
    grower: "q".repeat(sizes[line.member % 3]),
    spelling: "Q".repeat(sizes[line.member % 3]),
    fruit: Int(line.fruit),
    oil: line.oil,
  })

  check_every_figure(tank, deliveries)
  division = pressing.divide(tank, deliveries) catch :no_oil_found { return }
  check_every_figure(tank, deliveries, [:taking(deliveries[0].grower, :weight(tank / 2))])
  for line in write(tank, deliveries, [], division, none).lines() {
    expect line.size - line.count("Q") <= 150
  }
}

// These are at each end of the ranges that get marks, just outside them, and in everyday names.
const name_chars = "a1Ωñ李سא\u{5b8}\u{58f}\u{590}\u{8ff}\u{900}\u{fb1c}\u{fb1d}\u{fdff}\u{fe10}"
  + "\u{fe6f}\u{fe70}\u{fefc}\u{fefd}\u{10800}\u{1e900}"

// Returns a statement with all seven tables, once every figure and mark in it has been checked.
fn statement_naming(name: Str) -> Text {
  deliveries = [name, "bo", "سمير"].map(grower => {
    Delivery { grower, spelling: grower, fruit: 1000, oil: 180_000 }
  })

  terms: List<Term> = [:taking("bo", :weight(300))]
  check_every_figure(541, deliveries, terms)
  division = pressing.divide(541, deliveries)
  write(541, deliveries, terms, division, settlement.settle(541, division, terms))
}

test "every table marks just the right-to-left names, however wide they are" {
  c = each(name_chars.char_list())
  filler = "x".repeat(each(0, 58, 59, 60, 61))
  for name in ["{c}{filler}", "{filler}{c}", "({c} 2){filler}"] { _ = statement_naming(name) }
}

test "the marks take no width, even on the widest name that's lined up" {
  size = each(1..=62)
  (arabic, armenian) = ("ا".repeat(size), "ա".repeat(size))
  expect statement_naming(arabic).replace("\u{200e}{arabic}\u{200e}", armenian)
    == statement_naming(armenian)
}
