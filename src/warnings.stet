// Finds what's allowed in a pressing but may well be a slip, and words the warnings of it.
import decimal
import ./pressing { Delivery, Grams, PartsPerMillion, all_claims }
import ./pressing_line { Line, read_line }

pub type Warning = line(DoubtfulLine) | tank(TankDoubt)

pub data DoubtfulLine { line_number: Int, doubt: LineDoubt }
pub type LineDoubt = row_of_totals | unlikely_test(PartsPerMillion) | delivery_in_comment
pub type TankDoubt = outweighs_fruit | far_from_claims

pub fn Warning.message(self) -> Text {
  match self {
    :line(line) => "line {line.line_number}: {line.doubt.message()}"
    :tank(doubt) => doubt.message()
  }
}

fn LineDoubt.message(self) -> Text {
  match self {
    :row_of_totals => "this name reads like a row of totals, so check that it's a grower"
    :unlikely_test(oil) => {
      percent = decimal.text(oil, 4).without_trailing_zeros()
      "the test result {percent}% is unlikely, so check its digits: most are from 5% to 40%"
    }
    :delivery_in_comment =>
      "this comment reads like a delivery, so check that it's meant to get no oil"
  }
}

fn TankDoubt.message(self) -> Text {
  match self {
    :outweighs_fruit =>
      "the oil weighs more than all the fruit, so check the weights and their units"
    :far_from_claims =>
      "the tank is far from the oil that the tests found, so check the weights and their units"
  }
}

// Lists a pressing's warnings in the order that they're printed.
pub fn list(lines: [DoubtfulLine], tank: Grams, deliveries: [Delivery]) -> List<Warning> {
  claim result.size == lines.size + if doubt_tank(tank, deliveries) is none { 0 } else { 1 }
  claim every at, line in lines { result[at] == :line(line) }
  claim if doubt_tank(tank, deliveries) is some(doubt) { result[lines.size] == :tank(doubt) }

  var warnings = lines.map(line => Warning.line(line))
  if doubt_tank(tank, deliveries) is some(doubt) { warnings.push(:tank(doubt)) }
  warnings
}

pub fn find_doubtful(lines: [Line]) -> List<DoubtfulLine> {
  // Each doubtful line is listed once, with its own number and in order, and no other line is.
  claim result.strictly_sorted((a, b) => a.line_number < b.line_number)
  claim every listed in result {
    1 <= listed.line_number <= lines.size
      and doubt_line(lines[listed.line_number - 1]) == listed.doubt
  }

  claim every at in 0..lines.size {
    if doubt_line(lines[at]) is not none {
      any listed in result { listed.line_number == at + 1 }
    }
  }

  var doubtful = List<DoubtfulLine>()
  for at, line in lines {
    if doubt_line(line) is some(doubt) {
      doubtful.push(DoubtfulLine { line_number: at + 1, doubt })
    }
  }

  doubtful
}

const names_of_totals: List<Text> = ["total", "totals", "totale", "subtotal", "grand total", "sum"]

const lowest_likely_test = 5 * pressing.one_percent
const highest_likely_test = 40 * pressing.one_percent

fn doubt_line(line: Line) -> LineDoubt? {
  claim (result is some(:row_of_totals))
    == (line is :delivery(delivery) and names_of_totals.has(delivery.grower))
  claim (result is some(:unlikely_test(_)))
    == (line is :delivery(delivery)
      and not names_of_totals.has(delivery.grower)
      and (delivery.oil < 5 * 10_000 or delivery.oil > 40 * 10_000))
  claim (result is some(:delivery_in_comment))
    == (line is :comment(text) and read_line(text) is :delivery(_))

  match line {
    :delivery(delivery) if names_of_totals.has(delivery.grower) => :row_of_totals
    :delivery(delivery) if not (lowest_likely_test <= delivery.oil <= highest_likely_test) =>
      :unlikely_test(delivery.oil)
    :comment(text) if read_line(text) is :delivery(_) => :delivery_in_comment
    else => none
  }
}

fn doubt_tank(tank: Grams, deliveries: [Delivery]) -> TankDoubt? {
  claim (result is some(:outweighs_fruit)) == (tank > deliveries.sum(delivery => delivery.fruit))

  // A tank passes in silence exactly when the fruit could hold it, and it's from half the claims
  // to one and a half times them. The claims are in micrograms.
  claim (result is none)
    == (tank <= deliveries.sum(delivery => delivery.fruit)
      and all_claims(deliveries) <= 2 * tank * 1_000_000 <= 3 * all_claims(deliveries))

  if tank > deliveries.sum(delivery => Int(delivery.fruit)) { return :outweighs_fruit }

  claimed = deliveries.sum(delivery => i128(delivery.claimed()))
  micrograms = i128(tank) * pressing.micrograms_per_gram
  if 2 * micrograms < claimed or 2 * micrograms > 3 * claimed { :far_from_claims } else { none }
}
