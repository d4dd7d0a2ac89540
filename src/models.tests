// Plain models of what the program should say about a drawn file. None calls the program's code.
import ./drawn_files { File, Grower, Load, Term }
import ./runs { far_tank, heavy_tank, row_of_totals, skipped_delivery, unlikely_test }

// Follows the spec's words, a gram at a time. Returns the rows as `runs.shares_in` does, or none
// at all if the file should be refused.
pub fn model_shares(tank: Int, loads: [Load]) -> List<Text> {
  growers = Grower.all.filter(grower => loads.any(load => load.grower == grower))
  claims = growers.map(grower => {
    loads.filter(load => load.grower == grower).sum(load => i128(load.grams) * load.oil)
  })

  total = claims.sum()
  if total == 0 { return [] }

  var grams = claims.map(amount => amount * tank / total)
  while grams.sum() < tank {
    var neediest = 0
    for at in 1..grams.size {
      shortfall = claims[at] * tank - grams[at] * total
      if shortfall > claims[neediest] * tank - grams[neediest] * total { neediest = at }
    }

    grams[neediest] += 1
  }

  var rows = List<Text>()
  for at, grower in growers {
    spellings = loads.filter(load => load.grower == grower).map(load => load.spelling())
    rows.push("{spellings.sorted()[0]} {grams[at]}")
  }

  rows.push("Total {tank}")
  rows
}

// Returns all that should be on standard error, if the file is divided.
pub fn model_warnings(file: File) -> Text {
  var warnings = ""
  for at, content in file.contents {
    if content is :load(load) and load.grower is :total {
      warnings.add(row_of_totals(file.line_number(at)))
    } else if content is :load(load) and load.oil is not 50_000..=400_000 {
      percent = "{load.oil / 10_000}.{(load.oil % 10_000).zero_pad(4)}".without_trailing_zeros()
      warnings.add(unlikely_test(file.line_number(at), percent))
    }

    if content is :comment(comment) and comment.note is :delivery(_) {
      warnings.add(skipped_delivery(file.line_number(at)))
    }
  }

  found = file.loads().sum(load => i128(load.grams) * load.oil)
  excess = i128(file.tank) * 1_000_000 - found
  if file.tank > file.loads().sum(load => Int(load.grams)) {
    warnings.add(heavy_tank)
  } else if 2 * max(excess, -excess) > found {
    warnings.add(far_tank)
  }

  warnings
}

// Returns the whole grams that a grower's takings should count as.
pub fn model_taken(grower: Grower, terms: [Term]) -> Int {
  var grams = 0, millilitres = 0
  for term in terms {
    if term is :taking(taker, amount, measure, _) and taker == grower {
      if measure is :grams { grams += amount } else { millilitres += amount }
    }
  }

  grams + (millilitres.mul_div(916, 1000, :half_up) else panic("it's less than the volume"))
}
