import ./pressing { Delivery }

// The growers are called a, b, c and so on, and the tank is what their shares add up to.
fn division_into(shares: [Grams]) -> Division {
  pressing.divide(
    shares.sum(share => Int(share)),
    List.filled_by(shares.size, at => {
      grower = "{Char(u8('a' + at))}"
      Delivery { grower, spelling: grower, fruit: shares[at], oil: 200_000 }
    }),
  )
}

fn tolls_and_dues(shares: [Grams], terms: [Term]) -> List<(Int, Int)> {
  open_accounts(division_into(shares), terms).map(account => (account.toll(), account.due()))
}

test "a toll is rounded down, and is nothing without a rate" {
  expect tolls_and_dues([19, 20, 9], [:mill_toll(100_000)]) == [(1, 18), (2, 18), (0, 9)]
  expect tolls_and_dues([19, 20], []) == [(0, 19), (0, 20)]
}

test "a grower's own rate replaces the mill's, wherever it stands" {
  terms: List<Term> = [:toll("a", 0), :mill_toll(100_000), :toll("c", 1_000_000)]
  expect tolls_and_dues([50, 50, 50], terms) == [(0, 50), (5, 45), (50, 0)]
}

test "takings add up, and come off after the toll" {
  terms: List<Term> = [:taking("a", 30), :mill_toll(100_000), :taking("b", 5), :taking("a", 30)]
  expect tolls_and_dues([50, 50], terms) == [(5, -15), (5, 40)]
}

test "the toll on the largest share is exact" {
  expect tolls_and_dues([pressing.max_grams], [:mill_toll(999_999)])
    == [(8_999_991_000_000, 9_000_000)]
}

// Returns what each grower, and then the mill, is poured, is still owed and owes back.
fn outcomes(shares: [Grams], terms: [Term]) -> List<(Int, Int, Int)> {
  settled = settle(shares.sum(share => Int(share)), division_into(shares), terms)
  payouts = settled.payouts + [settled.mill]
  payouts.map(payout => (Int(payout.poured), payout.still_owed(), payout.owes_back()))
}

test "if nobody took too much, everyone is poured their due" {
  expect outcomes([20, 80], [:mill_toll(100_000), :taking("a", 18)])
    == [(0, 0, 0), (72, 0, 0), (10, 0, 0)]
}

test "the mill is the first to go short" {
  expect outcomes([20, 80], [:mill_toll(100_000), :taking("a", 20)])
    == [(0, 0, 2), (72, 0, 0), (8, 2, 0)]
  expect outcomes([20, 80], [:mill_toll(100_000), :taking("a", 28)])
    == [(0, 0, 10), (72, 0, 0), (0, 10, 0)]
  expect outcomes([20, 80], [:mill_toll(100_000), :taking("a", 29)])
    == [(0, 0, 11), (71, 1, 0), (0, 10, 0)]
}

test "what's left is only rationed if it's less than the dues" {
  expect settle(100, division_into([20, 80]), [:taking("a", 20)]).rationing is none
  expect settle(100, division_into([20, 80]), [:taking("a", 21)]).rationing is not none
}

test "it's rationed by the dues, and a leftover gram goes to the largest fraction or the first name" {
  // The dues are 10 and 20, so the exact parts are 8.33 and 16.67.
  expect outcomes([40, 20, 5], [:taking("a", 30), :taking("c", 10)])
    == [(8, 2, 0), (17, 3, 0), (0, 0, 5), (0, 0, 0)]
  expect outcomes([20, 20, 20], [:taking("a", 23)])
    == [(0, 0, 3), (19, 1, 0), (18, 2, 0), (0, 0, 0)]
}

test "the whole tank can be taken, but not a gram more" {
  expect outcomes([20, 20], [:taking("b", 40)]) == [(0, 20, 0), (0, 0, 20), (0, 0, 0)]
  expect outcomes([20, 20], [:taking("b", 40), :taking("a", 1)]) fails Overdrawn {
    taken: 41,
    tank: 40,
  }
}

test "takings that are too large for an Int are refused too" {
  terms = List.filled(1_100_000, Term.taking("a", pressing.max_grams))
  expect outcomes([pressing.max_grams], terms) fails Overdrawn { .. }
}
