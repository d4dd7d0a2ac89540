import ./pressing { Delivery }

// The growers are called a, b, c and so on, and the tank is what their shares add up to.
fn division_into(shares: [Grams]) -> Division {
  pressing.divide(
    shares.sum(share => Int(share)),
    List.filled_by(shares.size, at => {
      grower = "{Char(u8('a' + at))}"
      Delivery { grower, spelling: grower, fruit: shares[at], oil: 200_000 }
    }),
  )
}

fn tolls_and_dues(shares: [Grams], terms: [Term]) -> List<(Int, Int)> {
  open_accounts(division_into(shares), terms).map(account => (account.toll(), account.due()))
}

test "a toll is rounded down, and is nothing without a rate" {
  expect tolls_and_dues([19, 20, 9], [:mill_toll(100_000)]) == [(1, 18), (2, 18), (0, 9)]
  expect tolls_and_dues([19, 20], []) == [(0, 19), (0, 20)]
}

test "a grower's own rate replaces the mill's, wherever it stands" {
  terms: List<Term> = [:toll("a", 0), :mill_toll(100_000), :toll("c", 1_000_000)]
  expect tolls_and_dues([50, 50, 50], terms) == [(0, 50), (5, 45), (50, 0)]
}

test "takings add up, and come off after the toll" {
  terms: List<Term> = [:taking("a", 30), :mill_toll(100_000), :taking("b", 5), :taking("a", 30)]
  expect tolls_and_dues([50, 50], terms) == [(5, -15), (5, 40)]
}

test "the toll on the largest share is exact" {
  expect tolls_and_dues([pressing.max_grams], [:mill_toll(999_999)])
    == [(8_999_991_000_000, 9_000_000)]
}
