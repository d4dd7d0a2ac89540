import ./pressing { Delivery }

// The growers are called a, b, c and so on, and the tank is what their shares add up to.
fn division_into(shares: [Grams]) -> Division {
  pressing.divide(
    shares.sum(share => Int(share)),
    List.filled_by(shares.size, at => {
      grower = "{Char(u8('a' + at))}"
      Delivery { grower, spelling: grower, fruit: shares[at], oil: 200_000 }
    }),
  )
}

fn tolls_and_dues(shares: [Grams], terms: [Term]) -> List<(Int, Int)> {
  accounts = open_accounts(shares.sum(share => Int(share)), division_into(shares), terms)
  accounts.map(account => (account.toll(), account.due()))
}

test "a toll is rounded down, and is nothing without a rate" {
  expect tolls_and_dues([19, 20, 9], [:mill_toll(100_000)]) == [(1, 18), (2, 18), (0, 9)]
  expect tolls_and_dues([19, 20], []) == [(0, 19), (0, 20)]
}

test "a grower's own rate replaces the mill's, wherever it stands" {
  terms: List<Term> = [:toll("a", 0), :mill_toll(100_000), :toll("c", 1_000_000)]
  expect tolls_and_dues([50, 50, 50], terms) == [(0, 50), (5, 45), (50, 0)]
}

test "takings add up, and come off after the toll" {
  terms: List<Term> = [
    :taking("a", :weight(30)),
    :mill_toll(100_000),
    :taking("b", :weight(5)),
    :taking("a", :weight(30)),
  ]
  expect tolls_and_dues([50, 50], terms) == [(5, -15), (5, 40)]
}

fn counted_as(takings: [Quantity]) -> Int {
  terms = takings.map(oil => Term.taking("a", oil))
  settle(pressing.max_grams, division_into([pressing.max_grams]), terms).accounts[0].taken
}

test "a litre is 916 g, to the nearest gram, and half a gram goes up" {
  (millilitres, grams) = each(
    (0, 0),
    (1, 1),
    (5000, 4580),
    (700, 641),  // 641.2 g
    (131, 120),  // 119.996 g
    (6, 5),      // 5.496 g
    (125, 115),  // 114.5 g
    (375, 344),  // 343.5 g
    (9_000_000_000_000, 8_244_000_000_000),
  )
  expect counted_as([:volume(millilitres)]) == grams
}

test "a grower's takings are added up before they're rounded" {
  expect counted_as([:volume(125), :volume(125)]) == 229
  expect counted_as([:volume(125), :weight(1000), :volume(125)]) == 1229
  expect counted_as(List.filled(1000, Quantity.volume(1))) == 916
}

test "the toll on the largest share is exact" {
  expect tolls_and_dues([pressing.max_grams], [:mill_toll(999_999)])
    == [(8_999_991_000_000, 9_000_000)]
}

// Returns what each grower, and then the mill, is poured, is still owed and owes back.
fn outcomes(shares: [Grams], terms: [Term]) -> List<(Int, Int, Int)> {
  settled = settle(shares.sum(share => Int(share)), division_into(shares), terms)
  payouts = settled.payouts + [settled.mill]
  payouts.map(payout => (Int(payout.poured), payout.still_owed(), payout.owes_back()))
}

test "if nobody took too much, everyone is poured their due" {
  expect outcomes([20, 80], [:mill_toll(100_000), :taking("a", :weight(18))])
    == [(0, 0, 0), (72, 0, 0), (10, 0, 0)]
}

test "the mill is the first to go short" {
  expect outcomes([20, 80], [:mill_toll(100_000), :taking("a", :weight(20))])
    == [(0, 0, 2), (72, 0, 0), (8, 2, 0)]
  expect outcomes([20, 80], [:mill_toll(100_000), :taking("a", :weight(28))])
    == [(0, 0, 10), (72, 0, 0), (0, 10, 0)]
  expect outcomes([20, 80], [:mill_toll(100_000), :taking("a", :weight(29))])
    == [(0, 0, 11), (71, 1, 0), (0, 10, 0)]
}

test "what's left is only rationed if it's less than the dues" {
  expect settle(100, division_into([20, 80]), [:taking("a", :weight(20))]).rationing is none
  expect settle(100, division_into([20, 80]), [:taking("a", :weight(21))]).rationing is not none
}

test "it's rationed by the dues, and a leftover gram goes to the largest fraction or the first name" {
  // The dues are 10 and 20, so the exact parts are 8.33 and 16.67.
  expect outcomes([40, 20, 5], [:taking("a", :weight(30)), :taking("c", :weight(10))])
    == [(8, 2, 0), (17, 3, 0), (0, 0, 5), (0, 0, 0)]
  expect outcomes([20, 20, 20], [:taking("a", :weight(23))])
    == [(0, 0, 3), (19, 1, 0), (18, 2, 0), (0, 0, 0)]
}

test "the whole tank can be taken, but not a gram more" {
  expect outcomes([20, 20], [:taking("b", :weight(40))]) == [(0, 20, 0), (0, 0, 20), (0, 0, 0)]
  expect outcomes([20, 20], [:taking("b", :weight(40)), :taking("a", :weight(1))]) fails Overdrawn {
    taken: 41,
    tank: 40,
  }
}

test "it's each grower's rounded takings that have to fit in the tank" {
  // 6 ml is 5.496 g, and 125 ml is 114.5 g.
  expect outcomes([5, 5], [:taking("a", :volume(6)), :taking("b", :volume(6))])
    == [(0, 0, 0), (0, 0, 0), (0, 0, 0)]
  expect outcomes(
    [115, 114],
    [:taking("a", :volume(125)), :taking("b", :volume(125))],
  ) fails Overdrawn { taken: 230, tank: 229 }
}

test "takings that are too large for an Int are refused too" {
  oil = each(Quantity.weight(pressing.max_grams), Quantity.volume(9_000_000_000_000))
  terms = List.filled(1_200_000, Term.taking("a", oil))
  expect outcomes([pressing.max_grams], terms) fails Overdrawn { .. }
}
