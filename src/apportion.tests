import decimal

// The growers are named in the order of `amounts`, and their grams are returned in that order.
fn grams_for(tank: Amount, amounts: [Amount]) -> List<Int> {
  var claims = List<Claim>()
  for at, amount in amounts { claims.push(Claim { grower: at.zero_pad(9), amount }) }
  apportion(tank, claims.reversed(), amounts.sum())
    .sorted_by(share => share.basis.grower[..])
    .map(share => Int(share.grams()))
}

test "shares that come out whole are left alone" {
  expect grams_for(600, [1, 2, 3]) == [100, 200, 300]
  expect grams_for(7, [5]) == [7]
  expect grams_for(0, [1, 2]) == [0, 0]
}

test "leftover grams go to the largest fractions, and not the largest claims" {
  // The exact shares are 6.1, 2.7 and 1.2.
  expect grams_for(10, [61, 27, 12]) == [6, 3, 1]
}

test "a tie goes to the earlier name" {
  expect grams_for(100, [1, 1, 1]) == [34, 33, 33]
  expect grams_for(2, [1, 3]) == [1, 1]
  expect grams_for(2, [3, 1]) == [2, 0]
}

test "a claim of nothing gets nothing" { expect grams_for(1, [0, 1, 1]) == [0, 1, 0] }

test "fractions that a float can't tell apart are compared exactly" {
  huge = 4_000_000_000_000_000_000
  expect grams_for(1, [huge, huge + 1]) == [0, 1]
  expect grams_for(Int.max_value(), [huge, huge]) == [1 << 62, (1 << 62) - 1]
}

test "agrees with the standard library's division" (tank: Amount, amounts: List<u32>) {
  expected = decimal.split_by_weights(tank, amounts.map(amount => Int(amount))) else return
  expect grams_for(tank, amounts.map(amount => Amount(amount))) == expected
}
