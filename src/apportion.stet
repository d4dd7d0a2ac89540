// Divides a tank in proportion to the growers' claims, by the largest remainder method.

pub type Amount = Int where it >= 0

// All that one grower claims. Only the ratios between claims matter here, and not their unit.
pub data Claim { grower: Text, amount: Amount }

// A grower's share, and how it was reached. The exact share is `rounded_down + lost / total` grams,
// where `total` is the sum of all claims. Every fraction has that same denominator, so comparing
// `lost` compares the fractions with no rounding.
pub data Share { basis: Claim, rounded_down: Amount, lost: Amount, gets_leftover: Bool }

// What the grower takes home.
pub fn Share.grams(self) -> i128 {
  claim result == @rounded_down + if @gets_leftover { 1 } else { 0 }

  i128(@rounded_down) + Int(@gets_leftover)
}

pub spec fn total_of(claims: [Claim]) -> Int { claims.sum(each => each.amount) }

// Everyone first gets their exact share, rounded down.
pub spec fn are_rounded_down(shares: [Share], tank: Int, total: Int) -> Bool {
  total > 0 and every share in shares {
    share.rounded_down == tank * share.basis.amount / total
      and share.lost == tank * share.basis.amount % total
  }
}

// Whoever gets a leftover gram lost more than whoever doesn't, or as much with an earlier name.
pub spec fn largest_losses_win(shares: [Share]) -> Bool {
  every winner in shares {
    every other in shares {
      if winner.gets_leftover and not other.gets_leftover {
        winner.lost > other.lost
          or (winner.lost == other.lost and winner.basis.grower <= other.basis.grower)
      }
    }
  }
}

// Nobody ends up a whole gram from their exact share, so a claim of nothing gets nothing.
pub spec fn are_within_a_gram(shares: [Share], tank: Int, total: Int) -> Bool {
  every share in shares {
    -total < share.grams() * total - tank * share.basis.amount < total
  }
}

// The largest fractions come first, and so do those who get a leftover gram.
pub spec fn are_ranked(shares: [Share]) -> Bool {
  every later in 0..shares.size {
    every earlier in 0..later {
      shares[earlier].lost >= shares[later].lost
        and (shares[earlier].gets_leftover or not shares[later].gets_leftover)
    }
  }
}

// Returns a share for each claim, in the order in which leftover grams are handed out.
pub fn apportion(tank: Amount, claims: [Claim], total: Int) -> List<Share> {
  proved require total == total_of(claims), total > 0
  claim is_permutation(result.map(share => share.basis), claims)
  claim result.sum(share => share.grams()) == tank
  claim are_rounded_down(result, tank, total)
  claim largest_losses_win(result)
  claim are_within_a_gram(result, tank, total)
  claim are_ranked(result)

  var shares = round_down(tank, claims, total)
  spec unranked = shares
  shares.sort_by(share => (-share.lost, share.basis.grower[..]))
  proof permutation_map(shares, unranked, share => share.basis)
  leftover = tank - shares.sum(share => share.rounded_down)
  proof leftover_goes_to_losers(shares, leftover, total)
  hand_out(shares, leftover)
}

fn round_down(tank: Amount, claims: [Claim], total: Int) -> List<Share> {
  proved require total == total_of(claims), total > 0
  claim result.map(share => share.basis) == claims
  claim are_rounded_down(result, tank, total)
  claim result.sum(share => share.rounded_down) * total + result.sum(share => share.lost)
    == tank * total

  var shares = List<Share>()
  for at, basis in claims {
    invariant shares.sum(share => share.rounded_down) * total + shares.sum(share => share.lost)
      == tank * total_of(claims[..at])

    scaled = i128(tank) * basis.amount
    shares.push(Share {
      basis,
      rounded_down: Int(scaled / total),
      lost: Int(scaled % total),
      gets_leftover: false,
    })
  }

  shares
}

// Gives one more gram to each of the first `leftover` shares.
fn hand_out(ranked: [Share], leftover: Int) -> List<Share> {
  proved require 0 <= leftover <= ranked.size
  claim result.size == ranked.size
  claim every at, share in result {
    share == Share { ..ranked[at], gets_leftover: at < leftover }
  }

  claim result.map(share => share.basis) == ranked.map(share => share.basis)
  claim result.sum(share => share.grams()) == ranked.sum(share => share.rounded_down) + leftover

  var shares = List<Share>()
  for at, share in ranked {
    invariant shares.sum(done => done.grams())
      == ranked[..at].sum(done => done.rounded_down) + min(at, leftover)

    shares.push(Share { ..share, gets_leftover: at < leftover })
  }

  shares
}

// The grams that were still in the tank once everyone had their share rounded down.
pub fn leftover_grams(shares: [Share]) -> Int {
  claim result == shares.sum(share => share.grams()) - shares.sum(share => share.rounded_down)

  shares.count(share => share.gets_leftover)
}

// True if one grower got a leftover gram, and another who lost exactly as much didn't.
pub fn tie_decided_a_gram(ranked: [Share]) -> Bool {
  proved require are_ranked(ranked)
  claim result == any winner in ranked {
    any other in ranked {
      winner.gets_leftover and not other.gets_leftover and winner.lost == other.lost
    }
  }

  first_without = ranked.find_where(share => not share.gets_leftover) else return false
  first_without > 0 and ranked[first_without - 1].lost == ranked[first_without].lost
}

// The leftover grams are the lost fractions added up. Each fraction is under a gram, so the grams
// run out before they reach anyone who lost nothing.
proof fn leftover_goes_to_losers(ranked: [Share], leftover: Int, total: Int) {
  require total > 0, ranked.sum(share => share.lost) == leftover * total
  require every share in ranked { share.lost < total }
  require every i in 0..ranked.size {
    every j in 0..i { ranked[j].lost >= ranked[i].lost }
  }

  claim 0 <= leftover <= ranked.size
  claim every at in 0..leftover { ranked[at].lost > 0 }

  sum_bounds(ranked, share => share.lost, 0, total)

  // If the last winner had lost nothing, those before would have lost too little to leave so much.
  prove if leftover > 0 and ranked[leftover - 1].lost == 0 {
    ranked.sum(share => share.lost) <= total * (leftover - 1)
  }
}
