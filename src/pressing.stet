// A pressing: its deliveries, what each grower claims, and the shares that follow.
import ./apportion { Claim, Share }

// Nine million tonnes. With no more fruit than this, all claims together fit in an Int.
pub const max_grams = 9_000_000_000_000

pub type Grams = Int where 0 <= it <= max_grams

// A tested oil content. 18.25% is 182,500 parts per million.
pub type PartsPerMillion = Int where 0 <= it <= 1_000_000

// Deliveries with the same `grower` are combined. `spelling` is the name as this line has it.
pub data Delivery { grower: Text, spelling: Text, fruit: Grams, oil: PartsPerMillion }

// The oil that the test found in this delivery, in micrograms.
pub fn Delivery.claimed(self) -> Int { @fruit * @oil }

pub type Refusal = too_much_fruit | no_oil_found

// `total` and each share's claim are in micrograms. The shares are in the order in which leftover
// grams were handed out.
pub data Division { total: Int, shares: List<Share> }

// What one grower's deliveries claim, in the spec's words.
pub spec fn claim_of(grower: Text, deliveries: [Delivery]) -> Int {
  deliveries.sum(delivery => if delivery.grower == grower {
    delivery.fruit * delivery.oil
  } else {
    0
  })
}

pub spec fn all_claims(deliveries: [Delivery]) -> Int {
  deliveries.sum(delivery => delivery.fruit * delivery.oil)
}

pub spec fn has_delivered(grower: Text, deliveries: [Delivery]) -> Bool {
  any delivery in deliveries { delivery.grower == grower }
}

// Returns one claim for each grower. They're in order of name, so that nothing after this can
// depend on the order of the deliveries.
fn combine(deliveries: [Delivery]) -> List<Claim> {
  proved require all_claims(deliveries) <= Int.max_value()
  claim result.strictly_sorted((a, b) => a.grower < b.grower)
  claim every basis in result {
    has_delivered(basis.grower, deliveries) and basis.amount == claim_of(basis.grower, deliveries)
  }

  claim every delivery in deliveries {
    any basis in result { basis.grower == delivery.grower }
  }

  claim apportion.total_of(result) == all_claims(deliveries)

  var amounts = Map<Text, apportion.Amount>()
  for at, delivery in deliveries {
    invariant every grower: Text {
      amounts.has(grower) == has_delivered(grower, deliveries[..at])
    }

    invariant every grower: Text {
      (amounts.get(grower) else 0) == claim_of(grower, deliveries[..at])
    }

    invariant amounts.values().sum() == all_claims(deliveries[..at])

    amounts.get_or_insert(delivery.grower, 0) += delivery.claimed()
  }

  amounts.entry_list()
    .map(entry => Claim { grower: entry.key, amount: entry.value })
    .sorted_by(basis => basis.grower[..])
}

pub fn divide(tank: Grams, deliveries: [Delivery]) -> Division {
  claim fails
    == (deliveries.sum(delivery => delivery.fruit) > 9_000_000_000_000
      or all_claims(deliveries) == 0)

  // The shares add up to the tank.
  claim if succeeds { result.shares.sum(share => share.grams()) == tank }

  // Everyone who delivered has one share, and nobody else has any.
  claim if succeeds { result.shares.all_distinct(share => share.basis.grower) }
  claim if succeeds {
    every delivery in deliveries {
      any share in result.shares { share.basis.grower == delivery.grower }
    }
  }

  claim if succeeds {
    every share in result.shares { has_delivered(share.basis.grower, deliveries) }
  }

  // Each share rests on that grower's own deliveries.
  claim if succeeds { result.total == all_claims(deliveries) }
  claim if succeeds {
    every share in result.shares {
      share.basis.amount == claim_of(share.basis.grower, deliveries)
    }
  }

  // The rounding follows the spec.
  claim if succeeds {
    apportion.are_rounded_down(result.shares, tank, result.total)
  }

  claim if succeeds { apportion.largest_losses_win(result.shares) }
  claim if succeeds {
    apportion.are_within_a_gram(result.shares, tank, result.total)
  }

  if deliveries.sum(delivery => i128(delivery.fruit)) > max_grams { fail Refusal.too_much_fruit }
  proof sum_scaled(
    deliveries,
    1_000_000,
    delivery => delivery.fruit,
    delivery => 1_000_000 * delivery.fruit,
  )
  proof sum_le(
    deliveries,
    delivery => delivery.fruit * delivery.oil,
    delivery => 1_000_000 * delivery.fruit,
  )
  claims = combine(deliveries)
  total = claims.sum(basis => basis.amount)
  if total == 0 { fail Refusal.no_oil_found }

  shares = apportion.apportion(tank, claims, total)
  proof permutation_distinct(shares.map(share => share.basis), claims, basis => basis.grower)
  Division { total, shares }
}
