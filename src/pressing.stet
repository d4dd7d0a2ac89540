// A pressing: its deliveries, what each grower claims, and the shares that follow.
import ./apportion { Claim, Share }

// Nine million tonnes. With no more fruit than this, all claims together fit in an Int.
pub const max_grams = 9_000_000_000_000

pub type Grams = Int where 0 <= it <= max_grams

// A volume is written as a weight is, so it has the same range.
pub const max_millilitres = max_grams

pub type Millilitres = Int where 0 <= it <= max_millilitres

pub const grams_per_litre = 916

// An amount of oil, as it was measured.
pub type Quantity = weight(Grams) | volume(Millilitres)

// A millilitre isn't a whole number of grams, but it is of milligrams.
pub fn Quantity.milligrams(self) -> Int {
  claim if self is :weight(grams) { result == 1000 * grams }
  claim if self is :volume(millilitres) { result == 916 * millilitres }

  match self {
    :weight(grams) => grams * 1000
    :volume(millilitres) => millilitres * grams_per_litre
  }
}

// A tested oil content or a toll's rate. 18.25% is 182,500 parts per million.
pub type PartsPerMillion = Int where 0 <= it <= hundred_percent

pub const one_percent = 10_000
pub const hundred_percent = 100 * one_percent

// Grams of fruit times parts per million of oil are micrograms, which is the unit of every claim.
pub const micrograms_per_gram = 1_000_000

// Deliveries with the same `grower` are combined. `spelling` is the name as this line has it.
pub data Delivery { grower: Text, spelling: Text, fruit: Grams, oil: PartsPerMillion }

// The oil that the test found in this delivery, in micrograms.
pub fn Delivery.claimed(self) -> Int { @fruit * @oil }

pub type Refusal = too_much_fruit | no_oil_found

pub fn Refusal.message(self) -> Text {
  match self {
    :too_much_fruit => "the fruit adds up to more than {max_grams / 1000} kg"
    :no_oil_found => "no delivery has any oil in it, so there are no claims to divide by"
  }
}

// `total` is the sum of the shares' claims, which are in micrograms when they come from deliveries.
// The shares are in the order in which leftover grams were handed out.
pub type Division { pub readonly total: Int, pub readonly shares: List<Share> }
  claim @total > 0
  claim apportion.are_ranked(@shares)

pub fn Division.new(oil: Grams, claims: [Claim], total: Int) -> Division {
  proved require total == apportion.total_of(claims), total > 0

  Division { total, shares: apportion.apportion(oil, claims, total) }
}

pub fn Division.by_name(self) -> List<Share> {
  claim is_permutation(result, @shares)
  claim result.sorted((a, b) => a.basis.grower < b.basis.grower)

  @shares.sorted_by(share => share.basis.grower[..])
}

// What one grower's deliveries claim, in the spec's words.
pub spec fn claim_of(grower: Text, deliveries: [Delivery]) -> Int {
  deliveries.sum(delivery => if delivery.grower == grower {
    delivery.fruit * delivery.oil
  } else {
    0
  })
}

pub spec fn all_claims(deliveries: [Delivery]) -> Int {
  deliveries.sum(delivery => delivery.fruit * delivery.oil)
}

pub spec fn has_delivered(grower: Text, deliveries: [Delivery]) -> Bool {
  any delivery in deliveries { delivery.grower == grower }
}

// Returns one claim for each grower. They're in order of name, so that nothing after this can
// depend on the order of the deliveries.
fn combine(deliveries: [Delivery]) -> List<Claim> {
  proved require all_claims(deliveries) <= Int.max_value()
  claim result.strictly_sorted((a, b) => a.grower < b.grower)
  claim every basis in result {
    has_delivered(basis.grower, deliveries) and basis.amount == claim_of(basis.grower, deliveries)
  }

  claim every delivery in deliveries {
    any basis in result { basis.grower == delivery.grower }
  }

  claim apportion.total_of(result) == all_claims(deliveries)

  var amounts = Map<Text, apportion.Amount>()
  for at, delivery in deliveries {
    invariant every grower: Text {
      amounts.has(grower) == has_delivered(grower, deliveries[..at])
    }

    invariant every grower: Text {
      (amounts.get(grower) else 0) == claim_of(grower, deliveries[..at])
    }

    invariant amounts.values().sum() == all_claims(deliveries[..at])

    amounts.get_or_insert(delivery.grower, 0) += delivery.claimed()
  }

  amounts.entry_list()
    .map(entry => Claim { grower: entry.key, amount: entry.value })
    .sorted_by(basis => basis.grower[..])
}

pub fn divide(tank: Grams, deliveries: [Delivery]) -> Division {
  claim never panics
  claim terminates
  claim fails
    == (deliveries.sum(delivery => delivery.fruit) > 9_000_000_000_000
      or all_claims(deliveries) == 0)

  // The shares add up to the tank.
  claim if succeeds { result.shares.sum(share => share.grams()) == tank }

  // Everyone who delivered has one share, and nobody else has any.
  claim if succeeds { result.shares.all_distinct(share => share.basis.grower) }
  claim if succeeds {
    every delivery in deliveries {
      any share in result.shares { share.basis.grower == delivery.grower }
    }
  }

  claim if succeeds {
    every share in result.shares { has_delivered(share.basis.grower, deliveries) }
  }

  // Each share rests on that grower's own deliveries.
  claim if succeeds { result.total == all_claims(deliveries) }
  claim if succeeds {
    every share in result.shares {
      share.basis.amount == claim_of(share.basis.grower, deliveries)
    }
  }

  // The rounding follows the spec.
  claim if succeeds {
    apportion.are_rounded_down(result.shares, tank, result.total)
  }

  claim if succeeds { apportion.largest_losses_win(result.shares) }
  claim if succeeds {
    apportion.are_within_a_gram(result.shares, tank, result.total)
  }

  if deliveries.sum(delivery => i128(delivery.fruit)) > max_grams { fail Refusal.too_much_fruit }

  // A gram of fruit claims at most a million micrograms, so the limit on fruit bounds the claims.
  proof sum_scaled(
    deliveries,
    micrograms_per_gram,
    delivery => delivery.fruit,
    delivery => micrograms_per_gram * delivery.fruit,
  )
  claims = combine(deliveries)
  total = claims.sum(basis => basis.amount)
  if total == 0 { fail Refusal.no_oil_found }

  division = Division.new(tank, claims, total)
  spec bases = division.shares.map(share => share.basis)
  proof permutation_distinct(bases, claims, basis => basis.grower)
  division
}

// True if each grower claims the same in both lists, however it's spread over lines.
spec fn have_same_claims(a: [Delivery], b: [Delivery]) -> Bool {
  every grower: Text {
    has_delivered(grower, a) == has_delivered(grower, b)
      and claim_of(grower, a) == claim_of(grower, b)
  }
}

proof fn only_claims_matter(tank: Grams, a: [Delivery], b: [Delivery]) {
  require have_same_claims(a, b)
  claim if divide(tank, a) returns first {
    if divide(tank, b) returns second { first == second }
  }

  if divide(tank, a) returns _ {
    if divide(tank, b) returns _ {
      prove every basis in combine(a) { combine(b).has(basis) }
      same_members_sorted(combine(a), combine(b), (x, y) => x.grower < y.grower)
    }
  }
}

// Shuffling the deliveries never changes anyone's share.
pub proof fn shuffling_changes_nothing(tank: Grams, deliveries: [Delivery], shuffled: [Delivery]) {
  require is_permutation(deliveries, shuffled)
  claim if divide(tank, deliveries) returns division { divide(tank, shuffled) == division }

  permutation_sum(deliveries, shuffled, delivery => delivery.fruit)
  only_claims_matter(tank, deliveries, shuffled)
}

// Splitting a delivery into two lines never changes anyone's share.
pub proof fn splitting_changes_nothing(
  tank: Grams,
  deliveries: [Delivery],
  at: Int,
  first: Delivery,
  second: Delivery,
  split: [Delivery],
) {
  require 0 <= at < deliveries.size
  require first.grower == deliveries[at].grower, second.grower == deliveries[at].grower
  require first.oil == deliveries[at].oil, second.oil == deliveries[at].oil
  require first.fruit + second.fruit == deliveries[at].fruit
  require split == deliveries[..at] + [first, second] + deliveries[at + 1..]
  claim if divide(tank, deliveries) returns division { divide(tank, split) == division }

  prove deliveries == deliveries[..at] + [deliveries[at]] + deliveries[at + 1..]
  prove first.fruit * first.oil + second.fruit * second.oil
    == deliveries[at].fruit * deliveries[at].oil
  prove deliveries.sum(delivery => delivery.fruit) == split.sum(delivery => delivery.fruit)
  prove all_claims(deliveries) == all_claims(split)
  prove every grower: Text { claim_of(grower, deliveries) == claim_of(grower, split) }
  prove every grower: Text {
    has_delivered(grower, deliveries) == has_delivered(grower, split)
  }

  only_claims_matter(tank, deliveries, split)
}
