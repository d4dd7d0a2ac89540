// Settles a division: takes the mill's toll and the oil already taken off each share, and says what
// to pour for whom from what's left in the tank.
import ./apportion { Amount, Claim }
import ./pressing { Division, Grams, PartsPerMillion, Quantity }

// A line of the file that bears on the settlement. Growers are named as in `Delivery.grower`.
pub type Term = mill_toll(PartsPerMillion) | toll(Text, PartsPerMillion) | taking(Text, Quantity)

// What comes off one grower's share, in grams.
pub data Account { grower: Text, share: Grams, rate: PartsPerMillion, taken: Grams }

pub fn Account.toll(self) -> Int {
  // It's the share times the rate, rounded down, and so never more than the share.
  claim result * 1_000_000 <= @share * @rate < (result + 1) * 1_000_000
  claim 0 <= result <= @share

  @share * @rate / pressing.hundred_percent
}

// This is negative if the grower has taken too much.
pub fn Account.due(self) -> Int {
  claim result + @toll() + @taken == @share

  @share - @toll() - @taken
}

pub spec fn milligrams_taken_by(grower: Text, terms: [Term]) -> Int {
  terms.sum(term => if term is :taking(name, oil) and name == grower {
    oil.milligrams()
  } else {
    0
  })
}

pub spec fn all_milligrams_taken(terms: [Term]) -> Int {
  terms.sum(term => if term is :taking(_, oil) { oil.milligrams() } else { 0 })
}

// All of a grower's takings together, to the nearest gram. Half a gram goes up.
pub spec fn taken_by(grower: Text, terms: [Term]) -> Int {
  exact = milligrams_taken_by(grower, terms)
  if exact % 1000 < 500 { exact / 1000 } else { exact / 1000 + 1 }
}

pub spec fn all_taken(division: Division, terms: [Term]) -> Int {
  division.shares.sum(share => taken_by(share.basis.grower, terms))
}

// A grower pays their own rate, or else the mill's, or else nothing.
pub spec fn is_rate_for(rate: PartsPerMillion, grower: Text, terms: [Term]) -> Bool {
  if terms.any(term => term is :toll(name, _) and name == grower) {
    terms.has(:toll(grower, rate))
  } else if terms.any(term => term is :mill_toll(_)) {
    terms.has(:mill_toll(rate))
  } else {
    rate == 0
  }
}

// Each share has one account, in order of name, with that grower's own rate and takings.
pub spec fn are_accounts_for(accounts: [Account], division: Division, terms: [Term]) -> Bool {
  accounts.size == division.by_name().size and every at, account in accounts {
    account.grower == division.by_name()[at].basis.grower
      and account.share == division.by_name()[at].grams()
      and is_rate_for(account.rate, account.grower, terms)
      and account.taken == taken_by(account.grower, terms)
  }
}

// The division is of this tank, and has one share for each name, including all who took oil.
pub spec fn can_settle(tank: Grams, division: Division, terms: [Term]) -> Bool {
  division.shares.sum(share => share.grams()) == tank
    and division.shares.all_distinct(share => share.basis.grower)
    and every term in terms {
      if term is :taking(grower, _) {
        any share in division.shares { share.basis.grower == grower }
      }
    }
}

// The terms, gathered so that a grower's can be looked up.
type Ledger {
  mill_toll: PartsPerMillion = 0,
  tolls: Map<Text, PartsPerMillion> = Map(),
  milligrams_taken: Map<Text, i128> = Map(),
}

// Only the sum is rounded, or splitting a taking into two lines could change it.
fn Ledger.grams_taken(self, grower: Str) -> i128 {
  ((@milligrams_taken.get(grower) else 0) + 500) / 1000
}

fn gather(terms: [Term]) -> Ledger {
  claim every grower: Text {
    is_rate_for(result.tolls.get(grower) else result.mill_toll, grower, terms)
  }

  claim every grower: Text {
    (result.milligrams_taken.get(grower) else 0) == milligrams_taken_by(grower, terms)
  }

  var ledger = Ledger {}
  for at, term in terms {
    invariant every grower: Text {
      ledger.tolls.has(grower) == terms[..at].any(done => done is :toll(name, _) and name == grower)
    }

    // So no grower's total can overflow.
    invariant every grower: Text {
      0 <= (ledger.milligrams_taken.get(grower) else 0) <= at * 1000 * pressing.max_grams
    }

    match term {
      :mill_toll(rate) => ledger.mill_toll = rate
      :toll(grower, rate) => ledger.tolls[grower] = rate
      :taking(grower, oil) => ledger.milligrams_taken.get_or_insert(grower, 0) += oil.milligrams()
    }
  }

  ledger
}

pub data Overdrawn { taken: i128, tank: Grams }

pub fn Overdrawn.message(self) -> Text {
  "the oil taken adds up to {@taken} g, more than the tank's {@tank} g"
}

// Returns an account for each share, in order of name.
fn open_accounts(tank: Grams, division: Division, terms: [Term]) -> List<Account> {
  claim fails == (all_taken(division, terms) > tank)
  claim if succeeds { are_accounts_for(result, division, terms) }

  ledger = gather(terms)
  shares = division.by_name()
  takings = shares.map(share => ledger.grams_taken(share.basis.grower))
  taken = takings.sum()
  proof sums_agree(takings, shares, grams => grams, share => taken_by(share.basis.grower, terms))
  proof permutation_sum(shares, division.shares, share => taken_by(share.basis.grower, terms))
  if taken > tank { fail Overdrawn { taken, tank } }

  prove every grams in takings { grams >= 0 }
  prove every at in 0..takings.size { 0 <= takings[at] <= taken }
  List.filled_by(shares.size, at => Account {
    grower: shares[at].basis.grower,
    share: Grams(shares[at].grams()),
    rate: ledger.tolls.get(shares[at].basis.grower) else ledger.mill_toll,
    taken: Grams(takings[at]),
  })
}

// What a grower or the mill is due and is poured, in grams.
pub data Payout { due: Int, poured: Amount }

pub fn Payout.still_owed(self) -> Int {
  claim result == if @poured < @due { @due - @poured } else { 0 }

  max(@due - @poured, 0)
}

pub fn Payout.owes_back(self) -> Int {
  claim result == if @due < 0 { -@due } else { 0 }

  max(-@due, 0)
}

// There's a payout for each account, in the same order. `rationing` is the division of what's
// `left`, if that doesn't cover the growers' dues.
pub data Settlement {
  accounts: List<Account>,
  left: Grams,
  rationing: Division?,
  payouts: List<Payout>,
  mill: Payout,
}

pub spec fn positive_dues(accounts: [Account]) -> Int {
  accounts.sum(account => max(account.due(), 0))
}

// The growers are poured their dues and the mill the rest, or else they divide all that's left.
pub spec fn is_poured_by_the_rules(settled: Settlement) -> Bool {
  needed = positive_dues(settled.accounts)
  settled.payouts.size == settled.accounts.size
    and every at, payout in settled.payouts { payout.due == settled.accounts[at].due() }
    and settled.mill.due == settled.accounts.sum(account => account.toll())
    and if settled.rationing is some(rationing) {
      settled.left < needed and settled.mill.poured == 0 and is_rationed(settled, rationing)
    } else {
      settled.mill.poured == settled.left - needed
        and every payout in settled.payouts { payout.poured == max(payout.due, 0) }
    }
}

// What's left is divided by the positive dues, under the same rules as the tank.
pub spec fn is_rationed(settled: Settlement, rationing: Division) -> Bool {
  rationing.total == positive_dues(settled.accounts)
    and apportion.are_rounded_down(rationing.shares, settled.left, rationing.total)
    and apportion.largest_losses_win(rationing.shares)
    and rationing.by_name().size == settled.accounts.size
    and settled.payouts.size == settled.accounts.size
    and every at, part in rationing.by_name() {
      part.basis.grower == settled.accounts[at].grower
        and part.basis.amount == max(settled.accounts[at].due(), 0)
        and settled.payouts[at].poured == part.grams()
    }
}

fn pour(left: Grams, take accounts: List<Account>) -> Settlement {
  proved require accounts.strictly_sorted((a, b) => a.grower < b.grower)
  claim result.accounts == old accounts and result.left == left
  claim is_poured_by_the_rules(result)
  claim result.payouts.sum(payout => payout.poured) + result.mill.poured == left
  claim every payout in result.payouts { payout.poured <= max(payout.due, 0) }

  tolls = accounts.sum(account => account.toll())

  // Whoever is due nothing claims nothing, and so gets no part of a division.
  claims = accounts.map(account => Claim { grower: account.grower, amount: max(account.due(), 0) })
  needed = claims.sum(basis => basis.amount)
  if needed <= left {
    payouts = accounts.map(account => Payout { due: account.due(), poured: max(account.due(), 0) })
    mill = Payout { due: tolls, poured: left - needed }
    return Settlement { accounts, left, rationing: none, payouts, mill }
  }

  rationing = Division.new(left, claims, needed)
  parts = rationing.by_name()

  // The parts and the accounts are both in order of name, so they pair up by position.
  proof permutation_sorted(parts.map(part => part.basis), claims, (a, b) => a.grower < b.grower)
  prove every part in parts { part.grams() <= part.basis.amount } by {
    part_is_within_claim(part.grams(), part.basis.amount, left, needed)
  }

  payouts = List.filled_by(accounts.size, at => {
    Payout { due: accounts[at].due(), poured: Amount(parts[at].grams()) }
  })

  proof sums_agree(payouts, parts, payout => payout.poured, part => part.grams())
  Settlement { accounts, left, rationing, payouts, mill: Payout { due: tolls, poured: 0 } }
}

pub fn settle(tank: Grams, division: Division, terms: [Term]) -> Settlement {
  proved require can_settle(tank, division, terms)
  claim fails == (all_taken(division, terms) > tank)
  claim if succeeds { are_accounts_for(result.accounts, division, terms) }
  claim if succeeds {
    result.left == tank - all_taken(division, terms) and is_poured_by_the_rules(result)
  }

  // What's poured and what was taken add up to the tank.
  claim if succeeds {
    result.payouts.sum(payout => payout.poured) + result.mill.poured + all_taken(division, terms)
      == tank
  }

  // However many lines it's on, nobody is charged for over half a gram more or less than they took.
  claim if succeeds {
    every account in result.accounts {
      -500 < 1000 * account.taken - milligrams_taken_by(account.grower, terms) <= 500
    }
  }

  // Every taking is some account's, so none is lost.
  claim if succeeds {
    result.accounts.sum(account => milligrams_taken_by(account.grower, terms))
      == all_milligrams_taken(terms)
  }

  // Nobody is poured more than they're due.
  claim if succeeds {
    every payout in result.payouts { payout.poured <= max(payout.due, 0) }
  }

  claim if succeeds { result.mill.poured <= result.mill.due }

  // What's still owed is what's owed back.
  claim if succeeds {
    result.payouts.sum(payout => payout.still_owed()) + result.mill.still_owed()
      == result.payouts.sum(payout => payout.owes_back()) + result.mill.owes_back()
  }

  // The mill gets nothing while a grower is kept waiting.
  claim if succeeds and result.mill.poured > 0 {
    every payout in result.payouts { payout.still_owed() == 0 }
  }

  accounts = open_accounts(tank, division, terms)
  proof accounts_add_up(tank, division, terms, accounts)
  taken = accounts.sum(account => Int(account.taken))
  settled = pour(Grams(tank - taken), accounts)
  proof debts_balance(settled)
  settled
}

// A pressing with no terms has nothing to settle, and its growers take their shares home.
pub fn settle_if_needed(tank: Grams, division: Division, terms: [Term]) -> Settlement? {
  proved require can_settle(tank, division, terms)
  claim fails == (all_taken(division, terms) > tank)
  claim if succeeds { (result is none) == terms.is_empty() }
  claim if succeeds and result is some(settled) { settled == settle(tank, division, terms) }

  if terms.is_empty() { none } else { settle(tank, division, terms) }
}

// Neither the mill's toll nor any grower's is given at two rates.
pub spec fn rates_agree(terms: [Term]) -> Bool {
  every one in terms {
    every other in terms {
      match one {
        :mill_toll(_) => if other is :mill_toll(_) { one == other }
        :toll(grower, _) => if other is :toll(name, _) and name == grower { one == other }
        :taking(_, _) => true
      }
    }
  }
}

// True if both lists give the same rates, and each grower took as much in both.
spec fn have_same_effect(a: [Term], b: [Term]) -> Bool {
  every term in a { term is :taking(_, _) or b.has(term) }
    and every term in b { term is :taking(_, _) or a.has(term) }
    and every grower: Text {
      milligrams_taken_by(grower, a) == milligrams_taken_by(grower, b)
    }
}

proof fn only_effects_matter(tank: Grams, division: Division, a: [Term], b: [Term]) {
  require can_settle(tank, division, a), can_settle(tank, division, b)
  require rates_agree(a), have_same_effect(a, b)
  claim if settle(tank, division, a) returns first { settle(tank, division, b) == first }

  sum_same(
    division.shares,
    share => taken_by(share.basis.grower, a),
    share => taken_by(share.basis.grower, b),
  )
  prove all_taken(division, a) == all_taken(division, b)
  if settle(tank, division, a) returns first {
    if settle(tank, division, b) returns second {
      prove every at, account in first.accounts { account.rate == second.accounts[at].rate } by {
        only_one_rate(account.grower, a, b, account.rate, second.accounts[at].rate)
      }

      prove first.accounts == second.accounts
    }
  }
}

proof fn only_one_rate(grower: Text, a: [Term], b: [Term], x: PartsPerMillion, y: PartsPerMillion) {
  require rates_agree(a), have_same_effect(a, b)
  require is_rate_for(x, grower, a), is_rate_for(y, grower, b)
  claim x == y
}

// Shuffling the terms never changes the settlement.
pub proof fn shuffling_changes_nothing(
  tank: Grams,
  division: Division,
  terms: [Term],
  shuffled: [Term],
) {
  require can_settle(tank, division, terms), rates_agree(terms), is_permutation(terms, shuffled)
  claim can_settle(tank, division, shuffled)
  claim if settle(tank, division, terms) returns settled {
    settle(tank, division, shuffled) == settled
  }

  only_effects_matter(tank, division, terms, shuffled)
}

// Splitting a taking into two lines, of either kind, never changes the settlement.
pub proof fn splitting_changes_nothing(
  tank: Grams,
  division: Division,
  terms: [Term],
  at: Int,
  grower: Text,
  first: Quantity,
  second: Quantity,
  split: [Term],
) {
  require can_settle(tank, division, terms), rates_agree(terms), 0 <= at < terms.size
  require terms[at] is :taking(name, whole)
    and name == grower
    and whole.milligrams() == first.milligrams() + second.milligrams()
  require split == terms[..at] + [:taking(grower, first), :taking(grower, second)] + terms[at + 1..]
  claim if settle(tank, division, terms) returns settled {
    settle(tank, division, split) == settled
  }

  prove every name: Text {
    milligrams_taken_by(name, terms) == milligrams_taken_by(name, split)
  }

  only_effects_matter(tank, division, terms, split)
}

// If every taking was weighed, nothing is rounded.
pub proof fn weights_are_counted_exactly(grower: Text, terms: [Term]) {
  require every term in terms { term is not :taking(_, :volume(_)) }
  claim taken_by(grower, terms)
    == terms.sum(term => if term is :taking(name, :weight(grams)) and name == grower {
      grams
    } else {
      0
    })
}

// Every gram of the tank is in one account's share, and every taking is in one account.
proof fn accounts_add_up(tank: Grams, division: Division, terms: [Term], accounts: [Account]) {
  require can_settle(tank, division, terms), are_accounts_for(accounts, division, terms)
  claim accounts.strictly_sorted((a, b) => a.grower < b.grower)
  claim accounts.sum(account => account.share) == tank
  claim accounts.sum(account => account.taken) == all_taken(division, terms)
  claim accounts.sum(account => milligrams_taken_by(account.grower, terms))
    == all_milligrams_taken(terms)

  sums_agree(accounts, division.by_name(), account => account.share, share => share.grams())
  sums_agree(
    accounts,
    division.by_name(),
    account => account.taken,
    share => taken_by(share.basis.grower, terms),
  )
  takings_add_up(accounts, terms)
}

proof fn takings_add_up(accounts: [Account], terms: [Term]) {
  require accounts.all_distinct(account => account.grower)
  require every term in terms {
    if term is :taking(grower, _) {
      any account in accounts { account.grower == grower }
    }
  }

  claim accounts.sum(account => milligrams_taken_by(account.grower, terms))
    == all_milligrams_taken(terms)

  if terms.last() is some(last) { takings_add_up(accounts, terms[..terms.size - 1]) }
}

// A grower's due is what they're poured and still owed, less what they owe back.
proof fn debts_balance(settled: Settlement) {
  require is_poured_by_the_rules(settled)
  require every payout in settled.payouts { payout.poured <= max(payout.due, 0) }
  claim settled.payouts.sum(payout => payout.poured)
      + settled.payouts.sum(payout => payout.still_owed())
      - settled.payouts.sum(payout => payout.owes_back())
      + settled.mill.due
    == settled.accounts.sum(account => account.share)
      - settled.accounts.sum(account => account.taken)
}

// When there's too little to go round, even a leftover gram takes nobody past their due.
proof fn part_is_within_claim(part: Int, due: Int, left: Int, needed: Int) {
  require 0 <= left < needed, due >= 0, part * needed - left * due < needed
  claim part <= due
}

proof fn sums_agree<A: Exact, B: Exact>(a: [A], b: [B], f: fn(A) -> Int, g: fn(B) -> Int) {
  require a.size == b.size, every at in 0..a.size { f(a[at]) == g(b[at]) }
  claim a.sum(f) == b.sum(g)

  if a.size > 0 { sums_agree(a[..a.size - 1], b[..b.size - 1], f, g) }
}
