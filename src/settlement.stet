// Settles a division: takes the mill's toll and the oil already taken off each share, and says what
// to pour for whom from what's left in the tank.
import ./apportion { Amount, Claim }
import ./pressing { Division, Grams, PartsPerMillion }

// A line of the file that bears on the settlement. Growers are named as in `Delivery.grower`.
pub type Term = mill_toll(PartsPerMillion) | toll(Text, PartsPerMillion) | taking(Text, Grams)

// What comes off one grower's share, in grams.
pub data Account { grower: Text, share: Grams, rate: PartsPerMillion, taken: Grams }

pub fn Account.toll(self) -> Int { @share * @rate / 1_000_000 }

// This is negative if the grower has taken too much.
pub fn Account.due(self) -> Int { @share - @toll() - @taken }

// The terms, gathered so that a grower's can be looked up.
type Ledger {
  mill_toll: PartsPerMillion = 0,
  tolls: Map<Text, PartsPerMillion> = Map(),
  takings: Map<Text, Amount> = Map(),
}

fn gather(terms: [Term]) -> Ledger {
  var ledger = Ledger {}
  for term in terms {
    match term {
      :mill_toll(rate) => ledger.mill_toll = rate
      :toll(grower, rate) => ledger.tolls[grower] = rate
      :taking(grower, grams) => ledger.takings.get_or_insert(grower, 0) += grams
    }
  }

  ledger
}

// Returns an account for each share, in order of name.
fn open_accounts(division: Division, terms: [Term]) -> List<Account> {
  ledger = gather(terms)
  division.by_name().map(share => Account {
    grower: share.basis.grower,
    share: Grams(share.grams()),
    rate: ledger.tolls.get(share.basis.grower) else ledger.mill_toll,
    taken: ledger.takings.get(share.basis.grower) else 0,
  })
}

// What a grower or the mill is due and is poured, in grams.
pub data Payout { due: Int, poured: Amount }

pub fn Payout.still_owed(self) -> Int { max(@due - @poured, 0) }
pub fn Payout.owes_back(self) -> Int { max(-@due, 0) }

// There's a payout for each account, in the same order. `rationing` is the division of what's
// `left`, if that doesn't cover the growers' dues.
pub data Settlement {
  accounts: List<Account>,
  left: Grams,
  rationing: Division?,
  payouts: List<Payout>,
  mill: Payout,
}

fn pour(left: Grams, take accounts: List<Account>) -> Settlement {
  tolls = accounts.sum(account => account.toll())

  // Whoever is due nothing claims nothing, and so gets no part of a division.
  claims = accounts.map(account => Claim { grower: account.grower, amount: max(account.due(), 0) })
  needed = claims.sum(basis => basis.amount)
  if needed <= left {
    payouts = accounts.map(account => Payout { due: account.due(), poured: max(account.due(), 0) })
    mill = Payout { due: tolls, poured: left - needed }
    return Settlement { accounts, left, rationing: none, payouts, mill }
  }

  rationing = Division.new(left, claims, needed)
  parts = rationing.by_name()
  payouts = List.filled_by(accounts.size, at => {
    Payout { due: accounts[at].due(), poured: Amount(parts[at].grams()) }
  })

  Settlement { accounts, left, rationing, payouts, mill: Payout { due: tolls, poured: 0 } }
}

fn Term.taken(self) -> Grams {
  if self is :taking(_, grams) { grams } else { 0 }
}

pub data Overdrawn { taken: i128, tank: Grams }

pub fn settle(tank: Grams, division: Division, terms: [Term]) -> Settlement {
  taken = terms.sum(term => i128(term.taken()))
  if taken > tank { fail Overdrawn { taken, tank } }
  pour(Grams(tank - taken), open_accounts(division, terms))
}

// A pressing with no terms has nothing to settle, and its growers take their shares home.
pub fn settle_if_needed(tank: Grams, division: Division, terms: [Term]) -> Settlement? {
  if terms.is_empty() { none } else { settle(tank, division, terms) }
}
