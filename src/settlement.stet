// Settles a division: takes the mill's toll and the oil already taken off each share.
import ./apportion { Amount }
import ./pressing { Division, Grams, PartsPerMillion }

// A line of the file that bears on the settlement. Growers are named as in `Delivery.grower`.
pub type Term = mill_toll(PartsPerMillion) | toll(Text, PartsPerMillion) | taking(Text, Grams)

// What comes off one grower's share, in grams.
pub data Account { grower: Text, share: Grams, rate: PartsPerMillion, taken: Grams }

pub fn Account.toll(self) -> Int { @share * @rate / 1_000_000 }

// This is negative if the grower has taken too much.
pub fn Account.due(self) -> Int { @share - @toll() - @taken }

// The terms, gathered so that a grower's can be looked up.
type Ledger {
  mill_toll: PartsPerMillion = 0,
  tolls: Map<Text, PartsPerMillion> = Map(),
  takings: Map<Text, Amount> = Map(),
}

fn gather(terms: [Term]) -> Ledger {
  var ledger = Ledger {}
  for term in terms {
    match term {
      :mill_toll(rate) => ledger.mill_toll = rate
      :toll(grower, rate) => ledger.tolls[grower] = rate
      :taking(grower, grams) => ledger.takings.get_or_insert(grower, 0) += grams
    }
  }

  ledger
}

// Returns an account for each share, in order of name.
fn open_accounts(division: Division, terms: [Term]) -> List<Account> {
  ledger = gather(terms)
  division.shares.sorted_by(share => share.basis.grower[..]).map(share => Account {
    grower: share.basis.grower,
    share: Grams(share.grams()),
    rate: ledger.tolls.get(share.basis.grower) else ledger.mill_toll,
    taken: ledger.takings.get(share.basis.grower) else 0,
  })
}
