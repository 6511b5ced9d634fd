// A shoot: its contributors, their rates, and the agreements that they've made.
import ./agreements { Agreement, Person }
import ./rights { Market }

// All of a shoot's amounts are in one currency.
pub type Money = Decimal(2)

// The price of one month in one market.
pub type Rate = Money where it >= 0, "can't be negative"

pub type RateTable = Map<Market, Rate>

pub data Contributor { role: Text, rates: RateTable }

pub type Shoot {
  pub readonly contributors: Map<Person, Contributor>,
  pub readonly agreements: List<Agreement>,
}

pub data UnknownContributor { name: Person }

pub fn Shoot.new(take contributors: Map<Person, Contributor>) -> Shoot {
  Shoot { contributors, agreements: [] }
}

// Fails if the agreement names a stranger, since a misspelled name would lose a grant or a promise.
pub fn Shoot.add_agreement(edit self, take agreement: Agreement) {
  for name in [agreement.contributor] + agreement.same_rate_as {
    if not @contributors.has(name) { fail UnknownContributor { name } }
  }

  @agreements.push(agreement)
}

// Returns the rate in this person's own table, before any promise is applied.
pub fn Shoot.table_rate(self, person: Person, market: Market) -> Rate? {
  contributor = try @contributors.get(person)
  contributor.rates.get(market)
}
