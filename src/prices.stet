// What a request ought to cost, worked out slowly and with no limit on an amount. Only claims use
// these, to judge `quotes.quote`, so they mustn't call the code that it prices with.
import ../agreements { Licensee, Person, Request, is_granted }
import ../months { Month, Months, last_month }
import ../parity { SourcedRate, leads_to }
import ../rights { Market }
import ../shoots { Shoot }

// True if the use is requested, and this person hasn't yet granted it.
pub spec fn is_needed(
  shoot: Shoot,
  request: Request,
  person: Person,
  market: Market,
  month: Month,
) -> Bool {
  request.rights.has(market, month)
    and not is_granted(shoot.agreements, person, request.licensee, market, month)
}

pub spec fn months_needed(shoot: Shoot, request: Request, person: Person, market: Market) -> Int {
  range_list(0, Int(last_month) + 1).count(number => {
    Month.of(number) is some(month) and is_needed(shoot, request, person, market, month)
  })
}

// The rate is in the table of someone whom this person's promises lead to, and none of those has a
// higher one.
pub spec fn is_rate_owed(
  shoot: Shoot,
  licensee: Licensee,
  person: Person,
  market: Market,
  rate: SourcedRate,
) -> Bool {
  leads_to(shoot, licensee, person, rate.source)
    and shoot.table_rate(rate.source, market) == rate.monthly
    and every peer: Person {
      if leads_to(shoot, licensee, person, peer)
          and shoot.table_rate(peer, market) is some(theirs) {
        theirs <= rate.monthly
      }
    }
}

// This person's permission is needed in the market, but no table that they could be paid from has
// it.
pub spec fn lacks_rate(shoot: Shoot, request: Request, person: Person, market: Market) -> Bool {
  (any month: Month { is_needed(shoot, request, person, market, month) }) and every peer: Person {
    if leads_to(shoot, request.licensee, person, peer) { shoot.table_rate(peer, market) is none }
  }
}

pub spec fn has_every_rate(shoot: Shoot, request: Request, person: Person) -> Bool {
  every market: Market { not lacks_rate(shoot, request, person, market) }
}

// The contributors are taken in the shoot's order, and each one's markets in the request's.
pub spec fn is_first_missing_rate(
  shoot: Shoot,
  request: Request,
  person: Person,
  market: Market,
) -> Bool {
  people = shoot.contributors.keys()
  markets = request.rights.by_market.keys()
  people.first_where(other => not has_every_rate(shoot, request, other)) == person
    and markets.first_where(other => lacks_rate(shoot, request, person, other)) == market
}

// The highest rate in the tables that this person's promises lead to, or 0 if they have none.
pub spec fn monthly_cents(shoot: Shoot, licensee: Licensee, person: Person, market: Market) -> Int {
  offers = shoot.contributors.keys().map(peer => {
    if leads_to(shoot, licensee, person, peer) and shoot.table_rate(peer, market) is some(rate) {
      rate.units
    } else {
      0
    }
  })

  offers.max() else 0
}

pub spec fn charge_cents(shoot: Shoot, request: Request, person: Person, market: Market) -> Int {
  opaque

  claim result >= 0

  months_needed(shoot, request, person, market)
    * monthly_cents(shoot, request.licensee, person, market)
}

pub spec fn top_up_cents(shoot: Shoot, request: Request, person: Person) -> Int {
  claim result >= 0

  request.rights.by_market.keys().sum(market => charge_cents(shoot, request, person, market))
}

pub spec fn total_cents(shoot: Shoot, request: Request) -> Int {
  shoot.contributors.keys().sum(person => top_up_cents(shoot, request, person))
}

// Ties the months and the rate that the code finds to the price above.
pub proof fn charge_is_months_times_rate(
  shoot: Shoot,
  request: Request,
  person: Person,
  market: Market,
  unpaid: Months,
  rate: SourcedRate,
) {
  require every month: Month {
    unpaid.has(month) == is_needed(shoot, request, person, market, month)
  }

  require is_rate_owed(shoot, request.licensee, person, market, rate)

  claim charge_cents(shoot, request, person, market)
    == months.months_covered(unpaid.spans) * rate.monthly.units

  prove months_needed(shoot, request, person, market) == months.months_covered(unpaid.spans)
  prove monthly_cents(shoot, request.licensee, person, market) == rate.monthly.units
}

pub proof fn held_market_is_free(shoot: Shoot, request: Request, person: Person, market: Market) {
  require every month: Month { not is_needed(shoot, request, person, market, month) }

  claim charge_cents(shoot, request, person, market) == 0
}
