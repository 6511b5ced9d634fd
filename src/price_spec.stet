// What a request ought to cost, worked out slowly and with no limit on an amount. Only claims use
// these, to judge `photo_license.quote`, so they mustn't call the code that it prices with.
//
// Each request here is spelled out, so its rights include the uses of its orders.
import ../agreements { Licensee, Person, Request, is_granted }
import ../months { Month, Months, last_month }
import ../offers { Fee }
import ../orders { Order }
import ../parity { SourcedFee, SourcedRate, leads_to }
import ../rights { Market, Rights }
import ../shoots { Shoot }

// True if the use is requested, and this person hasn't yet granted it.
pub spec fn is_needed(
  shoot: Shoot,
  request: Request,
  person: Person,
  market: Market,
  month: Month,
) -> Bool {
  request.rights.has(market, month)
    and not is_granted(shoot.agreements, person, request.licensee, market, month)
}

// True if the use is needed, and isn't in an order that's paid as a share.
pub spec fn is_monthly(
  shoot: Shoot,
  request: Request,
  person: Person,
  market: Market,
  month: Month,
) -> Bool {
  is_needed(shoot, request, person, market, month) and every order in request.orders {
    not (order.has(shoot.packages, market, month) and is_share_owed(shoot, request, person, order))
  }
}

pub spec fn months_charged(shoot: Shoot, request: Request, person: Person, market: Market) -> Int {
  range_list(0, Int(last_month) + 1).count(number => {
    Month.of(number) is some(month) and is_monthly(shoot, request, person, market, month)
  })
}

// The rate is in the table of someone whom this person's promises lead to, and none of those has a
// higher one.
pub spec fn is_rate_owed(
  shoot: Shoot,
  licensee: Licensee,
  person: Person,
  market: Market,
  rate: SourcedRate,
) -> Bool {
  leads_to(shoot, licensee, person, rate.source)
    and shoot.table_rate(rate.source, market) == rate.monthly
    and every peer: Person {
      if leads_to(shoot, licensee, person, peer)
          and shoot.table_rate(peer, market) is some(theirs) {
        theirs <= rate.monthly
      }
    }
}

// This person's permission is needed in the market, but their own table has no rate for it.
pub spec fn lacks_rate(shoot: Shoot, request: Request, person: Person, market: Market) -> Bool {
  (any month: Month { is_needed(shoot, request, person, market, month) })
    and shoot.table_rate(person, market) is none
}

pub spec fn has_every_rate(shoot: Shoot, request: Request, person: Person) -> Bool {
  every market: Market { not lacks_rate(shoot, request, person, market) }
}

// The contributors are taken in the shoot's order, and each one's markets in the request's.
pub spec fn is_first_missing_rate(
  shoot: Shoot,
  request: Request,
  person: Person,
  market: Market,
) -> Bool {
  people = shoot.contributors.keys()
  markets = request.rights.by_market.keys()
  people.first_where(other => not has_every_rate(shoot, request, other)) == person
    and markets.first_where(other => lacks_rate(shoot, request, person, other)) == market
}

// The highest rate in the tables that this person's promises lead to, or 0 if they have none.
pub spec fn monthly_cents(shoot: Shoot, licensee: Licensee, person: Person, market: Market) -> Int {
  offers = shoot.contributors.keys().map(peer => {
    if leads_to(shoot, licensee, person, peer) and shoot.table_rate(peer, market) is some(rate) {
      rate.units
    } else {
      0
    }
  })

  offers.max() else 0
}

pub spec fn charge_cents(shoot: Shoot, request: Request, person: Person, market: Market) -> Int {
  opaque

  claim result >= 0

  months_charged(shoot, request, person, market)
    * monthly_cents(shoot, request.licensee, person, market)
}

pub spec fn markets_of(shoot: Shoot, order: Order) -> [Market] {
  if shoot.packages.get(order.name) is some(offer) { offer.markets.keys() } else { [] }
}

pub spec fn uses_ordered(shoot: Shoot, order: Order) -> Int {
  claim result >= 0

  if shoot.packages.get(order.name) is some(offer) { offer.markets.size * offer.months } else { 0 }
}

pub spec fn months_needed(
  shoot: Shoot,
  request: Request,
  person: Person,
  order: Order,
  market: Market,
) -> Int {
  claim result >= 0

  range_list(0, Int(last_month) + 1).count(number => {
    Month.of(number) is some(month)
      and order.has(shoot.packages, market, month)
      and is_needed(shoot, request, person, market, month)
  })
}

pub spec fn uses_needed(shoot: Shoot, request: Request, person: Person, order: Order) -> Int {
  claim result >= 0

  markets_of(shoot, order).sum(market => months_needed(shoot, request, person, order, market))
}

// What an order's needed uses in one market would cost by the month.
pub spec fn market_cents(
  shoot: Shoot,
  request: Request,
  person: Person,
  order: Order,
  market: Market,
) -> Int {
  opaque

  claim result >= 0

  months_needed(shoot, request, person, order, market)
    * monthly_cents(shoot, request.licensee, person, market)
}

pub spec fn by_month_cents(shoot: Shoot, request: Request, person: Person, order: Order) -> Int {
  claim result >= 0

  markets_of(shoot, order).sum(market => market_cents(shoot, request, person, order, market))
}

pub spec fn table_fee(shoot: Shoot, person: Person, order: Order) -> Fee? {
  offer = try shoot.packages.get(order.name)
  offer.fees.get(person)
}

pub spec fn has_fee(shoot: Shoot, licensee: Licensee, person: Person, order: Order) -> Bool {
  every peer: Person {
    if leads_to(shoot, licensee, person, peer) { table_fee(shoot, peer, order) is not none }
  }
}

// Everyone whom this person's promises lead to has a fee, and this is the highest of them.
pub spec fn is_fee_owed(
  shoot: Shoot,
  licensee: Licensee,
  person: Person,
  order: Order,
  fee: SourcedFee,
) -> Bool {
  leads_to(shoot, licensee, person, fee.source)
    and table_fee(shoot, fee.source, order) == fee.whole
    and every peer: Person {
      if leads_to(shoot, licensee, person, peer) {
        table_fee(shoot, peer, order) is some(theirs) and theirs <= fee.whole
      }
    }
}

pub spec fn fee_cents(shoot: Shoot, licensee: Licensee, person: Person, order: Order) -> Int {
  claim result >= 0

  fees = shoot.contributors.keys().map(peer => {
    if leads_to(shoot, licensee, person, peer) and table_fee(shoot, peer, order) is some(fee) {
      fee.units
    } else {
      0
    }
  })

  fees.max() else 0
}

pub spec fn share_cents(shoot: Shoot, request: Request, person: Person, order: Order) -> Int {
  opaque

  claim result >= 0

  if uses_ordered(shoot, order) == 0 { return 0 }
  fee_cents(shoot, request.licensee, person, order) * uses_needed(shoot, request, person, order)
    / uses_ordered(shoot, order)
}

pub spec fn is_share_owed(shoot: Shoot, request: Request, person: Person, order: Order) -> Bool {
  opaque
  has_fee(shoot, request.licensee, person, order)
    and share_cents(shoot, request, person, order) < by_month_cents(shoot, request, person, order)
}

// What an order adds to the charges by the month.
pub spec fn order_cents(shoot: Shoot, request: Request, person: Person, order: Order) -> Int {
  claim result >= 0

  if is_share_owed(shoot, request, person, order) {
    share_cents(shoot, request, person, order)
  } else {
    0
  }
}

pub spec fn all_shares_cents(shoot: Shoot, request: Request, person: Person) -> Int {
  claim result >= 0

  request.orders.sum(order => order_cents(shoot, request, person, order))
}

// A top-up before any minimum.
pub spec fn subtotal_cents(shoot: Shoot, request: Request, person: Person) -> Int {
  claim result >= 0

  request.rights.by_market.keys().sum(market => charge_cents(shoot, request, person, market))
    + all_shares_cents(shoot, request, person)
}

pub spec fn has_to_sign(shoot: Shoot, request: Request, person: Person) -> Bool {
  any market: Market {
    any month: Month { is_needed(shoot, request, person, market, month) }
  }
}

// The highest minimum in the tables that this person's promises lead to, including their own.
pub spec fn minimum_cents(shoot: Shoot, licensee: Licensee, person: Person) -> Int {
  claim result >= 0

  minimums = shoot.contributors.keys().map(peer => {
    if leads_to(shoot, licensee, person, peer) and shoot.contributors.get(peer) is some(theirs) {
      theirs.minimum.units
    } else {
      0
    }
  })

  minimums.max() else 0
}

pub spec fn top_up_cents(shoot: Shoot, request: Request, person: Person) -> Int {
  claim result >= 0

  subtotal = subtotal_cents(shoot, request, person)
  minimum = minimum_cents(shoot, request.licensee, person)
  if has_to_sign(shoot, request, person) and subtotal < minimum { minimum } else { subtotal }
}

pub spec fn total_cents(shoot: Shoot, request: Request) -> Int {
  shoot.contributors.keys().sum(person => top_up_cents(shoot, request, person))
}

// Ties the months and the rate that the code finds to the price above.
pub proof fn charge_is_months_times_rate(
  shoot: Shoot,
  request: Request,
  person: Person,
  market: Market,
  unpaid: Months,
  rate: SourcedRate,
) {
  require every month: Month {
    unpaid.has(month) == is_monthly(shoot, request, person, market, month)
  }

  require is_rate_owed(shoot, request.licensee, person, market, rate)

  claim charge_cents(shoot, request, person, market)
    == months.months_covered(unpaid.spans) * rate.monthly.units

  prove months_charged(shoot, request, person, market) == months.months_covered(unpaid.spans)
  prove monthly_cents(shoot, request.licensee, person, market) == rate.monthly.units
}

pub proof fn no_months_cost_nothing(
  shoot: Shoot,
  request: Request,
  person: Person,
  market: Market,
) {
  require every month: Month { not is_monthly(shoot, request, person, market, month) }

  claim charge_cents(shoot, request, person, market) == 0
}

pub proof fn only_missing_markets_are_charged(
  shoot: Shoot,
  request: Request,
  person: Person,
  missing: Rights,
) {
  require every market: Market {
    every month: Month {
      missing.has(market, month) == is_needed(shoot, request, person, market, month)
    }
  }

  claim missing.by_market.keys().sum(market => charge_cents(shoot, request, person, market))
    == request.rights.by_market.keys().sum(market => charge_cents(shoot, request, person, market))

  prove every market: Market {
    if not (missing.by_market.has(market) and request.rights.by_market.has(market)) {
      charge_cents(shoot, request, person, market) == 0
    }
  }

  sums_agree(
    missing.by_market.keys(),
    request.rights.by_market.keys(),
    market => charge_cents(shoot, request, person, market),
  )
}

// Neither the order of the markets nor those that cost nothing change a sum.
pub proof fn sums_agree(ours: [Market], theirs: [Market], cents: fn(Market) -> Int) {
  require ours.all_distinct(market => market), theirs.all_distinct(market => market)
  require every market in ours { theirs.has(market) or cents(market) == 0 }
  require every market in theirs { ours.has(market) or cents(market) == 0 }

  claim ours.sum(cents) == theirs.sum(cents)

  sum_by_rows_or_columns(
    ours,
    theirs,
    (row, column) => if column == row { cents(row) } else { 0 },
    cents,
    cents,
  )
}

pub proof fn rate_owed_is_highest(
  shoot: Shoot,
  licensee: Licensee,
  person: Person,
  market: Market,
  rate: SourcedRate,
) {
  require is_rate_owed(shoot, licensee, person, market, rate)

  claim monthly_cents(shoot, licensee, person, market) == rate.monthly.units
}

pub proof fn fee_owed_is_highest(
  shoot: Shoot,
  licensee: Licensee,
  person: Person,
  order: Order,
  fee: SourcedFee,
) {
  require is_fee_owed(shoot, licensee, person, order, fee)

  claim fee_cents(shoot, licensee, person, order) == fee.whole.units
}

// Ties the uses that the code finds for an order to the count above.
pub proof fn needed_months_are_counted(
  shoot: Shoot,
  request: Request,
  person: Person,
  order: Order,
  market: Market,
  needed: Rights,
) {
  require order.fits(shoot.packages)
  require every month: Month {
    needed.has(market, month)
      == (order.has(shoot.packages, market, month)
        and is_needed(shoot, request, person, market, month))
  }

  spec count = months_needed(shoot, request, person, order, market)

  claim count
    == if needed.by_market.get(market) is some(term) {
      months.months_covered(term.spans)
    } else {
      0
    }

  claim count <= shoot.packages[order.name].months

  start = Int(order.from)
  few_months_pass(start, start + shoot.packages[order.name].months, number => {
    Month.of(number) is some(month)
      and order.has(shoot.packages, market, month)
      and is_needed(shoot, request, person, market, month)
  })
}

proof fn few_months_pass(start: Int, stop: Int, passes: fn(Int) -> Bool) {
  spec end = Int(last_month) + 1

  require 0 <= start <= stop <= end
  require every number in 0..end {
    if passes(number) { start <= number < stop }
  }

  claim range_list(0, end).count(passes) <= stop - start

  prove range_list(0, start).count(passes) == 0
  prove range_list(start, stop).count(passes) <= stop - start
  prove range_list(stop, end).count(passes) == 0
}
