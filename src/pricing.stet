// Prices a request once `photo_license.quote` has checked its names, orders and exclusive rights.
//
// Each request here is spelled out, so its rights include the uses of its orders.
import ../agreements { Person, Request }
import ../months { Month }
import ../orders { Order }
import ../parity { SourcedMinimum, SourcedRate }
import ../photo_license {
  Charge, Quote, Refusal, Share, TopUp, are_apart, are_shares_owed, is_in_a_share,
}
import ./price_spec {
  charge_cents, has_every_rate, is_monthly, is_needed, is_rate_owed, is_share_owed, lacks_rate,
  subtotal_cents, top_up_cents,
}
import ../rights { Market, Rights }
import ../shoots { Money, Shoot }

// Refuses only a missing rate or a price that's too large. The claims on `quote` cover its answer.
pub fn price(shoot: Shoot, request: Request) -> Quote fails Refusal {
  proved require orders.are_valid(shoot.packages, request.orders)

  spec people = shoot.contributors.keys()

  var top_ups = Map<Person, TopUp>(), total: Money? = 0
  for person, _ in shoot.contributors {
    invariant every done in people[..people.size - _rest.size()] {
      has_every_rate(shoot, request, done)
    }

    invariant is_amount(
      total,
      people[..people.size - _rest.size()].sum(done => top_up_cents(shoot, request, done)),
    )
    invariant if total is some(sum) { sum == top_ups.values().sum(top_up => top_up.amount) }
    invariant if total is not none {
      every done: Person {
        top_ups.has(done) == (shoot.contributors.has(done) and not _rest.has(done))
      }
    }

    priced = top_up_for(shoot, request, person)
    total = plus(total, priced?.amount)
    if take priced is some(top_up) { top_ups[person] = top_up }
  }

  // This refusal comes last, so that it can't hide a missing rate.
  Quote { top_ups, total: total else fail Refusal.too_large }
}

// Returns none if the top-up doesn't fit in Money.
fn top_up_for(shoot: Shoot, request: Request, person: Person) -> TopUp? fails Refusal {
  proved require orders.are_valid(shoot.packages, request.orders)
  proved require shoot.contributors.has(person)

  spec markets = request.rights.by_market.keys()

  claim if succeeds and result is some(top_up) {
    top_up.covers_exactly(shoot, request, person)
      and top_up.charges_once()
      and are_shares_owed(top_up.shares, shoot, request, person, request.orders)
      and top_up.has_no_empty_charge()
      and top_up.has_rates_owed(shoot, request.licensee, person)
      and top_up.names_its_minimum(shoot, request.licensee, person)
      and top_up.adds_up()
      and top_up.amount >= 0
      and top_up.amount.units - top_up.added_by_minimum.units
        == subtotal_cents(shoot, request, person)
  }

  claim if succeeds {
    is_amount(result?.amount, top_up_cents(shoot, request, person))
  }

  claim if has_every_rate(shoot, request, person) { succeeds } else { fails :no_rate(_, _) }
  claim if fails :no_rate(unpriced, market) {
    unpriced == person
      and markets.first_where(other => lacks_rate(shoot, request, person, other)) == market
  }

  missing = agreements.missing_rights(shoot.agreements, person, request)
  check_own_rates(shoot, request, person, missing)

  peers = parity.peers_of(shoot, request.licensee, person)
  shares = shares_for(shoot, request, person, missing, peers)
  charges = try charges_for(shoot, request, person, missing, peers, rights_in(shares))
  subtotal = try plus(total_of(shares), charges.total)

  held = request.rights.difference(missing)
  var top_up = TopUp { held, needed: charges.by_market, shares, amount: subtotal }
  has_to_sign = not missing.is_empty()
  if has_to_sign {
    minimum = parity.best_minimum(shoot, person, peers)
    prove minimum.amount.units == price_spec.minimum_cents(shoot, request.licensee, person)
    raise_to_minimum(edit top_up, minimum)
  }

  top_up
}

// Refuses the first needed market that has no rate in this person's own table. Neither a
// colleague's rate nor a fee may stand in for one that was forgotten, since that could be higher.
fn check_own_rates(shoot: Shoot, request: Request, person: Person, missing: Rights) fails Refusal {
  proved require shoot.contributors.has(person), are_missing(shoot, request, person, missing)
  proved require missing.keeps_order_of(request.rights)

  spec markets = request.rights.by_market.keys()

  claim if has_every_rate(shoot, request, person) { succeeds } else { fails :no_rate(_, _) }
  claim if fails :no_rate(unpriced, market) {
    unpriced == person
      and markets.first_where(other => lacks_rate(shoot, request, person, other)) == market
  }

  own_rates = shoot.contributors[person].rates
  prove every market, term in missing.by_market { missing.has(market, term.spans[0].from) }
  for market, _ in missing.by_market {
    if not own_rates.has(market) { fail Refusal.no_rate(person, market) }
  }
}

// Returns a share for each order that's cheaper that way.
fn shares_for(
  shoot: Shoot,
  request: Request,
  person: Person,
  missing: Rights,
  peers: Set<Person>,
) -> List<Share> {
  proved require orders.are_valid(shoot.packages, request.orders)
  proved require are_missing(shoot, request, person, missing),
    are_peers(shoot, request, person, peers)
  proved require has_every_rate(shoot, request, person)

  claim are_shares_owed(result, shoot, request, person, request.orders)
  claim are_apart(result)
  claim every share in result { share.amount >= 0 and not share.rights.by_market.is_empty() }
  claim result.sum(share => share.amount.units)
    == price_spec.all_shares_cents(shoot, request, person)
  claim every market: Market {
    every month: Month {
      is_in_a_share(result, market, month)
        == (is_needed(shoot, request, person, market, month)
          and not is_monthly(shoot, request, person, market, month))
    }
  }

  var shares = List<Share>()
  for at, order in request.orders {
    invariant are_apart(shares)
    invariant shares.sum(share => share.amount.units)
      == request.orders[..at].sum(done => price_spec.order_cents(shoot, request, person, done))
    invariant every market: Market {
      every month: Month {
        is_in_a_share(shares, market, month)
          == (is_needed(shoot, request, person, market, month)
            and any done in request.orders[..at] {
              done.has(shoot.packages, market, month)
                and is_share_owed(shoot, request, person, done)
            })
      }
    }

    share = share_for(shoot, request, person, missing, peers, order) else continue
    prove every market: Market {
      every month: Month {
        if share.rights.has(market, month) { not is_in_a_share(shares, market, month) }
      }
    }

    shares.push(share)
  }

  shares
}

// Returns none if the order's missing uses are to be paid for by the month.
fn share_for(
  shoot: Shoot,
  request: Request,
  person: Person,
  missing: Rights,
  peers: Set<Person>,
  order: Order,
) -> Share? {
  proved require order.fits(shoot.packages)
  proved require are_missing(shoot, request, person, missing),
    are_peers(shoot, request, person, peers)
  proved require has_every_rate(shoot, request, person)

  claim (result is not none) == is_share_owed(shoot, request, person, order)
  claim if result is some(share) {
    share.describes(shoot, request, person, order) and not share.rights.by_market.is_empty()
  }

  offer = shoot.packages[order.name]
  prove peers.has(person)
  fee = try parity.best_fee(offer, peers)
  proof price_spec.fee_owed_is_highest(shoot, request.licensee, person, order, fee)
  needed = order.rights(shoot.packages).intersection(missing)
  spec markets = offer.markets.keys()
  var needed_uses = 0, by_month: Money? = 0
  for market in offer.markets {
    invariant needed_uses == markets[..markets.size - _rest.size()].sum(
      done => price_spec.months_needed(shoot, request, person, order, done)
    )
    invariant is_amount(
      by_month,
      markets[..markets.size - _rest.size()].sum(
        done => price_spec.market_cents(shoot, request, person, order, done)
      ),
    )
    invariant 0 <= needed_uses <= (markets.size - _rest.size()) * offer.months
    invariant if needed_uses == 0 { by_month == 0 } else { not needed.by_market.is_empty() }

    proof price_spec.needed_months_are_counted(shoot, request, person, order, market, needed)
    unpaid = needed.by_market.get(market) else continue
    count = unpaid.count()
    needed_uses += count
    prove needed.has(market, unpaid.spans[0].from)
    rate = rate_for(shoot, peers, market)
    proof price_spec.rate_owed_is_highest(shoot, request.licensee, person, market, rate)
    prove price_spec.market_cents(shoot, request, person, order, market)
      == rate.monthly.units * count
    by_month = plus(by_month, Money(rate.monthly).mul_div(count, 1, :down))
  }

  prove needed_uses == price_spec.uses_needed(shoot, request, person, order)
  prove is_amount(by_month, price_spec.by_month_cents(shoot, request, person, order))
  if needed_uses == 0 { return none }
  all_uses = offer.markets.size * offer.months
  amount = Money(fee.whole).mul_div(needed_uses, all_uses, :down)
    else panic("a share is at most the whole fee")
  prove amount.units == price_spec.share_cents(shoot, request, person, order)
  if by_month is some(cost) and cost <= amount { return none }

  term = order.term(shoot.packages)
  Share { package: order.name, term, rights: needed, needed_uses, all_uses, fee, amount }
}

data Charges { by_market: Map<Market, Charge>, total: Money }

// Prices by the month the missing uses that aren't in a share. Returns none if their price doesn't
// fit in Money.
fn charges_for(
  shoot: Shoot,
  request: Request,
  person: Person,
  missing: Rights,
  peers: Set<Person>,
  in_shares: Rights,
) -> Charges? {
  proved require are_missing(shoot, request, person, missing),
    are_peers(shoot, request, person, peers)
  proved require has_every_rate(shoot, request, person)
  proved require every market: Market {
    every month: Month {
      is_monthly(shoot, request, person, market, month)
        == (missing.has(market, month) and not in_shares.has(market, month))
    }
  }

  claim is_amount(
    result?.total,
    request.rights.by_market.keys().sum(market => charge_cents(shoot, request, person, market)),
  )
  claim if result is some(charges) {
    charges.total == charges.by_market.values().sum(charge => charge.amount)
  }

  claim if result is some(charges) {
    every market: Market {
      every month: Month {
        (charges.by_market.get(market) is some(charge) and charge.months.has(month))
          == is_monthly(shoot, request, person, market, month)
      }
    }
  }

  claim if result is some(charges) {
    every market, charge in charges.by_market {
      not charge.months.spans.is_empty()
        and is_rate_owed(shoot, request.licensee, person, market, charge.rate)
        and charge.amount == charge.rate.monthly * charge.months.count()
    }
  }

  spec markets = missing.by_market.keys()
  proof price_spec.only_missing_markets_are_charged(shoot, request, person, missing)
  var by_market = Map<Market, Charge>(), total: Money = 0
  for market, unpaid in missing.by_market {
    invariant total.units == markets[..markets.size - _rest.size()].sum(
      done => charge_cents(shoot, request, person, done)
    )
    invariant total == by_market.values().sum(charge => charge.amount)
    invariant every done: Market {
      every month: Month {
        (by_market.get(done) is some(charge) and charge.months.has(month))
          == (is_monthly(shoot, request, person, done, month) and not _rest.has(done))
      }
    }

    invariant every done, charge in by_market {
      not _rest.has(done) and not charge.months.spans.is_empty()
    }

    invariant every done, charge in by_market {
      is_rate_owed(shoot, request.licensee, person, done, charge.rate)
    }

    invariant every _, charge in by_market {
      charge.amount == charge.rate.monthly * charge.months.count()
    }

    left = if in_shares.by_market.get(market) is some(paid) {
      unpaid.difference(paid)
    } else {
      unpaid
    }

    if left.spans.is_empty() {
      proof price_spec.no_months_cost_nothing(shoot, request, person, market)
      continue
    }

    prove missing.has(market, unpaid.spans[0].from)
    rate = rate_for(shoot, peers, market)
    proof price_spec.charge_is_months_times_rate(shoot, request, person, market, left, rate)
    amount = try Money(rate.monthly).mul_div(left.count(), 1, :down)
    total = try total.checked_add(amount)
    by_market[market] = Charge { months: left, rate, amount }
  }

  Charges { by_market, total }
}

fn rate_for(shoot: Shoot, peers: Set<Person>, market: Market) -> SourcedRate {
  proved require any peer in peers { shoot.table_rate(peer, market) is not none }

  parity.best_rate(shoot, peers, market) else panic("one of the peers has a rate")
}

fn raise_to_minimum(edit top_up: TopUp, take minimum: SourcedMinimum) {
  if top_up.amount >= minimum.amount { return }
  top_up.added_by_minimum = Money(minimum.amount) - top_up.amount
  top_up.amount = minimum.amount
  top_up.minimum_source = minimum.source
}

pub fn rights_in(shares: [Share]) -> Rights {
  claim every market: Market {
    every month: Month {
      result.has(market, month) == is_in_a_share(shares, market, month)
    }
  }

  var all = Rights()
  for share in shares { all.add_all(share.rights) }
  all
}

// Here none stands for an amount that doesn't fit in Money.
fn plus(total: Money?, amount: Money?) -> Money? { (try total).checked_add(try amount) }

spec fn is_amount(amount: Money?, cents: Int) -> Bool {
  if amount is some(fits) { fits.units == cents } else { cents > Int.max_value() }
}

fn total_of(shares: [Share]) -> Money? {
  proved require every share in shares { share.amount >= 0 }

  claim is_amount(result, shares.sum(share => share.amount.units))

  var total: Money? = 0
  for share in shares { total = plus(total, share.amount) }
  total
}

// True if these are exactly the uses that are needed from this person.
spec fn are_missing(shoot: Shoot, request: Request, person: Person, missing: Rights) -> Bool {
  every market: Market {
    every month: Month {
      missing.has(market, month) == is_needed(shoot, request, person, market, month)
    }
  }
}

// True if these are exactly this person and those whom their promises lead to.
spec fn are_peers(shoot: Shoot, request: Request, person: Person, peers: Set<Person>) -> Bool {
  every peer: Person {
    peers.has(peer) == parity.leads_to(shoot, request.licensee, person, peer)
  }
}
