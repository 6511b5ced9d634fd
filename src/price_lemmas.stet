// Compares the prices in price_spec.stet, for the laws in proved.stet.
//
// The idea is to split a top-up into the uses outside every order, and one price for each order.
// Two top-ups can then be compared part by part.
import ../agreements { Person, Request }
import ../months { Month, last_month }
import ../orders { Order, are_valid, is_ordered }
import ../parity { leads_to }
import ./price_spec {
  by_month_cents, charge_cents, fee_cents, has_fee, has_to_sign, is_monthly, is_needed,
  is_share_owed, market_cents, markets_of, minimum_cents, monthly_cents, months_needed, share_cents,
  subtotal_cents, sums_agree, top_up_cents, uses_needed, uses_ordered,
}
import ../rights { Market }
import ../shoots { Shoot }

spec fn months_outside(
  shoot: Shoot,
  request: Request,
  person: Person,
  listed: [Order],
  market: Market,
) -> Int {
  claim result >= 0

  range_list(0, Int(last_month) + 1).count(number => {
    Month.of(number) is some(month)
      and is_needed(shoot, request, person, market, month)
      and not is_ordered(shoot.packages, listed, market, month)
  })
}

// The monthly price of a market's needed uses that are in none of these orders.
spec fn outside_cents(
  shoot: Shoot,
  request: Request,
  person: Person,
  listed: [Order],
  market: Market,
) -> Int {
  opaque
  months_outside(shoot, request, person, listed, market)
    * monthly_cents(shoot, request.licensee, person, market)
}

spec fn all_outside_cents(shoot: Shoot, request: Request, person: Person, listed: [Order]) -> Int {
  request.rights.by_market.keys()
    .sum(market => outside_cents(shoot, request, person, listed, market))
}

spec fn paid_cents(shoot: Shoot, request: Request, person: Person, order: Order) -> Int {
  if is_share_owed(shoot, request, person, order) {
    share_cents(shoot, request, person, order)
  } else {
    by_month_cents(shoot, request, person, order)
  }
}

proof fn last_order_splits_market(
  shoot: Shoot,
  request: Request,
  person: Person,
  listed: [Order],
  market: Market,
) {
  require listed.size > 0, are_valid(shoot.packages, listed)

  spec earlier = listed[..listed.size - 1]
  spec last = listed[listed.size - 1]

  claim outside_cents(shoot, request, person, earlier, market)
    == outside_cents(shoot, request, person, listed, market)
      + market_cents(shoot, request, person, last, market)

  prove months_outside(shoot, request, person, earlier, market)
    == months_outside(shoot, request, person, listed, market)
      + months_needed(shoot, request, person, last, market)
}

proof fn order_is_within_markets(shoot: Shoot, request: Request, person: Person, order: Order) {
  spec markets = request.rights.by_market.keys()

  claim by_month_cents(shoot, request, person, order)
    == markets.sum(market => market_cents(shoot, request, person, order, market))

  prove every market: Market {
    if not (markets.has(market) and markets_of(shoot, order).has(market)) {
      market_cents(shoot, request, person, order, market) == 0
    }
  }

  sums_agree(
    markets_of(shoot, order),
    markets,
    market => market_cents(shoot, request, person, order, market),
  )
}

proof fn orders_split_the_months(shoot: Shoot, request: Request, person: Person, listed: [Order]) {
  require are_valid(shoot.packages, listed)

  claim all_outside_cents(shoot, request, person, [])
    == all_outside_cents(shoot, request, person, listed)
      + listed.sum(order => by_month_cents(shoot, request, person, order))

  if listed.last() is some(last) {
    earlier = listed[..listed.size - 1]
    orders_split_the_months(shoot, request, person, earlier)
    order_is_within_markets(shoot, request, person, last)
    prove every market in request.rights.by_market.keys() {
      outside_cents(shoot, request, person, earlier, market)
        == outside_cents(shoot, request, person, listed, market)
          + market_cents(shoot, request, person, last, market)
    } by {
      last_order_splits_market(shoot, request, person, listed, market)
    }
  }
}

// A subtotal is the monthly price of every needed use, less what each order saves.
proof fn shares_replace_months(shoot: Shoot, request: Request, person: Person) {
  require are_valid(shoot.packages, request.orders)

  claim subtotal_cents(shoot, request, person)
    == all_outside_cents(shoot, request, person, [])
      - request.orders.sum(order => by_month_cents(shoot, request, person, order))
      + request.orders.sum(order => paid_cents(shoot, request, person, order))

  owed = request.orders.filter(order => is_share_owed(shoot, request, person, order))
  orders_split_the_months(shoot, request, person, owed)
  prove every market in request.rights.by_market.keys() {
    charge_cents(shoot, request, person, market)
      == outside_cents(shoot, request, person, owed, market)
  } by {
    prove every month: Month {
      is_monthly(shoot, request, person, market, month)
        == (is_needed(shoot, request, person, market, month)
          and not is_ordered(shoot.packages, owed, market, month))
    }
  }

  prove subtotal_cents(shoot, request, person)
    == all_outside_cents(shoot, request, person, owed)
      + price_spec.all_shares_cents(shoot, request, person)
}

pub spec fn have_same_uses(request: Request, other: Request) -> Bool {
  request.licensee == other.licensee and every market: Market {
    every month: Month {
      request.rights.has(market, month) == other.rights.has(market, month)
    }
  }
}

pub proof fn orders_only_save(shoot: Shoot, request: Request, plain: Request, person: Person) {
  require are_valid(shoot.packages, request.orders),
    plain.orders.is_empty(),
    have_same_uses(request, plain)

  claim top_up_cents(shoot, request, person) <= top_up_cents(shoot, plain, person)

  shares_replace_months(shoot, request, person)
  shares_replace_months(shoot, plain, person)
  prove has_to_sign(shoot, request, person) == has_to_sign(shoot, plain, person)
  sum_le(
    request.orders,
    order => paid_cents(shoot, request, person, order),
    order => by_month_cents(shoot, request, person, order),
  )
  prove every market, term in request.rights.by_market {
    plain.rights.has(market, term.spans[0].from)
  }

  prove every market, term in plain.rights.by_market {
    request.rights.has(market, term.spans[0].from)
  }

  sums_agree(
    request.rights.by_market.keys(),
    plain.rights.by_market.keys(),
    market => outside_cents(shoot, request, person, [], market),
  )
  prove every market in plain.rights.by_market.keys() {
    outside_cents(shoot, request, person, [], market)
      == outside_cents(shoot, plain, person, [], market)
  } by {
    prove months_outside(shoot, request, person, [], market)
      == months_outside(shoot, plain, person, [], market)
  }
}

// The shoots have the same tables and packages, and the same uses are needed from both people. But
// `person`'s promises lead to everyone whom `other`'s do.
pub spec fn has_better_terms(
  shoot: Shoot,
  person: Person,
  their_shoot: Shoot,
  other: Person,
  request: Request,
) -> Bool {
  identical(shoot.contributors, their_shoot.contributors)
    and identical(shoot.packages, their_shoot.packages)
    and (every peer: Person {
      if leads_to(their_shoot, request.licensee, other, peer) {
        leads_to(shoot, request.licensee, person, peer)
      }
    })
    and every market: Market {
      every month: Month {
        is_needed(shoot, request, person, market, month)
          == is_needed(their_shoot, request, other, market, month)
      }
    }
}

proof fn rate_is_no_lower(
  shoot: Shoot,
  person: Person,
  their_shoot: Shoot,
  other: Person,
  request: Request,
  market: Market,
) {
  require has_better_terms(shoot, person, their_shoot, other, request)

  claim monthly_cents(shoot, request.licensee, person, market)
    >= monthly_cents(their_shoot, request.licensee, other, market)
}

proof fn order_pays_no_less(
  shoot: Shoot,
  person: Person,
  their_shoot: Shoot,
  other: Person,
  request: Request,
  order: Order,
) {
  require has_better_terms(shoot, person, their_shoot, other, request)

  claim paid_cents(shoot, request, person, order) >= paid_cents(their_shoot, request, other, order)

  prove every market in markets_of(shoot, order) {
    months_needed(shoot, request, person, order, market)
      == months_needed(their_shoot, request, other, order, market)
  }

  prove every market in markets_of(shoot, order) {
    market_cents(shoot, request, person, order, market)
      >= market_cents(their_shoot, request, other, order, market)
  } by {
    rate_is_no_lower(shoot, person, their_shoot, other, request, market)
  }

  prove uses_needed(shoot, request, person, order)
    == uses_needed(their_shoot, request, other, order)
  prove uses_ordered(shoot, order) == uses_ordered(their_shoot, order)
  prove fee_cents(shoot, request.licensee, person, order)
    >= fee_cents(their_shoot, request.licensee, other, order)
  prove share_cents(shoot, request, person, order)
    >= share_cents(their_shoot, request, other, order)

  // This would be false if a promise could fill a missing fee.
  prove if has_fee(shoot, request.licensee, person, order) {
    has_fee(their_shoot, request.licensee, other, order)
  }
}

pub proof fn better_terms_pay_no_less(
  shoot: Shoot,
  person: Person,
  their_shoot: Shoot,
  other: Person,
  request: Request,
) {
  require are_valid(shoot.packages, request.orders)
  require has_better_terms(shoot, person, their_shoot, other, request)

  claim top_up_cents(shoot, request, person) >= top_up_cents(their_shoot, request, other)

  prove has_to_sign(shoot, request, person) == has_to_sign(their_shoot, request, other)

  // This would be false if a minimum didn't follow promises.
  prove minimum_cents(shoot, request.licensee, person)
    >= minimum_cents(their_shoot, request.licensee, other)

  listed = request.orders
  prove every order in listed {
    paid_cents(shoot, request, person, order) >= paid_cents(their_shoot, request, other, order)
  } by {
    order_pays_no_less(shoot, person, their_shoot, other, request, order)
  }

  sum_le(
    listed,
    order => paid_cents(their_shoot, request, other, order),
    order => paid_cents(shoot, request, person, order),
  )
  prove every market in request.rights.by_market.keys() {
    outside_cents(shoot, request, person, listed, market)
      >= outside_cents(their_shoot, request, other, listed, market)
  } by {
    rate_is_no_lower(shoot, person, their_shoot, other, request, market)
    prove months_outside(shoot, request, person, listed, market)
      == months_outside(their_shoot, request, other, listed, market)
  }

  // Each subtotal is the price of the uses outside the orders, plus what's paid for each order.
  shares_replace_months(their_shoot, request, other)
  shares_replace_months(shoot, request, person)
  orders_split_the_months(shoot, request, person, listed)
  orders_split_the_months(their_shoot, request, other, listed)
}
