// Orders for packages: which ones can be placed together, and the uses that they request.
pub module

import ./agreements { Request }
import ./months { Month, Span, last_month }
import ./offers { Offers }
import ./rights { Market, Rights }
import ./vocabularies { NameError }

// Requests each market of the package with this name, for all of its months in a row.
pub data Order { name: Text, from: Month }

fn Order.label(self) -> Text { "package \"{@name}\" from {@from}" }

pub type OrderError = too_late(order: Order) | overlap(earlier: Order, later: Order)

pub OrderError is Shown {
  fn text(self) -> Text {
    match self {
      :too_late(order) => "{order.label()} runs past {last_month}"
      :overlap(earlier, later) => "{later.label()} shares a use with {earlier.label()}"
    }
  }
}

internal fn Order.term(self, packages: Offers) -> Span {
  proved require @fits(packages)

  Span { from: @from, through: Month(Int(@from) + packages[@name].months - 1) }
}

// Checks every name first, and then each order against the calendar and the orders before it.
internal fn check_orders(packages: Offers, listed: [Order]) fails NameError | OrderError {
  claim succeeds == are_valid(packages, listed)
  claim (fails NameError(_)) == not are_declared(packages, listed)
  claim if fails NameError(error) { is_unknown_in(error, packages, listed) }
  claim if fails OrderError(error) { error.is_true_of(packages, listed) }

  for order in listed {
    if not packages.has(order.name) { fail NameError.unknown(:package, order.name) }
  }

  var taken = Rights()
  for at, order in listed {
    invariant are_valid(packages, listed[..at])
    invariant every market: Market {
      every month: Month {
        taken.has(market, month) == is_ordered(packages, listed[..at], market, month)
      }
    }

    months_left = Span { from: order.from, through: last_month }.month_count()
    if packages[order.name].months > months_left { fail OrderError.too_late(order) }
    wanted = order.rights(packages)

    // Orders are compared in pairs only to name an overlap, since there may be very many.
    if wanted.overlaps(taken) {
      for done, earlier in listed[..at] {
        invariant every i in 0..done { not listed[i].overlaps(order, packages) }

        if wanted.overlaps(earlier.rights(packages)) { fail OrderError.overlap(earlier, order) }
      }
    }

    order.add_to(edit taken, packages)
  }
}

internal fn Order.rights(self, packages: Offers) -> Rights {
  proved require @fits(packages)

  claim every market: Market {
    every month: Month { result.has(market, month) == @has(packages, market, month) }
  }

  var wanted = Rights()
  @add_to(edit wanted, packages)
  wanted
}

fn Order.add_to(self, edit all: Rights, packages: Offers) {
  proved require @fits(packages)

  claim every market: Market {
    every month: Month {
      all.has(market, month) == ((old all).has(market, month) or @has(packages, market, month))
    }
  }

  all.add_to_each(packages[@name].markets.keys(), @term(packages))
}

// Returns the same request, with the uses of its orders listed in its rights too, after its own.
internal fn with_ordered_uses(packages: Offers, request: Request) -> Request {
  proved require are_valid(packages, request.orders)

  claim terminates
  claim never panics
  claim spells_out(result, packages, request)

  var all = request.rights
  for at, order in request.orders {
    invariant every market: Market {
      every month: Month {
        all.has(market, month)
          == (request.rights.has(market, month)
            or is_ordered(packages, request.orders[..at], market, month))
      }
    }

    order.add_to(edit all, packages)
  }

  Request { ..request, rights: all }
}

// What orders mean. The claims above are stated in these terms.

pub spec fn Order.has(self, packages: Offers, market: Market, month: Month) -> Bool {
  packages.get(@name) is some(offer)
    and offer.markets.has(market)
    and Int(@from) <= Int(month) < Int(@from) + offer.months
}

pub spec fn Order.fits(self, packages: Offers) -> Bool {
  packages.get(@name) is some(offer) and Int(@from) + offer.months <= Int(last_month) + 1
}

pub spec fn Order.overlaps(self, other: Order, packages: Offers) -> Bool {
  any market: Market {
    any month: Month {
      @has(packages, market, month) and other.has(packages, market, month)
    }
  }
}

pub spec fn is_ordered(packages: Offers, listed: [Order], market: Market, month: Month) -> Bool {
  any order in listed { order.has(packages, market, month) }
}

pub spec fn is_requested(packages: Offers, request: Request, market: Market, month: Month) -> Bool {
  request.rights.has(market, month) or is_ordered(packages, request.orders, market, month)
}

pub spec fn spells_out(whole: Request, packages: Offers, request: Request) -> Bool {
  whole.licensee == request.licensee and whole.orders == request.orders and every market: Market {
    every month: Month {
      whole.rights.has(market, month) == is_requested(packages, request, market, month)
    }
  }
}

// The request that a quote is judged against. It takes only the order of its markets from the code,
// since `spells_out` settles the rest.
pub spec fn spelled_out(packages: Offers, request: Request) -> Request {
  if request.orders.is_empty() or not are_valid(packages, request.orders) { return request }
  with_ordered_uses(packages, request)
}

pub spec fn are_declared(packages: Offers, listed: [Order]) -> Bool {
  every order in listed { packages.has(order.name) }
}

pub spec fn are_valid(packages: Offers, listed: [Order]) -> Bool {
  (every order in listed { order.fits(packages) }) and every later in 0..listed.size {
    every earlier in 0..later { not listed[earlier].overlaps(listed[later], packages) }
  }
}

pub spec fn is_unknown_in(error: NameError, packages: Offers, listed: [Order]) -> Bool {
  error is :unknown(:package, name)
    and not packages.has(name)
    and any order in listed { order.name == name }
}

pub spec fn OrderError.is_true_of(self, packages: Offers, listed: [Order]) -> Bool {
  match self {
    :too_late(order) => listed.has(order) and not order.fits(packages)
    :overlap(earlier, later) => earlier.overlaps(later, packages)
      and any at, order in listed { order == later and listed[..at].has(earlier) }
  }
}
