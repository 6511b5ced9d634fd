// Prices a request. `quote` is the library's main call.
import ./agreements { Conflict, Licensee, Person, Request, are_all_conflicts, is_granted }
import ./months { Month, Months }
import ./parity { SourcedRate, is_promised, leads_to }
import ./rights { Market, Rights }
import ./shoots { Money, Rate, Shoot }

// A permission that's still needed in one market, and its price.
pub data Charge { months: Months, rate: SourcedRate, amount: Money }

// One contributor's part of a quote. Each requested use is either in `held` or in `needed`.
pub data TopUp { held: Rights, needed: Map<Market, Charge>, amount: Money }

pub data Quote { top_ups: Map<Person, TopUp>, total: Money }

pub type Refusal =
  | exclusive(conflicts: List<Conflict>)
  | no_rate(contributor: Person, market: Market)
  | too_large  // An amount doesn't fit in Money.

// Returns what this contributor has to grant, to record as an agreement once they've signed.
pub fn TopUp.needed_rights(self) -> Rights {
  claim every market: Market {
    every month: Month { result.has(market, month) == @charges_for(market, month) }
  }

  var granted = Rights()
  for market, charge in @needed {
    invariant every other: Market {
      every month: Month {
        granted.has(other, month) == (not _rest.has(other) and @charges_for(other, month))
      }
    }

    granted.add_months(market, charge.months)
  }

  granted
}

pub spec fn TopUp.charges_for(self, market: Market, month: Month) -> Bool {
  @needed.get(market) is some(charge) and charge.months.has(month)
}

// A requested use is held if it was granted, and charged for if it wasn't. No other use is either.
pub spec fn TopUp.covers_exactly(self, shoot: Shoot, request: Request, person: Person) -> Bool {
  every market: Market {
    every month: Month {
      is_wanted = request.rights.has(market, month)
      is_held = is_granted(shoot.agreements, person, request.licensee, market, month)
      @held.has(market, month) == (is_wanted and is_held)
        and @charges_for(market, month) == (is_wanted and not is_held)
    }
  }
}

// The rate is in the table of someone whom this person's promises lead to, and none of those has a
// higher one.
pub spec fn is_rate_owed(
  shoot: Shoot,
  licensee: Licensee,
  person: Person,
  market: Market,
  rate: SourcedRate,
) -> Bool {
  leads_to(shoot, licensee, person, rate.source)
    and shoot.table_rate(rate.source, market) == rate.monthly
    and every peer: Person {
      if leads_to(shoot, licensee, person, peer)
          and shoot.table_rate(peer, market) is some(theirs) {
        theirs <= rate.monthly
      }
    }
}

pub spec fn TopUp.has_rates_owed(self, shoot: Shoot, licensee: Licensee, person: Person) -> Bool {
  every market, charge in @needed { is_rate_owed(shoot, licensee, person, market, charge.rate) }
}

pub spec fn TopUp.adds_up(self) -> Bool {
  @amount == @needed.values().sum(charge => charge.amount)
    and every _, charge in @needed { charge.amount == charge.rate.monthly * charge.months.count() }
}

// This person's permission is needed in the market, but no table that they could be paid from has
// it.
pub spec fn lacks_rate(shoot: Shoot, request: Request, person: Person, market: Market) -> Bool {
  is_needed = any month: Month {
    request.rights.has(market, month)
      and not is_granted(shoot.agreements, person, request.licensee, market, month)
  }

  is_needed and every peer: Person {
    if leads_to(shoot, request.licensee, person, peer) { shoot.table_rate(peer, market) is none }
  }
}

// Here none stands for an amount that doesn't fit in Money.
fn plus(total: Money?, amount: Money?) -> Money? { (try total).checked_add(try amount) }

// Returns none if the top-up doesn't fit in Money, but only once each of its rates has been found.
fn top_up_for(shoot: Shoot, request: Request, person: Person) -> TopUp? fails Refusal {
  claim if succeeds and result is some(top_up) {
    top_up.covers_exactly(shoot, request, person)
      and top_up.has_rates_owed(shoot, request.licensee, person)
      and top_up.adds_up()
      and top_up.amount >= 0
  }

  claim succeeds or fails :no_rate(_, _)
  claim if fails :no_rate(unpriced, market) { lacks_rate(shoot, request, unpriced, market) }

  missing = agreements.missing_rights(shoot.agreements, person, request)
  peers = parity.peers_of(shoot, request.licensee, person)
  var needed = Map<Market, Charge>(), total: Money? = 0
  for market, unpaid in missing.by_market {
    invariant if total is not none {
      every done: Market {
        needed.has(done) == (missing.by_market.has(done) and not _rest.has(done))
      }
    }

    invariant every done, charge in needed { missing.by_market.get(done) == charge.months }
    invariant every done, charge in needed {
      is_rate_owed(shoot, request.licensee, person, done, charge.rate)
    }

    invariant every _, charge in needed {
      charge.amount == charge.rate.monthly * charge.months.count()
    }

    invariant if total is some(sum) {
      sum >= 0 and sum == needed.values().sum(charge => charge.amount)
    }

    prove missing.has(market, unpaid.spans[0].from)
    rate = parity.best_rate(shoot, peers, market) else fail Refusal.no_rate(person, market)
    product = Money(rate.monthly).mul_div(unpaid.count(), 1, :down)
    total = plus(total, product)
    if product is some(amount) { needed[market] = Charge { months: unpaid, rate, amount } }
  }

  TopUp { held: request.rights.difference(missing), needed, amount: try total }
}

// Returns each contributor's top-up and the permissions still needed from them, or refuses the
// whole request.
pub fn quote(shoot: Shoot, request: Request) -> Quote fails Refusal {
  claim terminates
  claim (fails :exclusive(_)) == any agreement in shoot.agreements { agreement.bars(request) }
  claim if fails :exclusive(listed) { are_all_conflicts(listed, shoot.agreements, request) }
  claim if fails :no_rate(unpriced, market) { lacks_rate(shoot, request, unpriced, market) }
  claim if succeeds {
    every person: Person { result.top_ups.has(person) == shoot.contributors.has(person) }
  }

  claim if succeeds {
    every person, top_up in result.top_ups {
      top_up.covers_exactly(shoot, request, person)
        and top_up.has_rates_owed(shoot, request.licensee, person)
        and top_up.adds_up()
        and top_up.amount >= 0
    }
  }

  claim if succeeds {
    result.total == result.top_ups.values().sum(top_up => top_up.amount)
  }

  conflicts = agreements.find_conflicts(shoot.agreements, request)
  if not conflicts.is_empty() { fail Refusal.exclusive(conflicts) }

  var top_ups = Map<Person, TopUp>(), total: Money? = 0
  for person, _ in shoot.contributors {
    priced = top_up_for(shoot, request, person)
    total = plus(total, priced?.amount)
    if take priced is some(top_up) { top_ups[person] = top_up }
  }

  // This refusal comes last, so that it can't hide a missing rate.
  Quote { top_ups, total: total else fail Refusal.too_large }
}

pub spec fn Quote.rate(self, person: Person, market: Market) -> Rate? {
  top_up = try @top_ups.get(person)
  charge = try top_up.needed.get(market)
  charge.rate.monthly
}

// Nobody is quoted less than their own table says, or than someone whose rate they were promised.
pub proof fn nobody_is_underpaid(
  shoot: Shoot,
  request: Request,
  person: Person,
  other: Person,
  market: Market,
) {
  claim if quote(shoot, request) returns priced
      and priced.rate(person, market) is some(ours)
      and shoot.table_rate(person, market) is some(own) {
    ours >= own
  }

  claim if quote(shoot, request) returns priced
      and is_promised(shoot.agreements, request.licensee, person, other)
      and priced.rate(person, market) is some(ours)
      and priced.rate(other, market) is some(theirs) {
    ours >= theirs
  }
}
