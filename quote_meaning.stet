// What a quote means. The claims about `quote` and its pricing are stated in these terms.
part of photo_license

pub spec fn TopUp.charges_for(self, market: Market, month: Month) -> Bool {
  @charges_monthly(market, month) or is_in_a_share(@shares, market, month)
}

pub spec fn is_in_a_share(shares: [Share], market: Market, month: Month) -> Bool {
  any share in shares { share.rights.has(market, month) }
}

pub spec fn TopUp.charges_monthly(self, market: Market, month: Month) -> Bool {
  @needed.get(market) is some(charge) and charge.months.has(month)
}

// A requested use is held if it was granted, and charged for if it wasn't. No other use is either.
pub spec fn TopUp.covers_exactly(self, shoot: Shoot, request: Request, person: Person) -> Bool {
  every market: Market {
    every month: Month {
      is_wanted = request.rights.has(market, month)
      is_held = is_granted(shoot.agreements, person, request.licensee, market, month)
      @held.has(market, month) == (is_wanted and is_held)
        and @charges_for(market, month) == (is_wanted and not is_held)
    }
  }
}

// A use that's in a share is in no other, and isn't priced by the month.
pub spec fn TopUp.charges_once(self) -> Bool {
  are_apart(@shares) and every market: Market {
    every month: Month {
      not (@charges_monthly(market, month) and is_in_a_share(@shares, market, month))
    }
  }
}

pub spec fn are_apart(shares: [Share]) -> Bool {
  every market: Market {
    every month: Month { shares.count(share => share.rights.has(market, month)) <= 1 }
  }
}

// An empty charge or share would ask for a permission that isn't needed.
pub spec fn TopUp.has_no_empty_charge(self) -> Bool {
  (every _, charge in @needed { not charge.months.spans.is_empty() })
    and every share in @shares { not share.rights.by_market.is_empty() }
}

pub spec fn TopUp.has_rates_owed(self, shoot: Shoot, licensee: Licensee, person: Person) -> Bool {
  every market, charge in @needed { is_rate_owed(shoot, licensee, person, market, charge.rate) }
}

pub spec fn Share.has_uses_of(
  self,
  shoot: Shoot,
  request: Request,
  person: Person,
  order: Order,
) -> Bool {
  every market: Market {
    every month: Month {
      @rights.has(market, month)
        == (order.has(shoot.packages, market, month)
          and is_needed(shoot, request, person, market, month))
    }
  }
}

pub spec fn Share.describes(
  self,
  shoot: Shoot,
  request: Request,
  person: Person,
  order: Order,
) -> Bool {
  @package == order.name
    and @term.from == order.from
    and shoot.packages.get(order.name)?.months == @term.month_count()
    and @has_uses_of(shoot, request, person, order)
    and @needed_uses == price_spec.uses_needed(shoot, request, person, order)
    and @all_uses == price_spec.uses_ordered(shoot, order)
    and price_spec.is_fee_owed(shoot, request.licensee, person, order, @fee)
    and @amount.units == price_spec.share_cents(shoot, request, person, order)
}

// True if there's one share for each order that's cheaper that way, as they're listed.
pub spec fn are_shares_owed(
  shares: [Share],
  shoot: Shoot,
  request: Request,
  person: Person,
  listed: [Order],
) -> Bool {
  owed = listed.filter(order => is_share_owed(shoot, request, person, order))
  shares.size == owed.size
    and every i, share in shares { share.describes(shoot, request, person, owed[i]) }
}

pub spec fn TopUp.adds_up(self) -> Bool {
  @amount
      == @needed.values().sum(charge => charge.amount)
        + @shares.sum(share => share.amount)
        + @added_by_minimum
    and every _, charge in @needed { charge.amount == charge.rate.monthly * charge.months.count() }
}

// A raised top-up names someone whose table has that minimum, and a colleague only if this person's
// own is lower. Any other top-up names nobody.
pub spec fn TopUp.names_its_minimum(
  self,
  shoot: Shoot,
  licensee: Licensee,
  person: Person,
) -> Bool {
  source = @minimum_source else return @added_by_minimum == 0
  @added_by_minimum > 0
    and parity.leads_to(shoot, licensee, person, source)
    and shoot.contributors.get(source) is some(theirs)
    and theirs.minimum == @amount
    and (source == person
      or (shoot.contributors.get(person) is some(own) and own.minimum < @amount))
}

pub spec fn Quote.rate(self, person: Person, market: Market) -> Rate? {
  top_up = try @top_ups.get(person)
  charge = try top_up.needed.get(market)
  charge.rate.monthly
}
