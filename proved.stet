// The library's laws: the rules that follow from what its calls claim, or that compare two calls.
// Each is proved of the real calls. What one call returns is claimed on that function itself.
import ./agreements { Person, Request, is_granted }
import ./months { Month }
import ./src/nesting { order_keeps_soundness }
import ./orders { is_requested, spelled_out, spells_out }
import ./parity { is_promised, leads_to }
import ./photo_license { quote }
import ./src/price_lemmas { better_terms_pay_no_less, orders_only_save }
import ./src/price_spec { has_every_rate, is_rate_owed, top_up_cents, total_cents }
import ./rights { Market }
import ./shoots { Money, Shoot }
import ./vocabularies { Declarations, Vocabulary }

// Uses and permissions.

// A requested use is held, priced by the month or priced in one share, and only one of those. No
// other use is any of them.
pub proof fn each_use_is_counted_once(
  shoot: Shoot,
  request: Request,
  person: Person,
  market: Market,
  month: Month,
) {
  spec is_wanted = is_requested(shoot.packages, request, market, month)
  spec is_held = is_wanted and is_granted(shoot.agreements, person, request.licensee, market, month)

  claim if quote(shoot, request) returns priced and priced.top_ups.get(person) is some(top_up) {
    shares = top_up.shares.count(share => share.rights.has(market, month))
    top_up.held.has(market, month) == is_held
      and Int(is_held) + Int(top_up.charges_monthly(market, month)) + shares == Int(is_wanted)
  }
}

// A quote never sells what you've already bought, and never clears a use that's only a rival's.
pub proof fn agreements_are_honored(
  shoot: Shoot,
  request: Request,
  person: Person,
  market: Market,
  month: Month,
) {
  claim if quote(shoot, request) returns priced and priced.top_ups.get(person) is some(top_up) {
    every agreement in shoot.agreements {
      is_ours = agreement.licensee == request.licensee
      if is_ours and agreement.contributor == person and agreement.rights.has(market, month) {
        not top_up.charges_for(market, month)
      }
    }
  }

  claim if quote(shoot, request) returns priced and priced.top_ups.get(person) is some(top_up) {
    every agreement in shoot.agreements {
      is_theirs = agreement.licensee != request.licensee
      if is_theirs and agreement.is_exclusive and agreement.rights.has(market, month) {
        not top_up.charges_for(market, month) and not top_up.held.has(market, month)
      }
    }
  }
}

// A contributor is asked to sign exactly when there's a requested use that they haven't granted.
pub proof fn no_permission_is_overlooked(shoot: Shoot, request: Request, person: Person) {
  spec is_asked = shoot.contributors.has(person) and any market: Market {
    any month: Month {
      is_requested(shoot.packages, request, market, month)
        and not is_granted(shoot.agreements, person, request.licensee, market, month)
    }
  }

  claim if quote(shoot, request) returns priced { priced.still_to_sign().has(person) == is_asked }

  prove if quote(shoot, request) returns priced and priced.top_ups.get(person) is some(top_up) {
    every market, charge in top_up.needed {
      top_up.charges_for(market, charge.months.spans[0].from) and is_asked
    }
  }

  prove if quote(shoot, request) returns priced and priced.top_ups.get(person) is some(top_up) {
    if top_up.shares.first() is some(share) {
      market = share.rights.by_market.keys()[0]
      month = share.rights.by_market[market].spans[0].from
      top_up.charges_for(market, month) and is_asked
    }
  }
}

// If a quote asks nobody to sign, then some agreement has granted you each use that you asked for.
pub proof fn nothing_is_cleared_without_a_license(
  shoot: Shoot,
  request: Request,
  market: Market,
  month: Month,
) {
  require is_requested(shoot.packages, request, market, month)

  claim if quote(shoot, request) returns priced and priced.still_to_sign().is_empty() {
    any agreement in shoot.agreements {
      agreement.licensee == request.licensee and agreement.rights.has(market, month)
    }
  }

  no_permission_is_overlooked(shoot, request, shoot.contributors.keys()[0])
}

// Rates and packages.

// Nobody is quoted for a use that has no rate in their own table, by the month or in a share.
pub proof fn every_priced_use_has_its_own_rate(
  shoot: Shoot,
  request: Request,
  person: Person,
  market: Market,
  month: Month,
) {
  claim if quote(shoot, request) returns priced
      and priced.top_ups.get(person) is some(top_up)
      and top_up.charges_for(market, month) {
    shoot.contributors[person].rates.has(market)
  }
}

// If the same uses are quoted by the month, in any order, then valid orders for them are quoted
// too, and neither the total nor any top-up is higher.
pub proof fn ordering_never_costs_more(shoot: Shoot, request: Request, plain: Request) {
  require orders.are_valid(shoot.packages, request.orders)
  require plain.orders.is_empty(), plain.licensee == request.licensee
  require every market: Market {
    every month: Month {
      plain.rights.has(market, month) == is_requested(shoot.packages, request, market, month)
    }
  }

  claim if quote(shoot, plain) returns monthly {
    priced = quote(shoot, request)
    priced.total <= monthly.total
      and every person, top_up in priced.top_ups { top_up.amount <= monthly.top_ups[person].amount }
  }

  prove every market, term in request.rights.by_market {
    plain.rights.has(market, term.spans[0].from)
  }

  wanted = spelled_out(shoot.packages, request)
  if spells_out(wanted, shoot.packages, request) {
    prove every agreement in shoot.agreements { agreement.bars(wanted) == agreement.bars(plain) }
    prove every person: Person {
      has_every_rate(shoot, wanted, person) == has_every_rate(shoot, plain, person)
    }

    prove every person: Person {
      top_up_cents(shoot, wanted, person) <= top_up_cents(shoot, plain, person)
    } by {
      orders_only_save(shoot, wanted, plain, person)
    }

    prove total_cents(shoot, wanted) <= total_cents(shoot, plain)
  }
}

// Promises.

// Nobody is quoted less than their own table says, or than someone whose rate they were promised.
pub proof fn nobody_is_underpaid(
  shoot: Shoot,
  request: Request,
  person: Person,
  other: Person,
  market: Market,
) {
  claim if quote(shoot, request) returns priced
      and priced.rate(person, market) is some(ours)
      and shoot.table_rate(person, market) is some(own) {
    ours >= own
  }

  claim if quote(shoot, request) returns priced
      and is_promised(shoot.agreements, request.licensee, person, other)
      and priced.rate(person, market) is some(ours)
      and priced.rate(other, market) is some(theirs) {
    ours >= theirs
  }

  // That holds even if the other person isn't being paid this time.
  claim if quote(shoot, request) returns priced
      and is_promised(shoot.agreements, request.licensee, person, other)
      and priced.rate(person, market) is some(ours)
      and shoot.table_rate(other, market) is some(theirs) {
    ours >= theirs
  }

  // Each quoted rate is the highest that its owner's promises lead to.
  prove every paid: Person {
    if quote(shoot, request) returns priced
        and priced.top_ups.get(paid) is some(top_up)
        and top_up.needed.get(market) is some(charge) {
      is_rate_owed(shoot, request.licensee, paid, market, charge.rate)
    }
  }
}

// However the promises are tangled, they can't lift a rate over a ceiling that no table exceeds.
pub proof fn promises_never_inflate(
  shoot: Shoot,
  request: Request,
  person: Person,
  market: Market,
  ceiling: Money,
) {
  require every _, contributor in shoot.contributors {
    if contributor.rates.get(market) is some(listed) { listed <= ceiling }
  }

  claim if quote(shoot, request) returns priced and priced.rate(person, market) is some(ours) {
    ours <= ceiling
  }
}

// True if the shoots have the same tables and packages, and `shoot` has all the promises of
// `other`.
spec fn keeps_terms_of(shoot: Shoot, other: Shoot, request: Request) -> Bool {
  identical(shoot.contributors, other.contributors)
    and identical(shoot.packages, other.packages)
    and every person: Person {
      every peer: Person {
        if is_promised(other.agreements, request.licensee, person, peer) {
          is_promised(shoot.agreements, request.licensee, person, peer)
        }
      }
    }
}

spec fn need_same_uses(
  shoot: Shoot,
  person: Person,
  their_shoot: Shoot,
  other: Person,
  request: Request,
) -> Bool {
  every market: Market {
    every month: Month {
      if is_requested(shoot.packages, request, market, month) {
        is_granted(shoot.agreements, person, request.licensee, market, month)
          == is_granted(their_shoot.agreements, other, request.licensee, market, month)
      }
    }
  }
}

// `after` is `before` with any more promises, to this person or to anyone else.
pub proof fn promises_never_lower_a_top_up(
  before: Shoot,
  after: Shoot,
  request: Request,
  person: Person,
) {
  require keeps_terms_of(after, before, request), before.contributors.has(person)
  require need_same_uses(after, person, before, person, request)

  claim if quote(before, request) returns lower and quote(after, request) returns higher {
    higher.top_ups[person].amount >= lower.top_ups[person].amount
  }

  if quote(after, request) returns _ {
    better_terms_pay_no_less(after, person, before, person, spelled_out(after.packages, request))
  }
}

// In the `supposed` shoot, the uses that are needed from `other` are those that are really needed
// from `person`.
pub proof fn promised_terms_are_matched(
  shoot: Shoot,
  supposed: Shoot,
  request: Request,
  person: Person,
  other: Person,
) {
  require is_promised(shoot.agreements, request.licensee, person, other)
  require keeps_terms_of(shoot, supposed, request)
  require need_same_uses(shoot, person, supposed, other, request)

  claim if quote(shoot, request) returns ours and quote(supposed, request) returns theirs {
    ours.top_ups[person].amount >= theirs.top_ups[other].amount
  }

  if quote(shoot, request) returns _ {
    better_terms_pay_no_less(shoot, person, supposed, other, spelled_out(shoot.packages, request))
  }
}

// Minimums.

// Nobody is asked to sign for less than their table's minimum, or paid if they've nothing to sign.
pub proof fn nobody_signs_for_less(shoot: Shoot, request: Request, person: Person) {
  claim if quote(shoot, request) returns priced and priced.top_ups.get(person) is some(top_up) {
    if priced.still_to_sign().has(person) {
      top_up.amount >= shoot.contributors[person].minimum
    } else {
      top_up.amount == 0
    }
  }

  no_permission_is_overlooked(shoot, request, person)
}

// A minimum never takes anything off. If it adds anything, the whole top-up is just the minimum of
// one table that this person's promises lead to, however many uses and orders there are.
pub proof fn minimums_never_pile_up(shoot: Shoot, request: Request, person: Person) {
  claim if quote(shoot, request) returns priced
      and priced.top_ups.get(person) is some(top_up)
      and top_up.added_by_minimum != 0 {
    top_up.added_by_minimum > 0 and any peer, theirs in shoot.contributors {
      leads_to(shoot, request.licensee, person, peer) and top_up.amount == theirs.minimum
    }
  }
}

// Groups.

// The order in which groups are declared never changes whether they're accepted.
pub proof fn groups_are_accepted_in_any_order(declared: Declarations, reordered: Declarations) {
  require reordered.territories == declared.territories,
    reordered.media == declared.media,
    reordered.licensees == declared.licensees
  require is_permutation(reordered.territory_groups, declared.territory_groups)
  require is_permutation(reordered.media_groups, declared.media_groups)

  claim if Vocabulary(declared) returns _ { not (Vocabulary(reordered) fails _) }

  order_keeps_soundness(declared.territories, declared.territory_groups, reordered.territory_groups)
  order_keeps_soundness(declared.media, declared.media_groups, reordered.media_groups)
}
