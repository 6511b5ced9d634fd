// The library's main call, `quote`, and what it returns.
//
// The terms that its claims use are in quote_meaning.stet and src/price_spec.stet. The pricing is
// in src/pricing.stet, and the laws that follow from the claims are in proved.stet.
pub module

part quote_meaning

import ./agreements { Conflict, Licensee, Person, Request, are_all_conflicts, is_granted }
import ./months { Month, Months, Span }
import ./orders { Order, OrderError, spelled_out }
import ./parity { SourcedFee, SourcedRate }
import ./src/price_spec {
  has_every_rate, is_first_missing_rate, is_needed, is_share_owed, is_rate_owed, subtotal_cents,
  top_up_cents, total_cents,
}
import ./src/pricing
import ./rights { Market, Rights }
import ./shoots { Money, Rate, Shoot }
import ./vocabularies { NameError }

// A permission that's still needed in one market, and its price.
pub data Charge { months: Months, rate: SourcedRate, amount: Money }

// The uses of one order that are still needed, and the part of its fee that pays for them.
pub data Share {
  package: Text,
  term: Span,
  rights: Rights,
  needed_uses: Int,
  all_uses: Int,
  fee: SourcedFee,
  amount: Money,
}

// One contributor's part of a quote. Each requested use is in `held`, or priced by the month in
// `needed`, or in one of the `shares`.
pub data TopUp {
  held: Rights,
  needed: Map<Market, Charge>,
  shares: List<Share>,
  added_by_minimum: Money = 0,     // Unless this is 0, `amount` is the minimum.
  minimum_source: Person? = none,  // Whose minimum that is, which may be the contributor's own.
  amount: Money,
}

pub data Quote { top_ups: Map<Person, TopUp>, total: Money }

pub type Refusal =
  | bad_name(error: NameError)
  | bad_order(error: OrderError)
  | exclusive(conflicts: List<Conflict>)
  | no_rate(contributor: Person, market: Market)
  | too_large  // An amount doesn't fit in Money.

// Returns each contributor's top-up and the permissions still needed from them, or refuses the
// whole request.
pub fn quote(shoot: Shoot, request: Request) -> Quote fails Refusal {
  spec people = shoot.contributors.keys()
  spec is_declared = shoot.vocabulary.has_names(request.licensee, request.rights)
    and orders.are_declared(shoot.packages, request.orders)
  spec is_valid = is_declared and orders.are_valid(shoot.packages, request.orders)
  spec wanted = spelled_out(shoot.packages, request)
  spec is_barred = any agreement in shoot.agreements { agreement.bars(wanted) }
  spec has_rates = every person in people { has_every_rate(shoot, wanted, person) }
  spec fits = total_cents(shoot, wanted) <= Int.max_value()

  claim terminates
  claim never panics
  claim (fails :bad_name(_)) == not is_declared
  claim if fails :bad_name(error) {
    shoot.vocabulary.is_error_in(error, request.licensee, request.rights)
      or orders.is_unknown_in(error, shoot.packages, request.orders)
  }

  claim (fails :bad_order(_)) == (is_declared and not is_valid)
  claim if fails :bad_order(error) { error.is_true_of(shoot.packages, request.orders) }
  claim if is_valid { orders.spells_out(wanted, shoot.packages, request) }
  claim (fails :exclusive(_)) == (is_valid and is_barred)
  claim if fails :exclusive(listed) { are_all_conflicts(listed, shoot.agreements, wanted) }
  claim if fails :no_rate(unpriced, market) {
    is_first_missing_rate(shoot, wanted, unpriced, market)
  }

  // Every request with declared names and valid orders gets a quote, unless it's barred, lacks a
  // rate or costs more than Money can hold.
  claim succeeds == (is_valid and not is_barred and has_rates and fits)
  claim (fails :no_rate(_, _)) == (is_valid and not is_barred and not has_rates)
  claim (fails :too_large) == (is_valid and not is_barred and has_rates and not fits)
  claim if succeeds { result.total.units == total_cents(shoot, wanted) }
  claim if succeeds {
    every person: Person { result.top_ups.has(person) == shoot.contributors.has(person) }
  }

  claim if succeeds {
    every person, top_up in result.top_ups {
      top_up.covers_exactly(shoot, wanted, person)
        and top_up.charges_once()
        and are_shares_owed(top_up.shares, shoot, wanted, person, request.orders)
        and top_up.has_no_empty_charge()
        and top_up.has_rates_owed(shoot, request.licensee, person)
        and top_up.names_its_minimum(shoot, request.licensee, person)
        and top_up.adds_up()
        and top_up.amount >= 0
        and top_up.amount.units == top_up_cents(shoot, wanted, person)
        and top_up.amount.units - top_up.added_by_minimum.units
          == subtotal_cents(shoot, wanted, person)
    }
  }

  claim if succeeds {
    result.total == result.top_ups.values().sum(top_up => top_up.amount)
  }

  shoot.vocabulary.check_names(request.licensee, request.rights) catch error {
    fail Refusal.bad_name(error)
  }

  orders.check_orders(shoot.packages, request.orders) catch e {
    fail match e {
      NameError(error) => Refusal.bad_name(error)
      OrderError(error) => Refusal.bad_order(error)
    }
  }

  whole = if request.orders.is_empty() {
    request
  } else {
    orders.with_ordered_uses(shoot.packages, request)
  }

  conflicts = agreements.find_conflicts(shoot.agreements, whole)
  if not conflicts.is_empty() { fail Refusal.exclusive(conflicts) }
  pricing.price(shoot, whole)
}

// Returns what this contributor has to grant, to record as an agreement once they've signed.
pub fn TopUp.needed_rights(self) -> Rights {
  claim every market: Market {
    every month: Month { result.has(market, month) == @charges_for(market, month) }
  }

  var granted = pricing.rights_in(@shares)
  for market, charge in @needed {
    invariant every other: Market {
      every month: Month {
        granted.has(other, month)
          == (is_in_a_share(@shares, other, month)
            or (not _rest.has(other) and @charges_monthly(other, month)))
      }
    }

    granted.add_months(market, charge.months)
  }

  granted
}

// Returns the contributors whose permission is still needed, even if it costs nothing.
pub fn Quote.still_to_sign(self) -> List<Person> {
  claim every person: Person {
    result.has(person)
      == (@top_ups.get(person) is some(top_up) and top_up.needed.size + top_up.shares.size > 0)
  }

  @top_ups.filter_map((person, top_up) => {
    if top_up.needed.is_empty() and top_up.shares.is_empty() { none } else { person }
  })
}
