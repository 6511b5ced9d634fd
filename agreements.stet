// What earlier agreements mean for a new request: what's still missing, and what's barred.
pub module

import ./months { Month }
import ./orders { Order }
import ./rights { Market, Rights }

// A contributor to the shoot, such as the photographer, a model or the stylist.
pub type Person = distinct Text

// Someone who uses the photographs, such as a magazine.
pub type Licensee = distinct Text

pub data Agreement {
  title: Text,
  contributor: Person,
  licensee: Licensee,
  rights: Rights,
  is_exclusive: Bool = false,       // No other licensee may make these uses.
  same_rate_as: List<Person> = [],  // The licensee promised this contributor these people's rates.
}

// An exclusive agreement with no uses would bar nothing, though something was meant to be reserved.
pub spec fn Agreement.is_unfinished(self) -> Bool {
  @is_exclusive and every market: Market {
    every month: Month { not @rights.has(market, month) }
  }
}

// A use that's both in `rights` and in an order belongs to the order.
pub data Request { licensee: Licensee, rights: Rights, orders: List<Order> = [] }

// The requested uses that an agreement reserves for another licensee.
pub data Conflict { title: Text, contributor: Person, holder: Licensee, rights: Rights }

pub spec fn is_granted(
  agreements: [Agreement],
  contributor: Person,
  licensee: Licensee,
  market: Market,
  month: Month,
) -> Bool {
  any agreement in agreements {
    agreement.contributor == contributor
      and agreement.licensee == licensee
      and agreement.rights.has(market, month)
  }
}

// Returns the requested uses that this contributor hasn't yet granted to the one who is asking.
internal fn missing_rights(
  agreements: [Agreement],
  contributor: Person,
  request: Request,
) -> Rights {
  claim result.keeps_order_of(request.rights)
  claim every market: Market {
    every month: Month {
      result.has(market, month)
        == (request.rights.has(market, month)
          and not is_granted(agreements, contributor, request.licensee, market, month))
    }
  }

  var missing = request.rights
  for agreement in agreements {
    if agreement.contributor == contributor and agreement.licensee == request.licensee {
      proof rights.order_is_passed_on(missing.difference(agreement.rights), missing, request.rights)
      missing = missing.difference(agreement.rights)
    }
  }

  missing
}

// True if the agreement gives someone else the exclusive right to a requested use.
pub spec fn Agreement.bars(self, request: Request) -> Bool {
  @is_exclusive and @licensee != request.licensee and any market: Market {
    any month: Month {
      request.rights.has(market, month) and @rights.has(market, month)
    }
  }
}

// True if the conflict names this agreement, and has exactly the requested uses that it grants.
pub spec fn Conflict.describes(self, agreement: Agreement, request: Request) -> Bool {
  @title == agreement.title
    and @contributor == agreement.contributor
    and @holder == agreement.licensee
    and every market: Market {
      every month: Month {
        @rights.has(market, month)
          == (request.rights.has(market, month) and agreement.rights.has(market, month))
      }
    }
}

// True if there's one conflict for each agreement that bars the request, in the same order.
pub spec fn are_all_conflicts(
  conflicts: [Conflict],
  agreements: [Agreement],
  request: Request,
) -> Bool {
  barring = agreements.filter(agreement => agreement.bars(request))
  conflicts.size == barring.size
    and every i, conflict in conflicts { conflict.describes(barring[i], request) }
}

fn Agreement.conflict(self, request: Request) -> Conflict? {
  claim (result is not none) == @bars(request)
  claim if result is some(found) { found.describes(self, request) }

  if not @is_exclusive or @licensee == request.licensee { return none }
  barred = request.rights.intersection(@rights)
  if barred.is_empty() { return none }
  Conflict { title: @title, contributor: @contributor, holder: @licensee, rights: barred }
}

internal fn find_conflicts(agreements: [Agreement], request: Request) -> List<Conflict> {
  claim result.is_empty() == every agreement in agreements { not agreement.bars(request) }
  claim are_all_conflicts(result, agreements, request)

  agreements.filter_map(agreement => agreement.conflict(request))
}
