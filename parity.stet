// Promises that one contributor gets the same rate as another. They settle monthly rates, package
// fees and minimums alike.
//
// A contributor gets the highest rate, fee and minimum in the tables of their peers, who are
// themselves and everyone whom their promises lead to. No amount is worked out from another raised
// one, so a circle of promises has nothing to feed on.
pub module

import ./agreements { Agreement, Licensee, Person }
import ./offers { Fee, Offer }
import ./rights { Market }
import ./shoots { Minimum, Rate, Shoot }

// A monthly rate, and whose table it comes from.
pub data SourcedRate { monthly: Rate, source: Person }

// The fee for a whole package, and whose table it comes from.
pub data SourcedFee { whole: Fee, source: Person }

// A minimum for signing, and whose table it comes from.
internal data SourcedMinimum { amount: Minimum, source: Person }

// True if the licensee has promised `person` the rate of `other`.
pub spec fn is_promised(
  agreements: [Agreement],
  licensee: Licensee,
  person: Person,
  other: Person,
) -> Bool {
  any agreement in agreements {
    agreement.licensee == licensee
      and agreement.contributor == person
      and agreement.same_rate_as.has(other)
  }
}

// True if no promise leads out of the group.
spec fn is_closed(shoot: Shoot, licensee: Licensee, group: Set<Person>) -> Bool {
  every member: Person {
    every other: Person {
      if group.has(member) and is_promised(shoot.agreements, licensee, member, other) {
        group.has(other)
      }
    }
  }
}

// True if a chain of zero or more promises leads from `person` to `peer`. That's when every closed
// group that has the first also has the second.
pub spec fn leads_to(shoot: Shoot, licensee: Licensee, person: Person, peer: Person) -> Bool {
  every group: Set<Person> {
    if group.has(person) and is_closed(shoot, licensee, group) { group.has(peer) }
  }
}

// Lists, for each contributor, the people whose rate the licensee has promised them.
fn promises_by(shoot: Shoot, licensee: Licensee) -> Map<Person, List<Person>> {
  claim every person: Person {
    every other: Person {
      (result.get(person) is some(others) and others.has(other))
        == is_promised(shoot.agreements, licensee, person, other)
    }
  }

  var promises = Map<Person, List<Person>>()
  for at, agreement in shoot.agreements {
    invariant every person: Person {
      every other: Person {
        (promises.get(person) is some(others) and others.has(other))
          == is_promised(shoot.agreements[..at], licensee, person, other)
      }
    }

    if agreement.licensee == licensee {
      promises.get_or_insert(agreement.contributor, []).extend(agreement.same_rate_as)
    }
  }

  promises
}

// Returns `person` first, and then everyone whom the licensee's promises lead to from there.
internal fn peers_of(shoot: Shoot, licensee: Licensee, person: Person) -> Set<Person> {
  claim terminates
  claim every peer: Person { result.has(peer) == leads_to(shoot, licensee, person, peer) }

  var unfollowed = promises_by(shoot, licensee), peers = Set<Person>()
  var waiting: List<Person> = [person]
  spec promises = unfollowed
  while waiting.pop() is some(peer) {
    decreases (unfollowed.size, waiting.size)
    invariant peers.has(person) or waiting.has(person)
    invariant every found: Person {
      if peers.has(found) or waiting.has(found) { leads_to(shoot, licensee, person, found) }
    }

    invariant every member: Person {
      unfollowed.get(member) == if peers.has(member) { none } else { promises.get(member) }
    }

    invariant every member: Person {
      every other: Person {
        if peers.has(member) and is_promised(shoot.agreements, licensee, member, other) {
          peers.has(other) or waiting.has(other)
        }
      }
    }

    if unfollowed.swap_remove(peer) is some(others) { waiting.extend(others) }
    peers.add(peer)
  }

  prove is_closed(shoot, licensee, peers)
  peers
}

// Returns the highest of these people's table rates. In a tie, the earliest of them is the source.
internal fn best_rate(shoot: Shoot, peers: Set<Person>, market: Market) -> SourcedRate? {
  claim if result is some(best) {
    peers.has(best.source) and shoot.table_rate(best.source, market) == best.monthly
  }

  claim every peer in peers {
    if shoot.table_rate(peer, market) is some(monthly) {
      result is some(best) and best.monthly >= monthly
    }
  }

  var highest: SourcedRate? = none
  for source in peers {
    monthly = shoot.table_rate(source, market) else continue
    if highest is some(so_far) and so_far.monthly >= monthly { continue }
    highest = SourcedRate { monthly, source }
  }

  highest
}

// Returns the highest of these people's fees, with ties as for rates. It's none if any of them has
// no fee, since that person is paid by the month, which a colleague's fee could undercut.
internal fn best_fee(offer: Offer, peers: Set<Person>) -> SourcedFee? {
  claim (result is not none)
    == (not peers.is_empty() and every peer in peers { offer.fees.has(peer) })
  claim if result is some(best) {
    peers.has(best.source) and offer.fees.get(best.source) == best.whole and every peer in peers {
      offer.fees.get(peer) is some(theirs) and theirs <= best.whole
    }
  }

  var highest: SourcedFee? = none
  for source in peers {
    whole = try offer.fees.get(source)
    if highest is some(so_far) and so_far.whole >= whole { continue }
    highest = SourcedFee { whole, source }
  }

  highest
}

// Returns the highest minimum of this person and their peers, with ties as for rates. With only
// their own, someone could be paid less than a colleague whose rate they were promised.
internal fn best_minimum(shoot: Shoot, person: Person, peers: Set<Person>) -> SourcedMinimum {
  proved require shoot.contributors.has(person), peers.has(person)

  claim peers.has(result.source) and shoot.contributors.get(result.source)?.minimum == result.amount
  claim result.source == person or shoot.contributors[person].minimum < result.amount
  claim every peer in peers {
    if shoot.contributors.get(peer) is some(theirs) { theirs.minimum <= result.amount }
  }

  // This is only for speed. With 2,000 people in one circle, a needless search adds about 7%.
  if not shoot.has_minimums { return SourcedMinimum { amount: 0, source: person } }

  var highest = shoot.contributors[person].minimum, source: read Person = person
  for peer in peers {
    contributor = shoot.contributors.get(peer) else continue
    if contributor.minimum <= highest { continue }
    highest = contributor.minimum
    source = peer
  }

  SourcedMinimum { amount: highest, source }
}
