// A shoot: its names, its contributors, their rates and packages, and their agreements.
pub module

import ./agreements { Agreement, Person }
import ./offers { Offer, Offers, Package }
import ./rights { Market }
import ./vocabularies { NameError, Vocabulary }

// All of a shoot's amounts are in one currency.
pub type Money = Decimal(2)

// The price of one month in one market.
pub type Rate = Money where it >= 0, "can't be negative"

pub type RateTable = Map<Market, Rate>

// The price of one month in each of the territories and each of the media. Any name may be a
// group's.
pub data RateRow { territories: List<Text>, media: List<Text>, monthly: Rate }

pub data TwoRates { market: Market, earlier: Rate, later: Rate }

pub TwoRates is Shown {
  fn text(self) -> Text { "{@market} has two rates, {@earlier} and {@later}" }
}

// Every row's rate applies to each of its markets, and no other market has a rate.
pub spec fn table_matches(vocabulary: Vocabulary, rates: RateTable, rows: [RateRow]) -> Bool {
  opaque
  every market: Market {
    rates.has(market)
        == (any row in rows { vocabulary.includes(row.territories, row.media, market) })
      and every row in rows {
        if vocabulary.includes(row.territories, row.media, market) {
          rates.get(market) == row.monthly
        }
      }
  }
}

// Replaces each group with its members. Rows may overlap if they give the same rate.
pub fn rate_table(vocabulary: Vocabulary, rows: [RateRow]) -> RateTable fails NameError | TwoRates {
  claim never panics
  claim if succeeds { table_matches(vocabulary, result, rows) }
  claim if succeeds {
    every market, _ in result { vocabulary.has_market(market) }
  }

  claim if succeeds {
    every row in rows { vocabulary.accepts(row.territories, row.media) }
  }

  claim if fails NameError.unknown(kind, name) {
    any row in rows {
      vocabulary.is_unknown_in(kind, name, row.territories, row.media)
    }
  }

  var rates = Map<Market, Rate>()
  for at, row in rows {
    invariant table_matches(vocabulary, rates, rows[..at])

    spec before = rates
    markets = vocabulary.markets(row.territories, row.media)
    for done, market in markets {
      invariant every other: Market {
        rates.get(other) == if markets[..done].has(other) { row.monthly } else { before.get(other) }
      }

      invariant every other: Market {
        if before.has(other) { rates.get(other) == before.get(other) }
      }

      if rates.get(market) is some(earlier) and earlier != row.monthly {
        fail TwoRates { market, earlier, later: row.monthly }
      }

      rates[market] = row.monthly
    }
  }

  rates
}

// The least that a contributor is paid for signing, in one request.
pub type Minimum = Money where it >= 0, "can't be negative"

// Rate tables have no names in code, so each person who is paid from one is given its minimum.
pub data Contributor { role: Text, rates: RateTable, minimum: Minimum = 0 }

// With nobody to ask, every use would look free and already permitted.
pub type Contributors = Map<Person, Contributor> where not it.is_empty()

pub type Shoot {
  pub readonly vocabulary: Vocabulary,
  pub readonly contributors: Contributors,
  pub readonly agreements: List<Agreement>,
  pub readonly packages: Offers,
  internal readonly has_minimums: Bool,  // This is kept for speed. See `parity.best_minimum`.
}
  claim @has_minimums == any _, contributor in @contributors { contributor.minimum > 0 }
  claim every agreement in @agreements { names_only(agreement, @contributors) }
  claim every agreement in @agreements { not agreement.is_unfinished() }
  // A right or a rate under any other name would never match a request.
  claim every agreement in @agreements {
    @vocabulary.has_names(agreement.licensee, agreement.rights)
  }
  claim are_rates_declared(@vocabulary, @contributors)
  claim every _, offer in @packages {
    (every market in offer.markets { @vocabulary.has_market(market) })
      and every person, _ in offer.fees { @contributors.has(person) }
  }

pub spec fn are_rates_declared(
  vocabulary: Vocabulary,
  contributors: Map<Person, Contributor>,
) -> Bool {
  every _, contributor in contributors {
    every market, _ in contributor.rates { vocabulary.has_market(market) }
  }
}

// True if the agreement is with one of these people, and promises the rate of nobody else.
pub spec fn names_only(agreement: Agreement, contributors: Map<Person, Contributor>) -> Bool {
  contributors.has(agreement.contributor)
    and every other in agreement.same_rate_as { contributors.has(other) }
}

pub data UnknownContributor { name: Person }

pub UnknownContributor is Shown {
  fn text(self) -> Text { "contributor \"{@name}\" hasn't been declared" }
}

pub data EmptyExclusive { title: Text }

pub EmptyExclusive is Shown {
  fn text(self) -> Text { "an exclusive agreement needs at least one use" }
}

// Fails if a rate is for anything but a single declared territory and medium.
pub fn Shoot.new(take vocabulary: Vocabulary, take contributors: Contributors) -> Shoot
    fails NameError {
  claim never panics
  claim succeeds == are_rates_declared(vocabulary, contributors)
  claim if succeeds {
    identical(result.vocabulary, vocabulary)
      and identical(result.contributors, contributors)
      and result.agreements.is_empty()
      and result.packages.is_empty()
  }

  claim if fails NameError(error) {
    any _, contributor in contributors {
      any market, _ in contributor.rates { vocabulary.is_error_in_market(error, market) }
    }
  }

  for _, contributor in contributors {
    for market, _ in contributor.rates { vocabulary.check_market(market) }
  }

  Shoot.of_checked(vocabulary, contributors)
}

// This and `add_checked` save a second look at every market, where the names are proved already.
internal fn Shoot.of_checked(
  take vocabulary: Vocabulary,
  take contributors: Contributors,
) -> Shoot {
  proved require are_rates_declared(vocabulary, contributors)

  has_minimums = contributors.any((_, contributor) => contributor.minimum > 0)
  Shoot { vocabulary, contributors, agreements: [], packages: Map(), has_minimums }
}

// Fails if the agreement has an undeclared name or names a stranger, since a misspelling would lose
// a grant, an exclusive right or a promise. It also fails if it's exclusive and has no uses.
pub fn Shoot.add_agreement(edit self, take agreement: Agreement)
    fails NameError | UnknownContributor | EmptyExclusive {
  claim never panics
  claim (fails NameError(_)) == not @vocabulary.has_names(agreement.licensee, agreement.rights)
  claim succeeds
    == (@vocabulary.has_names(agreement.licensee, agreement.rights)
      and names_only(agreement, @contributors)
      and not agreement.is_unfinished())
  claim if fails EmptyExclusive { title } { agreement.is_unfinished() and title == agreement.title }
  claim if fails NameError(error) {
    @vocabulary.is_error_in(error, agreement.licensee, agreement.rights)
  }

  claim if succeeds { identical(@agreements, old @agreements + [agreement]) }
  claim if fails { identical(@agreements, old @agreements) }
  claim identical(@vocabulary, old @vocabulary) and identical(@contributors, old @contributors)
  claim identical(@packages, old @packages)

  @vocabulary.check_names(agreement.licensee, agreement.rights)
  @add_checked(agreement)
}

internal fn Shoot.add_checked(edit self, take agreement: Agreement)
    fails UnknownContributor | EmptyExclusive {
  proved require @vocabulary.has_names(agreement.licensee, agreement.rights)

  for name in [agreement.contributor] + agreement.same_rate_as {
    if not @contributors.has(name) { fail UnknownContributor { name } }
  }

  if agreement.is_exclusive and agreement.rights.is_empty() {
    fail EmptyExclusive { title: agreement.title }
  }

  @agreements.push(agreement)
}

// Fails if the name is taken, or if the package has an undeclared name or a fee for a stranger.
pub fn Shoot.add_package(edit self, name: Str, package: Package)
    fails NameError | UnknownContributor {
  claim never panics
  claim succeeds
    == (not (old @packages).has(name)
      and @vocabulary.accepts(package.territories, package.media)
      and every person, _ in package.fees { @contributors.has(person) })
  claim if succeeds {
    @packages.get(name) is some(offer) and offer.matches(@vocabulary, package)
  }

  claim every other: Text {
    other == name or identical(@packages.get(other), (old @packages).get(other))
  }

  claim if fails { identical(@packages, old @packages) }
  claim identical(@vocabulary, old @vocabulary) and identical(@contributors, old @contributors)
  claim identical(@agreements, old @agreements)

  if @packages.has(name) { fail NameError.repeated(:package, name) }
  markets = Set.of(@vocabulary.markets(package.territories, package.media))
  for person, _ in package.fees {
    if not @contributors.has(person) { fail UnknownContributor { name: person } }
  }

  @packages[name] = Offer { markets, months: package.months, fees: package.fees }
}

// Returns the rate in this person's own table, before any promise is applied.
internal fn Shoot.table_rate(self, person: Person, market: Market) -> Rate? {
  // The claims about rates call this too, so they wouldn't notice a mistake in it.
  claim result
    == if @contributors.has(person) { @contributors[person].rates.get(market) } else { none }

  contributor = try @contributors.get(person)
  contributor.rates.get(market)
}
