// Packages, which offer a term in some territories and media at one fee.
pub module

import ./agreements { Person }
import ./rights { Market }
import ./shoots { Money }
import ./vocabularies { Vocabulary }

// The price of a whole package.
pub type Fee = Money where it >= 0, "can't be negative"

pub type MonthCount = Int where it >= 1, "must be at least 1"

// So many months in a row, in each of the territories and each of the media. Any of those names may
// be a group's. Rate tables have no names in code, so a fee is listed under each person whose table
// has it.
pub data Package {
  territories: List<Text>,
  media: List<Text>,
  months: MonthCount,
  fees: Map<Person, Fee>,
}

// A package as a shoot keeps it, with each group replaced by its members.
pub data Offer { markets: Set<Market>, months: MonthCount, fees: Map<Person, Fee> }

// A shoot's packages, by name.
pub type Offers = Map<Text, Offer>

pub spec fn Offer.matches(self, vocabulary: Vocabulary, package: Package) -> Bool {
  @months == package.months and identical(@fees, package.fees) and every market: Market {
    @markets.has(market) == vocabulary.includes(package.territories, package.media, market)
  }
}
