// Sets of uses. A use is one territory, one medium and one month.
//
// Other programs make one with `Vocabulary.rights`, since nothing here can tell a territory from a
// group or a misspelling.
pub module

import ./months { Month, Months, Span }

pub type Territory = distinct Text
pub type Medium = distinct Text

// Where and how a photograph appears, such as on a cover in France. No two markets overlap.
pub data Market { territory: Territory, medium: Medium }

pub Market is Shown {
  fn text(self) -> Text { "{@medium} in {@territory}" }
}

pub type Rights { pub readonly by_market: Map<Market, Months> }
  // A market is listed only if it has some months.
  claim every _, listed in @by_market { not listed.spans.is_empty() }

pub fn Rights.new() -> Rights {
  claim result.by_market.is_empty()

  Rights { by_market: Map() }
}

pub spec fn Rights.has(self, market: Market, month: Month) -> Bool {
  @by_market.get(market) is some(listed) and listed.has(month)
}

pub fn Rights.is_empty(self) -> Bool {
  claim result == every market: Market {
    every month: Month { not @has(market, month) }
  }

  prove every market, listed in @by_market { @has(market, listed.spans[0].from) }
  @by_market.is_empty()
}

internal fn Rights.add(edit self, market: Market, span: Span) {
  claim every other: Market {
    every month: Month {
      @has(other, month) == ((old self).has(other, month) or (other == market and span.has(month)))
    }
  }

  edit listed = @by_market.get_or_insert(market, Months())
  listed.add(span)
}

internal fn Rights.add_to_each(edit self, markets: [Market], span: Span) {
  claim every other: Market {
    every month: Month {
      is_added = markets.has(other) and span.has(month)
      @has(other, month) == ((old self).has(other, month) or is_added)
    }
  }

  for market in markets { @add(market, span) }
}

internal fn Rights.add_months(edit self, market: Market, added: Months) {
  claim every other: Market {
    every month: Month {
      @has(other, month) == ((old self).has(other, month) or (other == market and added.has(month)))
    }
  }

  for at, span in added.spans {
    invariant every other: Market {
      every month: Month {
        is_added = other == market and any done in added.spans[..at] { done.has(month) }
        @has(other, month) == ((old self).has(other, month) or is_added)
      }
    }

    @add(market, span)
  }
}

internal fn Rights.add_all(edit self, added: Rights) {
  claim every market: Market {
    every month: Month {
      @has(market, month) == ((old self).has(market, month) or added.has(market, month))
    }
  }

  for market, listed in added.by_market {
    invariant every other: Market {
      every month: Month {
        is_added = not _rest.has(other) and added.has(other, month)
        @has(other, month) == ((old self).has(other, month) or is_added)
      }
    }

    @add_months(market, listed)
  }
}

pub fn Rights.intersection(self, other: Rights) -> Rights {
  claim every market: Market {
    every month: Month {
      result.has(market, month) == (@has(market, month) and other.has(market, month))
    }
  }

  var by_market = Map<Market, Months>()
  for market, ours in @by_market {
    theirs = other.by_market.get(market) else continue
    both = ours.intersection(theirs)
    if not both.spans.is_empty() { by_market[market] = both }
  }

  Rights { by_market }
}

internal fn Rights.overlaps(self, other: Rights) -> Bool { not @intersection(other).is_empty() }

pub fn Rights.difference(self, other: Rights) -> Rights {
  claim every market: Market {
    every month: Month {
      result.has(market, month) == (@has(market, month) and not other.has(market, month))
    }
  }

  var by_market = Map<Market, Months>()
  for market, ours in @by_market {
    left = if other.by_market.get(market) is some(theirs) { ours.difference(theirs) } else { ours }
    if not left.spans.is_empty() { by_market[market] = left }
  }

  Rights { by_market }
}
