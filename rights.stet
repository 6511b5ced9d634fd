// Sets of uses. A use is one territory, one medium and one month.
//
// Other programs make one with `Vocabulary.rights`, since nothing here can tell a territory from a
// group or a misspelling.
pub module

import ./months { Month, Months, Span }

pub type Territory = distinct Text
pub type Medium = distinct Text

// Where and how a photograph appears, such as on a cover in France. No two markets overlap.
pub data Market { territory: Territory, medium: Medium }

pub Market is Shown {
  fn text(self) -> Text { "{@medium} in {@territory}" }
}

pub type Rights { pub readonly by_market: Map<Market, Months> }
  // A market is listed only if it has some months.
  claim every _, listed in @by_market { not listed.spans.is_empty() }

pub fn Rights.new() -> Rights {
  claim result.by_market.is_empty()

  Rights { by_market: Map() }
}

pub spec fn Rights.has(self, market: Market, month: Month) -> Bool {
  @by_market.get(market) is some(listed) and listed.has(month)
}

// True if these markets are some of those in `whole`, and in the same order.
internal spec fn Rights.keeps_order_of(self, whole: Rights) -> Bool {
  @by_market.keys() == whole.by_market.keys().filter(market => @by_market.has(market))
}

internal proof fn order_is_passed_on(inner: Rights, middle: Rights, outer: Rights) {
  require inner.keeps_order_of(middle), middle.keeps_order_of(outer)

  claim inner.keeps_order_of(outer)

  narrower_filter_decides(
    outer.by_market.keys(),
    market => middle.by_market.has(market),
    market => inner.by_market.has(market),
  )
}

proof fn narrower_filter_decides(
  markets: [Market],
  wide: fn(Market) -> Bool,
  narrow: fn(Market) -> Bool,
) {
  require every market in markets {
    if narrow(market) { wide(market) }
  }

  claim markets.filter(wide).filter(narrow) == markets.filter(narrow)
}

pub fn Rights.is_empty(self) -> Bool {
  claim result == every market: Market {
    every month: Month { not @has(market, month) }
  }

  prove every market, listed in @by_market { @has(market, listed.spans[0].from) }
  @by_market.is_empty()
}

internal fn Rights.add(edit self, market: Market, span: Span) {
  claim every other: Market {
    every month: Month {
      @has(other, month) == ((old self).has(other, month) or (other == market and span.has(month)))
    }
  }

  edit listed = @by_market.get_or_insert(market, Months())
  listed.add(span)
}

internal fn Rights.add_to_each(edit self, markets: [Market], span: Span) {
  claim every other: Market {
    every month: Month {
      is_added = markets.has(other) and span.has(month)
      @has(other, month) == ((old self).has(other, month) or is_added)
    }
  }

  for market in markets { @add(market, span) }
}

internal fn Rights.add_months(edit self, market: Market, added: Months) {
  claim every other: Market {
    every month: Month {
      @has(other, month) == ((old self).has(other, month) or (other == market and added.has(month)))
    }
  }

  for at, span in added.spans {
    invariant every other: Market {
      every month: Month {
        is_added = other == market and any done in added.spans[..at] { done.has(month) }
        @has(other, month) == ((old self).has(other, month) or is_added)
      }
    }

    @add(market, span)
  }
}

internal fn Rights.add_all(edit self, added: Rights) {
  claim every market: Market {
    every month: Month {
      @has(market, month) == ((old self).has(market, month) or added.has(market, month))
    }
  }

  for market, listed in added.by_market {
    invariant every other: Market {
      every month: Month {
        is_added = not _rest.has(other) and added.has(other, month)
        @has(other, month) == ((old self).has(other, month) or is_added)
      }
    }

    @add_months(market, listed)
  }
}

pub fn Rights.intersection(self, other: Rights) -> Rights {
  claim every market: Market {
    every month: Month {
      result.has(market, month) == (@has(market, month) and other.has(market, month))
    }
  }

  var by_market = Map<Market, Months>()
  for market, ours in @by_market {
    theirs = other.by_market.get(market) else continue
    both = ours.intersection(theirs)
    if not both.spans.is_empty() { by_market[market] = both }
  }

  Rights { by_market }
}

internal fn Rights.overlaps(self, other: Rights) -> Bool { not @intersection(other).is_empty() }

pub fn Rights.difference(self, other: Rights) -> Rights {
  claim result.keeps_order_of(self)
  claim every market: Market {
    every month: Month {
      result.has(market, month) == (@has(market, month) and not other.has(market, month))
    }
  }

  spec markets = @by_market.keys()
  var by_market = Map<Market, Months>()
  for market, ours in @by_market {
    invariant every done, _ in by_market { not _rest.has(done) }

    // The markets that have been kept so far are in their original order.
    invariant by_market.keys()
      == markets[..markets.size - _rest.size()].filter(done => by_market.has(done))

    left = if other.by_market.get(market) is some(theirs) { ours.difference(theirs) } else { ours }
    spec before = by_market
    if not left.spans.is_empty() { by_market[market] = left }
    proof filter_same(
      markets[..markets.size - _rest.size()],
      done => before.has(done),
      done => by_market.has(done),
    )
  }

  Rights { by_market }
}
