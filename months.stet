// Calendar months, spans of them, and sets of them.
pub module

import time

// The number of months since January of the year 0. It's written as 2027-03.
pub type Month = distinct Int where 0 <= it < 10_000 * 12

// The calendar's last month, where a perpetual right ends.
pub const last_month: Month = Month(10_000 * 12 - 1)

pub Month is Shown {
  fn text(self) -> Text {
    "{(Int(self) / 12).zero_pad(4)}-{(Int(self) % 12 + 1).zero_pad(2)}"
  }
}

pub Month is FromText {
  misfit = "must be a month, such as 2027-03"

  fn read(text: Str) -> Month? {
    parsed = try time.YearMonth.parse(text)
    Month(parsed.year * 12 + parsed.month - 1)
  }
}

// One or more months in a row, including both ends.
pub data Span { from: Month, through: Month } where from <= through

pub fn Span.has(self, month: Month) -> Bool { @from <= month <= @through }

pub fn Span.month_count(self) -> Int { Int(@through) - Int(@from) + 1 }

// Returns true if at least one month lies between the end of this span and the start of `later`.
fn Span.ends_well_before(self, later: Span) -> Bool { Int(@through) + 1 < Int(later.from) }

spec fn are_apart(spans: [Span]) -> Bool {
  every later in 0..spans.size {
    every earlier in 0..later { Int(spans[later].from) - Int(spans[earlier].through) >= 2 }
  }
}

spec fn covers(spans: [Span], month: Month) -> Bool {
  any span in spans { span.has(month) }
}

// Counts the calendar's months one by one.
pub spec fn months_covered(spans: [Span]) -> Int {
  range_list(0, Int(last_month) + 1).count(number => is_covered(spans, number))
}

spec fn is_covered(spans: [Span], number: Int) -> Bool {
  any span in spans { Int(span.from) <= number <= Int(span.through) }
}

proof fn lengths_add_up(spans: [Span], end: Int) {
  require are_apart(spans), end >= 0, every span in spans { Int(span.through) < end }

  claim range_list(0, end).count(number => is_covered(spans, number))
    == spans.sum(span => span.month_count())

  if spans.last() is some(last) {
    earlier = spans[..spans.size - 1]
    start = Int(last.from)
    stop = Int(last.through) + 1
    lengths_add_up(earlier, start)
    prove every number in 0..start { is_covered(spans, number) == is_covered(earlier, number) }
    prove range_list(start, stop).count(number => is_covered(spans, number)) == stop - start
    prove range_list(stop, end).count(number => is_covered(spans, number)) == 0
  }
}

// A set of months.
pub type Months { pub readonly spans: List<Span> }
  // The spans are in order, and neither overlap nor touch.
  claim are_apart(@spans)

pub fn Months.new() -> Months {
  claim result.spans.is_empty()

  Months { spans: [] }
}

pub spec fn Months.has(self, month: Month) -> Bool {
  any span in @spans { span.has(month) }
}

pub fn Months.count(self) -> Int {
  claim result == months_covered(@spans)

  proof lengths_add_up(@spans, Int(last_month) + 1)
  @spans.sum(span => span.month_count())
}

pub fn Months.add(edit self, added: Span) {
  claim every month: Month { @has(month) == ((old self).has(month) or added.has(month)) }

  var before = List<Span>(), joined = added, after = List<Span>()
  for at, span in @spans {
    // The three parts stay in order and apart, so they can be joined at the end.
    invariant are_apart(before)
      and are_apart(after)
      and (every kept in before { kept.ends_well_before(joined) })
      and (every kept in after { joined.ends_well_before(kept) })
    invariant every i in at..@spans.size {
      every kept in before { kept.ends_well_before(@spans[i]) }
    }

    invariant every i in at..@spans.size {
      every kept in after { kept.ends_well_before(@spans[i]) }
    }

    invariant every month: Month {
      (covers(before, month) or joined.has(month) or covers(after, month))
        == (covers(@spans[..at], month) or added.has(month))
    }

    if span.ends_well_before(joined) {
      before.push(span)
    } else if joined.ends_well_before(span) {
      after.push(span)
    } else {
      joined = Span {
        from: min(span.from, joined.from),
        through: max(span.through, joined.through),
      }
    }
  }

  before.push(joined)
  before.append(after)
  @spans = before
}

// Returns the months of `window` that are in this set.
pub fn Months.within(self, window: Span) -> Months {
  claim every month: Month { result.has(month) == (window.has(month) and @has(month)) }

  var spans = List<Span>()
  for span in @spans {
    from = max(span.from, window.from)
    through = min(span.through, window.through)
    if from <= through { spans.push(Span { from, through }) }
  }

  Months { spans }
}

// Returns every month of the calendar that isn't in this set.
pub fn Months.complement(self) -> Months {
  claim every month: Month { result.has(month) == not @has(month) }

  var gaps = List<Span>(), next = 0
  for span in @spans {
    if next < Int(span.from) {
      gaps.push(Span { from: Month(next), through: Month(Int(span.from) - 1) })
    }

    next = Int(span.through) + 1
  }

  if Month.of(next) is some(from) { gaps.push(Span { from, through: last_month }) }
  Months { spans: gaps }
}

pub fn Months.intersection(self, other: Months) -> Months {
  claim every month: Month { result.has(month) == (@has(month) and other.has(month)) }

  var spans = List<Span>()
  for span in @spans { spans.extend(other.within(span).spans) }
  Months { spans }
}

pub fn Months.difference(self, other: Months) -> Months {
  claim every month: Month { result.has(month) == (@has(month) and not other.has(month)) }

  @intersection(other.complement())
}
