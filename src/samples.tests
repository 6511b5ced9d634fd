// Helpers for tests that build small shoots in code, and that quote any shoot. Those for the
// example shoot are in example.tests.
import ../agreements { Agreement, Licensee, Person, Request }
import ../months { Month, Span }
import ../photo_license { Quote }
import ../reports
import ../rights { Market, Medium, Rights, Territory }
import ../shoots { Contributor, Minimum, Money, Rate, Shoot }
import ../vocabularies { Declarations, Vocabulary }

pub fn month(text: Str) -> Month { Month.read(text) else panic("a test names a real month") }

pub fn span(from: Str, through: Str) -> Span { Span { from: month(from), through: month(through) } }

pub const march = span("2027-03", "2027-03")
pub const spring = span("2027-03", "2027-05")

// Generated spans fall in a few months, so that they often overlap or touch.
pub const sample_months = 12

pub type SampleMonth = Int where 0 <= it < sample_months
pub data SampleSpan { one_end: SampleMonth, other_end: SampleMonth }

pub fn SampleSpan.span(self) -> Span {
  Span { from: Month(min(@one_end, @other_end)), through: Month(max(@one_end, @other_end)) }
}

pub const uk_print = Market { territory: Territory("UK"), medium: Medium("print") }
pub const uk_online = Market { territory: Territory("UK"), medium: Medium("online") }
pub const france_print = Market { territory: Territory("France"), medium: Medium("print") }
pub const sample_markets: List<Market> = [uk_print, uk_online, france_print]

pub fn rights_of(parts: [(Market, Span)]) -> Rights {
  var all = Rights()
  for (market, part) in parts { all.add(market, part) }
  all
}

pub type SampleMarket = Int where 0 <= it < 3
pub data SampleUse { market: SampleMarket, term: SampleSpan }

pub fn sampled_rights(parts: [SampleUse]) -> Rights {
  rights_of(parts.map(part => (sample_markets[part.market], part.term.span())))
}

// The models use this, so it calls nothing of the library's.
pub fn includes(parts: [SampleUse], market: Int, number: Int) -> Bool {
  parts.any(part => {
    SampleSpan { one_end, other_end } = part.term
    part.market == market and (one_end <= number <= other_end or other_end <= number <= one_end)
  })
}

// Counts the spans that have this use, so that an overlap would show.
pub fn times_listed(all: Rights, market: Int, number: Int) -> Int {
  listed = all.by_market.get(sample_markets[market]) else return 0
  listed.spans.count(part => Int(part.from) <= number <= Int(part.through))
}

pub const ines = Person("Ines")
pub const ada = Person("Ada")
pub const bea = Person("Bea")
pub const sam = Person("Sam")
pub const magazine = Licensee("Mode")
pub const rival = Licensee("Rival")

pub fn grant(contributor: Person, licensee: Licensee, parts: [(Market, Span)]) -> Agreement {
  Agreement { title: "release", contributor, licensee, rights: rights_of(parts) }
}

pub fn request_for(parts: [(Market, Span)]) -> Request {
  Request { licensee: magazine, rights: rights_of(parts) }
}

pub fn promise(contributor: Person, other: Person) -> Agreement {
  Agreement { ..grant(contributor, magazine, []), same_rate_as: [other] }
}

pub fn sample_vocabulary() -> Vocabulary {
  Vocabulary(Declarations {
    territories: ["UK", "France"],
    media: ["print", "online"],
    licensees: ["Mode", "Rival", "Kiru"],
  })
}

// Makes a shoot whose contributors have a rate for print in the UK at most.
pub fn shoot_of(
  rates: [(Person, Rate?)],
  earlier: [Agreement],
  minimums: [(Person, Minimum)] = [],
) -> Shoot {
  var contributors = Map<Person, Contributor>()
  for (person, rate) in rates {
    var contributor = Contributor { role: "model", rates: Map() }
    if rate is some(monthly) { contributor.rates[uk_print] = monthly }
    contributors[person] = contributor
  }

  for (person, minimum) in minimums { contributors[person].minimum = minimum }
  var shoot = Shoot(sample_vocabulary(), contributors)
  for agreement in earlier { shoot.add_agreement(agreement) }
  shoot
}

// Returns what the command would print, which is a quote or a refusal.
pub fn answer(shoot: Shoot, request: Request) -> Text {
  reports.describe_quote(shoot, photo_license.quote(shoot, request)) catch refusal {
    reports.describe_refusal(refusal)
  }
}

pub fn top_ups(priced: Quote) -> List<Money> { priced.top_ups.map((_, top_up) => top_up.amount) }

// Records that every contributor has granted what the quote needs from them.
pub fn sign_all(edit shoot: Shoot, licensee: Licensee, priced: Quote) {
  for contributor, top_up in priced.top_ups {
    granted = top_up.needed_rights()
    shoot.add_agreement(Agreement { title: "top-up", contributor, licensee, rights: granted })
  }
}
