// Compares quotes with a slow model of SPEC.md, which looks at one use at a time and raises rates
// one promise at a time.
import ../agreements { Agreement, Person, Request }
import ../documents
import ../photo_license
import ../reports
import ./samples {
  SampleMarket, SampleSpan, SampleUse, ada, answer, bea, includes, magazine, rival, sam,
  sample_markets, sample_months, sample_vocabulary, sampled_rights, sign_all, times_listed,
}
import ../shoots { Contributor, EmptyExclusive, Minimum, Money, Rate, Shoot }

const people: List<Person> = [ada, bea, sam]

type SamplePerson = Int where 0 <= it < 3
type Holder = us | us_exclusively | them | them_exclusively

data Deal {
  person: SamplePerson,
  holder: Holder,
  granted: List<SampleUse>,
  same_as: List<SamplePerson>,
}

data World {
  cents: [[u16; 3]; 3],  // The rates, by person and then by market.
  unpriced: List<(SamplePerson, SampleMarket)>,
  minimums: [u16?; 3],
  deals: List<Deal>,
}

fn Deal.is_ours(self) -> Bool { @holder is :us | :us_exclusively }

fn World.shoot(self) -> Shoot {
  var contributors = Map<Person, Contributor>()
  for person, name in people {
    var contributor = Contributor { role: "model", rates: Map() }
    for market, cents in @cents[person] {
      if @unpriced.has((person, market)) { continue }
      contributor.rates[sample_markets[market]] = Rate(Money.units(cents))
    }

    if @minimums[person] is some(cents) { contributor.minimum = Minimum(Money.units(cents)) }
    contributors[name] = contributor
  }

  var shoot = Shoot(sample_vocabulary(), contributors)
  for deal in @deals {
    shoot.add_agreement(Agreement {
      title: "deal",
      contributor: people[deal.person],
      licensee: if deal.is_ours() { magazine } else { rival },
      rights: sampled_rights(deal.granted),
      is_exclusive: deal.holder is :us_exclusively | :them_exclusively,
      same_rate_as: deal.same_as.map(other => people[other]),
    })
  }

  shoot
}

// Checks that an exclusive deal with no uses is refused, in code and in a file. Returns the world
// with each such deal made an ordinary one, so that its promises are still tried.
fn World.mended(self) -> World {
  var world = self
  for edit deal in world.deals {
    if deal.granted.is_empty() {
      deal.holder = if deal.is_ours() { :us } else { :them }
    }
  }

  if world != self {
    expect @shoot() fails EmptyExclusive { title: "deal" }
    expect documents.read_shoot(@json([])) fails documents.InvalidDocument {
      message: `agreement "deal": an exclusive agreement needs at least one use`,
    }
  }

  world
}

const no_rate = -1

fn World.settled_cents(self, market: SampleMarket) -> List<Int> {
  @settled(List.filled_by(people.size, person => {
    if @unpriced.has((person, market)) { no_rate } else { Int(@cents[person][market]) }
  }))
}

fn World.settled_minimums(self) -> List<Int> { @settled(@minimums.map(cents => Int(cents else 0))) }

// Returns each person's rate, once no promise is left to keep.
fn World.settled(self, take rates: List<Int>) -> List<Int> {
  loop {
    before = copy rates
    for deal in @deals {
      if not deal.is_ours() { continue }
      for other in deal.same_as { rates[deal.person] = max(rates[deal.person], rates[other]) }
    }

    if rates == before { return rates }
  }
}

fn World.holds(self, person: Int, market: Int, month: Int) -> Bool {
  @deals.any(
    deal => deal.person == person and deal.is_ours() and includes(deal.granted, market, month)
  )
}

fn World.is_barred(self, market: Int, month: Int) -> Bool {
  @deals.any(deal => deal.holder is :them_exclusively and includes(deal.granted, market, month))
}

fn request_of(wanted: [SampleUse]) -> Request {
  Request { licensee: magazine, rights: sampled_rights(wanted) }
}

test "a quote agrees with the model" (draft: World, wanted: List<SampleUse>) {
  world = draft.mended()
  var is_barred = false, is_unpriced = false, owed = [0; 3], signs = [false; 3]
  for market in 0..sample_markets.size {
    rates = world.settled_cents(market)
    for month in 0..sample_months {
      if not includes(wanted, market, month) { continue }
      if world.is_barred(market, month) { is_barred = true }
      for person, rate in rates {
        if world.holds(person, market, month) { continue }
        signs[person] = true
        if world.unpriced.has((person, market)) { is_unpriced = true } else { owed[person] += rate }
      }
    }
  }

  if is_barred {
    expect photo_license.quote(world.shoot(), request_of(wanted)) fails :exclusive(_)
    return
  }

  if is_unpriced {
    expect photo_license.quote(world.shoot(), request_of(wanted)) fails :no_rate(_, _)
    return
  }

  var added = [0; 3]
  for person, minimum in world.settled_minimums() {
    if signs[person] and owed[person] < minimum { added[person] = minimum - owed[person] }
  }

  priced = photo_license.quote(world.shoot(), request_of(wanted))
  expect priced.total.units == owed.sum() + added.sum()
  for person, name in people {
    top_up = priced.top_ups[name]
    expect top_up.amount.units == owed[person] + added[person]
    expect top_up.added_by_minimum.units == added[person]
    needed = top_up.needed_rights()
    for market in 0..sample_markets.size {
      for month in 0..=sample_months {
        is_wanted = includes(wanted, market, month)
        is_held = world.holds(person, market, month)
        expect times_listed(top_up.held, market, month) == Int(is_wanted and is_held)
        expect times_listed(needed, market, month) == Int(is_wanted and not is_held)
      }
    }
  }
}

// A minimum is paid for each signature, so two steps may need it twice.
fn before_minimums(priced: photo_license.Quote) -> Money {
  priced.total - priced.top_ups.values().sum(top_up => top_up.added_by_minimum)
}

test "buying in two steps buys nothing twice, and costs more than one only by minimums" (
  draft: World,
  first: List<SampleUse>,
  second: List<SampleUse>,
) {
  var shoot = draft.mended().shoot()
  at_once = photo_license.quote(shoot, request_of(first + second)) catch _ {
    return  // The test above checks each refusal.
  }

  bought = photo_license.quote(shoot, request_of(first))
  sign_all(edit shoot, magazine, bought)

  expect photo_license.quote(shoot, request_of(first)).top_ups
    .all((_, top_up) => top_up.needed.is_empty())

  rest = photo_license.quote(shoot, request_of(second))
  expect before_minimums(bought) + before_minimums(rest) == before_minimums(at_once)
  expect bought.total + rest.total >= at_once.total
}

// The rest of this file takes the model from JSON to the printed answer, which is further than the
// proofs go at either end.

fn month_text(number: Int) -> Text { "2027-{(number + 1).zero_pad(2)}" }

fn money_text(cents: Int) -> Text { "{(cents / 100).with_commas()}.{(cents % 100).zero_pad(2)}" }

fn market_json(market: SampleMarket) -> Text {
  named = sample_markets[market]
  """
    "territories": ["{named.territory}"], "media": ["{named.medium}"]
    """
}

fn uses_json(parts: [SampleUse]) -> Text {
  entries = parts.map(part => {
    from = month_text(min(part.term.one_end, part.term.other_end))
    through = month_text(max(part.term.one_end, part.term.other_end))
    """
      \{{market_json(part.market)}, "from": "{from}", "through": "{through}"}
      """
  })

  "[{entries.join(", ")}]"
}

fn Deal.json(self) -> Text {
  licensee = if @is_ours() { magazine } else { rival }
  others = @same_as.map(other => "\"{people[other]}\"")
  """
    \{"title": "deal", "contributor": "{people[@person]}", "licensee": "{licensee}",
     "exclusive": {@holder is :us_exclusively | :them_exclusively},
     "same_rate_as": [{others.join(", ")}], "uses": {uses_json(@granted)}}
    """
}

fn World.table_json(self, person: SamplePerson) -> Text {
  var rows = List<Text>()
  for market, cents in @cents[person] {
    if @unpriced.has((person, market)) { continue }
    rows.push("\{{market_json(market)}, \"monthly\": {money_text(cents)}}")
  }

  "[{rows.join(", ")}]"
}

fn World.minimums_json(self) -> Text {
  var entries = List<Text>()
  for person, name in ["a", "b", "c"] {
    if @minimums[person] is some(cents) { entries.push("\"{name}\": {money_text(cents)}") }
  }

  "\{{entries.join(", ")}}"
}

// An order, with a package of its own that's named for its place in the request.
data Bundle { scope: Scope, term: SampleSpan, fees: [u16; 3], lacks_fee: SamplePerson? }

table Scope    | territories: Str | media: Str {
  french_print | `"France"`       | `"print"`
  web          | `"UK"`           | `"online"`
  uk           | `"UK"`           | `"print", "online"`
  print        | `"France", "UK"` | `"print"`
}

fn Bundle.parts(self) -> List<SampleUse> {
  markets: List<SampleMarket> = match @scope {
    :french_print => [2]
    :web => [1]
    :uk => [0, 1]
    :print => [2, 0]
  }

  markets.map(market => SampleUse { market, term: @term })
}

fn Bundle.first(self) -> Int { min(@term.one_end, @term.other_end) }

fn Bundle.last(self) -> Int { max(@term.one_end, @term.other_end) }

// Lists each market and month.
fn Bundle.each_use(self) -> List<(SampleMarket, Int)> {
  @parts()
    .flat_map(part => List.filled_by(@last() - @first() + 1, i => (part.market, @first() + i)))
}

fn Bundle.overlaps(self, other: Bundle) -> Bool {
  @each_use().any(one => other.each_use().has(one))
}

fn Bundle.json(self) -> Text {
  var fees = List<Text>()
  for person, name in ["a", "b", "c"] {
    if @lacks_fee != person { fees.push("\"{name}\": {money_text(@fees[person])}") }
  }

  """
    \{"territories": [{@scope.territories}], "media": [{@scope.media}],
     "months": {@last() - @first() + 1}, "fees": \{{fees.join(", ")}}}
    """
}

fn request_json(listed: [SampleUse], bundles: [Bundle]) -> Text {
  orders = List.filled_by(bundles.size, at => {
    "\{\"name\": \"P{at}\", \"from\": \"{month_text(bundles[at].first())}\"}"
  })

  "\{\"licensee\": \"Mode\", \"uses\": {uses_json(listed)}, \"packages\": [{orders.join(", ")}]}"
}

fn World.json(self, bundles: [Bundle]) -> Text {
  packages = List.filled_by(bundles.size, at => "\"P{at}\": {bundles[at].json()}")
  """
    \{"territories": ["UK", "France"], "media": ["print", "online"], "licensees": ["Mode", "Rival"],
     "rate_tables": \{"c": {@table_json(2)}, "a": {@table_json(0)}, "b": {@table_json(1)}},
     "minimums": {@minimums_json()},
     "contributors": \{"Ada": \{"role": "model", "rate_table": "a"},
                      "Bea": \{"role": "model", "rate_table": "b"},
                      "Sam": \{"role": "model", "rate_table": "c"}},
     "packages": \{{packages.join(", ")}},
     "agreements": [{@deals.map(deal => deal.json()).join(", ")}]}
    """
}

// Returns the start of a report's row, or none if no month is listed.
fn row(status: Str, market: SampleMarket, is_listed: fn(Int) -> Bool) -> Text? {
  var spans = List<Text>()
  for month in 0..sample_months {
    if not is_listed(month) { continue }
    if not is_listed(month - 1) {
      spans.push(month_text(month))
    } else if not is_listed(month + 1) {
      spans[spans.size - 1].add(" to {month_text(month)}")
    }
  }

  if spans.is_empty() { return none }
  named = sample_markets[market]
  "{status} {named.territory} {named.medium} {spans.join(", ")}"
}

fn markets_in(wanted: [SampleUse]) -> List<SampleMarket> {
  Set.of(wanted.map(part => part.market)).keys()
}

fn World.needs(
  self,
  wanted: [SampleUse],
  paid: [SampleUse],
  person: Int,
  market: Int,
  month: Int,
) -> Bool {
  includes(wanted, market, month)
    and not includes(paid, market, month)
    and not @holds(person, market, month)
}

fn World.months_needed(
  self,
  wanted: [SampleUse],
  paid: [SampleUse],
  person: Int,
  market: Int,
) -> Int {
  List.filled_by(sample_months, month => Int(@needs(wanted, paid, person, market, month))).sum()
}

fn Deal.conflict_lines(self, wanted: [SampleUse]) -> List<Text> {
  rows = markets_in(wanted).filter_map(market => row("barred", market, month => {
    includes(wanted, market, month) and includes(@granted, market, month)
  }))

  if @holder is not :them_exclusively or rows.is_empty() { return [] }
  ["Refused: Rival has an exclusive right from {people[@person]}, under \"deal\"."] + rows
}

// This is above every fee, so it spreads along promises as the highest fee does.
const no_fee = Int.max_value()

fn World.settled_fees(self, bundle: Bundle) -> List<Int> {
  @settled(List.filled_by(people.size, person => {
    if bundle.lacks_fee == person { no_fee } else { Int(bundle.fees[person]) }
  }))
}

// Returns a share's cents and the end of its line, or none if the order is paid by the month.
fn World.share(self, bundle: Bundle, person: Int) -> (Int, Text)? {
  fee = @settled_fees(bundle)[person]
  if fee == no_fee { return none }

  all = bundle.each_use()
  needed = all.filter(((market, month)) => not @holds(person, market, month))
  cents = fee * needed.size / all.size
  if cents >= needed.sum(((market, _)) => @settled_cents(market)[person]) { return none }

  end = if bundle.last() == bundle.first() { "" } else { " to {month_text(bundle.last())}" }
  note = if fee == bundle.fees[person] { "" } else { ", at another's fee" }
  part = "{needed.size}/{all.size} of {money_text(fee)}"
  (cents, "{month_text(bundle.first())}{end}: {part} = {money_text(cents)}{note}")
}

fn World.answer_lines(self, listed: [SampleUse], bundles: [Bundle]) -> List<Text> {
  wanted = listed + bundles.flat_map(bundle => bundle.parts())
  conflicts = @deals.flat_map(deal => deal.conflict_lines(wanted))
  if not conflicts.is_empty() { return conflicts }

  var lines = List<Text>(), unsigned = List<Text>(), total = 0
  for person, name in people {
    var held = List<Text>(), charges = List<Text>(), top_up = 0
    var shares = List<Text>(), in_shares = List<SampleUse>()
    for at, bundle in bundles {
      (cents, text) = @share(bundle, person) else continue
      shares.push("needed P{at}, {text}")
      in_shares += bundle.parts()
      top_up += cents
    }

    for market in markets_in(wanted) {
      start = row(
        "held",
        market,
        month => includes(wanted, market, month) and @holds(person, market, month),
      )
      if start is some(text) { held.push(text) }

      if @unpriced.has((person, market)) and @months_needed(wanted, [], person, market) > 0 {
        return ["Refused: {name} has no rate for {sample_markets[market]}."]
      }

      needed = row("needed", market, month => @needs(wanted, in_shares, person, market, month))
        else continue
      count = @months_needed(wanted, in_shares, person, market)
      rate = @settled_cents(market)[person]
      note = if rate == @cents[person][market] { "" } else { " at another's rate" }
      charges.push("{needed} {count} x {money_text(rate)} {money_text(count * rate)}{note}")
      top_up += count * rate
    }

    var rows = held + charges + shares
    signs = charges.size + shares.size > 0
    minimum = @settled_minimums()[person]
    if signs and top_up < minimum {
      note = if minimum == (@minimums[person] else 0) { "" } else { ", at another's minimum" }
      rows.push("minimum {money_text(minimum)}, which adds {money_text(minimum - top_up)}{note}")
      top_up = minimum
    }

    lines += ["{name} (model): top-up {money_text(top_up)}"] + rows + [""]
    if signs { unsigned.push("{name}") }
    total += top_up
  }

  lines.push("Total: {money_text(total)}")
  if unsigned.is_empty() { return lines + ["No further permission is needed."] }
  lines + ["Permission is still needed from: {unsigned.join(", ")}"]
}

// The model doesn't line up columns, or choose between two colleagues who have the same rate.
fn simplified(line: Str) -> Text {
  line.words().map(word => if word.ends_with("'s") { "another's" } else { word }).join(" ")
}

fn World.printed(self, listed: [SampleUse], bundles: [Bundle]) -> Text {
  shoot = documents.read_shoot(@json(bundles))
  answer(shoot, documents.read_request(shoot, request_json(listed, bundles)))
}

test "the printed answer to two JSON files agrees with the model" (
  draft: World,
  wanted: List<SampleUse>,
) {
  world = draft.mended()
  expect world.printed(wanted, []).lines().map(simplified) == world.answer_lines(wanted, [])
}

test "the printed answer to a request with orders agrees with the model" (
  draft: World,
  listed: List<SampleUse>,
  drawn: List<Bundle>,
) {
  world = draft.mended()
  var bundles = List<Bundle>()
  for bundle in drawn {
    if not bundles.any(earlier => earlier.overlaps(bundle)) { bundles.push(bundle) }
  }

  if bundles.size < drawn.size {
    expect (world.printed(listed, drawn) catch e { e.message }).contains("shares a use with")
  }

  // Most worlds refuse a large request, so each is also tried with no reason to.
  willing = World { ..world, unpriced: [], deals: world.deals.filter(deal => deal.is_ours()) }
  for tried in [world, willing] {
    expect tried.printed(listed, bundles).lines().map(simplified)
      == tried.answer_lines(listed, bundles)
  }
}
