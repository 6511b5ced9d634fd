// Compares quotes with a slow model of SPEC.md, which looks at one use at a time and raises rates
// one promise at a time.
import ../agreements { Agreement, Person, Request }
import ../documents
import ../photo_license
import ../reports
import ./samples {
  SampleMarket, SampleUse, ada, bea, includes, magazine, rival, sam, sample_markets, sample_months,
  sample_vocabulary, sampled_rights, times_listed,
}
import ../shoots { Contributor, Money, Rate, Shoot }

const people: List<Person> = [ada, bea, sam]

type SamplePerson = Int where 0 <= it < 3
type Holder = us | us_exclusively | them | them_exclusively

data Deal {
  person: SamplePerson,
  holder: Holder,
  granted: List<SampleUse>,
  same_as: List<SamplePerson>,
}

data World {
  cents: [[u16; 3]; 3],  // The rates, by person and then by market.
  unpriced: List<(SamplePerson, SampleMarket)>,
  deals: List<Deal>,
}

fn Deal.is_ours(self) -> Bool { @holder is :us | :us_exclusively }

fn World.shoot(self) -> Shoot {
  var contributors = Map<Person, Contributor>()
  for person, name in people {
    var contributor = Contributor { role: "model", rates: Map() }
    for market, cents in @cents[person] {
      if @unpriced.has((person, market)) { continue }
      contributor.rates[sample_markets[market]] = Rate(Money.units(cents))
    }

    contributors[name] = contributor
  }

  var shoot = Shoot(sample_vocabulary(), contributors)
  for deal in @deals {
    shoot.add_agreement(Agreement {
      title: "deal",
      contributor: people[deal.person],
      licensee: if deal.is_ours() { magazine } else { rival },
      rights: sampled_rights(deal.granted),
      is_exclusive: deal.holder is :us_exclusively | :them_exclusively,
      same_rate_as: deal.same_as.map(other => people[other]),
    })
  }

  shoot
}

const no_rate = -1

// Returns each person's rate, once no promise is left to keep.
fn World.settled_cents(self, market: SampleMarket) -> List<Int> {
  var rates = List.filled_by(people.size, person => {
    if @unpriced.has((person, market)) { no_rate } else { Int(@cents[person][market]) }
  })

  loop {
    before = copy rates
    for deal in @deals {
      if not deal.is_ours() { continue }
      for other in deal.same_as { rates[deal.person] = max(rates[deal.person], rates[other]) }
    }

    if rates == before { return rates }
  }
}

fn World.holds(self, person: Int, market: Int, month: Int) -> Bool {
  @deals.any(
    deal => deal.person == person and deal.is_ours() and includes(deal.granted, market, month)
  )
}

fn World.is_barred(self, market: Int, month: Int) -> Bool {
  @deals.any(deal => deal.holder is :them_exclusively and includes(deal.granted, market, month))
}

fn request_of(wanted: [SampleUse]) -> Request {
  Request { licensee: magazine, rights: sampled_rights(wanted) }
}

test "a quote agrees with the model" (world: World, wanted: List<SampleUse>) {
  var is_barred = false, is_unpriced = false, owed = [0; 3]
  for market in 0..sample_markets.size {
    rates = world.settled_cents(market)
    for month in 0..sample_months {
      if not includes(wanted, market, month) { continue }
      if world.is_barred(market, month) { is_barred = true }
      for person, rate in rates {
        if world.holds(person, market, month) { continue }
        if rate == no_rate { is_unpriced = true } else { owed[person] += rate }
      }
    }
  }

  if is_barred {
    expect photo_license.quote(world.shoot(), request_of(wanted)) fails :exclusive(_)
    return
  }

  if is_unpriced {
    expect photo_license.quote(world.shoot(), request_of(wanted)) fails :no_rate(_, _)
    return
  }

  priced = photo_license.quote(world.shoot(), request_of(wanted))
  expect priced.total.units == owed.sum()
  for person, name in people {
    top_up = priced.top_ups[name]
    expect top_up.amount.units == owed[person]
    needed = top_up.needed_rights()
    for market in 0..sample_markets.size {
      for month in 0..=sample_months {
        is_wanted = includes(wanted, market, month)
        is_held = world.holds(person, market, month)
        expect times_listed(top_up.held, market, month) == Int(is_wanted and is_held)
        expect times_listed(needed, market, month) == Int(is_wanted and not is_held)
      }
    }
  }
}

test "buying in two steps costs the same as in one, and nothing is bought again" (
  world: World,
  first: List<SampleUse>,
  second: List<SampleUse>,
) {
  var shoot = world.shoot()
  at_once = photo_license.quote(shoot, request_of(first + second)) catch _ {
    return  // The test above checks each refusal.
  }

  bought = photo_license.quote(shoot, request_of(first))
  for contributor, top_up in bought.top_ups {
    shoot.add_agreement(Agreement {
      title: "top-up",
      contributor,
      licensee: magazine,
      rights: top_up.needed_rights(),
    })
  }

  expect photo_license.quote(shoot, request_of(first)).top_ups
    .all((_, top_up) => top_up.needed.is_empty())
  expect bought.total + photo_license.quote(shoot, request_of(second)).total == at_once.total
}

// The rest of this file takes the model from JSON to the printed answer, which is further than the
// proofs go at either end.

fn month_text(number: Int) -> Text { "2027-{(number + 1).zero_pad(2)}" }

fn money_text(cents: Int) -> Text { "{(cents / 100).with_commas()}.{(cents % 100).zero_pad(2)}" }

fn market_json(market: SampleMarket) -> Text {
  named = sample_markets[market]
  """
    "territories": ["{named.territory}"], "media": ["{named.medium}"]
    """
}

fn uses_json(parts: [SampleUse]) -> Text {
  entries = parts.map(part => {
    from = month_text(min(part.term.one_end, part.term.other_end))
    through = month_text(max(part.term.one_end, part.term.other_end))
    """
      \{{market_json(part.market)}, "from": "{from}", "through": "{through}"}
      """
  })

  "[{entries.join(", ")}]"
}

fn Deal.json(self) -> Text {
  licensee = if @is_ours() { magazine } else { rival }
  others = @same_as.map(other => "\"{people[other]}\"")
  """
    \{"title": "deal", "contributor": "{people[@person]}", "licensee": "{licensee}",
     "exclusive": {@holder is :us_exclusively | :them_exclusively},
     "same_rate_as": [{others.join(", ")}], "uses": {uses_json(@granted)}}
    """
}

fn World.table_json(self, person: SamplePerson) -> Text {
  var rows = List<Text>()
  for market, cents in @cents[person] {
    if @unpriced.has((person, market)) { continue }
    rows.push("\{{market_json(market)}, \"monthly\": {money_text(cents)}}")
  }

  "[{rows.join(", ")}]"
}

fn World.json(self) -> Text {
  """
    \{"territories": ["UK", "France"], "media": ["print", "online"], "licensees": ["Mode", "Rival"],
     "rate_tables": \{"c": {@table_json(2)}, "a": {@table_json(0)}, "b": {@table_json(1)}},
     "contributors": \{"Ada": \{"role": "model", "rate_table": "a"},
                      "Bea": \{"role": "model", "rate_table": "b"},
                      "Sam": \{"role": "model", "rate_table": "c"}},
     "agreements": [{@deals.map(deal => deal.json()).join(", ")}]}
    """
}

// Returns the start of a report's row, or none if no month is listed.
fn row(status: Str, market: SampleMarket, is_listed: fn(Int) -> Bool) -> Text? {
  var spans = List<Text>()
  for month in 0..sample_months {
    if not is_listed(month) { continue }
    if not is_listed(month - 1) {
      spans.push(month_text(month))
    } else if not is_listed(month + 1) {
      spans[spans.size - 1].add(" to {month_text(month)}")
    }
  }

  if spans.is_empty() { return none }
  named = sample_markets[market]
  "{status} {named.territory} {named.medium} {spans.join(", ")}"
}

fn markets_in(wanted: [SampleUse]) -> List<SampleMarket> {
  Set.of(wanted.map(part => part.market)).keys()
}

fn World.needs(self, wanted: [SampleUse], person: Int, market: Int, month: Int) -> Bool {
  includes(wanted, market, month) and not @holds(person, market, month)
}

fn World.months_needed(self, wanted: [SampleUse], person: Int, market: Int) -> Int {
  List.filled_by(sample_months, month => Int(@needs(wanted, person, market, month))).sum()
}

fn Deal.conflict_lines(self, wanted: [SampleUse]) -> List<Text> {
  rows = markets_in(wanted).filter_map(market => row("barred", market, month => {
    includes(wanted, market, month) and includes(@granted, market, month)
  }))

  if @holder is not :them_exclusively or rows.is_empty() { return [] }
  ["Refused: Rival has an exclusive right from {people[@person]}, under \"deal\"."] + rows
}

fn World.answer_lines(self, wanted: [SampleUse]) -> List<Text> {
  conflicts = @deals.flat_map(deal => deal.conflict_lines(wanted))
  if not conflicts.is_empty() { return conflicts }

  var lines = List<Text>(), unsigned = List<Text>(), total = 0
  for person, name in people {
    var held = List<Text>(), charges = List<Text>(), top_up = 0
    for market in markets_in(wanted) {
      start = row(
        "held",
        market,
        month => includes(wanted, market, month) and @holds(person, market, month),
      )
      if start is some(text) { held.push(text) }

      needed = row("needed", market, month => @needs(wanted, person, market, month)) else continue
      rate = @settled_cents(market)[person]
      if rate == no_rate {
        return ["Refused: {name} has no rate for {sample_markets[market]}."]
      }

      count = @months_needed(wanted, person, market)
      is_own = not @unpriced.has((person, market)) and rate == @cents[person][market]
      note = if is_own { "" } else { " at another's rate" }
      charges.push("{needed} {count} x {money_text(rate)} {money_text(count * rate)}{note}")
      top_up += count * rate
    }

    lines += ["{name} (model): top-up {money_text(top_up)}"] + held + charges + [""]
    if not charges.is_empty() { unsigned.push("{name}") }
    total += top_up
  }

  lines.push("Total: {money_text(total)}")
  if unsigned.is_empty() { return lines + ["No further permission is needed."] }
  lines + ["Permission is still needed from: {unsigned.join(", ")}"]
}

// The model doesn't line up columns, or choose between two colleagues who have the same rate.
fn simplified(line: Str) -> Text {
  line.words().map(word => if word.ends_with("'s") { "another's" } else { word }).join(" ")
}

test "the printed answer to two JSON files agrees with the model" (
  world: World,
  wanted: List<SampleUse>,
) {
  shoot = documents.read_shoot(world.json())
  request =
    documents.read_request(shoot, "\{\"licensee\": \"Mode\", \"uses\": {uses_json(wanted)}}")
  answer = reports.describe_quote(shoot, photo_license.quote(shoot, request)) catch refusal {
    reports.describe_refusal(refusal)
  }

  expect answer.lines().map(simplified) == world.answer_lines(wanted)
}
