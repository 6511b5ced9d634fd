// Compares quotes with a slow model of SPEC.md, which looks at one use at a time and raises rates
// one promise at a time.
import ./agreements { Agreement, Person, Request }
import ./quotes
import ./samples {
  SampleMarket, SampleUse, ada, bea, includes, magazine, rival, sam, sample_markets, sample_months,
  sampled_rights, times_listed,
}
import ./shoots { Contributor, Money, Rate, Shoot }

const people: List<Person> = [ada, bea, sam]

type SamplePerson = Int where 0 <= it < 3
type Holder = us | us_exclusively | them | them_exclusively

data Deal {
  person: SamplePerson,
  holder: Holder,
  granted: List<SampleUse>,
  same_as: List<SamplePerson>,
}

data World {
  cents: [[u16; 3]; 3],  // The rates, by person and then by market.
  unpriced: List<(SamplePerson, SampleMarket)>,
  deals: List<Deal>,
}

fn Deal.is_ours(self) -> Bool { @holder is :us | :us_exclusively }

fn World.shoot(self) -> Shoot {
  var contributors = Map<Person, Contributor>()
  for person, name in people {
    var contributor = Contributor { role: "model", rates: Map() }
    for market, cents in @cents[person] {
      if @unpriced.has((person, market)) { continue }
      contributor.rates[sample_markets[market]] = Rate(Money.units(cents))
    }

    contributors[name] = contributor
  }

  var shoot = Shoot(contributors)
  for deal in @deals {
    shoot.add_agreement(Agreement {
      title: "deal",
      contributor: people[deal.person],
      licensee: if deal.is_ours() { magazine } else { rival },
      rights: sampled_rights(deal.granted),
      is_exclusive: deal.holder is :us_exclusively | :them_exclusively,
      same_rate_as: deal.same_as.map(other => people[other]),
    })
  }

  shoot
}

const no_rate = -1

// Returns each person's rate, once no promise is left to keep.
fn World.settled_cents(self, market: SampleMarket) -> List<Int> {
  var rates = List.filled_by(people.size, person => {
    if @unpriced.has((person, market)) { no_rate } else { Int(@cents[person][market]) }
  })

  loop {
    before = copy rates
    for deal in @deals {
      if not deal.is_ours() { continue }
      for other in deal.same_as { rates[deal.person] = max(rates[deal.person], rates[other]) }
    }

    if rates == before { return rates }
  }
}

fn World.holds(self, person: Int, market: Int, month: Int) -> Bool {
  @deals.any(
    deal => deal.person == person and deal.is_ours() and includes(deal.granted, market, month)
  )
}

fn World.is_barred(self, market: Int, month: Int) -> Bool {
  @deals.any(deal => deal.holder is :them_exclusively and includes(deal.granted, market, month))
}

fn request_of(wanted: [SampleUse]) -> Request {
  Request { licensee: magazine, rights: sampled_rights(wanted) }
}

test "a quote agrees with the model" (world: World, wanted: List<SampleUse>) {
  var is_barred = false, is_unpriced = false, owed = [0; 3]
  for market in 0..sample_markets.size {
    rates = world.settled_cents(market)
    for month in 0..sample_months {
      if not includes(wanted, market, month) { continue }
      if world.is_barred(market, month) { is_barred = true }
      for person, rate in rates {
        if world.holds(person, market, month) { continue }
        if rate == no_rate { is_unpriced = true } else { owed[person] += rate }
      }
    }
  }

  if is_barred {
    expect quotes.quote(world.shoot(), request_of(wanted)) fails :exclusive(_)
    return
  }

  if is_unpriced {
    expect quotes.quote(world.shoot(), request_of(wanted)) fails :no_rate(_, _)
    return
  }

  priced = quotes.quote(world.shoot(), request_of(wanted))
  expect priced.total.units == owed.sum()
  for person, name in people {
    top_up = priced.top_ups[name]
    expect top_up.amount.units == owed[person]
    needed = top_up.needed_rights()
    for market in 0..sample_markets.size {
      for month in 0..=sample_months {
        is_wanted = includes(wanted, market, month)
        is_held = world.holds(person, market, month)
        expect times_listed(top_up.held, market, month) == Int(is_wanted and is_held)
        expect times_listed(needed, market, month) == Int(is_wanted and not is_held)
      }
    }
  }
}

test "buying in two steps costs the same as in one, and nothing is bought again" (
  world: World,
  first: List<SampleUse>,
  second: List<SampleUse>,
) {
  var shoot = world.shoot()
  at_once = quotes.quote(shoot, request_of(first + second)) catch _ {
    return  // The test above checks each refusal.
  }

  bought = quotes.quote(shoot, request_of(first))
  for contributor, top_up in bought.top_ups {
    shoot.add_agreement(Agreement {
      title: "top-up",
      contributor,
      licensee: magazine,
      rights: top_up.needed_rights(),
    })
  }

  expect quotes.quote(shoot, request_of(first)).top_ups.all((_, top_up) => top_up.needed.is_empty())
  expect bought.total + quotes.quote(shoot, request_of(second)).total == at_once.total
}
