import ./agreements { Agreement }
import ./src/samples {
  ada, bea, france_print, grant, magazine, march, promise, request_for, rights_of, rival, sam,
  shoot_of, span, spring, top_ups, uk_online, uk_print,
}

const largest = Rate(Money.units(Int.max_value()))

test "each contributor is paid only for the months that they haven't granted" {
  shoot = shoot_of([(ada, 100.25), (bea, 150)], [grant(ada, magazine, [(uk_print, march)])])
  priced = quote(shoot, request_for([(uk_print, spring)]))
  expect priced.top_ups[ada].held == rights_of([(uk_print, march)])
  expect priced.top_ups[ada].needed[uk_print].months.spans == [span("2027-04", "2027-05")]
  expect priced.top_ups[ada].amount == 200.50 and priced.top_ups[bea].amount == 450
  expect priced.total == 650.50
}

test "a use that's requested twice is charged once" {
  request = request_for([(uk_print, spring), (uk_print, march)])
  expect quote(shoot_of([(ada, 100)], []), request).total == 300
}

test "a free use still needs permission" {
  priced = quote(shoot_of([(ada, 0)], []), request_for([(uk_print, march)]))
  expect priced.total == 0 and priced.top_ups[ada].needed.has(uk_print)
}

test "an empty request costs nothing" {
  priced = quote(shoot_of([(ada, 100)], []), request_for([]))
  expect priced.total == 0 and priced.top_ups[ada].needed.is_empty()
}

test "a rate is needed only for what isn't held" {
  shoot = shoot_of([(ada, 100)], [grant(ada, magazine, [(uk_online, march)])])
  expect quote(shoot, request_for([(uk_online, march)])).total == 0
  expect quote(shoot, request_for([(uk_online, spring)])) fails :no_rate("Ada", Market {
    territory: "UK",
    medium: "online",
  })
}

test "a promise counts even when the other person has already signed" {
  earlier = [promise(ada, bea), grant(bea, magazine, [(uk_print, spring)])]
  priced = quote(shoot_of([(ada, 100), (bea, 150)], earlier), request_for([(uk_print, march)]))
  expect priced.top_ups[ada].amount == 150 and priced.top_ups[bea].amount == 0
}

test "another's exclusive right bars a use, even one that's also held" {
  theirs = Agreement { ..grant(ada, rival, [(uk_print, march)]), is_exclusive: true }
  shoot = shoot_of([(ada, 100)], [grant(ada, magazine, [(uk_print, march)]), theirs])
  expect quote(shoot, request_for([(uk_print, spring)])) fails :exclusive([_])
}

test "a product or a sum that's too large is refused, and the largest amount isn't" {
  alone = shoot_of([(ada, largest)], [])
  expect quote(alone, request_for([(uk_print, march)])).total == largest
  expect quote(alone, request_for([(uk_print, spring)])) fails :too_large

  pair = shoot_of([(ada, largest), (bea, 0.01)], [])
  expect quote(pair, request_for([(uk_print, march)])) fails :too_large

  var contributors = copy alone.contributors
  contributors[ada].rates[uk_online] = 0.01
  two_rates = Shoot(alone.vocabulary, contributors)
  expect quote(two_rates, request_for([(uk_print, march), (uk_online, march)])) fails :too_large
}

fn missing_rate(shoot: Shoot, request: Request) -> (Person, Market)? {
  _ = quote(shoot, request) catch refusal {
    return if refusal is :no_rate(person, market) { (person, market) } else { none }
  }

  none
}

test "the first missing rate is by the order of the contributors, and then of the request" {
  request = request_for([(uk_print, march), (uk_online, march), (france_print, march)])
  expect missing_rate(shoot_of([(bea, 100), (ada, none)], []), request) == (bea, uk_online)
}

test "a promise leads through a colleague who has no rate, but doesn't give them one" {
  tables: List<(Person, Rate?)> = [(sam, 50), (ada, none), (bea, 150)]
  var shoot = shoot_of(tables, [promise(sam, ada), promise(ada, bea)])
  request = request_for([(uk_print, march)])
  expect missing_rate(shoot, request) == (ada, uk_print)

  shoot.add_agreement(grant(ada, magazine, [(uk_print, march)]))
  expect quote(shoot, request).top_ups[sam].amount == 150
}

test "a price that's too large doesn't hide a missing rate" {
  two_people = shoot_of([(ada, largest), (bea, none)], [])
  expect missing_rate(two_people, request_for([(uk_print, spring)])) == (bea, uk_print)

  two_markets = request_for([(uk_print, spring), (uk_online, spring)])
  expect missing_rate(shoot_of([(ada, largest)], []), two_markets) == (ada, uk_online)
}

test "a top-up is raised only if it's less than the minimum" {
  cases: List<(shoots.Minimum, Money)> = [(0, 0), (299.99, 0), (300, 0), (300.01, 0.01)]
  for (minimum, added) in cases {
    priced = quote(shoot_of([(ada, 100)], [], [(ada, minimum)]), request_for([(uk_print, spring)]))
    expect priced.top_ups[ada].added_by_minimum == added
    expect priced.top_ups[ada].amount == 300 + added and priced.total == 300 + added
  }
}

test "a minimum isn't paid to someone who has nothing to sign" {
  shoot = shoot_of([(ada, 100)], [grant(ada, magazine, [(uk_print, march)])], [(ada, 250)])
  expect quote(shoot, request_for([(uk_print, march)])).total == 0
  expect quote(shoot, request_for([])).total == 0
}

test "a minimum doesn't stand in for a missing rate" {
  shoot = shoot_of([(ada, none)], [], [(ada, 250)])
  expect missing_rate(shoot, request_for([(uk_print, march)])) == (ada, uk_print)
}

test "a minimum follows a chain of promises one way, and never lowers another" {
  earlier = [promise(ada, bea), promise(bea, sam)]
  cases: List<([shoots.Minimum; 3], List<Money>)> = [
    ([0, 50, 90], [90, 90, 90]),
    ([90, 50, 0], [90, 50, 10]),
  ]
  for (own, expected) in cases {
    minimums = [(ada, own[0]), (bea, own[1]), (sam, own[2])]
    shoot = shoot_of([(ada, 10), (bea, 10), (sam, 10)], earlier, minimums)
    priced = quote(shoot, request_for([(uk_print, march)]))
    expect top_ups(priced) == expected
  }
}

test "a promised minimum counts even when the other person has already signed" {
  earlier = [promise(ada, bea), grant(bea, magazine, [(uk_print, march)])]
  their_rate: Rate? = each(10, none)
  shoot = shoot_of([(ada, 10), (bea, their_rate)], earlier, [(bea, 90)])
  priced = quote(shoot, request_for([(uk_print, march)]))
  expect priced.top_ups[ada].amount == 90 and priced.top_ups[bea].amount == 0
}

test "another licensee's promise brings no minimum" {
  theirs = Agreement { ..promise(ada, bea), licensee: rival }
  shoot = shoot_of([(ada, 10), (bea, 10)], [theirs], [(bea, 90)])
  expect quote(shoot, request_for([(uk_print, march)])).top_ups[ada].amount == 10
}

test "a tie between minimums goes the same way as one between rates" {
  (first, second) = each((ada, bea), (bea, ada))
  earlier = [promise(sam, first), promise(each(sam, first), second)]
  own: Rate = each(5, 10)
  minimums: List<(Person, shoots.Minimum)> = [(ada, 90), (bea, 90), (sam, own * 9)]
  shoot = shoot_of([(ada, 10), (bea, 10), (sam, own)], earlier, minimums)
  top_up = quote(shoot, request_for([(uk_print, march)])).top_ups[sam]
  expect top_up.amount == 90 and top_up.minimum_source == top_up.needed[uk_print].rate.source
}
