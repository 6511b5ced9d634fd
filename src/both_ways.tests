// Builds one generated shoot and request twice, from JSON and in code, with groups throughout and
// perhaps an undeclared name.
import photo_license
import photo_license/agreements { Agreement, Licensee, Person, Request }
import photo_license/documents
import photo_license/offers { Fee, Package }
import photo_license/orders { Order }
import photo_license/reports
import photo_license/shoots { Contributor, Minimum, Money, Rate, RateRow, Shoot }
import photo_license/vocabularies { Declarations, Group, Use, Vocabulary }
import ./samples { SampleSpan, answer }

// The last two territories and the last two media are groups.
const territories: List<Text> = ["UK", "France", "Japan", "Europe", "World"]
const media: List<Text> = ["pages", "cover", "online", "print", "all"]
const licensees: List<Text> = ["Mode", "Kiru"]
const every_name: List<Text> = territories + media + licensees
const people: List<Text> = ["Ada", "Bea"]

type Pick = Int where 0 <= it < 5
type Either = Int where 0 <= it < 2
type AnyName = Int where 0 <= it < 12

data Scope { territories: [Pick; 2], media: [Pick; 2] }
data Part { scope: Scope, term: SampleSpan }
data Deal { person: Either, licensee: Either, granted: [Part; 2], is_exclusive: Bool }
data Bundle { part: Part, fees: [u16?; 2], is_ordered: Bool }

data Plan {
  respelled: AnyName?,  // This name is declared with another spelling than it's used with.
  tables: [(List<Scope>, u16); 2],
  minimums: [u16?; 2],
  deals: List<Deal>,
  wanted: List<Part>,
  bundle: Bundle?,
}

fn Plan.declared(self, names: [Text]) -> List<Text> {
  names.map(name => if @respelled is some(at) and name == every_name[at] {
    "{name}!"
  } else {
    name
  })
}

fn Plan.groups(self, names: [Text]) -> List<Group> {
  spelled = @declared(names)
  [
    Group { name: spelled[3], members: [spelled[0], spelled[1]] },
    Group { name: spelled[4], members: [spelled[3], spelled[2]] },
  ]
}

fn Scope.territory_names(self) -> List<Text> { @territories.map(pick => territories[pick]) }

fn Scope.media_names(self) -> List<Text> { @media.map(pick => media[pick]) }

fn Part.listed(self) -> Use {
  Use { territories: @scope.territory_names(), media: @scope.media_names(), months: @term.span() }
}

fn Bundle.package(self) -> Package {
  var fees = Map<Person, Fee>()
  for person, fee in @fees {
    if fee is some(cents) { fees[Person(people[person])] = Fee(Money.units(cents)) }
  }

  listed = @part.listed()
  Package {
    territories: listed.territories,
    media: listed.media,
    months: listed.months.month_count(),
    fees,
  }
}

fn Plan.in_code(self) -> (Shoot, Request) {
  vocabulary = Vocabulary(Declarations {
    territories: @declared(territories[..3]),
    territory_groups: @groups(territories),
    media: @declared(media[..3]),
    media_groups: @groups(media),
    licensees: @declared(licensees),
  })

  var contributors = Map<Person, Contributor>()
  for person, (scopes, cents) in @tables {
    monthly = Rate(Money.units(cents))
    rows = scopes.map(scope => {
      RateRow { territories: scope.territory_names(), media: scope.media_names(), monthly }
    })

    rates = shoots.rate_table(vocabulary, rows)
    minimum = Minimum(Money.units(@minimums[person] else 0))
    contributors[Person(people[person])] = Contributor { role: "model", rates, minimum }
  }

  var shoot = Shoot(vocabulary, contributors)
  for deal in @deals {
    shoot.add_agreement(Agreement {
      title: "deal",
      contributor: Person(people[deal.person]),
      licensee: Licensee(licensees[deal.licensee]),
      rights: vocabulary.rights(deal.granted.map(part => part.listed())),
      is_exclusive: deal.is_exclusive,
    })
  }

  var orders = List<Order>()
  if @bundle is some(bundle) {
    shoot.add_package("Bundle", bundle.package())
    if bundle.is_ordered {
      orders.push(Order { name: "Bundle", from: bundle.part.term.span().from })
    }
  }

  wanted = vocabulary.rights(@wanted.map(part => part.listed()))
  (shoot, Request { licensee: Licensee("Mode"), rights: wanted, orders })
}

fn names_json(names: [Text]) -> Text { "[{names.map(name => "\"{name}\"").join(", ")}]" }

fn groups_json(groups: [Group]) -> Text {
  "\{{groups.map(group => "\"{group.name}\": {names_json(group.members)}").join(", ")}}"
}

fn Scope.json(self) -> Text {
  "\"territories\": {names_json(@territory_names())}, \"media\": {names_json(@media_names())}"
}

fn uses_json(parts: [Part]) -> Text {
  entries = parts.map(part => {
    span = part.term.span()
    "\{{part.scope.json()}, \"from\": \"{span.from}\", \"through\": \"{span.through}\"}"
  })

  "[{entries.join(", ")}]"
}

fn Deal.json(self) -> Text {
  """
    \{"title": "deal", "contributor": "{people[@person]}", "licensee": "{licensees[@licensee]}",
     "exclusive": {@is_exclusive}, "uses": {uses_json(@granted)}}
    """
}

fn by_table_json(amounts: [u16?; 2]) -> Text {
  var entries = List<Text>()
  for person, name in ["a", "b"] {
    if amounts[person] is some(cents) { entries.push("\"{name}\": {Money.units(cents)}") }
  }

  "\{{entries.join(", ")}}"
}

fn Bundle.json(self) -> Text {
  """
    "Bundle": \{{@part.scope.json()}, "months": {@part.term.span().month_count()},
                "fees": {by_table_json(@fees)}}
    """
}

fn Bundle.order_json(self) -> Text {
  if @is_ordered {
    "\{\"name\": \"Bundle\", \"from\": \"{@part.term.span().from}\"}"
  } else {
    ""
  }
}

fn Plan.from_files(self) -> (Shoot, Request) {
  tables = @tables.map(((scopes, cents)) => {
    scopes.map(scope => "\{{scope.json()}, \"monthly\": {Money.units(cents)}}").join(", ")
  })

  source = """
    \{"territories": {names_json(@declared(territories[..3]))},
     "territory_groups": {groups_json(@groups(territories))},
     "media": {names_json(@declared(media[..3]))}, "media_groups": {groups_json(@groups(media))},
     "licensees": {names_json(@declared(licensees))},
     "rate_tables": \{"a": [{tables[0]}], "b": [{tables[1]}]},
     "minimums": {by_table_json(@minimums)},
     "contributors": \{"Ada": \{"role": "model", "rate_table": "a"},
                      "Bea": \{"role": "model", "rate_table": "b"}},
     "packages": \{{@bundle?.json() else ""}},
     "agreements": [{@deals.map(deal => deal.json()).join(", ")}]}
    """
  shoot = documents.read_shoot(source)
  request = documents.read_request(shoot, """
    \{"licensee": "Mode", "uses": {uses_json(@wanted)},
     "packages": [{@bundle?.order_json() else ""}]}
    """)
  (shoot, request)
}

// Returns what both ways should say if the plan uses its respelled name. It calls nothing of the
// library's.
fn Plan.complaint(self) -> Text? {
  name = every_name[try @respelled]
  var parts = @deals.flat_map(deal => copy deal.granted[..]) + @wanted
  if @bundle is some(bundle) { parts.push(bundle.part) }
  scopes = @tables.flat_map(table => table.0) + parts.map(part => part.scope)
  kind = if scopes.any(scope => scope.territory_names().has(name)) {
    "territory"
  } else if scopes.any(scope => scope.media_names().has(name)) {
    "medium"
  } else if name == "Mode" or @deals.any(deal => licensees[deal.licensee] == name) {
    "licensee"
  } else {
    return none
  }

  "{kind} \"{name}\" hasn't been declared"
}

// In code, a request's licensee isn't looked at until it's quoted.
fn Plan.complaint_in_code(self) -> Text {
  (shoot, request) = @in_code() catch e { return "{e}" }
  _ = photo_license.quote(shoot, request) catch :bad_name(error) { return "{error}" }
  "accepted"
}

fn Plan.complaint_from_files(self) -> Text {
  _ = @from_files() catch e { return e.message }
  "accepted"
}

test "files and code give the same answer, and both refuse an undeclared name" (plan: Plan) {
  if plan.complaint() is some(complaint) {
    expect plan.complaint_in_code() == complaint
    expect plan.complaint_from_files().ends_with(complaint)
    return
  }

  (shoot, request) = plan.in_code()
  (read_shoot, read_request) = plan.from_files()
  expect shoot == read_shoot and request == read_request
  expect answer(shoot, request) == answer(read_shoot, read_request)
  expect not answer(shoot, request).contains("declared")
}
