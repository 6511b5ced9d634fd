// Reads a shoot and a request from the JSON that README.md describes.
//
// An unknown field is refused, since a misspelled "exclusive" would otherwise be ignored.
pub module

part document_meaning

import json { Json }
import ./agreements { Agreement, Licensee, Person, Request }
import ./months { Month, Span }
import ./offers { Fee, MonthCount, Package }
import ./orders { Order }
import ./rights { Market, Rights }
import ./shoots {
  Contributor, Contributors, Minimum, Rate, RateRow, RateTable, Shoot, table_matches,
}
import ./vocabularies { BorrowedUse, Declarations, Group, Vocabulary }

data ShootJson {
  territories: Names,
  territory_groups: Map<Text, Names> = Map(),
  media: Names,
  media_groups: Map<Text, Names> = Map(),
  licensees: Names,
  rate_tables: Map<Text, List<RateJson>>,
  minimums: Map<Text, Minimum> = Map(),
  contributors: ContributorsJson,
  agreements: List<AgreementJson>,
  packages: Map<Text, PackageJson> = Map(),
}

data RateJson { territories: Names, media: Names, monthly: Rate }
data ContributorJson { role: Text, rate_table: Text }
data PackageJson { territories: Names, media: Names, months: MonthCount, fees: Map<Text, Fee> }

data AgreementJson {
  title: Text,
  contributor: Text,
  licensee: Text,
  granted: List<UseJson>,
  exclusive: Bool = false,
  same_rate_as: List<Text> = [],
}

data RequestJson { licensee: Text, wanted: List<UseJson>, packages: List<Order> = [] }
data UseJson { territories: Names, media: Names, from: Month, through: End }

type Names = List<Text> where not it.is_empty(), "can't be empty"
type ContributorsJson = Map<Text, ContributorJson> where not it.is_empty(), "can't be empty"
type End = month(Month) | perpetual

ShootJson is Json
AgreementJson is Json { granted as "uses" }
RequestJson is Json { wanted as "uses" }

End is Shown {
  fn text(self) -> Text {
    if self is :month(last) { "{last}" } else { "perpetual" }
  }
}

End is FromText {
  misfit = "must be a month, such as 2027-03, or perpetual"

  fn read(text: Str) -> End? {
    if text == "perpetual" { End.perpetual } else { End.month(try Month.read(text)) }
  }
}

// Says what's wrong with a document, and where.
pub data InvalidDocument { message: Text }

fn invalid(take message: Text) -> InvalidDocument { InvalidDocument { message } }

fn unknown_table(name: Str) -> InvalidDocument {
  invalid("rate table \"{name}\" hasn't been declared")
}

pub fn read_shoot(source: [u8]) -> Shoot fails InvalidDocument {
  claim if succeeds { shoot_matches(result, json.decode_strict<ShootJson>(source)) }

  parsed = json.decode_strict<ShootJson>(source) catch e { fail invalid("{e}") }
  vocabulary = Vocabulary(parsed.declarations()) catch e { fail invalid("{e}") }
  tables = rate_tables_of(vocabulary, parsed)
  check_minimum_names(parsed)
  var shoot = Shoot.of_checked(vocabulary, contributors_of(vocabulary, parsed, tables))
  for at, entry in parsed.agreements {
    invariant agreements_match(vocabulary, shoot.agreements, parsed.agreements[..at])

    place = "agreement \"{entry.title}\""
    agreement = agreement_of(vocabulary, entry) catch e { fail invalid("{place}: {e.message}") }
    shoot.add_checked(agreement) catch e { fail invalid("{place}: {e}") }
  }

  for name, entry in parsed.packages {
    invariant every done: Text {
      shoot.packages.has(done) == (parsed.packages.has(done) and not _rest.has(done))
    }

    invariant every done, offer in shoot.packages { is_package(vocabulary, offer, done, parsed) }

    place = "package \"{name}\""
    package = package_of(parsed, entry) catch e { fail invalid("{place}: {e.message}") }
    shoot.add_package(name, package) catch e { fail invalid("{place}: {e}") }
  }

  shoot
}

pub fn read_request(shoot: Shoot, source: [u8]) -> Request fails InvalidDocument {
  claim if succeeds {
    request_matches(shoot.vocabulary, result, json.decode_strict<RequestJson>(source))
  }

  claim if succeeds { shoot.vocabulary.has_names(result.licensee, result.rights) }
  claim if succeeds { orders.are_valid(shoot.packages, result.orders) }

  parsed = json.decode_strict<RequestJson>(source) catch e { fail invalid("{e}") }
  if parsed.wanted.any(entry => entry.through is :perpetual) {
    fail invalid("a request can't be perpetual, since it's priced by the month")
  }

  request = Request {
    licensee: licensee_of(shoot.vocabulary, parsed.licensee),
    rights: rights_of(shoot.vocabulary, parsed.wanted),
    orders: parsed.packages,
  }

  orders.check_orders(shoot.packages, request.orders) catch e { fail invalid("{e}") }
  request
}

fn ShootJson.declarations(self) -> Declarations {
  // The claims about a file's names call this too, so they wouldn't notice a mistake in it.
  claim result.territories == @territories
    and groups_match(result.territory_groups, @territory_groups)
    and result.media == @media
    and groups_match(result.media_groups, @media_groups)
    and result.licensees == @licensees

  Declarations {
    territories: @territories,
    territory_groups: @territory_groups.map((name, members) => Group { name, members }),
    media: @media,
    media_groups: @media_groups.map((name, members) => Group { name, members }),
    licensees: @licensees,
  }
}

fn rate_tables_of(vocabulary: Vocabulary, parsed: ShootJson) -> Map<Text, RateTable> {
  claim if succeeds { tables_match(vocabulary, result, parsed) }

  var tables = Map<Text, RateTable>()
  for name, rows in parsed.rate_tables {
    invariant every done, rates in tables { is_table(vocabulary, rates, done, parsed) }

    tables[name] = shoots.rate_table(vocabulary, rows.map(entry => entry.row())) catch e {
      fail invalid("rate table \"{name}\": {e}")
    }
  }

  tables
}

fn check_minimum_names(parsed: ShootJson) {
  claim succeeds == are_minimums_declared(parsed)

  for name, _ in parsed.minimums {
    if not parsed.rate_tables.has(name) { fail invalid("minimums: {unknown_table(name).message}") }
  }
}

// Gives each person the rates and the minimum of the table that they're paid from. It takes the
// tables so that their memory is freed before the agreements are read.
fn contributors_of(
  vocabulary: Vocabulary,
  parsed: ShootJson,
  take tables: Map<Text, RateTable>,
) -> Contributors {
  proved require tables_match(vocabulary, tables, parsed)

  claim if succeeds { contributors_match(vocabulary, result, parsed) }
  claim if succeeds { shoots.are_rates_declared(vocabulary, result) }

  var contributors = Map<Person, Contributor>()
  for name, entry in parsed.contributors {
    invariant every done, listed in parsed.contributors {
      _rest.has(done)
        or (contributors.get(Person(done)) is some(contributor)
          and contributor.role == listed.role
          and contributor.minimum == (parsed.minimums.get(listed.rate_table) else 0)
          and is_table(vocabulary, contributor.rates, listed.rate_table, parsed))
    }

    rates = tables.get(entry.rate_table) else fail unknown_table(entry.rate_table)
    minimum = parsed.minimums.get(entry.rate_table) else 0
    contributors[Person(name)] = Contributor { role: entry.role, rates, minimum }
  }

  contributors
}

fn RateJson.row(self) -> RateRow {
  // The claims about a file's rates call this too, so they wouldn't notice a mistake in it.
  claim result.territories == @territories and result.media == @media and result.monthly == @monthly

  RateRow { territories: @territories, media: @media, monthly: @monthly }
}

// Gives each table's fee to everyone who is paid from that table.
fn package_of(parsed: ShootJson, entry: PackageJson) -> Package {
  claim if succeeds { fees_match(result.fees, entry, parsed) }

  for name, _ in entry.fees {
    if not parsed.rate_tables.has(name) { fail unknown_table(name) }
  }

  var fees = Map<Person, Fee>()
  for name, contributor in parsed.contributors {
    invariant every done: Person {
      fees.get(done) == if _rest.has(Text(done)) { none } else { fee_of(done, entry, parsed) }
    }

    if entry.fees.get(contributor.rate_table) is some(fee) { fees[Person(name)] = fee }
  }

  Package { territories: entry.territories, media: entry.media, months: entry.months, fees }
}

fn agreement_of(vocabulary: Vocabulary, entry: AgreementJson) -> Agreement {
  claim if succeeds { agreement_matches(vocabulary, result, entry) }
  claim if succeeds { vocabulary.has_names(result.licensee, result.rights) }

  Agreement {
    title: entry.title,
    contributor: Person(entry.contributor),
    licensee: licensee_of(vocabulary, entry.licensee),
    rights: rights_of(vocabulary, entry.granted),
    is_exclusive: entry.exclusive,
    same_rate_as: entry.same_rate_as.map(name => Person(name)),
  }
}

fn licensee_of(vocabulary: Vocabulary, name: Str) -> Licensee {
  licensee = Licensee(name)
  vocabulary.check_licensee(licensee) catch e { fail invalid("{e}") }
  licensee
}

fn rights_of(vocabulary: Vocabulary, entries: [UseJson]) -> Rights {
  claim if succeeds { rights_match(vocabulary, result, entries) }
  claim if succeeds { vocabulary.has_markets(result) }

  // The earliest slip is the one to report. So if an entry ends before it starts, the names in the
  // entries before it are checked first.
  backward = entries.find_where(entry => entry.last_month() < entry.from) else entries.size
  listed = entries[..backward].map(entry => entry.as_use())
  all = vocabulary.rights_from(listed) catch e { fail invalid("{e}") }
  if entries.get(backward) is some(entry) {
    fail invalid("a use ends in {entry.last_month()}, before it starts in {entry.from}")
  }

  all
}

fn UseJson.last_month(self) -> Month {
  if @through is :month(last) { last } else { months.last_month }
}

fn UseJson.as_use(self) -> BorrowedUse {
  proved require @from <= @last_month()

  claim every month: Month { result.months.has(month) == @runs_in(month) }

  BorrowedUse {
    territories: @territories,
    media: @media,
    months: Span { from: @from, through: @last_month() },
  }
}
