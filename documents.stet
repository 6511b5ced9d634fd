// Reads a shoot and a request from the JSON that README.md describes.
//
// An unknown field is refused, since a misspelled "exclusive" would otherwise be ignored.
pub module

part document_meaning

import json { Json }
import ./agreements { Agreement, Licensee, Person, Request }
import ./src/catalog { Catalog }
import ./months { Month, Span }
import ./rights { Market, Medium, Rights, Territory }
import ./shoots { Contributor, Contributors, Rate, RateTable, Shoot }

data ShootJson {
  territories: Names,
  territory_groups: Map<Text, Names> = Map(),
  media: Names,
  media_groups: Map<Text, Names> = Map(),
  licensees: Names,
  rate_tables: Map<Text, List<RateJson>>,
  contributors: ContributorsJson,
  agreements: List<AgreementJson>,
}

data RateJson { territories: Names, media: Names, monthly: Rate }
data ContributorJson { role: Text, rate_table: Text }

data AgreementJson {
  title: Text,
  contributor: Text,
  licensee: Text,
  granted: List<UseJson>,
  exclusive: Bool = false,
  same_rate_as: List<Text> = [],
}

data RequestJson { licensee: Text, wanted: List<UseJson> }
data UseJson { territories: Names, media: Names, from: Month, through: End }

type Names = List<Text> where not it.is_empty(), "can't be empty"
type ContributorsJson = Map<Text, ContributorJson> where not it.is_empty(), "can't be empty"
type End = month(Month) | perpetual

ShootJson is Json
AgreementJson is Json { granted as "uses" }
RequestJson is Json { wanted as "uses" }

End is Shown {
  fn text(self) -> Text {
    if self is :month(last) { "{last}" } else { "perpetual" }
  }
}

End is FromText {
  misfit = "must be a month, such as 2027-03, or perpetual"

  fn read(text: Str) -> End? {
    if text == "perpetual" { End.perpetual } else { End.month(try Month.read(text)) }
  }
}

// Says what's wrong with a document, and where.
pub data InvalidDocument { message: Text }

fn invalid(take message: Text) -> InvalidDocument { InvalidDocument { message } }

// A shoot, with the names that a request for it may use.
pub type ShootDocument { pub readonly shoot: Shoot, vocabulary: Vocabulary }

type Vocabulary { territories: Catalog, media: Catalog, licensees: Set<Text> }

pub fn read_shoot(source: [u8]) -> ShootDocument fails InvalidDocument {
  claim if succeeds { result.matches(json.decode_strict<ShootJson>(source)) }

  parsed = json.decode_strict<ShootJson>(source) catch e { fail invalid("{e}") }
  vocabulary = Vocabulary {
    territories: catalog_of("territory", parsed.territories, parsed.territory_groups),
    media: catalog_of("medium", parsed.media, parsed.media_groups),
    licensees: Set.of(parsed.licensees),
  }

  var shoot = Shoot(vocabulary.contributors(parsed))
  for at, entry in parsed.agreements {
    invariant vocabulary.agreements_match(shoot.agreements, parsed.agreements[..at])

    place = "agreement \"{entry.title}\""
    agreement = vocabulary.agreement(entry) catch e { fail invalid("{place}: {e.message}") }
    shoot.add_agreement(agreement) catch e {
      fail invalid("{place}: contributor \"{e.name}\" hasn't been declared")
    }
  }

  ShootDocument { shoot, vocabulary }
}

pub fn ShootDocument.read_request(self, source: [u8]) -> Request fails InvalidDocument {
  claim if succeeds {
    @vocabulary.request_matches(result, json.decode_strict<RequestJson>(source))
  }

  parsed = json.decode_strict<RequestJson>(source) catch e { fail invalid("{e}") }
  if parsed.wanted.any(entry => entry.through is :perpetual) {
    fail invalid("a request can't be perpetual, since it's priced by the month")
  }

  Request {
    licensee: @vocabulary.licensee(parsed.licensee),
    rights: @vocabulary.rights(parsed.wanted),
  }
}

fn catalog_of(kind: Str, names: [Text], groups: Map<Text, Names>) -> Catalog {
  claim if succeeds { catalog_matches(result, names, groups) }

  {
    var declared = Catalog(names)
    for name, members in groups {
      invariant every other: Text {
        declared.declares(other)
          == (names.has(other) or (groups.has(other) and not _rest.has(other)))
      }

      invariant every plain in names { is_plain(declared, plain) }
      invariant every group, listed in groups {
        _rest.has(group) or is_group(declared, group, listed)
      }

      declared.add_group(name, members)
    }

    declared
  } catch e {
    fail invalid("{kind} {e}")
  }
}

fn Vocabulary.contributors(self, parsed: ShootJson) -> Contributors {
  claim if succeeds { @contributors_match(result, parsed) }

  var tables = Map<Text, RateTable>()
  for name, rows in parsed.rate_tables {
    invariant every done, rates in tables { @is_table(rates, done, parsed) }

    tables[name] = @rate_table(rows) catch e { fail invalid("rate table \"{name}\": {e.message}") }
  }

  var contributors = Map<Person, Contributor>()
  for name, entry in parsed.contributors {
    invariant every done, listed in parsed.contributors {
      _rest.has(done)
        or (contributors.get(Person(done)) is some(contributor)
          and contributor.role == listed.role
          and @is_table(contributor.rates, listed.rate_table, parsed))
    }

    rates = tables.get(entry.rate_table)
      else fail invalid("rate table \"{entry.rate_table}\" hasn't been declared")
    contributors[Person(name)] = Contributor { role: entry.role, rates }
  }

  contributors
}

fn Vocabulary.rate_table(self, rows: [RateJson]) -> RateTable {
  claim if succeeds { @table_matches(result, rows) }

  var rates = Map<Market, Rate>()
  for at, row in rows {
    invariant @table_matches(rates, rows[..at])

    spec before = rates
    markets = @markets(row.territories, row.media)
    for done, market in markets {
      invariant every other: Market {
        rates.get(other) == if markets[..done].has(other) { row.monthly } else { before.get(other) }
      }

      invariant every other: Market {
        if before.has(other) { rates.get(other) == before.get(other) }
      }

      if rates.get(market) is some(earlier) and earlier != row.monthly {
        fail invalid("{market} has two rates, {earlier} and {row.monthly}")
      }

      rates[market] = row.monthly
    }
  }

  rates
}

fn Vocabulary.agreement(self, entry: AgreementJson) -> Agreement {
  claim if succeeds { @agreement_matches(result, entry) }

  Agreement {
    title: entry.title,
    contributor: Person(entry.contributor),
    licensee: @licensee(entry.licensee),
    rights: @rights(entry.granted),
    is_exclusive: entry.exclusive,
    same_rate_as: entry.same_rate_as.map(name => Person(name)),
  }
}

fn Vocabulary.licensee(self, name: Str) -> Licensee {
  if not @licensees.has(name) { fail invalid("licensee \"{name}\" hasn't been declared") }
  Licensee(name)
}

fn Vocabulary.rights(self, entries: [UseJson]) -> Rights {
  claim if succeeds { @rights_match(result, entries) }

  var all = Rights()
  for at, entry in entries {
    invariant @rights_match(all, entries[..at])

    span = entry.span()
    all.add_to_each(@markets(entry.territories, entry.media), span)
  }

  all
}

fn UseJson.span(self) -> Span {
  claim if succeeds {
    every month: Month { result.has(month) == @runs_in(month) }
  }

  through = if @through is :month(last) { last } else { months.last_month }
  if through < @from {
    fail invalid("a use ends in {through}, before it starts in {@from}")
  }

  Span { from: @from, through }
}

// Pairs each of the territories with each of the media.
fn Vocabulary.markets(self, territory_names: [Text], media_names: [Text]) -> List<Market> {
  claim succeeds == @declares(territory_names, media_names)
  claim if succeeds {
    every market: Market {
      result.has(market) == @includes(territory_names, media_names, market)
    }
  }

  territories = @territories.expand(territory_names) catch e { fail invalid("territory {e}") }
  media = @media.expand(media_names) catch e { fail invalid("medium {e}") }
  territories.flat_map(territory => {
    media.map(medium => Market { territory: Territory(territory), medium: Medium(medium) })
  })
}
