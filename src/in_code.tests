// Builds shoots in code, or goes on in code from a file, through the calls that another program
// has.
import photo_license
import photo_license/agreements { Agreement, Conflict, Licensee, Person, Request }
import photo_license/documents
import photo_license/offers { Package }
import photo_license/reports
import photo_license/rights { Rights }
import photo_license/shoots { Contributor, EmptyExclusive, Rate, RateRow, Shoot, TwoRates }
import photo_license/vocabularies { Declarations, Group, NameError, Use, Vocabulary }
import ./example {
  answer_files, edited, example_shoot, example_web_year, example_world_cover, extension_report,
  kiru, mode,
}
import ./samples { ada, answer, bea, ines, sam, span, top_ups }

fn one_month(shoot: Shoot, territories: [Text], medium: Str, month: Str) -> Rights {
  shoot.vocabulary.rights([Use { territories, media: [medium], months: span(month, month) }])
}

fn cover_in(shoot: Shoot, territories: [Text], month: Str) -> Request {
  Request { licensee: mode, rights: one_month(shoot, territories, "cover", month) }
}

fn add_european_covers(edit shoot: Shoot, licensee: Str, territory: Str, medium: Str) {
  shoot.add_agreement(Agreement {
    title: "European covers",
    contributor: ines,
    licensee: Licensee(licensee),
    rights: one_month(shoot, [territory], medium, "2027-06"),
    is_exclusive: true,
  })
}

fn conflicts_of(shoot: Shoot, request: Request) -> List<Conflict> {
  _ = photo_license.quote(shoot, request) catch :exclusive(conflicts) { return conflicts }
  []
}

test "an exclusive right in a group bars its members, for just its months" {
  var shoot = documents.read_shoot(example_shoot)
  add_european_covers(edit shoot, "Kiru", "Europe", "cover")

  june = cover_in(shoot, ["France"], "2027-06")
  expect conflicts_of(shoot, june)
    == [Conflict { title: "European covers", contributor: ines, holder: kiru, rights: june.rights }]

  july = photo_license.quote(shoot, cover_in(shoot, ["France"], "2027-07"))
  expect top_ups(july) == [1500, 900, 900, 0]
  expect july.total == 3300
}

test "a misspelled agreement is refused for that name" {
  var shoot = documents.read_shoot(example_shoot)
  expect add_european_covers(edit shoot, "Kiru", "france", "cover") fails NameError.unknown(
    :territory,
    "france",
  )
  expect add_european_covers(edit shoot, "Kiru", "Europe", "covers") fails NameError.unknown(
    :medium,
    "covers",
  )
  expect add_european_covers(edit shoot, "Kiru Japan", "Europe", "cover") fails NameError.unknown(
    :licensee,
    "Kiru Japan",
  )
  expect shoot.agreements.size == 5 and shoot == documents.read_shoot(example_shoot)
}

test "an exclusive agreement with no uses is refused for any licensee, and its promise is too" {
  var shoot = documents.read_shoot(example_shoot)
  unfinished = Agreement {
    title: "Styling",
    contributor: sam,
    licensee: each(mode, kiru),
    rights: shoot.vocabulary.rights([]),
    is_exclusive: true,
    same_rate_as: [ines],
  }

  expect shoot.add_agreement(unfinished) fails EmptyExclusive { title: "Styling" }
  expect shoot == documents.read_shoot(example_shoot)

  june = Request { licensee: mode, rights: one_month(shoot, ["UK"], "online", "2027-06") }
  expect photo_license.quote(shoot, june).total == 110
}

test "what's granted in a group isn't paid for again" {
  var shoot = documents.read_shoot(example_shoot)
  granted = one_month(shoot, ["Europe"], "print", "2027-06")
  shoot.add_agreement(Agreement {
    title: "June",
    contributor: ines,
    licensee: mode,
    rights: granted,
  })

  priced = photo_license.quote(shoot, cover_in(shoot, ["France"], "2027-06"))
  expect priced.total == 1800 and priced.still_to_sign() == [ada, bea]
}

test "a request for a group has a row for each member, and none for the group" {
  shoot = documents.read_shoot(example_shoot)
  priced = photo_license.quote(shoot, cover_in(shoot, ["Europe"], "2027-06"))
  expect top_ups(priced) == [3000, 1800, 1800, 0]
  expect priced.total == 6600
  for _, top_up in priced.top_ups {
    rows = top_up.held.by_market.keys() + top_up.needed.keys()
    expect rows.map(market => "{market}") == ["cover in UK", "cover in France"]
  }
}

test "a misspelled request is refused for that name, and not for an exclusive right" {
  shoot = documents.read_shoot(example_shoot)
  expect conflicts_of(shoot, cover_in(shoot, ["Japan"], "2027-08")).size == 1
  expect cover_in(shoot, ["Japan", "Frence"], "2027-08") fails NameError.unknown(
    :territory,
    "Frence",
  )
}

fn row(territory: Str, medium: Str, monthly: Rate) -> RateRow {
  RateRow { territories: [territory], media: [medium], monthly }
}

fn use_of(territory: Str, medium: Str, from: Str, through: Str) -> Use {
  Use { territories: [territory], media: [medium], months: span(from, through) }
}

const uk_only = Declarations { territories: ["UK"], media: ["online"], licensees: ["Mode Monthly"] }

fn solo_shoot(declared: Declarations, rows: [RateRow]) -> Shoot {
  vocabulary = Vocabulary(declared)
  photographer = Contributor { role: "photographer", rates: shoots.rate_table(vocabulary, rows) }
  Shoot(vocabulary, Map.of_pairs([(ines, photographer)]))
}

test "a shoot that's built in code is quoted" {
  shoot = solo_shoot(uk_only, [row("UK", "online", 45)])
  year = shoot.vocabulary.rights([use_of("UK", "online", "2027-03", "2028-02")])
  expect photo_license.quote(shoot, Request { licensee: mode, rights: year }).total == 540
}

test "a shoot that's built in code is refused for what a file would be" {
  online = row("UK", "online", 45)
  expect solo_shoot(uk_only, [online, row("Uk", "online", 45)]) fails NameError.unknown(
    :territory,
    "Uk",
  )
  expect solo_shoot(uk_only, [online, row("UK", "online", 50)]) fails TwoRates { .. }

  twice = Declarations { ..uk_only, territories: ["UK", "UK"] }
  expect solo_shoot(twice, [online]) fails NameError.repeated(:territory, "UK")

  var grouped = uk_only
  grouped.territory_groups.push(Group { name: "Europe", members: ["UK", "France"] })
  expect solo_shoot(grouped, [online]) fails NameError.unknown(:territory, "France")
}

fn example_contributors(vocabulary: Vocabulary) -> Map<Person, Contributor> {
  photography = [
    row("World", "inside pages", 600),
    row("World", "cover", 1500),
    row("World", "online", 45),
  ]
  lead = [row("World", "inside pages", 300), row("World", "cover", 900), row("World", "online", 20)]
  second = [row("World", "print", 250), row("World", "online", 27.50)]
  styling = [row("World", "print", 120), row("Europe", "online", 10)]
  Map.of_pairs([
    (ines, Contributor { role: "photographer", rates: shoots.rate_table(vocabulary, photography) }),
    (ada, Contributor { role: "model", rates: shoots.rate_table(vocabulary, lead) }),
    (bea, Contributor { role: "model", rates: shoots.rate_table(vocabulary, second) }),
    (sam, Contributor { role: "stylist", rates: shoots.rate_table(vocabulary, styling) }),
  ])
}

fn grant_to_mode(
  vocabulary: Vocabulary,
  title: Str,
  contributor: Person,
  granted: [Use],
) -> Agreement {
  Agreement { title, contributor, licensee: mode, rights: vocabulary.rights(granted) }
}

fn example_agreements(vocabulary: Vocabulary) -> List<Agreement> {
  issue = use_of("UK", "inside pages", "2027-03", "2027-03")
  online = use_of("UK", "online", "2027-03", "2027-05")
  buyout = use_of("Europe", "print", "2027-03", "9999-12")
  japan = use_of("Japan", "print", "2027-04", "2027-09")
  syndication = grant_to_mode(vocabulary, "Japanese syndication", ines, [japan])
  [
    grant_to_mode(vocabulary, "Commission", ines, [issue, online]),
    Agreement { ..grant_to_mode(vocabulary, "Ada's release", ada, [issue]), same_rate_as: [bea] },
    Agreement { ..grant_to_mode(vocabulary, "Bea's release", bea, [issue]), same_rate_as: [ada] },
    grant_to_mode(vocabulary, "Styling buyout", sam, [buyout]),
    Agreement { ..syndication, licensee: kiru, is_exclusive: true },
  ]
}

test "the whole example, built with no JSON, gives the same report" {
  var declared = Declarations {
    territories: ["UK", "France", "Japan"],
    territory_groups: [
      Group { name: "Europe", members: ["UK", "France"] },
      Group { name: "World", members: ["Europe", "Japan"] },
    ],
    media: ["inside pages", "cover", "online"],
    media_groups: [Group { name: "print", members: ["inside pages", "cover"] }],
    licensees: ["Mode Monthly", "Kiru"],
  }

  // The file that it's compared with always has its inner groups first.
  var source = Text(example_shoot)
  has_outer_groups_first = each(false, true)
  if has_outer_groups_first {
    declared.territory_groups.reverse()
    declared.media_groups.insert(0, Group { name: "all", members: ["online", "print"] })
    source = edited(source, `"cover"]},`, `"cover"], "all": ["online", "print"]},`)
  }

  vocabulary = Vocabulary(declared)
  var shoot = Shoot(vocabulary, example_contributors(vocabulary))
  for agreement in example_agreements(vocabulary) { shoot.add_agreement(agreement) }
  shoot.add_package("Web year", Package {
    territories: ["Europe"],
    media: ["online"],
    months: 12,
    fees: Map.of_pairs([(ines, 800), (ada, 400), (bea, 500), (sam, 300)]),
  })

  expect shoot == documents.read_shoot(source)
  for request in [example_world_cover, example_web_year] {
    expect answer(shoot, documents.read_request(shoot, request))
      == answer_files(example_shoot, request)
  }

  wanted = vocabulary.rights([
    use_of("UK", "print", "2027-03", "2027-03"),
    use_of("France", "inside pages", "2027-05", "2027-05"),
    use_of("UK", "online", "2027-03", "2028-02"),
  ])
  priced = photo_license.quote(shoot, Request { licensee: mode, rights: wanted })
  expect reports.describe_quote(shoot, priced) == extension_report
}
