// Goes on in code from the example shoot, through the calls that another program has.
import photo_license
import photo_license/agreements { Agreement, Conflict, Licensee, Request }
import photo_license/documents
import photo_license/rights { Rights }
import photo_license/shoots { Shoot }
import photo_license/vocabularies { NameError, Use }
import ./samples { ada, bea, example_shoot, ines, span }

const mode = Licensee("Mode Monthly")
const kiru = Licensee("Kiru")

fn one_month(shoot: Shoot, territories: [Text], medium: Str, month: Str) -> Rights {
  shoot.vocabulary.rights([Use { territories, media: [medium], months: span(month, month) }])
}

fn cover_in(shoot: Shoot, territories: [Text], month: Str) -> Request {
  Request { licensee: mode, rights: one_month(shoot, territories, "cover", month) }
}

fn add_european_covers(edit shoot: Shoot, licensee: Str, territory: Str, medium: Str) {
  shoot.add_agreement(Agreement {
    title: "European covers",
    contributor: ines,
    licensee: Licensee(licensee),
    rights: one_month(shoot, [territory], medium, "2027-06"),
    is_exclusive: true,
  })
}

fn conflicts_of(shoot: Shoot, request: Request) -> List<Conflict> {
  _ = photo_license.quote(shoot, request) catch :exclusive(conflicts) { return conflicts }
  []
}

test "an exclusive right in a group bars its members, for just its months" {
  var shoot = documents.read_shoot(example_shoot)
  add_european_covers(edit shoot, "Kiru", "Europe", "cover")

  june = cover_in(shoot, ["France"], "2027-06")
  expect conflicts_of(shoot, june)
    == [Conflict { title: "European covers", contributor: ines, holder: kiru, rights: june.rights }]

  july = photo_license.quote(shoot, cover_in(shoot, ["France"], "2027-07"))
  expect july.top_ups.values().map(top_up => top_up.amount) == [1500, 900, 900, 0]
  expect july.total == 3300
}

test "a misspelled agreement is refused for that name" {
  var shoot = documents.read_shoot(example_shoot)
  expect add_european_covers(edit shoot, "Kiru", "france", "cover") fails NameError.unknown(
    :territory,
    "france",
  )
  expect add_european_covers(edit shoot, "Kiru", "Europe", "covers") fails NameError.unknown(
    :medium,
    "covers",
  )
  expect add_european_covers(edit shoot, "Kiru Japan", "Europe", "cover") fails NameError.unknown(
    :licensee,
    "Kiru Japan",
  )
  expect shoot.agreements.size == 5 and shoot == documents.read_shoot(example_shoot)
}

test "what's granted in a group isn't paid for again" {
  var shoot = documents.read_shoot(example_shoot)
  granted = one_month(shoot, ["Europe"], "print", "2027-06")
  shoot.add_agreement(Agreement {
    title: "June",
    contributor: ines,
    licensee: mode,
    rights: granted,
  })

  priced = photo_license.quote(shoot, cover_in(shoot, ["France"], "2027-06"))
  expect priced.total == 1800 and priced.still_to_sign() == [ada, bea]
}

test "a request for a group has a row for each member, and none for the group" {
  shoot = documents.read_shoot(example_shoot)
  priced = photo_license.quote(shoot, cover_in(shoot, ["Europe"], "2027-06"))
  expect priced.top_ups.values().map(top_up => top_up.amount) == [3000, 1800, 1800, 0]
  expect priced.total == 6600
  for _, top_up in priced.top_ups {
    rows = top_up.held.by_market.keys() + top_up.needed.keys()
    expect rows.map(market => "{market}") == ["cover in UK", "cover in France"]
  }
}

test "a misspelled request is refused for that name, and not for an exclusive right" {
  shoot = documents.read_shoot(example_shoot)
  expect conflicts_of(shoot, cover_in(shoot, ["Japan"], "2027-08")).size == 1
  expect cover_in(shoot, ["Japan", "Frence"], "2027-08") fails NameError.unknown(
    :territory,
    "Frence",
  )
}
