// Uses the library without JSON: quotes a year online, records the new agreement and asks again.
// Then it orders a package that has that year in it.
import photo_license
import photo_license/agreements { Agreement, Licensee, Person, Request }
import photo_license/months { Month, Span }
import photo_license/offers { Package }
import photo_license/orders { Order }
import photo_license/reports
import photo_license/shoots { Contributor, RateRow, Shoot }
import photo_license/vocabularies { Declarations, Group, Use, Vocabulary }

fn month(text: Str) -> Month { Month.read(text) else panic("the demo's months are valid") }

fn new_shoot() -> Shoot {
  vocabulary = Vocabulary(Declarations {
    territories: ["UK", "France"],
    territory_groups: [Group { name: "Europe", members: ["UK", "France"] }],
    media: ["online"],
    licensees: ["Mode Monthly"],
  })

  rows = [RateRow { territories: ["Europe"], media: ["online"], monthly: 45 }]
  photographer = Contributor { role: "photographer", rates: shoots.rate_table(vocabulary, rows) }
  Shoot(vocabulary, Map.of_pairs([(Person("Ines"), photographer)]))
}

fn extend_license() {
  var shoot = new_shoot()
  licensee = Licensee("Mode Monthly")
  year = Span { from: month("2027-03"), through: month("2028-02") }
  wanted = [Use { territories: ["UK"], media: ["online"], months: year }]
  request = Request { licensee, rights: shoot.vocabulary.rights(wanted) }
  quote = photo_license.quote(shoot, request)
  Console.print(reports.describe_quote(shoot, quote))

  for contributor, top_up in quote.top_ups {
    shoot.add_agreement(Agreement {
      title: "A year online",
      contributor,
      licensee,
      rights: top_up.needed_rights(),
    })
  }

  Console.print(reports.describe_quote(shoot, photo_license.quote(shoot, request)))

  shoot.add_package("Web year", Package {
    territories: ["Europe"],
    media: ["online"],
    months: 12,
    fees: Map.of_pairs([(Person("Ines"), 800)]),
  })

  wider = Request { ..request, orders: [Order { name: "Web year", from: year.from }] }
  Console.print(reports.describe_quote(shoot, photo_license.quote(shoot, wider)))
}

fn main() -> u8 {
  extend_license() catch e {
    Console.print(match e {
      photo_license.Refusal(refusal) => reports.describe_refusal(refusal)
      vocabularies.NameError(error) => "{error}"
      shoots.TwoRates(error) => "{error}"
      shoots.UnknownContributor(error) => "{error}"
      shoots.EmptyExclusive(error) => "{error}"
    })

    return 1
  }

  0
}
