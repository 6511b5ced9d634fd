// Uses the library without JSON: quotes a year online, records the new agreement and asks again.
import photo_license
import photo_license/agreements { Agreement, Licensee, Person, Request }
import photo_license/months { Month, Span }
import photo_license/reports
import photo_license/rights { Market, Medium, Rights, Territory }
import photo_license/shoots { Contributor, Rate, Shoot }
import photo_license/vocabularies { Declarations, Vocabulary }

fn month(text: Str) -> Month { Month.read(text) else panic("the demo's months are valid") }

fn extend_license() {
  vocabulary =
    Vocabulary(Declarations { territories: ["UK"], media: ["online"], licensees: ["Mode Monthly"] })

  licensee = Licensee("Mode Monthly")
  online = Market { territory: Territory("UK"), medium: Medium("online") }
  photographer = Contributor { role: "photographer", rates: Map.of_pairs([(online, Rate(45))]) }
  var shoot = Shoot(vocabulary, Map.of_pairs([(Person("Ines"), photographer)]))

  var request = Request { licensee, rights: Rights() }
  request.rights.add(online, Span { from: month("2027-03"), through: month("2028-02") })
  quote = photo_license.quote(shoot, request)
  Console.print(reports.describe_quote(shoot, quote))

  for contributor, top_up in quote.top_ups {
    shoot.add_agreement(Agreement {
      title: "A year online",
      contributor,
      licensee,
      rights: top_up.needed_rights(),
    })
  }

  Console.print(reports.describe_quote(shoot, photo_license.quote(shoot, request)))
}

fn main() -> u8 {
  extend_license() catch photo_license.Refusal(refusal) {
    Console.print(reports.describe_refusal(refusal))
    return 1
  }

  0
}
