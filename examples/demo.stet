// Uses the library without JSON: quotes a year online, records the new agreement and asks again.
import /src/agreements { Agreement, Licensee, Person, Request }
import /src/months { Month, Span }
import /src/quotes
import /src/reports
import /src/rights { Market, Medium, Rights, Territory }
import /src/shoots { Contributor, Rate, Shoot }

fn month(text: Str) -> Month { Month.read(text) else panic("the demo's months are valid") }

fn extend_license() {
  licensee = Licensee("Mode Monthly")
  online = Market { territory: Territory("UK"), medium: Medium("online") }
  photographer = Contributor { role: "photographer", rates: Map.of_pairs([(online, Rate(45))]) }
  var shoot = Shoot(Map.of_pairs([(Person("Ines"), photographer)]))

  var request = Request { licensee, rights: Rights() }
  request.rights.add(online, Span { from: month("2027-03"), through: month("2028-02") })
  quote = quotes.quote(shoot, request)
  Console.print(reports.describe_quote(shoot, quote))

  for contributor, top_up in quote.top_ups {
    shoot.add_agreement(Agreement {
      title: "A year online",
      contributor,
      licensee,
      rights: top_up.needed_rights(),
    })
  }

  Console.print(reports.describe_quote(shoot, quotes.quote(shoot, request)))
}

fn main() -> u8 {
  extend_license() catch quotes.Refusal(refusal) {
    Console.print(reports.describe_refusal(refusal))
    return 1
  }

  0
}
