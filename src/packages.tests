// Orders the example shoot's "Web year", through the calls that another program has.
import photo_license
import photo_license/agreements { Licensee, Request }
import photo_license/documents
import photo_license/offers { MonthCount, Package }
import photo_license/orders { Order }
import photo_license/reports
import photo_license/rights { Rights }
import photo_license/shoots { Shoot }
import photo_license/vocabularies { Use }
import ./samples { example_shoot, month, span }

const mode = Licensee("Mode Monthly")
const web_scope = `"territories": ["Europe"], "media": ["online"], "months": 12`

fn example() -> Shoot { documents.read_shoot(example_shoot) }

fn changed(original: Str, replacement: Str) -> Shoot {
  expect example_shoot.count(original) == 1
  documents.read_shoot(example_shoot.replace(original, replacement))
}

fn order(name: Str, from: Str) -> Order { Order { name, from: month(from) } }

fn ordering(take orders: List<Order>) -> Request {
  Request { licensee: mode, rights: Rights(), orders }
}

fn web_years(starts: [Text]) -> Request { ordering(starts.map(from => order("Web year", from))) }

fn answer(shoot: Shoot, request: Request) -> Text {
  reports.describe_quote(shoot, photo_license.quote(shoot, request)) catch refusal {
    reports.describe_refusal(refusal)
  }
}

fn without_fees(territory: Str, medium: Str, months: MonthCount) -> Package {
  Package { territories: [territory], media: [medium], months, fees: Map() }
}

test "a bad order is refused in the same words, in a file and in code" {
  (name, from, complaint) = each(
    ("Web Year", "2028-03", `package "Web Year" hasn't been declared`),
    ("Web year", "9999-02", `package "Web year" from 9999-02 runs past 9999-12`),
    (
      "Web year",
      "2028-02",
      `package "Web year" from 2028-02 shares a use with package "Web year" from 2027-03`,
    ),
  )
  request = ordering([order("Web year", "2027-03"), order(name, from)])
  expect answer(example(), request) == "Refused: {complaint}.\n"

  source = """
    \{"licensee": "Mode Monthly", "uses": [],
     "packages": [\{"name": "Web year", "from": "2027-03"}, \{"name": "{name}", "from": "{from}"}]}
    """
  expect (answer(example(), documents.read_request(example(), source)) catch e { e.message })
    == complaint
}

test "an overlap names both orders, even if the use is held" {
  var shoot = example()
  shoot.add_package("Issue", without_fees("UK", "inside pages", 1))
  shoot.add_package("Print", without_fees("Europe", "print", 2))
  listed: List<Order> = [
    order("Web year", "2027-03"),
    order("Issue", "2027-03"),
    order("Print", "2027-02"),
  ]
  expect answer(shoot, ordering(listed)).trim()
    == `Refused: package "Print" from 2027-02 shares a use with package "Issue" from 2027-03.`
}

test "a package that's longer than the calendar can be declared, but not ordered" {
  var shoot = example()
  shoot.add_package("Forever", without_fees("UK", "online", each(120_001, Int.max_value())))
  request = ordering([order("Forever", each("0000-01", "9999-12"))])
  expect photo_license.quote(shoot, request) fails :bad_order(:too_late(_))
}

test "an undeclared package comes ahead of a bad order" {
  request = ordering([order("Web year", "9999-02"), order("Web Year", "2027-03")])
  expect photo_license.quote(example(), request) fails :bad_name(:unknown(:package, "Web Year"))
}

test "ordered uses are refused like any others, even where there's a fee" {
  worldwide = web_scope.replace("Europe", "World")
  expect answer(changed(web_scope, worldwide), web_years(["2027-08"]))
    == "Refused: Sam has no rate for online in Japan.\n"

  with_covers = changed(web_scope, worldwide.replace(`"online"`, `"online", "cover"`))
  expect answer(with_covers, web_years(["2027-08"])) == """
    Refused: Kiru has an exclusive right from Ines, under "Japanese syndication".
      barred  Japan  cover  2027-08 to 2027-09

    """
}

test "rows follow the uses and then the orders, and have each use once" {
  var shoot = example()
  shoot.add_package("Covers", without_fees("Europe", "cover", 2))
  shoot.add_package("Issue", without_fees("Japan", "inside pages", 1))
  var request = ordering([order("Issue", "2028-01"), order("Covers", "2028-01")])
  request.rights = shoot.vocabulary.rights([
    Use { territories: ["France"], media: ["cover"], months: span("2028-02", "2028-03") },
  ])
  expect answer(shoot, request).starts_with("""
    Ines (photographer): top-up 8,100.00
      needed  France  cover         2028-01 to 2028-03  3 x 1,500.00  4,500.00
      needed  Japan   inside pages  2028-01               1 x 600.00    600.00
      needed  UK      cover         2028-01 to 2028-02  2 x 1,500.00  3,000.00

    """)
}
