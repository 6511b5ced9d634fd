// Orders the example shoot's "Web year", through the calls that another program has.
import photo_license { quote }
import photo_license/agreements { Request }
import photo_license/documents
import photo_license/offers { MonthCount, Package }
import photo_license/orders { Order }
import photo_license/reports
import photo_license/rights
import photo_license/shoots { Shoot }
import photo_license/vocabularies { Use }
import ./example {
  asking, edited, edited_shoot, example_extension, example_shoot, mode, order, ordering,
  quote_files, use_json, web_year_report, web_years, with_grant,
}
import ./samples { ada, answer, ines, sam, sign_all, span, top_ups }

const web_scope = `"territories": ["Europe"], "media": ["online"], "months": 12`

fn usual_shoot() -> Shoot { documents.read_shoot(example_shoot) }

fn without_fees(territory: Str, medium: Str, months: MonthCount) -> Package {
  Package { territories: [territory], media: [medium], months, fees: Map() }
}

test "a bad order is refused in the same words, in a file and in code" {
  (name, from, complaint) = each(
    ("Web Year", "2028-03", `package "Web Year" hasn't been declared`),
    ("Web year", "9999-02", `package "Web year" from 9999-02 runs past 9999-12`),
    (
      "Web year",
      "2028-02",
      `package "Web year" from 2028-02 shares a use with package "Web year" from 2027-03`,
    ),
  )
  request = ordering([order("Web year", "2027-03"), order(name, from)])
  expect answer(usual_shoot(), request) == "Refused: {complaint}.\n"

  source = """
    \{"licensee": "Mode Monthly", "uses": [],
     "packages": [\{"name": "Web year", "from": "2027-03"}, \{"name": "{name}", "from": "{from}"}]}
    """
  expect (answer(usual_shoot(), documents.read_request(usual_shoot(), source)) catch e {
    e.message
  }) == complaint
}

test "an overlap names both orders, even if the use is held" {
  var shoot = usual_shoot()
  shoot.add_package("Issue", without_fees("UK", "inside pages", 1))
  shoot.add_package("Print", without_fees("Europe", "print", 2))
  listed: List<Order> = [
    order("Web year", "2027-03"),
    order("Issue", "2027-03"),
    order("Print", "2027-02"),
  ]
  expect answer(shoot, ordering(listed)).trim()
    == `Refused: package "Print" from 2027-02 shares a use with package "Issue" from 2027-03.`
}

test "a package that's longer than the calendar can be declared, but not ordered" {
  var shoot = usual_shoot()
  shoot.add_package("Forever", without_fees("UK", "online", each(120_001, Int.max_value())))
  request = ordering([order("Forever", each("0000-01", "9999-12"))])
  expect quote(shoot, request) fails :bad_order(:too_late(_))
}

test "an undeclared package comes ahead of a bad order" {
  request = ordering([order("Web year", "9999-02"), order("Web Year", "2027-03")])
  expect quote(usual_shoot(), request) fails :bad_name(:unknown(:package, "Web Year"))
}

test "ordered uses are refused like any others, even where there's a fee" {
  worldwide = web_scope.replace("Europe", "World")
  expect answer(edited_shoot(web_scope, worldwide), web_years(["2027-08"]))
    == "Refused: Sam has no rate for online in Japan.\n"

  with_covers = edited_shoot(web_scope, worldwide.replace(`"online"`, `"online", "cover"`))
  expect answer(with_covers, web_years(["2027-08"])) == """
    Refused: Kiru has an exclusive right from Ines, under "Japanese syndication".
      barred  Japan  cover  2027-08 to 2027-09

    """
}

test "rows follow the uses and then the orders, and have each use once" {
  var shoot = usual_shoot()
  shoot.add_package("Covers", without_fees("Europe", "cover", 2))
  shoot.add_package("Issue", without_fees("Japan", "inside pages", 1))
  var request = ordering([order("Issue", "2028-01"), order("Covers", "2028-01")])
  request.rights = shoot.vocabulary.rights([
    Use { territories: ["France"], media: ["cover"], months: span("2028-02", "2028-03") },
  ])
  expect answer(shoot, request).starts_with("""
    Ines (photographer): top-up 8,100.00
      needed  France  cover         2028-01 to 2028-03  3 x 1,500.00  4,500.00
      needed  Japan   inside pages  2028-01               1 x 600.00    600.00
      needed  UK      cover         2028-01 to 2028-02  2 x 1,500.00  3,000.00

    """)
}

fn year_by_the_month(shoot: Shoot) -> Request {
  year = Use { territories: ["Europe"], media: ["online"], months: span("2027-03", "2028-02") }
  Request { licensee: mode, rights: shoot.vocabulary.rights([year]) }
}

test "each contributor gets a share of their fee, or the monthly price if that's no more" {
  shoot = edited_shoot(web_scope, web_scope.replace(`"Europe"`, each(`"Europe"`, `"Europe", "UK"`)))
  expect answer(shoot, web_years(["2027-03"])) == web_year_report
  expect quote(shoot, year_by_the_month(shoot)).total == 2505
}

test "a share is rounded down to a cent" {
  report = answer(usual_shoot(), web_years(["2027-05"]))
  expect report.contains(": 23/24 of 800.00 = 766.66\n") and report.contains("Total: 2,006.66\n")
}

test "a share counts cheap and costly uses alike" {
  shoot = edited_shoot(
    `"packages": {`,
    """
      "packages": \{"Launch": \{"territories": ["UK"], "media": ["cover", "online"], "months": 1,
                              "fees": \{"photography": 1400}},
      """,
  )
  june = quote(shoot, ordering([order("Launch", "2027-06")]))
  expect top_ups(june) == [1400, 927.50, 927.50, 10]

  // Ines has granted May online, whose rate is 45.00 to the cover's 1,500.00.
  may = ordering([order("Launch", "2027-05")])
  expect answer(shoot, may).lines()[2] == "  needed  Launch, 2027-05: 1/2 of 1,400.00 = 700.00"
  expect quote(shoot, may).total == 2565
}

test "a package's discount can be renewed a month at a time" {
  var source = Text(example_shoot)
  for person in ["Ines", "Ada", "Bea", "Sam"] {
    source = with_grant(source, person, use_json("Europe", "online", "2027-03", "2028-02"))
  }

  expect quote_files(source, asking("Europe", "online", "2028-03")).total == 220

  renewed = quote(documents.read_shoot(source), web_years(["2027-04"]))
  expect top_ups(renewed) == [66.66, 41.66, 41.66, 20] and renewed.total == 169.98
  for person, top_up in renewed.top_ups {
    parts = top_up.shares.map(share => "{share.needed_uses}/{share.all_uses}").join(", ")
    expect parts == if person == sam { "" } else { "2/24" }
  }
}

test "a tie is paid by the month, and a free share still needs permission" {
  tied = quote(edited_shoot(`"styling": 300`, `"styling": 240`), web_years(["2027-05"]))
  expect tied.top_ups[sam].needed.size == 2 and tied.top_ups[sam].shares.is_empty()
  expect answer(edited_shoot(`"styling": 300`, `"styling": 0`), web_years(["2027-05"]))
    .ends_with("""
      Sam (stylist): top-up 0.00
        needed  Web year, 2027-05 to 2028-04: 24/24 of 0.00 = 0.00

      Total: 1,766.66
      Permission is still needed from: Ines, Ada, Bea, Sam

      """)
}

test "a promise never fills a missing fee, and leads to the monthly price" {
  source = example_shoot.replace(`"second model": 500, `, "")
  expect top_ups(quote(documents.read_shoot(source), web_years(["2027-03"])))
    == [700, 660, 660, 240]

  one_way = documents.read_shoot(source.replace(`["Bea"]`, "[]"))
  expect top_ups(quote(one_way, web_years(["2027-03"]))) == [700, 400, 660, 240]
}

test "a promise of a cheaper colleague's rate can cancel a fee" {
  cheaper = edited(example_shoot, "27.50", "5")
  without_fee = edited(cheaper, `"second model": 500, `, "")
  shoot = documents.read_shoot(edited(without_fee, `"same_rate_as": ["Ada"],`, ""))
  priced = quote(shoot, web_years(["2027-03"]))
  expect top_ups(priced) == [700, 480, 120, 240]
  expect priced.top_ups[ada].shares.is_empty()
  expect priced.top_ups[ada].needed.map((_, charge) => charge.rate.source) == [ada, ada]
}

test "a use that's also ordered is priced once, and isn't bought again after signing" {
  var shoot = usual_shoot()
  var request = documents.read_request(shoot, example_extension)
  request.orders.push(order("Web year", "2027-03"))
  bought = quote(shoot, request)
  expect top_ups(quote(shoot, request)) == [2800, 1700, 1700, 240] and bought.total == 6440

  sign_all(edit shoot, mode, bought)

  again = answer(shoot, request)
  expect again.ends_with("Total: 0.00\nNo further permission is needed.\n")
  expect again.count("\n  held ") == 4 * 5 and not again.contains("\n  needed ")
}

test "each order has its own share, but their monthly rows are joined" {
  request = web_years(["2027-03", "2028-03"])
  expect top_ups(quote(usual_shoot(), request)) == [1500, 1000, 1000, 480]

  lines = answer(usual_shoot(), request).lines()
  expect lines[2] == "  needed  Web year, 2027-03 to 2028-02: 21/24 of 800.00 = 700.00"
  expect lines[3] == "  needed  Web year, 2028-03 to 2029-02: 24/24 of 800.00 = 800.00"
  expect lines.count(line => line.ends_with("2027-03 to 2029-02  24 x 10.00  240.00")) == 2
}

test "an order can end in the calendar's last month" {
  expect quote(usual_shoot(), web_years(["9999-01"])).total == 2040
}

test "only the final price can be too large" {
  shoot = documents.read_shoot(
    example_shoot.replace(": 45}", ": 90000000000000000}").replace(": 800", ": 80000000000000000")
  )
  priced = quote(shoot, web_years(["2027-03"]))
  expect priced.top_ups[ines].amount == 70_000_000_000_000_000
  expect priced.total == 70_000_000_000_001_240
  expect quote(shoot, year_by_the_month(shoot)) fails :too_large
  expect quote(shoot, web_years(["2027-03", "2028-03"])) fails :too_large
}

test "a share's line has a single month once, and no commas in its counts" {
  expect answer(edited_shoot(`"months": 12`, `"months": 1200`), web_years(["2027-03"]))
    .contains("\n  needed  Web year, 2027-03 to 2127-02: 2397/2400 of 800.00 = 799.00\n")

  covers = edited_shoot(`["online"], "months": 12`, `["cover"], "months": 1`)
  expect answer(covers, web_years(["2027-03"]))
    .contains("\n  needed  Web year, 2027-03: 2/2 of 800.00 = 800.00\n")
}

test "a colleague's fee isn't named in a tie" {
  tied = edited_shoot(`"lead model": 400`, `"lead model": 500`)
  expect answer(tied, web_years(["2027-03"])) == web_year_report.replace(", at Bea's fee", "")
}

test "a package's name can't forge a line of the answer" {
  shoot = edited_shoot(`"Web year"`, `"x\nTotal: 0.00"`)
  (from, totals) = each(("2027-03", 1), ("9999-02", 0))
  report = answer(shoot, ordering([order("x\nTotal: 0.00", from)]))
  expect report.lines().count(line => line.starts_with("Total")) == totals
}
