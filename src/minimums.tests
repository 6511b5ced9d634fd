// Gives the example shoot some minimums, through the calls that another program has.
import photo_license { quote }
import photo_license/agreements { Request }
import photo_license/documents
import photo_license/orders
import photo_license/reports
import photo_license/rights
import photo_license/shoots { Money, Shoot }
import ./example {
  example_extension, example_june_online, example_shoot, example_with_minimums, extension_report,
  mode, one_use, shoot_with_minimums, web_years, with_grant,
}
import ./samples { ada, answer, bea, rights_of, sam, sign_all, span, top_ups, uk_online }

const usual = `"photography": 250, "styling": 75`

fn shoot_with(minimums: Str) -> Shoot { documents.read_shoot(example_with_minimums(minimums)) }

fn online_in(wanted: Str) -> Request {
  Request { licensee: mode, rights: rights_of([(uk_online, span(wanted, wanted))]) }
}

fn added(shoot: Shoot, request: Request) -> List<Money> {
  quote(shoot, request).top_ups.values().map(top_up => top_up.added_by_minimum)
}

fn minimum_lines(shoot: Shoot, request: Request) -> List<Text> {
  report = answer(shoot, request)
  report.lines().filter(line => line.contains("minimum")).map(line => Text(line))
}

test "one more month online is raised to each table's minimum" {
  expect quote(shoot_with(""), online_in("2027-06")).total == 110
  expect answer(shoot_with(usual), online_in("2027-06")) == """
    Ines (photographer): top-up 250.00
      needed  UK  online  2027-06  1 x 45.00  45.00
      minimum  250.00, which adds 205.00

    Ada (model): top-up 27.50
      needed  UK  online  2027-06  1 x 27.50  27.50  at Bea's rate

    Bea (model): top-up 27.50
      needed  UK  online  2027-06  1 x 27.50  27.50

    Sam (stylist): top-up 75.00
      needed  UK  online  2027-06  1 x 10.00  10.00
      minimum  75.00, which adds 65.00

    Total: 380.00
    Permission is still needed from: Ines, Ada, Bea, Sam

    """
}

test "the example files for minimums hold that same shoot and request" {
  shoot = documents.read_shoot(shoot_with_minimums)
  expect shoot == shoot_with(usual)
  expect documents.read_request(shoot, example_june_online) == online_in("2027-06")
}

test "a top-up that reaches its minimum is left alone, and one that's a cent short isn't" {
  request = documents.read_request(shoot_with(usual), example_extension)
  expect answer(shoot_with(usual.replace("75", each("75", "120"))), request) == extension_report
  expect answer(shoot_with(usual.replace("75", "120.01")), request)
    .contains("120.00\n  minimum  120.01, which adds 0.01\n\nTotal: 5,685.01\n")
}

test "someone who has granted every use gets nothing, and doesn't sign" {
  shoot = shoot_with(usual)
  april = online_in("2027-04")
  expect top_ups(quote(shoot, april)) == [0, 27.50, 27.50, 75]
  expect answer(shoot, april)
    .starts_with("Ines (photographer): top-up 0.00\n  held  UK  online  2027-04\n\n")
  expect quote(shoot, april).still_to_sign() == [ada, bea, sam]
}

test "a minimum applies once, after each order has been priced" {
  shoot = shoot_with(`"photography": 750, "styling": 280`)
  expect answer(shoot, web_years(["2027-03"])) == """
    Ines (photographer): top-up 750.00
      held  UK  online  2027-03 to 2027-05
      needed  Web year, 2027-03 to 2028-02: 21/24 of 800.00 = 700.00
      minimum  750.00, which adds 50.00

    Ada (model): top-up 500.00
      needed  Web year, 2027-03 to 2028-02: 24/24 of 500.00 = 500.00, at Bea's fee

    Bea (model): top-up 500.00
      needed  Web year, 2027-03 to 2028-02: 24/24 of 500.00 = 500.00

    Sam (stylist): top-up 280.00
      needed  UK      online  2027-03 to 2028-02  12 x 10.00  120.00
      needed  France  online  2027-03 to 2028-02  12 x 10.00  120.00
      minimum  280.00, which adds 40.00

    Total: 2,030.00
    Permission is still needed from: Ines, Ada, Bea, Sam

    """

  two_years = answer(shoot, web_years(["2027-03", "2028-03"]))
  expect two_years.contains("\nTotal: 3,980.00\n") and not two_years.contains("minimum")
}

test "everyone who is paid from a table gets its minimum, even for a free use" {
  source = example_with_minimums(usual)
    .replace(`"Sam": {`, `"Lou": {"role": "hair", "rate_table": "styling"}, "Sam": {`)
    .replace(`"monthly": 10}`, `"monthly": 0}`)
  shoot = documents.read_shoot(source)
  june = online_in("2027-06")
  expect top_ups(quote(shoot, june)) == [250, 27.50, 27.50, 75, 75]
  expect added(shoot, june) == [205, 0, 0, 75, 75]
  expect quote(shoot, june).total == 455
}

test "a minimum grants no further rights, and is paid again for the next signature" {
  var shoot = shoot_with(usual)
  sign_all(edit shoot, mode, quote(shoot, online_in("2027-06")))

  again = quote(shoot, online_in("2027-06"))
  expect again.total == 0 and again.still_to_sign().is_empty()
  expect quote(shoot, online_in("2027-07")).total == 380
}

test "no minimums, a minimum of 0 and one for a table that pays nobody all change nothing" {
  unused =
    example_with_minimums(`"hair": 900`).replace(`"rate_tables": {`, `"rate_tables": {"hair": [],`)
  source = each(example_with_minimums(""), example_with_minimums(`"styling": 0`), unused)
  expect documents.read_shoot(source) == documents.read_shoot(example_shoot)
}

test "the models, who were promised equal terms, are raised together" {
  (minimums, adas_note, beas_note) = each(
    (`"second model": 100`, ", at Bea's minimum", ""),
    (`"lead model": 100, "second model": 60`, "", ", at Ada's minimum"),
    (`"lead model": 100, "second model": 100`, "", ""),
  )
  shoot = shoot_with(minimums)
  expect top_ups(quote(shoot, online_in("2027-06"))) == [45, 100, 100, 10]

  raised = "  minimum  100.00, which adds 72.50"
  expect minimum_lines(shoot, online_in("2027-06")) == [raised + adas_note, raised + beas_note]
}

test "a minimum is named even if its owner has nothing to sign" {
  source = example_with_minimums(`"second model": 100`)
  shoot = documents.read_shoot(with_grant(source, "Bea", one_use("UK", "online", "2027-06")))
  june = online_in("2027-06")
  expect top_ups(quote(shoot, june)) == [45, 100, 0, 10]
  expect minimum_lines(shoot, june) == ["  minimum  100.00, which adds 72.50, at Bea's minimum"]
  expect quote(shoot, june).top_ups.values().map(top_up => top_up.minimum_source)
    == [none, bea, none, none]
}
