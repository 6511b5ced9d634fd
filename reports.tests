import ./agreements { Agreement, Licensee, Request }
import ./src/example { answer_files, asking, edited, example_shoot }
import ./src/samples {
  ada, answer, bea, grant, magazine, march, promise, request_for, rival, sam, shoot_of, span,
  uk_online, uk_print,
}

const summer = span("2027-06", "2027-08")
const year = span("2027-01", "2027-12")

test "a row lists every span of its months" {
  earlier = grant(ada, magazine, [(uk_print, summer), (uk_print, march)])
  expect answer(shoot_of([(ada, 125)], [earlier]), request_for([(uk_print, year)])) == """
    Ada (model): top-up 1,000.00
      held    UK  print  2027-03, 2027-06 to 2027-08
      needed  UK  print  2027-01 to 2027-02, 2027-04 to 2027-05, 2027-09 to 2027-12  8 x 125.00  1,000.00

    Total: 1,000.00
    Permission is still needed from: Ada

    """
}

test "permission is needed for a free use, but not for one that's held" {
  earlier = grant(bea, magazine, [(uk_print, march)])
  shoot = shoot_of([(ada, 0), (bea, 150), (sam, 0)], [earlier])
  expect answer(shoot, request_for([(uk_print, march)])) == """
    Ada (model): top-up 0.00
      needed  UK  print  2027-03  1 x 0.00  0.00

    Bea (model): top-up 0.00
      held  UK  print  2027-03

    Sam (model): top-up 0.00
      needed  UK  print  2027-03  1 x 0.00  0.00

    Total: 0.00
    Permission is still needed from: Ada, Sam

    """
}

test "only a raised top-up has a line for its minimum, outside the columns" {
  shoot = shoot_of([(ada, 0), (bea, 150)], [], [(ada, 1250.50), (bea, 150)])
  expect answer(shoot, request_for([(uk_print, march)])) == """
    Ada (model): top-up 1,250.50
      needed  UK  print  2027-03  1 x 0.00  0.00
      minimum  1,250.50, which adds 1,250.50

    Bea (model): top-up 150.00
      needed  UK  print  2027-03  1 x 150.00  150.00

    Total: 1,400.50
    Permission is still needed from: Ada, Bea

    """
}

test "a tie between two promised rates names the colleague who is listed last" {
  (promised, named) = each((`["Ada", "Bea"]`, "Bea"), (`["Bea", "Ada"]`, "Ada"))
  tied = edited(example_shoot, `"monthly": 20}`, `"monthly": 27.50}`)
  source = edited(tied, `"Styling buyout",`, "\"Styling buyout\", \"same_rate_as\": {promised},")
  expect answer_files(source, asking("UK", "online", "2027-06")).contains("""
    Ada (model): top-up 27.50
      needed  UK  online  2027-06  1 x 27.50  27.50

    Bea (model): top-up 27.50
      needed  UK  online  2027-06  1 x 27.50  27.50

    Sam (stylist): top-up 27.50
      needed  UK  online  2027-06  1 x 27.50  27.50  at {named}'s rate

    """)
}

test "a wide character takes two columns" {
  declared = edited(example_shoot, `"France", "Japan"]`, `"France", "Japan", "日本"]`)
  source = edited(declared, `["UK", "France"]`, `["UK", "France", "日本"]`)
  report = answer_files(source, asking("Europe", "online", "2027-06"))
  expect report.contains("\nTotal: 330.00\n")
  expect report.starts_with("""
    Ines (photographer): top-up 135.00
      needed  UK      online  2027-06  1 x 45.00  45.00
      needed  France  online  2027-06  1 x 45.00  45.00
      needed  日本    online  2027-06  1 x 45.00  45.00

    """)
}

test "a refusal lists every conflict, market and span" {
  first = grant(ada, rival, [(uk_print, march), (uk_print, summer), (uk_online, march)])
  second = grant(bea, Licensee("Kiru"), [(uk_online, span("2026-01", "2027-02"))])
  shoot = shoot_of(
    [(ada, 100), (bea, 150)],
    [
      Agreement { ..first, is_exclusive: true },
      Agreement { ..second, title: "syndication", is_exclusive: true },
    ],
  )
  expect answer(shoot, request_for([(uk_print, year), (uk_online, year)])) == """
    Refused: Rival has an exclusive right from Ada, under "release".
      barred  UK  print   2027-03, 2027-06 to 2027-08
      barred  UK  online  2027-03
    Refused: Kiru has an exclusive right from Bea, under "syndication".
      barred  UK  online  2027-01 to 2027-02

    """
}

test "a name or a title can't forge a line of a refusal" {
  forged = "x\nNo further permission is needed."
  request = request_for([(uk_print, march)])
  expect answer(shoot_of([(Person(forged), none)], []), request).lines().size == 1

  stranger = Request { ..request, licensee: Licensee(forged) }
  expect answer(shoot_of([(ada, 100)], []), stranger).lines().size == 1

  theirs = Agreement { ..grant(ada, rival, [(uk_print, march)]), title: forged, is_exclusive: true }
  expect answer(shoot_of([(ada, 100)], [theirs]), request).lines().size == 2
}

test "the owner of a minimum can't forge a line" {
  forger = Person("x\nTotal: 0.00")
  shoot = shoot_of([(ada, 10), (forger, 10)], [promise(ada, forger)], [(forger, 90)])
  report = answer(shoot, request_for([(uk_print, march)]))
  expect report.contains("'s minimum\n") and report.count("\nTotal") == 1
}
