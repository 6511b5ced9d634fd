// Leaves a row out of the table of Ada, who was promised Bea's rate.
import ./example {
  answer_files, asking, edited, example_shoot, example_web_year, one_use, quote_files, with_grant,
}
import ./samples { top_ups }

fn without_cover() -> Text {
  edited(example_shoot, `{"territories": ["World"], "media": ["cover"], "monthly": 900},`, "")
}

fn without_online() -> Text {
  row = `{"territories": ["World"], "media": ["online"], "monthly": 20}`
  edited(example_shoot, ",\n      {row}", "")
}

test "a promise doesn't hide a forgotten rate" {
  expect answer_files(without_cover(), asking("UK", "cover", "2027-06"))
    == "Refused: Ada has no rate for cover in UK.\n"
}

test "a promise and a fee together don't hide a forgotten rate" {
  expect answer_files(without_online(), example_web_year)
    == "Refused: Ada has no rate for online in UK.\n"
}

test "the first forgotten rate is named, even if its owner has a promise" {
  expect answer_files(without_online(), asking("Japan", "online", "2027-06"))
    == "Refused: Ada has no rate for online in Japan.\n"
}

test "a forgotten rate stops no other use, and comes after an exclusive right" {
  expect top_ups(quote_files(without_cover(), asking("UK", "online", "2027-06")))
    == [45, 27.50, 27.50, 10]
  expect answer_files(without_cover(), asking("Japan", "cover", "2027-08"))
    .starts_with("Refused: Kiru has an exclusive right")
}

test "a held use needs no rate, and a colleague's gap is passed over" {
  granted = with_grant(without_cover(), "Ada", one_use("UK", "cover", "2027-06"))
  expect top_ups(quote_files(granted, asking("UK", "cover", "2027-06"))) == [1500, 0, 250, 0]
}

test "a rate of 0 is a rate, which a promise raises" {
  free = edited(example_shoot, `"monthly": 900`, `"monthly": 0`)
  cover = asking("UK", "cover", "2027-06")
  expect top_ups(quote_files(free, cover)) == [1500, 250, 250, 0]
  expect answer_files(free, cover).contains("1 x 250.00  250.00  at Bea's rate\n")
}
