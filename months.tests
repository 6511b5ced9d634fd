import ./src/samples { SampleSpan, month, sample_months, span }

fn set_of(spans: [Span]) -> Months {
  var set = Months()
  for added in spans { set.add(added) }
  set
}

test "every month reads back as it's written" {
  for number in 0..=Int(last_month) { expect Month.read("{Month(number)}") == Month(number) }
  expect "{month("2027-03")} {last_month}" == "2027-03 9999-12"
}

test "text that isn't a month is refused" {
  expect Month.read(each("", "2027", "2027-00", "2027-13", "2027-03-01", "10000-01")) is none
}

test "a span includes both of its ends" {
  expect span("2027-03", "2027-03").month_count() == 1
  expect span("2027-03", "2028-02").month_count() == 12
}

test "spans that touch are joined, across a new year too" {
  set = set_of([span("2028-01", "2028-02"), span("2027-03", "2027-03"), span("2027-05", "2027-12")])
  expect set.spans == [span("2027-03", "2027-03"), span("2027-05", "2028-02")]
}

test "subtracting the middle leaves both ends" {
  left = set_of([span("2027-01", "2027-12")]).difference(set_of([span("2027-03", "2027-04")]))
  expect left.spans == [span("2027-01", "2027-02"), span("2027-05", "2027-12")]
}

test "the complement reaches both ends of the calendar" {
  expect Months().complement().spans == [span("0000-01", "9999-12")]
  expect Months().complement().complement().spans.is_empty()
}

test "intersection and difference agree with a look at each month" (
  first: List<SampleSpan>,
  second: List<SampleSpan>,
) {
  ours = first.map(sample => sample.span())
  theirs = second.map(sample => sample.span())
  both = set_of(ours).intersection(set_of(theirs))
  only_ours = set_of(ours).difference(set_of(theirs))
  for number in 0..=sample_months {
    probe = Month(number)
    is_ours = ours.any(part => part.has(probe))
    is_theirs = theirs.any(part => part.has(probe))
    expect both.spans.count(part => part.has(probe)) == Int(is_ours and is_theirs)
    expect only_ours.spans.count(part => part.has(probe)) == Int(is_ours and not is_theirs)
  }
}
