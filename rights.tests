import ./src/samples {
  SampleUse, france_print, includes, rights_of, sample_markets, sample_months, sampled_rights,
  times_listed, uk_online, uk_print,
}

test "a right in one market says nothing about another territory or medium" {
  march = samples.span("2027-03", "2027-03")
  held = rights_of([(uk_print, march)])
  wanted = rights_of([(uk_online, march), (france_print, march)])
  expect wanted.intersection(held).is_empty()
  expect wanted.difference(held) == wanted
}

test "a market that's fully covered drops out" {
  held = rights_of([(uk_print, samples.span("2027-01", "2027-12"))])
  expect rights_of([(uk_print, samples.span("2027-03", "2027-04"))]).difference(held).is_empty()
}

test "intersection and difference agree with a look at each use" (
  ours: List<SampleUse>,
  theirs: List<SampleUse>,
) {
  both = sampled_rights(ours).intersection(sampled_rights(theirs))
  only_ours = sampled_rights(ours).difference(sampled_rights(theirs))
  for market in 0..sample_markets.size {
    for month in 0..=sample_months {
      is_ours = includes(ours, market, month)
      is_theirs = includes(theirs, market, month)
      expect times_listed(both, market, month) == Int(is_ours and is_theirs)
      expect times_listed(only_ours, market, month) == Int(is_ours and not is_theirs)
    }
  }
}
