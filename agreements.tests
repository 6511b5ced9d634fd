import ./src/samples {
  ada, france_print, grant, ines, magazine, request_for, rights_of, rival, span, spring, uk_online,
  uk_print,
}

fn exclusive_to(holder: Licensee) -> Agreement {
  Agreement { ..grant(ines, holder, [(uk_print, spring)]), is_exclusive: true }
}

test "overlapping agreements are subtracted together" {
  earlier = [
    grant(ines, magazine, [(uk_print, spring)]),
    grant(ines, magazine, [(uk_print, span("2027-05", "2027-08"))]),
  ]
  expect missing_rights(earlier, ines, request_for([(uk_print, span("2027-04", "2027-10"))]))
    == rights_of([(uk_print, span("2027-09", "2027-10"))])
}

test "a grant from another contributor, or to another licensee, isn't held" {
  request = request_for([(uk_print, spring)])
  earlier = [grant(ada, magazine, [(uk_print, spring)]), grant(ines, rival, [(uk_print, spring)])]
  expect missing_rights(earlier, ines, request) == request.rights
}

test "one shared month is a conflict, and only that month is reported" {
  request = request_for([(uk_print, span("2027-05", "2027-12")), (uk_online, spring)])
  may = rights_of([(uk_print, span("2027-05", "2027-05"))])
  expect find_conflicts([exclusive_to(rival)], request)
    == [Conflict { title: "release", contributor: ines, holder: rival, rights: may }]
}

test "an exclusive right doesn't reach the next month, or another market" {
  part = each(
    (uk_print, span("2027-01", "2027-02")),
    (uk_print, span("2027-06", "2027-06")),
    (uk_online, spring),
    (france_print, spring),
  )
  expect find_conflicts([exclusive_to(rival)], request_for([part])).is_empty()
}

test "neither your own exclusive right nor another's ordinary one is a conflict" {
  earlier = [exclusive_to(magazine), grant(ada, rival, [(uk_print, spring)])]
  expect find_conflicts(earlier, request_for([(uk_print, spring)])).is_empty()
}

test "each agreement that bars a use is listed, even if another bars the same one" {
  online = grant(ada, rival, [(uk_online, spring), (uk_print, spring), (france_print, spring)])
  earlier = [
    exclusive_to(rival),
    exclusive_to(magazine),
    Agreement { ..online, is_exclusive: true },
  ]
  request = request_for([(uk_print, spring), (uk_online, spring)])
  expect find_conflicts(earlier, request).map(found => (found.contributor, found.rights))
    == [(ines, rights_of([(uk_print, spring)])), (ada, request.rights)]
}
