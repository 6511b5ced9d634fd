import ./src/samples { span }

const usual = Declarations {
  territories: ["UK", "France"],
  territory_groups: [Group { name: "Europe", members: ["UK", "France"] }],
  media: ["cover", "online"],
  licensees: ["Mode"],
}

test "a mistake in the declarations gives its name and its kind" {
  two_uks = Declarations { ..usual, territories: ["UK", "France", "UK"] }
  expect Vocabulary(two_uks) fails :repeated(:territory, "UK")

  two_covers = Declarations { ..usual, media: ["cover", "cover"] }
  expect Vocabulary(two_covers) fails :repeated(:medium, "cover")

  no_france = Declarations { ..usual, territories: ["UK"] }
  expect Vocabulary(no_france) fails :unknown(:territory, "France")

  wrong_kind = Declarations { ..usual, media_groups: usual.territory_groups }
  expect Vocabulary(wrong_kind) fails :unknown(:medium, "UK")
}

test "a group can't be declared twice, or include a later one" {
  var twice = usual
  twice.territory_groups.push(Group { name: "Europe", members: ["UK"] })
  expect Vocabulary(twice) fails :repeated(:territory, "Europe")

  var too_soon = usual
  too_soon.territory_groups.insert(0, Group { name: "World", members: ["Europe"] })
  expect Vocabulary(too_soon) fails :unknown(:territory, "Europe")
}

test "a licensee may be listed twice" {
  vocabulary = Vocabulary(Declarations { ..usual, licensees: ["Mode", "Mode"] })
  vocabulary.check_licensee(Licensee("Mode"))
}

test "no list of names can be empty" {
  expect Vocabulary(Declarations { ..usual, territories: [] }) fails :empty(:territory)
  expect Vocabulary(Declarations { ..usual, media: [] }) fails :empty(:medium)
  expect Vocabulary(Declarations { ..usual, licensees: [] }) fails :empty(:licensee)

  hollow = Declarations { ..usual, media_groups: [Group { name: "print", members: [] }] }
  expect Vocabulary(hollow) fails :empty(:medium)

  nowhere = Use { territories: [], media: ["cover"], months: span("2027-06", "2027-06") }
  expect Vocabulary(usual).rights([nowhere]) fails :empty(:territory)
}
