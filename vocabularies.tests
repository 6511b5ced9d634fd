import ./src/samples { span }

const usual = Declarations {
  territories: ["UK", "France"],
  territory_groups: [Group { name: "Europe", members: ["UK", "France"] }],
  media: ["cover", "online"],
  licensees: ["Mode"],
}

test "a mistake in the declarations gives its name and its kind" {
  two_uks = Declarations { ..usual, territories: ["UK", "France", "UK"] }
  expect Vocabulary(two_uks) fails :repeated(:territory, "UK")

  two_covers = Declarations { ..usual, media: ["cover", "cover"] }
  expect Vocabulary(two_covers) fails :repeated(:medium, "cover")

  no_france = Declarations { ..usual, territories: ["UK"] }
  expect Vocabulary(no_france) fails :unknown(:territory, "France")

  wrong_kind = Declarations { ..usual, media_groups: usual.territory_groups }
  expect Vocabulary(wrong_kind) fails :unknown(:medium, "UK")
}

test "a group can't be declared twice" {
  var twice = usual
  twice.territory_groups.push(Group { name: "Europe", members: ["UK"] })
  expect Vocabulary(twice) fails :repeated(:territory, "Europe")
}

test "a group may list a later one, but still can't take a name that's in use" {
  world = Group { name: "World", members: ["Europe"] }
  var outer_first = usual, inner_first = usual
  outer_first.territory_groups.insert(0, world)
  inner_first.territory_groups.push(world)
  expect Vocabulary(outer_first) == Vocabulary(inner_first)

  outer_first.territory_groups.push(Group { name: "UK", members: ["UK"] })
  expect Vocabulary(outer_first) fails :repeated(:territory, "UK")
}

test "a circle is refused for a group that's in it, and not for one that leads to it" {
  media_groups = [
    Group { name: "a", members: ["b"] },
    Group { name: "b", members: ["b", "online"] },
  ]
  expect Vocabulary(Declarations { ..usual, media_groups }) fails :circular(:medium, "b")
}

test "a licensee may be listed twice" {
  vocabulary = Vocabulary(Declarations { ..usual, licensees: ["Mode", "Mode"] })
  vocabulary.check_licensee(Licensee("Mode"))
}

test "no list of names can be empty" {
  expect Vocabulary(Declarations { ..usual, territories: [] }) fails :empty(:territory)
  expect Vocabulary(Declarations { ..usual, media: [] }) fails :empty(:medium)
  expect Vocabulary(Declarations { ..usual, licensees: [] }) fails :empty(:licensee)

  hollow = Declarations { ..usual, media_groups: [Group { name: "print", members: [] }] }
  expect Vocabulary(hollow) fails :empty(:medium)

  nowhere = Use { territories: [], media: ["cover"], months: span("2027-06", "2027-06") }
  expect Vocabulary(usual).rights([nowhere]) fails :empty(:territory)
}
