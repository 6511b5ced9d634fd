// Changes the example shoot's groups.
import ./example {
  answer_files, asking, edited, example_extension, example_shoot, example_web_year,
  example_world_cover, quote_files,
}
import ./samples { ada, bea, ines, sam, top_ups }

const europe = `"Europe": ["UK", "France"]`
const world = `"World": ["Europe", "Japan"]`

fn with_germany_in(group: Str, source: Str = example_shoot) -> Text {
  declared = edited(source, `"France", "Japan"]`, `"France", "Japan", "Germany"]`)
  edited(declared, group, group.replace("]", `, "Germany"]`))
}

fn german_cover() -> Text { asking("Germany", "cover", "2027-06") }

test "adding to a group widens the agreements that list it" {
  expect top_ups(quote_files(with_germany_in(europe), german_cover())) == [1500, 900, 900, 0]
  expect quote_files(with_germany_in(europe), german_cover()).still_to_sign() == [ines, ada, bea]
}

test "adding to a group that no agreement lists grants nothing" {
  expect top_ups(quote_files(with_germany_in(world), german_cover())) == [1500, 900, 900, 120]
  priced = quote_files(with_germany_in(world), german_cover())
  expect priced.total == 3420 and priced.still_to_sign() == [ines, ada, bea, sam]
}

test "a group can grow safely once agreements and packages spell out its members" {
  spelled = example_shoot.replace(`"territories": ["Europe"]`, `"territories": ["UK", "France"]`)
  source = with_germany_in(europe, spelled)
  expect top_ups(quote_files(source, german_cover())) == [1500, 900, 900, 120]
  expect answer_files(source, example_web_year) == answer_files(example_shoot, example_web_year)
}

test "an exclusive right in the World bars just what that group lists now" {
  worldwide = edited(example_shoot, `["Japan"]`, `["World"]`)
  expect quote_files(
    with_germany_in(each(europe, world), worldwide),
    german_cover(),
  ) fails :exclusive(_)

  // Germany has rates, but is in no group.
  ungrouped = edited(example_shoot, `"France", "Japan"]`, `"France", "Japan", "Germany"]`)
    .replace(`["World"]`, `["World", "Germany"]`)
  expect quote_files(edited(ungrouped, `["Japan"]`, `["World"]`), german_cover()).total == 3420
}

fn with_outer_groups_first() -> Text {
  swapped = edited(example_shoot, "{europe}, {world}", "{world}, {europe}")
  edited(swapped, `"media_groups": {`, `"media_groups": {"all": ["online", "print"], `)
}

test "a group may list one that's declared after it" {
  request = each(example_extension, example_world_cover, example_web_year)
  expect answer_files(with_outer_groups_first(), request) == answer_files(example_shoot, request)
}

test "a group's members keep the order in which it lists them" {
  source = with_outer_groups_first()
  worldwide = quote_files(source, asking("World", "inside pages", "2027-10"))
  expect worldwide.total == 3720
  expect worldwide.top_ups[ines].needed.map((market, _) => "{market.territory}")
    == ["UK", "France", "Japan"]

  all_media = quote_files(source, asking("UK", "all", "2027-10"))
  expect all_media.top_ups[ines].needed.map((market, _) => "{market.medium}")
    == ["online", "inside pages", "cover"]
}
