// Adds a territory to the example shoot's groups, which changes what its agreements cover.
import ./example {
  answer_files, asking, edited, europe_group, example_shoot, example_web_year, quote_files,
  world_group,
}
import ./samples { ada, bea, ines, sam, top_ups }

fn with_germany_in(group: Str, source: Str = example_shoot) -> Text {
  declared = edited(source, `"France", "Japan"]`, `"France", "Japan", "Germany"]`)
  edited(declared, group, group.replace("]", `, "Germany"]`))
}

fn german_cover() -> Text { asking("Germany", "cover", "2027-06") }

test "adding to a group widens the agreements that list it" {
  expect top_ups(quote_files(with_germany_in(europe_group), german_cover())) == [1500, 900, 900, 0]
  expect quote_files(with_germany_in(europe_group), german_cover()).still_to_sign()
    == [ines, ada, bea]
}

test "adding to a group that no agreement lists grants nothing" {
  expect top_ups(quote_files(with_germany_in(world_group), german_cover())) == [1500, 900, 900, 120]
  priced = quote_files(with_germany_in(world_group), german_cover())
  expect priced.total == 3420 and priced.still_to_sign() == [ines, ada, bea, sam]
}

test "a group can grow safely once agreements and packages spell out its members" {
  spelled = example_shoot.replace(`"territories": ["Europe"]`, `"territories": ["UK", "France"]`)
  source = with_germany_in(europe_group, spelled)
  expect top_ups(quote_files(source, german_cover())) == [1500, 900, 900, 120]
  expect answer_files(source, example_web_year) == answer_files(example_shoot, example_web_year)
}

test "an exclusive right in the World bars just what that group lists now" {
  worldwide = edited(example_shoot, `["Japan"]`, `["World"]`)
  expect quote_files(
    with_germany_in(each(europe_group, world_group), worldwide),
    german_cover(),
  ) fails :exclusive(_)

  // Germany has rates, but is in no group.
  ungrouped = edited(example_shoot, `"France", "Japan"]`, `"France", "Japan", "Germany"]`)
    .replace(`["World"]`, `["World", "Germany"]`)
  expect quote_files(edited(ungrouped, `["Japan"]`, `["World"]`), german_cover()).total == 3420
}
