// Declares groups in any order: first the example shoot's, and then generated ones.
import photo_license/vocabularies { Declarations, Group, Use, Vocabulary }
import ./example {
  answer_files, asking, edited, europe_group, example_extension, example_shoot, example_web_year,
  example_world_cover, quote_files, world_group,
}
import ./samples { ines, span }

fn with_outer_groups_first() -> Text {
  swapped = edited(example_shoot, "{europe_group}, {world_group}", "{world_group}, {europe_group}")
  edited(swapped, `"media_groups": {`, `"media_groups": {"all": ["online", "print"], `)
}

test "a group may list one that's declared after it" {
  request = each(example_extension, example_world_cover, example_web_year)
  expect answer_files(with_outer_groups_first(), request) == answer_files(example_shoot, request)
}

test "a group's members keep the order in which it lists them" {
  source = with_outer_groups_first()
  worldwide = quote_files(source, asking("World", "inside pages", "2027-10"))
  expect worldwide.total == 3720
  expect worldwide.top_ups[ines].needed.map((market, _) => "{market.territory}")
    == ["UK", "France", "Japan"]

  all_media = quote_files(source, asking("UK", "all", "2027-10"))
  expect all_media.top_ups[ines].needed.map((market, _) => "{market.medium}")
    == ["online", "inside pages", "cover"]
}

// The rest of this file compares generated groups with a slow model that has no order.

const singles: List<Text> = ["x", "y", "z"]
const group_names: List<Text> = ["A", "B", "C", "D", "E"]
const every_name: List<Text> = singles + group_names + ["typo"]

type AnyGroup = Int where 0 <= it < 5
type AnyName = Int where 0 <= it < 9

data Draft { first: AnyName, others: List<AnyName>, place: u8 }

type Slip = lists(AnyGroup, AnyName) | renamed(AnyGroup, AnyName) | emptied(AnyGroup)

// Each group lists only single names and the groups before it.
fn sound_groups(drafts: [Draft; 5]) -> List<Group> {
  List.filled_by(drafts.size, at => {
    picks = [drafts[at].first] + drafts[at].others
    Group {
      name: group_names[at],
      members: picks.map(pick => every_name[pick % (singles.size + at)]),
    }
  })
}

fn with_slips(take groups: List<Group>, slips: [Slip]) -> List<Group> {
  for slip in slips {
    match slip {
      :lists(at, name) => groups[at].members.push(every_name[name])
      :renamed(at, name) => groups[at].name = every_name[name]
      :emptied(at) => groups[at].members.clear()
    }
  }

  groups
}

fn shuffled(groups: [Group], drafts: [Draft; 5]) -> List<Group> {
  List.filled_by(groups.size, at => at).sorted_by(at => drafts[at].place).map(at => groups[at])
}

fn expanded(groups: [Group], name: Text) -> List<Text> {
  group = groups.first_where(other => other.name == name) else return [name]
  var all = List<Text>()
  for member in group.members {
    for single in expanded(groups, member) { all.push_unique(single) }
  }

  all
}

fn contains_itself(groups: [Group], outer: Group) -> Bool {
  var inside = Set.of(outer.members)
  for _ in groups {
    for group in groups {
      if inside.has(group.name) { inside.extend(group.members) }
    }
  }

  inside.has(outer.name)
}

fn faults(kind: Str, groups: [Group]) -> List<Text> {
  declared = singles + groups.map(group => group.name)
  var found = List<Text>()
  for group in groups {
    if declared.count(name => name == group.name) > 1 {
      found.push("{kind} \"{group.name}\" is declared twice")
    }

    if group.members.is_empty() { found.push("at least one {kind} has to be listed") }
    if contains_itself(groups, group) {
      found.push("{kind} group \"{group.name}\" contains itself")
    }

    for name in group.members {
      if not declared.has(name) { found.push("{kind} \"{name}\" hasn't been declared") }
    }
  }

  found
}

fn expect_model(kind: Str, groups: List<Group>) {
  are_media = kind == "medium"
  var declared = Declarations { territories: singles, media: singles, licensees: ["Mode"] }
  if are_media { declared.media_groups = groups } else { declared.territory_groups = groups }
  vocabulary = Vocabulary(declared) catch e {
    expect faults(kind, groups).has("{e}")
    return
  }

  expect faults(kind, groups).is_empty()
  for group in groups {
    var wanted = Use { territories: ["x"], media: ["x"], months: span("2027-06", "2027-06") }
    if are_media { wanted.media = [group.name] } else { wanted.territories = [group.name] }
    listed = vocabulary.rights([wanted]).by_market.map((market, _) => {
      if are_media { Text(market.medium) } else { Text(market.territory) }
    })

    expect listed == expanded(groups, group.name)
  }
}

test "the order of groups changes neither what they mean nor whether they're accepted" (
  drafts: [Draft; 5],
  slips: List<Slip>,
) {
  sound = sound_groups(drafts)
  for groups in [sound, with_slips(sound, slips.first_items(1)), with_slips(sound, slips)] {
    for ordered in [groups, groups.reversed(), shuffled(groups, drafts)] {
      for kind in ["territory", "medium"] { expect_model(kind, ordered) }
    }
  }
}
