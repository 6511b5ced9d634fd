// Puts groups in an order in which a catalog can add them, or finds one that contains itself.
import ./catalog { NameError, NameKind }
import ../vocabularies { Group }

pub spec fn has_group(groups: [Group], name: Text) -> Bool {
  any group in groups { group.name == name }
}

// No group has the name of another, or of a single territory or medium.
pub spec fn have_own_names(singles: [Text], groups: [Group]) -> Bool {
  groups.all_distinct(group => group.name) and every group in groups { not singles.has(group.name) }
}

// `contains` speaks of every list of names, and `earlier_names_are_closed` picks one by joining the
// single names to those of some groups. A plain List has a largest size, which that could exceed.
// A list in a spec record has none.
spec data Names { listed: List<Text> }

spec fn Names.has(self, name: Text) -> Bool { @listed.has(name) }

// True if each group that's among these names lists only others of them.
spec fn is_closed(groups: [Group], names: Names) -> Bool {
  every group in groups {
    if names.has(group.name) {
      every member in group.members { names.has(member) }
    }
  }
}

// True if `outer` lists the name, directly or through other groups. That's when every closed list
// that has its members also has the name.
pub spec fn contains(groups: [Group], outer: Group, name: Text) -> Bool {
  every names: Names {
    if is_closed(groups, names) and (every member in outer.members { names.has(member) }) {
      names.has(name)
    }
  }
}

pub spec fn is_circular(groups: [Group], name: Text) -> Bool {
  any group in groups { group.name == name and contains(groups, group, name) }
}

spec fn are_listed_once(singles: [Text]) -> Bool {
  not singles.is_empty() and singles.all_distinct(name => name)
}

spec fn lists_only(group: Group, singles: [Text], others: [Group]) -> Bool {
  not group.members.is_empty()
    and every member in group.members { singles.has(member) or has_group(others, member) }
}

// True if a shoot may declare these. None of it depends on the order of the groups.
pub spec fn are_sound(singles: [Text], groups: [Group]) -> Bool {
  are_listed_once(singles) and have_own_names(singles, groups) and every group in groups {
    lists_only(group, singles, groups) and not contains(groups, group, group.name)
  }
}

pub spec fn can_follow(singles: [Text], earlier: [Group], group: Group) -> Bool {
  not singles.has(group.name)
    and not has_group(earlier, group.name)
    and lists_only(group, singles, earlier)
}

// True if a catalog can add the groups one by one, in this order.
pub spec fn can_be_added(singles: [Text], groups: [Group]) -> Bool {
  are_listed_once(singles)
    and every at, group in groups { can_follow(singles, groups[..at], group) }
}

pub spec fn is_inner_first(groups: [Group]) -> Bool {
  every at, group in groups {
    every member in group.members {
      if has_group(groups, member) { has_group(groups[..at], member) }
    }
  }
}

fn positions_of(kind: NameKind, singles: [Text], groups: [Group]) -> Map<Text, Size> {
  claim if have_own_names(singles, groups) { succeeds } else { fails NameError.repeated(_, _) }
  claim if succeeds {
    every at, group in groups { result.get(group.name) == at }
  }

  claim if succeeds {
    every name, at in result { at < groups.size and groups[at].name == name }
  }

  taken = Set.of(singles)
  var positions = Map<Text, Size>()
  for at, group in groups {
    invariant every done in 0..at { positions.get(groups[done].name) == done }
    invariant every name, done in positions { done < at and groups[done].name == name }

    if taken.has(group.name) or positions.has(group.name) {
      fail NameError.repeated(kind, group.name)
    }

    positions[group.name] = at
  }

  positions
}

// Each group is either in `ordered`, after those that it lists, or named in `unplaced`.
spec fn is_partly_placed(groups: [Group], ordered: [Group], unplaced: Set<Text>) -> Bool {
  ordered.all_distinct(group => group.name)
    and (every group in groups { unplaced.has(group.name) or ordered.has(group) })
    and (every group in ordered { groups.has(group) and not unplaced.has(group.name) })
    and every at, group in ordered {
      every member in group.members {
        if has_group(groups, member) { has_group(ordered[..at], member) }
      }
    }
}

// A group's position, and how many of its members it's no longer waiting for.
data Visit { at: Size, ready: Size = 0 }

// Returns the groups with each one after those that it lists. The search is depth first, and keeps
// its own path, since groups may be nested more deeply than calls can be.
pub fn inner_first(kind: NameKind, singles: [Text], groups: [Group]) -> List<Group> {
  claim terminates
  claim if succeeds {
    have_own_names(singles, groups)
      and have_own_names(singles, result)
      and is_inner_first(result)
      and every group: Group { result.has(group) == groups.has(group) }
  }

  claim if fails NameError(error) {
    if error is :circular(its_kind, name) {
      its_kind == kind and is_circular(groups, name)
    } else {
      not have_own_names(singles, groups)
    }
  }

  var unvisited = positions_of(kind, singles, groups)
  var unplaced = Set.of(unvisited.keys()), ordered = List<Group>()
  for done, outer in groups {
    invariant is_partly_placed(groups, ordered, unplaced)
    invariant every name, at in unvisited { at < groups.size and groups[at].name == name }
    invariant every name: Text { unplaced.has(name) == unvisited.has(name) }
    invariant every group in groups[..done] { not unvisited.has(group.name) }

    start = unvisited.swap_remove(outer.name) else continue
    var path: List<Visit> = [Visit { at: start }]
    while path.pop() is some(visit) {
      decreases (unvisited.size, path.size)
      invariant is_partly_placed(groups, ordered, unplaced)
      invariant every name, at in unvisited { at < groups.size and groups[at].name == name }
      invariant every name, _ in unvisited { unplaced.has(name) }
      invariant every group in groups[..done + 1] { not unvisited.has(group.name) }
      invariant every open in path {
        open.at < groups.size
          and unplaced.has(groups[open.at].name)
          and not unvisited.has(groups[open.at].name)
          and open.ready <= groups[open.at].members.size
          and every i in 0..open.ready { not unplaced.has(groups[open.at].members[i]) }
      }

      invariant every name in unplaced {
        unvisited.has(name) or any open in path { groups[open.at].name == name }
      }

      invariant every later in 0..path.size {
        every earlier in 0..later {
          path[earlier].at != path[later].at
            and contains(groups, groups[path[earlier].at], groups[path[later].at].name)
        }
      }

      group = groups[visit.at]
      skipped = group.members[visit.ready..].find_where(member => unplaced.has(member)) else {
        prove every member in group.members { not unplaced.has(member) }
        _ = unplaced.swap_remove(group.name)
        ordered.push(group)
        continue
      }

      // A group that's been visited but not placed is on the path that led here.
      ready = visit.ready + skipped
      name = group.members[ready]
      prove contains(groups, group, name)
      prove every open in path { contains(groups, groups[open.at], name) }
      inner = unvisited.swap_remove(name) else fail NameError.circular(kind, name)
      path.push(Visit { ..visit, ready })
      path.push(Visit { at: inner })
    }
  }

  ordered
}

// The converse of `addable_groups_are_sound`, for groups that are in the right order.
pub proof fn sound_groups_can_be_added_inner_first(singles: [Text], groups: [Group]) {
  claim if are_sound(singles, groups) and is_inner_first(groups) { can_be_added(singles, groups) }
}

pub proof fn addable_groups_are_sound(singles: [Text], groups: [Group]) {
  claim if can_be_added(singles, groups) { are_sound(singles, groups) }

  if can_be_added(singles, groups) {
    // The names that come before a group are closed, and have its members but not its own name.
    prove every at in 0..groups.size { not contains(groups, groups[at], groups[at].name) } by {
      earlier_names_are_closed(singles, groups, at)
    }
  }
}

proof fn earlier_names_are_closed(singles: [Text], groups: [Group], at: Int) {
  require can_be_added(singles, groups), 0 <= at < groups.size

  claim not contains(groups, groups[at], groups[at].name)

  earlier = Names { listed: singles + groups[..at].map(group => group.name) }
  prove every name: Text {
    earlier.has(name) == (singles.has(name) or has_group(groups[..at], name))
  }

  prove every later in at..groups.size { not earlier.has(groups[later].name) }
  prove every done in 0..at + 1 {
    every member in groups[done].members { earlier.has(member) }
  }

  prove is_closed(groups, earlier)
}

pub proof fn order_keeps_soundness(singles: [Text], groups: [Group], reordered: [Group]) {
  require every group: Group { groups.has(group) == reordered.has(group) }

  claim if are_sound(singles, groups) and reordered.all_distinct(group => group.name) {
    are_sound(singles, reordered)
  }

  prove every names: Names { is_closed(groups, names) == is_closed(reordered, names) }
}
