// The names that a shoot declares: its territories, its media, groups of them, and its licensees.
pub module

import ./agreements { Licensee }
import ./src/catalog { Catalog }
import ./months { Month, Span }
import ./src/nesting
import ./rights { Market, Medium, Rights, Territory }

pub type NameKind = catalog.NameKind
pub type NameError = catalog.NameError

// One name for several territories or several media. It may list earlier or later groups.
pub data Group { name: Text, members: List<Text> }

pub data Declarations {
  territories: List<Text>,
  territory_groups: List<Group> = [],
  media: List<Text>,
  media_groups: List<Group> = [],
  licensees: List<Text>,
}

// These months, in each of the territories and each of the media. Any name may be a group's.
pub data Use { territories: List<Text>, media: List<Text>, months: Span }

// A Use that borrows its names. Copying them would add 8% to reading a file of many small uses.
internal data BorrowedUse { territories: [Text], media: [Text], months: Span }

pub type Vocabulary { territories: Catalog, media: Catalog, licensees: Set<Text> }
  claim @territories.kind == :territory and @media.kind == :medium

pub fn Vocabulary.new(declared: Declarations) -> Vocabulary fails NameError {
  claim never panics
  claim terminates
  claim succeeds
    == (nesting.are_sound(declared.territories, declared.territory_groups)
      and nesting.are_sound(declared.media, declared.media_groups)
      and not declared.licensees.is_empty())
  claim if succeeds { result.matches(declared) }
  claim if fails :circular(kind, name) {
    (kind == :territory and nesting.is_circular(declared.territory_groups, name))
      or (kind == :medium and nesting.is_circular(declared.media_groups, name))
  }

  // No group passes for a territory or a medium of its own.
  claim if succeeds {
    every market: Market {
      result.has_market(market)
        == (declared.territories.has(Text(market.territory))
          and declared.media.has(Text(market.medium)))
    }
  }

  if declared.licensees.is_empty() { fail :empty(:licensee) }
  Vocabulary {
    territories: catalog_of(:territory, declared.territories, declared.territory_groups),
    media: catalog_of(:medium, declared.media, declared.media_groups),
    licensees: Set.of(declared.licensees),
  }
}

fn catalog_of(kind: NameKind, names: [Text], groups: [Group]) -> Catalog {
  claim succeeds == nesting.are_sound(names, groups)
  claim if succeeds {
    result.kind == kind and catalog_matches(result, names, groups)
  }

  claim if fails NameError.circular(its_kind, name) {
    its_kind == kind and nesting.is_circular(groups, name)
  }

  // If the first try succeeds, the groups are sound.
  proof nesting.addable_groups_are_sound(names, groups)

  // Most shoots declare their inner groups first, and so needn't pay for sorting them. Any fault
  // other than their order is found again on the second try.
  catalog_in_order(kind, names, groups) catch _ {
    ordered = nesting.inner_first(kind, names, groups)

    // The second try succeeds exactly when the groups are sound.
    proof nesting.sound_groups_can_be_added_inner_first(names, ordered)
    proof nesting.addable_groups_are_sound(names, ordered)
    proof nesting.order_keeps_soundness(names, groups, ordered)
    catalog_in_order(kind, names, ordered)
  }
}

fn catalog_in_order(kind: NameKind, names: [Text], groups: [Group]) -> Catalog {
  claim succeeds == nesting.can_be_added(names, groups)
  claim never fails NameError.circular(_, _)
  claim if succeeds {
    result.kind == kind and catalog_matches(result, names, groups)
  }

  var declared = Catalog(kind, names)
  for at, group in groups {
    invariant declared.kind == kind and catalog_matches(declared, names, groups[..at])
    invariant every done in 0..at { nesting.can_follow(names, groups[..done], groups[done]) }

    declared.add_group(group.name, group.members)
  }

  declared
}

// Returns the rights for an agreement or a request, with each group replaced by its members.
pub fn Vocabulary.rights(self, listed: [Use]) -> Rights fails NameError {
  claim never panics
  claim succeeds == every entry in listed { @accepts(entry.territories, entry.media) }
  claim if succeeds {
    every market: Market {
      every month: Month { result.has(market, month) == @lists(listed, market, month) }
    }
  }

  claim if succeeds { @has_markets(result) }
  claim if fails :unknown(kind, name) {
    any entry in listed { @is_unknown_in(kind, name, entry.territories, entry.media) }
  }

  @rights_from(listed.map(entry => {
    BorrowedUse { territories: entry.territories, media: entry.media, months: entry.months }
  }))
}

// Does the work of `rights`, for code and files alike.
internal fn Vocabulary.rights_from(self, listed: [BorrowedUse]) -> Rights fails NameError {
  claim succeeds == every entry in listed { @accepts(entry.territories, entry.media) }
  claim if succeeds { @is_union_of(result, listed) and @has_markets(result) }

  var all = Rights()
  for at, entry in listed {
    invariant @is_union_of(all, listed[..at])

    all.add_to_each(@markets(entry.territories, entry.media), entry.months)
  }

  prove every market, term in all.by_market { all.has(market, term.spans[0].from) }
  all
}

internal fn Vocabulary.check_licensee(self, licensee: Licensee) fails NameError {
  if not @licensees.has(Text(licensee)) { fail :unknown(:licensee, Text(licensee)) }
}

internal fn Vocabulary.check_market(self, market: Market) fails NameError {
  claim succeeds == @has_market(market)
  claim if fails NameError(error) { @is_error_in_market(error, market) }

  @territories.check_single(Text(market.territory))
  @media.check_single(Text(market.medium))
}

// Checks the names of an agreement or a request.
internal fn Vocabulary.check_names(self, licensee: Licensee, all: Rights) fails NameError {
  claim succeeds == @has_names(licensee, all)
  claim if fails NameError(error) { @is_error_in(error, licensee, all) }

  @check_licensee(licensee)
  for market, _ in all.by_market { @check_market(market) }
}

// Pairs each of the territories with each of the media.
internal fn Vocabulary.markets(self, territory_names: [Text], media_names: [Text]) -> List<Market>
    fails NameError {
  claim succeeds == @accepts(territory_names, media_names)
  claim if succeeds {
    every market: Market {
      result.has(market) == @includes(territory_names, media_names, market)
    }
  }

  claim if succeeds {
    every market in result { @has_market(market) }
  }

  claim if fails :unknown(kind, name) { @is_unknown_in(kind, name, territory_names, media_names) }

  territories = @territories.expand(territory_names)
  media = @media.expand(media_names)
  paired = territories.flat_map(territory => {
    media.map(medium => Market { territory: Territory(territory), medium: Medium(medium) })
  })

  prove every territory in territories {
    every medium in media {
      paired.has(Market { territory: Territory(territory), medium: Medium(medium) })
    }
  }

  paired
}

// What the names mean. The claims above are stated in these terms.

pub spec fn Vocabulary.matches(self, declared: Declarations) -> Bool {
  catalog_matches(@territories, declared.territories, declared.territory_groups)
    and catalog_matches(@media, declared.media, declared.media_groups)
    and every name: Text { @licensees.has(name) == declared.licensees.has(name) }
}

spec fn catalog_matches(declared: Catalog, names: [Text], groups: [Group]) -> Bool {
  (every name: Text {
    declared.declares(name) == (names.has(name) or any group in groups { group.name == name })
  })
    and (every name: Text { declared.is_single(name) == names.has(name) })
    and (every name in names { is_plain(declared, name) })
    and (every group in groups { is_group(declared, group.name, group.members) })
}

spec fn is_plain(declared: Catalog, name: Text) -> Bool {
  every member: Text { declared.stands_for(name, member) == (member == name) }
}

// A group stands for all that its members do, and for nothing else.
spec fn is_group(declared: Catalog, name: Text, members: [Text]) -> Bool {
  declared.accepts(members) and every member: Text {
    declared.stands_for(name, member) == declared.includes(members, member)
  }
}

pub spec fn Vocabulary.has_licensee(self, licensee: Licensee) -> Bool {
  @licensees.has(Text(licensee))
}

pub spec fn Vocabulary.has_market(self, market: Market) -> Bool {
  @territories.is_single(Text(market.territory)) and @media.is_single(Text(market.medium))
}

pub spec fn Vocabulary.has_markets(self, all: Rights) -> Bool {
  every market, _ in all.by_market { @has_market(market) }
}

pub spec fn Vocabulary.has_names(self, licensee: Licensee, all: Rights) -> Bool {
  @has_licensee(licensee) and @has_markets(all)
}

pub spec fn Vocabulary.is_error_in_market(self, error: NameError, market: Market) -> Bool {
  @territories.is_error_for(error, Text(market.territory))
    or @media.is_error_for(error, Text(market.medium))
}

// True if the error gives one of these names that really is wrong, with its kind.
pub spec fn Vocabulary.is_error_in(
  self,
  error: NameError,
  licensee: Licensee,
  all: Rights,
) -> Bool {
  (error is :unknown(:licensee, name) and name == Text(licensee) and not @has_licensee(licensee))
    or any market, _ in all.by_market { @is_error_in_market(error, market) }
}

pub spec fn Vocabulary.accepts(self, territory_names: [Text], media_names: [Text]) -> Bool {
  @territories.accepts(territory_names) and @media.accepts(media_names)
}

pub spec fn Vocabulary.is_unknown_in(
  self,
  kind: NameKind,
  name: Text,
  territory_names: [Text],
  media_names: [Text],
) -> Bool {
  (kind == :territory and territory_names.has(name) and not @territories.declares(name))
    or (kind == :medium and media_names.has(name) and not @media.declares(name))
}

pub spec fn Vocabulary.includes(
  self,
  territory_names: [Text],
  media_names: [Text],
  market: Market,
) -> Bool {
  @territories.includes(territory_names, Text(market.territory))
    and @media.includes(media_names, Text(market.medium))
}

pub spec fn Vocabulary.lists(self, listed: [Use], market: Market, month: Month) -> Bool {
  any entry in listed {
    @includes(entry.territories, entry.media, market) and entry.months.has(month)
  }
}

spec fn Vocabulary.is_union_of(self, all: Rights, listed: [BorrowedUse]) -> Bool {
  every market: Market {
    every month: Month {
      all.has(market, month) == any entry in listed {
        @includes(entry.territories, entry.media, market) and entry.months.has(month)
      }
    }
  }
}
