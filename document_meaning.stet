// What a decoded shoot or request means. The claims in documents.stet are stated in these terms.
part of documents

spec fn shoot_matches(shoot: Shoot, parsed: ShootJson) -> Bool {
  shoot.vocabulary.matches(parsed.declarations())
    and are_minimums_declared(parsed)
    and contributors_match(shoot.vocabulary, shoot.contributors, parsed)
    and agreements_match(shoot.vocabulary, shoot.agreements, parsed.agreements)
    and packages_match(shoot.vocabulary, shoot.packages, parsed)
}

spec fn groups_match(groups: [Group], listed: Map<Text, Names>) -> Bool {
  (every group in groups {
    listed.get(group.name) is some(members) and members == group.members
  })
    and every name, _ in listed {
      any group in groups { group.name == name }
    }
}

spec fn are_minimums_declared(parsed: ShootJson) -> Bool {
  every name, _ in parsed.minimums { parsed.rate_tables.has(name) }
}

spec fn contributors_match(
  vocabulary: Vocabulary,
  contributors: Map<Person, Contributor>,
  parsed: ShootJson,
) -> Bool {
  (every person, _ in contributors { parsed.contributors.has(Text(person)) })
    and every name, entry in parsed.contributors {
      contributors.get(Person(name)) is some(contributor)
        and contributor.role == entry.role
        and contributor.minimum == (parsed.minimums.get(entry.rate_table) else 0)
        and is_table(vocabulary, contributor.rates, entry.rate_table, parsed)
    }
}

spec fn tables_match(
  vocabulary: Vocabulary,
  tables: Map<Text, RateTable>,
  parsed: ShootJson,
) -> Bool {
  every name, rates in tables {
    is_table(vocabulary, rates, name, parsed)
      and every market, _ in rates { vocabulary.has_market(market) }
  }
}

spec fn is_table(vocabulary: Vocabulary, rates: RateTable, name: Text, parsed: ShootJson) -> Bool {
  parsed.rate_tables.get(name) is some(rows)
    and table_matches(vocabulary, rates, rows.map(entry => entry.row()))
}

spec fn agreements_match(
  vocabulary: Vocabulary,
  kept: [Agreement],
  entries: [AgreementJson],
) -> Bool {
  kept.size == entries.size
    and every i, entry in entries { agreement_matches(vocabulary, kept[i], entry) }
}

spec fn agreement_matches(
  vocabulary: Vocabulary,
  agreement: Agreement,
  entry: AgreementJson,
) -> Bool {
  agreement.title == entry.title
    and agreement.contributor == Person(entry.contributor)
    and agreement.licensee == Licensee(entry.licensee)
    and vocabulary.has_licensee(agreement.licensee)
    and rights_match(vocabulary, agreement.rights, entry.granted)
    and agreement.is_exclusive == entry.exclusive
    and agreement.same_rate_as.size == entry.same_rate_as.size
    and every i, name in entry.same_rate_as { agreement.same_rate_as[i] == Person(name) }
}

spec fn packages_match(vocabulary: Vocabulary, kept: offers.Offers, parsed: ShootJson) -> Bool {
  (every name: Text { kept.has(name) == parsed.packages.has(name) })
    and every name, offer in kept { is_package(vocabulary, offer, name, parsed) }
}

spec fn is_package(
  vocabulary: Vocabulary,
  offer: offers.Offer,
  name: Text,
  parsed: ShootJson,
) -> Bool {
  parsed.packages.get(name) is some(entry)
    and vocabulary.accepts(entry.territories, entry.media)
    and offer.months == entry.months
    and fees_match(offer.fees, entry, parsed)
    and every market: Market {
      offer.markets.has(market) == vocabulary.includes(entry.territories, entry.media, market)
    }
}

spec fn fees_match(fees: Map<Person, Fee>, entry: PackageJson, parsed: ShootJson) -> Bool {
  (every name, _ in entry.fees { parsed.rate_tables.has(name) })
    and every person: Person { fees.get(person) == fee_of(person, entry, parsed) }
}

spec fn fee_of(person: Person, entry: PackageJson, parsed: ShootJson) -> Fee? {
  contributor = try parsed.contributors.get(Text(person))
  entry.fees.get(contributor.rate_table)
}

spec fn request_matches(vocabulary: Vocabulary, request: Request, parsed: RequestJson) -> Bool {
  request.licensee == Licensee(parsed.licensee)
    and vocabulary.has_licensee(request.licensee)
    and rights_match(vocabulary, request.rights, parsed.wanted)
    and request.orders == parsed.packages
}

// An undeclared name would stand for nothing, and so lose a use. There mustn't be one.
spec fn rights_match(vocabulary: Vocabulary, all: Rights, entries: [UseJson]) -> Bool {
  is_declared = every entry in entries { vocabulary.accepts(entry.territories, entry.media) }
  is_declared and every market: Market {
    every month: Month {
      all.has(market, month) == lists(vocabulary, entries, market, month)
    }
  }
}

spec fn lists(vocabulary: Vocabulary, entries: [UseJson], market: Market, month: Month) -> Bool {
  any entry in entries {
    vocabulary.includes(entry.territories, entry.media, market) and entry.runs_in(month)
  }
}

spec fn UseJson.runs_in(self, month: Month) -> Bool {
  match @through {
    :month(last) => @from <= month <= last
    :perpetual => @from <= month
  }
}
