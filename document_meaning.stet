// What a decoded shoot or request means. The claims in documents.stet are stated in these terms.
part of documents

spec fn ShootDocument.matches(self, parsed: ShootJson) -> Bool {
  catalog_matches(@vocabulary.territories, parsed.territories, parsed.territory_groups)
    and catalog_matches(@vocabulary.media, parsed.media, parsed.media_groups)
    and (every name: Text {
      @vocabulary.licensees.has(name) == parsed.licensees.has(name)
    })
    and @vocabulary.contributors_match(@shoot.contributors, parsed)
    and @vocabulary.agreements_match(@shoot.agreements, parsed.agreements)
}

spec fn catalog_matches(declared: Catalog, names: [Text], groups: Map<Text, Names>) -> Bool {
  (every name: Text {
    declared.declares(name) == (names.has(name) or groups.has(name))
  })
    and (every name in names { is_plain(declared, name) })
    and (every name, members in groups { is_group(declared, name, members) })
}

spec fn is_plain(declared: Catalog, name: Text) -> Bool {
  every member: Text { declared.stands_for(name, member) == (member == name) }
}

// A group stands for all that its members do, and for nothing else.
spec fn is_group(declared: Catalog, name: Text, members: [Text]) -> Bool {
  declared.declares_all(members) and every member: Text {
    declared.stands_for(name, member) == declared.includes(members, member)
  }
}

spec fn Vocabulary.contributors_match(
  self,
  contributors: Map<Person, Contributor>,
  parsed: ShootJson,
) -> Bool {
  (every person, _ in contributors { parsed.contributors.has(Text(person)) })
    and every name, entry in parsed.contributors {
      contributors.get(Person(name)) is some(contributor)
        and contributor.role == entry.role
        and @is_table(contributor.rates, entry.rate_table, parsed)
    }
}

spec fn Vocabulary.is_table(self, rates: RateTable, name: Text, parsed: ShootJson) -> Bool {
  parsed.rate_tables.get(name) is some(rows) and @table_matches(rates, rows)
}

// Every row's rate applies to each of its markets, and no other market has a rate.
spec fn Vocabulary.table_matches(self, rates: RateTable, rows: [RateJson]) -> Bool {
  opaque
  every market: Market {
    rates.has(market) == (any row in rows { @includes(row.territories, row.media, market) })
      and every row in rows {
        if @includes(row.territories, row.media, market) { rates.get(market) == row.monthly }
      }
  }
}

spec fn Vocabulary.agreements_match(self, kept: [Agreement], entries: [AgreementJson]) -> Bool {
  kept.size == entries.size and every i, entry in entries { @agreement_matches(kept[i], entry) }
}

spec fn Vocabulary.agreement_matches(self, agreement: Agreement, entry: AgreementJson) -> Bool {
  agreement.title == entry.title
    and agreement.contributor == Person(entry.contributor)
    and agreement.licensee == Licensee(entry.licensee)
    and @licensees.has(entry.licensee)
    and @rights_match(agreement.rights, entry.granted)
    and agreement.is_exclusive == entry.exclusive
    and agreement.same_rate_as.size == entry.same_rate_as.size
    and every i, name in entry.same_rate_as { agreement.same_rate_as[i] == Person(name) }
}

spec fn Vocabulary.request_matches(self, request: Request, parsed: RequestJson) -> Bool {
  request.licensee == Licensee(parsed.licensee)
    and @licensees.has(parsed.licensee)
    and @rights_match(request.rights, parsed.wanted)
}

// An undeclared name would stand for nothing, and so lose a use. There mustn't be one.
spec fn Vocabulary.rights_match(self, all: Rights, entries: [UseJson]) -> Bool {
  is_declared = every entry in entries { @declares(entry.territories, entry.media) }
  is_declared and every market: Market {
    every month: Month { all.has(market, month) == @lists(entries, market, month) }
  }
}

spec fn Vocabulary.lists(self, entries: [UseJson], market: Market, month: Month) -> Bool {
  any entry in entries {
    @includes(entry.territories, entry.media, market) and entry.runs_in(month)
  }
}

spec fn Vocabulary.declares(self, territory_names: [Text], media_names: [Text]) -> Bool {
  @territories.declares_all(territory_names) and @media.declares_all(media_names)
}

spec fn Vocabulary.includes(
  self,
  territory_names: [Text],
  media_names: [Text],
  market: Market,
) -> Bool {
  @territories.includes(territory_names, Text(market.territory))
    and @media.includes(media_names, Text(market.medium))
}

spec fn UseJson.runs_in(self, month: Month) -> Bool {
  match @through {
    :month(last) => @from <= month <= last
    :perpetual => @from <= month
  }
}
