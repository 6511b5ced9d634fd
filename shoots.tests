import ./src/samples { ada, bea, promise, sam, shoot_of, uk_print }

test "an agreement that names a stranger is refused" {
  var shoot = shoot_of([(ada, 100)], [])
  agreement = each(promise(ada, bea), promise(bea, ada))
  expect shoot.add_agreement(agreement) fails UnknownContributor { name: "Bea" }
  expect shoot.agreements.is_empty()
}

test "a stranger is noticed anywhere in a promise, and the earlier agreements stay" {
  var shoot = shoot_of([(ada, 100), (bea, 150)], [promise(bea, ada)])
  var agreement = promise(ada, bea)
  agreement.same_rate_as.insert(each(0, 1), sam)
  expect shoot.add_agreement(agreement) fails UnknownContributor { name: "Sam" }
  expect shoot.agreements == [promise(bea, ada)]
}

fn print_year() -> Package {
  Package {
    territories: ["UK", "UK"],
    media: ["print"],
    months: 12,
    fees: Map.of_pairs([(ada, 800)]),
  }
}

test "a package has each of its markets once, and its name can't be used again" {
  var shoot = shoot_of([(ada, 100)], [])
  shoot.add_package("Year", print_year())
  expect shoot.packages["Year"].markets.keys() == [uk_print]

  shorter = Package { ..print_year(), months: 1 }
  expect shoot.add_package("Year", shorter) fails NameError.repeated(:package, "Year")
  expect shoot.packages["Year"].months == 12
}

test "a package with an undeclared name, no names or a stranger's fee is refused" {
  var shoot = shoot_of([(bea, 100)], [])
  misspelled = Package { ..print_year(), territories: ["Frence"] }
  expect shoot.add_package("Year", misspelled) fails NameError.unknown(:territory, "Frence")

  nowhere = Package { ..print_year(), media: [] }
  expect shoot.add_package("Year", nowhere) fails NameError.empty(:medium)
  expect shoot.add_package("Year", print_year()) fails UnknownContributor { name: "Ada" }
  expect shoot.packages.is_empty()
}
