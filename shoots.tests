import ./src/samples { ada, bea, promise, sam, shoot_of }

test "an agreement that names a stranger is refused" {
  var shoot = shoot_of([(ada, 100)], [])
  agreement = each(promise(ada, bea), promise(bea, ada))
  expect shoot.add_agreement(agreement) fails UnknownContributor { name: "Bea" }
  expect shoot.agreements.is_empty()
}

test "a stranger is noticed anywhere in a promise, and the earlier agreements stay" {
  var shoot = shoot_of([(ada, 100), (bea, 150)], [promise(bea, ada)])
  var agreement = promise(ada, bea)
  agreement.same_rate_as.insert(each(0, 1), sam)
  expect shoot.add_agreement(agreement) fails UnknownContributor { name: "Sam" }
  expect shoot.agreements == [promise(bea, ada)]
}
