import ./samples { ada, bea, promise, shoot_of }

test "an agreement that names a stranger is refused" {
  var shoot = shoot_of([(ada, 100)], [])
  agreement = each(promise(ada, bea), promise(bea, ada))
  expect shoot.add_agreement(agreement) fails UnknownContributor { name: "Bea" }
  expect shoot.agreements.is_empty()
}
