import ./agreements { Agreement }
import ./offers { Package }
import ./src/samples { ada, bea, ines, magazine, promise, rival, sam, shoot_of, uk_print }

// Describes each contributor's rate, in their order.
fn rates(shoot: Shoot) -> List<Text> {
  shoot.contributors.keys().map(person => {
    best = best_rate(shoot, peers_of(shoot, magazine, person), uk_print) else return "no rate"
    "{best.monthly} from {best.source}"
  })
}

test "a promise raises the one who was given it" {
  expect rates(shoot_of([(ada, 100), (bea, 150)], [promise(ada, bea)]))
    == ["150.00 from Bea", "150.00 from Bea"]
}

test "a promise never lowers a rate, and doesn't work backward" {
  expect rates(shoot_of([(ada, 150), (bea, 100)], [promise(ada, bea)]))
    == ["150.00 from Ada", "100.00 from Bea"]
}

test "a raise passes along a chain" {
  shoot = shoot_of([(sam, 50), (ada, 100), (bea, 150)], [promise(sam, ada), promise(ada, bea)])
  expect rates(shoot) == ["150.00 from Bea", "150.00 from Bea", "150.00 from Bea"]
}

test "a circle settles at its highest table rate" {
  circle = [promise(ada, bea), promise(bea, sam), promise(sam, ada), promise(sam, sam)]
  expect rates(shoot_of([(ada, 100), (bea, 150), (sam, 50), (ines, 900)], circle))
    == ["150.00 from Bea", "150.00 from Bea", "150.00 from Bea", "900.00 from Ines"]
}

test "in a tie, each keeps their own rate" {
  expect rates(shoot_of([(ada, 100), (bea, 100)], [promise(ada, bea), promise(bea, ada)]))
    == ["100.00 from Ada", "100.00 from Bea"]
}

test "a gap in a table is passed over when rates are compared" {
  tables: List<(Person, Rate?)> = [(sam, each(50, none)), (ada, none), (bea, 150), (ines, none)]
  expect rates(shoot_of(tables, [promise(sam, ada), promise(ada, bea)]))
    == ["150.00 from Bea", "150.00 from Bea", "150.00 from Bea", "no rate"]
}

test "another licensee's promise doesn't bind this one" {
  theirs = Agreement { ..promise(ada, bea), licensee: rival }
  expect rates(shoot_of([(ada, 100), (bea, 150)], [theirs]))
    == ["100.00 from Ada", "150.00 from Bea"]
}

test "a tie between colleagues' fees goes the same way as one between their rates" {
  (first, second) = each((ada, bea), (bea, ada))
  var shoot =
    shoot_of([(sam, 50), (ada, 100), (bea, 100)], [promise(sam, first), promise(sam, second)])
  shoot.add_package("Issue", Package {
    territories: ["UK"],
    media: ["print"],
    months: 1,
    fees: Map.of_pairs([(sam, 5), (ada, 10), (bea, 10)]),
  })

  peers = peers_of(shoot, magazine, sam)
  expect best_fee(shoot.packages["Issue"], peers)?.source
    == best_rate(shoot, peers, uk_print)?.source
}
