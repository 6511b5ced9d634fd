fn territories() -> Catalog {
  var catalog = Catalog(:territory, ["UK", "France", "Japan"])
  catalog.add_group("Europe", ["UK", "France"])
  catalog.add_group("World", ["Europe", "Japan"])
  catalog
}

test "nested and overlapping groups give each name once" {
  expect territories().expand(["World"]) == ["UK", "France", "Japan"]
  expect territories().expand(["France", "Europe"]) == ["France", "UK"]
}

test "another spelling is refused" {
  expect territories().expand([each("france", "France ", "")]) fails :unknown(:territory, _)
}

test "a name has only one meaning" {
  expect Catalog(:territory, ["UK", "UK"]) fails :repeated(:territory, "UK")
  var catalog = territories()
  expect catalog.add_group("France", ["Japan"]) fails :repeated(:territory, "France")
}

test "a group can't include itself" {
  var catalog = territories()
  expect catalog.add_group("Asia", ["Asia"]) fails :unknown(:territory, "Asia")
}

test "a group with an unknown member isn't declared" {
  var catalog = territories()
  expect catalog.add_group("Asia", ["Japan", "Korea"]) fails :unknown(:territory, "Korea")
  expect catalog.expand(["UK", "Asia"]) fails :unknown(:territory, "Asia")
}

test "a group of one isn't a single name" {
  var catalog = territories()
  catalog.add_group("Britain", ["UK"])
  catalog.check_single("UK")
  expect catalog.check_single("Britain") fails :group(:territory, "Britain")
}
