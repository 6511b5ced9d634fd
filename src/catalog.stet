// The names that a shoot declares for its territories or its media, and for groups of them.
//
// Groups are expanded before any rule sees them, and an undeclared name is refused. So neither
// "Europe" nor a misspelling can get around an exclusive right in France.

pub type Catalog { members: Map<Text, List<Text>> }

pub type NameError = unknown(Text) | repeated(Text)

pub NameError is Shown {
  fn text(self) -> Text {
    match self {
      :unknown(name) => "\"{name}\" hasn't been declared"
      :repeated(name) => "\"{name}\" is declared twice"
    }
  }
}

pub fn Catalog.new(names: [Text]) -> Catalog {
  var catalog = Catalog { members: Map() }
  for name in names { catalog.declare(name, [name]) }
  catalog
}

// A group may include groups that were added before it.
pub fn Catalog.add_group(edit self, name: Str, members: [Text]) { @declare(name, @expand(members)) }

fn Catalog.declare(edit self, name: Str, take members: List<Text>) {
  if @members.has(name) { fail NameError.repeated(name) }
  @members[name] = members
}

// Replaces each group with its members, and drops repeats.
pub fn Catalog.expand(self, names: [Text]) -> List<Text> {
  var expanded = Set<Text>()
  for name in names {
    expanded.extend(@members.get(name) else fail NameError.unknown(name))
  }

  expanded.keys()
}
