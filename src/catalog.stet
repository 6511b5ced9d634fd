// The names that a shoot declares for its territories or its media, and for groups of them.
//
// Groups are expanded before any rule sees them, and an undeclared name is refused. So neither
// "Europe" nor a misspelling can get around an exclusive right in France.

pub type Catalog { pub readonly kind: NameKind, members: Map<Text, List<Text>> }
  // No group is left unexpanded inside another: each member stands for just itself.
  claim every _, listed in @members {
    every member in listed { @members.get(member) == [member] }
  }

pub type NameKind = territory | medium | licensee | package

pub type NameError =
  | unknown(kind: NameKind, name: Text)
  | group(kind: NameKind, name: Text)  // A group was given where only a single name will do.
  | repeated(kind: NameKind, name: Text)
  | empty(kind: NameKind)                 // A list has no names in it.
  | circular(kind: NameKind, name: Text)  // This group contains itself, perhaps through others.

pub NameError is Shown {
  fn text(self) -> Text {
    match self {
      :unknown(kind, name) => "{kind.name} \"{name}\" hasn't been declared"
      :group(kind, name) => "\"{name}\" is a group, not a single {kind.name}"
      :repeated(kind, name) => "{kind.name} \"{name}\" is declared twice"
      :empty(kind) => "at least one {kind.name} has to be listed"
      :circular(kind, name) => "{kind.name} group \"{name}\" contains itself"
    }
  }
}

pub spec fn Catalog.declares(self, name: Text) -> Bool { @members.has(name) }

pub spec fn Catalog.stands_for(self, name: Text, member: Text) -> Bool {
  @members.get(name) is some(listed) and listed.has(member)
}

// True for a territory or a medium of its own, and false for a group, even a group of one.
pub spec fn Catalog.is_single(self, name: Text) -> Bool { @stands_for(name, name) }

// True if the error gives this name and its kind, and says truly why it isn't a single one.
pub spec fn Catalog.is_error_for(self, error: NameError, name: Text) -> Bool {
  match error {
    :unknown(kind, named) => kind == @kind and named == name and not @declares(name)
    :group(kind, named) =>
      kind == @kind and named == name and @declares(name) and not @is_single(name)
    else => false
  }
}

// An empty list is refused too, since a right that listed no names would be lost.
pub spec fn Catalog.accepts(self, names: [Text]) -> Bool {
  not names.is_empty() and every name in names { @declares(name) }
}

pub spec fn Catalog.includes(self, names: [Text], member: Text) -> Bool {
  any name in names { @stands_for(name, member) }
}

pub fn Catalog.new(kind: NameKind, names: [Text]) -> Catalog {
  claim succeeds
    == (not names.is_empty() and every later, name in names { not names[..later].has(name) })
  claim if succeeds {
    every name: Text { result.declares(name) == names.has(name) }
  }

  claim if succeeds {
    every name: Text {
      every member: Text {
        result.stands_for(name, member) == (names.has(name) and member == name)
      }
    }
  }

  if names.is_empty() { fail NameError.empty(kind) }
  var catalog = Catalog { kind, members: Map() }
  for name in names { catalog.declare(name, [name]) }
  catalog
}

// A group may include groups that were added before it.
pub fn Catalog.add_group(edit self, name: Str, members: [Text]) {
  spec before = old self

  claim succeeds == (not before.declares(name) and before.accepts(members))
  claim if fails { identical(self, before) }
  claim if succeeds {
    every other: Text {
      @declares(other) == (other == name or before.declares(other))
    }
  }

  // The group stands for exactly its members, and no other name's meaning changes.
  claim if succeeds {
    every other: Text {
      every member: Text {
        @stands_for(other, member)
          == if other == name {
            before.includes(members, member)
          } else {
            before.stands_for(other, member)
          }
      }
    }
  }

  @declare(name, @expand(members))
}

fn Catalog.declare(edit self, name: Str, take members: List<Text>) {
  proved require members == [name] or every member in members { @members.get(member) == [member] }

  if @members.has(name) { fail NameError.repeated(@kind, name) }
  @members[name] = members
}

pub fn Catalog.check_single(self, name: Str) {
  claim succeeds == @is_single(name)
  claim if fails NameError(error) { @is_error_for(error, name) }

  listed = @members.get(name) else fail NameError.unknown(@kind, name)
  if listed.size != 1 or listed[0] != name { fail NameError.group(@kind, name) }
}

// Replaces each group with its members, and drops repeats.
pub fn Catalog.expand(self, names: [Text]) -> List<Text> {
  claim succeeds == @accepts(names)
  claim if succeeds {
    every member: Text { result.has(member) == @includes(names, member) }
  }

  if names.is_empty() { fail NameError.empty(@kind) }
  var expanded = Set<Text>()
  for at, name in names {
    invariant every member: Text { expanded.has(member) == @includes(names[..at], member) }

    expanded.extend(@members.get(name) else fail NameError.unknown(@kind, name))
  }

  expanded.into_list()
}
