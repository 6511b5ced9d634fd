// A shoot refuses a name that it hasn't declared, however the value that holds it was made.
import ../agreements { Agreement, Licensee, Request }
import ../documents
import ../photo_license
import ../reports
import ../rights { Market, Medium, Rights, Territory }
import ./example { example_extension, example_shoot, kiru, mode }
import ./samples { answer, ines, rights_of, sam, span }
import ../shoots { Money, Rate, Shoot }
import ../vocabularies { NameError }

const june = span("2027-06", "2027-06")

fn market(territory: Str, medium: Str) -> Market {
  Market { territory: Territory(territory), medium: Medium(medium) }
}

fn exclusive_covers(licensee: Licensee, take rights: Rights) -> Agreement {
  Agreement { title: "European covers", contributor: ines, licensee, rights, is_exclusive: true }
}

fn outcome_of_adding(edit shoot: Shoot, agreement: Agreement) -> Text {
  shoot.add_agreement(agreement) catch e { return "{e}" }
  "accepted"
}

test "an agreement with a misspelled name is refused, and leaves the shoot as it was" {
  (licensee, territory, medium, named) = each(
    ("Kiru", "france", "cover", `territory "france"`),
    ("Kiru", "France", "covers", `medium "covers"`),
    ("Kiru Japan", "France", "cover", `licensee "Kiru Japan"`),
  )
  var shoot = documents.read_shoot(example_shoot)
  agreement = exclusive_covers(Licensee(licensee), rights_of([(market(territory, medium), june)]))
  expect outcome_of_adding(edit shoot, agreement) == "{named} hasn't been declared"
  expect shoot == documents.read_shoot(example_shoot)
}

test "a group can't pass for a territory in an agreement" {
  var shoot = documents.read_shoot(example_shoot)
  agreement = exclusive_covers(each(kiru, mode), rights_of([(market("Europe", "cover"), june)]))
  expect outcome_of_adding(edit shoot, agreement) == `"Europe" is a group, not a single territory`
}

test "a misspelled licensee is refused, even with no uses" {
  shoot = documents.read_shoot(example_shoot)
  wanted = each(documents.read_request(shoot, example_extension).rights, Rights())
  expect answer(shoot, Request { licensee: Licensee("Mode monthly"), rights: wanted })
    == "Refused: licensee \"Mode monthly\" hasn't been declared.\n"
}

test "a request's undeclared name comes ahead of every other refusal" {
  var contributors = documents.read_shoot(example_shoot).contributors
  contributors[ines].rates[market("UK", "cover")] = Rate(Money.units(Int.max_value()))
  var shoot = Shoot(documents.read_shoot(example_shoot).vocabulary, contributors)
  shoot.add_agreement(exclusive_covers(kiru, rights_of([(market("Japan", "cover"), june)])))

  (refused, reason) = each(
    (market("Japan", "cover"), "exclusive right"),
    (market("Japan", "online"), "no rate"),
    (market("UK", "cover"), "the price is over"),
  )
  var request = Request { licensee: mode, rights: rights_of([(refused, june)]) }
  expect answer(shoot, request).contains(reason)

  request.rights.add(market("Frence", "cover"), june)
  expect photo_license.quote(shoot, request) fails :bad_name(:unknown(:territory, "Frence"))
}

test "a group can't pass for a territory or a medium in a request" {
  shoot = documents.read_shoot(example_shoot)
  europe = Request { licensee: mode, rights: rights_of([(market("Europe", "cover"), june)]) }
  expect photo_license.quote(shoot, europe) fails :bad_name(:group(:territory, "Europe"))

  print = Request { licensee: mode, rights: rights_of([(market("UK", "print"), june)]) }
  expect photo_license.quote(shoot, print) fails :bad_name(:group(:medium, "print"))
}

test "a rate for a misspelled name or a group is refused, though nobody would be paid it" {
  example = documents.read_shoot(example_shoot)
  var contributors = example.contributors
  contributors[sam].rates[market("Uk", "online")] = 0
  expect Shoot(example.vocabulary, contributors) fails NameError.unknown(:territory, "Uk")

  contributors = example.contributors
  contributors[sam].rates[market("UK", "print")] = 0
  expect Shoot(example.vocabulary, contributors) fails NameError.group(:medium, "print")
}
