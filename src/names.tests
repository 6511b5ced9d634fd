// A shoot refuses a name that it hasn't declared, however the value that holds it was made.
import ../agreements { Agreement, Licensee, Request }
import ../documents
import ../photo_license
import ../reports
import ../rights { Market, Medium, Rights, Territory }
import ./samples { example_extension, example_shoot, ines, rights_of, span }
import ../shoots { Contributor, Rate, Shoot }

const mode = Licensee("Mode Monthly")
const kiru = Licensee("Kiru")
const june = span("2027-06", "2027-06")

fn market(territory: Str, medium: Str) -> Market {
  Market { territory: Territory(territory), medium: Medium(medium) }
}

fn exclusive_to(licensee: Licensee, take rights: Rights) -> Agreement {
  Agreement { title: "European covers", contributor: ines, licensee, rights, is_exclusive: true }
}

// Returns the refusal's text, or the total.
fn answer(shoot: Shoot, request: Request) -> Text {
  priced = photo_license.quote(shoot, request) catch e { return reports.describe_refusal(e) }
  "{priced.total}"
}

fn outcome_of_adding(edit shoot: Shoot, agreement: Agreement) -> Text {
  shoot.add_agreement(agreement) catch e { return "{e}" }
  "accepted"
}

test "an agreement with a misspelled name is refused, and leaves the shoot as it was" {
  (licensee, territory, medium, named) = each(
    ("Kiru", "france", "cover", `territory "france"`),
    ("Kiru", "France", "covers", `medium "covers"`),
    ("Kiru Japan", "France", "cover", `licensee "Kiru Japan"`),
  )
  var shoot = documents.read_shoot(example_shoot)
  agreement = exclusive_to(Licensee(licensee), rights_of([(market(territory, medium), june)]))
  expect outcome_of_adding(edit shoot, agreement) == "{named} hasn't been declared"
  expect shoot == documents.read_shoot(example_shoot)
}

test "a group can't pass for a territory in an agreement" {
  var shoot = documents.read_shoot(example_shoot)
  agreement = exclusive_to(each(kiru, mode), rights_of([(market("Europe", "cover"), june)]))
  expect outcome_of_adding(edit shoot, agreement) == `"Europe" is a group, not a single territory`
}

test "a misspelled licensee is refused, even with no uses" {
  shoot = documents.read_shoot(example_shoot)
  wanted = each(documents.read_request(shoot, example_extension).rights, Rights())
  expect answer(shoot, Request { licensee: Licensee("Mode monthly"), rights: wanted })
    == "Refused: licensee \"Mode monthly\" hasn't been declared.\n"
}
