import ./src/example {
  asking, edited, example_extension, example_shoot, example_world_cover, one_use, quote_files,
}
import ./photo_license
import ./rights { Medium, Territory }
import ./src/samples { ada, bea, sam, span, top_ups }

// Returns the complaint about the example shoot, once some of its text is replaced.
fn shoot_error(original: Str, replacement: Str) -> Text {
  _ = read_shoot(example_shoot.replace(original, replacement)) catch e { return e.message }
  "accepted"
}

fn request_error(original: Str, replacement: Str) -> Text {
  shoot = read_shoot(example_shoot)
  _ = read_request(shoot, example_extension.replace(original, replacement)) catch e {
    return e.message
  }

  "accepted"
}

test "a cover, a foreign edition and a year online" {
  shoot = read_shoot(example_shoot)
  priced = photo_license.quote(shoot, read_request(shoot, example_extension))

  // Ines gets 1500 + 600 + 9 * 45, each model 900 + 300 + 12 * 27.50, and Sam 12 * 10.
  expect top_ups(priced) == [2505, 1530, 1530, 120]
}

test "groups on either side don't hide an exclusive right" {
  shoot = read_shoot(example_shoot)
  request = read_request(shoot, example_world_cover)
  expect photo_license.quote(shoot, request) fails :exclusive([_])
}

test "your own exclusive right is held, and another licensee's promises raise nobody" {
  request = edited(asking("Japan", "cover", "2027-08"), "Mode Monthly", "Kiru")
  priced = quote_files(example_shoot, request)
  expect top_ups(priced) == [0, 900, 250, 120] and priced.still_to_sign() == [ada, bea, sam]
}

test "a perpetual right lasts to the end of the calendar" {
  buyout = read_shoot(example_shoot).agreements[3]
  uk_cover = Market { territory: Territory("UK"), medium: Medium("cover") }
  expect buyout.rights.by_market[uk_cover].spans == [span("2027-03", "9999-12")]
}

test "an agreement isn't exclusive unless it says so" {
  expect read_shoot(example_shoot).agreements.map(agreement => agreement.is_exclusive)
    == [false, false, false, false, true]
}

test "an agreement can be exclusive and promise several people's rates" {
  source = example_shoot.replace(`["Bea"]`, `["Bea", "Ines"], "exclusive": true`)
  release = read_shoot(source).agreements[1]
  expect release.is_exclusive and release.same_rate_as == [Person("Bea"), Person("Ines")]
}

test "an agreement that isn't exclusive may have no uses, and its promises count" {
  start = "[\"Bea\"],\n      \"uses\": [\n        "
  source = edited(example_shoot, start + one_use("UK", "inside pages", "2027-03"), start)
  expect top_ups(quote_files(source, asking("UK", "online", "2027-06"))) == [45, 27.50, 27.50, 10]
}

test "a group can't be empty, or contain itself" {
  expect shoot_error(`["UK", "France"]`, "[]") == `"territory_groups.*, line 3": can't be empty`
  expect shoot_error(`["UK", "France"]`, `["World"]`) == `territory group "Europe" contains itself`
}

test "a shoot needs a contributor" {
  source = """
    \{"territories": ["UK"], "media": ["cover"], "licensees": ["Mode"],
     "rate_tables": \{}, "contributors": \{}, "agreements": []}
    """
  expect read_shoot(source) fails InvalidDocument { message: `"contributors": can't be empty` }
}

test "every name has to be declared" {
  expect shoot_error(`["Japan"]`, `["Nippon"]`)
    == `agreement "Japanese syndication": territory "Nippon" hasn't been declared`
  expect shoot_error(`: "Kiru"`, `: "kiru"`)
    == `agreement "Japanese syndication": licensee "kiru" hasn't been declared`
  expect shoot_error(`["Bea"]`, `["Bee"]`)
    == `agreement "Ada's release": contributor "Bee" hasn't been declared`
  expect shoot_error(`["cover"]`, `["front"]`)
    == `rate table "photography": medium "front" hasn't been declared`
  expect shoot_error(`: "styling"`, `: "hair"`) == `rate table "hair" hasn't been declared`
  expect shoot_error(`"Europe":`, `"UK":`) == `territory "UK" is declared twice`
  expect request_error("France", "FR") == `territory "FR" hasn't been declared`
  expect request_error("Mode Monthly", "Mode") == `licensee "Mode" hasn't been declared`
}

test "a rate has to be exact, unambiguous and not negative" {
  expect shoot_error("27.50", "-1") == `"rate_tables.*[1].monthly, line 20": can't be negative`
  expect shoot_error("27.50", "-0.01") == `"rate_tables.*[1].monthly, line 20": can't be negative`
  expect shoot_error("27.50", "27.505")
    == `"rate_tables.*[1].monthly, line 20": must have at most 2 digits after the point`
  expect shoot_error(`["cover"]`, `["print"]`)
    == `rate table "photography": inside pages in UK has two rates, 600.00 and 1500.00`
}

test "two rows may overlap if they give the same rate" {
  expect shoot_error(`["online"], "monthly": 10}`, `["cover"], "monthly": 120}`) == "accepted"
}

test "contributors can share a rate table" {
  shoot = read_shoot(example_shoot.replace(`: "second model"`, `: "lead model"`))
  expect shoot.contributors[Person("Bea")].rates == shoot.contributors[Person("Ada")].rates
}

// With a default, a forgotten rate could mean free, and a forgotten end could mean perpetual.
test "a price, a term or a list of rights can't be left out" {
  expect shoot_error(`, "monthly": 27.50`, "") == `"rate_tables.*[1].monthly, line 21": is needed`
  expect shoot_error(`, "from": "2027-04"`, "") == `"agreements[4].uses[0].from": is needed`
  expect shoot_error(`, "through": "perpetual"`, "") == `"agreements[3].uses[0].through": is needed`

  bare = `{"title": "Buyout", "contributor": "Ines", "licensee": "Kiru", "exclusive": true}`
  expect shoot_error(`"agreements": [`, `"agreements": [` + bare + ",")
    == `"agreements[0].uses": is needed`

  (start, _) = example_shoot.cut_text(",\n  \"agreements\"")
  expect read_shoot(start + "}") fails InvalidDocument { message: `"agreements": is needed` }
  expect request_error(example_extension, `{"licensee": "Kiru"}`) == `"uses": is needed`
}

test "a misspelled or repeated field is refused" {
  expect shoot_error(`"exclusive"`, `"exclusiv"`)
    == `"agreements[4]": line 63: exclusiv isn't allowed here. Did you mean exclusive?`
  expect shoot_error(`"Bea":`, `"Ada":`) == `"contributors.*, line 30": appears twice`
  expect shoot_error("true", `true, "exclusive": false`)
    == `"agreements[4].exclusive": appears twice`
}

test "a request can't ask for exclusivity, or list its uses twice" {
  expect request_error(`"uses"`, `"exclusive": true, "uses"`)
    == `line 3: the name at column 3 isn't allowed here`
  expect request_error(`"uses"`, `"uses": [], "uses"`) == `"uses": appears twice`
}

test "a requested use needs a place, and months that can be counted" {
  expect request_error("2028-02", "2027-02") == "a use ends in 2027-02, before it starts in 2027-03"
  expect request_error("2028-02", "perpetual")
    == "a request can't be perpetual, since it's priced by the month"
  expect request_error(`"2027-03"}`, `"perpetual"}`)
    == "a request can't be perpetual, since it's priced by the month"
  expect request_error("2028-02", "2028-13")
    == `"uses[2].through": must be a month, such as 2027-03, or perpetual`
  expect request_error(`["France"]`, "[]") == `"uses[1].territories": can't be empty`
  expect request_error(`["online"]`, "[]") == `"uses[2].media": can't be empty`
}

test "a table's fee goes to everyone who is paid from it, even if that's nobody" {
  source =
    example_shoot.replace(`: "second model"`, `: "lead model"`).replace(`, "styling": 300`, "")
  expect read_shoot(source).packages["Web year"].fees.map((person, fee) => "{person} {fee}")
    == ["Ines 800.00", "Ada 400.00", "Bea 400.00"]
}

test "a package's names have to be declared" {
  expect shoot_error(`"styling": 300`, `"Styling": 300`)
    == `package "Web year": rate table "Styling" hasn't been declared`

  scope = `["Europe"], "media": ["online"], "months"`
  expect shoot_error(scope, scope.replace("Europe", "Frence"))
    == `package "Web year": territory "Frence" hasn't been declared`
  expect shoot_error(scope, scope.replace(`"online"`, ""))
    == `"packages.*.media, line 71": can't be empty`
}

test "a fee is written like a rate, and a package lasts some whole months" {
  expect shoot_error("800", "-1") == `"packages.*.fees.*, line 72": can't be negative`
  expect shoot_error("800", "0.001")
    == `"packages.*.fees.*, line 72": must have at most 2 digits after the point`
  expect shoot_error(`"months": 12`, `"months": 0`)
    == `"packages.*.months, line 71": must be at least 1`
  expect shoot_error(`"months": 12`, `"months": 1.5`)
    == `"packages.*.months, line 71": must be a whole number`
}

test "a damaged shoot never causes a panic" (position: u16, new_byte: u8?) {
  var source = copy example_shoot.bytes
  at = Int(position) % source.size
  if new_byte is some(byte) { source[at] = byte } else { source.truncate(at) }
  shoot = read_shoot(source) catch _ { return }
  _ = photo_license.quote(shoot, read_request(shoot, example_extension)) catch _ { return }
}
