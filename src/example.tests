// The files in examples/, and helpers for tests that edit the example shoot and quote it.
import photo_license { Quote }
import photo_license/agreements { Licensee, Request }
import photo_license/documents
import photo_license/orders { Order }
import photo_license/rights { Rights }
import photo_license/shoots { Shoot }
import ./samples

pub const example_shoot: Str = embed "../examples/shoot.json"
pub const shoot_with_minimums: Str = embed "../examples/shoot-with-minimums.json"
pub const example_extension: Str = embed "../examples/extension.json"
pub const example_june_online: Str = embed "../examples/june-online.json"
pub const example_web_year: Str = embed "../examples/web-year.json"
pub const example_world_cover: Str = embed "../examples/world-cover.json"
pub const extension_report: Str = embed "../examples/extension.txt"
pub const web_year_report: Str = embed "../examples/web-year.txt"

pub const europe_group = `"Europe": ["UK", "France"]`
pub const world_group = `"World": ["Europe", "Japan"]`

pub const mode = Licensee("Mode Monthly")
pub const kiru = Licensee("Kiru")

pub fn edited(source: Str, original: Str, replacement: Str) -> Text {
  expect source.count(original) == 1
  source.replace(original, replacement)
}

pub fn edited_shoot(original: Str, replacement: Str) -> Shoot {
  documents.read_shoot(edited(example_shoot, original, replacement))
}

pub fn example_with_minimums(entries: Str) -> Text {
  edited(example_shoot, `"contributors":`, "\"minimums\": \{{entries}}, \"contributors\":")
}

pub fn use_json(territory: Str, medium: Str, from: Str, through: Str) -> Text {
  """
    \{"territories": ["{territory}"], "media": ["{medium}"], "from": "{from}", "through": "{through}"}
    """
}

pub fn one_use(territory: Str, medium: Str, month: Str) -> Text {
  use_json(territory, medium, month, month)
}

pub fn asking_for(entries: [Text]) -> Text {
  `{"licensee": "Mode Monthly", "uses": [` + entries.join(", ") + "]}"
}

pub fn asking(territory: Str, medium: Str, month: Str) -> Text {
  asking_for([one_use(territory, medium, month)])
}

pub fn with_grant(source: Str, person: Str, granted: Str) -> Text {
  edited(
    source,
    `"agreements": [`,
    """
      "agreements": [
        \{"title": "Top-up", "contributor": "{person}", "licensee": "Mode Monthly",
         "uses": [{granted}]},
      """,
  )
}

pub fn order(name: Str, from: Str) -> Order { Order { name, from: samples.month(from) } }

pub fn ordering(take orders: List<Order>) -> Request {
  Request { licensee: mode, rights: Rights(), orders }
}

pub fn web_years(starts: [Text]) -> Request {
  ordering(starts.map(from => order("Web year", from)))
}

pub fn quote_files(source: Str, request: Str) -> Quote {
  shoot = documents.read_shoot(source)
  photo_license.quote(shoot, documents.read_request(shoot, request))
}

pub fn answer_files(source: Str, request: Str) -> Text {
  shoot = documents.read_shoot(source)
  samples.answer(shoot, documents.read_request(shoot, request))
}
