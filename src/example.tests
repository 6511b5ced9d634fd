// Helpers for tests that edit the example shoot's file, and make Mode Monthly's requests of it.
import photo_license { Quote }
import photo_license/documents
import photo_license/reports
import photo_license/shoots { Money, Shoot }

pub const web_year: Str = embed "../examples/web-year.json"

pub fn edited(source: Str, original: Str, replacement: Str) -> Text {
  expect source.count(original) == 1
  source.replace(original, replacement)
}

pub fn one_use(territory: Str, medium: Str, month: Str) -> Text {
  """
    \{"territories": ["{territory}"], "media": ["{medium}"], "from": "{month}", "through": "{month}"}
    """
}

pub fn asking(territory: Str, medium: Str, month: Str) -> Text {
  `{"licensee": "Mode Monthly", "uses": [` + one_use(territory, medium, month) + "]}"
}

pub fn with_grant(source: Str, person: Str, granted: Str) -> Text {
  edited(
    source,
    `"agreements": [`,
    """
      "agreements": [
        \{"title": "Top-up", "contributor": "{person}", "licensee": "Mode Monthly",
         "uses": [{granted}]},
      """,
  )
}

pub fn quoted(source: Str, request: Str) -> Quote {
  shoot = documents.read_shoot(source)
  photo_license.quote(shoot, documents.read_request(shoot, request))
}

pub fn top_ups(source: Str, request: Str) -> List<Money> {
  quoted(source, request).top_ups.values().map(top_up => top_up.amount)
}

pub fn answer(source: Str, request: Str) -> Text {
  answer_from(documents.read_shoot(source), request)
}

pub fn answer_from(shoot: Shoot, request: Str) -> Text {
  wanted = documents.read_request(shoot, request)
  reports.describe_quote(shoot, photo_license.quote(shoot, wanted)) catch refusal {
    reports.describe_refusal(refusal)
  }
}
