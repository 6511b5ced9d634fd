{
  "licensee": "Mode Monthly",
  "uses": [{"territories": ["World"], "media": ["cover"], "from": "2027-08", "through": "2027-10"}]
}
