{
  "licensee": "Mode Monthly",
  "uses": [{"territories": ["UK"], "media": ["online"], "from": "2027-06", "through": "2027-06"}]
}
