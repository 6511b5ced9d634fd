{
  "licensee": "Mode Monthly",
  "uses": [
    {"territories": ["UK"], "media": ["print"], "from": "2027-03", "through": "2027-03"},
    {"territories": ["France"], "media": ["inside pages"], "from": "2027-05", "through": "2027-05"},
    {"territories": ["UK"], "media": ["online"], "from": "2027-03", "through": "2028-02"}
  ]
}
