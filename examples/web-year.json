{
  "licensee": "Mode Monthly",
  "uses": [],
  "packages": [{"name": "Web year", "from": "2027-03"}]
}
