{
  "territories": ["UK", "France", "Japan"],
  "territory_groups": {"Europe": ["UK", "France"], "World": ["Europe", "Japan"]},
  "media": ["inside pages", "cover", "online"],
  "media_groups": {"print": ["inside pages", "cover"]},
  "licensees": ["Mode Monthly", "Kiru"],
  "rate_tables": {
    "photography": [
      {"territories": ["World"], "media": ["inside pages"], "monthly": 600},
      {"territories": ["World"], "media": ["cover"], "monthly": 1500},
      {"territories": ["World"], "media": ["online"], "monthly": 45}
    ],
    "lead model": [
      {"territories": ["World"], "media": ["inside pages"], "monthly": 300},
      {"territories": ["World"], "media": ["cover"], "monthly": 900},
      {"territories": ["World"], "media": ["online"], "monthly": 20}
    ],
    "second model": [
      {"territories": ["World"], "media": ["print"], "monthly": 250},
      {"territories": ["World"], "media": ["online"], "monthly": 27.50}
    ],
    "styling": [
      {"territories": ["World"], "media": ["print"], "monthly": 120},
      {"territories": ["Europe"], "media": ["online"], "monthly": 10}
    ]
  },
  "minimums": {"photography": 250, "styling": 75},
  "contributors": {
    "Ines": {"role": "photographer", "rate_table": "photography"},
    "Ada": {"role": "model", "rate_table": "lead model"},
    "Bea": {"role": "model", "rate_table": "second model"},
    "Sam": {"role": "stylist", "rate_table": "styling"}
  },
  "agreements": [
    {
      "title": "Commission", "contributor": "Ines", "licensee": "Mode Monthly",
      "uses": [
        {"territories": ["UK"], "media": ["inside pages"], "from": "2027-03", "through": "2027-03"},
        {"territories": ["UK"], "media": ["online"], "from": "2027-03", "through": "2027-05"}
      ]
    },
    {
      "title": "Ada's release", "contributor": "Ada", "licensee": "Mode Monthly",
      "same_rate_as": ["Bea"],
      "uses": [
        {"territories": ["UK"], "media": ["inside pages"], "from": "2027-03", "through": "2027-03"}
      ]
    },
    {
      "title": "Bea's release", "contributor": "Bea", "licensee": "Mode Monthly",
      "same_rate_as": ["Ada"],
      "uses": [
        {"territories": ["UK"], "media": ["inside pages"], "from": "2027-03", "through": "2027-03"}
      ]
    },
    {
      "title": "Styling buyout", "contributor": "Sam", "licensee": "Mode Monthly",
      "uses": [
        {"territories": ["Europe"], "media": ["print"], "from": "2027-03", "through": "perpetual"}
      ]
    },
    {
      "title": "Japanese syndication", "contributor": "Ines", "licensee": "Kiru",
      "exclusive": true,
      "uses": [
        {"territories": ["Japan"], "media": ["print"], "from": "2027-04", "through": "2027-09"}
      ]
    }
  ],
  "packages": {
    "Web year": {
      "territories": ["Europe"], "media": ["online"], "months": 12,
      "fees": {"photography": 800, "lead model": 400, "second model": 500, "styling": 300}
    }
  }
}
