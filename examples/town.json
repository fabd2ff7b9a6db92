{
  "club": "Town",
  "as_of": "2026-09-01",
  "associations": {"England": ["Town"], "Portugal": ["Porto"]},
  "players": [
    {"name": "Al", "born": "2000-01-01",
     "registrations": [{"club": "Town", "from": "2014-07-01"}]},
    {"name": "Bo", "born": "2007-01-01",
     "registrations": [{"club": "Town", "from": "2024-07-01"}]},
    {"name": "Cy", "born": "2000-01-01",
     "registrations": [{"club": "Porto", "from": "2014-07-01", "to": "2022-06-30"},
                       {"club": "Town", "from": "2022-07-01"}]}
  ],
  "competitions": [
    {"name": "Cup",
     "limits": {"places": 3, "reserved": 2},
     "training": {"associations": ["England"], "from_age": 15, "to_age": 21,
                  "window": "birthdays", "days": 1095, "loans_count_for": "borrower"},
     "list": ["Al", "Bo", "Cy"]}
  ]
}
