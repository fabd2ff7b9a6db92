{
  "club": "Town",
  "as_of": "2026-09-01",
  "associations": {"England": ["Town", "City"], "Portugal": ["Porto"]},
  "players": [
    {"name": "Al", "born": "2000-01-01",
     "registrations": [{"club": "Town", "from": "2014-07-01"}]},
    {"name": "Bo", "born": "2007-01-01",
     "registrations": [{"club": "Town", "from": "2024-07-01"}],
     "loans": [
       {"club": "Porto", "from": "2026-07-01", "to": "2026-12-31"},
       {"club": "Porto", "from": "2027-02-01", "to": "2027-05-31"}]}
  ],
  "competitions": [
    {"name": "League", "limits": {"places": 2},
     "training": {"associations": ["England"], "from_age": 15, "to_age": 21, "window": "birthdays", "days": 1095, "loans_count_for": "parent"},
     "list": ["Al", "Bo"]},
    {"name": "Cup", "limits": {"places": 2, "reserved": 1},
     "training": {"associations": ["England"], "from_age": 15, "to_age": 21, "window": "birthdays", "days": 1095, "loans_count_for": "borrower"},
     "list": ["Al"]}
  ]
}
