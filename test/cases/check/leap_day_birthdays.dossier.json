{
  "club": "Town",
  "as_of": "2026-09-01",
  "associations": {"England": ["Town", "City"], "Portugal": ["Porto"]},
  "players": [
    {"name": "Al", "born": "2008-02-29",
     "registrations": [{"club": "Town", "from": "2026-03-02"}]},
    {"name": "Bo", "born": "2008-02-29",
     "registrations": [{"club": "Town", "from": "2026-03-03"}]},
    {"name": "Cy", "born": "2008-02-29",
     "registrations": [
       {"club": "City", "from": "2020-07-01", "to": "2023-03-01"},
       {"club": "Town", "from": "2026-09-01"}]}
  ],
  "competitions": [
    {"name": "Cup", "limits": {"places": 3},
     "training": {"associations": ["England"], "from_age": 15, "to_age": 21, "window": "birthdays", "days": 1095, "loans_count_for": "borrower"},
     "list": ["Al", "Bo", "Cy"]}
  ]
}
