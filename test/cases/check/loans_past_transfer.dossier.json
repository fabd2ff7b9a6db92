{
  "club": "Town",
  "as_of": "2026-09-01",
  "associations": {"England": ["Town", "City"], "Portugal": ["Porto"]},
  "players": [
    {"name": "Al", "born": "2008-01-01",
     "registrations": [
       {"club": "Town", "from": "2024-07-01", "to": "2026-09-30"},
       {"club": "City", "from": "2026-10-01"}],
     "loans": [{"club": "Porto", "from": "2026-09-01", "to": "2026-12-31"}]},
    {"name": "Bo", "born": "2008-01-01",
     "registrations": [
       {"club": "Town", "from": "2024-07-01", "to": "2026-09-30"},
       {"club": "City", "from": "2026-10-01"}],
     "loans": [{"club": "Porto", "from": "2026-09-02", "to": "2026-12-31"}]}
  ],
  "competitions": [
    {"name": "Cup", "limits": {"places": 2},
     "training": {"associations": ["England"], "from_age": 15, "to_age": 21, "window": "birthdays", "days": 1095, "loans_count_for": "borrower"},
     "list": ["Bo"]}
  ]
}
