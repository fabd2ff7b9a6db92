{
  "club": "Town",
  "as_of": "2026-09-01",
  "associations": {"England": ["Town", "City"], "Portugal": ["Porto"]},
  "players": [
    {"name": "Al", "born": "2000-01-01",
     "registrations": [{"club": "Town", "from": "2014-07-01"}]},
    {"name": "Bo", "born": "2000-01-01",
     "registrations": [{"club": "Town", "from": "2022-07-01"}],
     "loans": [{"club": "City", "from": "2026-09-01", "to": "2026-09-01"}]},
    {"name": "Cy", "born": "2000-01-01",
     "registrations": [{"club": "City", "from": "2014-07-01"}],
     "loans": [{"club": "Town", "from": "2026-07-01", "to": "2027-06-30"}]},
    {"name": "Dan", "born": "2005-01-01",
     "registrations": [{"club": "Town", "from": "2024-01-01"}],
     "loans": [{"club": "City", "from": "2025-09-01", "to": "2025-09-01"}]},
    {"name": "Eli", "born": "2005-01-01",
     "registrations": [
       {"club": "Town", "from": "2023-09-02", "to": "2024-06-30"},
       {"club": "Town", "from": "2024-07-01"}],
     "loans": [{"club": "City", "from": "2025-09-01", "to": "2025-09-01"}]},
    {"name": "Fin", "born": "2005-01-01",
     "registrations": [{"club": "Town", "from": "2024-09-01"}]}
  ],
  "competitions": [
    {"name": "Cup", "limits": {"places": 4, "reserved": 2, "reserved_for_club_trained": 1},
     "training": {"associations": ["England"], "from_age": 15, "to_age": 21, "window": "birthdays", "days": 1095, "loans_count_for": "parent"},
     "exemptions": [{"born_from": "2005-01-01", "unbroken_days_at_club": 730, "from_age": 15}],
     "list": ["Al", "Bo", "Al", "Cy", "Dan", "Eli"]}
  ]
}
