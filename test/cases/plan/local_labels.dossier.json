{
  "club": "Town",
  "as_of": "2026-09-01",
  "associations": {"England": ["Town", "City"], "Portugal": ["Porto"]},
  "players": [
    {"name": "Fin", "born": "2006-06-01",
     "registrations": [
       {"club": "City", "from": "2024-01-01", "to": "2026-06-30"},
       {"club": "Town", "from": "2026-07-01"}]},
    {"name": "Gus", "born": "2009-06-01",
     "registrations": [
       {"club": "City", "from": "2024-07-01", "to": "2025-06-30"},
       {"club": "Town", "from": "2025-07-01"}]},
    {"name": "Hal", "born": "2009-06-01",
     "registrations": [
       {"club": "City", "from": "2024-07-01", "to": "2025-06-30"},
       {"club": "Town", "from": "2025-07-01"}]}
  ],
  "competitions": [
    {"name": "Cup", "limits": {"places": 3, "reserved": 2, "reserved_for_club_trained": 1},
     "training": {"associations": ["England"], "from_age": 15, "to_age": 21, "window": "birthdays", "days": 1095, "loans_count_for": "borrower"},
     "list": []}
  ]
}
