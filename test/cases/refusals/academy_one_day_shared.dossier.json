{
  "club": "Town",
  "as_of": "2026-09-01",
  "associations": {"England": ["Town", "City"], "Portugal": ["Porto"]},
  "players": [
    {"name": "Ivo", "born": "2005-01-01",
     "registrations": [{"club": "Town", "from": "2024-07-01"}],
     "academy": [
       {"club": "City", "from": "2022-06-30", "to": "2024-06-30"},
       {"club": "Town", "from": "2021-07-01", "to": "2022-06-30"}]}
  ],
  "competitions": [
    {"name": "Cup", "limits": {"places": 3, "reserved": 2, "reserved_for_club_trained": 1},
     "training": {"associations": ["England"], "from_age": 15, "to_age": 21, "window": "birthdays", "days": 1095, "loans_count_for": "borrower"},
     "list": ["Ivo"]}
  ]
}
