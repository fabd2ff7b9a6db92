{
  "club": "Town",
  "as_of": "2026-09-01",
  "associations": {"England": ["Town", "City"], "Portugal": ["Porto"]},
  "players": [
    {"name": "Bo", "born": "2007-01-01",
     "registrations": [{"club": "Town", "from": "2024-07-01"}],
     "loans": [{"club": "Porto", "from": "2026-09-02", "to": "2027-06-30"}]},
    {"name": "Cy", "born": "2007-01-01",
     "registrations": [{"club": "Town", "from": "2024-07-01"}],
     "loans": [{"club": "City", "from": "2027-01-01", "to": "2027-03-31"}]}
  ],
  "competitions": [
    {"name": "Cup", "limits": {"places": 3, "reserved": 2, "reserved_for_club_trained": 1},
     "training": {"associations": ["England"], "from_age": 15, "to_age": 21, "window": "birthdays", "days": 1095, "loans_count_for": "borrower"},
     "list": ["Bo"]}
  ]
}
