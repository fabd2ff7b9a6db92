{
  "club": "Town",
  "as_of": "2026-09-01",
  "associations": {"England": ["Town", "City"], "Portugal": ["Porto"]},
  "players": [
    {"name": "Jo", "born": "2014-01-01",
     "registrations": []}
  ],
  "competitions": [
    {"name": "Cup", "limits": {"places": 3, "reserved": 2, "reserved_for_club_trained": 1},
     "training": {"associations": ["England"], "from_age": 15, "to_age": 21, "window": "birthdays", "days": 1095, "loans_count_for": "borrower"},
     "exemptions": [{"born_from": "2005-01-01", "from_age": 16, "unbroken_days_at_club": 1}],
     "list": []},
    {"name": "League", "limits": {"places": 3, "reserved": 2, "reserved_for_club_trained": 1},
     "training": {"associations": ["England"], "from_age": 15, "to_age": 21, "window": "birthdays", "days": 1095, "loans_count_for": "borrower"},
     "exemptions": [{"born_from": "2005-01-01", "from_age": 0}],
     "list": []}
  ]
}
