{
  "club": "Northbridge",
  "as_of": "2026-09-01",
  "associations": {"England": ["Northbridge", "Eastham"], "France": ["Valmont"]},
  "players": [
    {"name": "Ben Carver", "born": "2009-06-01",
     "registrations": [],
     "academy": [{"club": "Northbridge", "from": "2024-09-01", "to": "2027-06-30"}]},
    {"name": "Tom Hale", "born": "2008-01-10",
     "registrations": [{"club": "Northbridge", "from": "2025-09-01"}],
     "academy": [{"club": "Northbridge", "from": "2023-09-01", "to": "2025-08-31"}]}
  ],
  "competitions": [
    {"name": "League", "limits": {"places": 2, "reserved": 1, "reserved_for_club_trained": 1},
     "training": {"associations": ["England"], "from_age": 15, "to_age": 21, "window": "birthdays", "days": 1095, "loans_count_for": "borrower", "academy_counts": true},
     "exemptions": [{"born_from": "2005-01-01", "unbroken_days_at_club": 730, "from_age": 15}],
     "list": ["Ben Carver", "Tom Hale"]}
  ]
}
