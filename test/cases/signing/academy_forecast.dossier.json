{
  "club": "Northbridge",
  "as_of": "2026-09-01",
  "associations": {"England": ["Northbridge", "Eastham"], "France": ["Valmont"]},
  "players": [
    {"name": "Ben Carver", "born": "2009-06-01",
     "registrations": [],
     "academy": [{"club": "Northbridge", "from": "2024-09-01", "to": "2027-06-30"}]},
    {"name": "Luc Perrin", "born": "2000-01-17",
     "registrations": [{"club": "Valmont", "from": "2015-07-01", "to": "2024-06-30"}, {"club": "Northbridge", "from": "2024-07-01"}],
     "academy": []}
  ],
  "competitions": [
    {"name": "League", "limits": {"places": 3, "reserved": 1},
     "training": {"associations": ["England"], "from_age": 15, "to_age": 21, "window": "birthdays", "days": 1095, "loans_count_for": "borrower", "academy_counts": true},
     "list": ["Luc Perrin"]},
    {"name": "Cup", "limits": {"places": 3, "reserved": 1},
     "training": {"associations": ["England"], "from_age": 15, "to_age": 21, "window": "birthdays", "days": 1095, "loans_count_for": "borrower"},
     "list": ["Luc Perrin"]}
  ]
}
