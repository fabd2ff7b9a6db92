{
  "club": "Northbridge",
  "as_of": "2026-09-01",
  "associations": {"England": ["Northbridge", "Eastham"], "Wales": ["Aberlas"], "France": ["Valmont"]},
  "players": [
    {"name": "Tom Hale", "born": "1998-04-12", "registrations": [{"club": "Northbridge", "from": "2008-07-01"}]},
    {"name": "Kai Mensah", "born": "2008-08-14", "registrations": [{"club": "Northbridge", "from": "2024-07-01"}]},
    {"name": "Sam Birch", "born": "2006-10-01", "registrations": [{"club": "Northbridge", "from": "2024-07-01"}]}
  ],
  "competitions": [
    {"name": "League", "limits": {"places": 3, "reserved": 1}, "training": {"associations": ["England", "Wales"], "to_age": 21, "window": "birthdays", "days": 1095, "loans_count_for": "parent"}, "exemptions": [{"born_from": "2005-01-01"}], "list": ["Tom Hale", "Kai Mensah", "Sam Birch"]},
    {"name": "Cup", "limits": {"places": 3, "reserved": 1}, "training": {"associations": ["England"], "from_age": 15, "to_age": 21, "window": "birthdays", "days": 1095, "loans_count_for": "borrower"}, "list": ["Tom Hale", "Kai Mensah", "Sam Birch"]}
  ]
}
