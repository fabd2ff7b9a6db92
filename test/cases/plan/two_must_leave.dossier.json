{
  "club": "Northbridge",
  "as_of": "2026-09-01",
  "associations": {"England": ["Northbridge", "Eastham"], "Wales": ["Aberlas"], "France": ["Valmont"]},
  "players": [
    {"name": "Tom Hale", "born": "1998-04-12", "registrations": [{"club": "Northbridge", "from": "2008-07-01"}]},
    {"name": "Dan Reeve", "born": "1998-03-01", "registrations": [{"club": "Eastham", "from": "2010-07-01", "to": "2023-06-30"}, {"club": "Northbridge", "from": "2023-07-01"}]},
    {"name": "Rui Matos", "born": "1998-03-01", "registrations": [{"club": "Valmont", "from": "2010-07-01", "to": "2023-06-30"}, {"club": "Northbridge", "from": "2023-07-01"}]},
    {"name": "Luc Perrin", "born": "1998-03-01", "registrations": [{"club": "Valmont", "from": "2010-07-01", "to": "2023-06-30"}, {"club": "Northbridge", "from": "2023-07-01"}]},
    {"name": "Owen Pryce", "born": "1998-03-01", "registrations": [{"club": "Aberlas", "from": "2010-07-01", "to": "2023-06-30"}, {"club": "Northbridge", "from": "2023-07-01"}]},
    {"name": "Theo Marchal", "born": "2006-03-30", "registrations": [{"club": "Valmont", "from": "2020-07-01", "to": "2025-06-30"}, {"club": "Northbridge", "from": "2025-07-01"}]},
    {"name": "Ben Carver", "born": "2001-12-01", "registrations": [{"club": "Eastham", "from": "2015-07-01"}]}
  ],
  "competitions": [
    {"name": "League", "limits": {"places": 5, "reserved": 2}, "training": {"associations": ["England", "Wales"], "to_age": 21, "window": "birthdays", "days": 1095, "loans_count_for": "parent"}, "exemptions": [{"born_from": "2005-01-01"}], "list": ["Tom Hale", "Dan Reeve", "Rui Matos", "Luc Perrin", "Owen Pryce", "Theo Marchal"]},
    {"name": "Cup", "limits": {"places": 5, "reserved": 2, "reserved_for_club_trained": 1}, "training": {"associations": ["England"], "from_age": 15, "to_age": 21, "window": "birthdays", "days": 1095, "loans_count_for": "borrower"}, "list": ["Tom Hale", "Dan Reeve", "Rui Matos", "Luc Perrin", "Owen Pryce", "Theo Marchal"]}
  ]
}
